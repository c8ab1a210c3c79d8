// The first screen: when the fleet will be finished, and which trucks need an extra stop.
import time { Date }
import ../../share/outlook { Progress }
import ../../share/words
import ../../src/overview { Overview, TruckAtRisk }
import ../../src/update_report { ListedUpdate }
import ./layout { Shell }
import ./plan_parts { ProgressBar, StandingBadge, finish_text }
import ./stop_parts { BookStop }

view OverviewScreen() at "/" in Shell {
  live overview = await Server.overview.get()
  live today = @overview.today

  <title>"Overview"</title>
  <header>
    <hgroup><h1>"Overview"</h1><p>"It's {words.day(@today, @today)} at the mine."</p></hgroup>
  </header>
  if @overview.truck_count == 0 {
    <GettingStarted/>
  } else {
    <Figures overview={@overview}/>
    <div class="columns overview">
      <section class="wide">
        <h2>"Trucks that need an extra stop"</h2>
        if @overview.at_risk.is_empty() { <p class="empty">"No truck needs an extra stop."</p> }
        <ul class="list" id="stops">
          for truck in @overview.at_risk {
            <StopRow truck={truck} today={@today} may_book={@overview.may_change_visits}/>
          }
        </ul>
      </section>
      <section>
        <h2>"Updates under way"</h2>
        if @overview.updates.is_empty() { <p class="empty">"Every truck is up to date."</p> }
        <ul class="list" id="updates">
          for update in @overview.updates { <UpdateRow update={update} today={@today}/> }
        </ul>
      </section>
    </div>
  }
}

view GettingStarted() {
  <section>
    <h2>"Getting started"</h2>
    <ol class="steps">
      <li>"An admin invites the workshop planners and the software team."</li>
      <li>
        "A planner adds the "
        <a href="/trucks">"trucks"</a>
        ", and books their visits with the minutes that can be spared."
      </li>
      <li>
        "The software team lists its " <a href="/updates">"updates"</a> ", each with a deadline."
      </li>
      <li>
        "This screen then shows when the fleet will be finished, and which trucks need an extra stop."
      </li>
    </ol>
  </section>
}

view Figures(overview: Overview) {
  Overview { today, progress, .. } = overview
  missed = progress.late + progress.no_room

  <dl class="stats">
    <div id="finish">
      <dt>"Fleet finishes"</dt>
      <dd>{finish_text(progress.finish, today)}</dd>
      if not overview.at_risk.is_empty() and overview.finish_with_stops is :on(day) {
        <dd>"{words.day(day, today)} with the extra stops"</dd>
      } else if progress.finish is :on(day) {
        <dd>{words.days_away(day, today)}</dd>
      }
    </div>
    <div id="trucks-at-risk">
      <dt>"Need an extra stop"</dt>
      <dd>{overview.at_risk.size}</dd>
      <dd>"of {overview.truck_count.with_noun("truck", "trucks")}"</dd>
    </div>
    <div id="to-install">
      <dt>"Installations to go"</dt>
      <dd>{progress.total() - progress.installed}</dd>
      <dd>"{progress.installed} of {progress.total()} done"</dd>
    </div>
    <div id="missed">
      <dt>"Will miss the deadline"</dt>
      <dd>{missed}</dd>
      if missed > 0 { <dd class="danger">{why_missed(progress)}</dd> }
    </div>
  </dl>
}

fn why_missed(progress: Progress) -> Text {
  var reasons = List<Text>()
  if progress.late > 0 { reasons.push("{progress.late} late") }
  if progress.no_room > 0 { reasons.push("{progress.no_room} with no room") }
  reasons.join(", ")
}

view StopRow(truck: TruckAtRisk, today: Date, may_book: Bool) {
  <li class="stop">
    <div class="two-lines">
      <a href="/trucks/{truck.id}">{truck.details.number}</a>
      <small>{truck.details.model}</small>
    </div>
    <div>
      <strong>{plan_parts.advice(truck.stop, today)}</strong>
      for forecast in truck.at_risk key forecast.job.update_id {
        <p class="reason"><span>{forecast.job.name}</span> <StandingBadge forecast={forecast}/></p>
      }
    </div>
    if may_book {
      <BookStop truck_id={truck.id} number={truck.details.number} stop={truck.stop}/>
    }
  </li>
}

view UpdateRow(update: ListedUpdate, today: Date) {
  deadline = update.details.deadline

  <li>
    <div class="rollout">
      <div class="row">
        <a href="/updates/{update.id}">{update.details.name}</a>
        <span class="end {if deadline < today { "danger" } else { "muted" }}">
          {plan_parts.due_text(deadline, today)}
        </span>
      </div>
      <ProgressBar progress={update.progress}/>
    </div>
  </li>
}
