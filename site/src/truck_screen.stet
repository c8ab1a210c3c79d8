// One truck: its coming visits with the updates that are suggested for each, and what's installed.
import icons { Icon }
import time { Date }
import widgets/dialog
import widgets/menus
import ../../share/extra_stop
import ../../share/outlook { Forecast }
import ../../share/planning { Job, Plan, PlannedVisit }
import ../../share/words
import ../../src/history { Entry }
import ../../src/truck_report { InstalledUpdate, TruckReport }
import ../../src/trucks
import ./layout { Shell }
import ./plan_parts { JobRow, MinutesMeter, finish_text }
import ./stop_parts { BookStop }
import ./tick_parts { CorrectButton, TickButton }
import ./truck_forms { TruckDialog }
import ./visit_forms { NewVisitDialog, VisitDialog }

view TruckScreen(id: Text) at "/trucks/{id}" in Shell {
  live truck = await Server.truck_report.get(id)
  live plan = @truck.workload.plan()
  live stop = extra_stop.suggest(@truck.workload)
  live number = @truck.details.number
  var is_booking = false

  <title>{@number}</title>
  <header>
    <hgroup><h1>{@number}</h1><p>{@truck.details.model}</p></hgroup>
    <div class="row">
      if @truck.may_change_visits and not @truck.is_retired {
        <button class="primary" on.click={@is_booking = true}>"Book a visit"</button>
      }
      if @truck.may_change_truck { <TruckMenu id={id} truck={@truck}/> }
    </div>
  </header>
  if @is_booking {
    <NewVisitDialog truck_id={id} number={@number} on.close={@is_booking = false}/>
  }
  if @stop is some(stop) {
    <div class="alert warning advice">
      <strong>{plan_parts.advice(stop, @plan.today)}</strong>
      if @truck.may_change_visits { <BookStop truck_id={id} number={@number} stop={stop}/> }
    </div>
  }
  if @truck.is_retired {
    <p class="alert">"This truck is retired, so it's left out of the plan."</p>
  } else {
    <Figures plan={@plan}/>
  }
  <div class="columns sides">
    <section class="wide">
      <h2>"The plan"</h2>
      if not @plan.unplaced.is_empty() {
        <Unplaced truck_id={id} truck={@truck} jobs={@plan.unplaced}/>
      }
      if @plan.visits.is_empty() { <p class="empty">"No visits are booked."</p> }
      for visit in @plan.visits key visit.booked.id {
        <VisitCard truck_id={id} truck={@truck} visit={visit}/>
      }
    </section>
    <section>
      <h2>"Installed"</h2>
      if @truck.installed.is_empty() { <p class="empty">"Nothing has been ticked off yet."</p> }
      <ul class="list" id="installed">
        for installed in @truck.installed {
          <InstalledRow truck={@truck} installed={installed}/>
        }
      </ul>
      if not @truck.history.is_empty() { <History entries={@truck.history} today={@plan.today}/> }
    </section>
  </div>
}

view Figures(plan: Plan) {
  outstanding = outlook.forecasts(plan)

  <dl class="stats">
    <div><dt>"Updates to install"</dt><dd>{outstanding.size}</dd></div>
    <div><dt>"Minutes of work"</dt><dd>{outstanding.sum(it => it.job.minutes)}</dd></div>
    <div><dt>"Finish"</dt><dd>{finish_text(outlook.finish(outstanding), plan.today)}</dd></div>
  </dl>
}

view TruckMenu(id: Text, truck: TruckReport) {
  var is_editing = false

  <menus.Menu class="icon" aria-label="More for {truck.details.number}">
    view label() { <Icon name={icons.ellipsis}/> }
    <menus.MenuItem on.click={@is_editing = true}>"Edit truck"</menus.MenuItem>
    if truck.is_retired {
      <menus.MenuItem on.click={await Server.trucks.set_retired(id, false)}>
        "Return to service"
      </menus.MenuItem>
    } else {
      <menus.MenuItem on.click={retire(id, truck.details.number)}>"Retire truck"</menus.MenuItem>
    }
  </menus.Menu>
  if @is_editing {
    <TruckDialog
      id={id}
      details={truck.details}
      models={truck.models}
      today={truck.workload.today}
      on.close={@is_editing = false}
    />
  }
}

action retire(id: Text, number: Text) {
  skip if running

  detail = "It leaves the plan and its figures. Its records stay, and you can return it to service."
  if await dialog.confirm("Retire {number}?", detail: detail, accept: "Retire") {
    await Server.trucks.set_retired(id, true)
  }
}

view VisitCard(truck_id: Text, truck: TruckReport, visit: PlannedVisit) {
  var is_changing = false
  today = truck.workload.today
  work = visit.booked.details.work

  <article class="card visit">
    <header>
      <div class="two-lines">
        <h3>{words.day(visit.day(), today)}</h3>
        <small>
          if visit.booked.order is some(order) { "Order {order} · " }
          if not work.is_empty() { "{work} · " }
          {words.days_away(visit.day(), today)}
        </small>
      </div>
      <MinutesMeter visit={visit}/>
      if truck.may_change_visits {
        <button
          class="small"
          aria-label="Change the visit on {words.day(visit.day(), today)}"
          on.click={@is_changing = true}
        >
          "Change"
        </button>
      }
    </header>
    if @is_changing {
      <VisitDialog
        truck_id={truck_id}
        number={truck.details.number}
        visit={visit.booked}
        on.close={@is_changing = false}
      />
    }
    <Jobs truck_id={truck_id} truck={truck} jobs={visit.jobs} day={visit.day()}/>
  </article>
}

view Unplaced(truck_id: Text, truck: TruckReport, jobs: [Job]) {
  <article class="card visit unplaced">
    <header><h3>"No visit has room for"</h3></header>
    <Jobs truck_id={truck_id} truck={truck} jobs={jobs} day={none}/>
  </article>
}

view Jobs(truck_id: Text, truck: TruckReport, jobs: [Job], day: Date?) {
  <ul class="list">
    for job in jobs {
      <JobRow forecast={Forecast { job, day }} today={truck.workload.today}>
        if truck.may_record {
          <TickButton
            truck_id={truck_id}
            update_id={job.update_id}
            what="{job.name} on {truck.details.number}"
          />
        }
      </JobRow>
    }
  </ul>
}

view InstalledRow(truck: TruckReport, installed: InstalledUpdate) {
  record = installed.record

  <li>
    <div>
      <a href="/updates/{installed.update_id}">{installed.name}</a>
      <small>"{words.day(record.day, truck.workload.today)} · {record.recorded_by}"</small>
    </div>
    if record.day > installed.deadline { <span class="badge warning">"Late"</span> }
    if truck.may_record {
      <CorrectButton record={record} what="{installed.name} on {truck.details.number}"/>
    }
  </li>
}

view History(entries: [Entry], today: Date) {
  <h2 class="later-heading">"Latest changes"</h2>
  <ul class="list" id="history">
    for entry in entries {
      <li>
        <div>
          <span>{entry.text}</span> <small>
            "{entry.by} · {words.days_away(entry.day, today)}"
          </small>
        </div>
      </li>
    }
  </ul>
}
