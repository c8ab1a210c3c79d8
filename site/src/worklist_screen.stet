// The software team's week: which trucks are in each day, and what to install on them.
import time { Date }
import ../../share/outlook { Forecast }
import ../../share/planning
import ../../share/words
import ../../src/worklist { Appointment, Worklist }
import ./layout { Shell }
import ./plan_parts { JobRow }
import ./tick_parts { CorrectButton, TickButton }

view WorklistScreen() at "/worklist" in Shell {
  live list = await Server.worklist.get()

  <title>"Worklist"</title>
  <header>
    <hgroup>
      <h1>"Worklist"</h1><p>"What to install in the next seven days, as the plan stands."</p>
    </hgroup>
  </header>
  if @list.appointments.is_empty() {
    <p class="empty">"Nothing is planned for the next seven days."</p>
  }
  for day in Set.of(@list.appointments.map(it => it.visit.day())) key day {
    <Day list={@list} day={day}/>
  }
}

view Day(list: Worklist, day: Date) {
  appointments = list.appointments.filter(it => it.visit.day() == day)
  minutes = appointments.sum(it => planning.total_minutes(it.visit.jobs))

  <section>
    <header>
      <h2>
        if day == list.today { "Today" } else { "{words.day(day, list.today)}" }
      </h2>
      <span class="muted day-total">
        "{appointments.size.with_noun("truck", "trucks")} · {minutes} min to go"
      </span>
    </header>
    <div class="appointments">
      for appointment in appointments key appointment.visit.booked.id {
        <AppointmentCard appointment={appointment} today={list.today} may_record={list.may_record}/>
      }
    </div>
  </section>
}

view AppointmentCard(appointment: Appointment, today: Date, may_record: Bool) {
  Appointment { truck_id, truck, visit, done } = appointment
  work = visit.booked.details.work

  <article class="card visit">
    <header>
      <div class="two-lines">
        <h3><a href="/trucks/{truck_id}">{truck.number}</a></h3>
        <small>
          {truck.model}
          if not work.is_empty() { " · {work}" }
        </small>
      </div>
    </header>
    <ul class="list">
      for job in visit.jobs {
        <JobRow forecast={Forecast { job, day: visit.day() }} today={today}>
          if may_record {
            <TickButton
              truck_id={truck_id}
              update_id={job.update_id}
              what="{job.name} on {truck.number}"
            />
          }
        </JobRow>
      }
      for installed in done {
        <li class="done">
          <div>{installed.name} <small>"Ticked off by {installed.record.recorded_by}"</small></div>
          <span class="badge success">"Installed"</span>
          if may_record {
            <CorrectButton record={installed.record} what="{installed.name} on {truck.number}"/>
          }
        </li>
      }
    </ul>
  </article>
}
