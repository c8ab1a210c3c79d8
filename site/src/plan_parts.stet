// The pieces of a plan that several screens draw.
import time { Date }
import ../../share/extra_stop { ExtraStop }
import ../../share/outlook { Finish, Forecast, Progress }
import ../../share/planning { PlannedVisit }
import ../../share/words

pub fn finish_text(finish: Finish, today: Date) -> Text {
  match finish {
    :done => "Done"
    :on(day) => words.day(day, today)
    :unknown => "No date yet"
  }
}

pub fn due_text(deadline: Date, today: Date) -> Text {
  "{if deadline < today { "was due" } else { "due" }} {words.day(deadline, today)}"
}

pub fn advice(stop: ExtraStop, today: Date) -> Text {
  day = words.day(stop.day, today)
  (by_day, on_day): (Text, Text) = if stop.day == today {
    ("today", "today")
  } else {
    ("by {day}", "on {day}")
  }

  minutes = stop.spare_minutes else return "Needs more than a whole day's stop {by_day}"
  visit = stop.booked else return "Needs a stop of {minutes} min {on_day}"
  "Needs {minutes - visit.details.spare_minutes} min more in its visit on {day}"
}

pub view StandingBadge(forecast: Forecast) {
  match forecast.day {
    none => <span class="badge danger">"No room"</span>
    some(day) if forecast.standing() == :late => {
      days = time.days_between(forecast.job.deadline, day)
      <span class="badge warning">"{days.with_noun("day", "days")} late"</span>
    }
    else => <span class="badge primary">"On time"</span>
  }
}

// An outstanding update. `children` holds any buttons.
pub view JobRow(forecast: Forecast, today: Date, children: view()) {
  job = forecast.job

  <li class="job">
    <div>
      <a href="/updates/{job.update_id}">{job.name}</a>
      <small>"{job.minutes} min · {due_text(job.deadline, today)}"</small>
    </div>
    <StandingBadge forecast={forecast}/>
    children()
  </li>
}

// How a visit's spare minutes are taken up, as a bar and in words.
pub view MinutesMeter(visit: PlannedVisit) {
  spare = visit.booked.details.spare_minutes
  planned = planning.total_minutes(visit.jobs)

  <div class="meter">
    <MinutesBar visit={visit}/>
    <small class="muted">
      if visit.used > 0 { "{visit.used} installed, " }
      "{planned} planned, {max(0, spare - visit.used - planned)} free of {spare} min"
    </small>
  </div>
}

pub view MinutesBar(visit: PlannedVisit) {
  // What's been installed can be more than the visit had.
  whole = max(visit.booked.details.spare_minutes, visit.used)

  <span class="bar" aria-hidden="true">
    if visit.used > 0 {
      <span class="installed" style.width="{percent(visit.used, whole)}%"></span>
    }
    for job in visit.jobs {
      standing = Forecast { job, day: visit.day() }.standing()
      <span class={standing.name} style.width="{percent(job.minutes, whole)}%"></span>
    }
  </span>
}

pub view ProgressBar(progress: Progress) {
  parts: List<(Literal, Int, Literal)> = [
    ("installed", progress.installed, "installed"),
    ("on_time", progress.on_time, "on time"),
    ("late", progress.late, "late"),
    ("no_room", progress.no_room, "with no room"),
  ]

  <div class="progress">
    <div class="bar" aria-hidden="true">
      for (standing, count, _) in parts if count > 0 key standing {
        <span class={standing} style.width="{percent(count, progress.total())}%"></span>
      }
    </div>
    <small class="legend">
      for (standing, count, label) in parts if count > 0 key standing {
        <span class={standing}>"{count} {label}"</span>
      }
    </small>
  </div>
}

fn percent(part: Int, whole: Int) -> F64 { 100.0 * F64(part) / F64(max(1, whole)) }
