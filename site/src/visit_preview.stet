// What a truck's plan would become, if a visit's dialog were saved.
import locale
import ../../share/extra_stop
import ../../share/fleet { VisitDetails }
import ../../share/outlook
import ../../share/planning { Workload }
import ./plan_parts

// `proposed` takes the place of the visits in `replaced_ids`. It's none until the form is filled.
pub view Preview(saved: Workload?, replaced_ids: [Text], proposed: List<VisitDetails>?) {
  <div class="preview" role="status">
    if saved is some(loaded)
        and proposed is some(visits)
        and tried(loaded, replaced_ids, visits) is some(workload) {
      missed = outlook.forecasts(workload.plan()).filter(it => it.standing() != :on_time)
      if workload.jobs.is_empty() {
        <p class="alert">"This truck has no updates to install."</p>
      } else if missed.is_empty() {
        <p class="alert success">"With this, every update is on time."</p>
      } else {
        <p class="alert warning">
          "With this, {locale.list(missed.map(it => copy it.job.name))} would miss the deadline."
        </p>
        // An overdue update misses its deadline whatever is booked, so that doesn't say enough.
        if extra_stop.suggest(workload) is some(stop) {
          <p class="alert warning">{plan_parts.advice(stop, workload.today)}</p>
        } else {
          <p class="alert success">"No extra stop is needed."</p>
        }
      }
    }
  </div>
}

// Returns none for visits that the server would refuse, which have no plan to show.
fn tried(saved: Workload, replaced_ids: [Text], proposed: [VisitDetails]) -> Workload? {
  leaving_ids = Set.of(replaced_ids)
  taken_days = Set.of(saved.visits.filter_map(visit => {
    if leaving_ids.has(visit.id) { none } else { some(visit.details.day) }
  }))

  if proposed.any(it => it.day < saved.today or taken_days.has(it.day)) { return none }
  saved.with_visits(proposed, visit => leaving_ids.has(visit.id))
}
