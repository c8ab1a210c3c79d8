// What an import's changes would do to the fleet's plan.
import ../share/outlook { Finish, Forecast }
import ../share/planning { Workload }
import ./matching { Change }
import ./rollout { TruckPlan }

// The lists have the numbers of the trucks that would start, or cease, to need an extra stop.
pub data Impact {
  starting: List<Text>,
  ceasing: List<Text>,
  finish_before: Finish,
  finish_after: Finish,
}

pub fn Impact.new(plans: [TruckPlan], changes: [Change]) -> Impact {
  var by_truck = Map<Text, List<Change>>()
  for change in changes { by_truck.get_or_insert(change.truck_id, []).push(change) }

  var starting = List<Text>(), ceasing = List<Text>(), forecasts = List<Forecast>()
  for truck in plans {
    plan = with_changes(truck.workload, by_truck.swap_remove(truck.id) else []).plan()
    forecasts.append(outlook.forecasts(plan))
    match (outlook.at_risk(truck.plan).is_empty(), outlook.at_risk(plan).is_empty()) {
      (true, false) => starting.push(truck.details.number)
      (false, true) => ceasing.push(truck.details.number)
      else => {}
    }
  }

  Impact {
    starting,
    ceasing,
    finish_before: outlook.finish(plans.flat_map(truck => copy truck.forecasts)),
    finish_after: outlook.finish(forecasts),
  }
}

fn with_changes(workload: Workload, changes: [Change]) -> Workload {
  replaced_ids = Set.of(changes.filter_map(change => change.was.map(it => copy it.id)))
  proposed = changes.filter_map(change => change.now.map(it => copy it.details))
  workload.with_visits(proposed, visit => replaced_ids.has(visit.id))
}
