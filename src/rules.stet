// The rules that every change has to follow. Nothing is saved if one is broken, and each
// `proved require` has `stet prove` show that no mutation can break it.
part of state

pub State is saved_state.Stored {
  keeps_members = true
  keeps_jobs = true
  staff_role = Role.admin.rank()

  fn rules(before: State, after: State, edit tx: Tx) {
    // A new table won't compile until it's listed here. Give it a rule.
    State { region, names, trucks, visits, updates, installations, history } = after
    today = after.today(tx.now)
    is_planner = tx.role == Role.planner.rank()
    is_software = tx.role == Role.software.rank()
    is_admin = tx.role == Role.admin.rank()

    same_trucks = trucks.all_changes(before.trucks, (_, _, _) => false)
    same_visits = visits.all_changes(before.visits, (_, _, _) => false)
    same_updates = updates.all_changes(before.updates, (_, _, _) => false)
    same_records = installations.all_changes(before.installations, (_, _, _) => false)

    // ## What a change leaves alone

    records_undisturbed =
      tx.keeps_rule("changing a visit never disturbs an installation", same_visits or same_records)
    proved require records_undisturbed

    truck_changed_alone = tx.keeps_rule(
      "changing a truck never changes an update, a visit or an installation",
      same_trucks or (same_updates and same_visits and same_records),
    )
    proved require truck_changed_alone

    none_deleted = tx.keeps_rule("no truck or update is deleted", deletes_none(before, after))
    proved require none_deleted

    // ## Who may change what

    fleet_by_planner = tx.keeps_rule(
      "only a planner changes a truck or a visit",
      is_planner or (same_trucks and same_visits),
    )
    proved require fleet_by_planner

    updates_by_software = tx.keeps_rule(
      "only the software team changes an update or an installation",
      is_software or (same_updates and same_records),
    )
    proved require updates_by_software

    zone_by_admin =
      tx.keeps_rule("only an admin sets the time zone", is_admin or region == before.region)
    proved require zone_by_admin

    only_own_name = names.all_changes(before.names, (member_id, _, _) => member_id == tx.user_id)
    names_by_admin =
      tx.keeps_rule("only an admin can set someone else's name", is_admin or only_own_name)
    proved require names_by_admin

    // ## Visits

    visits_to_come = tx.keeps_rule(
      "no visit is put on a day that has passed",
      visits.all_new_values(before.visits, visit => visit.details.day, day => day >= today),
    )
    proved require visits_to_come

    orders_kept =
      tx.keeps_rule("a visit that has an order keeps it", visits_keep_their_orders(before, after))
    proved require orders_kept

    // ## Ticks

    ticks_own_and_not_ahead = tx.keeps_rule(
      "a tick is in its maker's name, and for a day that has come",
      are_ticks_own_and_not_ahead(before, after, tx.user_id, today),
    )
    proved require ticks_own_and_not_ahead

    tick_minutes_kept = tx.keeps_rule(
      "a record keeps the minutes that it was ticked off with",
      records_keep_their_minutes(before, after),
    )
    proved require tick_minutes_kept

    // ## What's entered

    text_readable = tx.keeps_rule(
      "no new name is blank, and no new name or work has a control character",
      is_new_text_readable(before, after),
    )
    proved require text_readable

    days_from_2000 = tx.keeps_rule(
      "no deadline is set, and no tick corrected, to a day before 2000",
      are_new_days_from_2000(before, after),
    )
    proved require days_from_2000

    // ## The history

    changes_in_history = tx.keeps_rule(
      "a change to a visit or a tick adds to its truck's history",
      are_changes_in_history(before, after),
    )
    proved require changes_in_history

    models_in_history = tx.keeps_rule(
      "a change of model is in its truck's history, with just the updates that it drops",
      are_models_in_history(before, after),
    )
    proved require models_in_history

    history_only_grows = tx.keeps_rule(
      "the history is only added to, in one's own name",
      history.all_changes(before.history, (_, earlier, event) => {
        earlier is none and event?.by == tx.user_id
      }),
    )
    proved require history_only_grows
  }

  // A release also tests these on the rows that it starts with.
  fn invariants(before: State, after: State, edit checks: Checks) {
    State { trucks, visits, updates, installations, .. } = after

    has_truck = visits.all_new_values(before.visits, it => it.truck_id, id => trucks.has(id))
    truck_exists = checks.keeps_rule("a visit's truck exists", has_truck)
    proved require truck_exists

    // Only new rows need a test, since no truck or update is deleted.
    has_both = installations.all_changes(before.installations, ((truck_id, update_id), was, _) => {
      was is not none or (trucks.has(truck_id) and updates.has(update_id))
    })

    both_exist = checks.keeps_rule("an installation's truck and update exist", has_both)
    proved require both_exist
  }
}

// ## The longer tests, in the order of their rules

fn deletes_none(before: State, after: State) -> Bool {
  after.trucks.all_changes(before.trucks, (_, _, truck) => truck is not none)
    and after.updates.all_changes(before.updates, (_, _, update) => update is not none)
}

fn visits_keep_their_orders(before: State, after: State) -> Bool {
  after.visits.all_changes(before.visits, (_, earlier, saved) => {
    (some(was), some(now)) = (earlier, saved) else return true
    was.order is none or now.order == was.order
  })
}

fn are_ticks_own_and_not_ahead(before: State, after: State, user_id: Str, today: Date) -> Bool {
  after.installations.all_changes(before.installations, (_, _, saved) => {
    record = saved else return true
    record.recorded_by == user_id and record.day <= today
  })
}

// A new record takes its update's minutes, and nothing changes them after that.
fn records_keep_their_minutes(before: State, after: State) -> Bool {
  after.installations.all_changes(before.installations, ((_, update_id), earlier, saved) => {
    record = saved else return true
    if earlier is some(ticked) { return record.minutes == ticked.minutes }
    update = after.updates.get(update_id) else return true  // An invariant refuses this.
    record.minutes == update.details.minutes
  })
}

// What an earlier release saved may stay as it is.
fn is_new_text_readable(before: State, after: State) -> Bool {
  State { trucks, updates, visits, .. } = after
  trucks.all_new_values(before.trucks, it => it.details.number, it => typed_text.is_readable(it))
    and trucks.all_new_values(
      before.trucks,
      it => it.details.model,
      it => typed_text.is_readable(it),
    )
    and updates.all_new_values(
      before.updates,
      it => it.details.name,
      it => typed_text.is_readable(it),
    )
    and visits.all_new_values(
      before.visits,
      it => it.order,
      order => typed_text.is_readable(order else return true),
    )
    and visits.all_new_values(
      before.visits,
      it => it.details.work,
      it => not typed_text.has_control_character(it),
    )
}

fn are_new_days_from_2000(before: State, after: State) -> Bool {
  after.updates.all_new_values(before.updates, it => it.details.deadline, day => day.year >= 2000)
    and after.installations.all_changes(before.installations, (_, earlier, saved) => {
      (some(was), some(now)) = (earlier, saved) else return true
      now.day == was.day or now.day.year >= 2000
    })
}

fn are_changes_in_history(before: State, after: State) -> Bool {
  visits_are = after.visits.all_changes(before.visits, (_, earlier, saved) => {
    if earlier is some(was) and not has_new_event(before, after, was.truck_id) { return false }
    visit = saved else return true
    has_new_event(before, after, visit.truck_id)
  })

  visits_are and after.installations.all_changes(before.installations, ((truck_id, _), _, _) => {
    has_new_event(before, after, truck_id)
  })
}

fn has_new_event(before: State, after: State, truck_id: Text) -> Bool {
  after.history.count_under(truck_id) > before.history.count_under(truck_id)
}

fn are_models_in_history(before: State, after: State) -> Bool {
  after.trucks.all_changes(before.trucks, (truck_id, earlier, saved) => {
    (some(was), some(now)) = (earlier, saved) else return true
    if typed_text.is_same_name(was.details.model, now.details.model) { return true }

    has_new_event(before, after, truck_id)
      and after.history.all_changes(before.history, (key, _, added) => {
        event = added else return true
        key.0 != truck_id
          or records_model_change(event.deed, before, truck_id, was.details, now.details)
      })
  })
}

// The deed has both models, and names an update just if the truck loses it.
fn records_model_change(
  deed: Deed,
  db: State,
  truck_id: Text,
  was: TruckDetails,
  now: TruckDetails,
) -> Bool {
  :changed_model(old_model, new_model, dropped_ids) = deed else return false
  old_model == was.model
    and new_model == now.model
    and db.updates.all().to_list().all(((id, update)) => {
      is_outstanding = not update.is_withdrawn
        and update.details.is_for(was)
        and not db.installations.has((truck_id, id))
      dropped_ids.has(id) == (is_outstanding and not update.details.is_for(now))
    })
}
