import calls { Edit }
import server/access_test { Customer }
import server/saved_state
import server/scenarios { TestClient, anonymous, checkpoint }
import server/two_worlds
import ../share/fleet { Booking, Repeat, TruckDetails, UpdateDetails }
import ./account { mailed_code, signed_in }
import ./helpers {
  add_truck, add_update, book_visit, details_of, import_schedule, march, rows, service,
}
import ./main { play }
import ./people { invited }
import ./updates
import ./visits
import ./trucks
import ./truck_report
import ./installations
import ./reset

// This finds each export by itself, and fails if a visitor, a leaver or the wrong role can use it.
// Everyone at the mine works on the same fleet, so its routes are shared.
test "each route refuses those who may not use it" with scenarios {
  set_time_limit(5m)
  access_test.run(play, set_up_users, [
    :shared("/_calls/calendar/*"),
    :shared("/_calls/imports/*"),
    :shared("/_calls/installations/*"),
    :shared("/_calls/overview/*"),
    :shared("/_calls/reset/*"),
    :shared("/_calls/truck_list/*"),
    :shared("/_calls/truck_report/*"),
    :shared("/_calls/trucks/*"),
    :shared("/_calls/update_report/*"),
    :shared("/_calls/updates/*"),
    :shared("/_calls/visits/*"),
    :shared("/_calls/worklist/*"),
  ])
}

// This plays a scene twice, changing only a secret, and fails if any route then sends an outsider
// something different.
test "only an admin can tell what someone's email address is" with scenarios {
  set_time_limit(5m)
  two_worlds.run(play, worlds => {
    (admin, (bo, _)) = (signed_in("admin"), invited("bo", :planner))
    _ = worlds.secretly_either(
      owner: admin,
      outsiders: [bo, anonymous()],
      () => admin.post_call(Server.people.invite("Ann", "ann@example.com", :viewer)),
      () => admin.post_call(Server.people.invite("Ann", "amy@example.com", :viewer)),
    )

    import_schedule(bo, rows([]))  // The test can't work out this call for itself.
  })
}

test "nor does someone's email address show in the work that they've done" with scenarios {
  set_time_limit(5m)

  // Ann's password is in this scene, so Sam would sign in as her. The test above covers that route.
  two_worlds.run(play, except: ["POST /_calls/account/sign_in"], worlds => {
    (admin, (pat, _), (sam, _)) =
      (signed_in("admin"), invited("pat", :planner), invited("sam", :software))
    (truck, brakes) = (add_truck(pat, "HT-1"), add_update(sam, "Brakes", 30, 12))
    _ = book_visit(pat, truck, 1, 60)
    ticking = Server.installations.tick_off(truck, brakes)
    ticked = worlds.secretly_either(
      owner: admin,
      outsiders: [copy sam],
      () => ann_with_mailbox(admin, "ann").post_call(ticking),
      () => ann_with_mailbox(admin, "amy").post_call(ticking),
    )

    expect ticked.status() == 200 and sam.post_call(ticking).contains("has already ticked off")
    _ = sam.send(Server.installations.correct_day(truck, brakes, Edit.of(march(1), march(1))))
  })
}

fn ann_with_mailbox(admin: TestClient, mailbox: Str) -> TestClient {
  since = checkpoint()
  admin.send(Server.people.invite("Ann", "{mailbox}@example.com", :software))
  anonymous().send(Server.reset.set_password(mailed_code(mailbox, since), "a-password"))
  signed_in(mailbox)
}

test "a rank above an admin's isn't an admin" {
  for rank in 0..=9 {
    tx = saved_state.fake_tx("ann", Clock.now(), rank)
    if rank == 5 {
      expect permit_admin(tx) succeeds
    } else {
      expect permit_admin(tx) fails e and e.kind is :forbidden
    }
  }
}

// These cover whole files, so that a mutation that's added to one later is tested too.
const only_for_planners = "/_calls/imports/* /_calls/trucks/* /_calls/visits/*"
const only_for_software = "/_calls/updates/* /_calls/installations/*"
const needs_an_account = """
  /_calls/* except /_calls/account/sign_in /_calls/reset/* /_calls/session /_calls/sign_out
  """

// This is called for each of two users, on one server.
fn set_up_users(name: Str) -> Customer {
  (viewer, signed_out, admin) = (invited(name).0, invited("old-{name}").0, signed_in("admin"))
  expect signed_out.post("/_calls/sign_out", "").status() == 204
  ((planner, _), (leaver, leaver_id)) =
    (invited("planner-{name}", :planner), invited("left-{name}", :planner))
  (software, _) = invited("software-{name}", :software)
  admin.send(Server.people.set_disabled(leaver_id, true))
  fill_in(name, planner, software)
  Customer {
    people: [copy planner, copy software],
    staff: [copy admin],
    staff_only: ["/_calls/mine/*", "/_calls/people/*"],
    refused: [
      (signed_out, needs_an_account),
      (leaver, needs_an_account),
      (copy viewer, only_for_planners),
      (software, only_for_planners),
      (viewer, only_for_software),
      (planner, only_for_software),
      (copy admin, only_for_planners),
      (admin, only_for_software),
    ],
  }
}

// Makes the calls that the test can't work out for itself.
fn fill_in(name: Str, planner: TestClient, software: TestClient) {
  truck = TruckDetails { number: name, model: "Cat 793F" }
  truck_id = planner.send(Server.trucks.add(truck))
  _ = planner.send(Server.trucks.change(truck_id, Edit.of(truck, TruckDetails {
    ..truck,
    number: "{name}-2",
  })))

  _ = planner.send(Server.truck_report.get(truck_id))
  run = Booking { first: service(4, 60), repeat: Repeat { days_apart: 7, times: 2 } }
  planner.send(Server.visits.book(truck_id, run))
  import_schedule(planner, rows(["W1,{name}-2,4/3/2027"]))

  update = UpdateDetails { ..details_of(name, 30, 9), models: ["Cat 793F"], notes: "Isolate it." }
  update_id = software.send(Server.updates.add(update))
  _ = software.send(Server.updates.change(update_id, Edit.of(update, update)))
}
