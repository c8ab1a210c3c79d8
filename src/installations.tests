import tasks
import server/scenarios { TestClient, kill, start, wait }
import ../share/fleet { TruckDetails, UpdateDetails }
import ../share/roles { Role }
import ./helpers {
  add_truck, add_update, book_visit, change_visit, details_of, march, service, tick,
}
import ./main { play }
import ./people { invited }
import ./trucks
import ./updates
import ./visits
import ./truck_report

with scenarios

// Pat is a planner, and Sam is on the software team. HT-1 needs Brakes, which takes 30 minutes.
data Scene { pat: TestClient, sam: TestClient, truck: Text, brakes: Text }

fn set_up() -> Scene {
  ((pat, _), (sam, _)) = (invited("pat", :planner), invited("sam", :software))
  (truck, brakes) = (add_truck(pat, "HT-1"), add_update(sam, "Brakes", 30, 12))
  Scene { pat, sam, truck, brakes }
}

fn Scene.records(self) -> List<Record> {
  @pat.send(Server.truck_report.get(@truck)).installed.map(it => copy it.record)
}

// The updates that are suggested, as in "Brakes on 4".
fn Scene.suggested(self) -> List<Text> {
  plan = @pat.send(Server.truck_report.get(@truck)).workload.plan()
  plan.visits.flat_map(visit => visit.jobs.map(job => "{job.name} on {visit.day().day}"))
}

test "nothing that a planner does disturbs an installation, and nor does a crash" {
  play(() => {
    scene = set_up()
    Scene { pat, sam, truck, brakes } = scene
    visit = book_visit(pat, truck, 1, 60)
    record = tick(sam, truck, brakes)
    expect record.day == march(1) and record.minutes == 30 and record.recorded_by == "sam"

    match each("move", "shorten", "cancel", "retire") {
      "move" => change_visit(pat, visit, service(9, 60))
      "shorten" => change_visit(pat, visit, service(1, 0))
      "cancel" => pat.send(Server.visits.cancel(Seen.of(visit)))
      else => pat.send(Server.trucks.set_retired(truck, true))
    }

    kill()
    start([])
    expect scene.records() == [record] and scene.suggested().is_empty()
  })
}

test "an installation uses up today's minutes, but not those of a visit that's moved away" {
  play(() => {
    scene = set_up()
    Scene { pat, sam, truck, brakes } = scene
    radar = add_update(sam, "Radar", 40, 20)
    (first, _) = (book_visit(pat, truck, 1, 60), book_visit(pat, truck, 8, 60))
    expect scene.suggested() == ["Brakes on 1", "Radar on 8"]

    // Sam installs the one that wasn't suggested, which leaves 20 minutes.
    record = tick(sam, truck, radar)
    expect scene.suggested() == ["Brakes on 8"]
    change_visit(pat, first, service(2, 60))
    expect scene.suggested() == ["Brakes on 2"]
    sam.send(Server.installations.take_back(Seen.of(record)))
    _ = tick(sam, truck, brakes)
    expect scene.suggested() == ["Radar on 2"]
  })
}

test "an update that wasn't ticked off moves on to the next visit" {
  play(() => {
    scene = set_up()
    (_, _) = (book_visit(scene.pat, scene.truck, 1, 60), book_visit(scene.pat, scene.truck, 8, 60))
    wait(7h)
    expect scene.suggested() == ["Brakes on 8"]
  })
}

test "an update for another model, or one that's withdrawn, isn't suggested or ticked off" {
  play(() => {
    scene = set_up()
    Scene { pat, sam, truck, brakes } = scene
    (_, _) = (add_truck(pat, "HT-2", "Komatsu 930E"), book_visit(pat, truck, 4, 600))
    drive = UpdateDetails { ..details_of("Drive", 20, 9), models: ["Komatsu 930E"] }
    drive_id = sam.send(Server.updates.add(drive))
    expect scene.suggested() == ["Brakes on 4"]
    expect tick(sam, truck, drive_id) fails e and e.message == "“Drive” isn't for the Cat 793F."

    sam.send(Server.updates.set_withdrawn(brakes, true))
    expect scene.suggested().is_empty()
    expect tick(sam, truck, brakes) fails e and e.message == "“Brakes” has been withdrawn."
  })
}

test "a truck keeps its model's updates when the model's capitals are corrected" {
  play(() => {
    scene = set_up()
    _ = book_visit(scene.pat, scene.truck, 4, 600)
    engine = UpdateDetails { ..details_of("Engine", 20, 20), models: ["Cat 793F"] }
    _ = scene.sam.send(Server.updates.add(engine))
    saved = TruckDetails { number: "HT-1", model: "Cat 793F" }
    respelled = Edit.of(saved, TruckDetails { ..saved, model: "CAT 793F" })
    expect scene.pat.send(Server.trucks.change(scene.truck, respelled)).model == "CAT 793F"
    expect scene.suggested() == ["Brakes on 4", "Engine on 4"]
  })
}

test "a record's day can be corrected, but not to one that hasn't come" {
  play(() => {
    scene = set_up()
    (sue, _) = invited("sue", :software)
    wait(7h)
    record = tick(scene.sam, scene.truck, scene.brakes)
    ahead = Server.installations.correct_day(scene.truck, scene.brakes, Edit.of(march(2), march(3)))
    expect sue.send(ahead) fails e and e.message == "That day hasn't come yet."
    back = Server.installations.correct_day(scene.truck, scene.brakes, Edit.of(march(2), march(1)))
    _ = sue.send(back)
    expect scene.records().map(it => (it.day, copy it.recorded_by)) == [(march(1), "sue")]

    // Sam's screen is now out of date.
    expect scene.sam.send(Server.installations.take_back(Seen.of(record))) fails e
      and e.code == "changed_elsewhere"
  })
}

test "nobody but the software team can tick off, correct or take back" {
  play(() => {
    scene = set_up()
    Scene { sam, truck, brakes, .. } = scene
    (other, _) = invited("other", each(Role.viewer, Role.planner, Role.admin))
    refusal = "Only the software team can record installations."
    expect tick(other, truck, brakes) fails e and e.message == refusal
    record = tick(sam, truck, brakes)
    correcting = Server.installations.correct_day(truck, brakes, Edit.of(march(1), march(1)))
    expect other.send(correcting) fails e and e.message == refusal
    expect other.send(Server.installations.take_back(Seen.of(record))) fails e
      and e.message == refusal
  })
}

test "two people tick off at once while a planner moves the visit, and one record is kept" {
  play(() => {
    simulate(only: [], () => {
      scene = set_up()
      Scene { pat, sam, truck, brakes } = scene
      ((sue, _), visit) = (invited("sue", :software), book_visit(pat, truck, 1, 60))
      ticking = Server.installations.tick_off(truck, brakes)
      replies = tasks.map_index(3, i => match i {
        0 => sam.post_call(ticking)
        1 => sue.post_call(ticking)
        else =>
          pat.post_call(Server.visits.change(visit.id, Edit.of(visit.details, service(5, 60))))
      })

      (winner, loser) = if replies[0].status() == 200 { ("sam", 1) } else { ("sue", 0) }
      expect replies[loser].contains("{winner} has already ticked off")
        and replies[2].status() == 200
      expect scene.records().map(it => (it.day, copy it.recorded_by)) == [(march(1), Text(winner))]
    })
  })
}
