// Changing a truck's model, which may drop updates that it has outstanding.
import calls { Edit }
import tasks
import server/scenarios
import ../share/fleet { TruckDetails, UpdateDetails }
import ./main { play }
import ./people { invited }
import ./small_mine { Mine, small_mine }
import ./truck_report
import ./trucks
import ./updates { details_of }

with scenarios

const ht_3 = TruckDetails { number: "HT-3", model: "Komatsu 930E" }
const corrected = TruckDetails { number: "HT-3", model: "Komatsu 930E-5" }
const correction = "Changed the model from Komatsu 930E to Komatsu 930E-5"

// The newest comes first.
fn Mine.history(self, truck: Int) -> List<Text> {
  @pat.send(Server.truck_report.get(@trucks[truck])).history.map(it => "{it.by}: {it.text}")
}

fn hoist() -> UpdateDetails {
  UpdateDetails { ..details_of("Hoist", 20, 12), models: ["Komatsu 930E"] }
}

test "a call that hasn't agreed to drop an update saves nothing" {
  play(() => {
    mine = small_mine()
    before = mine.pat.send(Server.truck_report.get(mine.trucks[2]))
    change = Edit.of(ht_3, TruckDetails { number: "HT-33", model: "Cat 793F" })
    expect mine.pat.send(Server.trucks.change(mine.trucks[2], change)) fails e
      and e.kind is :invalid
    expect mine.pat.send(Server.truck_report.get(mine.trucks[2])) == before
  })
}

test "the history names just the updates that were dropped, whatever else was agreed to" {
  play(() => {
    mine = small_mine()
    (before, hoist_id) = (mine.history(2), mine.sam.send(Server.updates.add(hoist())))
    agreed: List<Text> = [mine.drive, mine.brakes, "no such update", mine.drive, hoist_id]
    _ = mine.pat.send(
      Server.trucks.change(mine.trucks[2], Edit.of(ht_3, corrected), agreed_ids: agreed)
    )
    expect mine.history(2) == ["pat: {correction}, which dropped Hoist, Drive"] + before
  })
}

test "an update that's listed while two planners go ahead isn't dropped unseen" {
  play(() => {
    simulate(only: [], () => {
      (mine, (pia, _)) = (small_mine(), invited("pia", :planner))
      before = mine.history(2)
      going_ahead =
        Server.trucks.change(mine.trucks[2], Edit.of(ht_3, corrected), agreed_ids: [mine.drive])
      replies = tasks.map_index(3, i => match i {
        0 => mine.pat.post_call(going_ahead)
        1 => pia.post_call(going_ahead)
        else => mine.sam.post_call(Server.updates.add(hoist()))
      })

      // Either Hoist came first and stopped them both, or just one of them changed the model.
      saved = mine.pat.send(Server.truck_report.get(mine.trucks[2])).details
      expect replies[2].status() == 200
      if saved == ht_3 {
        expect replies[..2].all(it => it.contains("would drop Hoist, Drive."))
        expect mine.history(2) == before
      } else {
        expect saved == corrected and replies[..2].count(it => it.status() == 200) == 1
        winner = if replies[0].status() == 200 { "pat" } else { "pia" }
        expect mine.history(2) == ["{winner}: {correction}, which dropped Drive"] + before
      }
    })
  })
}
