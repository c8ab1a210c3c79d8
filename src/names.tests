// Names that look the same on the screen have to be the same to the app.
import server/scenarios
import ../share/fleet { UpdateDetails }
import ./main { play }
import ./people { invited }
import ./truck_report
import ./trucks { add_truck }
import ./updates { details_of }

with scenarios

test "a truck gets its model's updates, even if the model was typed with a second space" {
  play(() => {
    ((pat, _), (sam, _)) = (invited("pat", :planner), invited("sam", :software))
    _ = add_truck(pat, "HT-1", "Cat 793F")
    _ = sam.send(Server.updates.add(UpdateDetails {
      ..details_of("Brakes", 30, 9),
      models: ["Cat 793F"],
    }))

    second = add_truck(pat, "HT-2", "Cat  793F")
    expect pat.send(Server.truck_report.get(second)).workload.jobs.map(it => copy it.name)
      == ["Brakes"]
  })
}
