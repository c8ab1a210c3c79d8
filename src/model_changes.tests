// Changing a truck's model, which may drop updates that it has outstanding.
import calls { Edit }
import server/scenarios
import ../share/fleet { TruckDetails }
import ./main { play }
import ./small_mine { small_mine }
import ./truck_report
import ./trucks

with scenarios

const ht_3 = TruckDetails { number: "HT-3", model: "Komatsu 930E" }

test "a call that hasn't agreed to drop an update saves nothing" {
  play(() => {
    mine = small_mine()
    before = mine.pat.send(Server.truck_report.get(mine.trucks[2]))
    change = Edit.of(ht_3, TruckDetails { number: "HT-33", model: "Cat 793F" })
    expect mine.pat.send(Server.trucks.change(mine.trucks[2], change)) fails e
      and e.kind is :invalid
    expect mine.pat.send(Server.truck_report.get(mine.trucks[2])) == before
  })
}
