// Data that an earlier release saved, with values that would now be refused.
//
// One truck's number and model are just U+200B. The other is "HT\n7", a "Cat\n793F". Its visits on
// 5 and 12 March are for "Oil\0change", and the one on the 8th is order "W\01", for "Ty\0res".
// One update, for that model, is named just U+200B and was due on 0027-03-10. "Dri\0ve" was due on
// 1999-12-31, and its tick on the second truck was corrected to 0027-02-26.
import test_tabs { css }
import server/scenarios
import ./main { play }
import ./people { invited }
import ./truck_list
import ./truck_report
import ./update_report

with scenarios

const saved: [u8] = embed "samples/earlier_data.bin"

fn play_on_it(scene: fn()) { play(files: [("data/state.1", saved)], scene) }

test "it still opens, and the screens show it" with test_tabs {
  play_on_it(() => {
    (viv, _) = invited("viv")
    trucks = viv.send(Server.truck_list.get()).trucks
    expect trucks.map(it => "{it.number}|{it.model}") == ["\u{200b}|\u{200b}", "HT\n7|Cat\n793F"]
    updates = viv.send(Server.update_report.list()).updates
    expect updates.map(it => "{it.details.name}|{it.details.deadline}")
      == ["\u{200b}|0027-03-10", "Dri\0ve|1999-12-31"]
    report = viv.send(Server.truck_report.get(trucks[1].id))
    expect report.workload.visits.map(it => "{it.order else "-"}|{it.details.work}")
      == ["-|Oil\0change", "W\01|Ty\0res", "-|Oil\0change"]

    tab = viv.open_tab("/trucks/{trucks[1].id}")
    expect tab.texts(css("h1")) == ["HT 7"]
    expect tab.texts(css("#installed small")) == ["Fri 26 Feb 27 · software"]
    for (address, heading) in [
      ("/", "Overview"),
      ("/calendar", "Calendar"),
      ("/worklist", "Worklist"),
      ("/trucks", "Trucks"),
      ("/updates", "Updates"),
      ("/trucks/{trucks[0].id}", "\u{200b}"),
      ("/updates/{updates[0].id}", "\u{200b}"),
    ] {
      tab.visit(address)
      expect tab.texts(css("h1")) == [heading]
    }
  })
}
