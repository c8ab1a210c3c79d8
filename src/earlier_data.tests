// Data that an earlier release saved, with values that would now be refused.
//
// One truck's number and model are just U+200B. The other is "HT\n7", a "Cat\n793F". Its visits on
// 5 and 12 March are for "Oil\0change", and the one on the 8th is order "W\01", for "Ty\0res".
// One update, for that model, is named just U+200B and was due on 0027-03-10. "Dri\0ve" was due on
// 1999-12-31, and its tick on the second truck was corrected to 0027-02-26.
import calls { Edit }
import test_tabs { css }
import server/scenarios
import ../share/fleet { TruckDetails, UpdateDetails, VisitDetails }
import ./helpers {
  add_truck, coming_visits, import_schedule, march, open_truck, rows, truck_address,
}
import ./main { play_with_files }
import ./people { invited }
import ./truck_list
import ./truck_report
import ./trucks
import ./update_report
import ./updates
import ./visits

with scenarios

const saved: [u8] = embed "samples/earlier_data.bin"

fn play_on_it(scene: fn()) { play_with_files([("data/state.1", saved)], scene) }

test "it still opens, and the screens show it" with test_tabs {
  play_on_it(() => {
    (viv, _) = invited("viv")
    trucks = viv.send(Server.truck_list.get()).trucks
    expect trucks.map(it => "{it.number}|{it.model}") == ["\u{200b}|\u{200b}", "HT\n7|Cat\n793F"]
    updates = viv.send(Server.update_report.list()).updates
    expect updates.map(it => "{it.details.name}|{it.details.deadline}")
      == ["\u{200b}|0027-03-10", "Dri\0ve|1999-12-31"]
    report = viv.send(Server.truck_report.get(trucks[1].id))
    expect report.workload.visits.map(it => "{it.order else "-"}|{it.details.work}")
      == ["-|Oil\0change", "W\01|Ty\0res", "-|Oil\0change"]

    tab = open_truck(viv, trucks[1].id)
    expect tab.texts(css("h1")) == ["HT 7"]
    expect tab.texts(css("#installed small")) == ["Fri 26 Feb 27 · software"]
    for (address, heading) in [
      ("/", "Overview"),
      ("/calendar", "Calendar"),
      ("/worklist", "Worklist"),
      ("/trucks", "Trucks"),
      ("/updates", "Updates"),
      (truck_address(trucks[0].id), "\u{200b}"),
      ("/updates/{updates[0].id}", "\u{200b}"),
    ] {
      tab.visit(address)
      expect tab.texts(css("h1")) == [heading]
    }
  })
}

test "what's left as it was doesn't stop a change to something else" {
  play_on_it(() => {
    ((pat, _), (sam, _)) = (invited("pat", :planner), invited("sam", :software))
    for truck in pat.send(Server.truck_list.get()).trucks {
      was = TruckDetails { number: truck.number, model: truck.model }
      expect pat.send(Server.trucks.change(truck.id, Edit.of(was, was))) == was
    }

    for update in sam.send(Server.update_report.list()).updates {
      longer = UpdateDetails { ..update.details, minutes: 45 }
      expect sam.send(Server.updates.change(update.id, Edit.of(update.details, longer))) == longer
    }

    truck_id = copy pat.send(Server.truck_list.get()).trucks[1].id
    first = coming_visits(pat, truck_id)[0]
    moved = Edit.of(first.details, VisitDetails { ..first.details, day: march(6) })
    _ = pat.send(Server.visits.change(first.id, moved, moves_later: true))
    import_schedule(pat, rows(["W2,HT 7,13/3/2027"]))
    expect coming_visits(pat, truck_id)
        .map(it => "{it.order else "-"} {it.details.day.day} {it.details.work}")
      == ["- 6 Oil\0change", "W\01 8 Ty\0res", "W2 13 Oil\0change"]
  })
}

test "a model's unreadable spelling doesn't spread, and can be corrected" {
  play_on_it(() => {
    (pat, _) = invited("pat", :planner)
    id = copy pat.send(Server.truck_list.get()).trucks[1].id
    _ = add_truck(pat, "HT-8", "Cat 793F")
    was = TruckDetails { number: "HT\n7", model: "Cat\n793F" }
    _ = pat.send(Server.trucks.change(id, Edit.of(was, TruckDetails {
      number: "HT 7",
      model: "cat 793f",
    })))

    expect pat.send(Server.truck_list.get()).trucks[1..]
        .map(it => "{it.number}|{it.model}|{it.to_install}")
      == ["HT 7|Cat 793F|1", "HT-8|Cat 793F|2"]
  })
}
