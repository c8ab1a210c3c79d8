import test_tabs { css }
import time { Date }
import server/scenarios { TestClient, becomes_true }
import ../share/roles { Role }
import ./helpers { add_truck, add_update, details_of }
import ./main { play }
import ./people { invited }
import ./update_report

with scenarios

test "the software team lists an update for one model, after a mistake" with test_tabs {
  play(() => {
    (pat, _) = invited("pat", :planner)
    (_, _) = (add_truck(pat, "HT-1", "Cat 793F"), add_truck(pat, "HT-2", "Komatsu 930E"))
    (sam, _) = invited("sam", :software)
    _ = add_update(sam, "Radar", 45, 20)
    (tab, onlooker) = (sam.open_tab("/updates"), pat.open_tab("/updates"))
    tab.click("List an update")
    tab.type("Name", "Brakes")
    tab.type("Minutes to install", "0")
    tab.type("Deadline", "2027-03-12")
    tab.click("Komatsu 930E")
    tab.click("Add")
    expect tab.is_visible("Enter from 1 to 1,440 minutes.")
    tab.type("Minutes to install", "30")
    tab.click("Add")

    expect becomes_true(5s, () => onlooker.count(css("tbody tr")) == 2)
    expect onlooker.texts(css("tbody td:first-child small")) == ["Komatsu 930E", "Whole fleet"]
    expect onlooker.texts(css("tbody td:nth-child(2)")) == ["30", "45"]
    expect onlooker.texts(css("tbody td:nth-child(3)")) == ["Fri 12 Mar", "Sat 20 Mar"]
    expect not onlooker.is_visible("List an update")
  })
}

test "an update can't be listed twice, or for a model that the fleet doesn't have" {
  play(() => {
    (sam, _) = invited("sam", :software)
    _ = add_update(sam, "Brakes", 30, 12)
    expect add_update(sam, " brakes", 20, 9) fails e and e.message == "“Brakes” is already listed."
    for_others = UpdateDetails { ..details_of("Radar", 20, 9), models: ["Liebherr"] }
    expect sam.send(Server.updates.add(for_others)) fails e
      and e.message == "The fleet has no Liebherr."
  })
}

test "a deadline can't be set to a day before 2000" with test_tabs {
  play(() => {
    (sam, _) = invited("sam", :software)
    is_new = each(true, false)
    tab = sam.open_tab(
      if is_new { "/updates" } else { "/updates/{add_update(sam, "Brakes", 30, 12)}" }
    )
    before = sam.send(Server.update_report.list())
    tab.click(if is_new { "List an update" } else { "Edit" })
    tab.type("Name", "Brakes")
    tab.type("Minutes to install", "30")
    tab.type("Deadline", "1999-12-31")
    tab.click(css("dialog .primary"))
    refusal = "Choose a day in 2000 or later."
    expect tab.texts(css(".pair .field-error")) == [refusal]

    // The form doesn't send a year like this, but a call can.
    in_year_27 = UpdateDetails {
      ..details_of("Radar", 45, 20),
      deadline: Date { year: 27, month: 3, day: 20 },
    }

    expect sam.send(Server.updates.add(in_year_27)) fails e and e.message == refusal
    expect sam.send(Server.update_report.list()) == before

    tab.type("Deadline", "2000-01-01")
    tab.click(css("dialog .primary"))
    expect sam.send(Server.update_report.list()).updates.map(it => "{it.details.deadline}")
      == ["2000-01-01"]
  })
}

test "nobody but the software team can list, change or withdraw an update" {
  play(() => {
    id = add_update(invited("sam", :software).0, "Brakes", 30, 12)
    (other, _) = invited("other", each(Role.viewer, Role.planner, Role.admin))
    later = Edit.of(details_of("Brakes", 30, 12), details_of("Brakes", 30, 31))
    refusal = "Only the software team can change updates."
    expect add_update(other, "Radar", 20, 9) fails e and e.message == refusal
    expect other.send(Server.updates.change(id, later)) fails e and e.message == refusal
    expect other.send(Server.updates.set_withdrawn(id, true)) fails e and e.message == refusal
  })
}

test "an update keeps each of its models once, however often it's sent" {
  play(() => {
    ((pat, _), (sam, _)) = (invited("pat", :planner), invited("sam", :software))
    (_, _) = (add_truck(pat, "HT-1", "Cat 793F"), add_truck(pat, "HT-2", "Komatsu 930E"))
    models: List<Text> = ["Komatsu 930E", "Cat 793F", "Komatsu 930E", "Cat 793F"]
    id = sam.send(Server.updates.add(UpdateDetails { ..details_of("Brakes", 30, 12), models }))
    saved = sam.send(Server.update_report.get(id)).update.details
    expect saved.models == ["Komatsu 930E", "Cat 793F"]
    expect sam.send(Server.updates.change(id, Edit.of(saved, UpdateDetails { ..saved, models })))
      == saved
  })
}
