import test_tabs { css }
import server/scenarios
import ./helpers { truck_address }
import ./main { play }
import ./small_mine { small_mine }
import ./trucks
import ./update_report

with scenarios, test_tabs

test "the list of updates shows how far each has got, with those at risk first" {
  play(() => {
    tab = small_mine().pat.open_tab("/updates")
    expect tab.texts(css("tbody a")) == ["Brakes", "Radar", "Drive", "Maps"]
    expect tab.texts(css("tbody .badge")) == ["At risk", "At risk", "On track", "Withdrawn"]
    expect tab.texts(css("tbody td:nth-child(6)")) == ["Fri 12 Mar", "No date yet", "Wed 3 Mar", ""]
    expect tab.texts(css("tbody tr:nth-child(1) .legend span"))
      == ["1 installed", "2 on time", "1 late"]
    expect tab.texts(css("tbody tr:nth-child(2) .legend span"))
      == ["1 installed", "2 on time", "1 with no room"]
    expect tab.attribute(css("tbody tr:nth-child(1) .bar .on_time"), "style") == "width: 50%;"
  })
}

test "an update that no working truck has or needs isn't done" {
  play(() => {
    mine = small_mine()
    tab = mine.sam.open_tab("/updates/{mine.drive}")
    mine.pat.send(Server.trucks.set_retired(mine.trucks[2], true))
    tab.reload()
    expect tab.texts(css(".stats dd"))[2..] == ["1 of 1", "Done"]
    mine.pat.send(Server.trucks.set_retired(mine.trucks[3], true))
    tab.reload()
    expect tab.texts(css(".stats dd"))[2..] == ["0 of 0", "No trucks"]
  })
}

test "an update is ticked off truck by truck" {
  play(() => {
    mine = small_mine()
    tab = mine.sam.open_tab("/updates/{mine.brakes}")
    expect tab.texts(css("tbody a")) == ["HT-1", "HT-2", "HT-3", "HT-4"]
    expect tab.texts(css("tbody .badge")) == ["On time", "2 days late", "On time", "Installed"]
    expect tab.texts(css("tbody td:nth-child(4)"))
      == ["Mon 1 Mar", "Fri 12 Mar", "Wed 3 Mar", "Mon 1 Mar"]
    expect tab.texts(css(".stats dd")) == ["Wed 10 Mar", "in 9 days", "1 of 4", "Fri 12 Mar"]
    tab.click("Tick off Brakes on HT-2")
    expect tab.texts(css(".stats dd")) == ["Wed 10 Mar", "in 9 days", "2 of 4", "Wed 3 Mar"]

    onlooker = mine.pat.open_tab("/updates/{mine.drive}")
    expect onlooker.texts(css("tbody a")) == ["HT-3", "HT-4"]
    expect onlooker.count(css("tbody button, main > header button")) == 0
  })
}

test "changing an update replans it, and leaves what's installed as it was" {
  play(() => {
    mine = small_mine()
    tab = mine.sam.open_tab("/updates/{mine.radar}")
    tab.click("Edit")
    tab.type("Minutes to install", "10")
    tab.type("Deadline", "2027-02-28")
    tab.click("Save")
    expect tab.texts(css("tbody .badge"))
      == ["1 day late", "12 days late", "3 days late", "Installed late"]
    tab.visit(truck_address(mine.trucks[3]))
    expect tab.texts(css(".meter small")) == ["135 installed, 0 planned, 15 free of 150 min"]
  })
}

test "an update's notes have a limit, and keep their line breaks but not the spaces around them" {
  play(() => {
    mine = small_mine()
    (tab, label) = (mine.sam.open_tab("/updates/{mine.brakes}"), "Notes for the installer")
    tab.click("Edit")
    tab.type(label, "x".repeat(1001))
    tab.click("Save")
    expect tab.texts(css("dialog .field-error")) == ["Keep the notes to 1,000 characters."]

    notes = "Park on level ground.\nIsolate first."
    tab.type(label, "  {notes}  ")
    tab.click("Save")
    expect mine.sam.send(Server.update_report.get(mine.brakes)).update.details.notes == notes
    expect tab.texts(css(".notes")) == ["Park on level ground. Isolate first."]
  })
}

test "renaming an update keeps its ticks, as the form for editing it says" {
  play(() => {
    mine = small_mine()
    hint = "Trucks that are ticked off stay ticked off. For a new version, list a new update."
    tab = mine.sam.open_tab("/updates/{mine.drive}")
    tab.click("Edit")
    expect tab.is_visible(hint)
    tab.type("Name", "Drive 2")
    tab.click("Save")
    expect tab.texts(css("h1")) == ["Drive 2"]
    expect tab.texts(css("tbody .badge")) == ["On time", "Installed"]

    tab.visit("/updates")
    tab.click("List an update")
    expect not tab.is_visible(hint)
  })
}

test "a withdrawn update keeps its records, and can be reinstated" {
  play(() => {
    mine = small_mine()
    tab = mine.sam.open_tab("/updates/{mine.brakes}")
    tab.click("Withdraw")
    tab.click("Withdraw it")
    expect tab.texts(css("tbody a")) == ["HT-4"]
    tab.click("Reinstate")
    expect tab.count(css("tbody a")) == 4
  })
}
