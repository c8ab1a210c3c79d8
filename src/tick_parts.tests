// The software team's ticks, through the page.
import calls { Edit, Seen }
import test_tabs { css }
import time { Date }
import server/scenarios { wait }
import ./helpers { march, open_truck, tick }
import ./installations
import ./main { play }
import ./people { invited }
import ./small_mine { small_mine }

with scenarios, test_tabs

test "a tick is saved once even if its reply is lost, and can be undone" {
  play(() => {
    mine = small_mine()
    tab = open_truck(mine.sam, mine.trucks[0])
    tab.set_network(:lost_reply(1), only: "/_calls/installations/tick_off")
    tab.click("Tick off Brakes on HT-1")
    wait(5s)
    expect tab.texts(css("#installed a")) == ["Brakes"] and tab.texts(css(".job a")) == ["Radar"]
    tab.click("Undo")
    expect tab.count(css("#installed a")) == 0 and tab.texts(css(".job a")) == ["Brakes", "Radar"]
  })
}

test "each tick has its own Undo, which lasts to another screen, and then goes" {
  play(() => {
    mine = small_mine()
    tab = open_truck(mine.sam, mine.trucks[2])
    for update in ["Brakes", "Drive", "Radar"] {
      tab.click("Tick off {update} on HT-3")
      wait(1s)
    }

    tab.click("Worklist")
    tab.click(css(".toast:nth-child(2) button", text: "Undo"))
    tab.back()
    expect tab.texts(css("#installed a")) == ["Radar", "Brakes"] and tab.count("Undo") == 2
    tab.click("Trucks")
    wait(15s)
    expect not tab.is_visible("Undo")
  })
}

test "an Undo says so if someone else has already taken the tick back" {
  play(() => {
    (mine, (sue, _)) = (small_mine(), invited("sue", :software))
    (before, tab) = (mine.reports(), open_truck(mine.sam, mine.trucks[0]))
    tab.click("Tick off Brakes on HT-1")
    sue.send(Server.installations.take_back(Seen.of(mine.report(0).installed[0].record)))
    wait(each(0s, 3s))
    tab.click("Undo")
    expect tab.is_visible("That tick has been taken back.")
    expect mine.entries_since(before)
      == ["HT-1 sam: Ticked off Brakes", "HT-1 sue: Took back the tick for Brakes"]
    expect tab.texts(css(".job a")) == ["Brakes", "Radar"]
  })
}

test "a double click doesn't tick off the update that moves up" {
  play(() => {
    mine = small_mine()
    tab = open_truck(mine.sam, mine.trucks[2])
    tab.double_click("Tick off Brakes on HT-3")
    expect tab.texts(css("#installed a")) == ["Brakes"]
  })
}

test "the slower of two people is told who ticked the update off" {
  play(() => {
    mine = small_mine()
    tab = open_truck(invited("sue", :software).0, mine.trucks[0])
    tab.set_network(:late_request(2s))
    tab.click("Tick off Brakes on HT-1")
    _ = tick(mine.sam, mine.trucks[0], mine.brakes)
    wait(5s)
    expect tab.is_visible("sam has already ticked off “Brakes” on HT-1.")
  })
}

test "a record's day is corrected, and then the tick is taken back" {
  play(() => {
    mine = small_mine()
    tab = open_truck(mine.sam, mine.trucks[3])
    tab.click("Correct Drive on HT-4")
    tab.type("Installed on", "2027-03-02")
    tab.click("Save")
    expect tab.is_visible("That day hasn't come yet.")
    tab.type("Installed on", "2027-02-26")
    tab.click("Save")
    expect tab.texts(css("#installed li:last-child small")) == ["Fri 26 Feb · sam"]
    expect tab.texts(css(".meter small")) == ["75 installed, 0 planned, 75 free of 150 min"]

    tab.click("Correct Drive on HT-4")
    tab.click("It isn't installed")
    expect tab.texts(css(".job a")) == ["Drive"]
  })
}

test "a record can't be corrected to a day before 2000" {
  play(() => {
    mine = small_mine()
    (before, tab) = (mine.reports(), open_truck(mine.sam, mine.trucks[3]))
    refusal = "Choose a day in 2000 or later."
    to_year_27 = Edit.of(march(1), Date { year: 27, month: 2, day: 26 })
    expect mine.sam.send(
      Server.installations.correct_day(mine.trucks[3], mine.drive, to_year_27)
    ) fails e and e.message == refusal

    tab.click("Correct Drive on HT-4")
    for (day, message) in [("0027-02-26", "Enter the year in full."), ("1999-12-31", refusal)] {
      tab.type("Installed on", day)
      tab.click("Save")
      expect tab.is_visible(message) and mine.reports() == before
    }

    tab.type("Installed on", "2000-01-01")
    tab.click("Save")
    expect tab.texts(css("#installed li:last-child small")) == ["Sat 1 Jan 2000 · sam"]
  })
}

test "a planner isn't offered the software team's buttons" {
  play(() => {
    mine = small_mine()
    tab = open_truck(mine.pat, mine.trucks[1])
    expect tab.count(css(".job")) == 2 and tab.count(css("#installed li")) == 1
    expect tab.count(css(".job button, #installed button")) == 0
  })
}
