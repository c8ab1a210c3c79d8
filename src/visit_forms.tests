// Planners' work on visits, through the page.
import test_tabs { css }
import server/scenarios { wait }
import ./helpers { add_truck, add_update, book_visit, open_truck, truck_address }
import ./main { play }
import ./people { invited }
import ./small_mine { small_mine }

with scenarios, test_tabs

test "a planner sees what moving a visit would do, and then moves it" {
  play(() => {
    mine = small_mine()
    tab = open_truck(mine.pat, mine.trucks[1])
    tab.click("Change the visit on Fri 12 Mar")
    expect tab.is_visible("With this, Brakes would miss the deadline.")
    tab.type("Day", "2027-03-10")
    expect tab.is_visible("With this, every update is on time.")
    tab.type("Spare minutes", "74")
    expect tab.is_visible("With this, Radar would miss the deadline.")
    tab.click("Save")
    expect tab.texts(css(".visit h3")) == ["No visit has room for", "Wed 10 Mar"]
  })
}

test "a planner books a run of visits, after choosing days that can't be had" {
  play(() => {
    mine = small_mine()
    tab = open_truck(mine.pat, mine.trucks[2])
    tab.click("Book a visit")
    tab.type("Spare minutes", "45")
    for (day, refusal) in [
      ("2027-02-28", "That day has passed"),
      ("2027-03-03", "already has a visit"),
    ] {
      tab.type("Day", day)
      expect tab.count(css(".preview p")) == 0
      tab.click("Book")
      expect tab.has_text(css(".pair .field-error"), refusal)
    }

    tab.type("Day", "2027-03-17")
    tab.click("Repeat")
    tab.type("Days apart", "14")
    tab.type("Visits in all", "2")
    expect tab.is_visible("With this, every update is on time.")
    tab.click("Book")
    expect tab.texts(css(".visit h3")) == ["Wed 3 Mar", "Wed 17 Mar", "Wed 31 Mar"]
  })
}

test "a run's visits may be a year apart, and there may be up to 52" {
  play(() => {
    mine = small_mine()
    tab = open_truck(mine.pat, mine.trucks[3])
    tab.click("Book a visit")
    tab.type("Day", "2027-03-09")
    tab.type("Spare minutes", "30")
    expect tab.texts(css(".preview p")) == ["This truck has no updates to install."]
    tab.click("Repeat")
    tab.type("Days apart", "366")
    tab.type("Visits in all", "53")
    tab.click("Book")
    expect tab.texts(css("dialog .field-error"))
      == ["Enter from 1 to 365 days.", "Enter from 2 to 52 visits."]

    tab.type("Days apart", "365")
    tab.type("Visits in all", "2")
    tab.click("Book")
    expect tab.texts(css(".visit h3")) == ["Mon 1 Mar", "Tue 9 Mar", "Wed 8 Mar 2028"]
    expect mine.history(3)[0] == "pat: Booked 2 visits of 30 min, starting on Tue 9 Mar"
  })
}

test "a planner who keeps a visit after all is back in its dialog, with nothing changed" {
  play(() => {
    mine = small_mine()
    (before, tab) = (mine.reports(), open_truck(mine.pat, mine.trucks[0]))
    tab.click("Change the visit on Mon 8 Mar")
    tab.click("Remove visit")
    expect tab.is_visible("Remove HT-1's visit on 8 Mar?")
    tab.click("Keep it")
    expect tab.is_visible("Change HT-1's visit") and tab.value("Spare minutes") == "50"
    expect mine.visits(0) == ["- 1 60 Service", "- 8 50 Service"] and mine.reports() == before
  })
}

test "a planner removes a visit, and its updates move on" {
  play(() => {
    mine = small_mine()
    tab = open_truck(mine.pat, mine.trucks[0])
    tab.click("Change the visit on Mon 1 Mar")
    tab.click("Remove visit")
    tab.click("Remove")
    expect tab.texts(css(".visit:not(.unplaced) .job a")) == ["Brakes"]
    expect tab.texts(css(".unplaced .job a")) == ["Radar"]
  })
}

test "the suggested stop is booked once, whatever the network does, and puts the truck right" {
  play(() => {
    mine = small_mine()
    tab = open_truck(mine.pat, mine.trucks[1])
    expect tab.is_visible("Needs a stop of 30 min on Wed 10 Mar")
    tab.click("Book stop for HT-2")
    tab.set_network(each(:ok, :lost_request(1), :lost_reply(1)), only: "/_calls/visits/book")
    tab.click("Book")
    wait(45s)
    expect tab.texts(css(".visit h3")) == ["Wed 10 Mar", "Fri 12 Mar"]
    expect tab.texts(css(".job .badge")) == ["On time", "On time"] and tab.count(css(".alert")) == 0
  })
}

test "a stop is advised on its day, since an earlier one may go to another update" {
  play(() => {
    ((pat, _), (sam, _)) = (invited("pat", :planner), invited("sam", :software))
    truck = add_truck(pat, "HT-1")
    _ = book_visit(pat, truck, 5, 30)
    (_, _) = (add_update(sam, "Maps", 30, 6), add_update(sam, "Brakes", 45, 10))
    tab = pat.open_tab(each("/", truck_address(truck)))
    advice = css("#stops strong, .advice strong")
    expect tab.texts(advice) == ["Needs a stop of 45 min on Wed 10 Mar"]

    tab.click("Book stop for HT-1")
    is_early = each(false, true)
    if is_early { tab.type("Day", "2027-03-03") }
    expect tab.is_visible("With this, Brakes would miss the deadline.") == is_early
    tab.click("Book")
    expect tab.count(css("dialog")) == 0 and tab.count(advice) == if is_early { 1 } else { 0 }
  })
}

test "a visit on the day of the stop is extended instead" {
  play(() => {
    mine = small_mine()
    _ = add_update(mine.sam, "Urgent", 80, 1)
    tab = open_truck(mine.pat, mine.trucks[3])
    expect tab.is_visible("Needs 65 min more in its visit on Mon 1 Mar")
    tab.click("Extend visit for HT-4")
    tab.click("Save")
    expect tab.texts(css(".meter small")) == ["135 installed, 80 planned, 0 free of 215 min"]
  })
}

test "two planners change one visit, and neither change is lost" {
  play(() => {
    mine = small_mine()
    address = truck_address(mine.trucks[1])
    (pat, pia) = (mine.pat.open_tab(address), invited("pia", :planner).0.open_tab(address))
    for tab in [pat, pia] { tab.click("Change the visit on Fri 12 Mar") }
    pat.type("Day", "2027-03-09")
    pia.type("Spare minutes", "120")
    pat.click("Save")
    pia.click("Save")
    expect pia.has_text(css("dialog"), "changed")
    pia.click("Save")
    expect pia.texts(css(".visit h3")) == ["Tue 9 Mar"]
    expect pia.texts(css(".meter small")) == ["75 planned, 45 free of 120 min"]
  })
}

test "the software team is told of a stop, but isn't offered the planners' buttons" {
  play(() => {
    mine = small_mine()
    tab = open_truck(mine.sam, mine.trucks[1])
    expect tab.is_visible("Needs a stop of 30 min on Wed 10 Mar")
    for button in ["Book a visit", "Book stop for HT-2", "Change the visit on Fri 12 Mar"] {
      expect not tab.is_visible(button)
    }
  })
}
