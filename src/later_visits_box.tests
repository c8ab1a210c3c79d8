// The box that moves a truck's later visits too, through the page.
import calls { Seen }
import test_tabs { BrowserTab, css }
import server/scenarios { wait }
import ../share/fleet { Booking, Repeat, Schedule, VisitDetails }
import ./helpers {
  book_visit, change_visit, coming_visits, import_schedule, open_truck, rows, service,
  truck_address,
}
import ./main { play }
import ./people { invited }
import ./small_mine { Mine, small_mine }
import ./visits

with scenarios, test_tabs

const move_one = "Move 1 later visit too"
const all_on_time = "With this, every update is on time."

// Pat opens the truck's visit on `day`, and types `new_day`.
fn start_moving(mine: Mine, truck: Int, day: Str, new_day: Str) -> BrowserTab {
  tab = open_truck(mine.pat, mine.trucks[truck])
  tab.click("Change the visit on {day}")
  tab.type("Day", new_day)
  tab
}

fn has_box(tab: BrowserTab) -> Bool { tab.count(css("dialog [type=checkbox]")) > 0 }

test "the later visit moves once if the box is ticked, whatever the network does, and else stays" {
  play(() => {
    mine = small_mine()
    tab = start_moving(mine, 0, "Mon 1 Mar", "2027-03-03")
    expect not tab.is_checked(move_one)
    is_ticked = each(true, false)
    if is_ticked { tab.click(move_one) }
    tab.set_network(each(:ok, :lost_request(1), :lost_reply(1)), only: "/_calls/visits/change")
    tab.click("Save")
    wait(45s)

    (day, ending) = if is_ticked { (10, " (1 later visit moved too)") } else { (8, "") }
    expect mine.visits(0) == ["- 3 60 Service", "- {day} 50 Service"]
    expect tab.texts(css(".visit .job a")) == ["Brakes", "Radar"]
    expect tab.texts(css("#history span"))[..2]
      == ["Moved the visit on Mon 1 Mar to Wed 3 Mar{ending}", "Booked 60 min on Mon 1 Mar"]
  })
}

test "a visit can take the next one's day once the box is ticked" {
  play(() => {
    mine = small_mine()
    tab = start_moving(mine, 0, "Mon 1 Mar", "2027-03-08")
    expect tab.count(css(".preview p")) == 0
    if each(false, true) {
      tab.click("Save")
      expect tab.has_text(css(".field-error"), "already has a visit on Mon 8 Mar")
    }

    tab.click(move_one)
    expect tab.is_visible(all_on_time)
    tab.click("Save")
    expect tab.texts(css(".visit h3")) == ["Mon 8 Mar", "Mon 15 Mar"]
    expect tab.texts(css(".visit .job a")) == ["Brakes", "Radar"]
    expect tab.texts(css(".meter small"))
      == ["30 planned, 30 free of 60 min", "45 planned, 5 free of 50 min"]
  })
}

test "the preview follows the box" {
  play(() => {
    tab = start_moving(small_mine(), 0, "Mon 1 Mar", "2027-03-14")
    both_missed =
      "With this, Brakes and Radar would miss the deadline. Needs a stop of 30 min on Wed 10 Mar"
    for preview in [all_on_time, both_missed, all_on_time] {
      expect tab.texts(css(".preview p")).join(" ") == preview
      tab.click(move_one)
    }

    tab.click("Save")
    expect tab.texts(css(".visit h3")) == ["Sun 14 Mar", "Sun 21 Mar"]
    expect tab.is_visible("Needs a stop of 30 min on Wed 10 Mar")
  })
}

test "a run moves sooner, and keeps its own minutes and work" {
  play(() => {
    mine = small_mine()
    first = VisitDetails { ..service(19, 45), work: "Oil" }
    run = Booking { first, repeat: Repeat { days_apart: 7, times: 3 } }
    mine.pat.send(Server.visits.book(mine.trucks[1], run))
    tab = start_moving(mine, 1, "Fri 12 Mar", "2027-03-09")
    tab.type("Spare minutes", "30")
    tab.click("Move 3 later visits too")
    expect tab.is_visible(all_on_time)
    tab.click("Save")

    expect mine.visits(1) == ["- 9 30 Service", "- 16 45 Oil", "- 23 45 Oil", "- 30 45 Oil"]
    expect mine.report(1).workload
        .plan().visits
        .map(it => it.jobs.map(job => copy job.name).join(""))
      == ["Brakes", "Radar", "", ""]
    expect tab.count(css(".advice")) == 0
    expect mine.history(1)[0]
      == "pat: Moved the visit on Fri 12 Mar to Tue 9 Mar, "
        + "and changed it from 90 to 30 min (3 later visits moved too)"
  })
}

test "a later visit that has an order stays, but may itself take others along" {
  play(() => {
    mine = small_mine()
    text = "Order,Truck,Day,Minutes\nW1,HT-3,17/3/2027,45"
    import_schedule(mine.pat, Schedule { text, is_whole_fleet: false })
    _ = book_visit(mine.pat, mine.trucks[2], 24, 20)
    for (day, new_day, expected) in [
      ("Wed 3 Mar", "2027-03-05", ["- 5 100 Service", "W1 17 45 ", "- 26 20 Service"]),
      ("Wed 17 Mar", "2027-03-18", ["- 5 100 Service", "W1 18 45 ", "- 27 20 Service"]),
    ] {
      tab = start_moving(mine, 2, day, new_day)
      tab.click(move_one)
      tab.click("Save")
      expect mine.visits(2) == expected.map(it => Text(it))
    }
  })
}

test "a missed visit takes along just those that haven't passed" {
  play(() => {
    mine = small_mine()
    for day in [5, 17] { _ = book_visit(mine.pat, mine.trucks[2], day, 45) }
    wait(24h * 7)
    tab = mine.pat.open_tab("/calendar?week=-1")
    tab.click("HT-3 on Wed 3 Mar")
    tab.type("Day", "2027-03-09")
    tab.click(move_one)
    tab.click("Save")
    expect tab.is_visible("HT-3 on Fri 5 Mar") and not tab.is_visible("HT-3 on Wed 3 Mar")

    tab.visit(truck_address(mine.trucks[2]))
    expect tab.texts(css(".visit h3")) == ["Tue 9 Mar", "Tue 23 Mar"]
    expect tab.is_visible("Needs a stop of 45 min on Sat 20 Mar")
  })
}

test "there's no box unless the day differs and a later visit could move" {
  play(() => {
    mine = small_mine()
    tab = start_moving(mine, 0, "Mon 8 Mar", each("2027-03-09", "2027-03-04"))
    expect not has_box(tab)
    tab.click("Cancel")

    tab.click("Change the visit on Mon 1 Mar")
    tab.type("Spare minutes", "70")
    expect not has_box(tab)
    tab.type("Day", "2027-03-03")
    tab.click(move_one)
    for day in ["", "2027-03-01"] {
      tab.type("Day", day)
      expect not has_box(tab)
    }

    tab.click("Save")
    expect mine.visits(0) == ["- 1 70 Service", "- 8 50 Service"]
  })
}

test "the box is still ticked when it comes back in the same dialog" {
  play(() => {
    tab = start_moving(small_mine(), 0, "Mon 1 Mar", "2027-03-03")
    tab.click(move_one)
    for day in ["2027-03-01", "2027-03-04"] { tab.type("Day", day) }
    expect tab.is_checked(move_one)
  })
}

test "the box starts unticked each time, and doesn't wait for the minutes" {
  play(() => {
    tab = start_moving(small_mine(), 0, "Mon 1 Mar", "2027-03-03")
    tab.click(move_one)
    wait(3s)
    if each(true, false) { tab.click("Cancel") } else { tab.reload() }
    tab.click("Change the visit on Mon 1 Mar")
    tab.type("Spare minutes", "")
    tab.type("Day", "2027-03-04")
    expect not tab.is_checked(move_one)
  })
}

test "a move that would land on an order has no preview, and says why it's refused" {
  play(() => {
    mine = small_mine()
    import_schedule(mine.pat, rows(["W1,HT-1,10/3/2027"]))
    before = mine.reports()
    tab = start_moving(mine, 0, "Mon 1 Mar", "2027-03-03")
    tab.click(move_one)
    expect tab.count(css(".preview p")) == 0
    tab.click("Save")
    expect tab.has_text(css(".field-error"), "The visit on Mon 8 Mar would move to Wed 10 Mar")
    expect mine.reports() == before and tab.is_checked(move_one)
  })
}

// ## Changes while the dialog is open, which a tab that's offline doesn't hear of

fn save_and_reconnect(tab: BrowserTab) {
  tab.click("Save")
  tab.set_network(:ok)
  wait(45s)
}

test "the later visits are taken as they stand when the planner saves" {
  play(() => {
    (mine, (pia, _)) = (small_mine(), invited("pia", :planner))
    tab = start_moving(mine, 0, "Mon 1 Mar", "2027-03-03")
    tab.click(move_one)
    is_heard = each(true, false)
    if not is_heard { tab.set_network(:offline) }
    change_visit(pia, coming_visits(pia, mine.trucks[0])[1], service(9, 55))
    _ = book_visit(pia, mine.trucks[0], 20, 10)
    wait(3s)
    expect tab.is_checked(if is_heard { "Move 2 later visits too" } else { move_one })
    save_and_reconnect(tab)
    expect mine.visits(0) == ["- 3 60 Service", "- 11 55 Service", "- 22 10 Service"]
    expect mine.history(0)[0].ends_with("(2 later visits moved too)")
  })
}

test "a tick doesn't count once its box has gone" {
  play(() => {
    (mine, (pia, _)) = (small_mine(), invited("pia", :planner))
    tab = start_moving(mine, 0, "Mon 1 Mar", "2027-03-03")
    tab.click(move_one)
    pia.send(Server.visits.cancel(Seen.of(coming_visits(pia, mine.trucks[0])[1])))
    wait(3s)
    tab.set_network(:offline)
    _ = book_visit(pia, mine.trucks[0], 20, 10)
    expect not has_box(tab)
    save_and_reconnect(tab)
    expect mine.visits(0) == ["- 3 60 Service", "- 20 10 Service"]
  })
}

test "two planners who make the same move don't move the later visits twice" {
  play(() => {
    mine = small_mine()
    tabs = List.filled_by(2, _ => start_moving(mine, 0, "Mon 1 Mar", "2027-03-03"))
    for tab in tabs { tab.click(move_one) }
    if each(true, false) { tabs[1].set_network(:offline) }

    for tab in tabs { save_and_reconnect(tab) }
    expect mine.visits(0) == ["- 3 60 Service", "- 10 50 Service"]
  })
}
