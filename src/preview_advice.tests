// What a visit's dialog says about the stop that the truck would still need.
import calls { Edit }
import random
import test_tabs { BrowserTab, css }
import server/scenarios { wait }
import ../share/fleet { UpdateDetails }
import ./helpers { add_truck, add_update, open_truck, truck_address }
import ./main { play }
import ./plain_mine { date }
import ./small_mine { Mine, small_mine }
import ./update_report
import ./updates

with scenarios, test_tabs

const brakes_missed = "With this, Brakes would miss the deadline."
const no_stop = "No extra stop is needed."

fn preview(tab: BrowserTab) -> List<Text> { tab.texts(css(".preview p")) }

// `deadline` is counted in days from 1 March.
fn change_brakes(mine: Mine, minutes: Int, deadline: Int) {
  was = mine.sam.send(Server.update_report.get(mine.brakes)).update.details
  now = UpdateDetails { ..was, minutes, deadline: date(deadline) }
  _ = mine.sam.send(Server.updates.change(mine.brakes, Edit.of(was, now)))
}

test "once an update is overdue, the preview of a new stop says whether it's enough" {
  play(() => {
    mine = small_mine()
    mine.sam.send(Server.updates.set_withdrawn(mine.radar, true))
    truck = add_truck(mine.pat, "HT-5")
    wait(24h * 10)
    tab = mine.pat.open_tab(each("/", truck_address(truck)))
    tab.click("Book stop for HT-5")
    expect tab.value("Day") == "2027-03-11" and tab.value("Spare minutes") == "30"
    expect preview(tab) == [brakes_missed, no_stop]

    tab.type("Spare minutes", "5")
    expect preview(tab) == [brakes_missed, "Needs 25 min more in its visit on Thu 11 Mar"]
    tab.type("Spare minutes", "30")
    tab.type("Day", "2027-05-11")
    expect preview(tab) == [brakes_missed, "Needs a stop of 30 min today"]

    tab.type("Day", "2027-03-11")
    change_brakes(mine, 45, 9)
    wait(3s)
    expect preview(tab) == [brakes_missed, "Needs 15 min more in its visit on Thu 11 Mar"]
  })
}

test "so does the preview of a change to a visit" {
  play(() => {
    mine = small_mine()
    change_brakes(mine, 30, -1)
    tab = open_truck(mine.pat, mine.trucks[0])
    tab.click("Change the visit on Mon 1 Mar")
    expect preview(tab) == [brakes_missed, no_stop]

    tab.type("Spare minutes", "10")
    advice = "Needs 20 min more in its visit on Mon 1 Mar"
    expect preview(tab) == ["With this, Brakes and Radar would miss the deadline.", advice]
    tab.click("Save")
    expect tab.texts(css(".advice strong")) == [advice]
  })
}

test "a dialog's preview and an import's agree on what's enough, counting the minutes that are used" {
  play(() => {
    mine = small_mine()
    _ = add_update(mine.sam, "Horn", 20, 1)
    tab = open_truck(mine.pat, mine.trucks[3])
    expect tab.texts(css(".advice strong")) == ["Needs 5 min more in its visit on Mon 1 Mar"]
    tab.click("Change the visit on Mon 1 Mar")
    tab.type("Spare minutes", "154")
    expect preview(tab)
      == ["With this, Horn would miss the deadline.", "Needs 1 min more in its visit on Mon 1 Mar"]
    tab.type("Spare minutes", "155")
    expect preview(tab) == ["With this, every update is on time."]
    tab.click("Cancel")

    tab.visit("/calendar/import")
    for (minutes, ceasing) in [(154, "No trucks"), (155, "1 truck: HT-4")] {
      tab.type("Schedule", "Order,Truck,Day,Minutes\nW1,HT-4,1/3/2027,{minutes}")
      tab.click("Preview")
      expect tab.texts(css("#impact strong"))[1..] == ["No trucks", ceasing]
      tab.click("Go back")
    }
  })
}

// ## Drawn bookings and changes, with Brakes due before, among or after the visits

// A change is to the truck's first visit.
type VisitAction = book | book_run | change | change_with_later

fn fill_in(tab: BrowserTab, chosen: VisitAction, day: Int, spare_minutes: Int) {
  if chosen is :book | :book_run {
    tab.click("Book a visit")
  } else {
    tab.click("Change the visit on {tab.texts(css(".visit:not(.unplaced) h3"))[0]}")
  }

  tab.type("Day", "{date(day)}")
  tab.type("Spare minutes", "{spare_minutes}")
  if chosen is :book_run {
    tab.click("Repeat")
    tab.type("Days apart", "5")
    tab.type("Visits in all", "2")
  }

  box = css("dialog [type=checkbox]")
  if chosen is :change_with_later and tab.count(box) > 0 { tab.click(box) }
}

test "a preview's advice is what the truck's screen gives once it's saved" {
  set_time_limit(5m)
  play(() => {
    mine = small_mine()
    tab = mine.pat.open_tab("/")
    var rng = random.new(each(0..5))
    for _ in 0..20 {
      change_brakes(mine, 30, 3 * rng.below(4) - 3)
      tab.visit(truck_address(mine.trucks[rng.below(4)]))
      fill_in(tab, VisitAction.all[rng.below(4)], max(0, rng.below(16) - 4), 5 * rng.below(15))
      shown = preview(tab)
      tab.click(css("dialog .primary"))

      // What would be refused has no preview.
      expect (tab.count(css("dialog")) > 0) == shown.is_empty()
      advice = tab.texts(css(".advice strong"))
      if shown.is_empty() {
        tab.click("Cancel")
      } else if tab.texts(css(".job .badge")).all(it => it == "On time") {
        expect shown.size == 1 and not shown[0].contains("miss") and advice.is_empty()
      } else {
        expect shown[0].ends_with("would miss the deadline.")
        expect shown[1..] == [advice.first() else no_stop]
      }
    }
  })
}
