import test_tabs { BrowserTab, css }
import server/scenarios { wait }
import ./helpers { book_visit, truck_address }
import ./main { play }
import ./small_mine { small_mine }

with scenarios, test_tabs

// What a truck's row shows under each day, with "." for a day that's free.
fn row(tab: BrowserTab, position: Int) -> Text {
  cells = tab.texts(css("tbody tr:nth-child({position}) td:not(:first-child)"))
  cells.map(cell => if cell.is_empty() or cell == "+" { Text(".") } else { copy cell }).join(" ")
}

test "the calendar has each visit, stop and deadline under its day" {
  play(() => {
    tab = small_mine().sam.open_tab("/calendar")
    expect tab.is_visible("Mon 1 Mar to Sun 14 Mar")
    expect tab.texts(css("tbody .two-lines a")) == ["HT-1", "HT-2", "HT-3", "HT-4"]
    expect row(tab, 1) == "30/60 . . . . . . 45/50 . . . . . ."
    expect row(tab, 2) == ". . . . . . . . . Stop . 75/90 . ."
    expect row(tab, 3) == ". . 90/100 . . . . . . . . . . ."
    expect row(tab, 4) == "135/150 . . . . . . . . . . . . ."
    expect tab.attribute("HT-3 on Wed 3 Mar", "data-tip") == "Service: Brakes, Drive"
    expect tab.count(css(".due")) == 1
      and tab.name_of(css("th:nth-child(11) .due")) == "Due: Brakes"
    expect tab.count(css("tbody button")) == 0

    tab.click("A week later")
    expect tab.is_visible("Mon 8 Mar to Sun 21 Mar")
    expect row(tab, 3) == ". . . . . . . . . . . . Stop ."
    tab.visit("/calendar?week={each(999_999, Int.max_value())}")
    expect tab.is_visible("That's off the calendar.")
  })
}

test "the software team can read a visit's tip, search by model, and go on to a truck" {
  play(() => {
    mine = small_mine()
    tab = mine.sam.open_tab("/calendar")
    expect tab.attribute("HT-1 on Mon 8 Mar", "data-tip") == "Service: Radar"
    expect tab.attribute("HT-4 on Mon 1 Mar", "data-tip") == "Service: nothing to install"
    tab.type("Find a truck or a model", "komatsu")
    wait(1s)
    expect tab.texts(css("tbody .two-lines a")) == ["HT-3", "HT-4"]
    tab.click("HT-3 on Wed 3 Mar")
    expect tab.address() == truck_address(mine.trucks[2]) and tab.texts(css("h1")) == ["HT-3"]
  })
}

test "a planner books a free day, and a suggested stop" {
  play(() => {
    tab = small_mine().pat.open_tab("/calendar")
    tab.click("Book HT-3 on Sun 14 Mar")
    tab.type("Spare minutes", "50")
    tab.click("Book")
    expect row(tab, 3) == ". . 90/100 . . . . . . . . . . 45/50"
    tab.click("Stop for HT-2 on Wed 10 Mar")
    tab.click("Book")
    expect row(tab, 2) == ". . . . . . . . . 30/30 . 45/90 . ."
  })
}

test "a visit that's too short opens with the minutes that it needs" {
  play(() => {
    mine = small_mine()
    _ = book_visit(mine.pat, mine.trucks[1], 10, 20)
    tab = mine.pat.open_tab("/calendar")
    tab.click("HT-2 on Wed 10 Mar")
    expect tab.value("Spare minutes") == "30"
  })
}

test "a visit that was missed can be found, and moved on" {
  play(() => {
    mine = small_mine()
    wait(7h)
    tab = mine.pat.open_tab("/calendar?week=-1")
    expect row(tab, 1) == ". . . . . . 0/60 . . . . . . 30/50"
    expect row(tab, 4) == ". . . . . . 135/150 . . . . . . ."
    expect not tab.is_visible("Book HT-2 on Mon 1 Mar") and tab.is_visible("Book HT-2 on Tue 2 Mar")
    tab.click("HT-1 on Mon 1 Mar")
    tab.type("Day", "2027-03-03")
    tab.click("Save")
    expect row(tab, 1) == ". . . . . . . . 30/60 . . . . 45/50"
  })
}

test "a visit that has passed shows only what was installed on its own day" {
  play(() => {
    mine = small_mine()
    _ = book_visit(mine.pat, mine.trucks[3], 2, 40)
    wait(48h)
    expect row(mine.sam.open_tab("/calendar?week=-1"), 4) == ". . . . . 135/150 0/40 . . . . . . ."
  })
}

test "a planner who opens a short visit to move it is told that its minutes aren't the saved ones" {
  play(() => {
    mine = small_mine()
    _ = book_visit(mine.pat, mine.trucks[1], 10, 20)
    tab = mine.pat.open_tab("/calendar")
    tab.click("HT-2 on Wed 10 Mar")
    tab.type("Day", "2027-03-11")
    expect tab.is_visible("This visit has 20 spare minutes now. The suggestion is 30.")
  })
}
