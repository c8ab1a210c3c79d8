import test_tabs { css }
import server/scenarios
import ./helpers { add_truck, book_visit }
import ./main { play }
import ./people { invited }
import ./small_mine { small_mine }

with scenarios, test_tabs

test "the worklist has seven days of visits that have software work" {
  play(() => {
    mine = small_mine()
    (_, _) =
      (book_visit(mine.pat, mine.trucks[1], 7, 30), book_visit(mine.pat, mine.trucks[3], 5, 60))
    tab = mine.pat.open_tab("/worklist")
    expect tab.texts(css("h2")) == ["Today", "Wed 3 Mar", "Sun 7 Mar"]
    expect tab.texts(css(".day-total"))
      == ["2 trucks · 30 min to go", "1 truck · 90 min to go", "1 truck · 30 min to go"]
    expect tab.texts(css("h3")) == ["HT-1", "HT-4", "HT-3", "HT-2"]
    expect tab.texts(css(".job a")) == ["Brakes", "Brakes", "Drive", "Brakes"]
    expect tab.count(css(".done")) == 3 and tab.count(css("main button")) == 0
  })
}

test "an update that's ticked off stays on today's list as done" {
  play(() => {
    tab = small_mine().sam.open_tab("/worklist")
    tab.click("Tick off Brakes on HT-1")
    expect tab.is_visible("2 trucks · 0 min to go") and tab.is_visible("Correct Brakes on HT-1")
  })
}

test "a day's trucks are in the order of their numbers" {
  play(() => {
    mine = small_mine()
    for number in ["HT-10", "HT-0"] { _ = book_visit(mine.pat, add_truck(mine.pat, number), 3, 30) }
    tab = mine.sam.open_tab("/worklist")
    expect tab.texts(css("section:last-of-type h3")) == ["HT-0", "HT-3", "HT-10"]
  })
}

test "an empty worklist says so" {
  play(() => {
    tab = invited("viv").0.open_tab("/worklist")
    expect tab.is_visible("Nothing is planned for the next seven days.")
  })
}
