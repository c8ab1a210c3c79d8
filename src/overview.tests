import test_tabs { BrowserTab, css }
import server/scenarios { becomes_true, wait }
import ./helpers { add_truck, add_update, book_visit, tick }
import ./main { play }
import ./people { invited }
import ./small_mine { small_mine }

with scenarios, test_tabs

fn figure(tab: BrowserTab, id: Str) -> List<Text> { tab.texts(css("#{id} dd")) }

test "the overview counts the fleet's work, and names the trucks that need a stop" {
  play(() => {
    _ = small_mine()
    tab = invited("viv").0.open_tab("/")
    expect figure(tab, "finish") == ["No date yet", "Sat 20 Mar with the extra stops"]
    expect figure(tab, "trucks-at-risk") == ["2", "of 4 trucks"]
    expect figure(tab, "to-install") == ["7", "3 of 10 done"]
    expect figure(tab, "missed") == ["2", "1 late, 1 with no room"]

    expect tab.texts(css("#stops a")) == ["HT-2", "HT-3"]
    expect tab.texts(css("#stops strong"))
      == ["Needs a stop of 30 min on Wed 10 Mar", "Needs a stop of 45 min on Sat 20 Mar"]
    expect tab.texts(css(".reason span")) == ["Brakes", "2 days late", "Radar", "No room"]
    expect tab.texts(css("#updates a")) == ["Brakes", "Drive", "Radar"]
    expect tab.texts(css("#updates li:nth-child(2) .legend span")) == ["1 installed", "1 on time"]
    expect tab.count(css("main button")) == 0
  })
}

test "as a planner books the stops, everyone sees the fleet get its date" {
  play(() => {
    mine = small_mine()
    (tab, onlooker) = (mine.pat.open_tab("/"), mine.sam.open_tab("/"))
    tab.click("Book stop for HT-3")
    tab.type("Day", "2027-03-05")
    tab.click("Book")
    expect figure(tab, "finish") == ["Fri 12 Mar", "Fri 12 Mar with the extra stops"]
    tab.click("Book stop for HT-2")
    tab.click("Book")
    expect becomes_true(5s, () => onlooker.is_visible("No truck needs an extra stop."))
    expect figure(onlooker, "finish") == ["Fri 12 Mar", "in 11 days"]
    expect figure(onlooker, "missed") == ["0"]
  })
}

test "a screen that's left open moves on to the next day, with the most urgent truck first" {
  play(() => {
    mine = small_mine()
    _ = tick(mine.sam, mine.trucks[1], mine.brakes)
    wait(6h + 50m)
    tab = mine.pat.open_tab("/")
    expect tab.texts(css("#stops a")) == ["HT-3"]
    wait(16m)

    // HT-1's visit has gone by with no tick, so Brakes takes the one that Radar had.
    expect tab.is_visible("It's Tue 2 Mar at the mine.")
    expect tab.texts(css("#stops a")) == ["HT-1", "HT-3"]
    _ = add_update(mine.sam, "Urgent", 15, 4)
    tab.reload()
    expect tab.texts(css("#stops a")) == ["HT-1", "HT-2", "HT-4", "HT-3"]
  })
}

test "the overview makes sense with no trucks, no updates, or too much for one stop" {
  play(() => {
    ((pat, _), (sam, _)) = (invited("pat", :planner), invited("sam", :software))
    tab = pat.open_tab("/")
    expect tab.is_visible("Getting started")
    _ = add_truck(pat, "HT-1")
    tab.reload()
    expect figure(tab, "finish") == ["Done"] and tab.is_visible("Every truck is up to date.")

    (_, _) = (add_update(sam, "Huge", 1440, 9), add_update(sam, "More", 1, 9))
    tab.reload()
    expect figure(tab, "finish") == ["No date yet"]
    expect tab.is_visible("Needs more than a whole day's stop by Tue 9 Mar")
  })
}

test "there's no date with the extra stops while a truck needs more than one stop can give" {
  play(() => {
    ((pat, _), (sam, _)) = (invited("pat", :planner), invited("sam", :software))
    truck = add_truck(pat, "HT-1")
    (_, _) = (book_visit(pat, truck, 20, 800), book_visit(pat, truck, 25, 800))
    (_, _) = (add_update(sam, "Brakes", 800, 10), add_update(sam, "Radar", 800, 10))
    tab = pat.open_tab("/")
    expect tab.is_visible("Needs more than a whole day's stop by Wed 10 Mar")
    expect figure(tab, "finish") == ["Thu 25 Mar", "in 24 days"]
  })
}
