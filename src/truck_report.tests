import test_tabs { css }
import server/scenarios { wait }
import ./helpers { add_update, open_truck, truck_address }
import ./main { play }
import ./people { invited }
import ./small_mine { small_mine }

with scenarios, test_tabs

test "a truck's screen shows each visit with its updates and its minutes" {
  play(() => {
    mine = small_mine()
    tab = open_truck(invited("viv").0, mine.trucks[0])
    expect tab.texts(css(".stats dd")) == ["2", "75", "Mon 8 Mar"]
    expect tab.texts(css(".visit h3")) == ["Mon 1 Mar", "Mon 8 Mar"]
    expect tab.texts(css(".visit:nth-of-type(1) .job a")) == ["Brakes"]
    expect tab.texts(css(".visit:nth-of-type(2) .job a")) == ["Radar"]
    expect tab.texts(css(".meter small"))
      == ["30 planned, 30 free of 60 min", "45 planned, 5 free of 50 min"]
    expect tab.attribute(css(".visit:nth-of-type(2) .bar span"), "style") == "width: 90%;"
    expect tab.count(css("main button")) == 0
  })
}

test "a truck's screen shows what's late, what has no room and what's installed" {
  play(() => {
    mine = small_mine()
    tab = open_truck(mine.pat, mine.trucks[1])
    expect tab.texts(css(".job small")) == ["30 min · due Wed 10 Mar", "45 min · due Sat 20 Mar"]
    expect tab.texts(css(".job .badge")) == ["2 days late", "On time"]
    expect [1, 2].map(n => tab.attribute(css(".bar span:nth-child({n})"), "class"))
      == [some("late"), some("on_time")]

    tab.visit(truck_address(mine.trucks[2]))
    expect tab.texts(css(".stats dd")) == ["3", "135", "No date yet"]
    expect tab.texts(css(".unplaced .job a")) == ["Radar"]

    tab.visit(truck_address(mine.trucks[3]))
    expect tab.texts(css(".stats dd")) == ["0", "0", "Done"]
    expect tab.texts(css(".meter small")) == ["135 installed, 0 planned, 15 free of 150 min"]
    expect tab.texts(css("#installed a")) == ["Radar", "Drive", "Brakes"]
    expect tab.count(css("#installed small", text: "Mon 1 Mar · sam")) == 3

    tab.visit("/trucks/nothing")
    expect tab.is_visible("There's no such truck.")
  })
}

test "an update is only overdue, or installed late, after the day of its deadline" {
  play(() => {
    mine = small_mine()
    wait(24h)
    (old_one, due_today) = (add_update(mine.sam, "Old", 5, 1), add_update(mine.sam, "New", 5, 2))
    tab = open_truck(mine.sam, mine.trucks[3])
    expect tab.texts(css(".job small")) == ["5 min · was due Mon 1 Mar", "5 min · due Tue 2 Mar"]
    tab.click("Tick off New on HT-4")
    expect tab.count(css("#installed .badge")) == 0
    wait(1s)
    tab.click("Tick off Old on HT-4")
    expect tab.texts(css("#installed .badge")) == ["Late"]

    for (update, status) in [(old_one, "Installed late"), (due_today, "Installed")] {
      tab.visit("/updates/{update}")
      expect tab.texts(css("tbody tr:last-child .badge")) == [Text(status)]
    }
  })
}

test "a planner corrects a truck's model, retires it and brings it back" {
  play(() => {
    mine = small_mine()
    tab = open_truck(mine.pat, mine.trucks[0])
    tab.click("More for HT-1")
    tab.click("Edit truck")
    tab.type(css("[role=combobox]"), "komatsu 930e")
    tab.click("Save")
    expect tab.is_visible("Komatsu 930E") and tab.texts(css(".unplaced .job a")) == ["Drive"]

    tab.click("More for HT-1")
    tab.click("Retire truck")
    tab.click("Retire")
    expect tab.count(css(".job")) == 0
    tab.click("More for HT-1")
    tab.click("Return to service")
    expect tab.count(css(".job")) == 3
  })
}
