import test_tabs { css }
import server/scenarios { TestClient }
import ../share/roles { Role }
import ./helpers { add_truck }
import ./main { play }
import ./people { invited }

with scenarios

test "a planner adds trucks, which everyone sees in order" with test_tabs {
  play(() => {
    (tab, onlooker) =
      (invited("pat", :planner).0.open_tab("/trucks"), invited("viv").0.open_tab("/trucks"))
    expect tab.is_visible("No trucks yet. A workshop planner adds them.")
    for (number, model) in [("HT-2", "Cat 793F"), (" HT-1 ", "cat 793f ")] {
      tab.click("Add truck")
      tab.type("Fleet number", number)
      tab.type(css("[role=combobox]"), model)
      tab.click("Add")
    }

    expect onlooker.texts(css("tbody td:nth-child(-n+2)"))
      == ["HT-1", "Cat 793F", "HT-2", "Cat 793F"]
    expect not onlooker.is_visible("Add truck")
  })
}

test "a truck needs a model, and the fleet's are offered" with test_tabs {
  play(() => {
    (pat, _) = invited("pat", :planner)
    (_, _) = (add_truck(pat, "HT-1"), add_truck(pat, "HT-2", "Komatsu 930E"))
    tab = pat.open_tab("/trucks")
    tab.click("Add truck")
    tab.type("Fleet number", "HT-3")
    tab.click("Add")
    expect tab.is_visible("Enter a model of up to 60 characters.")
    tab.type(css("[role=combobox]"), "kom")
    tab.click(css("[role=option]"))
    tab.click("Add")
    expect tab.texts(css("tbody tr:last-child td:nth-child(-n+2)")) == ["HT-3", "Komatsu 930E"]
  })
}

test "no two trucks have the same number" {
  play(() => {
    (pat, _) = invited("pat", :planner)
    (_, second) = (add_truck(pat, "HT-1"), add_truck(pat, "HT-2"))
    expect add_truck(pat, "ht-1 ") fails e and e.message == "HT-1 is already in the fleet."

    saved = TruckDetails { number: "HT-2", model: "Cat 793F" }
    clash = Edit.of(saved, TruckDetails { ..saved, number: "HT-1" })
    expect pat.send(Server.trucks.change(second, clash)) fails e and e.field == "number"
    new_model = Edit.of(saved, TruckDetails { ..saved, model: "Cat 794" })
    expect pat.send(Server.trucks.change(second, new_model)).model == "Cat 794"
  })
}

test "nobody but a planner can add, change or retire a truck" {
  play(() => {
    truck = add_truck(invited("pat", :planner).0, "HT-1")
    (other, _) = invited("other", each(Role.viewer, Role.software, Role.admin))
    saved = TruckDetails { number: "HT-1", model: "Cat 793F" }
    refusal = "Only workshop planners can change trucks."
    expect add_truck(other, "HT-2") fails e and e.message == refusal
    expect other.send(Server.trucks.change(truck, Edit.of(saved, saved))) fails e
      and e.message == refusal
    expect other.send(Server.trucks.set_retired(truck, true)) fails e and e.message == refusal
  })
}
