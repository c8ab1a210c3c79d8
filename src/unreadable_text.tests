// Names and work that can't be seen, or that have control characters in them.
import test_tabs { css }
import server/scenarios
import ./imports { reports }
import ./main { play }
import ./small_mine { small_mine }
import ./trucks { add_truck }
import ./visits { service }
import ../share/fleet { Booking, Schedule, VisitDetails }
import ./schedule { spelled }
import ./truck_list

with scenarios

const no_controls = "Leave out any line breaks or other control characters."

test "a fleet number, model or update's name that's invisible counts as blank" with test_tabs {
  play(() => {
    mine = small_mine()
    office = mine.pat.open_tab("/trucks")
    office.click("Add truck")
    for (number, model, refusal) in [
      ("\u{200b}", "Cat 793F", "Enter a fleet number of up to 20 characters."),
      ("HT-7", "\u{200b}", "Enter a model of up to 60 characters."),
    ] {
      office.type("Fleet number", number)
      office.type(css("[role=combobox]"), model)
      office.click("Add")
      expect office.texts(css("dialog .field-error")) == [refusal]
    }

    tab = mine.sam.open_tab("/updates/{mine.brakes}")
    tab.click("Edit")
    tab.type("Name", "\u{200b}")
    tab.click("Save")
    expect tab.texts(css("dialog .field-error")) == ["Enter a name of up to 80 characters."]
  })
}

test "a fleet number can't have a line break, nor an order or work a NUL" {
  play(() => {
    mine = small_mine()
    before = reports(mine)
    expect add_truck(mine.pat, "HT\n7") fails e and e.message == no_controls and e.field == "number"
    booking = Booking { first: VisitDetails { ..service(22, 60), work: "Oil\0" } }
    expect mine.pat.send(Server.visits.book(mine.trucks[0], booking)) fails e
      and e.message == no_controls
      and e.field == "first.work"

    text = "Order,Truck,Day,Work\nW\01,HT-1,22/3/2027,Oil\nW2,HT-2,22/3/2027,Oil\0"
    verdict = mine.pat.send(Server.imports.preview(Schedule { text, is_whole_fleet: false }))
    expect verdict is :wrong(lines)
      and spelled(lines)
        == ["2: An order can't have control characters.", "3: Work can't have control characters."]
    expect reports(mine) == before and mine.pat.send(Server.truck_list.get()).trucks.size == 5
  })
}
