// Names and work that can't be seen, or that have control characters in them.
import calls { Edit }
import test_tabs { css }
import server/scenarios
import ../share/fleet { Booking, Schedule, TruckDetails, VisitDetails }
import ./helpers { add_truck, change_visit, coming_visits, details_of, service, spelled }
import ./imports
import ./main { play }
import ./small_mine { Mine, small_mine }
import ./truck_list
import ./trucks
import ./updates
import ./visits

with scenarios

const no_controls = "Leave out any line breaks or other control characters."

test "a fleet number, model or update's name that's invisible counts as blank" with test_tabs {
  play(() => {
    mine = small_mine()
    office = mine.pat.open_tab("/trucks")
    office.click("Add truck")
    for (number, model, refusal) in [
      ("\u{200b}", "Cat 793F", "Enter a fleet number of up to 20 characters."),
      ("HT-7", "\u{200b}", "Enter a model of up to 60 characters."),
    ] {
      office.type("Fleet number", number)
      office.type(css("[role=combobox]"), model)
      office.click("Add")
      expect office.texts(css("dialog .field-error")) == [refusal]
    }

    tab = mine.sam.open_tab("/updates/{mine.brakes}")
    tab.click("Edit")
    tab.type("Name", "\u{200b}")
    tab.click("Save")
    expect tab.texts(css("dialog .field-error")) == ["Enter a name of up to 80 characters."]
  })
}

test "a fleet number can't have a line break, nor an order or work a NUL" {
  play(() => {
    mine = small_mine()
    before = mine.reports()
    expect add_truck(mine.pat, "HT\n7") fails e and e.message == no_controls and e.field == "number"
    booking = Booking { first: VisitDetails { ..service(22, 60), work: "Oil\0" } }
    expect mine.pat.send(Server.visits.book(mine.trucks[0], booking)) fails e
      and e.message == no_controls
      and e.field == "first.work"

    text = "Order,Truck,Day,Work\nW\01,HT-1,22/3/2027,Oil\nW2,HT-2,22/3/2027,Oil\0"
    verdict = mine.pat.send(Server.imports.preview(Schedule { text, is_whole_fleet: false }))
    expect verdict is :wrong(lines)
      and spelled(lines)
        == ["2: An order can't have control characters.", "3: Work can't have control characters."]
    expect mine.reports() == before and mine.pat.send(Server.truck_list.get()).trucks.size == 5
  })
}

test "if a visit's day and work are both wrong, a booking names the day and a change the work" {
  play(() => {
    mine = small_mine()
    wrong = VisitDetails { ..service(8, 60), work: "Oil\0" }
    expect mine.pat.send(Server.visits.book(mine.trucks[0], Booking { first: wrong })) fails e
      and e.field == "first.day"
    expect change_visit(mine.pat, coming_visits(mine.pat, mine.trucks[0])[0], wrong) fails e
      and e.field == "work"
  })
}

type Place = number | model | name | work

// Sends the text in something new, or in a change to something that's saved.
fn send_text(mine: Mine, place: Place, is_new: Bool, text: Str) {
  match place {
    :number | :model => {
      was = TruckDetails { number: "HT-1", model: "Cat 793F" }
      now = if place is :number {
        TruckDetails { ..was, number: text }
      } else {
        TruckDetails { number: "HT-7", model: text }
      }

      if is_new {
        _ = mine.pat.send(Server.trucks.add(now))
      } else {
        _ = mine.pat.send(Server.trucks.change(mine.trucks[0], Edit.of(was, now)))
      }
    }
    :name => {
      (was, now) = (details_of("Brakes", 30, 10), details_of(text, 30, 10))
      if is_new {
        _ = mine.sam.send(Server.updates.add(now))
      } else {
        _ = mine.sam.send(Server.updates.change(mine.brakes, Edit.of(was, now)))
      }
    }
    :work => {
      (was, now) =
        (coming_visits(mine.pat, mine.trucks[0])[0], VisitDetails { ..service(22, 60), work: text })
      if is_new {
        mine.pat.send(Server.visits.book(mine.trucks[0], Booking { first: now }))
      } else {
        _ = mine.pat.send(Server.visits.change(was.id, Edit.of(was.details, now)))
      }
    }
  }
}

test "each form refuses control characters other than a tab, at its field" {
  play(() => {
    (mine, place, is_new) = (small_mine(), each(Place.all), each(true, false))
    for char in ['\0', '\n', '\r', '\u{1b}', '\u{7f}', '\u{85}', '\u{9f}'] {
      expect send_text(mine, place, is_new, "Cat{char}793F") fails e
        and e.message == no_controls
        and e.field?.ends_with(place.name) == true
    }

    expect send_text(mine, place, is_new, "Cat\t793F") succeeds
  })
}
