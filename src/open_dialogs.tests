// What a planner's dialog saves when other people change things while it's open.
import calls { Seen }
import test_tabs { BrowserTab, css }
import server/scenarios { TestClient, wait }
import ../share/fleet { BookedVisit, VisitDetails }
import ./helpers {
  add_truck, add_update, book_visit, change_visit, coming_visits, service, truck_address,
}
import ./main { play }
import ./people { invited }
import ./visits

with scenarios, test_tabs

// HT-1 has 10 spare minutes on the 5th, and 20 on the 10th. Pat and Pia are planners.
data Workshop {
  pat: TestClient,
  pia: TestClient,
  sam: TestClient,
  truck: Text,
  early: BookedVisit,
  late: BookedVisit,
}

fn Workshop.new() -> Workshop {
  (pat, pia) = (invited("pat", :planner).0, invited("pia", :planner).0)
  truck = add_truck(pat, "HT-1")
  (early, late) = (book_visit(pat, truck, 5, 10), book_visit(pat, truck, 10, 20))
  Workshop { pat, pia, sam: invited("sam", :software).0, truck, early, late }
}

fn Workshop.visits(self) -> List<VisitDetails> {
  coming_visits(@pat, @truck).map(it => copy it.details)
}

test "a new update doesn't turn an open dialog to another visit" {
  play(() => {
    shop = Workshop()
    _ = add_update(shop.sam, "Brakes", 60, 10)
    tab = shop.pat.open_tab("/")
    tab.click("Extend visit for HT-1")
    _ = add_update(shop.sam, "Urgent", 200, 5)
    wait(3s)
    tab.click("Save")
    expect shop.visits() == [service(5, 10), service(10, 60)]
  })
}

test "the calendar doesn't reopen a dialog by itself" {
  play(() => {
    shop = Workshop()
    tab = shop.pat.open_tab("/calendar")
    tab.click("HT-1 on Fri 5 Mar")
    change_visit(shop.pia, shop.early, service(18, 10))
    wait(3s)
    if tab.count(css("dialog")) > 0 { tab.click("Cancel") }
    tab.click("A week later")
    expect tab.count(css("dialog")) == 0
  })
}

// ## Every way into a suggested stop, and everything that can happen while it's open

type Screen = overview | truck | calendar

fn Workshop.open_stop(self, screen: Screen, has_visit: Bool) -> BrowserTab {
  (address, button): (Text, Text) = match (screen, has_visit) {
    (:overview, true) => ("/", "Extend visit for HT-1")
    (:overview, false) => ("/", "Book stop for HT-1")
    (:truck, true) => (truck_address(@truck), "Extend visit for HT-1")
    (:truck, false) => (truck_address(@truck), "Book stop for HT-1")
    (:calendar, true) => ("/calendar", "HT-1 on Wed 10 Mar")
    (:calendar, false) => ("/calendar", "Stop for HT-1 on Wed 10 Mar")
  }

  tab = @pat.open_tab(address)
  tab.click(button)
  tab
}

test "a dialog saves what it showed, wherever the suggestion has gone since" {
  set_time_limit(5m)
  play(() => {
    (shop, has_visit, types) = (Workshop(), each(true, false), each(true, false))
    if not has_visit { shop.pia.send(Server.visits.cancel(Seen.of(shop.late))) }
    _ = add_update(shop.sam, "Brakes", 60, 10)
    tab = shop.open_stop(each(Screen.overview, Screen.truck, Screen.calendar), has_visit)
    if types { tab.type("What it's in for", "Tyres") }
    shown = VisitDetails { ..service(10, 60), work: tab.value("What it's in for") }

    // The stop moves to a free day, moves to the other visit, or stays and gets longer.
    _ = add_update(shop.sam, "Urgent", 200, each(4, 5, 10))
    wait(3s)
    tab.click(css("dialog .primary"))
    expect shop.visits() == [service(5, 10), shown]
  })
}

type Meddling = lengthen | shorten | move | cancel

test "a suggestion never overrides what another planner has just done with that day" {
  set_time_limit(5m)
  play(() => {
    (shop, has_visit) = (Workshop(), each(true, false))
    if not has_visit { shop.pia.send(Server.visits.cancel(Seen.of(shop.late))) }

    // There's more here than anything below makes room for, so the truck still needs its stop.
    (_, _) = (add_update(shop.sam, "Brakes", 60, 10), add_update(shop.sam, "Radar", 90, 10))
    tab = shop.open_stop(each(Screen.overview, Screen.truck, Screen.calendar), has_visit)
    if each(true, false) { tab.type("What it's in for", "Tyres") }
    if has_visit {
      match each(Meddling.lengthen, Meddling.shorten, Meddling.move, Meddling.cancel) {
        :lengthen => change_visit(shop.pia, shop.late, service(10, 100))
        :shorten => change_visit(shop.pia, shop.late, service(10, 5))
        :move => change_visit(shop.pia, shop.late, service(18, 20))
        :cancel => shop.pia.send(Server.visits.cancel(Seen.of(shop.late)))
      }
    } else {
      _ = book_visit(shop.pia, shop.truck, 10, 15)
    }

    wait(3s)
    as_pia_left_them = shop.visits()
    tab.click(css("dialog .primary"))
    expect shop.visits() == as_pia_left_them
    expect tab.count(css("dialog .form-error, dialog .field-error")) > 0
  })
}

test "however a visit is opened, its dialog shows the minutes that it really has" {
  set_time_limit(5m)
  play(() => {
    shop = Workshop()

    // The visit on the 10th is long enough, too short, or too short even if it took all day.
    _ = add_update(shop.sam, "Brakes", each(5, 60, 1440), 10)
    _ = add_update(shop.sam, "Maps", 15, 10)
    tab = shop.pat.open_tab(each("/", "/calendar", truck_address(shop.truck)))
    for button in [
      "Extend visit for HT-1",
      "HT-1 on Wed 10 Mar",
      "Change the visit on Wed 10 Mar",
    ] {
      if not tab.is_visible(button) { continue }
      tab.click(button)
      expect tab.value("Spare minutes") == "20"
        or tab.has_text(css("dialog"), "has 20 spare minutes")
      tab.click("Cancel")
    }
  })
}
