// What a planner's dialog saves when other people change things while it's open.
import test_tabs { css }
import server/scenarios { TestClient, wait }
import ../share/fleet { BookedVisit }
import ./main { play }
import ./people { invited }
import ./trucks { add_truck }
import ./updates { add_update }
import ./visits { book_visit, coming_visits, service }

with scenarios, test_tabs

// HT-1 has 10 spare minutes on the 5th, and 20 on the 10th. Pat and Pia are planners.
data Workshop { pat: TestClient, pia: TestClient, sam: TestClient, truck: Text, early: BookedVisit }

fn Workshop.new() -> Workshop {
  (pat, pia) = (invited("pat", :planner).0, invited("pia", :planner).0)
  truck = add_truck(pat, "HT-1")
  (early, _) = (book_visit(pat, truck, 5, 10), book_visit(pat, truck, 10, 20))
  Workshop { pat, pia, sam: invited("sam", :software).0, truck, early }
}

test "a new update doesn't turn an open dialog to another visit" {
  play(() => {
    shop = Workshop()
    _ = add_update(shop.sam, "Brakes", 60, 10)
    tab = shop.pat.open_tab("/")
    tab.click("Extend visit for HT-1")
    _ = add_update(shop.sam, "Urgent", 200, 5)
    wait(3s)
    tab.click("Save")
    expect coming_visits(shop.pat, shop.truck).map(it => copy it.details)
      == [service(5, 10), service(10, 60)]
  })
}

test "the calendar doesn't reopen a dialog by itself" {
  play(() => {
    shop = Workshop()
    tab = shop.pat.open_tab("/calendar")
    tab.click("HT-1 on Fri 5 Mar")
    visits.change_visit(shop.pia, shop.early, service(18, 10))
    wait(3s)
    if tab.count(css("dialog")) > 0 { tab.click("Cancel") }
    tab.click("A week later")
    expect tab.count(css("dialog")) == 0
  })
}
