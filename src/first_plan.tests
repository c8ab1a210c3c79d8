// Follows the example in README.md, in one browser.
import test_tabs { BrowserTab, css, open_tab }
import server/scenarios { checkpoint, wait }
import ../share/words
import ./account { mailed_code, sign_in_by_form }
import ./helpers { march }
import ./main { play }

with scenarios, test_tabs

const schedule = """
  Order,Truck,Day,Minutes,Work
  W1,HT-101,18/3/2099,60,500-hour service
  W2,HT-102,2099-03-19,,"Tyres, front"
  """

// Returns the code in their link.
fn invite(tab: BrowserTab, name: Str, role: Str) -> Text {
  since = checkpoint()
  tab.type("Their name", name)
  tab.type("Their email", "{name.lower_ascii()}@example.com")
  tab.type("Their role", role)
  tab.click("Invite")
  mailed_code(name, since)
}

fn accept_invitation(tab: BrowserTab, name: Str, code: Str) {
  tab.visit("/reset#{code}")
  tab.type("Password", "another-password")
  tab.click("Set password")
  tab.click("Sign in with it")
  sign_in_by_form(tab, name, "another-password")
}

test "a newcomer gets from an empty mine to a suggested stop, whatever the day" {
  set_time_limit(2m)
  play(() => {
    days = each(0, 5, 305, 365)
    wait(24h * days)
    today = march(1).plus_days(days) else panic("it's a small number")
    tab = open_tab("/")
    sign_in_by_form(tab, "admin", "a-password")
    expect tab.is_visible("It's {words.day(today, today)} at the mine.")
    tab.click("Admin")
    (sams, pats) = (invite(tab, "Sam", "Software team"), invite(tab, "Pat", "Workshop planner"))

    accept_invitation(tab, "sam", sams)
    tab.click("Updates")
    tab.click("List an update")
    tab.type("Name", "Brakes")
    tab.type("Minutes to install", "30")
    tab.type("Deadline", "{today}")
    tab.click("Add")

    accept_invitation(tab, "pat", pats)
    tab.click("Trucks")
    for number in ["HT-101", "HT-102"] {
      tab.click("Add truck")
      tab.type(css("[role=combobox]"), "Cat 793F")
      tab.type("Fleet number", number)
      tab.click("Add")
    }

    tab.click("HT-101")
    tab.click("Book a visit")
    tab.type("Day", "{today}")
    tab.type("Spare minutes", "60")
    tab.click("Book")
    expect tab.texts(css(".visit .job a")) == ["Brakes"]
    expect tab.texts(css(".meter small")) == ["30 planned, 30 free of 60 min"]

    tab.click("Overview")
    expect tab.texts(css("#stops a, #stops strong")) == ["HT-102", "Needs a stop of 30 min today"]
    expect tab.texts(css("#finish dd"))[0] == "No date yet"
    tab.click("Book stop for HT-102")
    tab.click("Book")
    expect tab.is_visible("No truck needs an extra stop.")
    expect tab.texts(css("#finish dd"))[1] == "today"

    tab.click("Calendar")
    tab.click("Import a schedule")
    tab.type("Schedule", schedule)
    tab.click("Preview")
    expect tab.texts(css("#changes td:last-child")) == [
      "W1 · Wed 18 Mar 2099 · 60 min · 500-hour service",
      "W2 · Thu 19 Mar 2099 · 0 min · Tyres, front",
    ]

    tab.click("Go ahead")
    expect tab.is_visible("The schedule was imported.")
  })
}
