// Leaving the page asks, warns or waits only while a change really is in doubt.
import test_tabs { BrowserTab, css }
import server/scenarios { wait }
import ./helpers { open_truck, truck_address }
import ./main { play }
import ./small_mine { Mine, small_mine }

with scenarios, test_tabs

const tick_brakes = "Tick off Brakes on HT-1"
const in_doubt = "Your last change may not have been saved before you left. Please check."

fn expect_quiet_reload(tab: BrowserTab) {
  tab.reload()
  expect tab.browser_messages().is_empty() and not tab.screen().contains("before you left")
}

test "a saved tick doesn't hold up a reload while its Undo is on offer" {
  play(() => {
    mine = small_mine()
    tab = open_truck(mine.sam, mine.trucks[0])
    tab.click(tick_brakes)
    wait(3s)
    expect tab.is_visible("Undo")
    expect_quiet_reload(tab)
    expect tab.texts(css("#installed a")) == ["Brakes"]
  })
}

test "nor does it hold up signing out" {
  play(() => {
    mine = small_mine()
    tab = open_truck(mine.sam, mine.trucks[0])
    tab.click(tick_brakes)
    wait(3s)
    tab.click("Sign out")
    expect tab.is_visible("Sign in")
  })
}

test "a tick or an Undo that hasn't been answered still warns" {
  play(() => {
    mine = small_mine()
    tab = open_truck(mine.sam, mine.trucks[0])
    is_undo = each(false, true)
    if is_undo { tab.click(tick_brakes) }
    wait(3s)
    tab.set_network(each(:late_reply(20s), :late_request(20s)))
    tab.click(if is_undo { "Undo" } else { tick_brakes })
    wait(1s)
    tab.reload()
    expect tab.browser_messages() == ["Leave site?"] and tab.is_visible(in_doubt)
    wait(30s)  // for the late request to arrive
  })
}

// ## Each way of changing the fleet from the page

type Person = pat | sam

// A step is a button to press, or a field's label, "=" and what to type in it.
data FleetChange { by: Person, at: Text, steps: List<Text> }

fn fleet_changes(mine: Mine) -> List<FleetChange> {
  (first, fourth) = (truck_address(mine.trucks[0]), truck_address(mine.trucks[3]))
  brakes: Text = "/updates/{mine.brakes}"
  (change, correct) = ("Change the visit on Mon 8 Mar", "Correct Drive on HT-4")
  [
    FleetChange { by: :sam, at: "/worklist", steps: [tick_brakes] },
    FleetChange { by: :sam, at: brakes, steps: [tick_brakes, "Tick off Brakes on HT-2"] },
    FleetChange { by: :sam, at: first, steps: [tick_brakes, "Undo"] },
    FleetChange { by: :sam, at: fourth, steps: [correct, "Installed on=2027-02-26", "Save"] },
    FleetChange { by: :sam, at: fourth, steps: [correct, "It isn't installed"] },
    FleetChange { by: :sam, at: brakes, steps: ["Edit", "Minutes to install=35", "Save"] },
    FleetChange { by: :sam, at: brakes, steps: ["Withdraw", "Withdraw it"] },
    FleetChange {
      by: :sam,
      at: "/updates",
      steps: ["List an update", "Name=Horn", "Minutes to install=5", "Deadline=2027-04-01", "Add"],
    },
    FleetChange { by: :pat, at: "/", steps: ["Book stop for HT-2", "Book"] },
    FleetChange { by: :pat, at: first, steps: [change, "Spare minutes=55", "Save"] },
    FleetChange { by: :pat, at: first, steps: [change, "Remove visit", "Remove"] },
    FleetChange {
      by: :pat,
      at: first,
      steps: ["More for HT-1", "Edit truck", "Fleet number=HT-7", "Save"],
    },
    FleetChange { by: :pat, at: first, steps: ["More for HT-1", "Retire truck", "Retire"] },
    FleetChange {
      by: :pat,
      at: "/calendar/import",
      steps: ["Schedule=Order,Truck,Day\nW1,HT-1,9/3/2027", "Preview", "Go ahead"],
    },
  ]
}

test "once a change has been saved, a reload neither asks nor warns" {
  set_time_limit(2m)
  play(() => {
    mine = small_mine()
    (before, change) = (mine.reports(), each(fleet_changes(mine)))
    tab = (if change.by is :pat { mine.pat } else { mine.sam }).open_tab(change.at)
    for step in change.steps {
      match step.cut('=') {
        (label, some(typed)) => tab.type(label, typed)
        (button, none) => tab.click(button)
      }

      wait(1s)
    }

    expect mine.reports() != before
    expect_quiet_reload(tab)
  })
}
