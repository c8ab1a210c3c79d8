// Leaving the page asks, warns or waits only while a change really is in doubt.
import test_tabs { BrowserTab, css }
import server/scenarios { wait }
import ./main { play }
import ./small_mine { Mine, small_mine }

with scenarios, test_tabs

const tick_brakes = "Tick off Brakes on HT-1"
const in_doubt = "Your last change may not have been saved before you left. Please check."

fn at_first_truck(mine: Mine) -> BrowserTab { mine.sam.open_tab("/trucks/{mine.trucks[0]}") }

fn expect_quiet_reload(tab: BrowserTab) {
  tab.reload()
  expect tab.browser_messages().is_empty() and not tab.screen().contains("before you left")
}

test "a saved tick doesn't hold up a reload while its Undo is on offer" {
  play(() => {
    tab = at_first_truck(small_mine())
    tab.click(tick_brakes)
    wait(3s)
    expect tab.is_visible("Undo")
    expect_quiet_reload(tab)
    expect tab.texts(css("#installed a")) == ["Brakes"]
  })
}

test "nor does it hold up signing out" {
  play(() => {
    tab = at_first_truck(small_mine())
    tab.click(tick_brakes)
    wait(3s)
    tab.click("Sign out")
    expect tab.is_visible("Sign in")
  })
}

test "a tick or an Undo that hasn't been answered still warns" {
  play(() => {
    tab = at_first_truck(small_mine())
    is_undo = each(false, true)
    if is_undo { tab.click(tick_brakes) }
    wait(3s)
    tab.set_network(each(:late_reply(20s), :late_request(20s)))
    tab.click(if is_undo { "Undo" } else { tick_brakes })
    wait(1s)
    tab.reload()
    expect tab.browser_messages() == ["Leave site?"] and tab.is_visible(in_doubt)
    wait(30s)  // for the late request to arrive
  })
}
