// Changing a truck's model, which may drop updates that it has outstanding.
import calls { Edit }
import tasks
import test_tabs { BrowserTab, css }
import server/scenarios { kill, start, wait }
import ../share/fleet { TruckDetails, UpdateDetails }
import ./helpers { add_truck, book_visit, details_of, open_truck, tick, truck_address }
import ./main { play }
import ./people { invited }
import ./small_mine { Mine, small_mine }
import ./trucks
import ./updates

with scenarios, test_tabs

const ht_3 = TruckDetails { number: "HT-3", model: "Komatsu 930E" }
const corrected = TruckDetails { number: "HT-3", model: "Komatsu 930E-5" }
const correction = "Changed the model from Komatsu 930E to Komatsu 930E-5"

fn hoist() -> UpdateDetails {
  UpdateDetails { ..details_of("Hoist", 20, 12), models: ["Komatsu 930E"] }
}

fn save_model(tab: BrowserTab, number: Str, model: Str) {
  tab.click("More for {number}")
  tab.click("Edit truck")
  tab.type(css("[role=combobox]"), model)
  tab.click("Save")
}

// The updates that the planner is being asked about.
fn shown(tab: BrowserTab) -> List<Text> {
  question = tab.texts(css("[role=alertdialog] p")).first() else return []
  question.split_text("•")[1..].map(line => Text(line.trim()))
}

test "a planner is shown what a change of model would drop, and goes back or goes ahead" {
  play(() => {
    mine = small_mine()
    (tab, before) = (open_truck(mine.pat, mine.trucks[2]), mine.report(2))
    history = mine.history(2)
    save_model(tab, "HT-3", "Komatsu 930E-5")
    expect shown(tab) == ["Drive, due Mon 15 Mar"]
    tab.click("Go back")
    expect mine.report(2) == before

    tab.click("Save")
    expect shown(tab) == ["Drive, due Mon 15 Mar"]
    tab.set_network(each(:ok, :lost_request(1), :lost_reply(1)), only: "/_calls/trucks/change")
    tab.click("Go ahead")
    wait(45s)
    expect tab.count(css("dialog")) == 0 and tab.texts(css("hgroup p")) == ["Komatsu 930E-5"]
    expect tab.texts(css(".visit h3")) == ["Wed 3 Mar"]
    expect tab.texts(css(".job a")) == ["Brakes", "Radar"] and tab.count(css(".advice")) == 0
    expect mine.history(2) == ["pat: {correction}, which dropped Drive"] + history
    expect tab.texts(css("#history span"))[0] == "{correction}, which dropped Drive"
  })
}

test "going ahead covers just what was shown, and asks again about any other" {
  play(() => {
    mine = small_mine()
    (tab, history) = (open_truck(mine.pat, mine.trucks[2]), mine.history(2))
    save_model(tab, "HT-3", "Komatsu 930E-5")
    _ = mine.sam.send(Server.updates.add(hoist()))
    wait(each(0s, 3s))
    tab.click("Go ahead")
    expect mine.report(2).details == ht_3
    expect mine.history(2) == history
    expect tab.has_text(css("[role=alertdialog]"), "Nothing was saved")
    expect shown(tab) == ["Hoist, due Fri 12 Mar", "Drive, due Mon 15 Mar"]
    tab.click("Go ahead")
    expect mine.history(2) == ["pat: {correction}, which dropped Hoist, Drive"] + history
  })
}

test "an update that was shown isn't dropped if it has been ticked off or withdrawn since" {
  play(() => {
    mine = small_mine()
    tab = open_truck(mine.pat, mine.trucks[2])
    save_model(tab, "HT-3", "Komatsu 930E-5")
    if each(true, false) {
      _ = tick(mine.sam, mine.trucks[2], mine.drive)
    } else {
      mine.sam.send(Server.updates.set_withdrawn(mine.drive, true))
    }

    tab.click("Go ahead")
    expect tab.count(css("dialog")) == 0 and mine.history(2)[0] == "pat: {correction}"
  })
}

test "going ahead doesn't override what another planner has just done with the truck" {
  play(() => {
    (mine, (pia, _)) = (small_mine(), invited("pia", :planner))
    tab = open_truck(mine.pat, mine.trucks[2])
    save_model(tab, "HT-3", "Komatsu 930E-5")
    pias =
      each(TruckDetails { ..ht_3, number: "HT-33" }, TruckDetails { ..ht_3, model: "Cat 793F" })
    _ = pia.send(Server.trucks.change(mine.trucks[2], Edit.of(ht_3, pias), agreed_ids: [
      mine.drive,
    ]))
    wait(each(0s, 3s))
    tab.click("Go ahead")
    expect mine.report(2).details == pias
    expect tab.count(css("dialog .form-error, dialog .field-error")) > 0
  })
}

test "neither a stray key nor an earlier answer agrees to a drop" {
  play(() => {
    mine = small_mine()
    (tab, history) = (open_truck(mine.pat, mine.trucks[2]), mine.history(2))
    save_model(tab, "HT-3", "Komatsu 930E-5")
    tab.press(each("enter", "escape"))
    expect shown(tab).is_empty()
    tab.type(css("[role=combobox]"), "Liebherr T 284")
    tab.click("Save")
    expect shown(tab) == ["Drive, due Mon 15 Mar"] and mine.history(2) == history
  })
}

test "a change that drops nothing saves at once, and another spelling isn't in the history" {
  play(() => {
    mine = small_mine()
    (tab, history) = (open_truck(mine.pat, mine.trucks[2]), mine.history(2))
    save_model(tab, "HT-3", "komatsu  930e")
    expect tab.count(css("dialog")) == 0 and mine.history(2) == history

    before = mine.report(3)
    tab.visit(truck_address(mine.trucks[3]))
    save_model(tab, "HT-4", "Cat 793F")
    after = mine.report(3)
    expect tab.count(css("dialog")) == 0 and after.details.model == "Cat 793F"
    expect mine.history(3)[0] == "pat: Changed the model from Komatsu 930E to Cat 793F"
    expect after.history[1..] == before.history
    expect after.installed == before.installed and after.installed.size == 3
  })
}

test "a call that hasn't agreed to drop an update saves nothing" {
  play(() => {
    mine = small_mine()
    before = mine.report(2)
    change = Edit.of(ht_3, TruckDetails { number: "HT-33", model: "Cat 793F" })
    expect mine.pat.send(Server.trucks.change(mine.trucks[2], change)) fails e
      and e.kind is :invalid
    expect mine.report(2) == before
  })
}

test "the history names just the updates that were dropped, whatever else was agreed to" {
  play(() => {
    mine = small_mine()
    (before, hoist_id) = (mine.history(2), mine.sam.send(Server.updates.add(hoist())))
    agreed: List<Text> = [mine.drive, mine.brakes, "no such update", mine.drive, hoist_id]
    _ = mine.pat.send(
      Server.trucks.change(mine.trucks[2], Edit.of(ht_3, corrected), agreed_ids: agreed)
    )
    expect mine.history(2) == ["pat: {correction}, which dropped Hoist, Drive"] + before
  })
}

test "an update that's listed while two planners go ahead isn't dropped unseen" {
  play(() => {
    simulate(only: [], () => {
      (mine, (pia, _)) = (small_mine(), invited("pia", :planner))
      before = mine.history(2)
      going_ahead =
        Server.trucks.change(mine.trucks[2], Edit.of(ht_3, corrected), agreed_ids: [mine.drive])
      replies = tasks.map_index(3, i => match i {
        0 => mine.pat.post_call(going_ahead)
        1 => pia.post_call(going_ahead)
        else => mine.sam.post_call(Server.updates.add(hoist()))
      })

      // Either Hoist came first and stopped them both, or just one of them changed the model.
      saved = mine.report(2).details
      expect replies[2].status() == 200
      if saved == ht_3 {
        expect replies[..2].all(it => it.contains("would drop Hoist, Drive."))
        expect mine.history(2) == before
      } else {
        expect saved == corrected and replies[..2].count(it => it.status() == 200) == 1
        winner = if replies[0].status() == 200 { "pat" } else { "pia" }
        expect mine.history(2) == ["{winner}: {correction}, which dropped Drive"] + before
      }
    })
  })
}

// ## What the software team sees

fn named(tab: BrowserTab) -> List<Text> { tab.texts(css("#dropped li")) }

// How many are installed, and the finish.
fn figures(tab: BrowserTab) -> List<Text> { tab.texts(css(".stats dd"))[2..] }

fn Mine.drop_drive(self) {
  _ = @pat.send(Server.trucks.change(@trucks[2], Edit.of(ht_3, corrected), agreed_ids: [@drive]))
}

test "an update's screen names a truck that dropped it, until that truck needs it again" {
  play(() => {
    mine = small_mine()
    mine.drop_drive()
    tab = mine.sam.open_tab("/updates/{mine.radar}")
    expect tab.count(css("#dropped")) == 0
    tab.visit("/updates/{mine.drive}")
    expect named(tab) == ["HT-3, now Komatsu 930E-5"] and figures(tab) == ["1 of 1", "Done"]
    expect tab.texts(css("tbody a")) == ["HT-4"]

    tab.click("Edit")
    tab.click("Komatsu 930E-5")
    tab.click("Save")
    expect named(tab).is_empty() and figures(tab) == ["1 of 2", "Wed 3 Mar"]
    expect open_truck(mine.pat, mine.trucks[2]).texts(css(".advice strong"))
      == ["Needs a stop of 45 min on Sat 20 Mar"]
    tab.click("Tick off Drive on HT-3")
    expect named(tab).is_empty() and figures(tab) == ["2 of 2", "Done"]
  })
}

test "the list of updates counts the trucks that dropped one, until they need it again" {
  play(() => {
    mine = small_mine()
    office = open_truck(mine.pat, mine.trucks[2])
    save_model(office, "HT-3", "Komatsu 930E-5")
    office.click("Go ahead")
    tab = mine.sam.open_tab("/updates")
    expect tab.texts(css("tbody a"))[2] == "Drive" and tab.count(css("tbody .status")) == 1
    expect tab.texts(css("tbody tr:nth-child(3) .badges > *")) == ["Done", "1 dropped"]

    tab.click("Drive")
    tab.click("Edit")
    tab.click("Komatsu 930E-5")
    tab.click("Save")
    tab.visit("/updates")
    expect tab.texts(css("tbody a"))[2] == "Drive"
    expect tab.texts(css("tbody tr:nth-child(3) .badges > *")) == ["On track"]
  })
}

test "a truck is still named after another change of model, and many later changes" {
  play(() => {
    mine = small_mine()
    mine.drop_drive()
    again = Edit.of(corrected, TruckDetails { number: "HT-33", model: "Cat 793F" })
    _ = mine.pat.send(Server.trucks.change(mine.trucks[2], again))
    for day in 4..=24 { _ = book_visit(mine.pat, mine.trucks[2], day, 60) }
    expect named(mine.sam.open_tab("/updates/{mine.drive}")) == ["HT-33, now Cat 793F"]
  })
}

test "a retired truck is asked about as if it were working, and is named once it's back" {
  play(() => {
    mine = small_mine()
    mine.pat.send(Server.trucks.set_retired(mine.trucks[2], true))
    tab = open_truck(mine.pat, mine.trucks[2])
    save_model(tab, "HT-3", "Cat 793F")
    expect shown(tab) == ["Drive, due Mon 15 Mar"]
    tab.click("Go ahead")
    expect named(mine.sam.open_tab("/updates/{mine.drive}")).is_empty()
    tab.click("More for HT-3")
    tab.click("Return to service")
    expect named(mine.sam.open_tab("/updates/{mine.drive}")) == ["HT-3, now Cat 793F"]
  })
}

test "an update that its only truck has dropped has no trucks, even after a restart" {
  play(() => {
    ((pat, _), (sam, _)) = (invited("pat", :planner), invited("sam", :software))
    truck = add_truck(pat, "HT-7", "Komatsu 93E")
    drive = sam.send(Server.updates.add(UpdateDetails {
      ..details_of("Drive", 60, 15),
      models: ["Komatsu 93E"],
    }))

    office = open_truck(pat, truck)
    save_model(office, "HT-7", "Komatsu 930E")
    office.click("Go ahead")
    if each(false, true) {
      kill()
      start([])
    }

    tab = sam.open_tab("/updates/{drive}")
    expect named(tab) == ["HT-7, now Komatsu 930E"] and figures(tab) == ["0 of 0", "No trucks"]
  })
}
