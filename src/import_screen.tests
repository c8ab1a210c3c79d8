// Importing a schedule from the page, against the small mine.
import test_tabs { BrowserTab, css }
import server/scenarios { kill, start, wait }
import ./helpers {
  add_truck, book_visit, change_visit, coming_visits, import_schedule, open_truck, rows, service,
  tick, truck_address,
}
import ./main { play }
import ./people { invited }
import ./small_mine { Mine, mine_with_orders, sample_text, small_mine }
import ./calendar

with scenarios, test_tabs

const box = "This is the whole fleet's schedule"

fn Mine.paste(self, text: Str) -> BrowserTab {
  tab = @pat.open_tab("/calendar")
  tab.click("Import a schedule")
  tab.type("Schedule", text)
  tab.click("Preview")
  tab
}

fn Mine.advice(self, truck: Int) -> List<Text> {
  open_truck(@pat, @trucks[truck]).texts(css(".advice strong"))
}

// To book, change and remove, and then unchanged, skipped and left with no order.
fn totals(tab: BrowserTab) -> Text { tab.texts(css("#totals dd")).join(", ") }

// The finish, and the trucks that would start and cease to need a stop.
fn impact(tab: BrowserTab) -> List<Text> { tab.texts(css("#impact strong")) }

fn listed(tab: BrowserTab, id: Str) -> List<Text> {
  List.filled_by(tab.count(css("#{id} tbody tr")), row => {
    tab.texts(css("#{id} tbody tr:nth-child({row + 1}) td")).join(" | ")
  })
}

test "a planner is shown what a schedule would do, and goes back or goes ahead" {
  play(() => {
    mine = small_mine()
    before = mine.reports()
    tab = mine.paste(sample_text)
    expect totals(tab) == "2, 1 with no minutes, 2, 0, 0, 2, 3"
    expect impact(tab) == ["No date yet → Fri 12 Mar", "No trucks", "2 trucks: HT-2, HT-3"]
    expect listed(tab, "changes") == [
      "HT-1 | Change | No order · Mon 8 Mar · 50 min · Service | W1 · Mon 8 Mar · 50 min · Service",
      "HT-2 | Book | — | W2 · Tue 9 Mar · 30 min · Tyres, front",
      "HT-3 | Change | No order · Wed 3 Mar · 100 min · Service | W3 · Wed 3 Mar · 135 min · Service",
      "HT-3 | Book No minutes | — | W4 · Wed 17 Mar · 0 min · Oil",
    ]
    expect listed(tab, "skipped") == ["6 | HT-9 is retired.", "7 | Fri 26 Feb has passed."]
    expect listed(tab, "unordered") == [
      "HT-1 | Mon 1 Mar · 60 min · Service",
      "HT-2 | Fri 12 Mar · 90 min · Service",
      "HT-4 | Mon 1 Mar · 150 min · Service",
    ]

    tab.click("Go back")
    expect tab.value("Schedule") == sample_text
      and not tab.is_checked(box)
      and mine.reports() == before

    tab.click("Preview")
    tab.set_network(each(:ok, :lost_request(1), :lost_reply(1)))
    tab.click("Go ahead")
    wait(45s)
    expect tab.address() == "/calendar" and mine.entries_since(before).size == 4
    tab.click("Import a schedule")
    expect tab.value("Schedule") == ""
    tab.click("Overview")
    expect tab.texts(css("#finish dd"))[0] == "Fri 12 Mar"
      and tab.texts(css("#trucks-at-risk dd"))[0] == "0"
    tab.visit(truck_address(mine.trucks[1]))
    expect tab.texts(css(".visit h3 + small"))
      == ["Order W2 · Tyres, front · in 8 days", "Service · in 11 days"]
  })
}

test "the browser's Back keeps the text too, and Forward doesn't offer a preview of older text" {
  play(() => {
    tab = small_mine().paste(sample_text)
    tab.back()
    expect tab.value("Schedule") == sample_text and not tab.is_visible("Go ahead")
    tab.forward()
    expect tab.is_visible("Go ahead")
    tab.back()
    if each(true, false) { tab.click(box) } else { tab.type("Schedule", "Order,Truck,Day") }
    tab.forward()
    expect tab.is_visible("Preview") and not tab.is_visible("Go ahead")
  })
}

fn choose(tab: BrowserTab, bytes: [u8]) {
  tab.add_file("schedule.csv", "text/csv", bytes)
  tab.type(css("input[type=file]"), "schedule.csv")
}

test "after a restart, the same schedule from a spreadsheet's file has nothing to save" {
  play(() => {
    mine = mine_with_orders()
    kill()
    start([])
    tab = mine.pat.open_tab("/calendar/import")
    choose(tab, "\u{feff}{sample_text.replace("\n", "\r\n")}\r\n")
    tab.click(box)
    tab.click("Preview")
    expect totals(tab) == "0, 0, 0, 4, 2, 3"
    expect tab.is_visible("There's nothing to save.") and not tab.is_visible("Go ahead")
    tab.click("Go back")
    expect tab.value("Schedule").lines() == sample_text.lines()
  })
}

test "a file may be in any of the encodings that a spreadsheet saves" {
  play(() => {
    tab = invited("pat", :planner).0.open_tab("/calendar/import")
    utf_16 = "\u{feff}HT–1, 90°".to_utf16().flat_map(unit => [u8.wrap(unit), u8.wrap(unit >> 8)])
    windows_1252: List<u8> = ['H', 'T', 0x96, '1', ',', ' ', '9', '0', 0xb0]
    choose(tab, each(concat(["HT–1, 90°"]), utf_16, windows_1252))
    expect tab.value("Schedule") == "HT–1, 90°"
  })
}

test "a file that isn't text is refused, and leaves what was pasted" {
  play(() => {
    tab = invited("pat", :planner).0.open_tab("/calendar/import")
    tab.type("Schedule", sample_text)
    choose(tab, ['P', 'K', 3, 4, 0, 0, 0x96])
    expect tab.has_text(css("form [role=alert]"), "isn't text")
      and tab.value("Schedule") == sample_text
  })
}

test "two visits swap days, by cells that are pasted from a spreadsheet" {
  play(() => {
    mine = mine_with_orders()
    tab = mine.paste("day\tBay\tTRUCK\torder\n17/3/2027\t2\tHT-3\tw3\n3/3/2027\t\tHT-3\tW4\n")
    expect impact(tab) == ["Fri 12 Mar → Wed 17 Mar", "1 truck: HT-3", "No trucks"]
    expect listed(tab, "changes") == [
      "HT-3 | Change | W4 · Wed 17 Mar · 0 min · Oil | W4 · Wed 3 Mar · 0 min · Oil",
      "HT-3 | Change | W3 · Wed 3 Mar · 135 min · Service | W3 · Wed 17 Mar · 135 min · Service",
    ]

    tab.click("Go ahead")
    expect mine.visits(2) == ["W4 3 0 Oil", "W3 17 135 Service"]
    expect mine.advice(2) == ["Needs a stop of 90 min on Wed 10 Mar"]
  })
}

test "only the whole fleet's schedule removes visits" {
  play(() => {
    mine = mine_with_orders()
    tab = mine.paste("Order,Truck,Day\nW1,HT-1,9/3/2027\nW2,HT-2,28/2/2027")
    move = "HT-1 | Change | W1 · Mon 8 Mar · 50 min · Service | W1 · Tue 9 Mar · 50 min · Service"
    expect listed(tab, "changes") == [move]

    tab.click("Go back")
    tab.click(box)
    tab.click("Preview")
    expect totals(tab) == "0, 1, 2, 0, 1, 2"
    expect listed(tab, "changes") == [
      move,
      "HT-2 | Remove | W2 · Tue 9 Mar · 30 min · Tyres, front | —",
      "HT-3 | Remove | W3 · Wed 3 Mar · 135 min · Service | —",
    ]

    tab.click("Go ahead")
    expect [0, 1, 2, 3].map(truck => mine.visits(truck).join(", "))
      == ["- 1 60 Service, W1 9 50 Service", "- 12 90 Service", "W4 17 0 Oil", "- 1 150 Service"]
    tab.click("Import a schedule")
    expect not tab.is_checked(box)
    expect mine.advice(1) == ["Needs a stop of 30 min on Wed 10 Mar"]
    expect mine.advice(2) == ["Needs a stop of 135 min on Wed 10 Mar"]
  })
}

test "every wrong line is shown with its reason, and nothing is saved" {
  play(() => {
    mine = mine_with_orders()
    before = mine.reports()
    text = """
      Order,Truck,Day,Minutes
      W7,HT-1,22/3/2027,60
      W8,HT-77,22/3/2027,60

      W9,HT-4,31/4/2027,60
      W10,HT-4,23/3/2027,1441
      W2,HT-2,12/3/2027,
      W7,HT-1,29/3/2027,60
      """
    tab = mine.paste(text)
    expect listed(tab, "errors") == [
      "3 | There's no such truck as “HT-77”.",
      "5 | There's no such day as “31/4/2027”. Write one as 2027-03-08 or 8/3/2027.",
      "6 | Minutes must be a whole number from 0 to 1,440.",
      "7 | HT-2 would have another visit on Fri 12 Mar.",
      "8 | HT-1's W7 is already on line 2.",
    ]
    expect tab.value("Schedule") == text
      and not tab.is_visible("Go ahead")
      and mine.reports() == before
  })
}

// Four rows, with `opening` and `closing` in the last cells of lines 3 and 5.
fn with_quotes(heading: Str, opening: Str, closing: Str) -> Text {
  """
    Order,Truck,Day,Minutes,{heading}
    W1,HT-1,22/3/2027,60,Bay 1
    W2,HT-2,22/3/2027,60,{opening}
    W3,HT-3,22/3/2027,60,Bay 2
    W4,HT-4,22/3/2027,60,{closing}
    """
}

test "ditto marks and other stray quotes make their lines wrong, and swallow no rows" {
  set_time_limit(2m)
  play(() => {
    tab = small_mine().pat.open_tab("/calendar/import")
    if each(false, true) { tab.click(box) }
    (heading, separator) = (each("Notes", "Work"), each("\t", ","))
    cases: List<(Str, Str, List<Int>)> = [(`"`, `"`, [3, 5]), (`"A service`, `Tyres 57"`, [3])]
    for (opening, closing, wrong) in cases {
      tab.type("Schedule", with_quotes(heading, opening, closing).replace(",", separator))
      tab.click("Preview")
      expect listed(tab, "errors")
        == wrong.map(it => "{it} | This line can't be split into cells. Check its quotation marks.")
      expect not tab.is_visible("Go ahead")
    }
  })
}

test "a cell in quotes may run over a line break, and mention a truck" {
  play(() => {
    mine = small_mine()
    tab = mine.paste("Order,Truck,Day,Work\nW1,HT-1,22/3/2027,\"Tyres, front\nand HT-2's spare\"")
    expect listed(tab, "changes")
      == ["HT-1 | Book No minutes | — | W1 · Mon 22 Mar · 0 min · Tyres, front and HT-2's spare"]
    expect ignored(tab).is_empty()
    tab.click("Go ahead")
    expect mine.visits(0)[2..] == ["W1 22 0 Tyres, front and HT-2's spare"]
  })
}

fn ignored(tab: BrowserTab) -> List<Text> { tab.texts(css("#ignored")) }

fn under_headings(headings: Str) -> Text { "Order,Truck,Day,{headings}\nW1,HT-1,8/3/2027,10,2" }

test "Spare minutes is another name for Minutes" {
  play(() => {
    mine = small_mine()
    tab = mine.paste(under_headings("Spare minutes,Bay"))
    expect impact(tab)[1] == "1 truck: HT-1"
    expect ignored(tab) == ["1 column is ignored: “Bay”."]
    tab.click("Go ahead")
    expect mine.advice(0) == ["Needs a stop of 45 min on Sat 20 Mar"]

    expect listed(mine.paste(under_headings("Spare minutes,Minutes")), "errors")
      == ["1 | There's more than one Minutes column."]
  })
}

test "a preview names the columns that it ignores, even if there's nothing to save" {
  play(() => {
    mine = small_mine()
    tab = mine.paste(under_headings("Mins,Bay"))
    named: List<Text> = ["2 columns are ignored: “Mins”, “Bay”."]
    expect ignored(tab) == named
    tab.click("Go ahead")
    expect mine.visits(0)[1] == "W1 8 50 Service"

    again = mine.paste(under_headings("Mins,Bay"))
    expect again.is_visible("There's nothing to save.") and ignored(again) == named
  })
}

type Meaning = minutes | work | other | unheaded

table Heading | text: Str               | meaning: Meaning {
  minutes     | "MINUTES"               | :minutes
  spare       | " spare\u{a0} Minutes " | :minutes
  work        | "Work"                  | :work
  mins        | "Mins"                  | :other
  longer      | "Work done"             | :other
  with_comma  | "Bay, side"             | :other
  blank       | " "                     | :unheaded
  invisible   | "\u{200b}"              | :unheaded
}

type Headings = List<Heading> where it.size <= 4

test "each headed column is read, or else named as ignored" (before: Headings, after: Headings) {
  set_time_limit(2m)
  play(() => {
    (pat, _) = invited("pat", :planner)
    _ = add_truck(pat, "HT-1")
    header = before.map(it => it.text) + ["Order\tTruck\tDay"] + after.map(it => it.text)
    row = "{"7\t".repeat(before.size)}W1\tHT-1\t8/3/2027{"\t7".repeat(after.size)}"
    tab = pat.open_tab("/calendar/import")
    tab.type("Schedule", "{header.join("\t")}\n{row}")
    tab.click("Preview")

    drawn = before + after
    (minutes, work) =
      (drawn.count(it => it.meaning is :minutes), drawn.count(it => it.meaning is :work))
    if minutes > 1 or work > 1 {
      expect tab.texts(css("#errors td:first-child")) == ["1"]
      return
    }

    expect tab.texts(css("#changes td:last-child"))
      == ["W1 · Mon 8 Mar · {7 * minutes} min{" · 7".repeat(work)}"]
    others = drawn.filter(it => it.meaning is :other).map(it => "“{it.text}”")
    if others.is_empty() {
      expect ignored(tab).is_empty()
    } else {
      expect tab.has_text(css("#ignored"), "ignored: {others.join(", ")}.")
    }
  })
}

// W1 is saved for HT-1 on the 8th. Pat pastes a row that puts it in the past, and then `more`.
fn paste_done_early(more: Str) -> BrowserTab {
  mine = small_mine()
  import_schedule(mine.pat, rows(["W1,HT-1,8/3/2027"]))
  mine.paste("Order,Truck,Day\nW1,HT-1,26/2/2027\n{more}")
}

const stays = "HT-1 | W1 · Mon 8 Mar · 50 min · Service"

test "a preview warns of a coming visit whose order is only dated in the past" {
  play(() => {
    tab = paste_done_early("")
    expect listed(tab, "dated-in-past") == [stays]
    expect tab.is_visible("There's nothing to save.")
    expect listed(tab, "skipped") == ["2 | Fri 26 Feb has passed."]
    expect tab.texts(css("#dated-in-past ~ #impact, #dated-in-past ~ #skipped")).size == 2
  })
}

test "there's no such warning if the visit is moved or removed" {
  play(() => {
    (more, is_ticked, is_warned) = each(
      ("W1,HT-1,9/3/2027", false, false),
      ("W2,HT-2,12/3/2027", true, false),
      ("W2,HT-2,12/3/2027", false, true),
      ("W2,HT-2,7/3/2027", true, true),  // The visit is after the schedule's last day.
    )

    tab = paste_done_early(more)
    if is_ticked {
      for button in ["Go back", box, "Preview"] { tab.click(button) }
    }

    expect tab.is_visible("Go ahead")
    expect listed(tab, "dated-in-past").join("") == if is_warned { stays } else { "" }
    expect tab.count(css("#dated-in-past")) == if is_warned { 1 } else { 0 }
  })
}

test "if a visit has changed since the preview, nothing is saved and it's shown afresh" {
  play(() => {
    (mine, (pia, _)) = (small_mine(), invited("pia", :planner))
    tab = mine.paste(sample_text)
    change_visit(pia, coming_visits(pia, mine.trucks[0])[1], service(8, 40))
    before = mine.reports()
    wait(each(0s, 6m))
    tab.click("Go ahead")
    expect tab.has_text(css("#refused"), "Nothing was saved") and mine.reports() == before
    expect listed(tab, "changes")[0].ends_with("| W1 · Mon 8 Mar · 40 min · Service")
    expect impact(tab)[0] == "No date yet → No date yet"

    _ = tick(mine.sam, mine.trucks[0], mine.brakes)
    tab.click("Go ahead")
    expect mine.visits(0) == ["- 1 60 Service", "W1 8 40 Service"]
  })
}

test "a line that has become wrong since the preview is shown, with the text" {
  play(() => {
    mine = mine_with_orders()
    text = "Order,Truck,Day\nW1,HT-1,9/3/2027"
    tab = mine.paste(text)
    _ = book_visit(mine.pat, mine.trucks[0], 9, 20)
    tab.click("Go ahead")
    expect tab.has_text(css("#refused"), "Nothing was saved") and tab.value("Schedule") == text
    expect listed(tab, "errors") == ["2 | HT-1 would have another visit on Tue 9 Mar."]
  })
}

test "a visit keeps its order when it's changed by hand, and is found by it after it's missed" {
  play(() => {
    mine = mine_with_orders()
    office = open_truck(mine.pat, mine.trucks[2])
    office.click("Change the visit on Wed 3 Mar")
    office.type("Spare minutes", "140")
    office.click("Save")
    office.close()
    wait(72h)

    tab = mine.paste("Order,Truck,Day\nW3,HT-3,5/3/2027")
    expect impact(tab)[1..] == ["No trucks", "1 truck: HT-3"]
    tab.click("Go ahead")
    expect mine.visits(2) == ["W3 5 140 Service", "W4 17 0 Oil"] and mine.advice(2).is_empty()
    expect mine.pat.send(Server.calendar.get(-1)).trucks[2].visits.map(it => it.day().day) == [5]
  })
}

test "a visit that has an order can be removed by hand" {
  play(() => {
    mine = mine_with_orders()
    tab = open_truck(mine.pat, mine.trucks[2])
    for button in ["Change the visit on Wed 3 Mar", "Remove visit", "Remove"] { tab.click(button) }

    expect mine.visits(2) == ["W4 17 0 Oil"]
  })
}

test "only a planner is offered an import" {
  play(() => {
    tab = small_mine().sam.open_tab("/calendar")
    expect not tab.is_visible("Import a schedule")
    tab.visit("/calendar/import")
    expect tab.is_visible("Only workshop planners can change visits.")
      and tab.count(css("textarea")) == 0
  })
}
