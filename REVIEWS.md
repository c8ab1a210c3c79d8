# Reviews

## 9 January 2027, of 9c5b38a

### Bugs, worst first

**1. Ditto marks in a pasted schedule lose rows, with no warning.** HT-1 to HT-4 have the orders W1 to W4 on 8/3/2027, with 60 minutes each. They need 55 minutes of updates, which are due in April. A planner pastes these cells, separated by tabs:

    Order	Truck	Day	Minutes	Notes
    W1	HT-1	8/6/2027	60	Bay 1
    W2	HT-2	8/6/2027	60	"
    W3	HT-3	8/6/2027	60	Bay 2
    W4	HT-4	8/6/2027	60	"

- Right: all four visits move to June, and all four trucks need a stop, since NOTES.md says that other columns are ignored. An error on line 3 would also be safe.
- Seen, in Chromium: the preview has 2 visits to change, no skipped row and no error. Once it's saved, W3 and W4 are still in March, so HT-3 and HT-4 aren't shown as needing a stop.
- With 8/3/2027 as the days and "This is the whole fleet's schedule" ticked, nothing should change. It lists W3 and W4 for removal and removes them, though each has a row.
- With the marks under Work, W2's work becomes the text of the two lost rows. `"A service` in one row and `Tyres 57"` in a later one lose rows in the same way.
- NOTES.md does allow a line break inside quotes, so the text can be read two ways. But README.md offers pasting from a spreadsheet, and the program expects a spreadsheet to leave its quotes unescaped. I wrote the text by hand, and didn't copy it from one.

**2. A schedule that's within README.md's limits can't be saved if it replaces another as large.** With 200 trucks, import a visit for each on each of the next 365 days, as in `A0,HT-0,2027-01-09,60,Service`. That's 73,000 rows and 2.6 MB. Then import it with the orders B0 to B72999, and "This is the whole fleet's schedule" ticked.

- Right: it's saved. README.md allows 80,000 lines and 10 MB, "enough for 200 trucks to have a visit on every day of a year", and gives no limit on an import's memory.
- Seen: the preview offers to book 73,000 and remove 73,000. "Go ahead" gives "this needs more than a request's memory limit of 268435456 bytes: nothing was saved". At 79,999 rows and 9.6 MB, a call fails with a 507.
- Nothing is lost, and few mines would meet this. Replacing 60,000 rows works, and so does changing 79,999 that keep their orders.

**3. An update's form offers one model twice.** Add the only "komatsu 930e", list an update for that model, and correct the truck's model to "Komatsu 930E". Then edit the update.

- Right: one box, ticked, since NOTES.md says that models are the same whatever their capitals.
- Seen: "Komatsu 930E" is unticked, and "komatsu 930e" is ticked. So the update looks as if it weren't for the fleet's model.

### For the owner to decide
Each of these follows NOTES.md, and I saw each happen.
- **Moving a missed visit can move a service that has been done.** In the tests' small mine on 8 March, Sam ticks off Brakes in HT-1's visit, and it "Needs a stop of 45 min". Pat moves the missed visit of the 1st to the 9th, with 20 minutes, and ticks the box. Today's visit goes to the 16th with all its 50 minutes, and the warning goes. Should a visit with a tick in it stay?
- **An order that was done early keeps its old visit.** If W1 is saved for March and its row says yesterday, the row is skipped, and the plan still counts on March.
- **Three that are already settled can also hide a missed deadline.** An order that moves to another truck leaves its visit on the first. Taking a model off an update names none of the trucks that go without. An update that's withdrawn while a truck's model changes, and is then reinstated, doesn't name that truck as having dropped it.

### Tried, with no fault found
- 5,000 random steps on the built server, compared after each with a model of my own: visits, stops, their shortest lengths and the finish. They had some 1,500 changes to visits, most with the box ticked, and 400 imports, with ticks, overdue updates and five kills and restarts.
- Twelve moves of one run at once. A move and an import's preview by a stranger and by each wrong role. Calls by someone just demoted or disabled, and inviting a member again.
- Schedules with odd days and minutes, quotes for inches, the same text twice, 79,999 wrong lines, and files in each of the three encodings. The calendar's far ends.
- In Chromium: double clicks on Save and Tick off, another planner's change while a dialog is open, leaving a dialog by Cancel, Escape, Back or a reload, a change of model whose list grows, and the screens with 73,000 visits.
- Midnight with today's visit open. From the calendar it can still be moved. On the truck's screen its dialog closes, and nothing is saved.
- A data file cut in half. The server starts with what's left, and says so in its log.

## 9 January 2027, again, of b01f549

The code is the same as in the review above, so its three bugs stand. This one looked elsewhere, and found no lost data and no wrong plan.

### Bugs, worst first

**1. Once an update is overdue, a dialog's preview doesn't say whether the stop is enough.** HT-1 has no visits. Brakes takes 30 minutes and was due yesterday, so HT-1 "Needs a stop of 30 min today". Pat presses "Book stop". While the dialog is open, Sam changes Brakes to 45 minutes.

- Right: the preview changes, to say that 30 minutes won't do now. NOTES.md says that an open dialog's "preview says whether that's still enough", and that it warns if another day won't do.
- Seen, in Chromium: it says "With this, Brakes would miss the deadline." both before and after. Pat books it, and HT-1 still "Needs 15 min more".
- It says the very same for the suggested 30 minutes today, which clears the need for a stop, for 5 minutes, and for a day two months off. The words are true, but the planner can't tell a stop that works from one that doesn't.
- Changing a visit has the same fault. With Brakes going in today, cutting today's visit from 60 minutes to 10 puts it off for a week and makes the truck need a stop. The preview doesn't change.

**2. After a tick that has been saved, the page acts as if it hadn't been.** Sam ticks off an update, and sees it under Installed. Three seconds later, with Undo still on offer, Sam reloads.

- Right: the page reloads with no warning, since nothing is unsaved.
- Seen, in Chromium: the browser asks whether to leave. The next page says "Your last change may not have been saved before you left. Please check.", and still does 15 seconds later. The tick was saved all along.
- Signing out a second after a tick takes about nine seconds, under "Please keep this page open while your changes are sent."
- Nothing is lost, and a reload is quiet once Undo has gone. But a tick that really is in doubt gets much the same warning, and people will learn to ignore it.

**3. Minor: on a phone, a long name runs off an update's screen.** List "Brake_controller_firmware_v4.2.1_build_20270104_autonomy_hotfix", and open it at 360 pixels wide.

- Right: the name wraps.
- Seen: it's cut off in its version number, and the page is 777 pixels wide.

### For the owner to decide
Each of these follows NOTES.md, and I saw each happen.
- **A column headed "Spare minutes" is ignored without a word,** though that's what the visit's form calls it. W1 has 60 minutes for a 30-minute update, and its row under `Order,Truck,Day,Spare minutes` says 10. The preview says "There's nothing to save.", so the truck isn't shown as needing a stop. Should the preview name the columns that it ignored?
- **An unquoted comma isn't caught if the row's last cell is blank.** Under `Order,Truck,Day,Work,Minutes`, a row that ends `Tyres 3,4,` books 4 minutes for "Tyres 3".
- **A truck that's returned to service is planned on its old orders.** While it's retired, a row that moves W1 from January to April is skipped. Once it's back, W1 is still in January, and nothing says to import again. Neither retiring it nor returning it is in its history.
- **One import can push the rest of a truck's history out of sight.** Its screen has the latest 20 entries, and there's no way to see more. After an import of 26 weekly visits, nobody can see who changed its model, moved its visits or booked the first seven of those.
- **A tick on a day with no visit lengthens that day's stop.** Sam ticks off 30 minutes on a truck that isn't in today, and its one overdue update takes 45. The suggested stop is 75 minutes.

### Tried, with no fault found
- About 11,000 drawn schedules, as CSV and with tabs, against the cells that they were made from. They had shuffled columns, blank cells, and quotes, commas and line breaks in cells. Also a byte-order mark before a quoted heading, and choosing a file again after editing it.
- In simulated scenes, a move of later visits, an import, a tick and its Undo. Each was tried offline, with a lost reply, with a late request, and with a loss of power. Nothing was saved twice, and each failure was reported. Also a full disk, and two planners moving one visit to the same day.
- Accounts: the links of disabled and withdrawn invitations, an address in other capitals, two admins demoting each other at once, ADMIN_EMAIL naming a demoted admin or a planner, a change of password, calls from another site, and an invitation made while the mail relay is down, with a restart.
- In Chromium: nine tabs at once, plain HTTP by a local name, Back after signing out, a session that ends under an open dialog, double taps on a phone, odd minutes and years, the tables' searches and a filter, two people changing an update's models, and removing a visit that's just been moved.
- Opening data from the first release (fbae03a), and going back to that release, which refuses the newer data and leaves it whole. A second server on the same folder, and DATA_THERE with no data.
- Sydney's midnight as summer time starts and ends, and in 2045.
- 200 trucks with 640 updates that are for some models, 60,000 ticks and 12 open screens. No query took over 0.35 s.

I didn't try `stet release`, `stet deploy` or a backup. README.md points to `stet doc DEPLOY BACKUPS` for those, and this copy of Stet leaves both pages out.
