# Updates During Truck Service

This web app plans software updates for a mine's haul trucks, so that they go in while each truck is in the workshop anyway. Workshop planners book each truck's service visits, with the minutes that they can spare, or import them from the maintenance system. The software team lists updates, and ticks them off truck by truck. The app fits what's outstanding into the earliest visits with room, nearest deadline first. It shows when the fleet will be finished, which trucks need an extra stop, and how long that stop has to be.

NOTES.md says who may do what, and gives the rest of the rules.

## Making a first plan
Run this in the project's folder. It starts an empty mine, which it saves in data/.

    ADMIN_EMAIL=admin@example.com ADMIN_PASSWORD=only-for-trying-it stet run

1. Open http://127.0.0.1:8080, and sign in with that email and password. The overview says what day it is at the mine, which is on Perth time until you change that under Admin. That day is "today" in these steps.
2. An admin can't do the others' work, so go to Admin and invite two people. Invite Sam, at sam@example.com, as "Software team", and Pat, at pat@example.com, as "Workshop planner". No mail is sent, and each invitation's link is printed in the terminal.
3. Open Sam's link, choose a password, and sign in as Sam. Under Updates, press "List an update", and add Brakes, with 30 minutes to install and today as its deadline.
4. Open Pat's link, and do the same to sign in as Pat. Under Trucks, press "Add truck" to add HT-101, and again for HT-102. Give both the model Cat 793F.
5. Open HT-101, press "Book a visit", and book today with 60 spare minutes. Its plan now has Brakes in that visit, with "30 planned, 30 free of 60 min".
6. Go to Overview. HT-102 has no visit for Brakes, so it "Needs a stop of 30 min today", and the fleet's finish is "No date yet".
7. Press "Book stop", and then "Book". The overview now says "No truck needs an extra stop.", and the fleet finishes today.

## When a service slips
A planner who changes a visit's day can tick "Move 3 later visits too". The truck's later visits then move by as many days, apart from those that have passed or have an order. If one would land on a visit that stays, nothing is saved.

## Importing a schedule
On the calendar, a workshop planner presses "Import a schedule", and pastes CSV or cells from a spreadsheet, or chooses a file. A schedule needs the columns Order, Truck and Day, and may have Minutes and Work. Minutes may also be headed "Spare minutes". The planner is shown what it would do before anything is saved. That includes the columns that are ignored, and any coming visit that would stay although the schedule only dates its order in the past.

To try it after the steps above, paste this as Pat, and press "Preview" and then "Go ahead". It books one more visit for each truck. Its days are far off because a row for a day that has passed is skipped.

    Order,Truck,Day,Minutes,Work
    W1,HT-101,18/3/2099,60,500-hour service
    W2,HT-102,2099-03-19,,"Tyres, front"

A cell in quotes may run over a line break, which is read as a space. But two stray quotes, such as ditto marks, look just the same, and would swallow the rows between them. So **a quote that runs over a line break counts as never closed if any piece of its cell, between separators or line breaks, is one of the fleet's numbers.** A line with a quote that's never closed is wrong, and nothing can be saved.

**A schedule can have up to 80,000 lines, and 10 MB.** That's enough for 200 trucks to have a visit on every day of a year. One row can have 1 MiB, and the store takes 64 MiB of changes at once. A file is read as UTF-8, as UTF-16 if it's marked as Windows marks it, or else as Windows-1252.

## Known limits
- The rule for quotes misses two uses of ditto marks, so fill such cells in before importing. In cells that are pasted with tabs, a mark after the Truck column, followed by one before that column on the next line, loses the second row. And two marks side by side on one line are read as one cell, so the cells after them shift left.
- Replacing a very large schedule can be refused for memory, and nothing is saved then. That happens when one import both books and removes over some 64,000 visits.
- After a model's capitals are corrected, an update's form can offer both spellings. Either one covers that model's trucks.
- On a phone, a long name with no spaces runs off an update's screen.
- Reloading while a confirmation such as "Withdraw?" is open warns of an unsaved change, though nothing was sent.

## What's proved, in short
Stet proves these of the server, for every input:
- A plan never splits an update, loses one or overfills a visit, and the nearest deadline chooses first.
- A stop is suggested exactly when an update has no room, or is late and not going in today.
- Only workshop planners change trucks and visits, and doing so never disturbs a recorded installation. Only the software team changes updates and installations.
- Each change to a visit, a tick or a truck's model adds to that truck's history.
- An import is saved only if its changes have the same checksum as those in the preview, and it never removes a visit that has no order.

That a suggested stop is long enough is checked on every call. Some things are only tested: all that the page shows and sends, that valid changes are accepted, that a stop is the shortest that will do, how a schedule is read and matched with the visits, working out the day at the mine, that only admins give roles, and keeping out people who have no account. The next three sections give the detail.

## What's proved, in detail
These are about what the server saves and sends. See also "Where the proofs stop", below.

A truck's plan (share/planning.stet and src/rollout.stet):
- The plan has each update that the truck needs, once, with its listed minutes and deadline. Each goes whole into one visit, or is listed as having no room. The plan has nothing that's installed, withdrawn or for another model, and a retired truck needs nothing.
- It uses just that truck's saved visits from today on, earliest first.
- The updates that are suggested for a visit never exceed its spare minutes, less those of the installations recorded for that truck and day.
- Each update gets the earliest visit that still has room when its turn comes. The nearest deadline goes first, and then the longer update. That a tie goes to the one listed first is only tested.

Extra stops (share/outlook.stet and share/extra_stop.stet):
- The updates at risk are just those that have no room, or are late and not going in today.
- A stop is suggested exactly when there's one of those. It's on the first deadline that would be missed, or today if that has passed, and it extends any visit on that day without taking minutes from it.
- The search for the stop's length always ends. That it finds a length, and the shortest, is only tested.

Changing a truck's model (src/trucks.stet and src/truck_report.stet):
- After a change is saved, the truck still needs each update that it needed, apart from those that the planner agreed to drop. A retired truck is judged as if it were working.
- The list that's sent for the planner to see has just the updates that the new model would drop, with their listed deadlines, nearest first.
- A change of model adds exactly one entry to the truck's history.

Moving later visits too (src/visits.stet):
- When a move is saved with the box ticked, each of that truck's visits after the old day moves by as many days as the changed one, unless it has passed or has an order. Each keeps its minutes and work, and no other visit changes.
- The visits that move stay the same number of days apart, and a move that's refused changes nothing.
- Changing one visit never changes another truck's visits, or any other visit that has an order.
- The whole move adds exactly one entry to the truck's history.

Importing a schedule (src/imports.stet, src/matching.stet and src/past_orders.stet):
- Going ahead works the changes out again, and saves them only if they have the same checksum (SHA-256) as those in the preview. That the checksum catches every difference is only tested.
- An import makes each of those changes, alters no other visit, and adds one entry to a truck's history for each. One that's refused changes nothing.
- It never changes a truck, an update, an installation or a retired truck's visits.
- It removes no visit unless "This is the whole fleet's schedule" was ticked, and never one that has no order or has passed.
- A working truck's coming visit that stays is among those to warn of, if the rows that were read give that truck's order only days that have passed. Reading those rows, counting other trucks' rows, sending the warnings and giving no others are only tested.
- Finding the right changes is only tested. So it isn't proved that every row is read, or that a visit that has a row is kept.

What the server sends for the screens:
- The overview lists just the working trucks that need a stop, each once, with its stop and its updates at risk. The calendar and the list of trucks have every working truck, and give a stop or "needs a stop" to just those same ones.
- The fleet's finish date is the last day on which any working truck has an update planned. There's none while any update has no room, and it's "done" only if no truck needs anything.
- If there's a date "with the extra stops", it's never after the last deadline of the updates that are still needed, or after today if those have all passed.
- A truck's screen is sent that truck's coming visits, outstanding updates and used minutes, from which the page makes the plan.

Every change that's saved (src/rules.stet, which also checks these as it's saved):
- Only a planner changes trucks or visits, and only the software team changes updates or installations. Only an admin sets the time zone, or someone else's name.
- A change to a visit never changes an installation. A change to a truck never changes an update, a visit or an installation.
- No visit is put on a day that has passed, and one that has an order keeps it. A tick is for a day that has come, and in the name of whoever made it or last corrected it.
- No fleet number, model, update's name or order is set to one that's blank. None of those, and no visit's work, is set to one with a control character other than a tab. Telling which characters are invisible or control characters is only tested.
- No deadline is set, and no tick corrected, to a day before 2000.
- An installation keeps the minutes that its update had when it was ticked off.
- Each change to a visit or a tick adds to that truck's history, in the name of whoever made it. No entry is ever changed or removed.
- Each change of model is saved in that truck's history with both models, and with just the updates that it dropped.
- No truck or update is deleted, and no visit or installation is saved for one that doesn't exist.

The compiler also checks that none of the fleet's routes looks up an account, which is where email addresses are kept (src/routes.stet), and that no mutation skips these proofs (package.stet).

### Where the proofs stop
- What the page shows is only tested, and that includes a dialog's preview. So is what it sends: what was typed, which boxes were ticked, and what the planner agreed to.
- The proofs don't say which changes are accepted, or that a visit is saved with the day and minutes that were typed. Both are only tested.
- A history entry's wording is only tested, and so are the days, minutes and number of visits that it gives.
- The proofs take "today" as given. Working out the day at the mine is only tested.
- Telling whether two models or names are the same, whatever their capitals and spacing, is only tested.
- The proofs take each person's role as given. That only admins give roles is only tested.
- They trust Stet's store and its sign-in. They say nothing of a call that panics or runs out of memory.
- The rules about every change cover those that this release makes. In data that was saved earlier, it checks just that the trucks and updates exist, and that what should be unique is.

## What's checked as it runs
- A suggested length puts the truck right. A quick search finds it, and the truck is then planned in full with it. It's proved that no length is given without passing that check.
- A truck has one visit a day, and no fleet number or update's name is used twice, whatever its capitals. The store refuses a change that would break one of those, and a truck's days are checked again each time that it's planned.
- No two of a truck's visits have the same order, which the store also refuses. Each import checks that it changes no visit twice.

## What's only tested
- Drawn runs of changes, with days passing, restarts and a change of time zone, are made on the server and in a plain model (src/drawn_runs.tests). They test that each valid change is accepted and saved as it was asked for, and that invalid ones are refused.
- Those runs also test how a schedule is read, its wrong and skipped lines, which visit each row goes to, and the rest of a preview, including the stops and the finish. They make other changes before going ahead, and repeat every import that they save, to see that it then changes nothing.
- Drawn schedules test that stray quotes lose no row, where the free text is all on one side of the Truck column, and that each headed column is either read or named as ignored.
- The screens' other contents are only tested. Those are the worklist, the screens about updates and the trucks that they name or count as having dropped one, the calendar's squares, the counts, the exact date with the extra stops, and the order of each list. The queries are compared with the model after every change, and the page's main figures at the end of a run. The screens are also read back against a small mine that's planned by hand (src/small_mine.tests).
- Tests of the page cover the box for moving later visits, its number and the preview of the move. They check that a dialog's advice is what the truck's screen gives after saving, for drawn bookings and changes. They also check that leaving the page is quiet once a change is saved, and warns while a tick or its Undo is unanswered.
- A sample that an earlier release wrote shows that data still opens with names and days that are now refused (src/earlier_data.tests).
- A stop's length is compared with trying each length in turn. That tests that no shorter stop on that day would do, and that it has no length only when a whole day isn't enough. Advice for a new stop is tried on every day that its words allow.
- Tests show that of two updates, the one that was listed first wins a tie, and that a truck can't be ticked off twice for one update.
- Tests show that visitors and leavers see nothing, that only admins invite people and give roles, and that nobody else can tell an email address from any reply. Everyone with an account sees the whole fleet, so no table is private.
- There are tests of stale screens, changes while a dialog is open, people acting at once, lost replies and midnight. The five tests of people acting at once try only some ten orders each.
- The example above is followed on several days of the year (src/first_plan.tests).
- A very large mine is run through the built server (test/large_fleet.mjs). With 200 trucks and a year of visits, the slowest query took about 0.2 s with 40 open updates, and under 1 s with 200. A change of model that drops 100 of them took under 10 ms. Moving 52,000 of one truck's visits took about 0.5 s, and a move of 520,000 was refused whole, for needing too much memory. Importing a year of their weekly visits took about 0.15 s to preview, and the same to save. The largest schedule took about 1 s and under 3 s, during which other changes wait, and the server peaked at 400 MB.

## The code
- share/ has the planner, which the page also runs to preview a change. A plan is never saved.
- src/ is the server. Start at state.stet, rules.stet and access.stet. An import goes through sheet, schedule, matching, past_orders and impact, which imports.stet calls.
- site/ is the page, which starts in site/src/app.stet.

`stet prove` checks the proofs, and `stet test` runs the tests, which need Node 22.15 or later, and Chromium for a few.

## Putting it online
Stet's pages are experimental, and `stet doc KNOWN.pages` lists their known bugs.

Run `stet accept` whenever the saved types change. A release that doesn't keep changes of model in the history can't open data that has one, and one from before imports can't open data once an import has been saved. Likewise, one that can't move later visits can't open data once some have been moved. For a hosting service, run `stet release --verify --target x86_64-linux-gnu` and then `stet deploy docker`, which adds a Dockerfile and out/backup. Ship everything in out/, and give it these settings. `stet doc DEPLOY BACKUPS` has the rest.
- HOST=0.0.0.0 serves other machines, and PORT is 8080 by default. HOSTS lists the names that people call it by, separated by commas, such as notes.example.com or a router's nas.lan or nas.fritz.box. The server refuses any other, apart from an address or a local name such as localhost.
- STET_BEHIND_PROXY=https says that a proxy in front of it handles TLS. With no proxy, as on a local network, set it to `none`. Passwords and cookies then travel unencrypted.
- DATA is the folder that it saves in, which has to be on a disk that lasts. After the first start, set DATA_THERE=1, so that it won't start empty if that disk is missing. Back it up with `out/backup --from FOLDER --to NEW_FOLDER`, and never with cp.
- ADMIN_EMAIL and ADMIN_PASSWORD add an admin, who invites everyone else. Admins can demote or disable each other. Use an address that's yours, since its mail can reset the password. If no admin can sign in, a new address adds another.
- SMTP is the mail relay's HOST:PORT, and SMTP_LOGIN is user:password@HOST if it needs a login. MAIL_FROM is the sender's address, and SITE_URL is where a mail's links lead.
