# Updates During Truck Service

A rollout planner for a mine's haul trucks. Workshop planners book each truck's service visits, with the minutes that they can spare, or import them from the maintenance system. The software team lists updates, and ticks them off truck by truck. The app fits what's outstanding into the earliest visits with room, nearest deadline first. It shows when the fleet will be finished, which trucks need an extra stop, and how long that stop has to be.

    ADMIN_EMAIL=you@example.com ADMIN_PASSWORD=… stet run

Open the address that it prints, and sign in. Under Admin, set the mine's time zone, and invite a workshop planner and someone for the software team, since an admin can't do their work. `stet run` prints each invitation's link in place of mailing it. `stet test` runs the tests, which need Node 22.15 or later, and Chromium for a few.

NOTES.md has any open questions, who may do what, and the rules.

## When a service slips
A planner who changes a visit's day can tick "Move 3 later visits too". The truck's later visits then move by as many days, apart from those that have passed or have an order. If one would land on a visit that stays, nothing is saved.

## Importing a schedule
On the calendar, a workshop planner presses "Import a schedule", and pastes CSV or cells from a spreadsheet, or chooses a file. They're shown what it would do before anything is saved.

    Order,Truck,Day,Minutes,Work
    W1,HT-101,8/3/2027,60,500-hour service
    W2,HT-102,2027-03-09,,"Tyres, front"

**A schedule can have up to 80,000 lines, and 10 MB.** That's enough for 200 trucks to have a visit on every day of a year. One row can have 1 MiB, and the store takes 64 MiB of changes at once. A file is read as UTF-8, as UTF-16 if it's marked as Windows marks it, or else as Windows-1252.

## What's proved
A truck's plan (share/planning.stet and src/rollout.stet):
- It has each update that the truck needs, once, with its listed minutes and deadline. That's whole in one visit, or listed as having no room. It has nothing that's installed, withdrawn or for another model, and a retired truck needs nothing.
- It uses just that truck's saved visits from today on, earliest first.
- The minutes that a visit has used are those of the installations recorded for that truck and day. The updates that are suggested for it never exceed its saved spare minutes, less those.
- An update only passes a visit over if it wouldn't fit there even with all that choose after it giving way. The nearest deadline chooses first, then the longer update, and then the lower id.

Extra stops (share/outlook.stet and share/extra_stop.stet):
- The updates at risk are just those that have no room, or are late and not going in today.
- A stop is suggested exactly when there's one of those. It's on the first deadline that would be missed, or today if that has passed, and it extends any visit on that day without taking minutes from it.
- The search for the stop's length always ends. That it finds a length, and the shortest, is only tested.

Changing a truck's model (src/trucks.stet and src/truck_report.stet):
- After a change is saved, the truck still needs each update that it needed, apart from those that the call agreed to drop. A retired truck is judged as if it were working. That the page agrees to just what the planner was shown is only tested.
- The list that's sent for the planner to see has just the updates that the new model would drop, with their listed deadlines, nearest first.
- A change of model adds exactly one entry to the truck's history.

Moving later visits too (src/visits.stet):
- When a call that asks for it is saved, each of that truck's visits after the old day moves by as many days as the changed one, unless it has passed or has an order. Each keeps its minutes and work, and no other visit changes. That the page asks just when its box is shown and ticked is only tested.
- The visits that move stay the same number of days apart, and a call that's refused changes nothing. Which moves are refused is only tested.
- Changing a visit never changes another truck's, or another that has an order.
- The whole move adds exactly one entry to the truck's history. The number that it gives is only tested.

Importing a schedule (src/imports.stet and src/matching.stet):
- A preview is sent with a fingerprint of just the changes that it lists. An import is only saved if the changes that it then finds have the fingerprint that the call gave. That other changes have another fingerprint rests on SHA-256, and is only tested.
- It makes each of those changes, alters no other visit, and adds one entry to a truck's history for each. One that's refused changes nothing. Finding the right changes for a schedule is only tested.
- It never changes a truck, an update, an installation or a retired truck's visits.
- It removes no visit unless the box was ticked, and never one that has no order or has passed.

What the server sends for the screens:
- The overview lists just the working trucks that need a stop, each once, with its stop and its updates at risk. The calendar and the list of trucks have every working truck, and give a stop or "needs a stop" to just those same ones.
- The fleet's finish date is the last day on which any working truck has an update planned. There's none while any update has no room, and it's "done" only if no truck needs anything.
- The date "with the extra stops" is never after the last deadline of the updates that are still needed, or after today if those have all passed.
- A truck's screen is sent that truck's saved visits, outstanding updates and used minutes, from which the page makes the plan.

Every mutation, and these are checked again as each is saved (src/rules.stet):
- Only a planner changes trucks or visits, and only the software team changes updates or installations. Only an admin sets the time zone, or someone else's name.
- A change to a visit never changes an installation. A change to a truck never changes an update, a visit or an installation.
- No visit is put on a day that has passed, and one that has an order keeps it. A tick is in its maker's name, and for a day that has come.
- A tick takes the minutes that its update has then, and its record keeps them.
- Each change to a visit or a tick adds to that truck's history, which is only added to, and in one's own name. What the entry says is only tested.
- Each change of model is saved in that truck's history with both models. Of the updates that are listed, the entry has just those that it dropped. How that's worded is only tested.
- No truck or update is deleted, and no visit or installation is saved for one that doesn't exist.

The compiler also checks that none of the fleet's routes looks up an account, which is where email addresses are kept (src/routes.stet), and that no mutation skips these proofs (package.stet).

### Where the proofs stop
- They end at what a query returns. What the page draws from that is only tested.
- They take "today" as given. Working out the day at the mine is only tested.
- Telling whether two models or names are the same, whatever their capitals and spacing, is only tested.
- They trust Stet's store and its sign-in. They say nothing of a call that panics or runs out of memory.
- The rules about mutations cover this build's changes. Of the rows that it starts with, it checks just that their trucks and updates exist, and that what should be unique is.

## What's checked as it runs
- A suggested length puts the truck right. A quick search finds it, and the truck is then planned in full with it. It's proved that no length is given without passing that check.
- A truck has one visit a day, and no fleet number or update's name is used twice, whatever its capitals. The store refuses a change that would break one of those, and a truck's days are checked again each time that it's planned.
- No two of a truck's visits have the same order, which the store also refuses. Each import checks that it changes no visit twice.

## What's only tested
- That each valid change is accepted and saved as it was asked for, and that invalid ones are refused. Drawn runs of changes, with days passing, restarts and a change of time zone, are made on the server and in a plain model (src/drawn_runs.tests).
- Reading a schedule, its wrong and skipped lines, which visit each row goes to, and the rest of a preview, including the stops and the finish. The drawn runs compare these with the model, and make other changes before going ahead.
- That importing the same schedule again changes nothing. The drawn runs repeat every import that they save.
- The screens' other contents: the worklist, the screens about updates and the trucks that they name or count as having dropped one, the calendar's squares, the counts, the exact date with the extra stops, and the order of each list. The queries are compared with that model after every change, and the page's main figures at the end of a run. The screens are also read back against a small mine that's planned by hand (src/small_mine.tests).
- The box for moving later visits, its number, and the preview of the move.
- That no shorter stop on that day would do, and that a stop has no length only when a whole day isn't enough. Both are compared with trying each length in turn.
- That advice for a new stop is enough on every day that its words allow.
- That of two updates, the one that was listed first has the lower id, and that a truck can't be ticked off twice for one update.
- That visitors and leavers see nothing, that only admins invite people and give roles, and that nobody else can tell an email address from any reply. Everyone with an account sees the whole fleet, so no table is private.
- Stale screens, changes while a dialog is open, people acting at once, lost replies and midnight. The five tests of people acting at once try only some ten orders each.
- Size. With 200 trucks and a year of visits, the slowest query took about 0.2 s with 40 open updates, and under 1 s with 200. A change of model that drops 100 of them took under 10 ms. Moving 52,000 of one truck's visits took about 0.5 s, and a move of 520,000 was refused whole, for needing too much memory. Importing a year of their weekly visits took about 0.15 s to preview, and the same to save. The largest schedule took about 1 s and under 3 s, during which other changes wait, and the server peaked at 400 MB (test/large_fleet.mjs).

## The code
- share/ has the planner, which the page also runs to preview a change. A plan is never saved.
- src/ is the server. Start at state.stet, rules.stet and access.stet. An import goes through sheet, schedule, matching and impact, which imports.stet calls.
- site/ is the page, which starts in site/src/app.stet.

The page uses Stet's look, data table, dialogs, menus, toasts, tooltips, combobox and the file button from uploads. It leaves that part's queue, since a schedule's file is read in the page, and extra/diff_view, since an import changes visits and not lines of text. It leaves extra/sortable, which orders lists, since a visit moves to a date and is previewed first. It leaves MultiSelect, since a fleet's few models fit as checkboxes, and tabs and shortcuts, since each screen has one job and its own address.

## Putting it online
Stet's pages are experimental, and `stet doc KNOWN.pages` lists their known bugs.

Run `stet accept` whenever the saved types change. A release that doesn't keep changes of model in the history can't open data that has one, and one from before imports can't open data once an import has been saved. Likewise, one that can't move later visits can't open data once some have been moved. For a hosting service, run `stet release --verify --target x86_64-linux-gnu` and then `stet deploy docker`, which adds a Dockerfile and out/backup. Ship everything in out/, and give it these settings. `stet doc DEPLOY BACKUPS` has the rest.
- HOST=0.0.0.0 serves other machines, and PORT is 8080 by default. HOSTS lists the names that people call it by, separated by commas, such as notes.example.com or a router's nas.lan or nas.fritz.box. The server refuses any other, apart from an address or a local name such as localhost.
- STET_BEHIND_PROXY=https says that a proxy in front of it handles TLS. With no proxy, as on a local network, set it to `none`. Passwords and cookies then travel unencrypted.
- DATA is the folder that it saves in, which has to be on a disk that lasts. After the first start, set DATA_THERE=1, so that it won't start empty if that disk is missing. Back it up with `out/backup --from FOLDER --to NEW_FOLDER`, and never with cp.
- ADMIN_EMAIL and ADMIN_PASSWORD add an admin, who invites everyone else. Admins can demote or disable each other. Use an address that's yours, since its mail can reset the password. If no admin can sign in, a new address adds another.
- SMTP is the mail relay's HOST:PORT, and SMTP_LOGIN is user:password@HOST if it needs a login. MAIL_FROM is the sender's address, and SITE_URL is where a mail's links lead.
