# Updates During Truck Service

A rollout planner for a mine's haul trucks. Workshop planners book each truck's service visits, with the minutes that they can spare. The software team lists updates, and ticks them off truck by truck. The app fits what's outstanding into the earliest visits with room, nearest deadline first. It shows when the fleet will be finished, which trucks need an extra stop, and how long that stop has to be.

    ADMIN_EMAIL=you@example.com ADMIN_PASSWORD=… stet run

Open the address that it prints, and sign in. Under Admin, set the mine's time zone, and invite a workshop planner and someone for the software team, since an admin can't do their work. `stet run` prints each invitation's link in place of mailing it. `stet test` runs the tests, which need Node 22.15 or later, and Chromium for a few.

NOTES.md has the open questions, who may do what, and the rules.

## What's proved
For every truck's plan (share/planning.stet):
- Each outstanding update is whole in exactly one visit, or is listed as having no room.
- A visit's updates never exceed its spare minutes, less the minutes already installed that day.
- The plan uses just the visits from today on, earliest first. An update only passes one over if it wouldn't fit there even with every later deadline giving way.

Around the plan (src/rollout.stet and share/outlook.stet):
- Nothing that's installed is planned again, and every other current update that's for the truck is planned. Matching an update to a model, leaving out what's retired or withdrawn, and gathering the truck's visits and used minutes are only tested.
- A plan counts as at risk exactly when an update has no room, or is late and not going in today.
- The finish date of a set of updates is their last planned day, and there's none while one has no room.

For every mutation, and checked again as each is saved (src/rules.stet):
- Only a planner changes trucks or visits, and only the software team changes updates or installations.
- A change to a visit never changes an installation.
- No visit is put on a day that has passed. A tick is in its maker's name, and for a day that has come. Working out the day at the mine is only tested.
- No truck or update is deleted.

## What's only tested
- The order of updates with the same deadline, and the suggested stop: that it puts the truck right, and that no shorter one on that day would. Both are compared with slow, plain versions on generated plans.
- Everything that the screens show, which is read back and compared with a small mine that's planned by hand (src/small_mine.tests).
- That each role can do its own work, that visitors and leavers see nothing, and that only admins see email addresses. Everyone with an account sees the whole fleet, so no table is private.
- Stale screens, people acting at once, lost replies, midnight and restarts.
- Size. With 200 trucks, a year of visits and 40 open updates, the slowest query took about 0.3 s (test/large_fleet.mjs).

## The code
- share/ has the planner, which the page also runs to preview a change. A plan is never saved.
- src/ is the server. Start at state.stet, rules.stet and access.stet.
- site/ is the page, which starts in site/src/app.stet.

The page uses Stet's look, data table, dialogs, menus, toasts, tooltips and combobox. It leaves extra/sortable, which orders lists, since a visit moves to a date and is previewed first. It leaves MultiSelect, since a fleet's few models fit as checkboxes, and tabs and shortcuts, since each screen has one job and its own address.

## Putting it online
Stet's pages are experimental, and `stet doc KNOWN.pages` lists their known bugs.

Run `stet accept` whenever the saved types change. For a hosting service, run `stet release --verify --target x86_64-linux-gnu` and then `stet deploy docker`, which adds a Dockerfile and out/backup. Ship everything in out/, and give it these settings. `stet doc DEPLOY BACKUPS` has the rest.
- HOST=0.0.0.0 serves other machines, and PORT is 8080 by default. HOSTS lists the names that people call it by, separated by commas, such as notes.example.com or a router's nas.lan or nas.fritz.box. The server refuses any other, apart from an address or a local name such as localhost.
- STET_BEHIND_PROXY=https says that a proxy in front of it handles TLS. With no proxy, as on a local network, set it to `none`. Passwords and cookies then travel unencrypted.
- DATA is the folder that it saves in, which has to be on a disk that lasts. After the first start, set DATA_THERE=1, so that it won't start empty if that disk is missing. Back it up with `out/backup --from FOLDER --to NEW_FOLDER`, and never with cp.
- ADMIN_EMAIL and ADMIN_PASSWORD add an admin, who invites everyone else. Admins can demote or disable each other. Use an address that's yours, since its mail can reset the password. If no admin can sign in, a new address adds another.
- SMTP is the mail relay's HOST:PORT, and SMTP_LOGIN is user:password@HOST if it needs a login. MAIL_FROM is the sender's address, and SITE_URL is where a mail's links lead.
