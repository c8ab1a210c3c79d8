# Notes

There are no open questions about the spec.

## Rules that always hold

Who may see and do what:
- Nobody sees anything about the fleet without an account. Everyone with one sees all the trucks, visits, updates and installations.
- Each person has one role. A viewer changes nothing, and an admin isn't a workshop planner.
- Only workshop planners add, change or retire trucks, and only they book, move, change or cancel visits. Only they import a schedule, or see what one would do.
- Only the software team lists, changes or withdraws updates, and only they tick an installation off, correct its day or take the tick back.
- Only admins invite people, see email addresses, give roles and set the mine's time zone.

The plan:
- An update is never split between visits. It's suggested whole for one visit, or reported as having no room.
- The updates suggested for a visit never take more than its spare minutes, less what was installed on that truck that day.
- The nearest deadline chooses first, even if that update will be late anyway. Each update gets the earliest visit that still has room for it.
- An update that goes in on the day of its deadline is on time.
- Nothing is suggested for a day that has passed, and nothing that's installed is suggested again.
- A truck that would miss a deadline is always shown as needing an extra stop, unless the update is already overdue and goes in today.
- Whenever a dialog's preview says that an update would miss its deadline, it adds the advice for the stop that would still be needed, or else "No extra stop is needed." That's what the truck's screen gives once it's saved, if nothing else has changed. So a planner may book any day and length, and is told if those won't do.
- The fleet has no finish date while any update has no room.

Visits:
- A truck has one visit a day, with all of that day's spare minutes. When several visits change at once, that's judged on the end result, so one may take a day that another is leaving.
- No visit is booked for, or moved to, a day that has passed.
- A visit that has an order keeps it, and no two of a truck's visits have the same one.
- When later visits move too, they stay the same number of days apart, and all of them move or none does. That never changes another truck's visits, or a later visit that has an order.

The record:
- Booking, moving or cancelling a visit, or changing its minutes, never disturbs an installation that's recorded.
- Changing a truck never changes an update, a visit or a recorded installation.
- An update is ticked off once for each truck, in the name of the person who did it, and never for a day that hasn't come. Its record keeps the minutes that the update had then.
- Every change to a visit, a tick or a truck's model adds to that truck's history, which is only ever added to.
- A change of model never drops an update that the planner didn't agree to drop.
- Trucks and updates are never deleted, so an installation always has its truck and its update.

What's entered:
- No change saves a new fleet number, model, update's name or order that's blank, or one of those or work that has a control character other than a tab. One with only invisible characters counts as blank.
- No deadline is set, and no tick corrected, to a day before 2000.
- Everything that's already saved still opens. A value that would now be refused may be left as it is while something else is changed.

Importing a schedule:
- An import saves exactly the changes that the planner was shown, or nothing.
- Importing the same schedule again straight away changes nothing, not even the history.
- An import never changes a truck, an update or a recorded installation, and never removes a visit that has no order.
- An import's preview names every headed column that it ignores, and every working truck's visit, today or later, that stays although the schedule only dates its order in the past.

## Other rules

Days and names:
- "Today" is the day at the mine, whatever the device says. The mine is on Perth time until an admin changes that. Saved days stay as they are, so a move west just after midnight can leave a record dated tomorrow.
- Names, models and orders are the same whatever their capitals, extra spaces, kind of dash or invisible characters. A truck's model takes the spelling that the rest of the fleet has, unless that has a control character, and a visit keeps its order's first spelling.
- Spaces and line breaks around a name, work or an update's notes are dropped.

Trucks and updates:
- An update is for the whole fleet or for some models, and that includes trucks that are added later.
- Renaming an update keeps its ticks, so that a spelling can be corrected. The form for editing one says so, and that a new version is a new update.
- A retired truck or a withdrawn update leaves the plan and its figures. Its records stay, and it can be brought back.
- A change of model drops an update if the truck has it outstanding before, and wouldn't need it afterwards. One that drops nothing saves at once, and another spelling of the same model isn't a change. Otherwise the planner is asked first. Going back saves nothing, and leaves the form as it was typed. Going ahead covers just what was shown, so if it would by then drop any other, they're asked again.
- An update's screen names each working truck that has ever dropped it, whenever that truck neither has it nor needs it, even once it's withdrawn. Those trucks don't count in its figures. The list of updates gives their number beside its status, as in "1 dropped".

Ticks:
- A tick is for today, even if the update was planned for another day or for none. Its day can then be corrected.
- An update that wasn't ticked off by the end of its visit's day moves to the next visit with room.
- An installation uses up minutes on the day that it was done. If that day's visit is moved, the installation stays behind, and the visit has all its minutes again.
- Once a tick is saved, reloading or signing out neither warns nor waits, even while its Undo is on offer. A tick or an Undo that hasn't been answered does warn.

Booking and changing visits:
- A run of up to 52 repeating visits is booked whole or not at all. They're then like any other visits.
- A visit that was missed stays on the calendar, where a planner can move it to a day that's to come.
- A truck's suggested stop is one stop, for all that's at risk, and past 1,440 minutes it's given no length. Advice that gives a new stop's length says "on" its day, or "today", since it's only sure to be enough then.
- A visit that's too short opens with the suggested minutes filled in, and says what it has now. An open dialog keeps the stop that was pressed, even if the suggestion changes. If another planner has changed that visit meanwhile, it says so before it saves.
- The box that moves later visits too starts unticked. It's only shown, and only counts, while the day differs from the saved one and there's a later visit to move. The preview follows the box.
- The later visits are taken as they stand when the planner saves, even if the box gave another number. Today's hasn't passed, even if something was ticked off in it. The visit that's being changed may itself have been missed, or have an order.
- A move is refused, and has no preview, if any visit would land on one that stays or after the year 9999. Its entry in the history ends as in "(3 later visits moved too)".

The screens:
- The overview's figures cover the updates that some working truck still needs. It has no date "with the extra stops" while any truck needs more than a whole day's stop.
- If no working truck has an update or needs it, its screen gives its finish as "No trucks".
- The worklist has seven days of visits with software work. A truck's screen has each visit's order, and its latest 20 changes.

Reading a schedule:
- It's CSV or tab-separated. Its first line that isn't blank names the columns, in any order and capitals. A heading of only invisible characters is no heading. Other columns, lines whose cells are all blank, and spaces around cells are ignored, and cells that a short row lacks are blank.
- In README.md's rule for a quote that runs over a line break, the separator is the schedule's own, the fleet includes its retired trucks, and numbers match as names do. The line where the quote opens is the wrong one, and those after it are read as rows.
- An order has 1 to 30 characters. A day is written as 2027-03-08 or 8/3/2027, with all four digits of its year. Minutes and Work have the limits that they have on the form.
- A row for a retired truck or a day that has passed is skipped, whatever its other cells say. It isn't a repeat, doesn't set the schedule's last day, and doesn't save a visit from removal.
- These are errors, and nothing is saved: a missing or doubled column (Minutes with Spare minutes is doubled), a CSV row with filled cells beyond the first line's columns, an unknown truck, a bad value, and the later line of a repeat of a truck's order.
- So is each row that would share its day with another visit. A row with wrong Minutes or Work still takes its day, and one that's wrong in another way doesn't.
- Each wrong line is shown once, with all its reasons. Lines are numbered as in the text, counting blank ones.

What an import does:
- A row goes to its own truck's visit with its order, even a past one. Otherwise it takes over that truck's visit on its day, if that has no order, or else books a new one. Blank Minutes or Work keeps what the visit has, and a new visit has 0 minutes and no work.
- "This is the whole fleet's schedule" starts unticked. Ticked, it also removes the working trucks' visits that have an order but no row, from today to the schedule's last day. With no rows, that's none.
- Gaining an order is a change, and each change's entry in the history says that an import did it.
- The warning about an order that's dated in the past names the truck, the order and the visit's day, even if there's nothing to save. It goes by the order's rows for the visit's truck, or if there are none, by those for any truck.
- The planner first sees the totals, any ignored columns, those warnings, the fleet's finish before and after, and the trucks that would start or cease to need a stop. Then come the changes, the skipped rows, and the working trucks' visits that stay with no order from today to the last day. Changes go by truck and then day, which is the new day for one that moves. New visits with no minutes are pointed out.
- Going back, by the button or the browser, keeps the text and the box. A chosen file's text takes the place of what was pasted. If the changes are no longer those that were shown, going ahead shows them afresh. A different finish or stop doesn't by itself prevent saving.
