# Notes

## Open questions
- Should two more uses of ditto marks be errors? README.md's rule for quotes covers neither. In cells pasted with tabs, a mark after the Truck column, followed by one before that column on the next line, still loses the second row. And two marks side by side on one line are read as one cell, so the cells after them shift left.
- Should an order's past row for another truck bring a warning about this truck's visit? It does now, if the order has no row for this truck and no coming row for another, since a needless warning costs less than a missed one.

## Rules that always hold

Who may see and do what:
- Nobody sees anything about the fleet without an account, and only an admin can invite someone.
- Everyone with an account sees all the trucks, visits, updates and installations. A viewer changes none of them.
- Only workshop planners add, change or retire trucks.
- Only workshop planners book, move or cancel visits, or change their spare minutes.
- Only workshop planners import a schedule, or see what one would do.
- Only the software team lists, changes or withdraws updates.
- Only the software team ticks an installation off, corrects its day or takes the tick back.
- Only admins see email addresses, give roles and set the mine's time zone.
- An admin isn't a workshop planner. Each person has one role.

The plan:
- An update is never split between visits. It's suggested whole for one visit, or reported as having no room.
- The updates suggested for a visit never take more than its spare minutes, less what was installed on that truck that day.
- The nearest deadline chooses first, even if that update will be late anyway. Each update gets the earliest visit that still has room for it.
- An update that goes in on the day of its deadline is on time.
- Nothing is suggested for a day that has passed, and nothing that's installed is suggested again.
- A truck that would miss a deadline is always shown as needing an extra stop, unless the update is already overdue and goes in today.
- The advice in a dialog's preview is what the truck's screen gives once that's saved, if nothing else has changed.
- The fleet has no finish date while any update has no room.

The record:
- Booking, moving or cancelling a visit, or changing its minutes, never disturbs an installation that's recorded.
- An update is ticked off once for each truck, in the name of the person who did it, and never for a day that hasn't come.
- A truck has one visit a day, with all of that day's spare minutes.
- No visit is booked for, or moved to, a day that has passed.
- A record keeps the minutes that its update had when it was ticked off.
- Every change to a visit or a tick adds to that truck's history, which is only ever added to.
- A change of model never drops an update that the planner didn't agree to drop, and it's always in the truck's history.
- Changing a truck never changes an update, a visit or a recorded installation.
- No change saves a new fleet number, model, update's name or order that's blank, or one of those or work that has a control character other than a tab. One with only invisible characters counts as blank.
- No deadline is set, and no tick corrected, to a day before 2000.
- Everything that's already saved still opens, even what would now be refused.
- Trucks and updates are never deleted, so an installation always has its truck and its update.

Moving later visits too:
- The visits that move stay the same number of days apart. All of them move, or none does.
- Moving later visits never changes another truck's visits, or a later visit that has an order.

Importing a schedule:
- An import saves exactly the changes that the planner was shown, or nothing.
- Importing the same schedule again straight away changes nothing, not even the history.
- An import never changes a truck, an update or a recorded installation, and never removes a visit that has no order.
- An import's preview names every headed column that it ignores, and every coming visit that stays although the schedule only dates its order in the past.
- A visit that has an order keeps it, and no two of a truck's visits have the same one.

## Other rules
- "Today" is the day at the mine, whatever the device says. The mine is on Perth time until an admin changes that. Saved days stay as they are, so a move west just after midnight can leave a record dated tomorrow.
- Of two updates with the same deadline, the longer chooses first, and then the one that was listed first.
- An update is for the whole fleet or for some models, and that includes trucks that are added later.
- No two trucks have the same fleet number, and no two updates have the same name.
- Renaming an update keeps its ticks, so that a spelling can be corrected. The form for editing one says so, and that a new version is a new update.
- Names and models are the same whatever their capitals, extra spaces, kind of dash or invisible characters. A truck's model takes the spelling that the rest of the fleet has, unless that has a control character.
- Spaces and line breaks around a name or work are dropped before it's judged. A saved value that would now be refused may be left as it is while something else is changed.
- A change of model drops an update if the truck has it outstanding before, and wouldn't need it afterwards. A retired truck is judged as if it were working. Another spelling of the same model isn't a change of model. A withdrawn update isn't outstanding, so it's never asked about.
- Taking a model off an update doesn't ask first, and nothing names the trucks that stop needing it.
- Before such a change is saved, the planner is shown those updates with their deadlines, nearest first. Going back saves nothing, and leaves the form as it was typed. Going ahead covers just what was shown, so if it would by then drop any other, nothing is saved and they're asked again. A change that drops nothing saves at once.
- Each change of model adds one entry to the truck's history, in the planner's name, with both models and any updates that were dropped.
- An update's screen names each working truck that has ever dropped it, whenever that truck neither has it nor needs it. No truck needs a withdrawn update, so its screen names them too. Those trucks don't count in its figures. The list of updates gives their number beside its status, as in "1 dropped".
- A retired truck or a withdrawn update leaves the plan and its figures. Its records stay, and it can be brought back.
- An update that wasn't ticked off by the end of its visit's day moves to the next visit with room.
- An installation uses up minutes on the day that it was done. If that day's visit is moved, the installation stays behind, and the visit has all its minutes again.
- A tick is for today, even if the update was planned for another day or for none. Its day can then be corrected, which puts the record in the corrector's name.
- Once a tick is saved, reloading or signing out neither warns nor waits, even while its Undo is on offer. A tick or an Undo that hasn't been answered does warn.
- A visit that was missed stays on the calendar, where a planner can move it to a day that's to come.
- A run of up to 52 repeating visits is booked whole or not at all. They're then like any other visits.
- A truck's suggested stop is one stop, for all that's at risk. Past 1,440 minutes it's given no length.
- The suggested stop is on the first deadline that would be missed, or today if that has passed. If the truck has a visit that day, the suggestion is to extend it.
- Advice that gives a new stop's length says "on" its day, or "today", since it's only sure to be enough then. A planner may book any day, and the preview warns if that won't do.
- Whenever the preview of a booking or a change says that an update would miss its deadline, it adds the advice for the stop that would still be needed, or else "No extra stop is needed."
- A visit that's too short opens with the suggested minutes filled in, and says what it has now.
- An open dialog keeps the stop that was pressed, even if the suggestion changes, and its preview says whether that's still enough. If another planner has changed that visit meanwhile, it says so before it saves.
- The overview's figures cover the updates that some working truck still needs. It has no date "with the extra stops" while any truck needs more than a whole day's stop.
- If no working truck has an update or needs it, its screen gives its finish as "No trucks".
- The worklist has seven days of visits with software work, and a truck's screen has its latest 20 changes.

Changing a visit's day:
- Its dialog has a box, as in "Move 3 later visits too", which starts unticked. It's only shown, and only counts, while the day differs from the saved one and there's a later visit to move.
- The later visits are that truck's visits after this one's old day, however they were booked, apart from those that have passed or have an order. Today's hasn't passed, even if something was ticked off in it. The visit that's being changed may itself have been missed, or have an order.
- With the box ticked, they all move by as many days as this one, sooner or later, and keep their own minutes and work. They're taken as they stand when the planner saves, even if the box gave another number. The preview follows the box.
- One visit a day is judged on the end result, so a visit may take a day that another is leaving. If any would land on a visit that stays, or after the year 9999, nothing is saved, and there's no preview.
- The whole move adds one entry to the truck's history, in the planner's name, which ends as in "(3 later visits moved too)".

Reading a schedule:
- It's CSV or tab-separated. Its first line that isn't blank names the columns, in any order and capitals: Order, Truck, Day, and optionally Minutes and Work. "Spare minutes" is another name for Minutes, so having both is a doubled column. A heading of only invisible characters is no heading. Other columns, lines whose cells are all blank, and spaces around cells are ignored. A CSV row with filled cells beyond the first line's columns is an error. Cells that a short row lacks are blank, and a line break inside quotes is a space.
- In README.md's rule for a quote that runs over a line break, the separator is the schedule's own, the fleet includes its retired trucks, and numbers match as names do. The line where the quote opens is the wrong one, and those after it are read as rows.
- An order has 1 to 30 characters. Orders and trucks match as names do, and a visit keeps its order's first spelling. A day is 2027-03-08 or 8/3/2027, with all four digits of its year. Minutes and Work have the limits that they have on the form.
- A row for a retired truck or a day that has passed is skipped, whatever its other cells say. It isn't a repeat, doesn't set the schedule's last day, and doesn't save a visit from removal.
- A missing or doubled column, an unknown truck, a bad value or a repeat of a truck's order is an error, and nothing is saved. Each wrong line is shown once, with all its reasons. Of a repeat, the later line is the wrong one. Lines are numbered as in the text, counting blank ones.

What an import does:
- A row goes to the truck's visit with its order, even a past one. Otherwise it takes over the truck's visit on its day, if that has no order, or else books a new one. So an order that moves to another truck books a new visit there, and the old truck keeps its own until a whole fleet's schedule removes it. Blank Minutes or Work keeps what the visit has, and a new visit has 0 minutes and no work.
- "This is the whole fleet's schedule" starts unticked. Ticked, it also removes the working trucks' visits that have an order but no row, from today to the schedule's last day. With no rows, that's none.
- One visit a day is judged on the end result, and each row that would share its day is an error. A row with wrong Minutes or Work still takes its day. One that's wrong in another way is left out of that judgment.
- Each visit that's booked, changed or removed adds one entry to its truck's history, in the planner's name, saying that an import did it. Gaining an order is a change. A truck's screen shows each visit's order.
- The preview warns of each working truck's visit, today or later, that would stay although its order's only rows are for days that have passed. It names the truck, the order and the visit's day, even if there's nothing to save. An order's rows are those for the visit's truck, or if there are none, those for any truck.
- The planner first sees the totals, any ignored columns, those warnings, the fleet's finish before and after, and the trucks that would start or cease to need a stop. Then come the changes, the skipped rows, and the working trucks' visits that stay with no order from today to the last day. Changes go by truck and then day, which is the new day for one that moves. New visits with no minutes are pointed out.
- Going back, by the button or the browser, keeps the text and the box. A chosen file's text takes the place of what was pasted. If the changes are no longer those that were shown, going ahead saves nothing and shows them afresh. A different finish or stop doesn't by itself prevent saving.
