# Reviews

## 9 January 2027, of 9c5b38a

### Bugs, worst first

**1. Ditto marks in a pasted schedule lose rows, with no warning.** HT-1 to HT-4 have the orders W1 to W4 on 8/3/2027, with 60 minutes each. They need 55 minutes of updates, which are due in April. A planner pastes these cells, separated by tabs:

    Order	Truck	Day	Minutes	Notes
    W1	HT-1	8/6/2027	60	Bay 1
    W2	HT-2	8/6/2027	60	"
    W3	HT-3	8/6/2027	60	Bay 2
    W4	HT-4	8/6/2027	60	"

- Right: all four visits move to June, and all four trucks need a stop, since NOTES.md says that other columns are ignored. An error on line 3 would also be safe.
- Seen, in Chromium: the preview has 2 visits to change, no skipped row and no error. Once it's saved, W3 and W4 are still in March, so HT-3 and HT-4 aren't shown as needing a stop.
- With 8/3/2027 as the days and "This is the whole fleet's schedule" ticked, nothing should change. It lists W3 and W4 for removal and removes them, though each has a row.
- With the marks under Work, W2's work becomes the text of the two lost rows. `"A service` in one row and `Tyres 57"` in a later one lose rows in the same way.
- NOTES.md does allow a line break inside quotes, so the text can be read two ways. But README.md offers pasting from a spreadsheet, and the program expects a spreadsheet to leave its quotes unescaped. I wrote the text by hand, and didn't copy it from one.

**2. A schedule that's within README.md's limits can't be saved if it replaces another as large.** With 200 trucks, import a visit for each on each of the next 365 days, as in `A0,HT-0,2027-01-09,60,Service`. That's 73,000 rows and 2.6 MB. Then import it with the orders B0 to B72999, and "This is the whole fleet's schedule" ticked.

- Right: it's saved. README.md allows 80,000 lines and 10 MB, "enough for 200 trucks to have a visit on every day of a year", and gives no limit on an import's memory.
- Seen: the preview offers to book 73,000 and remove 73,000. "Go ahead" gives "this needs more than a request's memory limit of 268435456 bytes: nothing was saved". At 79,999 rows and 9.6 MB, a call fails with a 507.
- Nothing is lost, and few mines would meet this. Replacing 60,000 rows works, and so does changing 79,999 that keep their orders.

**3. An update's form offers one model twice.** Add the only "komatsu 930e", list an update for that model, and correct the truck's model to "Komatsu 930E". Then edit the update.

- Right: one box, ticked, since NOTES.md says that models are the same whatever their capitals.
- Seen: "Komatsu 930E" is unticked, and "komatsu 930e" is ticked. So the update looks as if it weren't for the fleet's model.

### For the owner to decide
Each of these follows NOTES.md, and I saw each happen.
- **Moving a missed visit can move a service that has been done.** In the tests' small mine on 8 March, Sam ticks off Brakes in HT-1's visit, and it "Needs a stop of 45 min". Pat moves the missed visit of the 1st to the 9th, with 20 minutes, and ticks the box. Today's visit goes to the 16th with all its 50 minutes, and the warning goes. Should a visit with a tick in it stay?
- **An order that was done early keeps its old visit.** If W1 is saved for March and its row says yesterday, the row is skipped, and the plan still counts on March.
- **Three that are already settled can also hide a missed deadline.** An order that moves to another truck leaves its visit on the first. Taking a model off an update names none of the trucks that go without. An update that's withdrawn while a truck's model changes, and is then reinstated, doesn't name that truck as having dropped it.

### Tried, with no fault found
- 5,000 random steps on the built server, compared after each with a model of my own: visits, stops, their shortest lengths and the finish. They had some 1,500 changes to visits, most with the box ticked, and 400 imports, with ticks, overdue updates and five kills and restarts.
- Twelve moves of one run at once. A move and an import's preview by a stranger and by each wrong role. Calls by someone just demoted or disabled, and inviting a member again.
- Schedules with odd days and minutes, quotes for inches, the same text twice, 79,999 wrong lines, and files in each of the three encodings. The calendar's far ends.
- In Chromium: double clicks on Save and Tick off, another planner's change while a dialog is open, leaving a dialog by Cancel, Escape, Back or a reload, a change of model whose list grows, and the screens with 73,000 visits.
- Midnight with today's visit open. From the calendar it can still be moved. On the truck's screen its dialog closes, and nothing is saved.
- A data file cut in half. The server starts with what's left, and says so in its log.
