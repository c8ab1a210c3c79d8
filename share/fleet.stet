// What people enter about the fleet. A form shows the message that follows each `where`.
import json { Json }
import time { Date }
import ./typed_text { as_read, is_same_name, is_storable_name }

pub type FleetNumber = Text
  where is_storable_name(it, 20), "Enter a fleet number of up to 20 characters."

pub type Model = Text where is_storable_name(it, 60), "Enter a model of up to 60 characters."

pub data TruckDetails { number: FleetNumber, model: Model }

// The code on the refusal of a change of model that would drop an update without agreement.
pub const drops_updates = "drops_updates"

pub const minutes_in_a_day = 1440

pub type SpareMinutes = Int where 0 <= it <= minutes_in_a_day, "Enter from 0 to 1,440 minutes."
pub type Work = Text where it.char_count() <= 80, "Describe the work in up to 80 characters."

// A work order, which is what the maintenance system calls a visit.
pub type Order = Text where is_storable_name(it, 30)

// `work` is what the truck is in for, and `spare_minutes` is what's left over for software.
pub data VisitDetails { day: Date, spare_minutes: SpareMinutes, work: Work }

// Only an import gives a visit its order, so that isn't among the details that a planner edits.
pub data BookedVisit { key id: Text, details: VisitDetails, order: Order? = none }

pub VisitDetails is Json
pub BookedVisit is Json

pub type DaysApart = Int where 1 <= it <= 365, "Enter from 1 to 365 days."
pub type Times = Int where 2 <= it <= 52, "Enter from 2 to 52 visits."

// `times` includes the first visit.
pub data Repeat { days_apart: DaysApart, times: Times }
pub data Booking { first: VisitDetails, repeat: Repeat? = none }

// Returns none if they would run off the end of the calendar.
pub fn Booking.visits(self) -> List<VisitDetails>? {
  (times, days_apart) = (@repeat?.times else 1, @repeat?.days_apart else 0)
  var visits = List<VisitDetails>()
  for count in 0..times {
    visits.push(VisitDetails { ..@first, day: try @first.day.plus_days(count * days_apart) })
  }

  visits
}

// There's room for 200 trucks to have a visit on every day of a year.
pub const max_schedule_lines = 80_000
pub const max_schedule_bytes = 10_000_000

pub type ScheduleText = Text
  where it.size <= max_schedule_bytes and line_breaks(it) <= max_schedule_lines,
    "A schedule can have up to 80,000 lines, and 10 MB."

fn line_breaks(text: Str) -> Int {
  text.replace("\r\n", "\n").bytes.count(byte => byte is '\n' | '\r')
}

pub data Schedule { text: ScheduleText, is_whole_fleet: Bool }

// The code on the refusal of an import that wouldn't do just what the planner was shown.
pub const not_as_shown = "not_as_shown"

pub type UpdateName = Text where is_storable_name(it, 80), "Enter a name of up to 80 characters."
pub type Minutes = Int where 1 <= it <= minutes_in_a_day, "Enter from 1 to 1,440 minutes."
pub type Notes = Text where it.char_count() <= 1000, "Keep the notes to 1,000 characters."

// An update with no `models` is for the whole fleet.
pub data UpdateDetails {
  name: UpdateName,
  minutes: Minutes,
  deadline: Date,
  models: List<Text> = [],
  notes: Notes = "",
}

pub fn UpdateDetails.is_for(self, truck: TruckDetails) -> Bool {
  claim result
    == (@models.size == 0 or any model in @models { as_read(model) == as_read(truck.model) })

  @models.is_empty() or @models.any(model => is_same_name(model, truck.model))
}

pub fn UpdateDetails.scope(self) -> Text {
  if @models.is_empty() { "Whole fleet" } else { @models.join(", ") }
}
