// What people enter about the fleet. A form shows the message that follows each `where`.
import time { Date }
import unicode

pub type FleetNumber = Text where is_name(it, 20), "Enter a fleet number of up to 20 characters."
pub type Model = Text where is_name(it, 60), "Enter a model of up to 60 characters."

pub data TruckDetails { number: FleetNumber, model: Model }

pub const minutes_in_a_day = 1440

pub type SpareMinutes = Int where 0 <= it <= minutes_in_a_day, "Enter from 0 to 1,440 minutes."
pub type Work = Text where it.char_count() <= 80, "Describe the work in up to 80 characters."

// `work` is what the truck is in for, and `spare_minutes` is what's left over for software.
pub data VisitDetails { day: Date, spare_minutes: SpareMinutes, work: Work }

pub type DaysApart = Int where 1 <= it <= 365, "Enter from 1 to 365 days."
pub type Times = Int where 2 <= it <= 52, "Enter from 2 to 52 visits."

// `times` includes the first visit.
pub data Repeat { days_apart: DaysApart, times: Times }

fn is_name(text: Str, longest: Int) -> Bool {
  not unicode.trim(text).is_empty() and text.char_count() <= longest
}
