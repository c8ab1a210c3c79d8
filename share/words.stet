// How days and lengths of time are written, on the page and in the server's refusals.
import time { Date }

const weekdays: [Str; 7] = ["Mon", "Tue", "Wed", "Thu", "Fri", "Sat", "Sun"]

pub fn weekday(date: Date) -> Str { weekdays[date.weekday() - 1] }

pub fn day_and_month(date: Date) -> Text {
  "{date.day} {time.month_names[date.month - 1].first_bytes(3)}"
}

// The year is left out if it's this one.
pub fn day(date: Date, today: Date) -> Text {
  short: Text = "{weekday(date)} {day_and_month(date)}"
  if date.year == today.year { short } else { "{short} {date.year}" }
}

pub fn days_away(date: Date, today: Date) -> Text {
  match time.days_between(today, date) {
    0 => "today"
    1 => "tomorrow"
    -1 => "yesterday"
    days if days > 0 => "in {days} days"
    days => "{-days} days ago"
  }
}

test "a day is written as Australians write it" {
  today = Date { year: 2027, month: 3, day: 1 }
  expect day(today, today) == "Mon 1 Mar"
  expect day(Date { year: 2028, month: 12, day: 31 }, today) == "Sun 31 Dec 2028"
  nearby = [-2, -1, 0, 1, 2].filter_map(days => today.plus_days(days))
  expect nearby.map(date => days_away(date, today))
    == ["2 days ago", "yesterday", "today", "tomorrow", "in 2 days"]
}
