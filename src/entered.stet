// The checks on what's entered that its type can't make, since older data may fail them. A value
// that's left as it was `saved` passes, so that it doesn't stop a change to something else.
import calls
import time { Date }
import ../share/typed_text

pub fn check_name(typed: Str, saved: Text?, field: Str, if_blank: Str) {
  claim succeeds == (saved == typed or typed_text.is_readable(typed))

  if saved != typed and typed_text.looks_blank(typed) { fail calls.invalid(if_blank, field: field) }
  check_text(typed, saved, field)
}

pub fn check_text(typed: Str, saved: Text?, field: Str) {
  claim succeeds == (saved == typed or not typed_text.has_control_character(typed))

  if saved != typed and typed_text.has_control_character(typed) {
    fail calls.invalid("Leave out any line breaks or other control characters.", field: field)
  }
}

pub fn check_day(typed: Date, saved: Date?, field: Str? = none) {
  claim succeeds == (saved == typed or typed.year >= 2000)

  if saved != typed and typed.year < 2000 {
    fail calls.invalid("Choose a day in 2000 or later.", field: field)
  }
}
