// Refuses text that can't be read. One that's just as it was `saved` passes, since an earlier
// release may have allowed it, and it shouldn't stop a change to something else.
import calls
import ../share/fleet

pub fn check_name(typed: Str, saved: Text?, field: Str, if_blank: Str) {
  claim succeeds == (saved == typed or fleet.is_readable(typed))

  if saved != typed and fleet.is_blank(typed) { fail calls.invalid(if_blank, field: field) }
  check(typed, saved, field)
}

pub fn check(typed: Str, saved: Text?, field: Str) {
  claim succeeds == (saved == typed or not fleet.has_control_character(typed))

  if saved != typed and fleet.has_control_character(typed) {
    fail calls.invalid("Leave out any line breaks or other control characters.", field: field)
  }
}
