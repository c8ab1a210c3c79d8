// Tidies what a form sends, and makes the checks that its type can't, since older data may fail
// them. A value that's left as it was `saved` passes, so that it doesn't stop a change to something
// else. Checks against other rows are in trucks.stet, updates.stet and visits.stet.
import calls
import json { Json }
import time { Date }
import unicode
import ../share/fleet { FleetNumber, Model, TruckDetails, UpdateDetails, UpdateName, VisitDetails }
import ../share/typed_text

pub fn truck(typed: TruckDetails, saved: TruckDetails?) -> TruckDetails {
  (number, model) = (unicode.trim(typed.number), unicode.trim(typed.model))
  check_name(number, saved?.number, "number", blank_number)
  check_name(model, saved?.model, "model", blank_model)
  TruckDetails { number, model }
}

pub fn update(typed: UpdateDetails, saved: UpdateDetails?) -> UpdateDetails {
  name = unicode.trim(typed.name)
  check_name(name, saved?.name, "name", blank_update_name)
  check_day(typed.deadline, saved?.deadline, field: "deadline")
  UpdateDetails {
    ..typed,
    name,
    models: Set.of(typed.models).into_list(),
    notes: unicode.trim(typed.notes),
  }
}

pub fn visit(typed: VisitDetails, saved: VisitDetails?, work_field: Str) -> VisitDetails {
  work = unicode.trim(typed.work)
  check_text(work, saved?.work, work_field)
  VisitDetails { ..typed, work }
}

fn check_name(typed: Str, saved: Text?, field: Str, if_blank: Str) {
  claim succeeds == (saved == typed or typed_text.is_readable(typed))

  if saved != typed and typed_text.looks_blank(typed) { fail calls.invalid(if_blank, field: field) }
  check_text(typed, saved, field)
}

fn check_text(typed: Str, saved: Text?, field: Str) {
  claim succeeds == (saved == typed or not typed_text.has_control_character(typed))

  if saved != typed and typed_text.has_control_character(typed) {
    fail calls.invalid("Leave out any line breaks or other control characters.", field: field)
  }
}

pub fn check_day(typed: Date, saved: Date?, field: Str? = none) {
  claim succeeds == (saved == typed or typed.year >= 2000)

  if saved != typed and typed.year < 2000 {
    fail calls.invalid("Choose a day in 2000 or later.", field: field)
  }
}

// ## A name that only looks blank is refused in the same words as one that is

const blank_number: Text = refusal_of_blank<FleetNumber>()
const blank_model: Text = refusal_of_blank<Model>()
const blank_update_name: Text = refusal_of_blank<UpdateName>()

// A `where` can't take its message from a constant, so the constants get theirs from it.
fn refusal_of_blank<Name: Json + Owned>() -> Text {
  _ = json.decode<Name>(`""`) catch e { return "{e.reason}" }
  panic("a name can't be blank")
}
