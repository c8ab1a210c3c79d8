// What people enter about the fleet. A form shows the message that follows each `where`.
import unicode

pub type FleetNumber = Text where is_name(it, 20), "Enter a fleet number of up to 20 characters."
pub type Model = Text where is_name(it, 60), "Enter a model of up to 60 characters."

pub data TruckDetails { number: FleetNumber, model: Model }

fn is_name(text: Str, longest: Int) -> Bool {
  not unicode.trim(text).is_empty() and text.char_count() <= longest
}
