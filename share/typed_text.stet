// How the text that people type is compared and judged.
//
// There are two tests of a name. `is_storable_name` is the looser, and is in the saved types, which
// can't be narrowed or older data wouldn't open. A name that's entered now has to pass
// `is_readable` too, which src/entered.stet sees to for the forms, and src/schedule.stet for an
// import.
import unicode

// Leaves out what a reader wouldn't notice, or wouldn't take for a difference.
pub fn as_read(name: Str) -> Text {
  var shown = ""
  for char in name.chars {
    if unicode.is_default_ignorable(char) { continue }
    shown.push_char(if unicode.category(char) is :dash_punctuation { '-' } else { char })
  }

  unicode.name_key(unicode.words(shown).join(" "))
}

pub fn is_same_name(a: Str, b: Str) -> Bool { as_read(a) == as_read(b) }

// It isn't too long, and is more than spaces, even if only by an invisible or a control character.
pub fn is_storable_name(text: Str, longest: Int) -> Bool {
  not unicode.trim(text).is_empty() and text.char_count() <= longest
}

// It has something to see, and no control character. This says nothing of its length.
pub fn is_readable(name: Str) -> Bool { not looks_blank(name) and not has_control_character(name) }

// Unlike Str's own `is_blank`, this is also true of text that has only invisible characters.
pub fn looks_blank(text: Str) -> Bool { as_read(text).is_empty() }

// A tab doesn't count, since it reads as a space.
pub fn has_control_character(text: Str) -> Bool {
  text.chars.any(char => char != '\t' and unicode.category(char) is :control)
}
