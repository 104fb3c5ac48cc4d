// The names that people give to things.
import unicode

pub type Name = Text where is_name(it), "must have 1 to 200 characters, and not be blank"

fn is_name(text: Str) -> Bool {
  text.char_count() <= 200 and not unicode.trim(text).is_empty()
}
