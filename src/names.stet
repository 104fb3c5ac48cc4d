// The names that people give to things.
import unicode

pub type Name = Text where is_name(it), "must have 1 to 200 characters, and not be blank"

fn is_name(text: Str) -> Bool {
  text.char_count() <= 200
    and text.char_list().any(char => not char.is_space() and not unicode.is_default_ignorable(char))
}
