// One player's mill.
import unicode

pub type MillName = Text where is_mill_name(it), "must be 1 to 40 printable characters"

pub fn is_mill_name(name: Str) -> Bool {
  name.char_count() <= 40
    and not unicode.trim(name).is_empty()
    and not name.chars.any(char => char.is_unsafe_to_print())
}

pub data Mill { name: MillName }
