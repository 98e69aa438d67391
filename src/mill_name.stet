// What a mill's name has to be. A mill keeps the name that it opened with, under whichever release
// that was, so there are two sets of rules:
//
// - A saved name is a `MillName`, and has an `index_key` of its own. Neither may get stricter,
//   since the server won't start on data that breaks them.
// - A new name is a `NewName`, and has a `taken_key` of its own. These are stricter, and any
//   further rule belongs in them.
import unicode
import server/account

pub type MillName = Text where is_mill_name(it), "must be 1 to 40 printable characters"

fn is_mill_name(name: Str) -> Bool {
  name.char_count() <= 40
    and not unicode.trim(name).is_empty()
    and not name.chars.any(char => char.is_unsafe_to_print())
}

// The key in the mills' unique index. Don't change it to `taken_key`, or to anything else that
// makes more names alike: one region may already have both "Aydın" and "AYDIN".
pub fn index_key(name: Str) -> Text { unicode.name_key(name) }

pub type NewName = Text
  where is_mill_name(it) and is_visible(it), "must be 1 to 40 visible characters"

// The library takes these five for visible, but they print as nothing.
fn is_visible(name: Str) -> Bool {
  account.is_visible_name(unicode.trim(name)) and not name.chars.any(char => {
    char is '\u{fffc}' | '\u{13441}' | '\u{13442}' | '\u{16fe4}' | '\u{1d159}'
  })
}

// A name is taken if an open mill's has the same key, as it does if they differ only in case, or by
// characters that are marked invisible.
pub fn taken_key(name: Str) -> Text {
  seen = unicode.split_where(name, char => unicode.is_default_ignorable(char))
  with_one_i(unicode.name_key(seen.join("")))
}

// Turkish pairs ı with I, and i with İ, so all four count as i. Unicode's own folding leaves ı as
// it is, and turns İ into an i with a dot above, which comes after any accent below the letter.
fn with_one_i(folded: Str) -> Text {
  var key = "", is_over_i = false
  for char in unicode.nfd(folded).chars {
    if is_over_i and char == dot_above { continue }
    is_over_i = char is 'i' | 'ı' or (is_over_i and comes_before_dot(char))
    key.push_char(if char == 'ı' { 'i' } else { char })
  }

  key
}

const dot_above = '\u{307}'

fn comes_before_dot(accent: Char) -> Bool {
  unicode.nfd("{dot_above}{accent}") == "{accent}{dot_above}"
}
