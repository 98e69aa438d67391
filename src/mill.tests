test "no letter makes another name by changing its case" {
  for code in 0..0x20000 {
    char = Char.of(u32(code)) else continue
    if not unicode.is_upper(char) and not unicode.is_lower(char) { continue }
    key = name_key("{char}")
    expect name_key(unicode.upper("{char}")) == key and name_key(unicode.lower("{char}")) == key
  }
}

// Each row is one letter, in all of its cases.
const letters: List<List<Text>> = [["i", "I", "ı", "İ"], ["e", "E"], ["s", "S"]]

// None, an acute, a cedilla, a dot below, and an acute with a dot above it.
const accents: List<Text> = ["", "\u{301}", "\u{327}", "\u{323}", "\u{301}\u{307}"]

// Each way to write one of those letters with an accent, after the letter and accent that it means.
fn spellings() -> List<((Int, Text), Text)> {
  var all = List<((Int, Text), Text)>()
  for letter, cases in letters {
    for accent in accents {
      for typed in cases.map(each => "{each}{accent}") {
        for form in [typed, unicode.nfc(typed), unicode.nfd(typed)] {
          all.push(((letter, accent), form))
        }
      }
    }
  }

  all
}

test "two names are the same just when their letters and accents are" {
  keys = spellings().map(((meant, typed)) => (meant, name_key("Mi{typed}ż")))
  for (meant, key) in keys {
    for (other_meant, other_key) in keys { expect (key == other_key) == (meant == other_meant) }
  }

  expect name_key("miż") != name_key("miz") and name_key("ė") != name_key("e")
}
