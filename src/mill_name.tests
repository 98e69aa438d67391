import server/scenarios { start }
import ./old_release { old_or_new_main }
import ./scenes { buy, in_class, log_in, new_codes, open_mill, open_mill_with, refusal, sign_up }

test "a mill can't have a blank name, or pose as a rival, by a blank symbol" with scenarios {
  in_class(() => {
    expect open_mill(sign_up("ann"), "Alder").status() == 201
    bo = sign_up("bo")
    for blank in "\u{200b}\u{1d159}\u{16fe4}\u{13441}\u{13442}\u{fffc}".chars {
      for name in ["{blank}", "Alder{blank}", "Al{blank}der"] {
        expect open_mill(bo, name).status() == 400
      }
    }
  })
}

test "a mill's name may be in any script" with scenarios {
  name = each(
    "Müller & Söhne",
    "山田製紙",
    "می\u{200c}سازیم",
    "📦 Mill",
    " Spaced ",
    "é".repeat(40),
    "Mill 🌲",
    "𠮷田",
  )
  in_class(() => {
    expect open_mill(sign_up("ann"), name).text_at("name") == name
  })
}

test "a Turkish name can't be taken again in capitals, though accents count" with scenarios {
  in_class(() => {
    names: List<Text> = ["Aydın", "İpek", "Işık", "Isik", "Café", "Cafe"]
    for i, name in names {
      expect open_mill(sign_up("player{i}"), name).text_at("name") == name
    }

    bo = sign_up("bo")
    for name in ["AYDIN", "aydin", "ipek", "IPEK", "IŞIK"] {
      expect refusal(open_mill(bo, name)) == (409, "name_taken")
    }
  })
}

// All of Unicode's first plane that's blank or invisible, and one of the tags beyond it.
fn unseen_chars() -> List<Char> {
  var chars: List<Char> = ['\u{2800}', '\u{e0041}']
  for code in 0..0x10000 {
    char = Char.of(u32(code)) else continue
    if char.is_space() or unicode.is_default_ignorable(char) { chars.push(char) }
  }

  chars
}

test "no character that can't be seen makes a name, or tells one from a rival's" with scenarios {
  // Persian and Hindi words may have joiners in them, which don't always show.
  (head, tail) = each(("Mill", "race"), ("د", "ر"), ("काग", "ज"))
  in_class(() => {
    (ann, bo) = (sign_up("ann"), sign_up("bo"))
    expect open_mill(ann, "{head}{tail} 2").status() == 201
    code = new_codes(log_in("trainer"), 1)[0]
    for char in unseen_chars() {
      var names: List<Text> = ["{char}", "{char}{head}{tail} 2", "{head}{tail} 2{char}"]
      names.push(if char.is_space() { "{head}{tail}{char}2" } else { "{head}{char}{tail} 2" })
      for name in names {
        expect open_mill_with(bo, name, code).text_at("error") is "bad_request" | "name_taken"
      }
    }

    expect open_mill_with(bo, "{head}{tail} 3", code).status() == 201
  })
}

// Unicode counts these as letters, marks or symbols, but they print as nothing.
const printed_blank = "\u{2800}\u{fffc}\u{13441}\u{13442}\u{16fe4}\u{1d159}"

// The test above sends the first plane's over HTTP, where a joiner is caught as a name that's
// taken.
test "in all of Unicode, what can't be seen is kept out of a name, and any other letter is let in" {
  for code in 0..0x110000 {
    char = Char.of(u32(code)) else continue
    if char.is_space() or unicode.is_default_ignorable(char) or printed_blank.contains("{char}") {
      expect NewName.of("{char}") is none
      expect char == ' ' or NewName.of("Al{char}der") is none
    } else if unicode.is_letter(char) or unicode.is_punctuation_or_symbol(char) {
      expect NewName.of("Al{char}der") is not none
    }
  }
}

test "no letter makes another name by changing its case" {
  for code in 0..0x20000 {
    char = Char.of(u32(code)) else continue
    if not unicode.is_upper(char) and not unicode.is_lower(char) { continue }
    key = taken_key("{char}")
    expect taken_key(unicode.upper("{char}")) == key and taken_key(unicode.lower("{char}")) == key
  }
}

// Each row is one letter, in all of its cases.
const letters: List<List<Text>> = [["i", "I", "ı", "İ"], ["e", "E"], ["s", "S"]]

// None, an acute, a cedilla, a dot below, and an acute with a dot above it.
const accents: List<Text> = ["", "\u{301}", "\u{327}", "\u{323}", "\u{301}\u{307}"]

// Each way to write one of those letters with an accent, after the letter and accent that it means.
fn spellings() -> List<((Int, Text), Text)> {
  var all = List<((Int, Text), Text)>()
  for letter, cases in letters {
    for accent in accents {
      for typed in cases.map(each => "{each}{accent}") {
        for form in [typed, unicode.nfc(typed), unicode.nfd(typed)] {
          all.push(((letter, accent), form))
        }
      }
    }
  }

  all
}

test "two names are the same just when their letters and accents are" {
  keys = spellings().map(((meant, typed)) => (meant, taken_key("Mi{typed}ż")))
  for (meant, key) in keys {
    for (other_meant, other_key) in keys { expect (key == other_key) == (meant == other_meant) }
  }

  expect taken_key("miż") != taken_key("miz") and taken_key("ė") != taken_key("e")
}

test "mills that are already open play on, whatever their names" with scenarios {
  scenarios.run(old_or_new_main, autostart: false, () => {
    saved = [("ann", "Aydın"), ("bo", "AYDIN"), ("cy", "\u{1d159}")]
    for (player, name) in saved { old_release.open_mill(player, name) }
    start([])
    for (player, name) in saved {
      expect buy(log_in(player), "kraft", 1).text_at("name") == name
    }
  })
}
