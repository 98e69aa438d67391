import server/scenarios { start }
import ./old_release { old_or_new_main }
import ./scenes { log_in }

// Unicode counts these as letters, marks or symbols, but they print as nothing.
const printed_blank = "\u{2800}\u{fffc}\u{13441}\u{13442}\u{16fe4}\u{1d159}"

// main.tests sends the first plane's over HTTP, where a joiner is caught as a name that's taken.
test "in all of Unicode, what can't be seen is kept out of a name, and any other letter is let in" {
  for code in 0..0x110000 {
    char = Char.of(u32(code)) else continue
    if char.is_space() or unicode.is_default_ignorable(char) or printed_blank.contains("{char}") {
      expect NewName.of("{char}") is none
      expect char == ' ' or NewName.of("Al{char}der") is none
    } else if unicode.is_letter(char) or unicode.is_punctuation_or_symbol(char) {
      expect NewName.of("Al{char}der") is not none
    }
  }
}

test "mills that are already open play on, whatever their names" with scenarios {
  scenarios.run(old_or_new_main, autostart: false, () => {
    saved = [("ann", "Aydın"), ("bo", "AYDIN"), ("cy", "\u{1d159}")]
    for (player, name) in saved { old_release.open_mill(player, name) }
    start([])
    for (player, name) in saved {
      expect scenes.buy(log_in(player), "kraft", 1).text_at("name") == name
    }
  })
}
