import server/scenarios { start }
import ./old_release { old_or_new_main }
import ./scenes { in_practice_week_2, log_in, refusal, sign_up }

// Unicode counts these as letters, marks or symbols, but they print as nothing.
const printed_blank = "\u{2800}\u{fffc}\u{13441}\u{13442}\u{16fe4}\u{1d159}"

// main.tests sends the first plane's over HTTP, where a joiner is caught as a name that's taken.
test "in all of Unicode, what can't be seen is kept out of a name, and any other letter is let in" {
  for code in 0..0x110000 {
    char = Char.of(u32(code)) else continue
    if char.is_space() or unicode.is_default_ignorable(char) or printed_blank.contains("{char}") {
      expect NewName.of("{char}") is none
      expect char == ' ' or NewName.of("Al{char}der") is none
    } else if unicode.is_letter(char) or unicode.is_punctuation_or_symbol(char) {
      expect NewName.of("Al{char}der") is not none
    }
  }
}

test "mills that are already open play on, whatever their names" with scenarios {
  scenarios.run(old_or_new_main, autostart: false, () => {
    saved = [("ann", "Aydın"), ("bo", "AYDIN"), ("cy", "\u{1d159}")]
    for (player, name) in saved { old_release.open_mill(player, name) }
    start([])
    for (player, name) in saved {
      expect scenes.buy(log_in(player), "kraft", 1).text_at("name") == name
    }
  })
}

test "a player with no mill can look, but makes no move until they open one" with scenarios {
  in_practice_week_2((ann, _, _) => {
    di = sign_up("di")
    for refused in [
      scenes.sample(di, "1-boxes-town"),
      scenes.set_recipe(di, "2-fluting", "kraft", 1),
      di.delete("/recipes/2-fluting"),
      di.delete("/bids/2-boxes-town"),
    ] {
      expect refusal(refused) == (404, "no_mill")
    }

    expect di.get("/reports").json_at("reports") == "[]"
    expect di.get("/market").body == ann.get("/market").body
    expect di.post("/mill", `{"name":"Dale","invitation":7}`).status() == 400
    expect di.post("/mill", `{"name":"Dale","invitation":null}`).status() == 201
  })
}
