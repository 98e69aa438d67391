// These tests run the real server on a simulated network, disk and clock.
import unicode
import server/access_test { Customer }
import server/request_search
import server/scenarios { anonymous, kill, start }
import ./scenes {
  bid, buy, in_class, in_class_week_2, in_practice, log_in, new_codes, new_trainee, open_mill,
  open_mill_with, refusal, sample, set_recipe, sign_up, try_blend,
}

test "a player has one mill, with a name of its own, and it survives a crash" with scenarios {
  in_class(() => {
    (ann, bo) = (new_trainee("ann"), sign_up("bo"))
    kill()
    start([])
    expect ann.get("/mill").text_at("name") == "ann"
    expect bo.get("/mill").text_at("error") == "no_mill"
    expect open_mill(ann, "Second").text_at("error") == "has_mill"
    expect open_mill(bo, " ANN").text_at("error") == "name_taken"
    for name in ["", " ", "a\nb", "a".repeat(41)] { expect open_mill(bo, name).status() == 400 }
    expect open_mill(anonymous(), "Ghost").status() == 401
  })
}

test "a mill can't have a blank name, or pose as a rival, by a blank symbol" with scenarios {
  in_class(() => {
    expect open_mill(sign_up("ann"), "Alder").status() == 201
    bo = sign_up("bo")
    for blank in "\u{200b}\u{1d159}\u{16fe4}\u{13441}\u{13442}\u{fffc}".chars {
      for name in ["{blank}", "Alder{blank}", "Al{blank}der"] {
        expect open_mill(bo, name).status() == 400
      }
    }
  })
}

test "a mill's name may be in any script" with scenarios {
  name = each(
    "Müller & Söhne",
    "山田製紙",
    "می\u{200c}سازیم",
    "📦 Mill",
    " Spaced ",
    "é".repeat(40),
    "Mill 🌲",
    "𠮷田",
  )
  in_class(() => {
    expect open_mill(sign_up("ann"), name).text_at("name") == name
  })
}

test "a Turkish name can't be taken again in capitals, though accents count" with scenarios {
  in_class(() => {
    names: List<Text> = ["Aydın", "İpek", "Işık", "Isik", "Café", "Cafe"]
    for i, name in names {
      expect open_mill(sign_up("player{i}"), name).text_at("name") == name
    }

    bo = sign_up("bo")
    for name in ["AYDIN", "aydin", "ipek", "IPEK", "IŞIK"] {
      expect refusal(open_mill(bo, name)) == (409, "name_taken")
    }
  })
}

// All of Unicode's first plane that's blank or invisible, and one of the tags beyond it.
fn unseen_chars() -> List<Char> {
  var chars: List<Char> = ['\u{2800}', '\u{e0041}']
  for code in 0..0x10000 {
    char = Char.of(u32(code)) else continue
    if char.is_space() or unicode.is_default_ignorable(char) { chars.push(char) }
  }

  chars
}

test "no character that can't be seen makes a name, or tells one from a rival's" with scenarios {
  // Persian and Hindi words may have joiners in them, which don't always show.
  (head, tail) = each(("Mill", "race"), ("د", "ر"), ("काग", "ज"))
  in_class(() => {
    (ann, bo) = (sign_up("ann"), sign_up("bo"))
    expect open_mill(ann, "{head}{tail} 2").status() == 201
    code = new_codes(log_in("trainer"), 1)[0]
    for char in unseen_chars() {
      var names: List<Text> = ["{char}", "{char}{head}{tail} 2", "{head}{tail} 2{char}"]
      names.push(if char.is_space() { "{head}{tail}{char}2" } else { "{head}{char}{tail} 2" })
      for name in names {
        expect open_mill_with(bo, name, code).text_at("error") is "bad_request" | "name_taken"
      }
    }

    expect open_mill_with(bo, "{head}{tail} 3", code).status() == 201
  })
}

test "the health check needs no token" with scenarios {
  in_practice(() => expect anonymous().get("/healthz").status() == 200)
}

// The next two tests find each route by themselves. If one of them can't make a request work, send
// that route one here.
fn set_up_customer(name: Str) -> Customer {
  (owner, spare) = (new_trainee(name), log_in(name))
  expect buy(owner, "1-boxes-town", 2).status() == 201
  expect sample(owner, "1-boxes-town").status() == 201
  expect set_recipe(owner, "2-fluting", "1-boxes-town", 1).status() == 200
  expect bid(owner, "2-boxes-town", 2, 200).status() == 200
  expect try_blend(owner, "3-fluting", [("1-boxes-town", 3)]).status() == 200
  Customer {
    people: [owner],
    staff: [log_in("trainer")],
    staff_only: ["/fiber", "/invitations"],
    leavers: [(spare, spare.new_request("POST", "/logout", ""))],
  }
}

test "each route keeps rivals apart" with scenarios {
  set_time_limit(5m)
  access_test.run(in_class_week_2, set_up_customer, [
    :shared("/market"),
    :shared("/orders"),
    :shared("/region"),
    :shared("/history"),
    // Every mill may fill each order, with a recipe of its own.
    :shared_input("PUT /recipes/:order", "order"),
    :shared_input("DELETE /recipes/:order", "order"),
    // And each may have its own bid on a lot.
    :shared_input("PUT /bids/:lot", "lot"),
    :shared_input("DELETE /bids/:lot", "lot"),
  ])
}

test "no sequence of requests breaks a rule" (seed: request_search.Seed) with scenarios {
  request_search.run(in_class_week_2, seed, set_up_customer)
}
