// These tests run the real server on a simulated network, disk and clock.
import tasks
import unicode
import server/access_test { Customer }
import server/request_search
import server/scenarios { Reply, TestClient, anonymous, day, kill, start, wait }
import ./scenes {
  bid, buy, class_week, expect_fiber_adds_up, in_class, in_class_week_2, log_in, new_codes,
  new_trainee, open_mill, open_mill_with, refusal, sample, set_recipe, sign_up, try_blend,
  wait_until_time_left,
}

test "a player has one mill, with a name of its own, and it survives a crash" with scenarios {
  in_class(() => {
    (ann, bo) = (new_trainee("ann"), sign_up("bo"))
    kill()
    start([])
    expect ann.get("/mill").text_at("name") == "ann"
    expect bo.get("/mill").text_at("error") == "no_mill"
    expect open_mill(ann, "Second").text_at("error") == "has_mill"
    expect open_mill(bo, " ANN").text_at("error") == "name_taken"
    for name in ["", " ", "a\nb", "a".repeat(41)] { expect open_mill(bo, name).status() == 400 }
    expect open_mill(anonymous(), "Ghost").status() == 401
  })
}

test "a mill can't have a blank name, or pose as a rival, by a blank symbol" with scenarios {
  in_class(() => {
    expect open_mill(sign_up("ann"), "Alder").status() == 201
    bo = sign_up("bo")
    for blank in "\u{200b}\u{1d159}\u{16fe4}\u{13441}\u{13442}\u{fffc}".chars {
      for name in ["{blank}", "Alder{blank}", "Al{blank}der"] {
        expect open_mill(bo, name).status() == 400
      }
    }
  })
}

test "a mill's name may be in any script" with scenarios {
  name = each(
    "Müller & Söhne",
    "山田製紙",
    "می\u{200c}سازیم",
    "📦 Mill",
    " Spaced ",
    "é".repeat(40),
    "Mill 🌲",
    "𠮷田",
  )
  in_class(() => {
    expect open_mill(sign_up("ann"), name).text_at("name") == name
  })
}

test "a Turkish name can't be taken again in capitals, though accents count" with scenarios {
  in_class(() => {
    names: List<Text> = ["Aydın", "İpek", "Işık", "Isik", "Café", "Cafe"]
    for i, name in names {
      expect open_mill(sign_up("player{i}"), name).text_at("name") == name
    }

    bo = sign_up("bo")
    for name in ["AYDIN", "aydin", "ipek", "IPEK", "IŞIK"] {
      expect refusal(open_mill(bo, name)) == (409, "name_taken")
    }
  })
}

// All of Unicode's first plane that's blank or invisible, and one of the tags beyond it.
fn unseen_chars() -> List<Char> {
  var chars: List<Char> = ['\u{2800}', '\u{e0041}']
  for code in 0..0x10000 {
    char = Char.of(u32(code)) else continue
    if char.is_space() or unicode.is_default_ignorable(char) { chars.push(char) }
  }

  chars
}

test "no character that can't be seen makes a name, or tells one from a rival's" with scenarios {
  // Persian and Hindi words may have joiners in them, which don't always show.
  (head, tail) = each(("Mill", "race"), ("د", "ر"), ("काग", "ज"))
  in_class(() => {
    (ann, bo) = (sign_up("ann"), sign_up("bo"))
    expect open_mill(ann, "{head}{tail} 2").status() == 201
    code = new_codes(log_in("trainer"), 1)[0]
    for char in unseen_chars() {
      var names: List<Text> = ["{char}", "{char}{head}{tail} 2", "{head}{tail} 2{char}"]
      names.push(if char.is_space() { "{head}{tail}{char}2" } else { "{head}{char}{tail} 2" })
      for name in names {
        expect open_mill_with(bo, name, code).text_at("error") is "bad_request" | "name_taken"
      }
    }

    expect open_mill_with(bo, "{head}{tail} 3", code).status() == 201
  })
}

test "an old session needs the password to delete the account, which frees the mill's name"
    with scenarios {
  in_class(() => {
    ann = new_trainee("ann")
    wait(day)
    expect ann.delete("/me").status() == 403
    expect ann.call("DELETE", "/me", `{"password":"ann password"}`).status() == 204
    expect open_mill(sign_up("bo"), "ann").status() == 201
  })
}

test "rivals see the same orders, each with just the limits that it sets" with scenarios {
  in_class(() => {
    orders = new_trainee("ann").get("/orders")
    expect new_trainee("bo").get("/orders").body == orders.body
    expect orders.int_at("orders.size") == 6 and orders.text_at("orders.0.id") == "1-fluting"
    expect not orders.json_at("orders.0").contains("max_dirt")
    expect orders.int_at("orders.5.limits.max_dirt") == 25
  })
}

test "the next orders are shown a week ahead, and take no recipe until then" with scenarios {
  in_class(() => {
    ann = new_trainee("ann")
    shown_in_week_1 = ann.get("/orders").json_at("next_orders")
    sample_and_wait(ann, class_week + 1m)
    book = ann.get("/orders")
    expect book.json_at("orders") == shown_in_week_1
    expect book.int_at("next_orders.size") == 6 and book.text_at("next_orders.0.id") == "3-fluting"
    start([])
    expect ann.get("/orders").body == book.body

    expect buy(ann, "kraft", 8).status() == 201
    expect refusal(set_recipe(ann, "3-fluting", "kraft", 8)) == (404, "no_such_order")
    wait(class_week)
    expect ann.get("/orders").json_at("orders") == book.json_at("next_orders")
    expect set_recipe(ann, "3-fluting", "kraft", 8).status() == 200
  })
}

test "only the trainer sees the fiber account" with scenarios {
  in_class(() => {
    ann = new_trainee("ann")
    expect buy(ann, "kraft", 7).status() == 201
    expect log_in("trainer").get("/fiber").int_at("fresh_pulp") == 3150
    expect ann.get("/fiber").status() == 403 and anonymous().get("/fiber").status() == 401
  })
}

test "when rivals race for the last bales, only those who get them pay" with scenarios {
  in_class(() => {
    rivals = [new_trainee("ann"), new_trainee("bo"), new_trainee("cy")]
    replies = simulate(only: [], () => tasks.map_index(3, i => buy(rivals[i], "1-boxes-town", 20)))
    expect replies.count(reply => reply.status() == 201) == 2
    for i, rival in rivals {
      bales = if replies[i].status() == 201 { 20 } else { 0 }
      expect bales == 20 or replies[i].text_at("error") == "sold_out"
      expect rival.get("/mill").int_at("yard_room") == 80 - bales
      expect rival.get("/mill").int_at("spent_this_week.bales") == 80 * bales
    }

    expect rivals[0].get("/market").int_at("lots.0.bales_left") == 8
    expect_fiber_adds_up()
  })
}

fn buy_once(player: TestClient, i: Int) -> Reply {
  buy(player.with_header("idempotency-key", "key-{i}"), "1-news-town", 2)
}

test "whatever fails, an acknowledged purchase is kept and a retry isn't charged twice"
    with scenarios {
  in_class(() => {
    ann = new_trainee("ann")
    replies = simulate(() => tasks.map_index(2, i => buy_once(ann, i)))
    acknowledged = replies.count(reply => reply.end is :status(201))
    expect ann.get("/mill").int_at("yard_room") <= 80 - 2 * acknowledged

    for i in 0..2 { expect buy_once(ann, i).status() == 201 }
    expect ann.get("/mill").int_at("yard.0.bales") == 4
    expect ann.get("/mill").int_at("spent_this_week.bales") == 280
  })
}

test "the bales of a player who leaves go to waste" with scenarios {
  in_class(() => {
    (ann, bo) = (new_trainee("ann"), sign_up("bo"))
    for bales in [-1, 0, 81] { expect buy(ann, "kraft", bales).status() == 400 }
    expect buy(bo, "kraft", 2).text_at("error") == "no_mill"
    expect buy(ann, "kraft", 2).status() == 201
    expect ann.delete("/me").status() == 204
    expect log_in("trainer").get("/fiber").int_at("waste") == 900
    expect_fiber_adds_up()
  })
}

test "a recipe comes with a forecast, and holds its bales until it's canceled" with scenarios {
  in_class(() => {
    ann = new_trainee("ann")
    expect buy(ann, "kraft", 20).status() == 201
    expect set_recipe(ann, "1-newsprint", "kraft", 17).status() == 400

    recipe = set_recipe(ann, "1-newsprint", "kraft", 10)
    expect recipe.json_at("forecast")
      == `{"kg":4320,"strength":100,"brightness":30,"dirt":0,"fiber_mm":3.00}`
    expect recipe.json_at("likely_faults") == `["too_dark"]`
    expect ann.get("/mill").json_at("recipes.0") == recipe.body
    expect set_recipe(ann, "1-fluting", "kraft", 11).text_at("error") == "not_in_yard"

    expect ann.delete("/recipes/1-newsprint").status() == 204
    expect ann.get("/mill").int_at("yard.0.spare") == 20
  })
}

test "rivals each have their own recipe for the same order" with scenarios {
  in_class(() => {
    (ann, bo) = (new_trainee("ann"), new_trainee("bo"))
    _ = plan_linerboard(ann)
    before = ann.get("/mill").body
    expect set_recipe(bo, "1-linerboard", "kraft", 1).text_at("error") == "not_in_yard"
    expect bo.delete("/recipes/1-linerboard").text_at("error") == "no_recipe"

    _ = plan_linerboard(bo)
    expect bo.delete("/recipes/1-linerboard").status() == 204
    expect ann.get("/mill").body == before
  })
}

// Plans a roll of pure kraft, which always passes, and returns the profit that it will make.
fn plan_linerboard(player: TestClient) -> Int {
  expect buy(player, "kraft", 10).status() == 201
  set_recipe(player, "1-linerboard", "kraft", 10).int_at("order.price") - 3200 - 300
}

// A week closes only if someone has played in it.
fn sample_and_wait(player: TestClient, pause: Duration) {
  expect sample(player, "1-office-town").status() == 201
  wait(pause)
}

test "what a mill sells comes back weeks later, shorter, for its rivals to buy" with scenarios {
  in_class(() => {
    (ann, bo) = (new_trainee("ann"), new_trainee("bo"))
    profit = plan_linerboard(ann)
    wait(class_week - 1m)
    expect ann.get("/mill").int_at("profit") == 0

    wait(2m)
    expect ann.get("/mill").int_at("profit") == profit and ann.get("/mill").int_at("yard.size") == 0
    expect set_recipe(ann, "1-linerboard", "kraft", 1).text_at("error") == "no_such_order"

    for _ in 0..2 { sample_and_wait(bo, class_week) }
    expect bid(bo, "4-boxes-sorters", 1, 200).status() == 200
    wait(class_week)
    expect bo.get("/mill").text_at("yard.0.fiber_mm") == "2.40"
    expect_fiber_adds_up()
  })
}

test "a player comes back to a report of profit and rejected rolls" with scenarios {
  in_class(() => {
    (ann, bo) = (new_trainee("ann"), new_trainee("bo"))
    profit = plan_linerboard(ann)
    expect buy(ann, "kraft", 1).status() == 201
    expect set_recipe(ann, "1-copy_paper", "kraft", 1).status() == 200
    wait(class_week + 1m)
    sample_and_wait(bo, class_week)

    newest = ann.get("/reports?limit=1")
    expect newest.int_at("reports.0.week") == 2
    first = ann.get("/reports?from={newest.text_at("next")}")
    expect first.int_at("reports.size") == 1
    expect first.int_at("reports.0.profit") == profit - 320 - 300
    expect first.json_at("reports.0.costs") == `{"bales":3520,"samples":0,"machine":600,"rent":0}`
    expect first.json_at("reports.0.rolls.0").ends_with(
      `"blend":[{"lot":"kraft","bales":10}],"water_kg":500,"dirt_kg":0,"sludge_kg":180,`
        + `"roll":{"kg":4320,"strength":100,"brightness":30,"dirt":0,"fiber_mm":3.00},`
        + `"faults":[],"paid":`
        + "{profit + 3500}}"
    )
    expect first.json_at("reports.0.rolls.0.faults") == "[]"
    expect first.json_at("reports.0.rolls.1.faults") == `["too_light","too_dark"]`
    expect first.int_at("reports.0.rolls.1.paid") == 0
    expect bo.get("/reports").int_at("reports.1.rolls.size") == 0
  })
}

test "everyone sees the standings, and how much fresh pulp went into each week" with scenarios {
  in_class(() => {
    (ann, bo) = (new_trainee("ann"), new_trainee("bo"))
    expect buy(ann, "1-news-town", 2).status() == 201
    expect set_recipe(ann, "1-fluting", "1-news-town", 2).status() == 200
    expect buy(bo, "kraft", 1).status() == 201
    expect set_recipe(bo, "1-fluting", "kraft", 1).status() == 200
    expect bo.get("/region").json_at("standings.0")
      == `{"mill":"ann","profit":0,"bales_used":{"fresh_pulp":0,"wastepaper":0}}`

    _ = plan_linerboard(bo)
    wait(class_week + 1m)
    expect bo.get("/region").json_at("standings.0")
      == `{"mill":"ann","profit":-440,"bales_used":{"fresh_pulp":0,"wastepaper":2}}`
    history = ann.get("/history")
    expect history.int_at("weeks.0.rolls") == 3 and history.int_at("weeks.0.rejected") == 2
    expect history.json_at("weeks.0.bales_used") == `{"fresh_pulp":11,"wastepaper":2}`
    expect history.int_at("weeks.0.supply.bales") > 78
  })
}

test "whatever fails as a week closes, it closes once for every mill" with scenarios {
  in_class(() => {
    rivals = [new_trainee("ann"), new_trainee("bo")]
    profits = rivals.map(rival => plan_linerboard(rival))
    wait(class_week - 1m)
    simulate(() => wait(2m))

    wait(10m)
    expect rivals[0].get("/region").int_at("week") == 2
    expect rivals.map(rival => rival.get("/mill").int_at("profit")) == profits
    expect_fiber_adds_up()
  })
}

test "recipes that race with each other and with the close make just the rolls that were accepted"
    with scenarios {
  in_class(() => {
    ann = new_trainee("ann")
    expect buy(ann, "kraft", 10).status() == 201
    wait_until_time_left(ann, each(1s, 2ms, 0s))

    // Either recipe needs all of the bales.
    orders = ["1-fluting", "1-linerboard"]
    replies =
      simulate(only: [], () => tasks.map_index(2, i => set_recipe(ann, orders[i], "kraft", 10)))
    wait(1m)

    report = ann.get("/reports")
    rolls = replies.count(reply => reply.status() == 200)
    expect rolls <= 1 and report.int_at("reports.0.rolls.size") == rolls
    expect ann.get("/mill").int_at("yard_room") == 70 + 10 * rolls
    for reply in replies {
      if reply.status() == 200 {
        expect report.json_at("reports.0.rolls.0.order") == reply.json_at("order")
        expect report.int_at("reports.0.sales") == reply.int_at("order.price")
      } else {
        expect reply.text_at("error") == "no_such_order"
          or (reply.text_at("error") == "not_in_yard" and rolls == 1)
      }
    }
  })
}

test "the clock waits for the first mill, and an outage costs no weeks" with scenarios {
  in_class(() => {
    ann = sign_up("ann")
    wait(class_week * 3)
    expect open_mill(ann, "ann").int_at("week") == 1
    expect buy(ann, "kraft", 1).status() == 201

    kill()
    wait(class_week * 5)
    start([])
    wait(1m)
    sample_and_wait(ann, class_week - 2m)
    expect ann.get("/region").int_at("week") == 2
    wait(2m)
    expect ann.get("/region").int_at("week") == 3
  })
}

// The next two tests find each route by themselves. If one of them can't make a request work, send
// that route one here.
fn set_up_customer(name: Str) -> Customer {
  (owner, spare) = (new_trainee(name), log_in(name))
  expect buy(owner, "1-boxes-town", 2).status() == 201
  expect sample(owner, "1-boxes-town").status() == 201
  expect set_recipe(owner, "2-fluting", "1-boxes-town", 1).status() == 200
  expect bid(owner, "2-boxes-town", 2, 200).status() == 200
  expect try_blend(owner, "3-fluting", [("1-boxes-town", 3)]).status() == 200
  Customer {
    people: [owner],
    staff: [log_in("trainer")],
    staff_only: ["/fiber", "/invitations"],
    leavers: [(spare, spare.new_request("POST", "/logout", ""))],
  }
}

test "each route keeps rivals apart" with scenarios {
  set_time_limit(5m)
  access_test.run(in_class_week_2, set_up_customer, [
    :shared("/market"),
    :shared("/orders"),
    :shared("/region"),
    :shared("/history"),
    // Every mill may fill each order, with a recipe of its own.
    :shared_input("PUT /recipes/:order", "order"),
    :shared_input("DELETE /recipes/:order", "order"),
    // And each may have its own bid on a lot.
    :shared_input("PUT /bids/:lot", "lot"),
    :shared_input("DELETE /bids/:lot", "lot"),
  ])
}

test "no sequence of requests breaks a rule" (seed: request_search.Seed) with scenarios {
  request_search.run(in_class_week_2, seed, set_up_customer)
}
