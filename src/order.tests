import server/scenarios { start, wait }
import ./fiber { Fiber }
import ./lot
import ./roll { make }
import ./scenes { buy, class_week, in_class, new_trainee, refusal, sample_and_wait, set_recipe }

const made = Roll {
  fiber: Fiber { by_length: [0, 3000, 0, 0, 0, 0] },
  strength: 60,
  brightness: 70,
  dirt: 20,
  sludge_kg: 0,
}

const exact = Limits { min_kg: 3000, min_strength: 60, min_brightness: 70, max_dirt: 20 }

test "a roll may tie with a limit, and fails by missing any one" {
  expect exact.faults(made).is_empty()
  expect Limits { ..exact, min_kg: 3001 }.faults(made) == [:too_light]
  expect Limits { ..exact, min_strength: 61 }.faults(made) == [:too_weak]
  expect Limits { ..exact, min_brightness: 71 }.faults(made) == [:too_dark]
  expect Limits { ..exact, max_dirt: 19, min_kg: 3001 }.faults(made) == [:too_light, :too_dirty]
  expect Limits { ..exact, min_brightness: none, max_dirt: none }.faults(Roll {
    ..made,
    brightness: 0,
    dirt: 500,
  }).is_empty()
}

test "fresh pulp can fill every order, however worn the wastepaper is" (seed: u32) {
  var rng = random.new(seed)
  for order in draw_week(1, edit rng) {
    pulp = if order.limits.min_brightness is none { lot.kraft } else { lot.bleached }
    expect order.limits.faults(make(List.filled(10, pulp.bale))).is_empty()
  }
}

test "rivals see the same orders, each with just the limits that it sets" with scenarios {
  in_class(() => {
    orders = new_trainee("ann").get("/orders")
    expect new_trainee("bo").get("/orders").body == orders.body
    expect orders.int_at("orders.size") == 6 and orders.text_at("orders.0.id") == "1-fluting"
    expect not orders.json_at("orders.0").contains("max_dirt")
    expect orders.int_at("orders.5.limits.max_dirt") == 25
  })
}

test "the next orders are shown a week ahead, and take no recipe until then" with scenarios {
  in_class(() => {
    ann = new_trainee("ann")
    shown_in_week_1 = ann.get("/orders").json_at("next_orders")
    sample_and_wait(ann, class_week + 1m)
    book = ann.get("/orders")
    expect book.json_at("orders") == shown_in_week_1
    expect book.int_at("next_orders.size") == 6 and book.text_at("next_orders.0.id") == "3-fluting"
    start([])
    expect ann.get("/orders").body == book.body

    expect buy(ann, "kraft", 8).status() == 201
    expect refusal(set_recipe(ann, "3-fluting", "kraft", 8)) == (404, "no_such_order")
    wait(class_week)
    expect ann.get("/orders").json_at("orders") == book.json_at("next_orders")
    expect set_recipe(ann, "3-fluting", "kraft", 8).status() == 200
  })
}
