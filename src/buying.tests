import random
import tasks
import server/scenarios { Reply, TestClient }
import ./games { new_game }
import ./scenes {
  expect_fiber_adds_up, in_class, in_practice_week_2, new_trainee, refusal, wait_for_week,
}

test "bought wastepaper leaves the market, at its listed price" {
  var (region, mill) = new_game()
  buy(edit region, edit mill, "1-boxes-town", 10)
  expect region.market.offers[0].bales == 6 and mill.spent.bales == 800
  expect mill.yard.size == 10 and mill.yard.all(held => held.lot == region.market.offers[0].lot)
  expect buy(edit region, edit mill, "1-boxes-town", 7) fails :sold_out
  expect buy(edit region, edit mill, "2-boxes-town", 1) fails :no_such_lot
  expect mill.stock_kg() == region.kg_at_mills()
}

test "trucks limit wastepaper, and only the yard limits fresh pulp" {
  var (region, mill) = new_game()
  buy(edit region, edit mill, "1-boxes-town", 16)
  buy(edit region, edit mill, "1-news-town", 12)
  expect buy(edit region, edit mill, "1-office-town", 1) fails :trucks_full
  buy(edit region, edit mill, "kraft", 52)
  expect buy(edit region, edit mill, "bleached", 1) fails :yard_full
  expect region.pulp_kg == 52 * 450 and mill.stock_kg() == region.kg_at_mills()
}

test "a lot can be sampled five times, for a fee, on the market or in the yard" {
  var (region, mill) = new_game()
  var rng = random.new(2)
  _ = sample(region, edit mill, "1-boxes-town", edit rng)
  buy(edit region, edit mill, "1-boxes-town", 1)
  region.market.offers.clear()
  for _ in 0..4 { _ = sample(region, edit mill, "1-boxes-town", edit rng) }

  expect sample(region, edit mill, "1-boxes-town", edit rng) fails :fully_sampled
  expect sample(region, edit mill, "1-news-town", edit rng) fails :no_such_lot
  expect sample(region, edit mill, "kraft", edit rng) fails :fresh_pulp
  expect mill.spent.samples == 75
}

test "a lot that sells out is listed until the close, and can be sampled for the fee"
    with scenarios {
  in_practice_week_2((ann, bo, cy) => {
    lot = "1-news-town"
    expect scenes.buy(ann, lot, 28).status() == 201 and scenes.buy(bo, lot, 8).status() == 201
    expect scenes.listing(cy, lot).ends_with(`"bales_left":0}`)
    expect refusal(scenes.buy(cy, lot, 1)) == (409, "sold_out")
    expect scenes.sample(cy, lot).status() == 201

    wait_for_week(ann, 3)
    expect scenes.listing(cy, lot) == "" and cy.get("/reports").int_at("reports.0.profit") == -15
    expect refusal(scenes.sample(cy, lot)) == (404, "no_such_lot")
    expect scenes.sample(ann, lot).status() == 201
  })
}

test "when rivals race for the last bales, only those who get them pay" with scenarios {
  in_class(() => {
    rivals = [new_trainee("ann"), new_trainee("bo"), new_trainee("cy")]
    replies =
      simulate(only: [], () => tasks.map_index(3, i => scenes.buy(rivals[i], "1-boxes-town", 20)))
    expect replies.count(reply => reply.status() == 201) == 2
    for i, rival in rivals {
      bales = if replies[i].status() == 201 { 20 } else { 0 }
      expect bales == 20 or replies[i].text_at("error") == "sold_out"
      expect rival.get("/mill").int_at("yard_room") == 80 - bales
      expect rival.get("/mill").int_at("spent_this_week.bales") == 80 * bales
    }

    expect rivals[0].get("/market").int_at("lots.0.bales_left") == 8
    expect_fiber_adds_up()
  })
}

fn buy_once(player: TestClient, i: Int) -> Reply {
  scenes.buy(player.with_header("idempotency-key", "key-{i}"), "1-news-town", 2)
}

test "whatever fails, an acknowledged purchase is kept and a retry isn't charged twice"
    with scenarios {
  in_class(() => {
    ann = new_trainee("ann")
    replies = simulate(() => tasks.map_index(2, i => buy_once(ann, i)))
    acknowledged = replies.count(reply => reply.end is :status(201))
    expect ann.get("/mill").int_at("yard_room") <= 80 - 2 * acknowledged

    for i in 0..2 { expect buy_once(ann, i).status() == 201 }
    expect ann.get("/mill").int_at("yard.0.bales") == 4
    expect ann.get("/mill").int_at("spent_this_week.bales") == 280
  })
}
