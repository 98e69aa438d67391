import random
import tasks
import server/scenarios { anonymous, set_disk_fault, wait }
import ./buying
import ./closing
import ./games { add_mill }
import ./recipe { Ingredient }
import ./replies
import ./scenes {
  bid, buy, closes_at, in_practice_week_2, listing, refusal, sample, set_recipe, sign_up, try_blend,
  wait_for_week, wait_until_time_left,
}
import ./state { State }
import ./views { DeliveryView }

test "a trial shows a roll for next week's order, with nothing in the yard" with scenarios {
  in_practice_week_2((ann, _, _) => {
    book = ann.get("/orders")
    price = book.int_at("next_orders.0.price")
    tried = try_blend(ann, "3-fluting", [("kraft", 10)])
    expect tried.status() == 200
    expect tried.body
      == "\{\"order\":{book.json_at("next_orders.0")},"
        + `"blend":[{"lot":"kraft","bales":10}],"water_kg":500,"dirt_kg":0,"sludge_kg":180,`
        + `"roll":{"kg":4320,"strength":100,"brightness":30,"dirt":0,"fiber_mm":3.00},"faults":[],`
        + "\"paid\":{price},\"to_buy\":3200,\"margin\":{price - 3500}}"
  })
}

test "a trial lists each lot once, and a roll with a fault loses money" with scenarios {
  in_practice_week_2((ann, _, _) => {
    tried = try_blend(ann, "2-copy_paper", [("bleached", 2), ("kraft", 5), ("bleached", 3)])
    expect tried.json_at("blend") == `[{"lot":"bleached","bales":5},{"lot":"kraft","bales":5}]`
    expect tried.json_at("roll")
      == `{"kg":4320,"strength":90,"brightness":61,"dirt":0,"fiber_mm":2.70}`
    expect tried.body.ends_with(`"faults":["too_dark"],"paid":0,"to_buy":3500,"margin":-3800}`)
  })
}

test "my bales count unless another order has them, and the report matches the trial"
    with scenarios {
  in_practice_week_2((ann, _, _) => {
    expect buy(ann, "kraft", 14).status() == 201
    expect set_recipe(ann, "2-fluting", "kraft", 10).status() == 200
    before = ann.get("/mill").body
    orders = ["2-fluting", "2-linerboard", "3-fluting"]
    trials = orders.map(order => try_blend(ann, order, [("kraft", 10)]))
    expect trials.map(tried => tried.int_at("to_buy")) == [0, 1920, 1920]
    expect ann.get("/mill").body == before

    wait_for_week(ann, 3)
    expect ann.get("/reports").json_at("reports.0.rolls.0")
      == trials[0].body.cut_text(`,"to_buy"`).0 + "}"
  })
}

test "a margin counts the yard's bales as free" with scenarios {
  in_practice_week_2((ann, _, _) => {
    blend = [("2-boxes-town", 3), ("1-boxes-town", 9)]
    before = try_blend(ann, "3-fluting", blend)
    expect before.int_at("to_buy") == 792
    expect buy(ann, "1-boxes-town", 9).status() == 201

    after = try_blend(ann, "3-fluting", blend)
    expect after.json_at("roll") == before.json_at("roll") and after.int_at("to_buy") == 144
    expect after.int_at("margin") == before.int_at("margin") + 648
  })
}

test "a trial for next week may use a lot that rots at this close" with scenarios {
  in_practice_week_2((ann, bo, _) => {
    for next in 3..=4 {
      expect sample(bo, "1-boxes-town").status() == 201
      wait_for_week(ann, next)
    }

    tried = try_blend(ann, "5-fluting", [("1-boxes-town", 12)])
    expect tried.status() == 200 and tried.int_at("to_buy") == 708
    expect buy(ann, "1-boxes-town", 5).status() == 201

    wait_for_week(ann, 5)
    expect try_blend(ann, "5-fluting", [("1-boxes-town", 5)]).int_at("to_buy") == 0
    expect refusal(try_blend(ann, "5-fluting", [("1-boxes-town", 12)])) == (409, "sold_out")
    expect refusal(buy(ann, "1-boxes-town", 7)) == (404, "no_such_lot")
  })
}

test "a tendered lot costs its reserve, whatever I've bid" with scenarios {
  in_practice_week_2((ann, _, _) => {
    blend = [("2-boxes-town", 9), ("1-boxes-town", 2), ("kraft", 1)]
    expect try_blend(ann, "3-fluting", blend).int_at("to_buy") == 896
    expect bid(ann, "2-boxes-town", 4, 60).status() == 200
    expect try_blend(ann, "3-fluting", blend).int_at("to_buy") == 896
    expect refusal(try_blend(ann, "3-fluting", [("2-boxes-town", 5), ("2-boxes-town", 5)]))
      == (409, "sold_out")
  })
}

test "a trial's refusals come in order" with scenarios {
  in_practice_week_2((ann, _, _) => {
    di = sign_up("di")
    expect try_blend(anonymous(), "2-fluting", [("kraft", 1)]).status() == 401
    for player in [ann, di] {
      expect try_blend(player, "2-fluting", [("kraft", 17)]).status() == 400
      expect try_blend(player, "2-fluting", [("kraft", 0)]).status() == 400
      expect try_blend(player, "2-fluting", []).status() == 400
      expect player.post("/trials", `{"blend":[{"lot":"kraft","bales":1}]}`).status() == 400
    }

    expect refusal(try_blend(di, "4-fluting", [("kraft", 1)])) == (404, "no_mill")
    expect refusal(try_blend(ann, "4-fluting", [("kraft", 1)])) == (404, "no_such_order")
    expect refusal(try_blend(ann, "1-fluting", [("3-boxes-town", 1)])) == (404, "no_such_order")
    expect refusal(try_blend(ann, "2-fluting", [("2-boxes-town", 10), ("3-boxes-town", 1)]))
      == (404, "no_such_lot")
  })
}

test "a tendered lot's bales come too late for this week's orders, whatever I've bid"
    with scenarios {
  in_practice_week_2((ann, _, _) => {
    blend = [("2-boxes-town", 6), ("kraft", 5)]
    too_late = try_blend(ann, "2-fluting", blend)
    expect refusal(too_late) == (409, "on_tender")
    expect too_late.text_at("message").contains("would arrive too late for the order")
    expect buy(ann, "2-boxes-town", 6).text_at("message")
      == "That lot is on tender this week, so it takes bids."

    expect bid(ann, "2-boxes-town", 6, 48).status() == 200
    expect refusal(try_blend(ann, "2-fluting", blend)) == (409, "on_tender")
    expect try_blend(ann, "3-fluting", blend).int_at("to_buy") == 1888
    expect try_blend(ann, "2-fluting", [("1-boxes-town", 6), ("kraft", 5)]).int_at("to_buy") == 2032

    wait_for_week(ann, 3)
    expect try_blend(ann, "3-fluting", [("2-boxes-town", 9)]).int_at("to_buy") == 132
  })
}

test "on_tender comes between no_such_lot and sold_out, wherever the lots are in the blend"
    with scenarios {
  in_practice_week_2((ann, bo, _) => {
    expect buy(bo, "1-office-town", 28).status() == 201
    blend = [("1-office-town", 9), ("2-boxes-town", 1)]
    expect refusal(try_blend(ann, "2-fluting", blend)) == (409, "on_tender")
    expect refusal(try_blend(ann, "3-fluting", blend)) == (409, "sold_out")
    expect refusal(try_blend(ann, "2-fluting", [("2-boxes-town", 10)])) == (409, "on_tender")
    expect refusal(try_blend(ann, "2-fluting", [("2-boxes-town", 1), ("3-boxes-town", 1)]))
      == (404, "no_such_lot")
  })
}

test "a lot that has left the market can be tried, with just the bales that I have" with scenarios {
  in_practice_week_2((ann, bo, _) => {
    expect bid(ann, "2-boxes-town", 9, 48).status() == 200
    wait_for_week(ann, 3)
    expect listing(ann, "2-boxes-town") == ""
    expect try_blend(ann, "4-fluting", [("2-boxes-town", 9)]).int_at("to_buy") == 0
    expect refusal(try_blend(ann, "4-fluting", [("2-boxes-town", 10)])) == (409, "sold_out")
    expect refusal(try_blend(bo, "4-fluting", [("2-boxes-town", 1)])) == (404, "no_such_lot")
  })
}

test "a trial isn't play, and doesn't start the clock" with scenarios {
  in_practice_week_2((ann, _, _) => {
    expect closes_at(ann) is not none
    expect try_blend(ann, "3-fluting", [("kraft", 10)]).status() == 200
    wait(3s)
    stopped = ann.get("/region")
    expect stopped.int_at("week") == 2 and not stopped.contains("closes_at")
    expect try_blend(ann, "3-fluting", [("kraft", 10)]).status() == 200
    expect ann.get("/region").body == stopped.body
  })
}

test "a trial follows my own samples, and matches a recipe's forecast" with scenarios {
  in_practice_week_2((ann, bo, _) => {
    blend = [("1-news-town", 9)]
    unsampled = try_blend(ann, "2-newsprint", blend)
    expect unsampled.int_at("dirt_kg") == 9 * 21
    reading = sample(ann, "1-news-town")
    sampled = try_blend(ann, "2-newsprint", blend)
    expect sampled.int_at("dirt_kg") == 9 * reading.int_at("dirt_kg")
    expect 0 <= sampled.int_at("water_kg") - 9 * reading.int_at("water_kg") <= 9 * 5
    expect try_blend(bo, "2-newsprint", blend).body == unsampled.body

    expect buy(ann, "1-news-town", 9).status() == 201
    planned = set_recipe(ann, "2-newsprint", "1-news-town", 9)
    expect planned.json_at("forecast") == sampled.json_at("roll")
    expect planned.json_at("likely_faults") == sampled.json_at("faults")
  })
}

test "a trial needs no room in the trucks, yard or machine, or on the disk" with scenarios {
  in_practice_week_2((ann, _, _) => {
    expect buy(ann, "1-boxes-town", 28).status() == 201 and buy(ann, "kraft", 52).status() == 201
    for order in ["2-fluting", "2-linerboard", "2-envelopes"] {
      expect set_recipe(ann, order, "kraft", 16).status() == 200
    }

    set_disk_fault(:full, optional: true)  // A trial should never run into this.
    retrying = ann.with_header("idempotency-key", "key-1")
    expect try_blend(retrying, "2-newsprint", [("1-news-town", 16)]).int_at("to_buy") == 16 * 63
    expect try_blend(retrying, "2-newsprint", [("kraft", 16)]).int_at("to_buy") == 12 * 320
    set_disk_fault(:ok)
  })
}

test "trials that race with the close see one week or the other" with scenarios {
  in_practice_week_2((ann, bo, _) => {
    expect bid(ann, "2-boxes-town", 5, 48).status() == 200
    wait_until_time_left(ann, each(1s, 2ms, 0s))
    rivals = [ann, bo]
    trials = simulate(only: [], () => {
      tasks.map_index(2, i => try_blend(rivals[i], "3-fluting", [("2-boxes-town", 6)]))
    })

    // The close gives Ann five bales, and leaves four at 44.
    expect trials[0].int_at("to_buy") is 288 | 44
    expect trials[1].end is :status(409) or trials[1].int_at("to_buy") == 288
  })
}

type Pick = Int where 0 <= it <= 40
type Few = Int where 1 <= it <= 5
type Step = buy(Pick, Few) | sample(Pick) | plan(Pick, Pick, Few) | close

// Few enough that a game often names one twice. Some of them come and go as the weeks pass.
const lot_ids: List<Text> = [
  "kraft", "bleached", "1-boxes-town", "1-news-town", "2-boxes-sorters", "2-news-curbside",
]

fn pick_lot(pick: Pick) -> Str { lot_ids[pick % lot_ids.size] }

// Plays the steps for Ann, who has the region's one mill. Many of them are refused.
fn play(seed: u32, steps: [Step]) -> State {
  var state = State {}, rng = random.new(seed)
  add_mill(edit state, "ann", edit rng)
  for step in steps {
    var own = state.mills.get("ann") else panic("she has a mill")
    {
      match step {
        :buy(lot, bales) => buying.buy(edit state.region, edit own, pick_lot(lot), 2 * bales)
        :sample(lot) => _ = buying.sample(state.region, edit own, pick_lot(lot), edit rng)
        :plan(order, lot, bales) => {
          blend = [Ingredient { lot: pick_lot(lot), bales }]
          _ = recipe.set(state.region, edit own, state.region.orders[order % 3].id, blend)
        }
        :close => {}
      }
    } catch _ {}

    state.mills.put("ann", own)
    if step is :close { closing.close_week(edit state, edit rng) }
  }

  state
}

// README.md's rule for `to_buy`, followed a bale at a time.
fn shop_for(state: State, order_id: Str, blend: [Ingredient]) -> Int {
  var yard = copy (state.mills.get("ann") else panic("she has a mill")).yard
  var offers = copy state.region.market.offers
  known: List<Text> = ["kraft", "bleached"]
  known_ids = known + offers.map(it => it.lot.label.id) + yard.map(it => it.lot.label.id)
  if not blend.all(part => known_ids.has(part.lot)) { fail Refusal.no_such_lot }

  yard.retain(held => (held.order else order_id) == order_id)
  var missing = List<Text>(), cost = 0
  for lot in blend.flat_map(part => List.filled(part.bales, part.lot)) {
    match yard.find_where(held => held.lot.label.id == lot) {
      some(at) => _ = yard.remove(at)
      none => missing.push(lot)
    }
  }

  // An order's id and a lot's both begin with their week.
  this_week = "{state.region.week}-"
  if this_week != "1-"
      and order_id.starts_with(this_week)
      and missing.any(lot => lot.starts_with(this_week)) {
    fail Refusal.too_late
  }

  for lot in missing {
    cost += match lot {
      "kraft" => 320
      "bleached" => 380
      else => {
        at = offers.find_where(it => it.lot.label.id == lot and it.bales > 0)
          else fail Refusal.sold_out
        offers[at].bales -= 1
        offers[at].price
      }
    }
  }

  cost
}

test "in any game, a trial's cost, blend and refusals are those of a plain model" (
  seed: u32,
  steps: [Step; 12],
  parts: [(Pick, Few); 3],
) {
  state = play(seed, steps)
  blend = parts[..].map(((lot, bales)) => Ingredient { lot: pick_lot(lot), bales })
  for order in state.region.orders + state.region.next_orders {
    cost = shop_for(state, order.id, blend) catch expected {
      _ = replies.try_blend(state, "ann", order.id, blend) catch refused {
        expect refused == expected
        continue
      }

      panic("the trial should have been refused")
    }

    tried = replies.try_blend(state, "ann", order.id, blend)
    expect tried.to_buy == cost and tried.margin == tried.delivery.value.paid - cost - 300

    var merged = Map<Text, Int>()
    for part in blend { merged.get_or_insert(part.lot, 0) += part.bales }
    expect tried.delivery.value.blend == merged.map((lot, bales) => Ingredient { lot, bales })
  }
}

test "a tendered lot's bales count for this week if I have them, as on data from before tenders" {
  var state = play(1, [:close])
  at = state.region.market.find("2-boxes-town") else panic("that lot has come back")
  _ = state.mills.update("ann", own => own.receive(state.region.market.offers[at].lot, 2, 48))
  two = Ingredient { lot: "2-boxes-town", bales: 2 }
  expect replies.try_blend(state, "ann", "2-fluting", [two]).to_buy == 0
  expect replies.try_blend(state, "ann", "2-fluting", [two, two]) fails :too_late
}

// A trial doesn't check for room, so the purchases and the recipe may still be refused for that.
test "in any game, if a trial passes a blend for this week, its bales can be had in time" (
  seed: u32,
  steps: [Step; 12],
  order: Pick,
  parts: [(Pick, Few); 2],
) {
  var state = play(seed, steps)
  order_id = state.region.orders[order % 3].id
  blend = parts[..].map(((lot, bales)) => Ingredient { lot: pick_lot(lot), bales })
  tried = replies.try_blend(state, "ann", order_id, blend) catch _ { return }

  var own = state.mills.get("ann") else panic("she has a mill")
  spent_before = own.spent.bales
  {
    for part in tried.delivery.value.blend {
      while part.bales > own.yard.count(
        it => it.lot.label.id == part.lot and (it.order else order_id) == order_id
      ) {
        buying.buy(edit state.region, edit own, part.lot, 1)
      }
    }

    _ = recipe.set(state.region, edit own, order_id, blend)
  } catch refused {
    expect refused is :trucks_full | :yard_full | :machine_full
    return
  }

  expect own.spent.bales - spent_before == tried.to_buy
}

test "if my estimates are right, the close makes the trial's roll, and I earn its margin" (
  seed: u32,
  order: Pick,
  parts: [(Pick, Few); 3],
) {
  var state = play(seed, [:sample(2), :sample(2), :close])
  var own = state.mills.get("ann") else panic("she has a mill")
  for edit offer in state.region.market.offers {
    offer.lot = lot.Lot(offer.lot.label, own.notebook.estimate(offer.lot.label))
  }

  order_id = state.region.orders[order % 6].id

  // The first three lots are sold outright, and have enough bales for any of these blends.
  blend = parts[..].map(((lot, bales)) => Ingredient { lot: pick_lot(lot % 3), bales })
  tried = replies.try_blend(state, "ann", order_id, blend)
  for part in blend {
    buying.buy(edit state.region, edit own, part.lot, part.bales)
  }

  _ = recipe.set(state.region, edit own, order_id, blend)
  report = production.run_week(edit state.region, edit own, [])
  expect DeliveryView(report.deliveries[0]) == tried.delivery.value
  expect report.profit() == tried.margin
}
