// The proofs don't follow a secret through a change. So these tests play twice, with different
// secrets, and expect rivals to see no difference.
import json
import random { Rng }
import server/scenarios { anonymous, wait }
import server/two_worlds
import ./bidding
import ./buying
import ./closing
import ./games { add_mill }
import ./mill { Bid }
import ./recipe { Ingredient }
import ./scenes {
  bales_won, bid, buy, class_week, closes_at, expect_fiber_adds_up, in_class, in_class_week_2,
  new_trainee, sample, set_recipe, try_blend,
}

test "the market shows a lot's label, and not its water or dirt" with scenarios {
  in_class(() => {
    ann = new_trainee("ann")
    market = ann.get("/market")
    expect market.json_at("lots.0")
      == `{"lot":"1-boxes-town","grade":"boxes","dealer":"town","fiber_mm":1.95,"fines_percent":3,`
        + `"strength":67,"brightness":28,"estimate":{"water_kg":77,"dirt_kg":21,"samples":0},`
        + `"price":80,"on_tender":false,"bales_left":16}`
    expect market.int_at("lots.size") == 5 and market.text_at("lots.3.lot") == "kraft"
    expect_fiber_adds_up()
  })
}

test "a sample changes its buyer's estimate, and rivals can't tell that it was taken"
    with scenarios {
  two_worlds.run(in_class_week_2, worlds => {
    (ann, bo) = (new_trainee("ann"), new_trainee("bo"))
    _ = worlds.secretly(owner: ann, outsiders: [bo, anonymous()], () => {
      reading = sample(ann, "1-news-town")
      expect ann.get("/market").int_at("lots.1.estimate.dirt_kg") == reading.int_at("dirt_kg")
      expect ann.get("/mill").int_at("spent_this_week.samples") == 15
      reading
    })

    expect buy(bo, "1-news-town", 9).status() == 201
    expect set_recipe(bo, "2-newsprint", "1-news-town", 9).status() == 200
    expect try_blend(bo, "2-newsprint", [("1-news-town", 9)]).status() == 200
    expect bid(bo, "2-boxes-town", 1, 200).status() == 200
  })
}

test "rivals can't tell that a mill has bought pulp, or set a recipe" with scenarios {
  two_worlds.run(in_class_week_2, worlds => {
    (ann, bo) = (new_trainee("ann"), new_trainee("bo"))
    expect buy(ann, "1-boxes-town", 9).status() == 201
    _ = worlds.secretly(owner: ann, outsiders: [bo, anonymous()], () => {
      expect buy(ann, "kraft", 7).status() == 201
      set_recipe(ann, "2-fluting", "1-boxes-town", 9)
    })

    expect bid(bo, "2-boxes-town", 1, 200).status() == 200
  })
}

test "rivals see wastepaper leave the market, but not who bought it" with scenarios {
  two_worlds.run(in_class_week_2, worlds => {
    (ann, bo, cy) = (new_trainee("ann"), new_trainee("bo"), new_trainee("cy"))
    _ = worlds.secretly_either(
      owner: ann,
      outsiders: [bo],
      () => buy(ann, "1-news-town", 7),
      () => buy(cy, "1-news-town", 7),
    )

    expect set_recipe(bo, "2-newsprint", "1-news-town", 7).text_at("error") == "not_in_yard"
    expect bid(bo, "2-boxes-town", 1, 200).status() == 200
  })
}

// The standings show what Ann spent and how many bales she used, so those are the same in both
// worlds. The two lots hold different amounts of fiber.
test "a closed week doesn't tell rivals which bales a mill used, or which it kept" with scenarios {
  two_worlds.run(in_class_week_2, worlds => {
    (ann, bo) = (new_trainee("ann"), new_trainee("bo"))
    for lot in ["1-boxes-town", "1-news-town"] { expect buy(ann, lot, 2).status() == 201 }
    _ = worlds.secretly_either(
      owner: ann,
      outsiders: [bo],
      () => set_recipe(ann, "2-fluting", "1-boxes-town", 2),
      () => set_recipe(ann, "2-magazine", "1-news-town", 2),
    )

    wait(class_week + 1m)
    expect set_recipe(bo, "3-fluting", "1-boxes-town", 2).text_at("error") == "not_in_yard"
    expect bid(bo, "3-boxes-town", 1, 200).status() == 200
  })
}

test "a player who leaves gives away nothing about the bales in their yard" with scenarios {
  two_worlds.run(in_class_week_2, worlds => {
    (ann, bo, cy) = (new_trainee("ann"), new_trainee("bo"), new_trainee("cy"))

    // Either Ann or Cy has the bale, and only Cy's goes to waste.
    _ = worlds.secretly_either(
      owner: ann,
      outsiders: [bo],
      () => buy(ann, "1-boxes-town", 1),
      () => buy(cy, "1-boxes-town", 1),
    )

    expect cy.delete("/me").status() == 204
    expect set_recipe(bo, "2-fluting", "1-boxes-town", 1).text_at("error") == "not_in_yard"
    expect bid(bo, "2-boxes-town", 1, 200).status() == 200
  })
}

test "rivals can't tell that a mill has bid, even by bidding on the same lot" with scenarios {
  two_worlds.run(in_class_week_2, worlds => {
    (ann, bo) = (new_trainee("ann"), new_trainee("bo"))
    _ = worlds.secretly(owner: ann, outsiders: [bo, anonymous()], () => {
      made = bid(ann, "2-boxes-town", 6, 900)
      expect made.status() == 200
      made
    })

    expect bo.delete("/bids/2-boxes-town").text_at("error") == "no_bid"
    expect bid(bo, "2-boxes-town", 6, 100).status() == 200
    expect try_blend(bo, "3-fluting", [("2-boxes-town", 16)]).status() == 200
  })
}

test "a closed week doesn't tell rivals what a bid that won nothing offered" with scenarios {
  two_worlds.run(in_class_week_2, worlds => {
    (ann, bo) = (new_trainee("ann"), new_trainee("bo"))
    expect bid(bo, "2-boxes-sorters", 2, 900).status() == 200
    _ = worlds.secretly(owner: ann, outsiders: [bo], () => {
      made = bid(ann, "2-boxes-sorters", 1, 899)
      expect made.status() == 200
      made
    })

    wait(class_week + 1m)
    expect bales_won(bo) == 2
    expect bid(bo, "3-boxes-town", 1, 200).status() == 200
    expect set_recipe(bo, "3-fluting", "2-boxes-sorters", 2).status() == 200
  })
}

test "rivals see the clock start, but not who started it" with scenarios {
  two_worlds.run(in_class_week_2, worlds => {
    (ann, bo, cy) = (new_trainee("ann"), new_trainee("bo"), new_trainee("cy"))
    wait(class_week + 1m)
    expect closes_at(bo) is none
    _ = worlds.secretly_either(
      owner: ann,
      outsiders: [bo],
      () => buy(ann, "kraft", 1),
      () => sample(cy, "1-news-town"),
    )
    expect closes_at(bo) is not none
    expect set_recipe(bo, "2-fluting", "kraft", 1).text_at("error") == "not_in_yard"
    expect bid(bo, "2-boxes-town", 1, 200).status() == 200
  })
}

type Player = ann | bo | cy
type Pick = Int where 0 <= it <= 40
type Few = Int where 1 <= it <= 16

// Nobody samples wastepaper or makes a roll from it, since that's meant to tell.
type Move =
  | buy(Player, Pick, Few)
  | bid(Player, Pick, Few)
  | make_from_pulp(Player, Pick, Few)
  | reopen(Player)
  | close

// Returns the code of the refusal, if there is one.
fn play(edit state: State, move: Move, edit rng: Rng) -> Text? {
  match move {
    :buy(player, pick, bales) => {
      lots = replies.market(state, player.name).lots
      _ = state.mills.update(player.name, mill => {
        buying.buy(edit state.region, edit mill, lots[pick % lots.size].label.value.lot, bales)
      }) catch e {
        return "{e}"
      }
    }
    :bid(player, pick, bales) => {
      lots = replies.market(state, player.name).lots
      offered = Bid { lot: lots[pick % lots.size].label.value.lot, bales, price: 300 }
      _ = state.mills.update(
        player.name,
        mill => bidding.set(state.region, edit mill, offered),
      ) catch e {
        return "{e}"
      }
    }
    :make_from_pulp(player, pick, bales) => {
      order_id = state.region.orders[pick % 6].id
      _ = state.mills.update(player.name, mill => {
        buying.buy(edit state.region, edit mill, "bleached", bales)
        _ = recipe.set(state.region, edit mill, order_id, [Ingredient { lot: "bleached", bales }])
      }) catch e {
        return "{e}"
      }
    }
    :reopen(player) => {
      state.remove_mill(player.name)
      add_mill(edit state, player.name, edit rng)
    }
    :close => closing.close_week(edit state, edit rng)
  }

  none
}

fn as_sent(state: State, viewer: Str, order_week: Int) -> List<Text> {
  // The trial has a bale of each of the newest lots.
  lots =
    replies.market(state, viewer).lots.last_items(recipe.bales_a_roll).map(it => it.label.value.lot)
  asked = Question {
    order: "{order_week}-fluting",
    blend: lots.map(lot => Ingredient { lot, bales: 1 }),
  }

  Shown { mill, market, orders, region, trial } = shown_to(state, viewer, asked)
  tried = match trial {
    :replied(view) => json.encode(view)
    :refused(why) => "{why}"
  }

  [json.encode(mill), json.encode(market), json.encode(orders), json.encode(region), tried]
}

// The two regions' lots differ in their water and dirt.
test "no game gives away the water and dirt of lots that nobody has sampled or used" (
  seeds: (u32, u32),
  is_crowded: Bool,
  moves: List<Move>,
) {
  var one = State {}, other = State {}
  var one_rng = random.new(seeds.0), other_rng = random.new(seeds.1)

  // The larger the lots, the more their sizes could tell.
  for i in 0..if is_crowded { 27 } else { 0 } {
    add_mill(edit one, "{i}", edit one_rng)
    add_mill(edit other, "{i}", edit other_rng)
  }

  for move in Player.all.map(player => Move.reopen(player)) + moves + List.filled(5, Move.close) {
    expect play(edit one, move, edit one_rng) == play(edit other, move, edit other_rng)

    // These are drawn too, but they're no secret.
    other.region.orders = one.region.orders
    other.region.next_orders = one.region.next_orders
    for player in Player.all {
      for week in [one.region.week, one.region.week + 1] {
        expect as_sent(one, player.name, week) == as_sent(other, player.name, week)
      }
    }

    expect one.history.all().values() == other.history.all().values()
    expect one.reports.all().values() == other.reports.all().values()
  }
}
