// The proofs don't follow a secret through a change. This plays the same game in two regions, whose
// lots differ in their water and dirt, and expects the players to see no difference.
import json
import random { Rng }
import server/saved_state
import ./bidding
import ./buying
import ./games { add_mill }
import ./mill { Bid }
import ./recipe { Ingredient }
import ./weeks

type Player = ann | bo | cy
type Pick = Int where 0 <= it <= 40
type Few = Int where 1 <= it <= 16

// Nobody samples wastepaper or makes a roll from it, since that's meant to tell.
type Move =
  | buy(Player, Pick, Few)
  | bid(Player, Pick, Few)
  | make_from_pulp(Player, Pick, Few)
  | reopen(Player)
  | close

// Returns the code of the refusal, if there is one.
fn play(edit state: State, move: Move, edit rng: Rng) -> Text? {
  match move {
    :buy(player, pick, bales) => {
      lots = replies.market(state, player.name).lots
      _ = state.mills.update(player.name, mill => {
        buying.buy(edit state.region, edit mill, lots[pick % lots.size].label.value.lot, bales)
      }) catch e {
        return "{e}"
      }
    }
    :bid(player, pick, bales) => {
      lots = replies.market(state, player.name).lots
      bid = Bid { lot: lots[pick % lots.size].label.value.lot, bales, price: 300 }
      _ = state.mills.update(
        player.name,
        mill => bidding.set(state.region, edit mill, bid),
      ) catch e {
        return "{e}"
      }
    }
    :make_from_pulp(player, pick, bales) => {
      order_id = state.region.orders[pick % 6].id
      _ = state.mills.update(player.name, mill => {
        buying.buy(edit state.region, edit mill, "bleached", bales)
        _ = recipe.set(state.region, edit mill, order_id, [Ingredient { lot: "bleached", bales }])
      }) catch e {
        return "{e}"
      }
    }
    :reopen(player) => {
      var tx = saved_state.fake_tx(player.name, Moment.epoch())
      state.remove_member(edit tx, player.name)
      add_mill(edit state, player.name, edit rng)
    }
    :close => weeks.close_week(edit state, edit rng)
  }

  none
}

fn as_sent(state: State, viewer: Str, order_week: Int) -> List<Text> {
  // The trial has a bale of each of the newest lots.
  lots =
    replies.market(state, viewer).lots.last_items(recipe.bales_a_roll).map(it => it.label.value.lot)
  asked = Question {
    order: "{order_week}-fluting",
    blend: lots.map(lot => Ingredient { lot, bales: 1 }),
  }

  Shown { mill, market, orders, region, trial } = shown_to(state, viewer, asked)
  tried = match trial {
    :replied(view) => json.encode(view)
    :refused(why) => "{why}"
  }

  [json.encode(mill), json.encode(market), json.encode(orders), json.encode(region), tried]
}

test "no game gives away the water and dirt of lots that nobody has sampled or used" (
  seeds: (u32, u32),
  is_crowded: Bool,
  moves: List<Move>,
) {
  var one = State {}, other = State {}
  var one_rng = random.new(seeds.0), other_rng = random.new(seeds.1)

  // The larger the lots, the more their sizes could tell.
  for i in 0..if is_crowded { 27 } else { 0 } {
    add_mill(edit one, "{i}", edit one_rng)
    add_mill(edit other, "{i}", edit other_rng)
  }

  for move in Player.all.map(player => Move.reopen(player)) + moves + List.filled(5, Move.close) {
    expect play(edit one, move, edit one_rng) == play(edit other, move, edit other_rng)

    // These are drawn too, but they're no secret.
    other.region.orders = one.region.orders
    other.region.next_orders = one.region.next_orders
    for player in Player.all {
      for week in [one.region.week, one.region.week + 1] {
        expect as_sent(one, player.name, week) == as_sent(other, player.name, week)
      }
    }

    expect one.history.all().values() == other.history.all().values()
    expect one.reports.all().values() == other.reports.all().values()
  }
}
