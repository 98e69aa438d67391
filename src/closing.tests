import ./bidding
import ./fiber { Fiber }
import ./games { add_mill }
import ./history { Tender }
import ./market { Market }
import ./mill { Bid, Mill, YardBale }
import ./recipe { Ingredient }
import ./recycling { Stream }
import ./roll
import ./tender { Outcome }

test "a mill keeps five years of reports, and only the samples that it can still use" {
  var state = State {}, mill = Mill { name: "Ann's" }, rng = random.new(1)
  state.region.make_room_for(1, edit rng)
  buying.buy(edit state.region, edit mill, "1-news-town", 1)
  for lot in ["1-news-town", "1-boxes-town"] {
    _ = buying.sample(state.region, edit mill, lot, edit rng)
  }

  state.mills.insert("ann", mill)
  for _ in 0..262 { close_week(edit state, edit rng) }
  expect state.reports.size() == 260
    and state.reports.has(("ann", 3))
    and state.history.size() == 260
  expect state.mills.get("ann")?.notebook.samples.keys() == ["1-news-town"]
}

// Plays three weeks of a mill that makes one roll of fluting from `lot`, and returns the strength
// of the boxes that come back.
fn strength_of_returns(lot: Str) -> Int {
  var state = State {}, mill = Mill { name: "Ann's" }, rng = random.new(1)
  state.region.make_room_for(1, edit rng)
  buying.buy(edit state.region, edit mill, lot, 14)
  _ = recipe.set(state.region, edit mill, "1-fluting", [Ingredient { lot, bales: 14 }])
  state.mills.insert("ann", mill)
  for _ in 0..3 { close_week(edit state, edit rng) }

  at = state.region.market.find("4-boxes-town") else panic("the roll didn't come back")
  state.region.market.offers[at].lot.bale.fiber.without_fines().strength()
}

test "the shared supply is stronger after fresh pulp than after old boxes" {
  expect strength_of_returns("kraft") == 80
  expect strength_of_returns("1-boxes-town") < 60
}

type Player = ann | bo
type Pick = Int where 0 <= it <= 40
type Few = Int where 1 <= it <= 12

// A roll is planned by buying some wastepaper and some pulp, and putting all of it in the recipe.
data Plan { player: Player, order: Pick, lot: Pick, wastepaper: Few, pulp: Few, is_bleached: Bool }

// A bid is for a lot that's on tender, at so little over its reserve that there are many ties.
type Premium = Int where 0 <= it <= 2
data Offered { player: Player, lot: Pick, bales: Few, premium: Premium }
type Move = plan(Plan) | bid(Offered) | close

fn two_mills(edit rng: Rng) -> State {
  var state = State {}
  for player in Player.all { add_mill(edit state, player.name, edit rng) }
  state
}

fn try_plan(edit state: State, plan: Plan) {
  offers = state.region.market.offers.filter(offer => not offer.is_on_tender(state.region.week))
  pulp = Ingredient { lot: if plan.is_bleached { "bleached" } else { "kraft" }, bales: plan.pulp }
  var blend: List<Ingredient> = [pulp]
  if not offers.is_empty() and plan.pulp + plan.wastepaper <= recipe.bales_a_roll {
    blend.push(Ingredient {
      lot: offers[plan.lot % offers.size].lot.label.id,
      bales: plan.wastepaper,
    })
  }

  // Refusals are part of the game. They leave spare bales in the yard.
  var mill = state.mills.get(plan.player.name) else panic("both players have mills")
  for part in blend {
    buying.buy(edit state.region, edit mill, part.lot, part.bales) catch _ {}
  }

  _ = recipe.set(state.region, edit mill, state.region.orders[plan.order % 6].id, blend) catch _ {}
  state.mills.put(plan.player.name, mill)
}

fn try_bid(edit state: State, owner: Str, lot: Pick, bales: Few, premium: Premium) {
  offers = state.region.market.offers.filter(offer => offer.week == state.region.week)
  if offers.is_empty() { return }
  offer = offers[lot % offers.size]
  bid = Bid { lot: offer.lot.label.id, bales, price: offer.price + premium }
  var mill = state.mills.get(owner) else panic("every player has a mill")
  bidding.set(state.region, edit mill, bid) catch _ {}
  state.mills.put(owner, mill)
}

// README.md's rule for one lot, a price and a round of turns at a time. Returns each mill's bales
// by its name.
fn plain_award(mills: [Mill], lot: Str, bales: Int) -> Map<Text, Int> {
  turns = mills.sorted_by(mill => mill.name[..]).sorted_by(mill => -mill.profit).reversed()
  bids =
    turns.flat_map(mill => mill.bids.filter(bid => bid.lot == lot).map(bid => (mill.name, bid)))
  var left = bales, won = Map<Text, Int>()
  for price in Set.of(bids.map(((_, bid)) => Int(bid.price))).keys().sorted().reversed() {
    for round in 0..28 {
      for (name, bid) in bids {
        if left > 0 and bid.price == price and round < bid.bales {
          won.get_or_insert(name, 0) += 1
          left -= 1
        }
      }
    }
  }

  won
}

// Returns the bales that each owner should have won, having checked all else about the award.
fn expect_plain_award(before: State, after: State) -> Map<Text, List<YardBale>> {
  week = before.region.week
  var arrivals = Map<Text, List<YardBale>>(), tenders = List<Tender>()
  var outcomes = Map<Text, List<Outcome>>()
  for offer in before.region.market.offers.sorted_by(each => each.lot.label.id[..]) {
    if week == 1 or offer.week != week { continue }
    lot = offer.lot.label.id
    won = plain_award(before.mills.all().values(), lot, offer.bales)
    var prices = List<Int>()
    for (owner, mill) in before.mills.all().to_list() {
      bid = mill.bids.first_where(each => each.lot == lot) else continue
      bales = won.get(mill.name) else 0
      outcomes.get_or_insert(owner, []).push(Outcome { bid, won: bales })
      arrivals.get_or_insert(owner, []).grow_by(bales, YardBale { lot: offer.lot })
      prices.grow_by(bales, bid.price)
    }

    tenders.push(Tender { lot, bales: offer.bales, sold: prices.size, lowest_price: prices.min() })
    left = after.region.market.offers.first_where(each => each.lot.label.id == lot)?.bales
    expect left == if prices.size < offer.bales { some(offer.bales - prices.size) } else { none }
  }

  expect after.history.get(week)?.tenders == tenders
  for (owner, mill) in before.mills.all().to_list() {
    report = after.reports.get((owner, week)) else panic("every mill gets a report")
    now = after.mills.get(owner) else panic("no mill closes")
    expect report.bids == (outcomes.get(owner) else []) and report.bids.size == mill.bids.size
    expect report.costs.bales
      == mill.spent.bales + report.bids.sum(each => each.won * each.bid.price)
    expect now.hauled == report.bids.sum(each => each.won) and not now.has_played()
  }

  arrivals
}

type Profit = Int where -1 <= it <= 1
type FewLots = Int where 0 <= it <= 3
type Rival = Int where 0 <= it <= 5

test "in any crowded week, the award is that of a plain model" (
  profits: [Profit; 6],
  bids: [(Rival, FewLots, Few, Premium); 24],
) {
  var state = State {}, rng = random.new(1)

  // The names are in another order than the owners, or than the mills' opening.
  for i, name in ["Dale", "alder", "Fir", "Birch", "Elm", "Cedar"] {
    state.mills.insert("{i}", Mill { name, profit: profits[i] })
    state.region.make_room_for(min(i + 1, 4), edit rng)
  }

  close_week(edit state, edit rng)
  for (rival, lot, bales, premium) in bids { try_bid(edit state, "{rival}", lot, bales, premium) }
  before = copy state
  close_week(edit state, edit rng)
  expect_fair_close(before, state)
}

test "won bales count as gone when the new lots are priced, and in the history's supply" {
  var rng = random.new(1), idle = two_mills(edit rng)
  close_week(edit idle, edit rng)
  var busy = copy idle, same_rng = copy rng
  try_bid(edit busy, "ann", lot: 0, bales: 5, premium: 0)
  close_week(edit idle, edit rng)
  close_week(edit busy, edit same_rng)

  [without, with_bid] = [idle, busy].map(state => {
    offer = state.region.market.offers.first_where(each => each.lot.label.id == "3-boxes-sorters")
    (offer?.price else 0, state.history.get(2)?.supply.bales else 0)
  }) else panic("there are two")

  expect with_bid.0 > without.0 and with_bid.1 == without.1 - 5
}

// Counts all of the fiber that's in stock or in use, a bale at a time.
fn live_fiber(state: State) -> [Int; lengths] {
  var all = state.region.in_use.piles.map(pile => pile.fiber), kg = [0; lengths]
  for offer in state.region.market.offers { all.grow_by(offer.bales, offer.lot.bale.fiber) }
  for mill in state.mills.all().values() { all.append(mill.yard.map(held => held.lot.bale.fiber)) }
  for i in 0..lengths { kg[i] = all.sum(each => Int(each.by_length[i])) }
  kg
}

// The kilograms of each length in use, by the name of their stream and the week that they're due.
type Piles = Map<(Text, Int), [Int; lengths]>

fn add_paper(edit piles: Piles, stream: Stream, due: Int, paper: Fiber) {
  edit kg = piles.get_or_insert((stream.name, due), [0; lengths])
  for i in 0..lengths { kg[i] += paper.by_length[i] }
}

fn piles_in_use(state: State) -> Piles {
  var piles: Piles = Map()
  for pile in state.region.in_use.piles { add_paper(edit piles, pile.stream, pile.due, pile.fiber) }
  piles
}

// Follows each length from the paid rolls into use, and from there into each new lot. Totals alone
// would let longer fiber hide behind the sludge and the paper that isn't collected.
fn expect_exact_recycling(before: State, after: State) {
  var piles = piles_in_use(before)
  for owner in before.mills.all().keys() {
    report = after.reports.get((owner, before.region.week)) else panic("every mill gets a report")
    for delivery in report.deliveries.filter(each => each.paid > 0) {
      stream = delivery.order.product.stream
      weeks = match stream {
        :news => 2
        :boxes => 3
        :office => 4
      }

      add_paper(edit piles, stream, before.region.week + weeks, delivery.roll.fiber)
    }
  }

  for offer in after.region.market.offers {
    if before.region.market.find(offer.lot.label.id) is not none { continue }
    [a, b, c, d, e, f] = piles.get((offer.lot.label.grade.name, after.region.week))
      else panic("a new lot comes from a due pile")
    (shortened, pressed) = ([0, a, b, c, d, e + f], offer.lot.bale.fiber)
    expect any kg in pressed.kg()..=pressed.kg() + 5 {
      every i in 0..lengths { pressed.by_length[i] == shortened[i] * kg / shortened.sum() }
    }
  }

  piles.retain(((_, due), _) => due > after.region.week)
  expect piles_in_use(after) == piles
}

fn expect_fair_close(before: State, after: State) {
  (was, now) = (live_fiber(before), live_fiber(after))
  for length in 1..=lengths { expect now[..length].sum() <= was[..length].sum() }

  for offer in before.region.market.offers {
    same = after.region.market.offers.filter(each => each.lot.label.id == offer.lot.label.id)
    expect same.size <= 1 and same.all(each => each.lot == offer.lot and each.price <= offer.price)
  }

  arrivals = expect_plain_award(before, after)
  for (owner, mill) in before.mills.all().to_list() {
    report = after.reports.get((owner, before.region.week)) else panic("every mill gets a report")
    planned = before.region.orders.filter(order => mill.yard.any(held => held.order == order.id))
    expect report.deliveries.map(each => each.order) == planned and planned.size <= 3
    spare = mill.yard.filter(held => held.order is none)
    expect after.mills.get(owner)?.yard == spare + (arrivals.get(owner) else [])
    expect report.costs.rent == 4 * spare.size

    for delivery in report.deliveries {
      (made, limits) = (delivery.roll, delivery.order.limits)
      used = mill.yard.filter(held => held.order == delivery.order.id)
      expect made == roll.make(used.map(held => held.lot.bale))
      passes = made.fiber.kg() >= limits.min_kg
        and made.strength >= limits.min_strength
        and made.brightness >= (limits.min_brightness else 0)
        and made.dirt <= (limits.max_dirt else Int.max_value())
      expect delivery.paid == if passes { delivery.order.price } else { 0 }
    }
  }
}

test "in any game, fiber adds up and never lengthens, and every week closes fairly" (
  seed: u32,
  moves: List<Move>,
) {
  var rng = random.new(seed), state = two_mills(edit rng)

  // The last weeks let all of the paper come back.
  for move in moves + List.filled(5, Move.close) {
    match move {
      :plan(plan) => try_plan(edit state, plan)
      :bid(Offered { player, lot, bales, premium }) =>
        try_bid(edit state, player.name, lot, bales, premium)
      :close => {
        before = copy state
        close_week(edit state, edit rng)
        expect_fair_close(before, state)
        expect_exact_recycling(before, state)
      }
    }

    region = state.region
    expect live_fiber(state).sum() + region.sludge_kg + region.waste_kg
      == region.opening_kg + region.pulp_kg
  }
}

// Where a grade's bales come from next week: those left unsold, and the paper that comes back.
type ReturnedKg = Int where 0 <= it <= 20_000
data Sources { unsold: Pick, returned_kg: ReturnedKg }

fn market_after_close(take state: State, stream: Stream, sources: Sources) -> Market {
  for edit offer in state.region.market.offers { offer.bales = sources.unsold }
  state.region.in_use.piles.clear()
  state.region.in_use.add(stream, 2, Fiber { by_length: [sources.returned_kg, 0, 0, 0, 0, 0] }, 50)

  var rng = random.new(1)
  close_week(edit state, edit rng)
  state.region.market
}

fn bales_on_sale(market: Market, stream: Stream) -> Int {
  market.offers.sum(offer => if offer.lot.label.grade == stream.grade { offer.bales } else { 0 })
}

test "whatever the mills have made, a new lot is never cheaper where its grade is scarcer" (
  plans: List<Plan>,
  stream: Stream,
  sources: (Sources, Sources),
) {
  var rng = random.new(1), state = two_mills(edit rng)
  for plan in plans { try_plan(edit state, plan) }
  markets = [sources.0, sources.1].map(each => market_after_close(copy state, stream, each))
  [fewer, more] =
    markets.sorted_by(market => bales_on_sale(market, stream)) else panic("there are two")

  for offer in fewer.offers.filter(each => each.week == 2) {
    same = more.offers[more.find(offer.lot.label.id) else continue]
    expect offer.price >= same.price
  }
}

test "each mill that makes a roll drives new lots' prices up, and an idle one doesn't" {
  (players, price) = each((0, 56), (1, 56), (2, 72))
  var rng = random.new(1), state = two_mills(edit rng)
  for player in Player.all[..players] {
    plan = Plan { player, order: 0, lot: 0, wastepaper: 1, pulp: 1, is_bleached: false }
    try_plan(edit state, plan)
  }

  // That makes 40 bales of boxes, of which each mill at work wants 8.
  market = market_after_close(state, :boxes, Sources { unsold: 18, returned_kg: 10_000 })
  expect bales_on_sale(market, :boxes) == 40
  expect market.offers.first_where(offer => offer.lot.label.id == "2-boxes-town")?.price == price
}
