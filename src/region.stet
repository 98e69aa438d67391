// All that the mills share, and the account of where the region's fiber is.
import random { Rng }
import ./bale { Bale }
import ./fiber { lengths }
import ./market { Market }
import ./order { Due, Order }
import ./recycling { PaperInUse }

pub data Region {
  week: Int = 1,
  market: Market = Market {},
  in_use: PaperInUse = PaperInUse {},
  orders: List<Order> = [],
  next_orders: List<Order> = [],
  towns: Int = 0,

  // The kilograms of fiber that have ever entered the region,
  opening_kg: Int = 0,
  pulp_kg: Int = 0,

  // and those that are out of use for good.
  sludge_kg: Int = 0,
  waste_kg: Int = 0,
}

// The fiber that has entered and that the region doesn't hold, which has to be in the mills' yards.
pub fn Region.kg_at_mills(self) -> Int {
  claim result == @balance()

  @opening_kg + @pulp_kg - @market.fiber_kg() - @in_use.fiber_kg() - @sludge_kg - @waste_kg
}

// The same for claims, where it can't overflow.
pub spec fn Region.balance(self) -> Int {
  @opening_kg + @pulp_kg - @market.held_kg() - @in_use.held_kg() - @sludge_kg - @waste_kg
}

// The fiber on the market or in use that's this long or longer.
pub spec fn Region.at_least(self, length: Int) -> Int {
  @market.at_least(length) + @in_use.at_least(length)
}

pub fn Region.order(self, id: Str) -> Order? { @orders.first_where(order => order.id == id) }

pub fn Region.shown_order(self, id: Str) -> (Order, Due)? {
  if @order(id) is some(found) { return (found, :this_week) }
  (try @next_orders.first_where(order => order.id == id), :next_week)
}

// A region that was saved before it had next orders has none until its next close.
pub spec fn Region.has_valid_next_orders(self) -> Bool {
  @next_orders.is_empty() or order.are_of_week(@next_orders, @week + 1)
}

// Each mill has a town, whose wastepaper joins the supply, so that the supply suits any number of
// players. A mill that replaces one that closed gets its town, so reopening adds no fiber. The
// first mill also brings the first orders.
pub fn Region.make_room_for(edit self, mills: Int, edit rng: Rng) {
  claim @balance() == (old self).balance()
  claim every length in 0..lengths {
    @at_least(length) - (old self).at_least(length) <= @opening_kg - old @opening_kg
  }

  claim if not (old @orders).is_empty() {
    @orders == old @orders and @next_orders == old @next_orders
  }

  claim if (old self).has_valid_next_orders() { @has_valid_next_orders() }
  claim if mills <= old @towns {
    self == old self
  } else {
    @towns == old @towns + 1
      and @market.bales() == (old @market).bales() + 40
      and 0 <= @market.held_kg() - (old @market).held_kg() <= 40 * 500
      and @in_use.held_kg() == (old @in_use).held_kg() + 24_000
  }

  if mills <= @towns { return }
  if @orders.is_empty() {
    @orders = order.draw_week(@week, edit rng)
    @next_orders = order.draw_week(@week + 1, edit rng)
  }

  @towns += 1
  for paper in market.town_paper {
    @opening_kg += @market.add_town_bales(paper, @week, edit rng)

    // This keeps the dealers supplied until the mill's own first paper comes back.
    weekly = paper.mix.share(town_kg_a_week, paper.mix.kg())
    for ahead in 1..paper.stream.weeks_in_use {
      @in_use.add(paper.stream, @week + ahead, weekly, paper.brightness)
      @opening_kg += weekly.kg()
    }
  }
}

const town_kg_a_week = 4000

// Starts the next week, with the orders that were shown for it, and with the paper that's due back
// on the market. Its price depends on how many mills made a roll in the week that ends.
pub fn Region.next_week(edit self, mills_at_work: Int, edit rng: Rng) {
  claim @balance() == (old self).balance()
  claim @week == old @week + 1
  claim if (old self).has_valid_next_orders() { order.are_of_week(@orders, @week) }
  claim (old @next_orders).is_empty() or @orders == old @next_orders
  claim order.are_of_week(@next_orders, @week + 1)
  claim @waste_kg >= old @waste_kg
  claim every length in 0..lengths { @at_least(length) <= (old self).at_least(length) }

  // The paper that isn't due is left alone, and each lot is an old one or comes from a due pile.
  claim @in_use.piles == (old @in_use).piles.filter(pile => pile.due > @week)
  claim every offer in @market.offers { (old self).is_source_of(offer.lot.bale) }

  @week += 1
  @orders = if @next_orders.is_empty() { order.draw_week(@week, edit rng) } else { @next_orders }
  @next_orders = order.draw_week(@week + 1, edit rng)
  @waste_kg += @market.age(@week)
  due = @in_use.take_due(@week)
  for at, pile in due {
    invariant @balance() == (old self).balance() + due[at..].sum(each => each.fiber.kg())
    invariant every length in 0..lengths {
      @at_least(length) + due[at..].sum(each => each.fiber.at_least(length))
        <= (old self).at_least(length)
    }

    invariant every offer in @market.offers { (old self).is_source_of(offer.lot.bale) }

    recycled = recycling.recycle(pile, edit rng)
    @market.restock(pile.stream, recycled.batches, @week, mills_at_work)
    @waste_kg += recycled.waste_kg
  }
}

// The bale is of a lot that's on sale, or is recycled from paper that's due by next week.
spec fn Region.is_source_of(self, bale: Bale) -> Bool {
  (any offer in @market.offers { offer.lot.bale == bale }) or any pile in @in_use.piles {
    pile.due <= @week + 1 and recycling.is_recycled_from(bale.fiber, pile.fiber)
  }
}
