// One player's mill.
import ./bale { Crowns }
import ./lab { Notebook }
import ./lot { Label, Lot }
import ./mill_name { MillName }
import ./refusal { Refusal }

// The standings are in the order of this key, so the greatest is at the bottom.
pub fn place(profit: Crowns, name: Str) -> (Int, Str) { (-profit, name) }

pub const yard_bales = 80

// This keeps whoever is first in a week from emptying the market.
pub const wastepaper_bales_a_week = 28

pub type BaleCount = Int where 1 <= it <= yard_bales

// `order` is the one whose recipe has set this bale aside.
pub data YardBale { lot: Lot, order: Text? = none }

pub fn YardBale.is_for(self, order_id: Str) -> Bool {
  claim result == (@order == order_id)

  @order is some(id) and id == order_id
}

// A bale as its owner knows it, without what's really in it.
pub data KnownBale { label: Label, order: Text? }

pub type Yard = List<YardBale> where it.size <= yard_bales

pub type BidPrice = Int where 1 <= it <= 1000

// `price` is for one bale.
pub data Bid { lot: Text, bales: BaleCount, price: BidPrice }

// One for a lot at most, in order of lot. So nothing records when a bid was made.
pub type Bids = List<Bid>
  where every later in 0..it.size {
    every earlier in 0..later { it[earlier].lot < it[later].lot }
  }

pub data Spending { bales: Crowns = 0, samples: Crowns = 0 }

// The bales that have gone into rolls.
pub data BalesUsed { fresh_pulp: Int = 0, wastepaper: Int = 0 }

pub fn BalesUsed.add(edit self, more: BalesUsed) {
  @fresh_pulp += more.fresh_pulp
  @wastepaper += more.wastepaper
}

// `bids`, `hauled` and `spent` are for this week, and `profit` and `used` for all of those that
// have closed.
pub data Mill {
  name: MillName,
  yard: Yard = [],
  notebook: Notebook = Notebook {},
  bids: Bids = [],
  hauled: Int = 0,
  spent: Spending = Spending {},
  profit: Crowns = 0,
  used: BalesUsed = BalesUsed {},
}

pub fn Mill.stock_kg(self) -> Int { @yard.sum(held => held.lot.bale.fiber.kg()) }

pub spec fn Mill.at_least(self, length: Int) -> Int {
  @yard.sum(held => held.lot.bale.fiber.at_least(length))
}

pub fn Mill.pulp_kg(self) -> Int {
  @yard.sum(held => if held.lot.label.grade.is_fresh_pulp { held.lot.bale.fiber.kg() } else { 0 })
}

pub fn Mill.bales_bid_for(self) -> Int { @bids.sum(bid => Int(bid.bales)) }

// Each bid holds room for all of its bales.
pub fn Mill.yard_room(self) -> Int { yard_bales - @yard.size - @bales_bid_for() }

pub fn Mill.known_bales(self) -> List<KnownBale> {
  @yard.map(held => KnownBale { label: held.lot.label, order: held.order })
}

pub fn Mill.has_recipe(self, order_id: Str) -> Bool { @yard.any(held => held.is_for(order_id)) }

// Whether it has bought or sampled this week.
pub fn Mill.has_spent(self) -> Bool { @spent.bales > 0 or @spent.samples > 0 }

pub fn Mill.has_played(self) -> Bool {
  @has_spent() or not @bids.is_empty() or @yard.any(held => held.order is not none)
}

pub fn Mill.bales_for(self, order_id: Str) -> List<YardBale> {
  @yard.filter(held => held.is_for(order_id))
}

pub fn Mill.receive(edit self, lot: Lot, bales: BaleCount, price: Crowns) {
  claim if fails { self == old self }
  claim if succeeds {
    @stock_kg() == (old self).stock_kg() + bales * lot.bale.fiber.kg()
  }

  claim if succeeds and lot.label.grade.is_fresh_pulp {
    @pulp_kg() == (old self).pulp_kg() + bales * lot.bale.fiber.kg()
  }

  hauled = if lot.label.grade.is_fresh_pulp { @hauled } else { @hauled + bales }
  if hauled > wastepaper_bales_a_week { fail Refusal.trucks_full }
  if bales > @yard_room() { fail Refusal.yard_full }

  @yard.grow_by(bales, YardBale { lot })
  @hauled = hauled
  @spent.bales += bales * price
}
