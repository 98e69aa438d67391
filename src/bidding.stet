// Making and withdrawing sealed bids. A bid is kept in its mill, where rivals can't see it.
import ./lot
import ./mill { Bid, Mill, wastepaper_bales_a_week, yard_bales }
import ./refusal { Refusal }
import ./region { Region }

// Replaces the mill's bid on that lot, or fails and keeps the one that it had.
pub fn set(region: Region, edit mill: Mill, bid: Bid) {
  claim if fails { identical(mill, old mill) }
  claim identical(mill, Mill { ..old mill, bids: mill.bids })
  claim if succeeds {
    every each: Bid {
      mill.bids.has(each) == (each == bid or ((old mill).bids.has(each) and each.lot != bid.lot))
    }
  }

  // It's refused for just these reasons, none of which depends on a rival's bids.
  claim match refusal_for(region, old mill, bid) {
    none => succeeds
    some(:no_such_lot) => fails :no_such_lot
    some(:not_on_tender) => fails :not_on_tender
    some(:below_reserve) => fails :below_reserve
    some(:sold_out) => fails :sold_out
    some(:bid_trucks_full) => fails :bid_trucks_full
    some(_) => fails :yard_full
  }

  if lot.find_pulp(bid.lot) is not none { fail Refusal.not_on_tender }
  offer = region.market.offers[region.market.find(bid.lot) else fail Refusal.no_such_lot]
  if not offer.is_on_tender(region.week) { fail Refusal.not_on_tender }
  if bid.price < offer.price { fail Refusal.below_reserve }
  if bid.bales > offer.bales { fail Refusal.sold_out }

  // Won bales go on next week's trucks, so this week's hauling doesn't count.
  bids = mill.bids.filter(other => other.lot != bid.lot) + [bid]
  bales = bids.sum(each => Int(each.bales))
  if bales > wastepaper_bales_a_week { fail Refusal.bid_trucks_full }
  if mill.yard.size + bales > yard_bales { fail Refusal.yard_full }

  // allow(slow-guard): it checks the order of 28 bids at most, since each is for a bale or more.
  mill.bids = bids.sorted_by(each => each.lot[..])
}

// The limits are spelled out, so that a slip in one of the mill's constants can't change this too.
spec fn refusal_for(region: Region, mill: Mill, bid: Bid) -> Refusal? {
  if bid.lot == "kraft" or bid.lot == "bleached" { return :not_on_tender }
  offer =
    region.market.offers.first_where(each => each.lot.label.id == bid.lot) else return :no_such_lot
  if region.week < 2 or offer.week != region.week { return :not_on_tender }
  if bid.price < offer.price { return :below_reserve }
  if bid.bales > offer.bales { return :sold_out }

  bales = bid.bales + mill.bids.filter(other => other.lot != bid.lot).sum(other => Int(other.bales))
  if bales > 28 {
    :bid_trucks_full
  } else if mill.yard.size + bales > 80 {
    :yard_full
  } else {
    none
  }
}

pub fn withdraw(edit mill: Mill, lot_id: Str) {
  claim identical(mill, Mill { ..old mill, bids: mill.bids })
  claim mill.bids == (old mill).bids.filter(bid => bid.lot != lot_id)
  claim succeeds == (old mill).bids.any(bid => bid.lot == lot_id)

  if not mill.bids.any(bid => bid.lot == lot_id) { fail Refusal.no_bid }

  // allow(slow-guard): as in `set`, there are 28 bids at most.
  mill.bids = mill.bids.filter(bid => bid.lot != lot_id)
}
