// Who wins the bales that are on tender, and how they reach the winners' yards.
part proofs/tender

import ./bale { Crowns }
import ./fiber { lengths }
import ./market { Market, Offer }
import ./mill { Bid, Mill, YardBale, yard_bales }

pub type BalesWon = Int where 0 <= it <= yard_bales
pub data Outcome { bid: Bid, won: BalesWon }

pub fn Outcome.cost(self) -> Crowns { @won * @bid.price }

// Returns the outcomes of each mill's bids, in the order of `mills`. Their profits settle ties, so
// call this before any of them has closed its books.
pub fn award(tendered: [Offer], mills: [Mill]) -> List<List<Outcome>> {
  claim result.size == mills.size
  claim every at, bidder in mills { are_outcomes_of(result[at], bidder) }
  claim every i, one in mills {
    every j, other in mills { is_fair_to(one, result[i], other, result[j]) }
  }

  var by_lot = Map<Text, List<Share>>()
  for offer in tendered {
    invariant every lot_id, shares in by_lot {
      are_shares_of(shares, lot_id, mills) and is_fair(shares)
    }

    id = offer.lot.label.id
    by_lot[id] = share_out(offer.bales, shares_wanted(id, mills))
  }

  var outcomes = List<List<Outcome>>()
  for at, bidder in mills {
    invariant outcomes.size == at

    outcomes.push(read_outcomes(by_lot, at, bidder.bids))
  }

  prove every i, one in mills {
    every outcome in outcomes[i] {
      by_lot.get(outcome.bid.lot) is some(shares)
        and i < shares.size
        and is_share_of(shares[i], one, outcome.bid)
        and shares[i].won == outcome.won
    }
  }

  outcomes
}

// There's one outcome for each of the mill's bids, and none won more than it asked for.
pub spec fn are_outcomes_of(outcomes: [Outcome], bidder: Mill) -> Bool {
  outcomes.size == bidder.bids.size and every at, outcome in outcomes {
    outcome.bid == bidder.bids[at] and outcome.won <= outcome.bid.bales
  }
}

// Wherever `one` went short, `other` won nothing at a lower price. At the same price it won no
// more, but for a bale if its turn came first.
pub spec fn is_fair_to(one: Mill, mine: [Outcome], other: Mill, theirs: [Outcome]) -> Bool {
  goes_first = one.profit < other.profit or (one.profit == other.profit and one.name > other.name)
  every short in mine {
    every rival in theirs {
      if short.bid.lot == rival.bid.lot and short.won < short.bid.bales and rival.won > 0 {
        rival.bid.price > short.bid.price
          or (rival.bid.price == short.bid.price
            and rival.won <= short.won + if goes_first { 0 } else { 1 })
      }
    }
  }
}

// One mill's part in one lot. A mill that didn't bid on it wants no bales.
data Share { wanted: BalesWon, price: Crowns, place: (Int, Text), won: BalesWon = 0 }

fn shares_wanted(lot_id: Str, mills: [Mill]) -> List<Share> {
  claim are_shares_of(result, lot_id, mills) and every each in result { each.won == 0 }

  var shares = List<Share>()
  for bidder in mills {
    bid = bidder.bids.first_where(each => each.lot == lot_id)
    place = mill.place(bidder.profit, bidder.name)
    shares.push(Share { wanted: bid?.bales else 0, price: bid?.price else 0, place })
  }

  shares
}

// Each bale goes to the highest bid that isn't filled. Bids that tie take turns, so among those it
// goes to the one with the fewest so far, and then to the mill that's lowest in the standings.
fn share_out(bales: Size, take shares: List<Share>) -> List<Share> {
  proved require every each in shares { each.won == 0 }
  claim differ_only_in_won(old shares, result) and is_fair(result)

  // No bale is given out twice, or held back from a bid that wants it.
  claim result.sum(each => Int(each.won)) <= bales
  claim result.sum(each => Int(each.won)) == bales
    or every each in result { each.won == each.wanted }

  for done in 0..bales {
    invariant differ_only_in_won(old shares, shares) and is_fair(shares)
    invariant shares.sum(each => Int(each.won)) == done

    at = shares.find_max_by(each => {
      (each.won < each.wanted, each.price, -each.won, each.place.0, each.place.1[..])
    }) else break

    if shares[at].won == shares[at].wanted { break }
    shares[at].won += 1
  }

  shares
}

// `at` is the bidder's position in each lot's shares.
fn read_outcomes(by_lot: Map<Text, List<Share>>, at: Size, bids: [Bid]) -> List<Outcome> {
  claim are_read_from(by_lot, at, bids, result)

  var outcomes = List<Outcome>()
  for bid in bids {
    shares = by_lot.get(bid.lot) else panic("every bid is on a lot that's on tender")
    outcomes.push(Outcome { bid, won: shares[at].won })
  }

  outcomes
}

// Ends the mill's bids, and hauls the bales that they won on the new week's trucks.
pub fn collect(edit market: Market, edit mill: Mill, outcomes: [Outcome]) {
  claim keeps_fiber(old market, old mill, market, mill)
  claim identical(mill, Mill { ..old mill, yard: mill.yard, hauled: mill.hauled, bids: [] })
  claim mill.hauled == (old mill).hauled + outcomes.sum(each => Int(each.won))
  claim has_arrivals((old mill).yard, mill.yard, outcomes)
  claim every lot_id: Text {
    bales_on(market, lot_id) == bales_on(old market, lot_id) - won_of(outcomes, lot_id)
  }

  mill.bids = []
  for done, outcome in outcomes {
    invariant mill.hauled == (old mill).hauled + outcomes[..done].sum(each => Int(each.won))
    invariant has_arrivals((old mill).yard, mill.yard, outcomes[..done])

    haul(edit market, edit mill, outcome.bid.lot, outcome.won)
  }
}

fn haul(edit market: Market, edit mill: Mill, lot_id: Str, bales: BalesWon) {
  claim keeps_fiber(old market, old mill, market, mill)
  claim identical(mill, Mill { ..old mill, yard: mill.yard, hauled: (old mill).hauled + bales })
  claim (old market).find(lot_id) is some(at)
    and mill.yard
      == (old mill).yard + List.filled(bales, YardBale { lot: (old market).offers[at].lot })
  claim every id: Text {
    bales_on(market, id) == bales_on(old market, id) - (if id == lot_id { bales } else { 0 })
  }

  claim every id: Text {
    bales_in(mill.yard, id)
      == bales_in((old mill).yard, id) + (if id == lot_id { bales } else { 0 })
  }

  edit offer = market.offers[market.find(lot_id) else panic("a lot is listed until the close")]
  offer.bales -= bales
  mill.yard.grow_by(bales, YardBale { lot: offer.lot })
  mill.hauled += bales
}

spec fn keeps_fiber(market: Market, mill: Mill, new_market: Market, new_mill: Mill) -> Bool {
  new_market.held_kg() + new_mill.stock_kg() == market.held_kg() + mill.stock_kg()
    and every length in 0..lengths {
      new_market.at_least(length) + new_mill.at_least(length)
        == market.at_least(length) + mill.at_least(length)
    }
}

// The yard has kept its bales, and gained just the ones that were won, with no recipe on them.
pub spec fn has_arrivals(before: [YardBale], after: [YardBale], outcomes: [Outcome]) -> Bool {
  before.is_prefix_of(after)
    and (every at in before.size..after.size { after[at].order is none })
    and every lot_id: Text {
      bales_in(after, lot_id) == bales_in(before, lot_id) + won_of(outcomes, lot_id)
    }
}

spec fn bales_on(market: Market, lot_id: Str) -> Int {
  market.offers.sum(offer => if offer.lot.label.id == lot_id { offer.bales } else { 0 })
}

spec fn bales_in(yard: [YardBale], lot_id: Str) -> Int {
  yard.count(held => held.lot.label.id == lot_id)
}

spec fn won_of(outcomes: [Outcome], lot_id: Str) -> Int {
  outcomes.sum(each => if each.bid.lot == lot_id { each.won } else { 0 })
}
