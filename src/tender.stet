// Who wins the bales that are on tender, and how they reach the winners' yards.
import ./bale { Crowns }
import ./market { Market, Offer }
import ./mill { Bid, Mill, YardBale }

// `won` is how many bales the bid got.
pub data Outcome { bid: Bid, won: Int }

pub fn Outcome.cost(self) -> Crowns { @won * @bid.price }

// Returns the outcomes of each mill's bids, in the order of `mills`. Their profits settle ties, so
// call this before any of them has closed its books.
pub fn award(tendered: [Offer], mills: [Mill]) -> List<List<Outcome>> {
  shares = Map.of(tendered, offer => {
    id = offer.lot.label.id
    (id, share_out(offer.bales, mills.map(each => Share.of(each, id))))
  })

  List.filled_by(mills.size, at => mills[at].bids.map(bid => {
    of_lot = shares.get(bid.lot) else panic("every bid is on a lot that's on tender")
    Outcome { bid, won: of_lot[at].won }
  }))
}

// One mill's part in one lot. A mill that didn't bid on it wants no bales.
data Share { wanted: Int, price: Crowns, place: (Int, Text), won: Int = 0 }

fn Share.of(bidder: Mill, lot_id: Str) -> Share {
  bid = bidder.bids.first_where(each => each.lot == lot_id)
  Share {
    wanted: bid?.bales else 0,
    price: bid?.price else 0,
    place: mill.place(bidder.profit, bidder.name),
  }
}

// Each bale goes to the highest bid that isn't filled. Bids that tie take turns, so among those it
// goes to the one with the fewest so far, and then to the mill that's lowest in the standings.
fn share_out(bales: Int, take shares: List<Share>) -> List<Share> {
  for _ in 0..bales {
    at = shares.find_max_by(each => {
      (each.won < each.wanted, each.price, -each.won, each.place.0, each.place.1[..])
    }) else break

    if shares[at].won >= shares[at].wanted { break }
    shares[at].won += 1
  }

  shares
}

// Ends the mill's bids, and hauls the bales that they won on the new week's trucks.
pub fn collect(edit market: Market, edit mill: Mill, outcomes: [Outcome]) {
  mill.bids = []
  for outcome in outcomes {
    at = market.find(outcome.bid.lot) else panic("a lot is listed until its week has closed")
    market.offers[at].bales -= outcome.won
    mill.yard.grow_by(outcome.won, YardBale { lot: market.offers[at].lot })
    mill.hauled += outcome.won
  }
}
