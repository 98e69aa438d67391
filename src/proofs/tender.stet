// What the steps of `award` claim of a lot's shares.
part of tender

spec fn are_shares_of(shares: [Share], lot_id: Str, mills: [Mill]) -> Bool {
  shares.size == mills.size and every at, bidder in mills {
    every bid in bidder.bids {
      if bid.lot == lot_id { is_share_of(shares[at], bidder, bid) }
    }
  }
}

spec fn is_share_of(share: Share, bidder: Mill, bid: Bid) -> Bool {
  share.wanted == bid.bales
    and share.price == bid.price
    and share.place.0 == -bidder.profit
    and share.place.1 == bidder.name
}

spec fn differ_only_in_won(before: [Share], after: [Share]) -> Bool {
  after.size == before.size
    and every at, each in after { each == Share { ..before[at], won: each.won } }
}

spec fn is_fair(shares: [Share]) -> Bool {
  (every each in shares { each.won <= each.wanted }) and every short in shares {
    every rival in shares {
      if short.won < short.wanted and rival.won > 0 {
        rival.price > short.price
          or (rival.price == short.price
            and rival.won <= short.won + if short.place > rival.place { 0 } else { 1 })
      }
    }
  }
}

spec fn are_read_from(
  by_lot: Map<Text, List<Share>>,
  at: Size,
  bids: [Bid],
  outcomes: [Outcome],
) -> Bool {
  outcomes.size == bids.size and every i, outcome in outcomes {
    outcome.bid == bids[i]
      and by_lot.get(outcome.bid.lot) is some(shares)
      and at < shares.size
      and outcome.won == shares[at].won
  }
}
