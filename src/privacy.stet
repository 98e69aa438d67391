// Proves that what a player is shown of the open week doesn't depend on what's hidden from them.
// Nothing calls this code. Each function changes a secret, and compares the replies before and
// after.
import ./bale { Bale }
import ./mill { Mill }
import ./recipe { Blend }
import ./refusal { Refusal }
import ./region { Region }
import ./replies { MarketView, OrdersView, RegionView, TrialView }
import ./state { State }
import ./views { MillView }

// The trial that the viewer asks for. A refusal could tell them as much as a reply.
pub data Question { order: Text, blend: Blend }
type Answer = replied(TrialView) | refused(Refusal)

data Shown {
  mill: MillView?,
  market: MarketView,
  orders: OrdersView,
  region: RegionView,
  trial: Answer,
}

// Add each new reply here.
fn shown_to(state: State, viewer: Str, asked: Question) -> Shown {
  Shown {
    mill: replies.own_mill(state, viewer),
    market: replies.market(state, viewer),
    orders: replies.orders(state),
    region: replies.region(state),
    trial: answer(state, viewer, asked),
  }
}

fn answer(state: State, viewer: Str, asked: Question) -> Answer {
  :replied(replies.try_blend(state, viewer, asked.order, asked.blend) catch e {
    return :refused(e)
  })
}

// All of a rival's mill is hidden, but for its line in the standings.
pub fn hides_rival(
  edit state: State,
  viewer: Str,
  asked: Question,
  rival: Str,
  other: Mill,
) -> ProofOnly<Bool> fails nothing {
  claim result

  mill = state.mills.get(rival) else return proof_only(true)
  if rival == viewer { return proof_only(true) }

  before = shown_to(state, viewer, asked)
  replace_mill(edit state, rival, Mill {
    ..other,
    name: mill.name,
    profit: mill.profit,
    used: mill.used,
  })

  after = shown_to(state, viewer, asked)
  proof_only(identical(before, after))
}

// All of the region is hidden, but for its week, orders and market. That takes in the fiber
// account.
pub fn hides_account(
  edit state: State,
  viewer: Str,
  asked: Question,
  other: Region,
) -> ProofOnly<Bool> fails nothing {
  claim result

  before = shown_to(state, viewer, asked)
  state.region = Region {
    ..other,
    week: state.region.week,
    orders: state.region.orders,
    next_orders: state.region.next_orders,
    market: state.region.market,
  }

  after = shown_to(state, viewer, asked)
  proof_only(identical(before, after))
}

pub fn hides_bale_on_sale(
  edit state: State,
  viewer: Str,
  asked: Question,
  at: Size,
  other: Bale,
) -> ProofOnly<Bool> fails nothing {
  claim result

  if at >= state.region.market.offers.size { return proof_only(true) }

  before = shown_to(state, viewer, asked)
  state.region.market.offers[at].lot.bale = other
  after = shown_to(state, viewer, asked)
  proof_only(identical(before, after))
}

pub fn hides_bale_in_own_yard(
  edit state: State,
  viewer: Str,
  asked: Question,
  at: Size,
  other: Bale,
) -> ProofOnly<Bool> fails nothing {
  claim result

  var mill = state.mills.get(viewer) else return proof_only(true)
  if at >= mill.yard.size { return proof_only(true) }

  before = shown_to(state, viewer, asked)
  spec was = mill
  mill.yard[at].lot.bale = other
  prove identical(mill.known_bales(), was.known_bales())
  replace_mill(edit state, viewer, mill)
  after = shown_to(state, viewer, asked)
  proof_only(identical(before, after))
}

fn replace_mill(edit state: State, owner: Str, mill: Mill) {
  proved require state.mills.row(owner) is some(was)
    and was.name == mill.name
    and was.profit == mill.profit
    and was.used == mill.used
  claim identical(replies.standings(state), replies.standings(old state))

  state.mills.put(owner, mill)
}
