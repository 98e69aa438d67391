// What a player is shown of the open week. privacy.stet proves what these don't depend on, so the
// routes only pass them the stored data and the caller.
import format
import json { Json }
import ./bale { Crowns }
import ./lab { Notebook }
import ./mill { BalesUsed, Mill }
import ./order { Order }
import ./recipe { Blend }
import ./refusal { Refusal }
import ./state { State }
import ./trial
import ./views { DeliveryView, LabelView, MillView }

pub fn own_mill(state: State, viewer: Str) -> MillView? {
  MillView(state.region, try state.mills.get(viewer))
}

// A tendered lot's `price` is its reserve. `bales_left` is left out for fresh pulp, which never
// runs out.
pub data OfferView {
  label: format.Flat<LabelView>,
  price: Crowns,
  on_tender: Bool,
  bales_left: Int?,
}

pub data MarketView is Json { week: Int, lots: List<OfferView> }

pub fn market(state: State, viewer: Str) -> MarketView {
  notebook = state.mills.get(viewer)?.notebook else Notebook {}
  lots = state.region.market.listings(state.region.week).map(listing => OfferView {
    label: format.Flat(LabelView(listing.label, notebook)),
    price: listing.price,
    on_tender: listing.is_on_tender,
    bales_left: listing.bales_left,
  })

  MarketView { week: state.region.week, lots }
}

pub data TrialView is Json { delivery: format.Flat<DeliveryView>, to_buy: Crowns, margin: Crowns }

pub fn try_blend(state: State, viewer: Str, order_id: Str, blend: Blend) -> TrialView {
  // A trial for this week never counts on bales that can only be won at the close.
  claim if succeeds and state.region.orders.any(order => order.id == order_id) {
    state.mills.row(viewer) is some(own) and every offer in state.region.market.offers {
      if offer.is_on_tender(state.region.week) {
        recipe.asked_for(blend, offer.lot.label.id)
          <= recipe.free_for(own.yard, offer.lot.label.id, order_id)
      }
    }
  }

  own = state.mills.get(viewer) else fail Refusal.no_mill
  (order, due) = state.region.shown_order(order_id) else fail Refusal.no_order_to_try
  known = trial.Known {
    listings: state.region.market.listings(state.region.week),
    yard: own.known_bales(),
    notebook: own.notebook,
  }

  tried = trial.run(order, due, blend, known)
  TrialView {
    delivery: format.Flat(DeliveryView(tried.delivery)),
    to_buy: tried.to_buy,
    margin: tried.margin(),
  }
}

pub data OrdersView is Json { week: Int, orders: List<Order>, next_orders: List<Order> }

pub fn orders(state: State) -> OrdersView {
  OrdersView {
    week: state.region.week,
    orders: state.region.orders,
    next_orders: state.region.next_orders,
  }
}

// This shows only the weeks that have closed, so it says nothing of a rival's plans.
pub data Standing { mill: Text, profit: Crowns, bales_used: BalesUsed }

pub data RegionView is Json { week: Int, closes_at: Moment?, standings: List<Standing> }

pub fn region(state: State) -> RegionView {
  week = state.region.week
  RegionView {
    week,
    closes_at: state.deadlines.get(week)?.closes_at,
    standings: ranked(standings(state)),
  }
}

pub fn standings(state: State) -> List<Standing> {
  claim result.size == state.mills.entries().size
  claim every at, (_, mill) in state.mills.entries() {
    result[at] == Standing { mill: mill.name, profit: mill.profit, bales_used: mill.used }
  }

  state.mills.all()
    .values()
    .map(mill => Standing { mill: mill.name, profit: mill.profit, bales_used: mill.used })
}

fn ranked(unranked: [Standing]) -> List<Standing> {
  unranked.sorted_by(standing => mill.place(standing.profit, standing.mill))
}
