// The routes that show what all of the mills share.
import format
import json { Json }
import server/http { Request, SignedIn }
import server/verbs { Verbs }
import ./bale { Crowns }
import ./lab { Notebook }
import ./lot
import ./mill { BalesUsed }
import ./order { Order }
import ./state { database }
import ./views { LabelView }

pub fn add_routes(edit router: http.Router<Text>) {
  router.read("GET /market", show_market)
  router.read("GET /orders", show_orders)
  router.read("GET /region", show_region)
}

// `bales_left` is left out for fresh pulp, which never runs out.
data OfferView { label: format.Flat<LabelView>, price: Crowns, bales_left: Int? }
data MarketView is Json { week: Int, lots: List<OfferView> }

fn show_market(caller: SignedIn<Text>, request: Request) -> MarketView {
  database.read(request, state => {
    notebook = state.mills.get(caller.id)?.notebook else Notebook {}
    wastepaper = state.region.market.offers.map(offer => OfferView {
      label: format.Flat(LabelView(offer.lot.label, notebook)),
      price: offer.price,
      bales_left: offer.bales,
    })

    pulp = lot.pulps.map(pulp => OfferView {
      label: format.Flat(LabelView(pulp.label, notebook)),
      price: pulp.label.grade.price,
      bales_left: none,
    })

    MarketView { week: state.region.week, lots: wastepaper + pulp }
  })
}

data OrdersView is Json { week: Int, orders: List<Order> }

fn show_orders(_: SignedIn<Text>, request: Request) -> OrdersView {
  database.read(request, state => OrdersView {
    week: state.region.week,
    orders: state.region.orders,
  })
}

// The first two add up to the same as the rest.
data FiberAccount {
  opening: Int,
  fresh_pulp: Int,
  stock: Int,
  in_use: Int,
  sludge: Int,
  waste: Int,
}

// This shows only the weeks that have closed, so it says nothing of a rival's plans.
data Standing { mill: Text, profit: Crowns, bales_used: BalesUsed }

data RegionView is Json {
  week: Int,
  closes_at: Moment?,
  fiber_kg: FiberAccount,
  standings: List<Standing>,
}

fn show_region(_: SignedIn<Text>, request: Request) -> RegionView {
  database.read(request, state => {
    region = state.region
    mills = state.mills.all().values()
    fiber_kg = FiberAccount {
      opening: region.opening_kg,
      fresh_pulp: region.pulp_kg,
      stock: region.market.fiber_kg() + mills.sum(mill => mill.stock_kg()),
      in_use: region.in_use.fiber_kg(),
      sludge: region.sludge_kg,
      waste: region.waste_kg,
    }

    standings = mills
      .map(mill => Standing { mill: mill.name, profit: mill.profit, bales_used: mill.used })
      .sorted_by(standing => (-standing.profit, standing.mill[..]))
    closes_at = state.deadlines.get(region.week)?.closes_at
    RegionView { week: region.week, closes_at, fiber_kg, standings }
  })
}
