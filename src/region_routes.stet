// The routes that show what all of the mills share.
import format
import json { Json }
import server/http { Request, SignedIn, Staff }
import server/verbs { Verbs }
import ./bale { Crowns }
import ./lab { Notebook }
import ./lot
import ./mill { BalesUsed }
import ./order { Order }
import ./state { database }
import ./views { LabelView }

pub fn add_routes(edit router: http.Router<Text>) {
  router.read("GET /market", show_market)
  router.read("GET /orders", show_orders)
  router.read("GET /region", show_region)
  router.read("GET /fiber", show_fiber)
}

// `bales_left` is left out for fresh pulp, which never runs out.
data OfferView { label: format.Flat<LabelView>, price: Crowns, bales_left: Int? }
data MarketView is Json { week: Int, lots: List<OfferView> }

fn show_market(caller: SignedIn<Text>, request: Request) -> MarketView {
  database.read(request, state => {
    notebook = state.mills.get(caller.id)?.notebook else Notebook {}
    wastepaper = state.region.market.offers.map(offer => OfferView {
      label: format.Flat(LabelView(offer.lot.label, notebook)),
      price: offer.price,
      bales_left: offer.bales,
    })

    pulp = lot.pulps.map(pulp => OfferView {
      label: format.Flat(LabelView(pulp.label, notebook)),
      price: pulp.label.grade.price,
      bales_left: none,
    })

    MarketView { week: state.region.week, lots: wastepaper + pulp }
  })
}

data OrdersView is Json { week: Int, orders: List<Order> }

fn show_orders(_: SignedIn<Text>, request: Request) -> OrdersView {
  database.read(request, state => OrdersView {
    week: state.region.week,
    orders: state.region.orders,
  })
}

// This shows only the weeks that have closed, so it says nothing of a rival's plans.
data Standing { mill: Text, profit: Crowns, bales_used: BalesUsed }

data RegionView is Json { week: Int, closes_at: Moment?, standings: List<Standing> }

fn show_region(_: SignedIn<Text>, request: Request) -> RegionView {
  database.read(request, state => {
    standings = state.mills.all()
      .values()
      .map(mill => Standing { mill: mill.name, profit: mill.profit, bales_used: mill.used })
      .sorted_by(standing => (-standing.profit, standing.mill[..]))
    week = state.region.week
    RegionView { week, closes_at: state.deadlines.get(week)?.closes_at, standings }
  })
}

// The first two add up to the same as the rest.
data FiberAccount is Json {
  opening: Int,
  fresh_pulp: Int,
  stock: Int,
  in_use: Int,
  sludge: Int,
  waste: Int,
}

// Only the trainer sees this. Each figure moves by exactly what's in some bales, so even once a
// week has closed, it would tell players a lot's real fiber, or what a rival has bought.
fn show_fiber(_: Staff<Text>, request: Request) -> FiberAccount {
  database.read(request, state => {
    region = state.region
    FiberAccount {
      opening: region.opening_kg,
      fresh_pulp: region.pulp_kg,
      stock: region.market.fiber_kg() + state.mills.all().values().sum(mill => mill.stock_kg()),
      in_use: region.in_use.fiber_kg(),
      sludge: region.sludge_kg,
      waste: region.waste_kg,
    }
  })
}
