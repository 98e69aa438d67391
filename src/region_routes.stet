// The routes that show what all of the mills share.
import json { Json }
import server/http { Request, SignedIn, Staff }
import server/verbs { Verbs }
import ./replies { MarketView, OrdersView, RegionView }
import ./state { database }

pub fn add_routes(edit router: http.Router<Text>) {
  router.read("GET /market", show_market)
  router.read("GET /orders", show_orders)
  router.read("GET /region", show_region)
  router.read("GET /fiber", show_fiber)
}

fn show_market(caller: SignedIn<Text>, request: Request) -> MarketView {
  database.read(request, state => replies.market(state, caller.id))
}

fn show_orders(_: SignedIn<Text>, request: Request) -> OrdersView {
  database.read(request, state => replies.orders(state))
}

fn show_region(_: SignedIn<Text>, request: Request) -> RegionView {
  database.read(request, state => replies.region(state))
}

// The first two add up to the same as the rest.
data FiberAccount is Json {
  opening: Int,
  fresh_pulp: Int,
  stock: Int,
  in_use: Int,
  sludge: Int,
  waste: Int,
}

// Only the trainer sees this. Each figure moves by exactly what's in some bales, so even once a
// week has closed, it would tell players a lot's real fiber, or what a rival has bought.
fn show_fiber(_: Staff<Text>, request: Request) -> FiberAccount {
  database.read(request, state => {
    region = state.region
    FiberAccount {
      opening: region.opening_kg,
      fresh_pulp: region.pulp_kg,
      stock: region.market.fiber_kg() + state.mills.all().values().sum(mill => mill.stock_kg()),
      in_use: region.in_use.fiber_kg(),
      sludge: region.sludge_kg,
      waste: region.waste_kg,
    }
  })
}
