// The routes by which a player runs their own mill. A refusal undoes its whole change, so it
// neither uses up an invitation nor starts the clock.
import json { Json }
import server/http { Created, Reply, Request, Response, SignedIn }
import server/saved_state
import server/verbs { Verbs }
import ./bale { Crowns, Impurities }
import ./bidding
import ./buying
import ./clock
import ./lab
import ./mill { BaleCount, Bid, BidPrice, Mill }
import ./mill_name { NewName }
import ./opening
import ./recipe { Blend }
import ./refusal { Refusal }
import ./replies { TrialView }
import ./seeds
import ./state { State, database }
import ./views { BidView, MillView, RecipeView }

pub fn add_routes(edit router: http.Router<Text>) {
  router.write("POST /mill", open_mill)
  router.read("GET /mill", show_mill)
  router.write("POST /purchases", buy)
  router.write("POST /samples", sample)
  router.write("PUT /recipes/:order", set_recipe)
  router.write("DELETE /recipes/:order", cancel_recipe)
  router.write("POST /trials", try_blend)
  router.write("PUT /bids/:lot", set_bid)
  router.write("DELETE /bids/:lot", withdraw_bid)
}

data NewMill is Json { name: NewName, invitation: Text? }

fn open_mill(caller: SignedIn<Text>, request: Request, new: NewMill) -> Response {
  database.write(request, caller, (state, tx) => {
    clock.start_if_stopped(edit state, tx.now)
    var rng = seeds.new_rng()
    mill = opening.open(edit state, tx.user_id, new.name, new.invitation, edit rng) catch e {
      fail e.error()
    }

    Created(MillView(state.region, mill)).respond()
  })
}

fn show_mill(caller: SignedIn<Text>, request: Request) -> MillView {
  database.read(request, state => replies.own_mill(state, caller.id))
    else fail Refusal.no_mill.error()
}

data Purchase is Json { lot: Text, bales: BaleCount }

fn buy(caller: SignedIn<Text>, request: Request, purchase: Purchase) -> Response {
  database.write(request, caller, (state, tx) => {
    clock.start_if_stopped(edit state, tx.now)
    var mill = mill_of(state, tx.user_id)
    buying.buy(edit state.region, edit mill, purchase.lot, purchase.bales) catch e {
      fail e.error()
    }

    state.mills.put(tx.user_id, mill)
    Created(MillView(state.region, mill)).respond()
  })
}

data NewSample is Json { lot: Text }
data SampleView is Json { water_kg: Int, dirt_kg: Int, fee: Crowns }

fn sample(caller: SignedIn<Text>, request: Request, new: NewSample) -> Response {
  database.write(request, caller, (state, tx) => {
    clock.start_if_stopped(edit state, tx.now)
    var mill = mill_of(state, tx.user_id), rng = seeds.new_rng()
    Impurities { water_kg, dirt_kg } = buying.sample(
      state.region,
      edit mill,
      new.lot,
      edit rng,
    ) catch e {
      fail e.error()
    }

    state.mills.put(tx.user_id, mill)
    Created(SampleView { water_kg, dirt_kg, fee: lab.sample_fee }).respond()
  })
}

data NewRecipe is Json { blend: Blend }

fn set_recipe(caller: SignedIn<Text>, request: Request, order: Str, new: NewRecipe) -> Response {
  database.write(request, caller, (state, tx) => {
    clock.start_if_stopped(edit state, tx.now)
    var mill = mill_of(state, tx.user_id)
    wanted = recipe.set(state.region, edit mill, order, new.blend) catch e { fail e.error() }
    state.mills.put(tx.user_id, mill)
    http.json_of(200, RecipeView(mill.known_bales(), mill.notebook, wanted))
  })
}

fn cancel_recipe(caller: SignedIn<Text>, request: Request, order: Str) -> Response {
  database.write(request, caller, (state, tx) => {
    var mill = mill_of(state, tx.user_id)
    recipe.cancel(edit mill, order) catch e { fail e.error() }
    state.mills.put(tx.user_id, mill)
    http.empty(204)
  })
}

data NewTrial is Json { order: Text, blend: Blend }

// This only reads, but it's added as a write. `two_worlds` sends a read every id in every input,
// and for this body that's more than a test may hold.
fn try_blend(caller: SignedIn<Text>, request: Request, new: NewTrial) -> TrialView {
  claim never uses saved_state.Store except [saved_state.Database.read]

  database.read(request, state => {
    replies.try_blend(state, caller.id, new.order, new.blend) catch e { fail e.error() }
  })
}

data NewBid is Json { bales: BaleCount, price: BidPrice }

fn set_bid(caller: SignedIn<Text>, request: Request, lot: Str, new: NewBid) -> Response {
  database.write(request, caller, (state, tx) => {
    clock.start_if_stopped(edit state, tx.now)
    var mill = mill_of(state, tx.user_id)
    bid = Bid { lot, bales: new.bales, price: new.price }
    bidding.set(state.region, edit mill, bid) catch e { fail e.error() }
    state.mills.put(tx.user_id, mill)
    http.json_of(200, BidView(bid))
  })
}

fn withdraw_bid(caller: SignedIn<Text>, request: Request, lot: Str) -> Response {
  database.write(request, caller, (state, tx) => {
    var mill = mill_of(state, tx.user_id)
    bidding.withdraw(edit mill, lot) catch e { fail e.error() }
    state.mills.put(tx.user_id, mill)
    http.empty(204)
  })
}

fn mill_of(state: State, owner: Str) -> Mill {
  state.mills.get(owner) else fail Refusal.no_mill.error()
}
