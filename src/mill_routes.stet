// The routes by which a player runs their own mill.
import error
import json { Json }
import random { Rng }
import server/http { Created, Reply, Request, Response, SignedIn }
import server/verbs { Verbs }
import ./mill { Mill, MillName }
import ./state { State, database, max_mills }

pub fn add_routes(edit router: http.Router<Text>) {
  router.write("POST /mill", open_mill)
  router.read("GET /mill", show_mill)
}

data NewMill is Json { name: MillName }
data MillView is Json { name: Text }

fn open_mill(caller: SignedIn<Text>, request: Request, new: NewMill) -> Response {
  database.write(request, caller, (state, tx) => {
    mill = Mill { name: new.name }
    if state.mills.has(tx.user_id) { fail error.conflict("you already have a mill", "has_mill") }
    if state.mills.size() >= max_mills { fail error.conflict("the region is full", "region_full") }
    if state.mills.has_conflict(tx.user_id, mill) {
      fail error.conflict("another mill has that name", "name_taken")
    }

    var rng = new_rng()
    state.mills.insert(tx.user_id, mill)
    state.region.make_room_for(state.mills.size(), edit rng)
    Created(MillView { name: new.name }).respond()
  })
}

fn show_mill(caller: SignedIn<Text>, request: Request) -> MillView {
  database.read(request, state => MillView { name: mill_of(state, caller.id).name })
}

fn mill_of(state: State, owner: Str) -> Mill {
  state.mills.get(owner) else fail error.new(404, "you haven't opened a mill", "no_mill")
}

// Players mustn't be able to predict a lot's water and dirt, so each change gets a new seed.
fn new_rng() -> Rng { random.new(Random.below(Int.max_value())) }
