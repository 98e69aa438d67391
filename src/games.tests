// What the tests share that play the game with no server.
import random { Rng }
import ./mill { Mill }
import ./region { Region }
import ./state { State }

// Week 1 of a region that has one mill.
pub fn new_game() -> (Region, Mill) {
  var region = Region {}, rng = random.new(1)
  region.make_room_for(1, edit rng)
  (region, Mill { name: "Ann's" })
}

// Opens a mill that has its owner's name, with none of the checks on a new one.
pub fn add_mill(edit state: State, owner: Str, edit rng: Rng) {
  state.mills.insert(owner, Mill { name: owner })
  state.region.make_room_for(state.mills.size(), edit rng)
}
