// Opening a mill.
import random { Rng }
import ./invitations
import ./mill { Mill }
import ./mill_name { NewName }
import ./refusal { Refusal }
import ./state { State }

// A week closes for every mill in one change, which this keeps short.
const max_mills = 200

// Returns the new mill. The invitation is used up before the other refusals are looked for, so a
// refusal has to undo the whole change.
pub fn open(edit state: State, owner: Str, name: NewName, code: Text?, edit rng: Rng) -> Mill {
  invitations.admit(edit state, code)
  if state.mills.has(owner) { fail Refusal.has_mill }
  if state.mills.size() >= max_mills { fail Refusal.region_full }
  if is_name_taken(state, name) { fail Refusal.name_taken }

  mill = Mill { name }
  state.mills.insert(owner, mill)
  state.region.make_room_for(state.mills.size(), edit rng)
  mill
}

fn is_name_taken(state: State, name: Str) -> Bool {
  key = mill_name.taken_key(name)
  for row in state.mills.all() {
    if mill_name.taken_key(row.value().name) == key { return true }
  }

  false
}
