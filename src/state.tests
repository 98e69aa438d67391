// These tests break each rule in `State.rules` on purpose. The routes never do, so nothing else
// would notice if a rule were weakened or removed.
import ./lot

// Returns whether the rules let `user_id` make this edit, in a region where Ann has a mill and
// the week has `time_left` to run.
fn is_allowed(user_id: Str, time_left: Duration = 1h, make_edit: fn(edit State)) -> Bool {
  var before = State {}
  before.mills.insert("ann", Mill { name: "Ann's" })
  before.deadlines.insert(1, Deadline { closes_at: Moment.epoch() + time_left })
  var after = copy before, tx = saved_state.fake_tx(user_id, Moment.epoch())
  make_edit(edit after)
  saved_state.run_rules(before, after, edit tx)
  tx.broken_rule is none
}

test "a player can change only their own mill" {
  expect is_allowed("ann", state => state.mills.remove("ann"))
  expect not is_allowed("bo", state => state.mills.remove("ann"))
  expect not is_allowed("bo", state => state.mills.put("cy", Mill { name: "Cy's" }))
}

fn add_kraft(edit state: State) {
  _ = state.mills.update("ann", mill => mill.receive(lot.kraft, 1, 0))
}

test "no fiber appears or vanishes" {
  expect not is_allowed("ann", state => state.region.pulp_kg += 1)
  expect not is_allowed("ann", state => state.region.waste_kg += 1)
  expect not is_allowed("ann", state => add_kraft(edit state))
  expect is_allowed("ann", state => {
    add_kraft(edit state)
    state.region.pulp_kg += 450
  })
}

test "weeks close one at a time, and never early" {
  expect is_allowed("", 0s, state => state.region.week += 1)
  expect not is_allowed("", 0s, state => state.region.week += 2)
  expect not is_allowed("", 1ms, state => state.region.week += 1)
}
