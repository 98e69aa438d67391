// These tests break each rule in `State.rules` on purpose. The routes never do, so nothing else
// would notice if a rule were weakened or removed.
import ./lot
import ./production { Costs }

// Returns whether the rules let `user_id` make this edit, in a region where Ann has a mill and
// the week has `time_left` to run.
fn is_allowed(user_id: Str, time_left: Duration = 1h, make_edit: fn(edit State)) -> Bool {
  var before = State {}
  before.mills.insert("ann", Mill { name: "Ann's" })
  before.deadlines.insert(1, Deadline { closes_at: Moment.epoch() + time_left })
  var after = copy before, tx = saved_state.fake_tx(user_id, Moment.epoch())
  make_edit(edit after)
  saved_state.run_rules(before, after, edit tx)
  tx.broken_rule is none
}

test "a player can change only their own mill" {
  expect is_allowed("ann", state => state.mills.remove("ann"))
  expect not is_allowed("bo", state => state.mills.remove("ann"))
  expect not is_allowed("bo", state => state.mills.put("cy", Mill { name: "Cy's" }))
}

fn add_kraft(edit state: State) {
  _ = state.mills.update("ann", mill => mill.receive(lot.kraft, 1, 0))
}

test "no fiber appears or vanishes" {
  expect not is_allowed("ann", state => state.region.pulp_kg += 1)
  expect not is_allowed("ann", state => state.region.waste_kg += 1)
  expect not is_allowed("ann", state => add_kraft(edit state))
  expect is_allowed("ann", state => {
    add_kraft(edit state)
    state.region.pulp_kg += 450
  })
}

// Closes the week with a report that Ann made 5 crowns, and credits her with `credit`.
fn close(edit state: State, weeks: Int = 1, credit: Int = 5) {
  costs = Costs { bales: 1, samples: 1, machine: 1, rent: 1 }
  state.reports.insert(("ann", 1), Report { deliveries: [], sales: 9, costs })
  _ = state.mills.update("ann", mill => mill.profit += credit)
  state.region.week += weeks
}

test "a week closes for every mill" {
  expect not is_allowed("", 0s, state => state.region.week += 1)
}

test "profit changes only by what a closing week reports" {
  expect not is_allowed("", 0s, state => close(edit state, credit: 6))
  expect not is_allowed("ann", state => close(edit state, weeks: 0))
  expect not is_allowed("bo", state => state.mills.put("bo", Mill { name: "Bo's", profit: 1 }))
}

test "weeks close one at a time, and never early" {
  expect is_allowed("", 0s, state => close(edit state))
  expect not is_allowed("", 0s, state => close(edit state, weeks: 2))
  expect not is_allowed("", 1ms, state => close(edit state))
}

test "a removed member's mill and reports are deleted, and nobody else's are" {
  var state = State {}, tx = saved_state.fake_tx("ann", Moment.epoch())
  for owner in ["ann", "bo"] { state.mills.insert(owner, Mill { name: owner }) }
  close(edit state)
  state.remove_member(edit tx, "ann")
  expect state.mills.all().keys() == ["bo"] and state.reports.size() == 0
}
