// These tests break each rule in state_rules.stet on purpose, in that file's order. The routes
// never do, so nothing else would notice if a rule were weakened or removed.
import random
import ./lot
import ./market { Offer }
import ./mill { Bid, Spending, YardBale }
import ./production { Costs }

const used_code: [u8; 32] = [0; 32]
const unused_codes: List<[u8; 32]> = [[1; 32], [2; 32]]

// Returns the rule that stops `user_id` from making this edit, if any does. Ann has the region's
// one mill, Tess is the trainer, and the week has `time_left` to run. If it `is_played`, she has
// taken a sample.
fn broken_rule(
  user_id: Str,
  time_left: Duration = 1h,
  is_played: Bool = true,
  make_edit: fn(edit State),
) -> Text? {
  var before = State {}, rng = random.new(1)
  before.mills.insert("ann", Mill {
    name: "Ann's",
    spent: Spending { samples: if is_played { 15 } else { 0 } },
  })

  before.region.make_room_for(1, edit rng)
  before.reports.insert(("ann", 0), profit_of_five())
  before.has_had_trainer = true
  before.invitations.insert(used_code, Invitation { is_used: true })
  for code in unused_codes { before.invitations.insert(code, Invitation {}) }
  before.deadlines.insert(1, Deadline { closes_at: Moment.epoch() + time_left })
  role = if user_id == "tess" { trainer.role } else { 0 }
  var after = copy before, tx = saved_state.fake_tx(user_id, Moment.epoch(), role)
  make_edit(edit after)
  saved_state.run_rules(before, after, edit tx)
  tx.broken_rule.map(name => "{name}")
}

fn is_allowed(user_id: Str, time_left: Duration = 1h, make_edit: fn(edit State)) -> Bool {
  broken_rule(user_id, time_left, true, make_edit) is none
}

fn use_up(edit state: State, code: [u8; 32]) {
  state.invitations.put(code, Invitation { is_used: true })
}

fn open_mill(edit state: State, mills: Int) {
  var rng = random.new(2)
  state.mills.put("bo", Mill { name: "Bo's" })
  use_up(edit state, unused_codes[0])
  state.region.make_room_for(mills, edit rng)
}

fn profit_of_five() -> Report {
  Report { deliveries: [], sales: 9, costs: Costs { bales: 1, samples: 1, machine: 1, rent: 1 } }
}

// Closes the week with a report that Ann made 5 crowns, and credits her with `credit`.
fn close(edit state: State, weeks: Int = 1, credit: Int = 5) {
  state.reports.insert(("ann", 1), profit_of_five())
  _ = state.mills.update("ann", mill => mill.profit += credit)
  advance(edit state, weeks)
}

fn advance(edit state: State, weeks: Int) {
  state.region.week += weeks
  if weeks > 0 { state.region.orders = state.region.next_orders }
  state.deadlines.put(state.region.week, Deadline { closes_at: Moment.epoch() + 1h })
}

// Rule 1: no fiber appears or vanishes.

fn add_kraft(edit state: State) {
  _ = state.mills.update("ann", mill => mill.receive(lot.kraft, 1, 0))
}

// Gives Ann a bale that its lot keeps too, and returns the fiber in it.
fn copy_boxes(edit state: State) -> Int {
  boxes = state.region.market.offers[0].lot
  _ = state.mills.update("ann", mill => mill.receive(boxes, 1, 0))
  boxes.bale.fiber.kg()
}

test "no fiber appears or vanishes" {
  rule = "no fiber appears or vanishes"
  expect broken_rule("ann", state => state.region.pulp_kg += 1) == rule
  expect broken_rule("ann", state => state.region.waste_kg += 1) == rule
  expect broken_rule("ann", state => add_kraft(edit state)) == rule
  expect is_allowed("ann", state => {
    add_kraft(edit state)
    state.region.pulp_kg += 450
  })
}

// Each of the edits in the next three tests keeps the balance.
test "sludge and waste never come back" {
  rule = "sludge and waste never come back"
  expect broken_rule("ann", state => {
    add_kraft(edit state)
    state.region.waste_kg -= 450
  }) == rule

  expect broken_rule("ann", state => {
    state.region.sludge_kg -= 1
    state.region.waste_kg += 1
  }) == rule
}

test "fresh pulp enters only as bales in a yard" {
  rule = "fresh pulp enters only as bales in a yard"
  expect broken_rule("ann", state => state.region.pulp_kg += copy_boxes(edit state)) == rule
  expect broken_rule("ann", state => {
    state.region.pulp_kg += 450
    state.region.waste_kg += 450
  }) == rule
}

test "other fiber enters only with a new mill's town" {
  rule = "other fiber enters only with a new mill's town"
  expect is_allowed("bo", state => open_mill(edit state, 2))
  expect broken_rule("bo", state => for mills in [2, 3] { open_mill(edit state, mills) }) == rule
  expect broken_rule("ann", state => state.region.opening_kg += copy_boxes(edit state)) == rule
  expect broken_rule("ann", state => state.region.towns += 1) == rule
  expect broken_rule("bo", state => {
    open_mill(edit state, 2)
    state.region.opening_kg += 5000
    state.region.waste_kg += 5000
  }) == rule
}

// Rule 4: a roll is paid for if it meets every limit.

test "orders stand until their week closes" {
  rule = "orders stand until their week closes"
  expect broken_rule("ann", state => state.region.orders[0].price -= 1) == rule
  expect broken_rule("ann", state => state.region.orders[0].limits.min_kg += 1) == rule
}

test "the next orders become next week's, unchanged" {
  rule = "the next orders become next week's, unchanged"
  expect broken_rule("ann", state => state.region.next_orders[0].price -= 1) == rule
  expect broken_rule("", 0s, state => {
    close(edit state)
    state.region.orders[0].limits.min_kg += 1
  }) == rule
}

test "a report is written as its week closes, and never edited" {
  rule = "a report is written as its week closes, and never edited"
  expect broken_rule("ann", state => close(edit state, weeks: 0, credit: 0)) == rule
  expect broken_rule("", 0s, state => {
    close(edit state)
    _ = state.reports.update(("ann", 0), report => report.sales += 1)
  }) == rule
}

test "a report is kept until it expires or its owner leaves" {
  rule = "a report is kept until it expires or its owner leaves"
  expect broken_rule(each("ann", "bo"), state => state.reports.remove(("ann", 0))) == rule
  expect broken_rule("", 0s, state => {
    close(edit state)
    state.reports.remove(("ann", 0))
  }) == rule

  expect is_allowed("ann", state => {
    state.mills.remove("ann")
    state.reports.remove(("ann", 0))
  })
}

test "profit changes only by what a closing week reports" {
  rule = "profit changes only by what a closing week reports"
  expect broken_rule("", 0s, state => close(edit state, credit: 6)) == rule
  expect broken_rule("ann", state => _ = state.mills.update("ann", mill => mill.profit += 5))
    == rule
  expect not is_allowed("ann", state => close(edit state, weeks: 0))
  expect broken_rule("bo", state => {
    open_mill(edit state, 2)
    _ = state.mills.update("bo", mill => mill.profit = 1)
  }) == rule
}

// Rule 5: a mill gets the bales that it pays for.

test "a lot is listed once, and never changes or gets dearer" {
  rule = "a lot is listed once, and never changes or gets dearer"
  expect is_allowed("ann", state => state.region.market.offers[0].price -= 1)
  expect broken_rule("ann", state => state.region.market.offers[0].price += 1) == rule
  expect broken_rule("ann", state => state.region.market.offers[0].lot.bale.brightness -= 1) == rule
  expect broken_rule("ann", state => {
    sold_out = Offer { ..state.region.market.offers[0], bales: 0 }
    state.region.market.offers.push(sold_out)
  }) == rule
}

test "a mill's bills and hauling stand until the close" {
  rule = "a mill's bills and hauling stand until the close"
  expect broken_rule("ann", state => _ = state.mills.update("ann", mill => mill.spent.bales -= 1))
    == rule
  expect broken_rule("ann", state => _ = state.mills.update("ann", mill => mill.spent.bales += 1))
    == rule
  expect broken_rule("ann", state => _ = state.mills.update("ann", mill => mill.spent.samples -= 1))
    == rule
  expect broken_rule("ann", state => _ = state.mills.update("ann", mill => mill.hauled -= 1))
    == rule
  expect is_allowed("ann", state => _ = state.mills.update("ann", mill => mill.spent.samples += 15))
}

fn bid_for(edit state: State, bales: mill.BaleCount, in_yard: Size) {
  _ = state.mills.update("ann", mill => {
    mill.bids = [Bid { lot: "1-boxes-town", bales, price: 80 }]
    mill.yard.grow_by(in_yard, YardBale { lot: lot.kraft })
  })

  state.region.pulp_kg += 450 * in_yard
}

test "a mill has room for all that it bids for" {
  rule = "a mill has room for all that it bids for"
  expect is_allowed("ann", state => bid_for(edit state, 28, in_yard: 52))
  expect broken_rule("ann", state => bid_for(edit state, 28, in_yard: 53)) == rule
  expect broken_rule("ann", state => bid_for(edit state, 29, in_yard: 0)) == rule
}

// Rule 6: rivals can't change a mill.

test "a player can change only their own mill" {
  expect is_allowed("ann", state => state.mills.remove("ann"))
  expect not is_allowed("bo", state => state.mills.remove("ann"))
  expect not is_allowed("bo", state => state.mills.put("cy", Mill { name: "Cy's" }))
}

// Rule 7: a week closes once, if anyone played.

test "weeks close one at a time, and never early" {
  expect is_allowed("", 0s, state => close(edit state))
  expect broken_rule("", 0s, state => close(edit state, weeks: 2)) == "weeks close one at a time"
  expect broken_rule("", 1ms, state => close(edit state)) == "a week never closes early"
}

test "a week in which nobody played never closes" {
  expect broken_rule("", 0s, is_played: false, state => close(edit state))
    == "a week in which nobody played never closes"
}

test "a week closes for every mill" {
  expect broken_rule("", 0s, state => advance(edit state, 1)) == "a week closes for every mill"
}

test "each week gets a deadline, which stands unless it passes idle" {
  rule = "each week gets a deadline, which stands unless it passes idle"
  expect broken_rule("ann", state => state.deadlines.put(1, Deadline { closes_at: Moment.epoch() }))
    == rule
  expect broken_rule("ann", state => state.deadlines.remove(1)) == rule
  expect broken_rule("", 0s, state => state.deadlines.remove(1)) == rule
  expect broken_rule("", 1ms, is_played: false, state => state.deadlines.remove(1)) == rule
  expect broken_rule("", 0s, is_played: false, state => state.deadlines.remove(1)) is none
  expect broken_rule("", 0s, state => {
    close(edit state)
    state.deadlines.remove(2)
  }) == rule
}

// Rule 8: only the trainer invites.

test "only the trainer invites" {
  expect is_allowed("tess", state => state.invitations.insert([3; 32], Invitation {}))
  expect broken_rule(each("ann", ""), state => state.invitations.insert([3; 32], Invitation {}))
    == "only the trainer invites"
}

// Rule 9: an invitation opens one mill at most.

test "a region that has had a trainer never opens to all" {
  expect broken_rule("tess", state => state.has_had_trainer = false)
    == "a region that has had a trainer never opens to all"
}

test "an invitation is kept, and once used stays used" {
  rule = "an invitation is kept, and once used stays used"
  expect broken_rule("tess", state => state.invitations.put(used_code, Invitation {})) == rule
  expect broken_rule("tess", state => state.invitations.remove(each(used_code, unused_codes[0])))
    == rule
}

// Opens a mill for `owner`, and marks those codes as used.
fn admit(edit state: State, owner: Str, codes: [[u8; 32]]) {
  state.mills.insert(owner, Mill { name: owner })
  for code in codes { use_up(edit state, code) }
}

test "each new mill uses one invitation, and nothing else uses any" {
  rule = "each new mill uses one invitation, and nothing else uses any"
  expect is_allowed("bo", state => admit(edit state, "bo", unused_codes[..1]))
  expect broken_rule("bo", state => admit(edit state, "bo", [])) == rule
  expect broken_rule("tess", state => admit(edit state, "tess", [])) == rule
  expect broken_rule("bo", state => admit(edit state, "bo", [used_code])) == rule
  expect broken_rule("bo", state => admit(edit state, "bo", unused_codes)) == rule
  expect broken_rule("bo", state => use_up(edit state, unused_codes[0])) == rule
  expect broken_rule("", 0s, state => {
    close(edit state)
    admit(edit state, "bo", [])
    state.reports.insert(("bo", 1), Report { ..profit_of_five(), sales: 4 })  // with no profit
  }) == rule
}

// Rule 12: a week's length changes only when someone sets `WEEK`.

test "no player and no close changes a week's length" {
  rule = "no player and no close changes a week's length"
  shorter = Schedule { week_length: 1s }
  expect is_allowed("", state => state.schedule = shorter)
  expect broken_rule(each("ann", "tess"), state => state.schedule = shorter) == rule
  expect broken_rule("", 0s, state => {
    close(edit state)
    state.schedule = shorter
  }) == rule
}

// Rule 13: a leaver's mill is gone.

test "a removed member's mill and reports are deleted, and nobody else's are" {
  var state = State {}
  for owner in ["ann", "bo"] { state.mills.insert(owner, Mill { name: owner }) }
  close(edit state)
  state.remove_mill("ann")
  expect state.mills.all().keys() == ["bo"] and state.reports.size() == 0
}
