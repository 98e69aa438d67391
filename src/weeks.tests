import ./mill { Mill }
import ./recipe { Ingredient }

test "a late close keeps the rhythm, unless that would leave under half a week" {
  (schedule, due) = (Schedule { week_length: 10h }, Moment.epoch())
  expect schedule.next_close(due, due + 1s) == due + 10h
  expect schedule.next_close(due, due + 5h) == due + 10h
  expect schedule.next_close(due, due + 6h) == due + 16h
  expect schedule.next_close(due, due + 1000h) == due + 1010h
}

test "a mill keeps five years of reports, and only the samples that it can still use" {
  var state = State {}, mill = Mill { name: "Ann's" }, rng = random.new(1)
  state.region.make_room_for(1, edit rng)
  buying.buy(edit state.region, edit mill, "1-news-town", 1)
  for lot in ["1-news-town", "1-boxes-town"] {
    _ = buying.sample(state.region, edit mill, lot, edit rng)
  }

  state.mills.insert("ann", mill)
  for _ in 0..262 { close_week(edit state, edit rng) }
  expect state.reports.size() == 260
    and state.reports.has(("ann", 3))
    and state.history.size() == 260
  expect state.mills.get("ann")?.notebook.samples.keys() == ["1-news-town"]
}

// Plays three weeks of a mill that makes one roll of fluting from `lot`, and returns the strength
// of the boxes that come back.
fn strength_of_returns(lot: Str) -> Int {
  var state = State {}, mill = Mill { name: "Ann's" }, rng = random.new(1)
  state.region.make_room_for(1, edit rng)
  buying.buy(edit state.region, edit mill, lot, 14)
  _ = recipe.set(state.region, edit mill, "1-fluting", [Ingredient { lot, bales: 14 }])
  state.mills.insert("ann", mill)
  for _ in 0..3 { close_week(edit state, edit rng) }

  at = state.region.market.find("4-boxes-town") else panic("the roll didn't come back")
  state.region.market.offers[at].lot.bale.fiber.without_fines().strength()
}

test "the shared supply is stronger after fresh pulp than after old boxes" {
  expect strength_of_returns("kraft") == 80
  expect strength_of_returns("1-boxes-town") < 60
}
