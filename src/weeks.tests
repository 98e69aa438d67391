import ./mill { Mill }

test "a late close keeps the rhythm, unless that would leave under half a week" {
  (schedule, due) = (Schedule { week_length: 10h }, Moment.epoch())
  expect schedule.next_close(due, due + 1s) == due + 10h
  expect schedule.next_close(due, due + 5h) == due + 10h
  expect schedule.next_close(due, due + 6h) == due + 16h
  expect schedule.next_close(due, due + 1000h) == due + 1010h
}

test "a mill keeps five years of reports, and only the samples that it can still use" {
  var state = State {}, mill = Mill { name: "Ann's" }, rng = random.new(1)
  state.region.make_room_for(1, edit rng)
  buying.buy(edit state.region, edit mill, "1-news-town", 1)
  for lot in ["1-news-town", "1-boxes-town"] {
    _ = buying.sample(state.region, edit mill, lot, edit rng)
  }

  state.mills.insert("ann", mill)
  for _ in 0..262 { close_week(edit state, edit rng) }
  expect state.reports.size() == 260
    and state.reports.has(("ann", 3))
    and state.history.size() == 260
  expect state.mills.get("ann")?.notebook.samples.keys() == ["1-news-town"]
}
