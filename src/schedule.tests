import server/scenarios { day, run_command, start, start_command, wait }
import ./main
import ./scenes {
  buy, closes_at, expect_to_start_clock, log_in, new_practice_player, open_mill_uninvited, sign_up,
  wait_for_week,
}

test "a late close keeps the rhythm, unless that would leave under half a week" {
  (schedule, due) = (Schedule { week_length: 10h }, Moment.epoch())
  expect schedule.next_close(due, due + 1s) == due + 10h
  expect schedule.next_close(due, due + 5h) == due + 10h
  expect schedule.next_close(due, due + 6h) == due + 16h
  expect schedule.next_close(due, due + 1000h) == due + 1010h
}

// A scene's `start` can't unset a variable, so this server is given `WEEK` as a command is.
fn with_one_start(week: Str, scene: fn()) {
  server = start_command("WEEK={week} PORT={scenarios.port} DATA=data")
  wait(500ms)
  scene()
  server.signal(:kill)
  expect server.wait_for_exit(1s) == 137
}

test "a start with no WEEK, or an empty one, keeps the week's length" with scenarios {
  scenarios.run(main.main, autostart: false, () => {
    with_one_start("2s", () => expect buy(new_practice_player("ann"), "kraft", 1).status() == 201)
    start([])
    ann = log_in("ann")
    wait_for_week(ann, 2)
    expect closes_at(ann) is some(deadline) and deadline <= Clock.now() + 2s
    wait(3s)
    expect closes_at(ann) is none

    start(["WEEK="])
    _ = expect_to_start_clock(ann, () => buy(ann, "kraft", 1))
  })
}

test "the last good WEEK is kept, even before there's a mill" with scenarios {
  scenarios.run(main.main, autostart: false, () => {
    for week in ["1h", "3s"] {
      with_one_start(week, () => {})
    }

    expect run_command("WEEK=0s DATA=data").exit_code == 2
    start([])
    ann = sign_up("ann")
    _ = expect_to_start_clock(ann, week: 3s, () => open_mill_uninvited(ann, "Alder"))
  })
}

test "a week may last a year, and no longer" with scenarios {
  scenarios.run(main.main, autostart: false, () => {
    expect run_command("WEEK=8761h DATA=data").exit_code == 2
    start(["WEEK=8760h"])
    ann = sign_up("ann")
    _ = expect_to_start_clock(ann, week: day * 365, () => open_mill_uninvited(ann, "Alder"))
  })
}

test "a region that has kept no WEEK has seven days, and a new one doesn't shorten an open week"
    with scenarios {
  scenarios.run(main.main, () => {
    ann = sign_up("ann")
    deadline = expect_to_start_clock(ann, week: 168h, () => open_mill_uninvited(ann, "Alder"))
    start(["WEEK=3s"])
    expect buy(ann, "kraft", 1).status() == 201 and closes_at(ann) == deadline
  })
}
