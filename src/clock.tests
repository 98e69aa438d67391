// Scenes about when the clock runs.
import runtime
import sim
import tasks
import server/scenarios { TestClient, kill, move_clock, power_loss, run_command, start, wait }
import ./main
import ./mill { Mill, Spending }
import ./scenes {
  bid, buy, class_week, closes_at, expect_fiber_adds_up, expect_to_start_clock, in_class,
  in_practice, new_practice_player, new_trainee, open_mill, open_mill_uninvited, plan_linerboard,
  sample, sample_and_wait, set_recipe, sign_up, try_blend, wait_until_time_left,
}

with scenarios

test "a break costs no rent, and leaves the wastepaper on sale" {
  in_practice(() => {
    ann = new_practice_player("ann")
    expect buy(ann, "1-boxes-town", 10).status() == 201
    wait(20s)
    expect ann.get("/mill").int_at("profit") == -840
    expect ann.get("/market").text_at("lots.0.lot") == "1-boxes-town"
  })
}

fn all_that_is_shown(viewer: TestClient) -> List<Text> {
  ["/mill", "/market", "/orders", "/reports", "/history"].map(path => viewer.get(path).body)
}

fn expect_close_at(viewer: TestClient, deadline: Moment, week: Int) {
  wait(deadline - Clock.now() - 50ms)
  expect viewer.get("/region").int_at("week") == week
  wait(100ms)
  expect viewer.get("/region").int_at("week") == week + 1
}

test "an idle week stays open and as it was, through a refusal and a restart, until someone plays" {
  in_practice(() => {
    ann = new_practice_player("ann")
    shown = all_that_is_shown(ann)
    wait(7s)
    expect closes_at(ann) is none and all_that_is_shown(ann) == shown
    market = ann.get("/market")
    expect [0, 1, 2].map(
      i => (market.int_at("lots.{i}.bales_left"), market.int_at("lots.{i}.price"))
    ) == [(16, 80), (12, 70), (12, 130)]
    expect buy(ann, "1-boxes-town", 17).text_at("error") == "sold_out"
    start([])
    expect closes_at(ann) is none and all_that_is_shown(ann) == shown

    expect_close_at(ann, expect_to_start_clock(ann, () => buy(ann, "1-boxes-town", 10)), week: 1)
    expect ann.get("/mill").int_at("profit") == -840
    shown_in_week_2 = all_that_is_shown(ann)
    wait(7s)
    expect closes_at(ann) is none and all_that_is_shown(ann) == shown_in_week_2
    expect ann.get("/reports").int_at("reports.size") == 1
    expect ann.get("/market")
      .json_at("lots.0")
      .ends_with(`"price":72,"on_tender":false,"bales_left":6}`)

    deadline = expect_to_start_clock(ann, () => set_recipe(ann, "2-fluting", "1-boxes-town", 10))
    expect_close_at(ann, deadline, week: 2)
    expect ann.get("/reports").text_at("reports.0.rolls.0.order.id") == "2-fluting"
  })
}

test "one sample closes the week on time, for every mill" {
  in_practice(() => {
    (ann, bo) = (new_practice_player("ann"), new_practice_player("bo"))
    deadline = closes_at(ann) else panic("the first mill starts the clock")
    wait(1s)
    expect sample(ann, "1-boxes-town").status() == 201
    expect_close_at(bo, deadline, week: 1)
    expect [ann, bo].map(player => player.get("/reports").int_at("reports.0.profit")) == [-15, 0]
  })
}

test "a purchase closes its week even if the buyer leaves, and a canceled recipe doesn't" {
  in_practice(() => {
    (ann, bo) = (new_practice_player("ann"), new_practice_player("bo"))
    expect buy(bo, "kraft", 1).status() == 201
    wait(3s)
    expect set_recipe(bo, "2-fluting", "kraft", 1).status() == 200
    expect bo.delete("/recipes/2-fluting").status() == 204
    wait(7s)
    expect ann.get("/region").int_at("week") == 2 and closes_at(ann) is none

    expect buy(bo, "kraft", 1).status() == 201 and bo.delete("/me").status() == 204
    wait(7s)
    expect ann.get("/region").int_at("week") == 3 and closes_at(ann) is none
  })
}

test "a retry of a purchase that was already made doesn't start the clock" {
  in_practice(() => {
    ann = new_practice_player("ann").with_header("idempotency-key", "key-1")
    for _ in 0..2 {
      expect buy(ann, "kraft", 1).status() == 201
      wait(7s)
    }

    expect ann.get("/region").int_at("week") == 2 and closes_at(ann) is none
  })
}

test "a purchase that comes after an idle deadline, but before the job, gets a whole week" {
  in_practice(() => {
    ann = new_practice_player("ann")
    move_clock(1h)  // The job takes a while to notice this.
    expect closes_at(ann) is not none
    expect buy(ann, "kraft", 1).status() == 201
    wait(1900ms)
    expect ann.get("/region").int_at("week") == 1
    wait(1s)
    expect ann.get("/region").int_at("week") == 2
  })
}

test "rivals who race with an idle deadline close that week once" {
  in_practice(() => {
    rivals = [new_practice_player("ann"), new_practice_player("bo")]
    wait_until_time_left(rivals[0], each(1s, 2ms, 0s))
    _ = simulate(only: [], () => tasks.map_index(2, i => buy(rivals[i], "kraft", 1)))

    // A purchase may miss the close that the other's brings, and so make a second week.
    wait(1m)
    reports = rivals.map(rival => rival.get("/reports"))
    weeks = reports[0].int_at("reports.size")
    expect rivals[0].get("/region").int_at("week") == weeks + 1 and closes_at(rivals[0]) is none
    bills = reports.map(each => List.filled_by(weeks, i => each.int_at("reports.{i}.costs.bales")))
    expect bills.map(bill => bill.sum()) == [320, 320]
    expect every i in 0..weeks { bills[0][i] + bills[1][i] > 0 }
  })
}

test "whatever fails at an idle deadline, the clock stops and nothing else changes" {
  in_class(() => {
    ann = new_trainee("ann")
    shown = all_that_is_shown(ann)
    wait(class_week - 1m)
    simulate(() => wait(2m))
    wait(10m)
    expect closes_at(ann) is none and all_that_is_shown(ann) == shown
  })
}

test "a week doesn't close while a mill's owner has no account" {
  sim.allow_panics(1)
  tasks.isolated(() => {
    var state = State {}
    state.mills.insert("ann", Mill { name: "Ann's", spent: Spending { samples: 15 } })
    state.deadlines.insert(1, Deadline { closes_at: Moment.epoch() })
    on_deadline(edit state, saved_state.fake_tx("", Moment.epoch()), 1)
  }) catch _ {
    expect (runtime.last_stop()?.message else "").contains("a leaver's mill is still open")
    return
  }

  panic("the week closed")
}

// README.md's rules for the clock, worked out from just which requests were accepted.
data Model {
  week_length: Duration = model_week,
  week: Int = 1,
  deadline: Moment? = none,
  has_spent: Bool = false,
  recipes: Set<Text> = Set(),
  bidders: Set<Text> = Set(),
}

const model_week = 10s

fn Model.start_clock(edit self) {
  if @deadline is none { @deadline = Clock.now() + @week_length }
}

fn Model.catch_up(edit self, was_down: Bool = false) {
  while @deadline is some(deadline) and deadline <= Clock.now() {
    if @has_spent or not @recipes.is_empty() or not @bidders.is_empty() {
      self = Model {
        week_length: @week_length,
        week: @week + 1,
        deadline: (if was_down { Clock.now() } else { deadline }) + @week_length,
      }
    } else {
      @deadline = none
    }
  }
}

// The model knows a time only to within the length of a request, so it never looks near a deadline.
fn Model.wait(edit self, pause: Duration) {
  wait(pause)
  @catch_up()
  wait(300ms)
  while @deadline is some(deadline) and deadline < Clock.now() + 300ms {
    wait(600ms)
    @catch_up()
  }
}

type Player = ann | bo
type Act = open | buy | buy_too_many | sample | plan | cancel | bid | withdraw | try_blend | leave
type WeekSetting = empty | usual | shorter

type Step =
  | act(Player, Act)
  | short_pause
  | long_pause
  | restart(WeekSetting)
  | outage(WeekSetting)
  | bad_start

fn Model.start_server(edit self, setting: WeekSetting) {
  if setting is :empty { return start(["WEEK="]) }
  @week_length = if setting is :usual { model_week } else { 7s }
  start(["WEEK={@week_length}"])
}

fn Model.act(edit self, edit client: TestClient, name: Str, what: Act) {
  order = "{@week}-fluting"
  reply = match what {
    :open => open_mill_uninvited(client, name)
    :buy => buy(client, "kraft", 1)
    :buy_too_many => buy(client, "1-boxes-town", 29)
    :sample => sample(client, "1-boxes-town")
    :plan => set_recipe(client, order, "kraft", 1)
    :cancel => client.delete("/recipes/{order}")
    :bid => bid(client, "{@week}-boxes-town", 1, 1000)
    :withdraw => client.delete("/bids/{@week}-boxes-town")
    :try_blend => try_blend(client, order, [("kraft", 1)])
    :leave => client.call("DELETE", "/me", "\{\"password\":\"{name} password\"}")
  }

  if reply.status() >= 400 { return }
  if what is :open | :buy | :sample | :plan | :bid { @start_clock() }
  if what is :buy | :sample { @has_spent = true }
  if what is :plan { @recipes.add(name) }
  if what is :cancel | :leave { _ = @recipes.swap_remove(name) }
  if what is :bid { @bidders.add(name) }
  if what is :withdraw | :leave { _ = @bidders.swap_remove(name) }
  if what is :leave { client = sign_up(name) }
}

test "in any game, the week and its deadline are those of a plain model" (steps: [Step; 24]) {
  scenarios.run(main.main, settings: ["WEEK={model_week}"], () => {
    // Both begin with a bale, so that a recipe can be all that happens in a later week.
    var model = Model {}, clients = Player.all.map(player => sign_up(player.name))
    for player in Player.all {
      for what in [Act.open, Act.buy] { model.act(edit clients[Int(player)], player.name, what) }
    }

    for step in steps {
      match step {
        :act(player, what) => model.act(edit clients[Int(player)], player.name, what)
        :short_pause => model.wait(model_week / 3)
        :long_pause => model.wait(model_week)
        :restart(setting) => model.start_server(setting)
        :outage(setting) => {
          power_loss()
          wait(model_week * 2)
          model.start_server(setting)
          model.catch_up(was_down: true)
        }
        :bad_start => {
          kill()
          expect run_command("WEEK=500ms").exit_code == 2
          model.start_server(:empty)
        }
      }

      model.wait(0s)
      expect clients[0].get("/region").int_at("week") == model.week
      match (closes_at(clients[0]), model.deadline) {
        (some(shown), some(due)) => expect due - 100ms < shown < due + 100ms
        (shown, due) => expect shown == due
      }
    }
  })
}

test "whatever fails as a week closes, it closes once for every mill" {
  in_class(() => {
    rivals = [new_trainee("ann"), new_trainee("bo")]
    profits = rivals.map(rival => plan_linerboard(rival))
    wait(class_week - 1m)
    simulate(() => wait(2m))

    wait(10m)
    expect rivals[0].get("/region").int_at("week") == 2
    expect rivals.map(rival => rival.get("/mill").int_at("profit")) == profits
    expect_fiber_adds_up()
  })
}

test "the clock waits for the first mill, and an outage costs no weeks" {
  in_class(() => {
    ann = sign_up("ann")
    wait(class_week * 3)
    expect open_mill(ann, "ann").int_at("week") == 1
    expect buy(ann, "kraft", 1).status() == 201

    kill()
    wait(class_week * 5)
    start([])
    wait(1m)
    sample_and_wait(ann, class_week - 2m)
    expect ann.get("/region").int_at("week") == 2
    wait(2m)
    expect ann.get("/region").int_at("week") == 3
  })
}
