// Scenes about when the clock runs.
import time
import server/scenarios { TestClient, kill, start, wait }
import ./main
import ./scenes { buy, open_mill_uninvited, sample, set_recipe, sign_up, with_no_trainer }

with scenarios

fn new_player(name: Str) -> TestClient {
  player = sign_up(name)
  expect open_mill_uninvited(player, name).status() == 201
  player
}

test "a break costs no rent, and leaves the wastepaper on sale" {
  with_no_trainer(() => {
    ann = new_player("ann")
    expect buy(ann, "1-boxes-town", 10).status() == 201
    wait(20s)
    expect ann.get("/mill").int_at("profit") == -840
    expect ann.get("/market").text_at("lots.0.lot") == "1-boxes-town"
  })
}

fn closes_at(viewer: TestClient) -> Moment? {
  region = viewer.get("/region")
  if not region.contains("closes_at") { return none }
  time.parse(region.text_at("closes_at")) else panic("that's a time")
}

// README.md's rules for the clock, worked out from just which requests were accepted.
data Model {
  week: Int = 1,
  deadline: Moment? = none,
  has_spent: Bool = false,
  recipes: Set<Text> = Set(),
}

const model_week = 10s

fn Model.start_clock(edit self) {
  if @deadline is none { @deadline = Clock.now() + model_week }
}

fn Model.catch_up(edit self, was_down: Bool = false) {
  while @deadline is some(deadline) and deadline <= Clock.now() {
    if @has_spent or not @recipes.is_empty() {
      self = Model {
        week: @week + 1,
        deadline: (if was_down { Clock.now() } else { deadline }) + model_week,
      }
    } else {
      @deadline = none
    }
  }
}

// The model knows a time only to within the length of a request, so it never looks near a deadline.
fn Model.wait(edit self, pause: Duration) {
  wait(pause)
  @catch_up()
  wait(300ms)
  while @deadline is some(deadline) and deadline < Clock.now() + 300ms {
    wait(600ms)
    @catch_up()
  }
}

type Player = ann | bo
type Act = open | buy | buy_too_many | sample | plan | cancel | leave
type Step = act(Player, Act) | short_pause | long_pause | restart | outage

fn Model.act(edit self, edit client: TestClient, name: Str, what: Act) {
  order = "{@week}-fluting"
  reply = match what {
    :open => open_mill_uninvited(client, name)
    :buy => buy(client, "kraft", 1)
    :buy_too_many => buy(client, "1-boxes-town", 29)
    :sample => sample(client, "1-boxes-town")
    :plan => set_recipe(client, order, "kraft", 1)
    :cancel => client.delete("/recipes/{order}")
    :leave => client.call("DELETE", "/me", "\{\"password\":\"{name} password\"}")
  }

  if reply.status() >= 400 { return }
  if what is :open | :buy | :sample | :plan { @start_clock() }
  if what is :buy | :sample { @has_spent = true }
  if what is :plan { @recipes.add(name) }
  if what is :cancel | :leave { _ = @recipes.swap_remove(name) }
  if what is :leave { client = sign_up(name) }
}

test "in any game, the week and its deadline are those of a plain model" (steps: [Step; 24]) {
  scenarios.run(main.main, settings: ["WEEK={model_week}"], () => {
    // Both begin with a bale, so that a recipe can be all that happens in a later week.
    var model = Model {}, clients = Player.all.map(player => sign_up(player.name))
    for player in Player.all {
      for what in [Act.open, Act.buy] { model.act(edit clients[Int(player)], player.name, what) }
    }

    for step in steps {
      match step {
        :act(player, what) => model.act(edit clients[Int(player)], player.name, what)
        :short_pause => model.wait(model_week / 3)
        :long_pause => model.wait(model_week)
        :restart => start([])
        :outage => {
          kill()
          wait(model_week * 2)
          start([])
          model.catch_up(was_down: true)
        }
      }

      model.wait(0s)
      expect clients[0].get("/region").int_at("week") == model.week
      match (closes_at(clients[0]), model.deadline) {
        (some(shown), some(due)) => expect due - 100ms < shown < due + 100ms
        (shown, due) => expect shown == due
      }
    }
  })
}
