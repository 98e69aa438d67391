// The steps that scenario tests share.
import json
import time
import server/scenarios { Reply, TestClient, anonymous, as_user, start, wait }
import ./main

pub const class_week = 24h

// Runs the scene in a region that has a trainer, so each mill needs an invitation.
pub fn in_class(scene: fn()) {
  scenarios.run(
    main.main,
    settings: ["WEEK={class_week}", "TRAINER_NAME=trainer", "TRAINER_PASSWORD=trainer password"],
    scene,
  )
}

// The same in a week with tenders, after another mill has played week 1.
pub fn in_class_week_2(scene: fn()) {
  in_class(() => {
    expect sample(new_trainee("founder"), "1-office-town").status() == 201
    wait(class_week + 1m)
    scene()
  })
}

// Runs the scene in a region that has no trainer, and whose weeks last two seconds.
pub fn in_practice(scene: fn()) { scenarios.run(main.main, settings: ["WEEK=2s"], scene) }

// Runs a practice region up to week 2, and passes the scene Ann, Bo and Cy. The standings are then
// Ann's Alder with 0, Cy's Cedar with 0 and Bo's Birch with -15.
pub fn in_practice_week_2(scene: fn(TestClient, TestClient, TestClient)) {
  in_practice(() => {
    (ann, bo, cy) = (sign_up("ann"), sign_up("bo"), sign_up("cy"))
    for (player, name) in [(ann, "Alder"), (bo, "Birch"), (cy, "Cedar")] {
      expect open_mill_uninvited(player, name).status() == 201
    }

    expect sample(bo, "1-boxes-town").status() == 201
    wait_for_week(ann, 2)
    scene(ann, bo, cy)
  })
}

pub fn start_with_trainer(name: Str) {
  start(["TRAINER_NAME={name}", "TRAINER_PASSWORD={name} password"])
}

pub fn sign_up(name: Str) -> TestClient {
  as_user(name).with_login(anonymous().post("/join", "name={name}&password={name}+password", :form))
}

pub fn try_log_in(name: Str) -> Reply {
  anonymous().post("/login", "name={name}&password={name}+password", :form)
}

pub fn log_in(name: Str) -> TestClient { as_user(name).with_login(try_log_in(name)) }

pub fn invite(client: TestClient, count: Int) -> Reply {
  client.post("/invitations", json.object().put("count", count).finish())
}

pub fn new_codes(trainer: TestClient, count: Int) -> List<Text> {
  reply = invite(trainer, count)
  expect reply.status() == 201 and reply.int_at("codes.size") == count
  List.filled_by(count, i => reply.text_at("codes.{i}"))
}

pub fn open_mill_with(player: TestClient, name: Str, code: Str) -> Reply {
  player.post("/mill", json.object().put("name", name).put("invitation", code).finish())
}

pub fn open_mill_uninvited(player: TestClient, name: Str) -> Reply {
  player.post("/mill", json.object().put("name", name).finish())
}

// Gets a code from the trainer of `in_class`.
pub fn open_mill(player: TestClient, name: Str) -> Reply {
  open_mill_with(player, name, new_codes(log_in("trainer"), 1)[0])
}

// Signs up a player in a class, whose mill has their name.
pub fn new_trainee(name: Str) -> TestClient {
  player = sign_up(name)
  expect open_mill(player, name).status() == 201
  player
}

// The same in a practice region.
pub fn new_practice_player(name: Str) -> TestClient {
  player = sign_up(name)
  expect open_mill_uninvited(player, name).status() == 201
  player
}

pub fn buy(player: TestClient, lot: Str, bales: Int) -> Reply {
  player.post("/purchases", json.object().put("lot", lot).put("bales", bales).finish())
}

pub fn sample(player: TestClient, lot: Str) -> Reply {
  player.post("/samples", json.object().put("lot", lot).finish())
}

fn blend_json(blend: [(Str, Int)]) -> Text {
  parts = blend.map(((lot, bales)) => json.object().put("lot", lot).put("bales", bales).finish())
  "[{parts.join(",")}]"
}

pub fn set_recipe(player: TestClient, order: Str, lot: Str, bales: Int) -> Reply {
  player.put("/recipes/{order}", "\{\"blend\":{blend_json([(lot, bales)])}}")
}

pub fn try_blend(player: TestClient, order: Str, blend: [(Str, Int)]) -> Reply {
  player.post("/trials", "\{\"order\":{json.quote(order)},\"blend\":{blend_json(blend)}}")
}

pub fn bid(player: TestClient, lot: Str, bales: Int, price: Int) -> Reply {
  player.put("/bids/{lot}", json.object().put("bales", bales).put("price", price).finish())
}

// What the first bid in the player's last report won.
pub fn bales_won(player: TestClient) -> Int {
  player.get("/reports").int_at("reports.0.bids.0.won")
}

// The market's JSON for that lot, or "" if it isn't listed.
pub fn listing(viewer: TestClient, lot: Str) -> Text {
  market = viewer.get("/market")
  for i in 0..market.int_at("lots.size") {
    if market.text_at("lots.{i}.lot") == lot { return market.json_at("lots.{i}") }
  }

  ""
}

// This is none while the clock is stopped.
pub fn closes_at(viewer: TestClient) -> Moment? {
  region = viewer.get("/region")
  if not region.contains("closes_at") { return none }
  time.parse(region.text_at("closes_at")) else panic("that's a time")
}

pub fn wait_until_time_left(viewer: TestClient, time_left: Duration) {
  deadline = closes_at(viewer) else panic("the clock is stopped")
  wait(deadline - Clock.now() - time_left)
}

pub fn wait_for_week(viewer: TestClient, wanted: Int) {
  wait_until_time_left(viewer, -100ms)
  expect viewer.get("/region").int_at("week") == wanted
}

// A refused request's status and code.
pub fn refusal(reply: Reply) -> (Int, Text) { (reply.status(), reply.text_at("error")) }

// This reads the account as the trainer of `in_class`.
pub fn expect_fiber_adds_up() {
  account = log_in("trainer").get("/fiber")
  expect ["opening", "fresh_pulp"].sum(part => account.int_at(part))
    == ["stock", "in_use", "sludge", "waste"].sum(part => account.int_at(part))
}

// Plans a roll of pure kraft, which always passes, and returns the profit that it will make.
pub fn plan_linerboard(player: TestClient) -> Int {
  expect buy(player, "kraft", 10).status() == 201
  set_recipe(player, "1-linerboard", "kraft", 10).int_at("order.price") - 3200 - 300
}

// A week closes only if someone has played in it.
pub fn sample_and_wait(player: TestClient, pause: Duration) {
  expect sample(player, "1-office-town").status() == 201
  wait(pause)
}

// Makes a move, and expects a whole week from some moment during it. Returns that deadline.
pub fn expect_to_start_clock(
  player: TestClient,
  week: Duration = 2s,
  move: fn() -> Reply,
) -> Moment {
  before = Clock.now()
  expect move().status() < 300
  after = Clock.now()
  deadline = closes_at(player) else panic("the clock didn't start")
  expect before - 1ms + week <= deadline <= after + week
  deadline
}
