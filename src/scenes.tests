// The steps that scenario tests share.
import json
import server/scenarios { Reply, TestClient, anonymous, as_user, start }
import ./main

pub const week = 24h

pub fn with_server(scene: fn()) {
  scenarios.run(
    main.main,
    settings: ["WEEK=24h", "TRAINER_NAME=trainer", "TRAINER_PASSWORD=trainer password"],
    scene,
  )
}

pub fn with_no_trainer(scene: fn()) { scenarios.run(main.main, settings: ["WEEK=2s"], scene) }

pub fn start_with_trainer(name: Str) {
  start(["TRAINER_NAME={name}", "TRAINER_PASSWORD={name} password"])
}

pub fn sign_up(name: Str) -> TestClient {
  as_user(name).with_login(anonymous().post("/join", "name={name}&password={name}+password", :form))
}

pub fn try_log_in(name: Str) -> Reply {
  anonymous().post("/login", "name={name}&password={name}+password", :form)
}

pub fn log_in(name: Str) -> TestClient { as_user(name).with_login(try_log_in(name)) }

pub fn invite(client: TestClient, count: Int) -> Reply {
  client.post("/invitations", json.object().put("count", count).finish())
}

pub fn new_codes(trainer: TestClient, count: Int) -> List<Text> {
  reply = invite(trainer, count)
  expect reply.status() == 201 and reply.int_at("codes.size") == count
  List.filled_by(count, i => reply.text_at("codes.{i}"))
}

pub fn open_mill_with(player: TestClient, name: Str, code: Str) -> Reply {
  player.post("/mill", json.object().put("name", name).put("invitation", code).finish())
}

pub fn open_mill_uninvited(player: TestClient, name: Str) -> Reply {
  player.post("/mill", json.object().put("name", name).finish())
}

// This and `new_player` get a code from the trainer of `with_server`.
pub fn open_mill(player: TestClient, name: Str) -> Reply {
  open_mill_with(player, name, new_codes(log_in("trainer"), 1)[0])
}

// Signs up a player, whose mill has their name.
pub fn new_player(name: Str) -> TestClient {
  player = sign_up(name)
  expect open_mill(player, name).status() == 201
  player
}

pub fn buy(player: TestClient, lot: Str, bales: Int) -> Reply {
  player.post("/purchases", json.object().put("lot", lot).put("bales", bales).finish())
}

pub fn sample(player: TestClient, lot: Str) -> Reply {
  player.post("/samples", json.object().put("lot", lot).finish())
}

pub fn set_recipe(player: TestClient, order: Str, lot: Str, bales: Int) -> Reply {
  player.put(
    "/recipes/{order}",
    "\{\"blend\":[{json.object().put("lot", lot).put("bales", bales).finish()}]}",
  )
}
