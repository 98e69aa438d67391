// Plays the largest week on the built server: 200 mills, each with a full yard and three rolls of
// 16 bales. The server is killed before the week closes, and has to close it after it restarts.
// Then it plays the largest tender, in which every mill bids on every lot, and all of them tie.
// Before it bids, each mill tries the longest blend.
import exec
import json { Json }
import settings
import tasks
import unix
import web

const mills = 200

fn start(week: Setting) -> exec.Child {
  program = settings.program("PROGRAM") else panic("PROGRAM isn't set")
  options = exec.Start {
    output: :pipe,
    settings: [
      exec.EnvVar { name: "WEEK", value: week },
      exec.EnvVar { name: "TRAINER_NAME", value: "trainer" },
      exec.EnvVar { name: "TRAINER_PASSWORD", value: "a long password" },
    ],
    overrides: exec.any_environment(),
  }

  :started(server) = exec.start(program, options) else panic("the server didn't start")
  if Exec.stream(server, :output)?.next() is none { panic("the server didn't start") }
  server
}

data Login is Json { name: Text, password: Text }
data Joined is Json { token: Text }
data NewInvitations is Json { count: Int }
data Invitations is Json { codes: List<Text> }
data NewMill is Json { name: Text, invitation: Text }
data Sample is Json { lot: Text }
data Bales is Json { lot: Text, bales: Int }
data Recipe is Json { blend: List<Bales> }
data Trial is Json { order: Text, blend: List<Bales> }
data Tried is Json { to_buy: Int }
data Bid is Json { bales: Int, price: Int }

fn get_token(url: Url, path: Url, name: Str) -> Text {
  login = Login { name, password: "a long password" }
  web.Client { site: web.site(url) }.post_json<Joined>(path, json.encode(login)).token
}

fn client(url: Url, token: Str) -> web.Client {
  web.Client { site: web.site(url), auth: web.bearer_from_secret(copy token, url) }
}

// This fails unless the server answers with a 2xx.
fn send<T: Json>(api: web.Client, method: Str, path: Url, body: T) {
  _ = api.request(path, web.Request { method, body: :json(json.encode(body)) })
}

fn invite(trainer: web.Client, count: Int) -> List<Text> {
  trainer.post_json<Invitations>("/invitations", json.encode(NewInvitations { count })).codes
}

fn play_week(api: web.Client, name: Str, invitation: Str) {
  send(api, "POST", "/mill", NewMill { name, invitation })
  for _ in 0..5 {
    send(api, "POST", "/samples", Sample { lot: "1-boxes-town" })
  }

  for (lot, bales) in [("1-boxes-town", 16), ("1-news-town", 12), ("kraft", 26), ("bleached", 26)] {
    send(api, "POST", "/purchases", Bales { lot, bales })
  }

  // The first two rolls always pass, and the last is always too dark.
  for (order, lot) in [
    ("fluting", "1-boxes-town"),
    ("magazine", "bleached"),
    ("envelopes", "kraft"),
  ] {
    blend = List.filled(16, Bales { lot, bales: 1 })
    send(api, "PUT", "/recipes/1-{order}", Recipe { blend })
  }
}

fn read(api: web.Client, path: Url) -> json.Doc { json.parse(api.get(path).body) }

fn wait_for_close(api: web.Client, week: Int) {
  give_up_at = Clock.monotonic() + 45s
  while read(api, "/region").at("week").int() == week {
    if Clock.monotonic() > give_up_at { panic("the week didn't close") }
    _ = tasks.sleep(250ms)
  }
}

// This has a bale of every listed lot, and is filled up with kraft. The yard has just the pulp.
fn try_every_lot(api: web.Client) {
  var blend = List<Bales>(), cost = 0
  market = read(api, "/market")
  for offer in market.at("lots").items() {
    blend.push(Bales { lot: offer.at("lot").text(), bales: 1 })
    if offer.at("dealer").text() != "pulp_mill" { cost += offer.at("price").int() }
  }

  blend.grow_to(16, Bales { lot: "kraft", bales: 1 })
  tried = api.post_json<Tried>("/trials", json.encode(Trial { order: "3-fluting", blend }))
  if tried.to_buy != cost {
    panic("a trial should cost just the wastepaper's listed prices")
  }
}

// These fill the trucks, and ask for more of some lots than there is.
fn bid_on_every_lot(api: web.Client) {
  for grade in ["boxes", "news", "office"] {
    for dealer in ["curbside", "town", "sorters"] {
      bales = if grade == "boxes" and dealer == "town" { 4 } else { 3 }
      send(api, "PUT", "/bids/2-{grade}-{dealer}", Bid { bales, price: 1000 })
    }
  }
}

fn check_tenders(url: Url, tokens: [Text]) {
  var sold = 0
  history = read(client(url, tokens[0]), "/history")
  for tender in history.at("weeks").item(0).at("tenders").items() {
    wanted = mills * if tender.at("lot").text() == "2-boxes-town" { 4 } else { 3 }
    if tender.at("sold").int() != min(tender.at("bales").int(), wanted) {
      panic("bales went unsold")
    }

    sold += tender.at("sold").int()
  }

  hauled = tasks.map_index(
    mills,
    32,
    i => 28 - read(client(url, tokens[i]), "/mill").at("truck_room").int(),
  )
  if sold == 0 or hauled.sum() != sold { panic("the winners didn't get what was sold") }
}

fn main() {
  url = settings.url("URL") else panic("URL isn't set")
  var server = start("30s")
  tokens = tasks.map_index(mills + 1, 4, i => get_token(url, "/join", "player{i}"))
  trainer = client(url, get_token(url, "/login", "trainer"))
  codes = invite(trainer, mills) + invite(trainer, 1)
  _ = tasks.map_index(mills, 32, i => play_week(client(url, tokens[i]), "Mill {i}", codes[i]))
  late_mill = NewMill { name: "Late", invitation: codes[mills] }
  late = web.Request { method: "POST", body: :json(json.encode(late_mill)) }
  if client(url, tokens[mills]).send("/mill", late).status() != 409 { panic("the region grew") }

  _ = exec.stop(server, :kill, 0s)
  server = start("15s")
  api = client(url, tokens[0])
  wait_for_close(api, 1)

  history = read(api, "/history")
  week = history.at("weeks").item(0)
  if week.at("rolls").int() != 3 * mills or week.at("rejected").int() != mills {
    panic("some rolls are missing, or were misjudged")
  }

  _ = tasks.map_index(mills, 32, i => try_every_lot(client(url, tokens[i])))
  _ = tasks.map_index(mills, 32, i => bid_on_every_lot(client(url, tokens[i])))
  wait_for_close(api, 2)
  check_tenders(url, tokens)

  kg = read(trainer, "/fiber")
  entered = kg.at("opening").int() + kg.at("fresh_pulp").int()
  found =
    kg.at("stock").int() + kg.at("in_use").int() + kg.at("sludge").int() + kg.at("waste").int()
  if entered != found { panic("the fiber doesn't add up") }
  _ = [api.get("/mill"), api.get("/market"), api.get("/orders"), api.get("/reports")]

  // On Windows, :term is a kill.
  if exec.stop(server, :term, 10s) is not :exited(0) and Process.system() is not :windows {
    panic("the server didn't stop cleanly")
  }
}
