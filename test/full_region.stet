// Plays the largest week on the built server: 200 mills, each with a full yard and three rolls of
// 16 bales. The server is killed before the week closes, and has to close it after it restarts.
import exec
import json { Json }
import settings
import tasks
import unix
import web

const mills = 200

fn start() -> exec.Child {
  program = settings.program("PROGRAM") else panic("PROGRAM isn't set")
  options = exec.Start {
    output: :pipe,
    settings: [
      exec.EnvVar { name: "WEEK", value: "30s" },
      exec.EnvVar { name: "TRAINER_NAME", value: "trainer" },
      exec.EnvVar { name: "TRAINER_PASSWORD", value: "a long password" },
    ],
    overrides: exec.any_environment(),
  }

  :started(server) = exec.start(program, options) else panic("the server didn't start")
  if Exec.stream(server, :output)?.next() is none { panic("the server didn't start") }
  server
}

data Login is Json { name: Text, password: Text }
data Joined is Json { token: Text }
data NewInvitations is Json { count: Int }
data Invitations is Json { codes: List<Text> }
data NewMill is Json { name: Text, invitation: Text }
data Sample is Json { lot: Text }
data Bales is Json { lot: Text, bales: Int }
data Recipe is Json { blend: List<Bales> }

fn get_token(url: Url, path: Url, name: Str) -> Text {
  login = Login { name, password: "a long password" }
  web.Client { site: web.site(url) }.post_json<Joined>(path, json.encode(login)).token
}

fn client(url: Url, token: Str) -> web.Client {
  web.Client { site: web.site(url), auth: web.bearer_from_secret(copy token, url) }
}

// This fails unless the server answers with a 2xx.
fn send<T: Json>(api: web.Client, method: Str, path: Url, body: T) {
  _ = api.request(path, web.Request { method, body: :json(json.encode(body)) })
}

fn invite(trainer: web.Client, count: Int) -> List<Text> {
  trainer.post_json<Invitations>("/invitations", json.encode(NewInvitations { count })).codes
}

fn play_week(api: web.Client, name: Str, invitation: Str) {
  send(api, "POST", "/mill", NewMill { name, invitation })
  for _ in 0..5 {
    send(api, "POST", "/samples", Sample { lot: "1-boxes-town" })
  }

  for (lot, bales) in [("1-boxes-town", 16), ("1-news-town", 12), ("kraft", 26), ("bleached", 26)] {
    send(api, "POST", "/purchases", Bales { lot, bales })
  }

  // The first two rolls always pass, and the last is always too dark.
  for (order, lot) in [
    ("fluting", "1-boxes-town"),
    ("magazine", "bleached"),
    ("envelopes", "kraft"),
  ] {
    blend = List.filled(16, Bales { lot, bales: 1 })
    send(api, "PUT", "/recipes/1-{order}", Recipe { blend })
  }
}

fn read(api: web.Client, path: Url) -> json.Doc { json.parse(api.get(path).body) }

fn main() {
  url = settings.url("URL") else panic("URL isn't set")
  var server = start()
  tokens = tasks.map_index(mills + 1, 4, i => get_token(url, "/join", "player{i}"))
  trainer = client(url, get_token(url, "/login", "trainer"))
  codes = invite(trainer, mills) + invite(trainer, 1)
  _ = tasks.map_index(mills, 32, i => play_week(client(url, tokens[i]), "Mill {i}", codes[i]))
  late_mill = NewMill { name: "Late", invitation: codes[mills] }
  late = web.Request { method: "POST", body: :json(json.encode(late_mill)) }
  if client(url, tokens[mills]).send("/mill", late).status() != 409 { panic("the region grew") }

  _ = exec.stop(server, :kill, 0s)
  server = start()
  api = client(url, tokens[0])
  give_up_at = Clock.monotonic() + 45s
  while read(api, "/region").at("week").int() == 1 {
    if Clock.monotonic() > give_up_at { panic("the week didn't close") }
    _ = tasks.sleep(250ms)
  }

  history = read(api, "/history")
  week = history.at("weeks").item(0)
  if week.at("rolls").int() != 3 * mills or week.at("rejected").int() != mills {
    panic("some rolls are missing, or were misjudged")
  }

  kg = read(trainer, "/fiber")
  entered = kg.at("opening").int() + kg.at("fresh_pulp").int()
  found =
    kg.at("stock").int() + kg.at("in_use").int() + kg.at("sludge").int() + kg.at("waste").int()
  if entered != found { panic("the fiber doesn't add up") }
  _ = [api.get("/mill"), api.get("/market"), api.get("/orders"), api.get("/reports")]

  // On Windows, :term is a kill.
  if exec.stop(server, :term, 10s) is not :exited(0) and Process.system() is not :windows {
    panic("the server didn't stop cleanly")
  }
}
