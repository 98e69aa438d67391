import server/scenarios { TestClient, anonymous, checkpoint, move_clock, run_command, start }
import ./main
import ./old_release { old_or_new_main }
import ./scenes {
  buy, in_class, in_practice, invite, log_in, new_codes, new_trainee, open_mill_uninvited,
  open_mill_with, sign_up, start_with_trainer, try_log_in,
}

with scenarios

test "a new trainer takes the fiber account from the former one" {
  in_practice(() => {
    start_with_trainer("tess")
    (tess, ann) = (log_in("tess"), sign_up("ann"))
    code = new_codes(tess, 1)[0]

    start_with_trainer("ann")
    expect tess.get("/fiber").status() == 200 and ann.get("/fiber").status() == 403

    start_with_trainer("theo")
    expect log_in("theo").get("/fiber").status() == 200
    for former in [tess, log_in("tess")] { expect not has_trainer_rights(former) }
    expect open_mill_with(ann, "Millrace", code).status() == 201
  })
}

test "a trainer who can't be added stops a start on new data, and is only a warning after that" {
  scenarios.run(main.main, autostart: false, () => {
    expect run_command("TRAINER_NAME=tess TRAINER_PASSWORD=x DATA=data").exit_code == 2
    start([])
    expect open_mill_uninvited(sign_up("ann"), "Alder").status() == 201

    since = checkpoint()
    start(["TRAINER_NAME=tess", "TRAINER_PASSWORD=x"])
    expect since.was_logged("TRAINER_PASSWORD")
    expect open_mill_uninvited(sign_up("bo"), "Birch").status() == 201
  })
}

type Person = tess | theo | ann

type Step =
  | start_as(Person)
  | start_with_bad_password(Person)
  | start_unnamed
  | join(Person)
  | leave(Person)
  | set_clock_back

fn has_trainer_rights(client: TestClient) -> Bool {
  statuses = (client.get("/fiber").status(), invite(client, 1).status())
  expect statuses is (200, 201) | (403, 403)
  statuses.0 == 200
}

test "whatever the starts, only the trainer who was added last has a trainer's rights" (
  steps: [Step; 8],
) {
  in_practice(() => {
    // Everyone keeps the session that they began with.
    var sessions = Map.of_pairs([("bo", sign_up("bo"))]), trainer: Text? = none
    for step in steps {
      match step {
        :start_as(person) => {
          start_with_trainer(person.name)
          if not sessions.has(person.name) and try_log_in(person.name).status() == 200 {
            sessions[person.name] = log_in(person.name)
            trainer = person.name
          }
        }
        :start_with_bad_password(person) => start(["TRAINER_NAME={person}", "TRAINER_PASSWORD=x"])
        :start_unnamed => start(["TRAINER_NAME="])
        :join(person) => if not sessions.has(person.name) {
          sessions[person.name] = sign_up(person.name)
        }
        :leave(person) => if sessions.swap_remove(person.name) is some(client) {
          expect client.call("DELETE", "/me", "\{\"password\":\"{person} password\"}").status()
            == 204
          if trainer == person.name { trainer = none }
        }
        :set_clock_back => move_clock(-1h)
      }

      for name, client in sessions { expect has_trainer_rights(client) == (trainer == name) }
    }
  })
}

test "of the trainers that an older release added, only the last keeps the role" {
  scenarios.run(old_or_new_main, autostart: false, () => {
    for name in ["tess", "theo", "tam"] { old_release.add_trainer(name) }
    start_with_trainer(each("", "tess", "tam"))
    expect ["tess", "theo", "tam"].map(name => has_trainer_rights(log_in(name)))
      == [false, false, true]
    expect open_mill_uninvited(sign_up("ann"), "Millrace").text_at("error") == "not_invited"
  })
}

test "only the trainer sees the fiber account" {
  in_class(() => {
    ann = new_trainee("ann")
    expect buy(ann, "kraft", 7).status() == 201
    expect log_in("trainer").get("/fiber").int_at("fresh_pulp") == 3150
    expect ann.get("/fiber").status() == 403 and anonymous().get("/fiber").status() == 401
  })
}
