import tasks
import server/scenarios {
  anonymous, checkpoint, count_writes_containing, day, kill, move_clock, start, stored_rows,
}
import ./scenes {
  buy, in_class, in_practice, invite, log_in, new_codes, new_trainee, open_mill_uninvited,
  open_mill_with, refusal, sign_up, start_with_trainer,
}

with scenarios

test "a stranger can't waste the market by joining, buying and leaving" {
  in_class(() => {
    ann = new_trainee("ann")
    market = ann.get("/market").body
    for lot in ["1-boxes-town", "1-news-town", "1-office-town"] {
      stranger = sign_up("stranger")
      _ = open_mill_uninvited(stranger, "Stranger's")
      _ = buy(stranger, lot, 24)
      expect stranger.delete("/me").status() == 204
    }

    expect ann.get("/market").body == market
  })
}

test "the trainer makes from 1 to 200 codes at a time, all different, and nobody else makes any" {
  in_class(() => {
    trainer = log_in("trainer")
    expect invite(sign_up("ann"), 2).status() == 403 and invite(anonymous(), 2).status() == 401
    for count in [-1, 0, 201] { expect invite(trainer, count).status() == 400 }
    codes = [1, 2, 200].flat_map(count => new_codes(trainer, count))
    expect Set.of(codes).size == 203 and codes.all(code => code.size == 32)
  })
}

test "a code isn't saved or logged, even for a retry" {
  in_class(() => {
    since = checkpoint()
    trainer = log_in("trainer").with_header("idempotency-key", "key-1")
    code = new_codes(trainer, 1)[0]
    expect invite(trainer, 1).text_at("error") == "already_done"
    expect stored_rows("invitations").size == 1
    expect count_writes_containing(code) == 0 and since.places_reached(code).is_empty()
  })
}

const not_invited: (Int, Text) = (403, "not_invited")

test "a mill needs a code, before any other refusal of a well-formed request" {
  in_class(() => {
    ann = sign_up("ann")
    expect refusal(open_mill_uninvited(ann, "Millrace")) == not_invited
    for code in ["made-up", ""] {
      expect refusal(open_mill_with(ann, "Millrace", code)) == not_invited
    }

    expect ann.get("/region").json_at("standings") == "[]"
    expect open_mill_uninvited(ann, "").status() == 400

    expect refusal(open_mill_uninvited(new_trainee("bo"), "Second")) == not_invited
    expect refusal(open_mill_uninvited(ann, "bo")) == not_invited
  })
}

test "the trainer may run a mill, with a code like anyone else" {
  in_class(() => {
    trainer = log_in("trainer")
    expect refusal(open_mill_uninvited(trainer, "Model")) == not_invited
    expect open_mill_with(trainer, "Model", new_codes(trainer, 1)[0]).status() == 201
  })
}

test "a code is used up for good by the mill that it opens, and not by a refusal or by time" {
  in_class(() => {
    codes = new_codes(log_in("trainer"), 2)
    move_clock(day * 3650)
    (ann, bo) = (sign_up("ann"), sign_up("bo"))
    expect open_mill_with(ann, "Millrace", codes[0]).status() == 201
    expect refusal(open_mill_with(bo, "Millrace", codes[0])) == not_invited
    expect open_mill_with(bo, "Millrace", codes[1]).text_at("error") == "name_taken"
    expect open_mill_with(ann, "Second", codes[1]).text_at("error") == "has_mill"
    expect open_mill_with(bo, "Weir", codes[1]).status() == 201

    expect ann.delete("/me").status() == 204
    kill()
    start([])
    expect refusal(open_mill_with(sign_up("ann"), "Millrace", codes[0])) == not_invited
  })
}

test "of twenty players who send one code at once, one gets a mill" {
  in_class(() => {
    code = new_codes(log_in("trainer"), 1)[0]
    players = List.filled_by(20, i => sign_up("player{i}"))
    replies = simulate(
      only: [],
      () => tasks.map_index(20, i => open_mill_with(players[i], "Mill {i}", code)),
    )
    expect replies.count(reply => reply.status() == 201) == 1
    expect replies.count(reply => reply.status() != 201 and refusal(reply) == not_invited) == 19
    market = players[0].get("/market")
    expect [0, 1, 2].sum(i => market.int_at("lots.{i}.bales_left")) == 40
  })
}

test "whatever fails as rivals race with one code, it opens exactly one mill in the end" {
  in_class(() => {
    code = new_codes(log_in("trainer"), 1)[0]
    (rivals, late) = ([sign_up("ann"), sign_up("bo")], sign_up("cy"))
    replies = simulate(() => tasks.map_index(2, i => open_mill_with(rivals[i], "Mill {i}", code)))
    for i, reply in replies {
      if reply.end is :status(201) { expect rivals[i].get("/mill").status() == 200 }
    }

    _ = open_mill_with(late, "Late", code)
    expect late.get("/region").int_at("standings.size") == 1
  })
}

test "a region is open to all until it has had a trainer, and never again" {
  in_practice(() => {
    (ann, bo, cy) = (sign_up("ann"), sign_up("bo"), sign_up("cy"))
    expect open_mill_uninvited(ann, "Millrace").status() == 201
    start_with_trainer("ann")  // That name is taken, so it adds no trainer.
    expect open_mill_with(cy, "Sluice", "made-up").status() == 201

    start_with_trainer("tess")
    expect buy(ann, "kraft", 1).status() == 201
    expect refusal(open_mill_uninvited(bo, "Weir")) == not_invited

    start(["TRAINER_NAME="])
    expect refusal(open_mill_uninvited(bo, "Weir")) == not_invited
    tess = log_in("tess")
    code = new_codes(tess, 1)[0]

    expect tess.delete("/me").status() == 204
    start([])
    expect refusal(open_mill_uninvited(bo, "Weir")) == not_invited
    expect open_mill_with(bo, "Weir", code).status() == 201
  })
}
