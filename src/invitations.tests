import server/scenarios { anonymous, checkpoint, count_writes_containing, stored_rows, wait }
import ./scenes { buy, invite, log_in, new_codes, new_player, sign_up, with_server }

with scenarios

test "a stranger can't waste the market by joining, buying and leaving" {
  with_server(() => {
    ann = new_player("ann")
    market = ann.get("/market").body
    for lot in ["1-boxes-town", "1-news-town", "1-office-town"] {
      stranger = sign_up("stranger")
      _ = stranger.post("/mill", `{"name":"Stranger's"}`)
      _ = buy(stranger, lot, 24)
      expect stranger.delete("/me").status() == 204
      wait(1s)
    }

    expect ann.get("/market").body == market
  })
}

test "the trainer makes from 1 to 200 codes at a time, all different, and nobody else makes any" {
  with_server(() => {
    trainer = log_in("trainer")
    expect invite(sign_up("ann"), 2).status() == 403 and invite(anonymous(), 2).status() == 401
    for count in [-1, 0, 201] { expect invite(trainer, count).status() == 400 }
    codes = [1, 2, 200].flat_map(count => new_codes(trainer, count))
    expect Set.of(codes).size == 203 and codes.all(code => code.size == 32)
  })
}

test "a code isn't saved or logged, even for a retry" {
  with_server(() => {
    since = checkpoint()
    trainer = log_in("trainer").with_header("idempotency-key", "key-1")
    code = new_codes(trainer, 1)[0]
    expect invite(trainer, 1).text_at("error") == "already_done"
    expect stored_rows("invitations").size == 1
    expect count_writes_containing(code) == 0 and since.places_reached(code).is_empty()
  })
}
