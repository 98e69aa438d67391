import server/scenarios { wait }
import ./scenes { buy, new_player, sign_up, with_server }

with scenarios

test "a stranger can't waste the market by joining, buying and leaving" {
  with_server(() => {
    ann = new_player("ann")
    market = ann.get("/market").body
    for lot in ["1-boxes-town", "1-news-town", "1-office-town"] {
      stranger = sign_up("stranger")
      _ = stranger.post("/mill", `{"name":"Stranger's"}`)
      _ = buy(stranger, lot, 24)
      expect stranger.delete("/me").status() == 204
      wait(1s)
    }

    expect ann.get("/market").body == market
  })
}
