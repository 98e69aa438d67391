// Scenes about when the clock runs. A week is two seconds in these.
import server/scenarios { TestClient, wait }
import ./scenes { buy, open_mill_uninvited, sign_up, with_no_trainer }

with scenarios

fn new_player(name: Str) -> TestClient {
  player = sign_up(name)
  expect open_mill_uninvited(player, name).status() == 201
  player
}

test "a break costs no rent, and leaves the wastepaper on sale" {
  with_no_trainer(() => {
    ann = new_player("ann")
    expect buy(ann, "1-boxes-town", 10).status() == 201
    wait(20s)
    expect ann.get("/mill").int_at("profit") == -840
    expect ann.get("/market").text_at("lots.0.lot") == "1-boxes-town"
  })
}
