// Scenes about leaving.
import server/scenarios { TestClient, day, kill, power_loss, start, wait }
import ./old_release { old_or_new_main }
import ./scenes {
  bid, buy, closes_at, expect_fiber_adds_up, in_class, in_practice_week_2, listing, new_trainee,
  open_mill, open_mill_uninvited, sample, set_recipe, sign_up, wait_for_week,
}

with scenarios

fn standings(viewer: TestClient) -> List<Text> {
  region = viewer.get("/region")
  List.filled_by(region.int_at("standings.size"), i => region.text_at("standings.{i}.mill"))
}

// Deletes the account that long before the deadline. The simulated disk takes 8 ms to save that.
fn leave_late(leaver: TestClient, time_left: Duration) {
  deadline = closes_at(leaver) else panic("the clock is stopped")
  wait(deadline - Clock.now() - time_left)
  expect leaver.delete("/me").status() == 204 and Clock.now() < deadline
}

test "a late leaver's bid takes no bales from a rival" {
  in_practice_week_2((ann, _, cy) => {
    expect bid(ann, "2-boxes-town", 6, 100).status() == 200
    expect bid(cy, "2-boxes-town", 9, 200).status() == 200
    leave_late(cy, 10ms)
    wait(1s)
    expect ann.get("/reports").int_at("reports.0.bids.0.won") == 6
    expect ann.get("/history").json_at("weeks.0.tenders.2")
      == `{"lot":"2-boxes-town","bales":9,"sold":6,"lowest_price":100}`
  })
}

test "a late leaver's bid doesn't close the week" {
  in_practice_week_2((ann, _, cy) => {
    expect bid(cy, "2-boxes-town", 9, 200).status() == 200
    leave_late(cy, 10ms)
    wait(1s)
    expect ann.get("/region").int_at("week") == 2 and closes_at(ann) is none
  })
}

test "a leaver is out of the standings at once" {
  in_practice_week_2((ann, _, cy) => {
    expect cy.delete("/me").status() == 204
    expect standings(ann) == ["Alder", "Birch"]
  })
}

test "a mill that takes a leaver's place may have its name, but gets no reports and no new town" {
  in_practice_week_2((ann, _, cy) => {
    di = sign_up("di")
    expect cy.delete("/me").status() == 204 and open_mill_uninvited(di, "CEDAR").status() == 201
    expect di.get("/reports").json_at("reports") == "[]"
    expect listing(ann, "2-boxes-town").ends_with(`"bales_left":9}`)

    expect open_mill_uninvited(sign_up("eve"), "Elm").status() == 201
    expect listing(ann, "2-boxes-town").ends_with(`"bales_left":25}`)
    expect standings(ann) == ["Alder", "CEDAR", "Elm", "Birch"]
  })
}

type Move = bid | plan | buy | sample
type Milliseconds = Int where 10 <= it <= 30
type Aftermath = calm | crash | outage

// Cy has a bale from week 2, so that a recipe can be all that happens in week 3.
test "whatever a leaver did, and whenever they left, just their spending counts at the close" (
  moves: [Move; 2],
  does_ann_bid: Bool,
  time_left: Milliseconds,
  aftermath: Aftermath,
) {
  in_practice_week_2((ann, _, cy) => {
    expect buy(cy, "kraft", 1).status() == 201
    wait_for_week(ann, 3)
    if does_ann_bid { expect bid(ann, "3-boxes-town", 1, 500).status() == 200 }
    for move in moves {
      reply = match move {
        :bid => bid(cy, "3-boxes-town", 1, 1000)
        :plan => set_recipe(cy, "3-fluting", "kraft", 1)
        :buy => buy(cy, "kraft", 1)
        :sample => sample(cy, "3-boxes-town")
      }

      expect reply.status() < 300
    }

    leave_late(cy, Duration.from_ms(time_left))
    if aftermath is not :calm {
      power_loss()
      if aftermath is :outage { wait(5s) }
      start([])
    }

    expect standings(ann).sorted() == ["Alder", "Birch"]
    wait(1s)
    is_played = does_ann_bid or moves.any(move => move is :buy | :sample)
    expect ann.get("/region").int_at("week") == if is_played { 4 } else { 3 }

    history = ann.get("/history")
    tenders = List.filled_by(history.int_at("weeks.0.tenders.size"), i => "weeks.0.tenders.{i}")
    expect tenders.sum(tender => history.int_at("{tender}.sold"))
      == if does_ann_bid { 1 } else { 0 }
    expect history.int_at("weeks.0.rolls") == 0
  })
}

test "whatever fails as a player leaves, their account and their mill go together" {
  in_class(() => {
    (ann, cy) = (new_trainee("ann"), new_trainee("cy"))
    reply = simulate(() => cy.delete("/me"))
    has_left = cy.get("/mill").status() == 401
    expect has_left or reply.end is not :status(204)
    expect standings(ann).has("cy") != has_left
  })
}

test "a mill whose owner left under an older release takes no part in an overdue close" {
  scenarios.run(old_or_new_main, settings: ["WEEK=1h"], () => {
    (ann, cy) = (sign_up("ann"), sign_up("cy"))
    for (player, name) in [(ann, "Alder"), (cy, "Cedar")] {
      expect open_mill_uninvited(player, name).status() == 201
      expect buy(player, "kraft", 1).status() == 201
    }

    expect set_recipe(cy, "1-fluting", "kraft", 1).status() == 200
    kill()
    old_release.remove_just_the_account("cy")
    wait(2h)
    simulate(only: [], () => {
      start([])
      wait(2m)
    })

    expect standings(ann) == ["Alder"] and ann.get("/history").int_at("weeks.0.rolls") == 0
  })
}

test "an old session needs the password to delete the account, which frees the mill's name" {
  in_class(() => {
    ann = new_trainee("ann")
    wait(day)
    expect ann.delete("/me").status() == 403
    expect ann.call("DELETE", "/me", `{"password":"ann password"}`).status() == 204
    expect open_mill(sign_up("bo"), "ann").status() == 201
  })
}

test "the bales of a player who leaves go to waste" {
  in_class(() => {
    (ann, bo) = (new_trainee("ann"), sign_up("bo"))
    for bales in [-1, 0, 81] { expect buy(ann, "kraft", bales).status() == 400 }
    expect buy(bo, "kraft", 2).text_at("error") == "no_mill"
    expect buy(ann, "kraft", 2).status() == 201
    expect ann.delete("/me").status() == 204
    expect scenes.log_in("trainer").get("/fiber").int_at("waste") == 900
    expect_fiber_adds_up()
  })
}
