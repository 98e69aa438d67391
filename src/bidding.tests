// Scenes about making bids. tender.tests has those about who wins.
import tasks
import server/scenarios { TestClient }
import ./scenes {
  bid, buy, in_class, in_practice_week_2, listing, new_trainee, refusal, sample, sign_up,
}

with scenarios

fn lots_on_tender(viewer: TestClient) -> List<Text> {
  market = viewer.get("/market")
  List
    .filled_by(market.int_at("lots.size"), i => "lots.{i}")
    .filter(lot => market.json_at("{lot}.on_tender") != "false")
    .map(lot => market.text_at("{lot}.lot"))
}

test "the week's new lots are on tender, so they take bids and not purchases" {
  in_practice_week_2((ann, _, _) => {
    tendered = lots_on_tender(ann)
    expect tendered.size == 9 and tendered.all(lot => lot.starts_with("2-"))
    expect listing(ann, "2-boxes-town").ends_with(`"price":48,"on_tender":true,"bales_left":9}`)
    expect listing(ann, "1-boxes-town").ends_with(`"price":72,"on_tender":false,"bales_left":48}`)
    for bales in [1, 10] {
      expect refusal(buy(ann, "2-boxes-town", bales)) == (409, "on_tender")
    }

    expect sample(ann, "2-boxes-town").status() == 201

    // Each of these would also get the refusals that come after its own.
    for (lot, bales, price, status, code) in [
      ("3-boxes-town", 80, 1, 404, "no_such_lot"),
      ("kraft", 80, 1, 409, "not_on_tender"),
      ("1-boxes-town", 80, 1, 409, "not_on_tender"),
      ("2-boxes-town", 10, 47, 409, "below_reserve"),
      ("2-boxes-town", 10, 48, 409, "sold_out"),
      ("2-boxes-town", 80, 1000, 409, "sold_out"),
    ] {
      expect refusal(bid(ann, lot, bales, price)) == (status, code)
    }

    for (bales, price) in [(9, 1001), (9, 0), (0, 48), (81, 48)] {
      expect bid(ann, "2-boxes-town", bales, price).status() == 400
    }

    expect ann.put("/bids/2-boxes-town", `{"bales":9,"price":48.5}`).status() == 400
    expect bid(sign_up("di"), "3-boxes-town", 9, 48).text_at("error") == "no_mill"
    expect ann.get("/mill").json_at("bids") == "[]"

    made = bid(ann, "2-boxes-town", 9, 48)
    expect made.status() == 200 and made.body == `{"lot":"2-boxes-town","bales":9,"price":48}`
    expect ann.get("/mill").json_at("bids") == "[{made.body}]"
  })
}

test "nothing is on tender in week 1" {
  in_class(() => {
    ann = new_trainee("ann")
    expect lots_on_tender(ann).is_empty()
    expect bid(ann, "1-boxes-town", 1, 80).text_at("error") == "not_on_tender"
  })
}

test "a replaced bid frees its yard room, a refused one leaves it held, and so does a crash" {
  in_practice_week_2((ann, _, _) => {
    expect buy(ann, "kraft", 72).status() == 201
    expect bid(ann, "2-boxes-town", 8, 48).status() == 200
    expect bid(ann, "2-boxes-town", 7, 49).status() == 200
    expect bid(ann, "2-boxes-town", 9, 50).text_at("error") == "yard_full"
    expect bid(ann, "2-news-town", 2, 44).text_at("error") == "yard_full"
    scenarios.kill()
    scenarios.start([])
    mill = ann.get("/mill")
    expect mill.json_at("bids") == `[{"lot":"2-boxes-town","bales":7,"price":49}]`
    expect mill.int_at("yard_room") == 1 and mill.int_at("spent_this_week.bales") == 72 * 320

    expect ann.delete("/bids/2-boxes-town").status() == 204
    expect ann.get("/mill").int_at("yard_room") == 8
  })
}

test "of a purchase and two bids that race for the last room in a yard, one gets it" {
  in_practice_week_2((ann, _, _) => {
    expect buy(ann, "kraft", 72).status() == 201
    replies = simulate(only: [], () => tasks.map_index(3, i => match i {
      0 => buy(ann, "kraft", 5)
      1 => bid(ann, "2-boxes-town", 5, 48)
      else => bid(ann, "2-news-town", 5, 44)
    }))

    expect replies.count(reply => reply.status() < 300) == 1
    expect replies.all(reply => reply.status() < 300 or reply.text_at("error") == "yard_full")
    expect ann.get("/mill").int_at("yard_room") == 3
  })
}
