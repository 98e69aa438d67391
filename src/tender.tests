import tasks
import server/scenarios { kill, start, wait }
import ./scenes {
  bales_won, bid, buy, class_week, closes_at, in_class_week_2, in_practice_week_2, listing,
  new_trainee, open_mill_uninvited, refusal, sample, sign_up, wait_for_week, wait_until_time_left,
}

test "the highest prices win, and each winner pays their own" with scenarios {
  in_practice_week_2((ann, bo, cy) => {
    expect bid(cy, "2-boxes-town", 4, 48).status() == 200
    paths = ["/market", "/mill", "/region", "/history"]
    shown = paths.map(path => cy.get(path).body)
    expect bid(ann, "2-boxes-town", 5, 50).status() == 200
    expect bid(bo, "2-boxes-town", 6, 60).status() == 200
    expect paths.map(path => cy.get(path).body) == shown

    wait_for_week(ann, 3)
    for (player, won, profit) in [(bo, 6, -360), (ann, 3, -150), (cy, 0, 0)] {
      report = player.get("/reports")
      expect bales_won(player) == won and report.int_at("reports.0.profit") == profit
      expect report.int_at("reports.0.costs.rent") == 0
      expect player.get("/mill").int_at("truck_room") == 28 - won
    }

    expect ann.get("/reports").json_at("reports.0.bids")
      == `[{"lot":"2-boxes-town","bales":5,"price":50,"won":3}]`
    expect listing(ann, "2-boxes-town") == ""
    history = cy.get("/history")
    expect history.int_at("weeks.0.tenders.size") == 9
      and history.json_at("weeks.1.tenders") == "[]"
    expect history.json_at("weeks.0.tenders.2")
      == `{"lot":"2-boxes-town","bales":9,"sold":9,"lowest_price":50}`

    // The bales' arrival isn't play.
    wait(7s)
    expect ann.get("/region").int_at("week") == 3 and closes_at(ann) is none
  })
}

test "bids that tie take turns from the bottom of the standings, whoever bid first" with scenarios {
  order = each([0, 1, 2], [0, 2, 1], [1, 0, 2], [1, 2, 0], [2, 0, 1], [2, 1, 0])
  in_practice_week_2((ann, bo, cy) => {
    players = [ann, bo, cy]
    for i in order {
      expect bid(players[i], "2-news-town", [8, 1, 8][i], 50).status() == 200
    }

    wait_for_week(ann, 3)
    expect players.map(player => bales_won(player)) == [3, 1, 4]
  })
}

test "bids hold yard room and next week's trucks, and won bales pay no rent" with scenarios {
  in_practice_week_2((ann, _, _) => {
    for (dealer, bales, price) in [("curbside", 9, 36), ("town", 9, 48), ("sorters", 8, 60)] {
      expect bid(ann, "2-boxes-{dealer}", bales, price).status() == 200
    }

    expect bid(ann, "2-news-town", 3, 44).text_at("error") == "trucks_full"
    for price in [44, 45] { expect bid(ann, "2-news-town", 2, price).status() == 200 }
    bidding = ann.get("/mill")
    expect bidding.int_at("yard_room") == 52 and bidding.int_at("truck_room") == 28
    expect buy(ann, "1-boxes-town", 28).status() == 201
    expect buy(ann, "kraft", 25).text_at("error") == "yard_full"
    expect buy(ann, "kraft", 24).status() == 201
    expect bid(ann, "2-news-town", 3, 44).text_at("error") == "trucks_full"

    wait_for_week(ann, 3)
    report = ann.get("/reports")
    expect report.int_at("reports.0.costs.bales") == 11_022
    expect report.int_at("reports.0.costs.rent") == 208
    lots: List<Text> = ["2-boxes-curbside", "2-boxes-sorters", "2-boxes-town", "2-news-town"]
    expect List.filled_by(4, i => bidding.text_at("bids.{i}.lot")) == lots
    expect List.filled_by(4, i => report.text_at("reports.0.bids.{i}.lot")) == lots

    stocked = ann.get("/mill")
    expect List.filled_by(stocked.int_at("yard.size"), i => stocked.int_at("yard.{i}.bales"))
      == [28, 24, 9, 8, 9, 2]
    expect stocked.json_at("bids") == "[]" and stocked.int_at("truck_room") == 0
    expect buy(ann, "1-news-town", 1).text_at("error") == "trucks_full"
  })
}

test "only the bids that stand are awarded, and the unsold bales stay on sale" with scenarios {
  in_practice_week_2((ann, bo, cy) => {
    lot = "2-office-town"
    expect listing(ann, lot).ends_with(`"price":81,"on_tender":true,"bales_left":8}`)
    expect bid(ann, lot, 3, 90).status() == 200 and bid(ann, lot, 2, 85).status() == 200
    expect bid(ann, lot, 2, 80).text_at("error") == "below_reserve"
    expect bid(bo, lot, 8, 200).status() == 200 and bo.delete("/bids/{lot}").status() == 204
    expect refusal(bo.delete("/bids/{lot}")) == (404, "no_bid")
    expect bid(cy, lot, 8, 200).status() == 200 and cy.delete("/me").status() == 204

    wait_for_week(ann, 3)
    expect bales_won(ann) == 2 and ann.get("/reports").int_at("reports.0.costs.bales") == 170
    expect bo.get("/reports").json_at("reports.0.bids") == "[]"
    expect listing(bo, lot).ends_with(`"price":73,"on_tender":false,"bales_left":6}`)
    expect buy(bo, lot, 6).status() == 201
    expect bo.get("/history").json_at("weeks.0.tenders.5")
      == `{"lot":"2-news-town","bales":8,"sold":0}`
  })
}

test "a bid starts the clock, plays the week while it stands, and is awarded once after a crash"
    with scenarios {
  in_practice_week_2((ann, _, _) => {
    wait(3s)
    expect bid(ann, "2-boxes-town", 9, 47).status() == 409
    expect closes_at(ann) is none
    expect bid(ann, "2-boxes-town", 9, 48).status() == 200
    expect closes_at(ann) is not none
    expect ann.delete("/bids/2-boxes-town").status() == 204
    wait(3s)
    expect ann.get("/region").int_at("week") == 2 and closes_at(ann) is none

    expect bid(ann, "2-boxes-town", 9, 48).status() == 200
    for _ in 0..2 {
      kill()
      wait(3s)
      start([])
      wait(100ms)
      own = ann.get("/mill")
      expect own.int_at("week") == 3 and own.int_at("profit") == -432
      expect own.int_at("yard.0.bales") == 9 and own.int_at("yard_room") == 71
    }
  })
}

test "a new mill's town adds its bales to the tender" with scenarios {
  in_practice_week_2((ann, _, _) => {
    expect bid(ann, "2-boxes-town", 9, 48).status() == 200
    di = sign_up("di")
    expect open_mill_uninvited(di, "Dale").status() == 201
    expect listing(di, "2-boxes-town").ends_with(`"price":48,"on_tender":true,"bales_left":25}`)
    expect bid(di, "2-boxes-town", 20, 49).status() == 200

    wait_for_week(ann, 3)
    expect [di, ann].map(player => (bales_won(player), player.get("/mill").int_at("profit")))
      == [(20, -980), (5, -240)]
    expect ann.get("/history").int_at("weeks.0.tenders.2.bales") == 25
  })
}

test "won bales keep their samples, long after their lot has gone" with scenarios {
  in_practice_week_2((ann, bo, _) => {
    dirt_kg = sample(ann, "2-boxes-town").int_at("dirt_kg")
    expect bid(ann, "2-boxes-town", 9, 48).status() == 200
    for next in 3..=4 {
      expect sample(bo, "1-boxes-town").status() == 201
      wait_for_week(ann, next)
      expect ann.get("/mill").int_at("yard.0.estimate.samples") == 1
      expect ann.get("/mill").int_at("yard.0.estimate.dirt_kg") == dirt_kg
    }
  })
}

test "whatever fails as a week closes, each winner gets their bales and pays for them once"
    with scenarios {
  in_class_week_2(() => {
    rivals = [new_trainee("ann"), new_trainee("bo")]
    for i, rival in rivals {
      expect bid(rival, "2-boxes-town", 20, 200 + i).status() == 200
    }

    wait(class_week - 2m)
    simulate(() => wait(2m))

    wait(10m)
    mills = rivals.map(rival => rival.get("/mill"))
    expect mills.map(own => (own.int_at("yard.0.bales"), own.int_at("profit")))
      == [(15, -3000), (20, -4020)]
    expect mills.all(own => own.int_at("week") == 3 and own.json_at("bids") == "[]")
  })
}

test "of bids that race with the close, just those that were accepted are awarded" with scenarios {
  in_practice_week_2((ann, bo, cy) => {
    expect sample(cy, "2-news-town").status() == 201
    wait_until_time_left(ann, each(1s, 2ms, 0s))
    rivals = [ann, bo]
    replies =
      simulate(only: [], () => tasks.map_index(2, i => bid(rivals[i], "2-news-town", 4, 50)))
    wait(1m)

    for i, rival in rivals {
      expect replies[i].status() == 200 or replies[i].text_at("error") == "not_on_tender"
      bales = if replies[i].status() == 200 { 4 } else { 0 }
      own = rival.get("/mill")
      expect own.int_at("yard_room") == 80 - bales and own.json_at("bids") == "[]"
      expect rival.get("/reports").int_at("reports.0.costs.bales") == 50 * bales
    }
  })
}
