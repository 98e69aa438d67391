import server/scenarios { Reply, anonymous, wait }
import ./scenes { bid, buy, in_week_2, listing, set_recipe, sign_up, try_blend, wait_for_week }

fn refusal(reply: Reply) -> (Int, Text) { (reply.status(), reply.text_at("error")) }

test "a trial shows a roll for next week's order, with nothing in the yard" with scenarios {
  in_week_2((ann, _, _) => {
    book = ann.get("/orders")
    price = book.int_at("next_orders.0.price")
    tried = try_blend(ann, "3-fluting", [("kraft", 10)])
    expect tried.status() == 200
    expect tried.body
      == "\{\"order\":{book.json_at("next_orders.0")},"
        + `"blend":[{"lot":"kraft","bales":10}],"water_kg":500,"dirt_kg":0,"sludge_kg":180,`
        + `"roll":{"kg":4320,"strength":100,"brightness":30,"dirt":0,"fiber_mm":3.00},"faults":[],`
        + "\"paid\":{price},\"to_buy\":3200,\"margin\":{price - 3500}}"
  })
}

test "a trial lists each lot once, and a roll with a fault loses money" with scenarios {
  in_week_2((ann, _, _) => {
    tried = try_blend(ann, "2-copy_paper", [("bleached", 2), ("kraft", 5), ("bleached", 3)])
    expect tried.json_at("blend") == `[{"lot":"bleached","bales":5},{"lot":"kraft","bales":5}]`
    expect tried.json_at("roll")
      == `{"kg":4320,"strength":90,"brightness":61,"dirt":0,"fiber_mm":2.70}`
    expect tried.body.ends_with(`"faults":["too_dark"],"paid":0,"to_buy":3500,"margin":-3800}`)
  })
}

test "my bales count unless another order has them, and the report matches the trial"
    with scenarios {
  in_week_2((ann, _, _) => {
    expect buy(ann, "kraft", 14).status() == 201
    expect set_recipe(ann, "2-fluting", "kraft", 10).status() == 200
    before = ann.get("/mill").body
    orders = ["2-fluting", "2-linerboard", "3-fluting"]
    trials = orders.map(order => try_blend(ann, order, [("kraft", 10)]))
    expect trials.map(tried => tried.int_at("to_buy")) == [0, 1920, 1920]
    expect ann.get("/mill").body == before

    wait_for_week(ann, 3)
    expect ann.get("/reports").json_at("reports.0.rolls.0")
      == trials[0].body.cut_text(`,"to_buy"`).0 + "}"
  })
}

test "a tendered lot costs its reserve, whatever I've bid" with scenarios {
  in_week_2((ann, _, _) => {
    blend = [("2-boxes-town", 9), ("1-boxes-town", 2), ("kraft", 1)]
    expect try_blend(ann, "3-fluting", blend).int_at("to_buy") == 896
    expect bid(ann, "2-boxes-town", 4, 60).status() == 200
    expect try_blend(ann, "3-fluting", blend).int_at("to_buy") == 896
    expect refusal(try_blend(ann, "3-fluting", [("2-boxes-town", 5), ("2-boxes-town", 5)]))
      == (409, "sold_out")
  })
}

test "a trial's refusals come in order" with scenarios {
  in_week_2((ann, _, _) => {
    di = sign_up("di")
    expect try_blend(anonymous(), "2-fluting", [("kraft", 1)]).status() == 401
    for player in [ann, di] {
      expect try_blend(player, "2-fluting", [("kraft", 17)]).status() == 400
      expect try_blend(player, "2-fluting", [("kraft", 0)]).status() == 400
      expect try_blend(player, "2-fluting", []).status() == 400
      expect player.post("/trials", `{"blend":[{"lot":"kraft","bales":1}]}`).status() == 400
    }

    expect refusal(try_blend(di, "4-fluting", [("kraft", 1)])) == (404, "no_mill")
    expect refusal(try_blend(ann, "4-fluting", [("kraft", 1)])) == (404, "no_such_order")
    expect refusal(try_blend(ann, "1-fluting", [("3-boxes-town", 1)])) == (404, "no_such_order")
    expect refusal(try_blend(ann, "2-fluting", [("2-boxes-town", 10), ("3-boxes-town", 1)]))
      == (404, "no_such_lot")
  })
}

test "a lot that has left the market can be tried, with just the bales that I have" with scenarios {
  in_week_2((ann, bo, _) => {
    expect bid(ann, "2-boxes-town", 9, 48).status() == 200
    wait_for_week(ann, 3)
    expect listing(ann, "2-boxes-town") == ""
    expect try_blend(ann, "4-fluting", [("2-boxes-town", 9)]).int_at("to_buy") == 0
    expect refusal(try_blend(ann, "4-fluting", [("2-boxes-town", 10)])) == (409, "sold_out")
    expect refusal(try_blend(bo, "4-fluting", [("2-boxes-town", 1)])) == (404, "no_such_lot")
  })
}

test "a trial isn't play, and doesn't start the clock" with scenarios {
  in_week_2((ann, _, _) => {
    expect ann.get("/region").contains("closes_at")
    expect try_blend(ann, "3-fluting", [("kraft", 10)]).status() == 200
    wait(3s)
    stopped = ann.get("/region")
    expect stopped.int_at("week") == 2 and not stopped.contains("closes_at")
    expect try_blend(ann, "3-fluting", [("kraft", 10)]).status() == 200
    expect ann.get("/region").body == stopped.body
  })
}
