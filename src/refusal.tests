// Scenes about what a refusal tells the player.
import server/scenarios { Reply }
import ./scenes { bid, buy, in_week_2, set_recipe, try_blend }

with scenarios

fn told(reply: Reply) -> (Int, Text, Text) {
  (reply.status(), reply.text_at("error"), reply.text_at("message"))
}

test "a bid is refused for next week's trucks, and a purchase for this week's" {
  in_week_2((_, bo, _) => {
    for (dealer, bales) in [("curbside", 9), ("town", 9), ("sorters", 8)] {
      expect bid(bo, "2-boxes-{dealer}", bales, 100).status() == 200
    }

    expect told(bid(bo, "2-news-town", 3, 100))
      == (409, "trucks_full", "Your trucks can't haul that much more wastepaper next week.")
    expect buy(bo, "1-boxes-town", 28).status() == 201
    expect told(buy(bo, "1-boxes-town", 1))
      == (409, "trucks_full", "Your trucks can't haul that much more wastepaper this week.")
  })
}

test "a trial's order is sought in this week and next, and a recipe's in this week" {
  in_week_2((ann, _, _) => {
    expect told(try_blend(ann, "4-fluting", [("kraft", 1)]))
      == (404, "no_such_order", "There's no such order this week or next.")
    expect told(set_recipe(ann, "4-fluting", "kraft", 1))
      == (404, "no_such_order", "There's no such order this week.")
  })
}
