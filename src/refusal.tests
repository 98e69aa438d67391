// What a refusal tells the player.
import server/scenarios { Reply }
import ./scenes { bid, buy, in_practice_week_2, refusal, set_recipe, try_blend }

with scenarios

test "a refusal's code is its name, but for three that share another's" {
  shared = Refusal.all.filter(each => each.error().code != each.name)
  expect shared.map(each => "{each} {each.error().code}")
    == ["too_late on_tender", "bid_trucks_full trucks_full", "no_order_to_try no_such_order"]
}

test "a bid is refused for next week's trucks, and a purchase for this week's" {
  in_practice_week_2((_, bo, _) => {
    for (dealer, bales) in [("curbside", 9), ("town", 9), ("sorters", 8)] {
      expect bid(bo, "2-boxes-{dealer}", bales, 100).status() == 200
    }

    too_many = bid(bo, "2-news-town", 3, 100)
    expect refusal(too_many) == (409, "trucks_full")
    expect too_many.text_at("message")
      == "Your trucks can't haul that much more wastepaper next week."

    expect buy(bo, "1-boxes-town", 28).status() == 201
    one_more = buy(bo, "1-boxes-town", 1)
    expect refusal(one_more) == (409, "trucks_full")
    expect one_more.text_at("message")
      == "Your trucks can't haul that much more wastepaper this week."
  })
}

test "a trial's order is sought in this week and next, and a recipe's in this week" {
  in_practice_week_2((ann, _, _) => {
    tried = try_blend(ann, "4-fluting", [("kraft", 1)])
    expect refusal(tried) == (404, "no_such_order")
    expect tried.text_at("message") == "There's no such order this week or next."

    planned = set_recipe(ann, "4-fluting", "kraft", 1)
    expect refusal(planned) == (404, "no_such_order")
    expect planned.text_at("message") == "There's no such order this week."
  })
}

// Whether the message speaks of this week, and of the next.
fn weeks_named(reply: Reply) -> (Bool, Bool) {
  message = reply.text_at("message")
  (message.contains("this week"), message.contains("next"))
}

test "a refusal for the trucks names just the week whose trucks are full" {
  in_practice_week_2((ann, _, _) => {
    is_this_week = each(true, false)
    if is_this_week {
      expect buy(ann, "1-boxes-town", 28).status() == 201
    } else {
      for (lot, bales) in [
        ("boxes-curbside", 9),
        ("boxes-town", 9),
        ("boxes-sorters", 8),
        ("news-town", 2),
      ] {
        expect bid(ann, "2-{lot}", bales, 100).status() == 200
      }
    }

    replies = [buy(ann, "1-news-town", 1), bid(ann, "2-office-town", 1, 1000)]
    refused = replies.filter(reply => reply.status() == 409)
    expect refused.map(reply => weeks_named(reply)) == [(is_this_week, not is_this_week)]
  })
}

test "a refusal of an order names just the weeks whose orders that route takes" {
  in_practice_week_2((ann, _, _) => {
    expect buy(ann, "kraft", 1).status() == 201
    is_trial = each(true, false)
    [last, this, next, later] = [1, 2, 3, 4].map(week => if is_trial {
      try_blend(ann, "{week}-fluting", [("kraft", 1)])
    } else {
      set_recipe(ann, "{week}-fluting", "kraft", 1)
    }) else panic("there are four")

    for refused in [last, later] {
      expect weeks_named(refused) == (this.status() == 200, next.status() == 200)
    }
  })
}
