// Scenes about the server as a whole. Those about one part of the game are beside its module.
import server/access_test { Customer }
import server/request_search
import server/scenarios { anonymous }
import ./scenes {
  bid, buy, in_class_week_2, in_practice, log_in, new_trainee, sample, set_recipe, try_blend,
}

test "the health check needs no token" with scenarios {
  in_practice(() => expect anonymous().get("/healthz").status() == 200)
}

// The next two tests find each route by themselves. If one of them can't make a request work, send
// that route one here.
fn set_up_customer(name: Str) -> Customer {
  (owner, spare) = (new_trainee(name), log_in(name))
  expect buy(owner, "1-boxes-town", 2).status() == 201
  expect sample(owner, "1-boxes-town").status() == 201
  expect set_recipe(owner, "2-fluting", "1-boxes-town", 1).status() == 200
  expect bid(owner, "2-boxes-town", 2, 200).status() == 200
  expect try_blend(owner, "3-fluting", [("1-boxes-town", 3)]).status() == 200
  Customer {
    people: [owner],
    staff: [log_in("trainer")],
    staff_only: ["/fiber", "/invitations"],
    leavers: [(spare, spare.new_request("POST", "/logout", ""))],
  }
}

test "each route keeps rivals apart" with scenarios {
  set_time_limit(5m)
  access_test.run(in_class_week_2, set_up_customer, [
    :shared("/market"),
    :shared("/orders"),
    :shared("/region"),
    :shared("/history"),
    // Every mill may fill each order, with a recipe of its own.
    :shared_input("PUT /recipes/:order", "order"),
    :shared_input("DELETE /recipes/:order", "order"),
    // And each may have its own bid on a lot.
    :shared_input("PUT /bids/:lot", "lot"),
    :shared_input("DELETE /bids/:lot", "lot"),
  ])
}

test "no sequence of requests breaks a rule" (seed: request_search.Seed) with scenarios {
  request_search.run(in_class_week_2, seed, set_up_customer)
}
