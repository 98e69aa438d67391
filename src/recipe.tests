import tasks
import server/scenarios { wait }
import ./buying
import ./games { new_game }
import ./scenes { buy, in_class, new_trainee, plan_linerboard, set_recipe, wait_until_time_left }

// The mill has 10 bales of boxes and 4 of kraft.
fn stocked_game() -> (Region, Mill) {
  var (region, mill) = new_game()
  buying.buy(edit region, edit mill, "1-boxes-town", 10)
  buying.buy(edit region, edit mill, "kraft", 4)
  (region, mill)
}

fn boxes(bales: BaleCount) -> Ingredient { Ingredient { lot: "1-boxes-town", bales } }

test "two recipes can't have the same bale, and a refused recipe leaves the old one" {
  var (region, mill) = stocked_game()
  _ = set(region, edit mill, "1-fluting", [boxes(6)])
  _ = set(region, edit mill, "1-linerboard", [boxes(4), Ingredient { lot: "kraft", bales: 4 }])
  expect set(region, edit mill, "1-fluting", [boxes(4), boxes(3)]) fails :not_in_yard
  expect mill.bales_for("1-fluting").size == 6

  _ = set(region, edit mill, "1-linerboard", [boxes(1)])
  _ = set(region, edit mill, "1-fluting", [boxes(9)])
  expect mill.bales_for("1-fluting").size == 9 and mill.bales_for("1-linerboard").size == 1
}

test "the machine makes three of this week's orders" {
  var (region, mill) = stocked_game()
  for order in region.orders[..3] { _ = set(region, edit mill, order.id, [boxes(1)]) }
  expect set(region, edit mill, "1-envelopes", [boxes(1)]) fails :machine_full
  _ = set(region, edit mill, "1-fluting", [boxes(2)])

  cancel(edit mill, "1-fluting")
  expect cancel(edit mill, "1-fluting") fails :no_recipe
  expect set(region, edit mill, "2-envelopes", [boxes(1)]) fails :no_such_order
  _ = set(region, edit mill, "1-envelopes", [boxes(8)])
}

expect is_blend([boxes(16)]) and not is_blend([boxes(9), boxes(8)]) and not is_blend([])

test "a recipe comes with a forecast, and holds its bales until it's canceled" with scenarios {
  in_class(() => {
    ann = new_trainee("ann")
    expect buy(ann, "kraft", 20).status() == 201
    expect set_recipe(ann, "1-newsprint", "kraft", 17).status() == 400

    recipe = set_recipe(ann, "1-newsprint", "kraft", 10)
    expect recipe.json_at("forecast")
      == `{"kg":4320,"strength":100,"brightness":30,"dirt":0,"fiber_mm":3.00}`
    expect recipe.json_at("likely_faults") == `["too_dark"]`
    expect ann.get("/mill").json_at("recipes.0") == recipe.body
    expect set_recipe(ann, "1-fluting", "kraft", 11).text_at("error") == "not_in_yard"

    expect ann.delete("/recipes/1-newsprint").status() == 204
    expect ann.get("/mill").int_at("yard.0.spare") == 20
  })
}

test "rivals each have their own recipe for the same order" with scenarios {
  in_class(() => {
    (ann, bo) = (new_trainee("ann"), new_trainee("bo"))
    _ = plan_linerboard(ann)
    before = ann.get("/mill").body
    expect set_recipe(bo, "1-linerboard", "kraft", 1).text_at("error") == "not_in_yard"
    expect bo.delete("/recipes/1-linerboard").text_at("error") == "no_recipe"

    _ = plan_linerboard(bo)
    expect bo.delete("/recipes/1-linerboard").status() == 204
    expect ann.get("/mill").body == before
  })
}

test "recipes that race with each other and with the close make just the rolls that were accepted"
    with scenarios {
  in_class(() => {
    ann = new_trainee("ann")
    expect buy(ann, "kraft", 10).status() == 201
    wait_until_time_left(ann, each(1s, 2ms, 0s))

    // Either recipe needs all of the bales.
    orders = ["1-fluting", "1-linerboard"]
    replies =
      simulate(only: [], () => tasks.map_index(2, i => set_recipe(ann, orders[i], "kraft", 10)))
    wait(1m)

    report = ann.get("/reports")
    rolls = replies.count(reply => reply.status() == 200)
    expect rolls <= 1 and report.int_at("reports.0.rolls.size") == rolls
    expect ann.get("/mill").int_at("yard_room") == 70 + 10 * rolls
    for reply in replies {
      if reply.status() == 200 {
        expect report.json_at("reports.0.rolls.0.order") == reply.json_at("order")
        expect report.int_at("reports.0.sales") == reply.int_at("order.price")
      } else {
        expect reply.text_at("error") == "no_such_order"
          or (reply.text_at("error") == "not_in_yard" and rolls == 1)
      }
    }
  })
}
