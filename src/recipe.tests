import ./buying
import ./games { new_game }

// The mill has 10 bales of boxes and 4 of kraft.
fn stocked_game() -> (Region, Mill) {
  var (region, mill) = new_game()
  buying.buy(edit region, edit mill, "1-boxes-town", 10)
  buying.buy(edit region, edit mill, "kraft", 4)
  (region, mill)
}

fn boxes(bales: BaleCount) -> Ingredient { Ingredient { lot: "1-boxes-town", bales } }

test "two recipes can't have the same bale, and a refused recipe leaves the old one" {
  var (region, mill) = stocked_game()
  _ = set(region, edit mill, "1-fluting", [boxes(6)])
  _ = set(region, edit mill, "1-linerboard", [boxes(4), Ingredient { lot: "kraft", bales: 4 }])
  expect set(region, edit mill, "1-fluting", [boxes(4), boxes(3)]) fails :not_in_yard
  expect mill.bales_for("1-fluting").size == 6

  _ = set(region, edit mill, "1-linerboard", [boxes(1)])
  _ = set(region, edit mill, "1-fluting", [boxes(9)])
  expect mill.bales_for("1-fluting").size == 9 and mill.bales_for("1-linerboard").size == 1
}

test "the machine makes three of this week's orders" {
  var (region, mill) = stocked_game()
  for order in region.orders[..3] { _ = set(region, edit mill, order.id, [boxes(1)]) }
  expect set(region, edit mill, "1-envelopes", [boxes(1)]) fails :machine_full
  _ = set(region, edit mill, "1-fluting", [boxes(2)])

  cancel(edit mill, "1-fluting")
  expect cancel(edit mill, "1-fluting") fails :no_recipe
  expect set(region, edit mill, "2-envelopes", [boxes(1)]) fails :no_such_order
  _ = set(region, edit mill, "1-envelopes", [boxes(8)])
}

expect is_blend([boxes(16)]) and not is_blend([boxes(9), boxes(8)]) and not is_blend([])
