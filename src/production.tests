import ./buying
import ./games { new_game }
import ./lot

fn plan(edit region: Region, edit mill: Mill, order_id: Str, lot: Str, bales: mill.BaleCount) {
  buying.buy(edit region, edit mill, lot, bales)
  _ = recipe.set(region, edit mill, order_id, [Ingredient { lot, bales }])
}

test "a good roll is paid for and goes into use, and a rejected one goes to waste" {
  var (region, mill) = new_game()
  in_use_kg = region.in_use.fiber_kg()
  plan(edit region, edit mill, "1-linerboard", "kraft", 10)
  plan(edit region, edit mill, "1-newsprint", "kraft", 11)
  buying.buy(edit region, edit mill, "1-news-town", 5)

  report = run_week(edit region, edit mill, [])
  price = region.orders[1].price
  expect report.deliveries.map(each => each.paid) == [price, 0]
  expect report.deliveries[1].faults == [:too_dark] and report.deliveries[1].water_kg == 550
  expect report.costs == Costs { bales: 21 * 320 + 5 * 70, samples: 0, machine: 600, rent: 20 }
  expect mill.profit == price - 7690
  expect region.in_use.fiber_kg() == in_use_kg + 4320
  expect region.waste_kg == 4752 and region.sludge_kg == 180 + 198
}

test "the next week starts with the spare bales, fresh trucks and no bills" {
  var (region, mill) = new_game()
  plan(edit region, edit mill, "1-fluting", "1-boxes-town", 16)
  buying.buy(edit region, edit mill, "1-news-town", 12)
  _ = run_week(edit region, edit mill, [])

  buying.buy(edit region, edit mill, "1-office-town", 1)
  expect run_week(edit region, edit mill, []) == Report {
    deliveries: [],
    sales: 0,
    costs: Costs { bales: 130, samples: 0, machine: 0, rent: 13 * 4 },
  }
}

test "bales that are wetter than their samples make a roll that's too light" {
  var (region, mill) = new_game()
  region.orders[0].limits.min_kg = 3500
  edit boxes = region.market.offers[0].lot
  boxes = lot.Lot(boxes.label, bale.Impurities { water_kg: 150, dirt_kg: 20 })
  mill.notebook.samples["1-boxes-town"] = [bale.Impurities { water_kg: 50, dirt_kg: 20 }]
  plan(edit region, edit mill, "1-fluting", "1-boxes-town", 10)

  labels = mill.yard.map(held => held.lot.label)
  expect forecast(region.orders[0], labels, mill.notebook).faults.is_empty()
  expect run_week(edit region, edit mill, []).deliveries[0].faults == [:too_light]
}
