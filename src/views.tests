import json
import random
import ./buying
import ./recipe { Ingredient }

// Returns a mill with a recipe, as its owner sees it, and what's really in its bales.
fn play(seed: u32) -> (Text, bale.Bale) {
  var region = Region {}, own = Mill { name: "Ann's" }, rng = random.new(1)
  region.make_room_for(1, edit rng)
  rng = random.new(seed)
  edit boxes = region.market.offers[0].lot
  boxes = lot.Lot(boxes.label, Dealer.town.draw_impurities(edit rng))

  buying.buy(edit region, edit own, "1-boxes-town", 10)
  _ = recipe.set(region, edit own, "1-fluting", [Ingredient { lot: "1-boxes-town", bales: 9 }])
  (json.encode(MillView(region, own)), own.yard[0].lot.bale)
}

expect play(1).1 != play(2).1

test "without samples, the yard and the forecast look the same whatever is in the bales" (
  seed: u32,
) {
  expect play(seed).0 == play(1).0
}
