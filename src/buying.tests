import random
import ./games { new_game }

test "bought wastepaper leaves the market, at its listed price" {
  var (region, mill) = new_game()
  buy(edit region, edit mill, "1-boxes-town", 10)
  expect region.market.offers[0].bales == 6 and mill.spent.bales == 800
  expect mill.yard.size == 10 and mill.yard.all(held => held.lot == region.market.offers[0].lot)
  expect buy(edit region, edit mill, "1-boxes-town", 7) fails :sold_out
  expect buy(edit region, edit mill, "2-boxes-town", 1) fails :no_such_lot
  expect mill.stock_kg() == region.kg_at_mills()
}

test "trucks limit wastepaper, and only the yard limits fresh pulp" {
  var (region, mill) = new_game()
  buy(edit region, edit mill, "1-boxes-town", 16)
  buy(edit region, edit mill, "1-news-town", 12)
  expect buy(edit region, edit mill, "1-office-town", 1) fails :trucks_full
  buy(edit region, edit mill, "kraft", 52)
  expect buy(edit region, edit mill, "bleached", 1) fails :yard_full
  expect region.pulp_kg == 52 * 450 and mill.stock_kg() == region.kg_at_mills()
}

test "a lot can be sampled five times, for a fee, on the market or in the yard" {
  var (region, mill) = new_game()
  var rng = random.new(2)
  _ = sample(region, edit mill, "1-boxes-town", edit rng)
  buy(edit region, edit mill, "1-boxes-town", 1)
  region.market.offers.clear()
  for _ in 0..4 { _ = sample(region, edit mill, "1-boxes-town", edit rng) }

  expect sample(region, edit mill, "1-boxes-town", edit rng) fails :fully_sampled
  expect sample(region, edit mill, "1-news-town", edit rng) fails :no_such_lot
  expect sample(region, edit mill, "kraft", edit rng) fails :fresh_pulp
  expect mill.spent.samples == 75
}
