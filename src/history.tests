import random
import ./market

fn opening_supply(seed: u32) -> Supply {
  var town = Market {}, rng = random.new(seed)
  for paper in market.town_paper { _ = town.add_town_bales(paper, 1, edit rng) }
  Supply.of(town)
}

test "the supply is the same whatever water and dirt its lots have" (seed: u32) {
  expect opening_supply(seed)
    == Supply { bales: 40, fiber: Fiber { by_length: [640, 3680, 5280, 3696, 1984, 720] } }
}
