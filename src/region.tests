test "each new town adds its bales to the week's lots, and a reopened mill adds none" {
  var region = Region {}, rng = random.new(1)
  for mills in [1, 2, 2, 1] { region.make_room_for(mills, edit rng) }
  expect region.market.offers.map(offer => "{offer.lot.label.id} {offer.bales}")
    == ["1-boxes-town 32", "1-news-town 24", "1-office-town 24"]
  expect region.opening_kg == region.market.fiber_kg()
}
