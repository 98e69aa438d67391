expect kraft.bale.fiber.by_length == [450, 0, 0, 0, 0, 0] and kraft.bale.water_kg() == 50
expect bleached.bale.fiber.strength() == 80 and bleached.label.id == "bleached"

test "a dealer's water and dirt stay in their ranges" (seed: u32) {
  var rng = random.new(seed)
  drawn = Dealer.curbside.draw_impurities(edit rng)
  expect 50 <= drawn.water_kg <= 150 and 15 <= drawn.dirt_kg <= 60
}
