const damp = Impurities { water_kg: 80, dirt_kg: 20 }

test "a bale has its mix's proportions, and what's rounded away is water" {
  bale = press(Fiber { by_length: [0, 1000, 0, 2000, 0, 0] }, 50, damp)
  expect bale.fiber.by_length == [0, 133, 0, 266, 0, 0]
  expect bale.water_kg() == 81 and bale.dirt_kg == 20
}

test "any mix can be pressed" (mix: Fiber, impurities: Impurities) {
  if mix.kg() == 0 { return }
  expect 0 <= press(mix, 50, impurities).water_kg() - impurities.water_kg < lengths
}
