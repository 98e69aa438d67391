const damp = Impurities { water_kg: 80, dirt_kg: 20 }

test "pressing takes whole bales out of a pile, and leaves the rest" {
  var pile = Fiber { by_length: [0, 1000, 0, 2000, 0, 0] }
  (bale, count) = press_from(edit pile, 1500, 50, damp) else panic("there's enough")
  expect count == 3 and bale.fiber.by_length == [0, 133, 0, 266, 0, 0]
  expect bale.water_kg() == 81 and bale.dirt_kg == 20
  expect pile.by_length == [0, 601, 0, 1202, 0, 0]
  expect press_from(edit pile, 399, 50, damp) is none
}

test "any pile can be pressed" (fiber: Fiber, impurities: Impurities) {
  var pile = fiber
  if press_from(edit pile, fiber.kg(), 50, impurities) is some((bale, count)) {
    expect pile.kg() + count * bale.fiber.kg() == fiber.kg()
    expect 0 <= bale.water_kg() - impurities.water_kg < lengths
  } else {
    expect fiber.kg() < impurities.room_for_fiber()
  }
}
