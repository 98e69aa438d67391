import ./lot

const old_news = Bale {
  fiber: Fiber { by_length: [0, 0, 100, 200, 60, 40] },
  dirt_kg: 30,
  brightness: 55,
}

test "a blend that was worked out by hand" {
  expect make([old_news, lot.kraft.bale, old_news]) == Roll {
    fiber: Fiber { by_length: [432, 0, 192, 384, 115, 0] },
    strength: 68 - 4,
    brightness: 46 - 4,
    dirt: 48,
    sludge_kg: 127,
  }
}

test "a bale of fines is all sludge" {
  roll = make([Bale { ..old_news, fiber: Fiber { by_length: [0, 0, 0, 0, 0, 400] } }])
  expect roll.fiber.kg() == 0 and roll.strength == 0 and roll.sludge_kg == 400
}

type Part = Int where 0 <= it <= 70
type Dirt = Int where 0 <= it <= 60
data Drawn { parts: [Part; 6], dirt_kg: Dirt, brightness: Brightness }

fn Drawn.bale(self) -> Bale {
  fiber = Fiber { by_length: [@parts[0], @parts[1], @parts[2], @parts[3], @parts[4], @parts[5]] }
  Bale { fiber, dirt_kg: @dirt_kg, brightness: @brightness }
}

// This follows README.md's words, and calls nothing of the machine's.
test "a roll matches a plain model" (drawn: List<Drawn>) {
  roll = make(drawn.map(each => each.bale()))
  fiber_kg = drawn.sum(each => each.parts.sum(kg => Int(kg)))
  if fiber_kg == 0 {
    expect roll.fiber.kg() == 0
    return
  }

  var kg = 0, strength_total = 0
  for i, strength in [100, 80, 62, 46, 32] {
    kept = drawn.sum(each => Int(each.parts[i])) * 96 / 100
    kg += kept
    strength_total += kept * strength
  }

  dirt = (drawn.sum(each => Int(each.dirt_kg)) * 1000 + fiber_kg - 1) / fiber_kg
  clean_strength = if kg == 0 { 0 } else { strength_total / kg }
  clean_brightness =
    drawn.sum(each => each.brightness * each.parts.sum(part => Int(part))) / fiber_kg
  expect roll.fiber.kg() == kg and roll.dirt == dirt
  expect roll.strength == max(clean_strength - (dirt + 14) / 15, 0)
  expect roll.brightness == max(clean_brightness - (dirt + 11) / 12, 0)
}
