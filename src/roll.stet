// The paper machine, which turns bales into a roll. It sees only what's really in those bales.
import ./bale { Bale, Brightness }
import ./fiber { Fiber, fines, lengths }

// The fines always wash out, and the screens pass this much of the other fiber.
const yield_percent = 96

// This much dirt costs a point of strength, and of brightness.
const dirt_a_strength_point = 15
const dirt_a_brightness_point = 12

// `dirt` is the kilograms that went in with each tonne of fiber. `sludge_kg` is the fiber that
// went in and isn't in the roll.
pub data Roll { fiber: Fiber, strength: Int, brightness: Brightness, dirt: Int, sludge_kg: Int }

// Each measure is rounded against the mill, so a roll never passes a limit by rounding.
pub fn make(bales: [Bale]) -> Roll {
  claim result.fiber.kg() + result.sludge_kg == bales.sum(bale => bale.fiber.kg())
  claim result.sludge_kg >= 0 and result.fiber.by_length[fines] == 0

  // The roll has no more fiber of any length than its bales had.
  claim every i in 0..lengths {
    result.fiber.by_length[i] <= bales.sum(bale => Int(bale.fiber.by_length[i]))
  }

  // What it loses to sludge can't hide a change of length, since it keeps the same part of each.
  claim every i in 0..fines {
    result.fiber.by_length[i] == bales.sum(bale => Int(bale.fiber.by_length[i])) * 96 / 100
  }

  claim every length in 0..lengths {
    result.fiber.at_least(length) <= bales.sum(bale => bale.fiber.at_least(length))
  }

  // It's no brighter than the brightest of its bales.
  claim result.brightness <= brightest(bales)

  var blend = Fiber {}, dirt_kg = 0, brightness_total = 0
  for at, bale in bales {
    invariant every i in 0..lengths {
      blend.by_length[i] == bales[..at].sum(each => Int(each.fiber.by_length[i]))
    }

    invariant every length in 0..lengths {
      blend.at_least(length) == bales[..at].sum(each => each.fiber.at_least(length))
    }

    invariant brightness_total <= brightest(bales) * blend.kg()

    blend = blend.plus(bale.fiber)
    dirt_kg += bale.dirt_kg
    brightness_total += bale.brightness * bale.fiber.kg()
  }

  if blend.kg() == 0 {
    return Roll { fiber: blend, strength: 0, brightness: 0, dirt: 0, sludge_kg: 0 }
  }

  fiber = blend.without_fines().share(yield_percent, 100)
  dirt = (dirt_kg * 1000).ceil_div(blend.kg())
  Roll {
    fiber,
    strength: max(fiber.strength() - dirt.ceil_div(dirt_a_strength_point), 0),
    brightness: max(brightness_total / blend.kg() - dirt.ceil_div(dirt_a_brightness_point), 0),
    dirt,
    sludge_kg: blend.kg() - fiber.kg(),
  }
}

spec fn brightest(bales: [Bale]) -> Int {
  claim result >= 0 and every bale in bales { bale.brightness <= result }

  last = bales.last() else return 0
  max(brightest(bales[..bales.size - 1]), last.brightness)
}
