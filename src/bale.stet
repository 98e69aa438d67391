// Bales of wastepaper and of fresh pulp.
import ./fiber { Fiber, lengths }

// Every bale weighs this much, so its water and dirt are paid for in place of fiber.
pub const bale_kg = 500

pub type Crowns = Int
pub type Brightness = Int where 0 <= it <= 100

// The price is a bale's usual one.
pub table Grade | is_fresh_pulp: Bool | price: Crowns {
  boxes         | false               | 80
  news          | false               | 70
  office        | false               | 130
  kraft         | true                | 320
  bleached      | true                | 380
}

// The parts of a bale that aren't fiber.
pub type ImpurityKg = Int where 0 <= it <= 200
pub data Impurities { water_kg: ImpurityKg, dirt_kg: ImpurityKg }

pub fn Impurities.room_for_fiber(self) -> Int { bale_kg - @water_kg - @dirt_kg }

// What's really in a bale. The rest of its weight is water.
pub data Bale { fiber: Fiber, dirt_kg: ImpurityKg, brightness: Brightness }
  where fiber.kg() + dirt_kg <= bale_kg

pub fn Bale.water_kg(self) -> Int { bale_kg - @fiber.kg() - @dirt_kg }

// Returns a bale whose lengths are in the same proportions as those of `mix`.
pub fn press(mix: Fiber, brightness: Brightness, impurities: Impurities) -> Bale {
  require mix.kg() > 0

  // Rounding loses up to 5 kg, and apart from that, the bale has no greater share of long fiber.
  claim every length in 0..lengths {
    result.fiber.at_least(length) * mix.kg() <= mix.at_least(length) * (result.fiber.kg() + 5)
  }

  fiber = mix.share(impurities.room_for_fiber(), mix.kg())
  spec room = impurities.room_for_fiber()
  prove every i in 0..lengths {
    mix.by_length[i] * room - mix.kg() < fiber.by_length[i] * mix.kg() <= mix.by_length[i] * room
  }

  prove fiber.kg() * mix.kg() > (room - 6) * mix.kg()
  prove room <= fiber.kg() + 5
  prove every length in 0..lengths {
    fiber.at_least(length) * mix.kg() <= mix.at_least(length) * room
  }

  Bale { fiber, dirt_kg: impurities.dirt_kg, brightness }
}
