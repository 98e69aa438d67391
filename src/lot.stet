// A lot is a dealer's batch of identical bales.
import random { Rng }
import ./bale { Bale, Brightness, Grade, Impurities }
import ./fiber { Fiber }

// A lot's water and dirt are drawn from its dealer's ranges, in kilograms a bale. The cheap dealers
// are the wet and dirty ones. `markup` is their price as a percentage of the grade's.
pub table Dealer | markup: Int | water: (Int, Int) | dirt: (Int, Int) {
  curbside       | 75          | (50, 150)         | (15, 60)
  town           | 100         | (45, 110)         | (8, 35)
  sorters        | 125         | (40, 70)          | (3, 15)
  pulp_mill      | 100         | (50, 50)          | (0, 0)
}

pub fn Dealer.draw_impurities(self, edit rng: Rng) -> Impurities {
  Impurities { water_kg: rng.between(@water.0, @water.1), dirt_kg: rng.between(@dirt.0, @dirt.1) }
}

pub fn Dealer.usual_impurities(self) -> Impurities {
  Impurities { water_kg: (@water.0 + @water.1) / 2, dirt_kg: (@dirt.0 + @dirt.1) / 2 }
}

pub fn Dealer.least_impurities(self) -> Impurities {
  Impurities { water_kg: @water.0, dirt_kg: @dirt.0 }
}

// A dealer has at most one new lot of each grade in a week, so this is unique.
pub fn id_for(week: Int, grade: Grade, dealer: Dealer) -> Text {
  "{week}-{grade.name}-{dealer.name}"
}

// What anyone may know about a lot. None of it depends on the lot's water or dirt. `mix` is how
// much of each length there is in a tonne of the fiber that the lot was pressed from.
pub data Label { id: Text, grade: Grade, dealer: Dealer, mix: Fiber, brightness: Brightness }

pub fn Label.new(
  id: Str,
  grade: Grade,
  dealer: Dealer,
  pile: Fiber,
  brightness: Brightness,
) -> Label {
  require pile.kg() > 0

  Label { id, grade, dealer, mix: pile.share(1000, pile.kg()), brightness }
}

// `bale` is hidden from players, who have to sample it.
pub data Lot { label: Label, bale: Bale }

// Presses a lot out of fiber that's new to the region.
pub fn Lot.new(label: Label, impurities: Impurities) -> Lot {
  Lot { label, bale: bale.press(label.mix, label.brightness, impurities) }
}

fn pulp(grade: Grade, mix: Fiber, brightness: Brightness) -> Lot {
  label = Label(grade.name, grade, :pulp_mill, mix, brightness)
  Lot(label, Dealer.pulp_mill.usual_impurities())
}

// Fresh pulp never runs out. Kraft is the strongest, and bleached pulp is the brightest.
pub const kraft = pulp(:kraft, Fiber { by_length: [1, 0, 0, 0, 0, 0] }, 30)
pub const bleached = pulp(:bleached, Fiber { by_length: [0, 1, 0, 0, 0, 0] }, 92)
pub const pulps: List<Lot> = [kraft, bleached]

pub fn find_pulp(id: Str) -> Lot? {
  claim if result is some(found) { found.label.id == id }

  pulps.first_where(each => each.label.id == id)
}
