// Paper in use, and how part of it comes back as bales.
import random { Rng }
import ./bale { Brightness, Grade }
import ./fiber { Fiber, fines, lengths }
import ./lot { Dealer, Label, Lot }

// Each kind of paper is collected on its own. What's sold in one week is on the market again
// `weeks_in_use` later.
pub table Stream | grade: Grade | weeks_in_use: Int | collected_percent: Int {
  boxes          | :boxes       | 3                 | 90
  news           | :news        | 2                 | 80
  office         | :office      | 4                 | 80
}

// Ink and age leave paper this much of its brightness.
const brightness_percent = 92

const dealers: [Dealer; 3] = [:curbside, :town, :sorters]

// All of one stream's paper that's thrown out in week `due`, whoever made it. `brightness_total`
// adds up the brightness of each kilogram.
pub data Pile { stream: Stream, due: Int, fiber: Fiber, brightness_total: Int }

pub data PaperInUse { piles: List<Pile> = [] }

pub fn PaperInUse.fiber_kg(self) -> Int { @piles.sum(pile => pile.fiber.kg()) }

// The same sum for claims, where it can't overflow. It's written out again so that the claims don't
// rest on the code: `Region.kg_at_mills` is proved to agree with it.
pub spec fn PaperInUse.held_kg(self) -> Int { @piles.sum(pile => pile.fiber.kg()) }

pub spec fn PaperInUse.at_least(self, length: Int) -> Int {
  @piles.sum(pile => pile.fiber.at_least(length))
}

pub fn PaperInUse.add(edit self, stream: Stream, due: Int, fiber: Fiber, brightness: Brightness) {
  claim @held_kg() == (old self).held_kg() + fiber.kg()
  claim every length in 0..lengths {
    @at_least(length) == (old self).at_least(length) + fiber.at_least(length)
  }

  brightness_total = brightness * fiber.kg()
  if @piles.find_where(pile => pile.stream == stream and pile.due == due) is some(at) {
    @piles[at].fiber = @piles[at].fiber.plus(fiber)
    @piles[at].brightness_total += brightness_total
  } else {
    @piles.push(Pile { stream, due, fiber, brightness_total })
  }
}

pub fn PaperInUse.take_due(edit self, week: Int) -> List<Pile> {
  claim @held_kg() + result.sum(pile => pile.fiber.kg()) == (old self).held_kg()
  claim result == (old @piles).filter(pile => pile.due <= week)
  claim @piles == (old @piles).filter(pile => pile.due > week)
  claim every length in 0..lengths {
    @at_least(length) + result.sum(pile => pile.fiber.at_least(length))
      == (old self).at_least(length)
  }

  due = @piles.filter(pile => pile.due <= week)
  @piles.retain(pile => pile.due > week)
  due
}

pub data Batch { lot: Lot, bales: Int }

// `waste_kg` is the fiber that nobody collected, or that was too little to fill a bale.
pub data Recycled { batches: List<Batch>, waste_kg: Int }

// Shortens the pile's fiber, and presses each dealer's bales from it.
pub fn recycle(pile: Pile, edit rng: Rng) -> Recycled {
  claim result.waste_kg >= 0
  claim result.batches.sum(batch => batch.bales * batch.lot.bale.fiber.kg()) + result.waste_kg
    == pile.fiber.kg()

  // Nothing is lengthened,
  claim every length in 0..lengths {
    kg_at_least(result.batches, length) <= pile.fiber.at_least(length)
  }

  // and whatever can be shortened is.
  claim every length in 0..fines {
    kg_at_least(result.batches, length) <= pile.fiber.at_least(length - 1)
  }

  // That's so of each bale too, so the paper that isn't collected leaves no room for longer fiber.
  claim every batch in result.batches { is_recycled_from(batch.lot.bale.fiber, pile.fiber) }

  shortened = pile.fiber.recycled()
  if shortened.kg() == 0 { return Recycled { batches: [], waste_kg: 0 } }

  grade = pile.stream.grade
  brightness = pile.brightness_total / pile.fiber.kg() * brightness_percent / 100
  var loose = copy shortened, batches = List<Batch>()
  for (dealer, bales) in collection(pile) {
    invariant every length in 0..lengths {
      loose.at_least(length) + kg_at_least(batches, length) == shortened.at_least(length)
    }

    invariant every batch in batches { is_recycled_from(batch.lot.bale.fiber, pile.fiber) }

    label = Label(lot.id_for(pile.due, grade, dealer), grade, dealer, shortened, brightness)
    pressed = bale.press(shortened, brightness, dealer.draw_impurities(edit rng))
    loose = loose.minus(pressed.fiber.share(bales, 1))
    batches.push(Batch { lot: Lot { label, bale: pressed }, bales })
  }

  Recycled { batches, waste_kg: loose.kg() }
}

// How many bales each dealer collects. Players see these numbers, so they're settled before any
// water or dirt is drawn: the dealers get even shares at their usual water and dirt, and no more
// than the pile could fill if every lot turned out as dry and clean as it can be.
fn collection(pile: Pile) -> List<(Dealer, Int)> {
  var wanted_kg = pile.fiber.kg() * pile.stream.collected_percent / 100
  var spare_kg = pile.fiber.kg(), shares = List<(Dealer, Int)>()
  for served, dealer in dealers {
    usual_kg = dealer.usual_impurities().room_for_fiber()
    most_kg = dealer.least_impurities().room_for_fiber()
    bales = min(wanted_kg / (dealers.size - served) / usual_kg, spare_kg / most_kg)
    if bales > 0 { shares.push((dealer, bales)) }
    wanted_kg -= bales * usual_kg
    spare_kg -= bales * most_kg
  }

  shares
}

// The bale's share of each length or longer is at most the pile's share of the next length up,
// apart from the 5 kg that rounding can take from a bale.
pub spec fn is_recycled_from(bale: Fiber, pile: Fiber) -> Bool {
  every length in 0..fines {
    bale.at_least(length) * pile.kg() <= pile.at_least(length - 1) * (bale.kg() + 5)
  }
}

pub spec fn kg_at_least(batches: [Batch], length: Int) -> Int {
  batches.sum(batch => batch.bales * batch.lot.bale.fiber.at_least(length))
}
