// The wastepaper that's for sale, which all of the mills share.
import random { Rng }
import ./bale { Brightness, Crowns }
import ./fiber { Fiber, lengths }
import ./lot { Dealer, Label, Lot }
import ./recycling { Batch, Stream }

pub type BalesLeft = Int where 0 <= it <= 1_000_000

// `price` is for one bale, and `week` is when the lot came on the market.
pub data Offer { lot: Lot, bales: BalesLeft, price: Crowns, week: Int }

pub fn Offer.fiber_kg(self) -> Int { @bales * @lot.bale.fiber.kg() }

// Week 1's lots aren't tendered, so that the mills have something to start on.
pub fn Offer.is_on_tender(self, open_week: Int) -> Bool { open_week >= 2 and @week == open_week }

pub data Market { offers: List<Offer> = [] }

pub fn Market.fiber_kg(self) -> Int { @offers.sum(offer => offer.fiber_kg()) }

// The same sum for claims, where it can't overflow. It's written out again so that the claims don't
// rest on the code: `Region.kg_at_mills` is proved to agree with it.
pub spec fn Market.held_kg(self) -> Int { @offers.sum(offer => offer.fiber_kg()) }

pub spec fn Market.at_least(self, length: Int) -> Int {
  @offers.sum(offer => offer.bales * offer.lot.bale.fiber.at_least(length))
}

pub spec fn Market.bales(self) -> Int { @offers.sum(offer => Int(offer.bales)) }

pub fn Market.find(self, id: Str) -> Size? { @offers.find_where(offer => offer.lot.label.id == id) }

pub fn Market.tendered(self, open_week: Int) -> List<Offer> {
  @offers.filter(offer => offer.is_on_tender(open_week))
}

// A lot as players know it, without what's really in its bales. A tendered lot's `price` is its
// reserve. Fresh pulp never runs out, so it has no `bales_left`.
pub data Listing { label: Label, price: Crowns, is_on_tender: Bool, bales_left: Int? }

pub fn Market.listings(self, open_week: Int) -> List<Listing> {
  wastepaper = @offers.map(offer => Listing {
    label: offer.lot.label,
    price: offer.price,
    is_on_tender: offer.is_on_tender(open_week),
    bales_left: offer.bales,
  })

  pulp = lot.pulps.map(pulp => Listing {
    label: pulp.label,
    price: pulp.label.grade.price,
    is_on_tender: false,
    bales_left: none,
  })

  wastepaper + pulp
}

pub spec fn Market.has_tender(self, id: Str, open_week: Int) -> Bool {
  any offer in @offers { offer.lot.label.id == id and offer.is_on_tender(open_week) }
}

// The wastepaper that a mill's town already has when the mill opens.
pub data TownPaper { stream: Stream, bales: BalesLeft, mix: Fiber, brightness: Brightness }

pub const town_paper: List<TownPaper> = [
  TownPaper { stream: :boxes, bales: 16, mix: percents([10, 35, 30, 15, 7, 3]), brightness: 28 },
  TownPaper { stream: :news, bales: 12, mix: percents([0, 5, 30, 35, 22, 8]), brightness: 55 },
  TownPaper { stream: :office, bales: 12, mix: percents([0, 25, 40, 22, 10, 3]), brightness: 78 },
]

fn percents(by_length: [fiber.Kg; fiber.lengths]) -> Fiber { Fiber { by_length } }

// Puts a town's bales on sale, and returns the kilograms of fiber in them. If the town dealer has
// a lot of that grade from this week, they join it, so the market stays short enough to read.
pub fn Market.add_town_bales(edit self, paper: TownPaper, week: Int, edit rng: Rng) -> Int {
  claim @held_kg() == (old self).held_kg() + result
  claim every length in 0..lengths { @at_least(length) <= (old self).at_least(length) + result }
  claim @bales() == (old self).bales() + paper.bales
  claim 0 <= result <= 500 * paper.bales

  id = lot.id_for(week, paper.stream.grade, :town)
  if @find(id) is some(at) {
    @offers[at].bales += paper.bales
    return paper.bales * @offers[at].lot.bale.fiber.kg()
  }

  label = Label(id, paper.stream.grade, :town, paper.mix, paper.brightness)
  offer = Offer {
    lot: Lot(label, Dealer.town.draw_impurities(edit rng)),
    bales: paper.bales,
    price: paper.stream.grade.price,
    week,
  }

  @offers.push(offer)
  offer.fiber_kg()
}

// A lot that doesn't sell gets cheaper each week, and at last it rots.
const markdown_percent = 10
const weeks_on_sale = 4

// Players ask for a lot by its id, so that has to mean the same bales for as long as it's on sale,
// at no more than any price that they've seen.
pub fn Market.honors(self, earlier: Market) -> Bool {
  every at, offer in @offers {
    @find(offer.lot.label.id) == at and match earlier.find(offer.lot.label.id) {
      some(was) => offer.lot == earlier.offers[was].lot and offer.price <= earlier.offers[was].price
      none => true
    }
  }
}

// Gets the market ready for a new week, and returns the kilograms of fiber that have rotted.
pub fn Market.age(edit self, week: Int) -> Int {
  claim @held_kg() + result == (old self).held_kg() and result >= 0
  claim every length in 0..lengths { @at_least(length) <= (old self).at_least(length) }

  // The lots that stay keep their bales, and get no dearer.
  spec kept = (old @offers).filter(offer => offer.bales > 0 and week < offer.week + 4)
  claim @offers.size == kept.size and every at, offer in kept {
    @offers[at] == Offer { ..offer, price: @offers[at].price }
      and @offers[at].price <= max(offer.price, 0)
  }

  rotted = @offers.filter(offer => not offer.is_on_sale(week))
  @offers.retain(offer => offer.is_on_sale(week))
  prove @held_kg() + rotted.sum(offer => offer.fiber_kg()) == (old self).held_kg()
  for at in 0..@offers.size {
    @offers[at].price -= @offers[at].price * markdown_percent / 100
  }

  rotted.sum(offer => offer.fiber_kg())
}

fn Offer.is_on_sale(self, week: Int) -> Bool { @bales > 0 and week < @week + weeks_on_sale }

// A mill that's at work wants about this many bales of each grade in a week.
const bales_a_mill = 8

// A new lot's price as a percentage of its usual one. It's highest once the bales on sale are no
// more than the mills want, and falls toward half in a glut.
fn scarcity_percent(on_sale: Int, mills_at_work: Int) -> Int {
  wanted = bales_a_mill * max(mills_at_work, 1)
  50 + 100 * wanted / max(on_sale, wanted)
}

// Puts a grade's new lots on sale. They cost more the fewer bales of that grade there then are.
pub fn Market.restock(edit self, stream: Stream, batches: [Batch], week: Int, mills_at_work: Int) {
  claim @held_kg()
    == (old self).held_kg() + batches.sum(batch => batch.bales * batch.lot.bale.fiber.kg())
  claim every length in 0..lengths {
    @at_least(length) == (old self).at_least(length) + recycling.kg_at_least(batches, length)
  }

  // The old lots are left alone, and the new ones are just those batches.
  claim @offers.size == (old @offers).size + batches.size
  claim every at, offer in old @offers { @offers[at] == offer }
  claim every at, batch in batches {
    @offers[(old @offers).size + at].lot == batch.lot
      and @offers[(old @offers).size + at].bales == batch.bales
  }

  unsold = @offers.sum(offer => if offer.lot.label.grade == stream.grade { offer.bales } else { 0 })
  percent = scarcity_percent(unsold + batches.sum(batch => batch.bales), mills_at_work)
  for batch in batches {
    price = stream.grade.price * batch.lot.label.dealer.markup * percent / 10_000
    @offers.push(Offer { lot: batch.lot, bales: batch.bales, price, week })
  }
}
