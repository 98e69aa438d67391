// Buying bales, and sampling them before or after.
import random { Rng }
import ./bale { Impurities }
import ./fiber { lengths }
import ./lab
import ./lot { Lot }
import ./market { Offer }
import ./mill { BaleCount, Mill, YardBale }
import ./refusal { Refusal }
import ./region { Region }

// Buys all of the bales at the listed price, or fails and buys none.
pub fn buy(edit region: Region, edit mill: Mill, lot_id: Str, bales: BaleCount) {
  claim region.balance() - mill.stock_kg() == (old region).balance() - (old mill).stock_kg()
  claim every length in 0..lengths {
    region.at_least(length)
        + mill.at_least(length)
        - (old region).at_least(length)
        - (old mill).at_least(length)
      <= region.pulp_kg - (old region).pulp_kg
  }

  claim if fails { region == old region and mill == old mill }
  claim mill.spent.samples == (old mill).spent.samples

  // It's refused for just these reasons, none of which depends on what's in the bales.
  claim match refusal_for(old region, old mill, lot_id, bales) {
    none => succeeds
    some(:no_such_lot) => fails :no_such_lot
    some(:on_tender) => fails :on_tender
    some(:sold_out) => fails :sold_out
    some(:trucks_full) => fails :trucks_full
    some(_) => fails :yard_full
  }

  // The mill gets the bales that it asked for, and is charged what the market showed for them.
  claim if succeeds {
    listing(old region, lot_id) is some((listed, price))
      and mill.yard == (old mill).yard + List.filled(bales, YardBale { lot: listed })
      and mill.spent.bales == (old mill).spent.bales + bales * price
      and mill.hauled
        == (old mill).hauled + if listed.label.grade.is_fresh_pulp { 0 } else { bales }
  }

  // Pulp is new to the region. Wastepaper leaves its lot, so it can't be sold again.
  claim if succeeds {
    if is_pulp(lot_id) {
      region == Region { ..old region, pulp_kg: region.pulp_kg }
        and region.pulp_kg == (old region).pulp_kg + bales * 450
        and mill.pulp_kg() == (old mill).pulp_kg() + bales * 450
    } else {
      region == Region { ..old region, market: region.market }
        and is_sale((old region).market.offers, region.market.offers, lot_id, bales)
    }
  }

  if lot.find_pulp(lot_id) is some(pulp) {
    mill.receive(pulp, bales, pulp.label.grade.price)
    region.pulp_kg += bales * pulp.bale.fiber.kg()
    return
  }

  at = region.market.find(lot_id) else fail Refusal.no_such_lot
  if region.market.offers[at].is_on_tender(region.week) { fail Refusal.on_tender }
  edit offer = region.market.offers[at]
  if offer.bales < bales { fail Refusal.sold_out }
  mill.receive(offer.lot, bales, offer.price)
  offer.bales -= bales
}

spec fn is_pulp(lot_id: Str) -> Bool { lot_id == "kraft" or lot_id == "bleached" }

spec fn listing(region: Region, lot_id: Str) -> (Lot, Int)? {
  if lot_id == "kraft" { return (lot.kraft, lot.kraft.label.grade.price) }
  if lot_id == "bleached" { return (lot.bleached, lot.bleached.label.grade.price) }
  offer = try region.market.offers.first_where(each => each.lot.label.id == lot_id)
  (offer.lot, offer.price)
}

// The limits are spelled out, so that a slip in one of the mill's constants can't change this too.
spec fn refusal_for(region: Region, mill: Mill, lot_id: Str, bales: Int) -> Refusal? {
  var hauled = mill.hauled
  if not is_pulp(lot_id) {
    offer =
      region.market.offers.first_where(each => each.lot.label.id == lot_id) else return :no_such_lot
    if region.week >= 2 and offer.week == region.week { return :on_tender }
    if offer.bales < bales { return :sold_out }
    if not offer.lot.label.grade.is_fresh_pulp { hauled += bales }
  }

  held = mill.yard.size + mill.bids.sum(bid => Int(bid.bales))
  if hauled > 28 { :trucks_full } else if held + bales > 80 { :yard_full } else { none }
}

// That lot has that many bales fewer, and nothing else on the market has changed.
spec fn is_sale(before: [Offer], after: [Offer], lot_id: Str, bales: Int) -> Bool {
  sold = before.find_where(each => each.lot.label.id == lot_id) else return false
  after.size == before.size and every at, offer in before {
    after[at] == Offer { ..offer, bales: after[at].bales }
      and after[at].bales == offer.bales - if at == sold { bales } else { 0 }
  }
}

// Samples a lot that's on the market or in the mill's own yard.
pub fn sample(region: Region, edit mill: Mill, lot_id: Str, edit rng: Rng) -> Impurities {
  claim mill.yard == (old mill).yard
  claim if succeeds {
    mill.spent.samples == (old mill).spent.samples + lab.sample_fee
  }

  if lot.find_pulp(lot_id) is not none { fail Refusal.fresh_pulp }
  sampled = lot_in_reach(region, mill, lot_id) else fail Refusal.no_such_lot
  if mill.notebook.sample_count(lot_id) >= lab.samples_a_lot { fail Refusal.fully_sampled }

  reading = lab.take_sample(sampled.bale, edit rng)
  mill.notebook.samples.get_or_insert(lot_id, []).push(reading)
  mill.spent.samples += lab.sample_fee
  reading
}

// Forgets the lots that the mill can no longer buy or use, so that its notebook stays small.
pub fn forget_old_samples(region: Region, edit mill: Mill) {
  claim identical(mill, Mill { ..old mill, notebook: mill.notebook })

  var notebook = mill.notebook
  notebook.samples.retain((lot_id, _) => lot_in_reach(region, mill, lot_id) is not none)
  mill.notebook = notebook
}

fn lot_in_reach(region: Region, mill: Mill, lot_id: Str) -> Lot? {
  if region.market.find(lot_id) is some(at) { return region.market.offers[at].lot }
  mill.yard.first_where(held => held.lot.label.id == lot_id)?.lot
}
