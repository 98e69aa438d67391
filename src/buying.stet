// How bales get from the market to a mill's yard.
import ./lot
import ./mill { BaleCount, Mill }
import ./refusal { Refusal }
import ./region { Region }

// Buys all of the bales at the listed price, or fails and buys none.
pub fn buy(edit region: Region, edit mill: Mill, lot_id: Str, bales: BaleCount) {
  claim region.kg_at_mills() - mill.stock_kg() == (old region).kg_at_mills() - (old mill).stock_kg()
  claim if fails { region == old region and mill == old mill }

  if lot.pulps.first_where(each => each.label.id == lot_id) is some(pulp) {
    mill.receive(pulp, bales, pulp.label.grade.price)
    region.pulp_kg += bales * pulp.bale.fiber.kg()
    return
  }

  at = region.market.offers.find_where(offer => offer.lot.label.id == lot_id)
    else fail Refusal.no_such_lot
  edit offer = region.market.offers[at]
  if offer.bales < bales { fail Refusal.sold_out }
  mill.receive(offer.lot, bales, offer.price)
  offer.bales -= bales
}
