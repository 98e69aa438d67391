// A trial shows what a blend should make and cost, before its bales are bought. It's free, so it's
// given only what the player already knows, and never what's really in a bale.
import ./bale { Crowns }
import ./lab { Notebook }
import ./lot { Label }
import ./market { Listing }
import ./mill { KnownBale }
import ./order { Order }
import ./production { Delivery }
import ./recipe { Blend, Ingredient }
import ./refusal { Refusal }

// `to_buy` is the cost of the bales that the mill still lacks.
pub data Trial { delivery: Delivery, to_buy: Crowns }

pub fn Trial.margin(self) -> Crowns { @delivery.paid - @to_buy - production.machine_cost_a_roll }

pub fn run(
  order: Order,
  is_for_this_week: Bool,
  blend: Blend,
  listings: [Listing],
  yard: [KnownBale],
  notebook: Notebook,
) -> Trial {
  claim if succeeds {
    result.delivery.order == order
      and result.delivery.paid == production.due_for(result.delivery.roll, order)
  }

  claim (fails :no_such_lot) == any part in blend {
    not listings.any(listing => listing.label.id == part.lot)
      and not yard.any(held => held.label.id == part.lot)
  }

  var labels = List<Label>()
  for part in blend {
    labels.grow_by(part.bales, find_label(part.lot, listings, yard) else fail Refusal.no_such_lot)
  }

  // Won bales arrive after this week's rolls have been made.
  needs_tender = listings.any(listing => {
    listing.is_on_tender and lacking(listing.label.id, blend, order.id, yard) > 0
  })

  if is_for_this_week and needs_tender { fail Refusal.too_late }

  delivery = production.forecast(order, labels, notebook)

  // The delivery's blend has each lot once, so no bale is counted twice.
  to_buy = delivery.blend.sum(part => {
    cost_to_buy(part.lot, lacking(part.lot, blend, order.id, yard), listings)
  })

  Trial { delivery, to_buy }
}

fn find_label(lot_id: Str, listings: [Listing], yard: [KnownBale]) -> Label? {
  listings.first_where(listing => listing.label.id == lot_id)?.label
    else yard.first_where(held => held.label.id == lot_id)?.label
}

// The bales of that lot that the blend needs, beyond those that the yard has free for the order.
fn lacking(lot_id: Str, blend: Blend, order_id: Str, yard: [KnownBale]) -> Int {
  needed = blend.sum(part => if part.lot == lot_id { Int(part.bales) } else { 0 })
  owned =
    yard.count(held => held.label.id == lot_id and (held.order is none or held.order == order_id))
  max(needed - owned, 0)
}

fn cost_to_buy(lot_id: Str, bales: Int, listings: [Listing]) -> Crowns {
  if bales == 0 { return 0 }

  listing = listings.first_where(each => each.label.id == lot_id) else fail Refusal.sold_out
  if listing.bales_left is some(left) and left < bales { fail Refusal.sold_out }
  bales * listing.price
}
