// A trial shows what a blend should make and cost, before its bales are bought. It's free, so it's
// given only what the player already knows, and never what's really in a bale.
import ./bale { Crowns }
import ./lab { Notebook }
import ./lot { Label }
import ./market { Listing }
import ./mill { KnownBale }
import ./order { Due, Order }
import ./production { Delivery }
import ./recipe { Blend }
import ./refusal { Refusal }

// `to_buy` is the cost of the bales that the mill still lacks.
pub data Trial { delivery: Delivery, to_buy: Crowns }

pub fn Trial.margin(self) -> Crowns { @delivery.paid - @to_buy - production.machine_cost_a_roll }

// What the player knows of the market and of their own mill.
pub data Known { listings: List<Listing>, yard: List<KnownBale>, notebook: read Notebook }

pub fn run(order: Order, due: Due, blend: Blend, known: Known) -> Trial {
  claim if succeeds {
    result.delivery.order == order
      and result.delivery.paid == production.due_for(result.delivery.roll, order)
  }

  claim (fails :no_such_lot) == any part in blend {
    not known.listings.any(listing => listing.label.id == part.lot)
      and not known.yard.any(held => held.label.id == part.lot)
  }

  var labels = List<Label>()
  for part in blend {
    labels.grow_by(part.bales, known.label(part.lot) else fail Refusal.no_such_lot)
  }

  // Won bales arrive after this week's rolls have been made.
  lacking = bales_lacking(blend, order.id, known.yard)
  if due is :this_week
      and known.listings.any(listing => listing.is_on_tender and lacking.has(listing.label.id)) {
    fail Refusal.too_late
  }

  var to_buy = 0
  for lot_id, bales in lacking { to_buy += known.cost_to_buy(lot_id, bales) }
  Trial { delivery: production.forecast(order, labels, known.notebook), to_buy }
}

fn Known.label(self, lot_id: Str) -> Label? {
  @listings.first_where(listing => listing.label.id == lot_id)?.label
    else @yard.first_where(held => held.label.id == lot_id)?.label
}

// The bales that the blend needs beyond those that the yard has free for the order, by lot. A lot
// that the yard has enough of is left out.
fn bales_lacking(blend: Blend, order_id: Str, yard: [KnownBale]) -> Map<Text, Int> {
  claim every lot_id: Text {
    result.has(lot_id) == is_short_of(lot_id, blend, order_id, yard)
  }

  var lacking = Map<Text, Int>()
  for done, part in blend {
    invariant every lot_id: Text {
      lacking.has(lot_id)
        == (recipe.asked_for(blend[..done], lot_id) > 0
          and is_short_of(lot_id, blend, order_id, yard))
    }

    needed = blend.sum(each => if each.lot == part.lot { Int(each.bales) } else { 0 })
    owned = yard.count(held => {
      held.label.id == part.lot and (held.order is none or held.order == order_id)
    })

    if needed > owned { lacking[part.lot] = needed - owned }
  }

  lacking
}

spec fn is_short_of(lot_id: Str, blend: Blend, order_id: Str, yard: [KnownBale]) -> Bool {
  recipe.asked_for(blend, lot_id)
    > yard.count(held => held.label.id == lot_id and (held.order is none or held.order == order_id))
}

fn Known.cost_to_buy(self, lot_id: Str, bales: Int) -> Crowns {
  listing = @listings.first_where(each => each.label.id == lot_id) else fail Refusal.sold_out
  if listing.bales_left is some(left) and left < bales { fail Refusal.sold_out }
  bales * listing.price
}
