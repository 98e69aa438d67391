// A recipe sets aside bales in the yard for one of the week's orders. It's kept as a mark on each
// of those bales, so it can't name a bale that isn't there, or one that another recipe has.
import ./fiber { lengths }
import ./lot { Label }
import ./mill { BaleCount, Mill, Yard, YardBale }
import ./order { Order }
import ./refusal { Refusal }
import ./region { Region }

pub const rolls_a_week = 3
pub const bales_a_roll = 16

pub data Ingredient { lot: Text, bales: BaleCount }

pub type Blend = List<Ingredient> where is_blend(it), "must add up to between 1 and 16 bales"

pub fn blend_of(labels: [Label]) -> List<Ingredient> {
  labels.group_by(label => label.id).map((lot, same) => Ingredient { lot, bales: same.size })
}

pub fn is_blend(ingredients: [Ingredient]) -> Bool {
  1 <= ingredients.size <= bales_a_roll
    and ingredients.sum(ingredient => Int(ingredient.bales)) <= bales_a_roll
}

// Replaces the order's recipe, or fails and keeps the one that it had. Returns the order.
pub fn set(region: Region, edit mill: Mill, order_id: Str, blend: Blend) -> Order {
  claim mill.stock_kg() == (old mill).stock_kg()
  claim every length in 0..lengths { mill.at_least(length) == (old mill).at_least(length) }
  claim if fails { identical(mill, old mill) }
  claim identical(mill, Mill { ..old mill, yard: mill.yard })
  claim differs_only_for(order_id, (old mill).yard, mill.yard)
  claim if are_for((old mill).yard, region.orders) { are_for(mill.yard, region.orders) }

  // The bales that are set aside are just the blend that was asked for.
  claim if succeeds {
    region.orders.has(result) and result.id == order_id and every lot_id: Text {
      marked(mill.yard, lot_id, order_id) == asked_for(blend, lot_id)
    }
  }

  // It's accepted if the order is this week's, the machine has room and the yard has the bales.
  claim succeeds
    == (region.orders.any(order => order.id == order_id)
      and region.orders.count(order => order.id != order_id and (old mill).has_recipe(order.id)) < 3
      and every part in blend {
        asked_for(blend, part.lot) <= free_for((old mill).yard, part.lot, order_id)
      })

  wanted = region.order(order_id) else fail Refusal.no_such_order
  others = region.orders.count(order => order.id != order_id and mill.has_recipe(order.id))
  if others >= rolls_a_week { fail Refusal.machine_full }

  var yard: Yard = mill.yard
  release(edit yard, order_id)
  for done, ingredient in blend {
    invariant every lot_id: Text {
      marked(yard, lot_id, order_id) == asked_for(blend[..done], lot_id)
    }

    invariant every lot_id: Text {
      free_for(yard, lot_id, order_id) == free_for(mill.yard, lot_id, order_id)
    }

    set_aside(edit yard, order_id, ingredient)
  }

  mill.yard = yard
  wanted
}

fn set_aside(edit yard: Yard, order_id: Str, ingredient: Ingredient) {
  claim differs_only_for(order_id, old yard, yard)
  claim succeeds
    == (marked(old yard, ingredient.lot, order_id) + ingredient.bales
      <= free_for(old yard, ingredient.lot, order_id))
  claim every lot_id: Text {
    free_for(yard, lot_id, order_id) == free_for(old yard, lot_id, order_id)
  }

  claim if succeeds {
    every lot_id: Text {
      marked(yard, lot_id, order_id)
        == marked(old yard, lot_id, order_id)
          + if lot_id == ingredient.lot { ingredient.bales } else { 0 }
    }
  }

  for done in 0..ingredient.bales {
    invariant every lot_id: Text {
      marked(yard, lot_id, order_id)
        == marked(old yard, lot_id, order_id) + if lot_id == ingredient.lot { done } else { 0 }
    }

    at = yard.find_where(held => held.order is none and held.lot.label.id == ingredient.lot)
      else fail Refusal.not_in_yard
    yard[at].order = order_id
  }
}

pub fn cancel(edit mill: Mill, order_id: Str) {
  claim mill.stock_kg() == (old mill).stock_kg()
  claim every length in 0..lengths { mill.at_least(length) == (old mill).at_least(length) }
  claim identical(mill, Mill { ..old mill, yard: mill.yard })
  claim differs_only_for(order_id, (old mill).yard, mill.yard)
  claim succeeds == (old mill).has_recipe(order_id) and not mill.has_recipe(order_id)

  if not mill.has_recipe(order_id) { fail Refusal.no_recipe }
  release(edit mill.yard, order_id)
}

fn release(edit yard: Yard, order_id: Str) {
  claim differs_only_for(order_id, old yard, yard)
  claim every held in yard { held.order != order_id }
  claim every lot_id: Text {
    free_for(yard, lot_id, order_id) == free_for(old yard, lot_id, order_id)
  }

  for edit held in yard {
    if held.is_for(order_id) { held.order = none }
  }
}

// Each of the yard's recipes is for one of those orders.
pub spec fn are_for(yard: [YardBale], orders: [Order]) -> Bool {
  every held in yard { held.order is none or is_for_any(held, orders) }
}

pub spec fn is_for_any(held: YardBale, orders: [Order]) -> Bool {
  orders.any(each => held.order == each.id)
}

// The two yards have the same bales, and every other order's recipe has the same ones in both.
spec fn differs_only_for(order_id: Str, before: [YardBale], after: [YardBale]) -> Bool {
  after.size == before.size and every at, held in before {
    after[at].lot == held.lot
      and (after[at].order == held.order
        or (is_free_for(held, order_id) and is_free_for(after[at], order_id)))
  }
}

spec fn is_free_for(held: YardBale, order_id: Str) -> Bool {
  held.order is none or held.order == order_id
}

// A blend may name a lot more than once.
pub spec fn asked_for(blend: [Ingredient], lot_id: Str) -> Int {
  blend.sum(part => if part.lot == lot_id { part.bales } else { 0 })
}

spec fn marked(yard: [YardBale], lot_id: Str, order_id: Str) -> Int {
  yard.count(held => held.lot.label.id == lot_id and held.order == order_id)
}

pub spec fn free_for(yard: [YardBale], lot_id: Str, order_id: Str) -> Int {
  yard.count(held => held.lot.label.id == lot_id and is_free_for(held, order_id))
}
