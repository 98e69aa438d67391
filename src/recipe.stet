// A recipe sets aside bales in the yard for one of the week's orders. It's kept as a mark on each
// of those bales, so it can't name a bale that isn't there, or one that another recipe has.
import ./bale
import ./fiber { lengths }
import ./lab { Notebook }
import ./lot { Label }
import ./mill { BaleCount, Mill, Yard, YardBale }
import ./order { Order }
import ./refusal { Refusal }
import ./region { Region }
import ./roll { Roll }

pub const rolls_a_week = 3
pub const bales_a_roll = 16

pub data Ingredient { lot: Text, bales: BaleCount }

pub type Blend = List<Ingredient> where is_blend(it), "must add up to between 1 and 16 bales"

pub fn blend_of(labels: [Label]) -> List<Ingredient> {
  labels.group_by(label => label.id).map((lot, same) => Ingredient { lot, bales: same.size })
}

pub fn is_blend(ingredients: [Ingredient]) -> Bool {
  1 <= ingredients.size <= bales_a_roll
    and ingredients.sum(ingredient => Int(ingredient.bales)) <= bales_a_roll
}

// Replaces the order's recipe, or fails and keeps the one that it had. Returns the order.
pub fn set(region: Region, edit mill: Mill, order_id: Str, blend: Blend) -> Order {
  claim mill.stock_kg() == (old mill).stock_kg()
  claim every length in 0..lengths { mill.at_least(length) == (old mill).at_least(length) }
  claim if fails { identical(mill, old mill) }

  wanted = region.order(order_id) else fail Refusal.no_such_order
  others = region.orders.count(order => order.id != order_id and mill.has_recipe(order.id))
  if others >= rolls_a_week { fail Refusal.machine_full }

  var yard: Yard = mill.yard
  release(edit yard, order_id)
  for ingredient in blend {
    for _ in 0..ingredient.bales {
      at = yard.find_where(held => held.order is none and held.lot.label.id == ingredient.lot)
        else fail Refusal.not_in_yard
      yard[at].order = order_id
    }
  }

  mill.yard = yard
  wanted
}

pub fn cancel(edit mill: Mill, order_id: Str) {
  claim mill.stock_kg() == (old mill).stock_kg()
  claim every length in 0..lengths { mill.at_least(length) == (old mill).at_least(length) }

  if not mill.has_recipe(order_id) { fail Refusal.no_recipe }
  release(edit mill.yard, order_id)
}

fn release(edit yard: Yard, order_id: Str) {
  for edit held in yard {
    if held.is_for(order_id) { held.order = none }
  }
}

// The roll that bales with these labels would make if the mill's estimates were right.
pub fn forecast(labels: [Label], notebook: Notebook) -> Roll {
  roll.make(labels.map(label => bale.press(label.mix, label.brightness, notebook.estimate(label))))
}
