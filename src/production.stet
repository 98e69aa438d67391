// What a mill makes, earns and spends when a week closes.
part proofs/production

import ./bale { Bale, Crowns }
import ./fiber { lengths }
import ./lab { Notebook }
import ./lot { Label }
import ./mill { BalesUsed, Mill, Spending, YardBale }
import ./order { Fault, Order, meets }
import ./recipe { Ingredient, is_for_any }
import ./region { Region }
import ./roll { Roll }
import ./tender { Outcome }

pub const machine_cost_a_roll: Crowns = 300
const rent_a_bale: Crowns = 4

// One order's roll, and its pay. `water_kg` and `dirt_kg` are what the bales held. In a report
// those are the real figures, and in a forecast or a trial they're the mill's estimates.
pub data Delivery {
  order: Order,
  blend: List<Ingredient>,
  water_kg: Int,
  dirt_kg: Int,
  roll: Roll,
  faults: List<Fault>,
  paid: Crowns,
}

// What those bales make and earn for the order. `labels` has the label of each bale.
pub fn Delivery.new(order: Order, labels: [Label], bales: [Bale]) -> Delivery {
  made = roll.make(bales)
  faults = order.limits.faults(made)
  Delivery {
    order,
    blend: recipe.blend_of(labels),
    water_kg: bales.sum(bale => bale.water_kg()),
    dirt_kg: bales.sum(bale => Int(bale.dirt_kg)),
    roll: made,
    paid: if faults.is_empty() { order.price } else { 0 },
    faults,
  }
}

// What bales with these labels would make and earn if the mill's estimates were right.
pub fn forecast(order: Order, labels: [Label], notebook: Notebook) -> Delivery {
  Delivery(order, labels, labels.map(label => notebook.expected_bale(label)))
}

pub data Costs { bales: Crowns, samples: Crowns, machine: Crowns, rent: Crowns }

pub data Report {
  deliveries: List<Delivery>,
  sales: Crowns,
  costs: Costs,
  bids: List<Outcome> = [],
}

pub fn Report.profit(self) -> Crowns {
  Costs { bales, samples, machine, rent } = @costs
  @sales - bales - samples - machine - rent
}

pub fn Report.bales_used(self) -> BalesUsed {
  var used = BalesUsed {}
  for part in @deliveries.flat_map(delivery => delivery.blend) {
    if lot.find_pulp(part.lot) is none {
      used.wastepaper += part.bales
    } else {
      used.fresh_pulp += part.bales
    }
  }

  used
}

// Makes a roll for each of the mill's recipes, and closes its books for the week. `bids` are the
// outcomes of its bids, whose bales arrive last, so they pay no rent.
pub fn run_week(edit region: Region, edit mill: Mill, bids: [Outcome]) -> Report {
  claim region.balance() - mill.stock_kg() == (old region).balance() - (old mill).stock_kg()
  claim region.sludge_kg >= (old region).sludge_kg and region.waste_kg >= (old region).waste_kg
  claim every length in 0..lengths {
    region.at_least(length) + mill.at_least(length)
      <= (old region).at_least(length) + (old mill).at_least(length)
  }

  claim mill.profit - (old mill).profit
    == result.sales
      - result.costs.bales
      - result.costs.samples
      - result.costs.machine
      - result.costs.rent
  claim result.sales == result.deliveries.sum(each => due_for(each.roll, each.order))
  claim is_week_of(result, (old region).orders, old mill, mill) and result.bids == bids
  claim region.orders == (old region).orders and region.week == (old region).week

  var deliveries = List<Delivery>()
  orders = copy region.orders
  for done, order in orders {
    invariant identical(mill.yard, left_after((old mill).yard, orders[..done]))
    invariant region.sludge_kg >= (old region).sludge_kg
      and region.waste_kg >= (old region).waste_kg
    invariant every id: Text {
      rolls_for(deliveries, id) == rolls_due(old mill, orders[..done], id)
    }

    invariant every each in deliveries { orders.has(each.order) and is_made_from(each, old mill) }
    invariant region.balance() - mill.stock_kg() == (old region).balance() - (old mill).stock_kg()
    invariant every length in 0..lengths {
      region.at_least(length) + mill.at_least(length)
        <= (old region).at_least(length) + (old mill).at_least(length)
    }

    invariant every each in deliveries { each.paid == due_for(each.roll, each.order) }

    proof take_next_order((old mill).yard, orders[..done], orders[..done + 1], order.id)
    if mill.has_recipe(order.id) { deliveries.push(deliver(edit region, edit mill, order)) }
  }

  costs = Costs {
    bales: mill.spent.bales + bids.sum(outcome => outcome.cost()),
    samples: mill.spent.samples,
    machine: deliveries.size * machine_cost_a_roll,
    rent: mill.yard.size * rent_a_bale,
  }

  sales = deliveries.sum(delivery => delivery.paid)
  report = Report { deliveries, sales, costs, bids }
  mill.profit += report.profit()
  mill.used.add(report.bales_used())
  mill.spent = Spending {}
  mill.hauled = 0
  tender.collect(edit region.market, edit mill, bids)
  report
}

// Makes the order's roll. It goes into use if the customer takes it, and otherwise to waste.
fn deliver(edit region: Region, edit mill: Mill, order: Order) -> Delivery {
  claim region.balance() - mill.stock_kg() == (old region).balance() - (old mill).stock_kg()
  claim region.sludge_kg >= (old region).sludge_kg and region.waste_kg >= (old region).waste_kg
  claim result.order == order and result.paid == due_for(result.roll, order)

  // The roll is made from exactly the bales that leave the yard, which are the recipe's.
  claim is_made_from(result, old mill)
  claim identical(mill.yard, (old mill).yard.filter(held => held.order != order.id))

  // What goes into use is just the roll's fiber, length for length.
  claim every length in 0..lengths {
    region.in_use.at_least(length) - (old region).in_use.at_least(length)
      == if meets(result.roll, order.limits) { result.roll.fiber.at_least(length) } else { 0 }
  }

  claim every length in 0..lengths {
    mill.at_least(length) + result.roll.fiber.at_least(length) <= (old mill).at_least(length)
  }

  used = mill.bales_for(order.id)
  prove identical(used, recipe_bales(mill.yard, order.id))
  mill.yard.retain(held => not held.is_for(order.id))
  bales = used.map(held => held.lot.bale)
  prove mill.stock_kg() + used.sum(held => held.lot.bale.fiber.kg()) == (old mill).stock_kg()
  prove bales.sum(bale => bale.fiber.kg()) == used.sum(held => held.lot.bale.fiber.kg())
  prove every length in 0..lengths {
    mill.at_least(length) + used.sum(held => held.lot.bale.fiber.at_least(length))
      == (old mill).at_least(length)
  }

  prove every length in 0..lengths {
    bales.sum(bale => bale.fiber.at_least(length))
      == used.sum(held => held.lot.bale.fiber.at_least(length))
  }

  delivery = Delivery(order, used.map(held => held.lot.label), bales)
  made = delivery.roll

  region.sludge_kg += made.sludge_kg
  if delivery.faults.is_empty() {
    stream = order.product.stream
    region.in_use.add(stream, region.week + stream.weeks_in_use, made.fiber, made.brightness)
  } else {
    region.waste_kg += made.fiber.kg()
  }

  delivery
}

pub spec fn due_for(made: Roll, wanted: Order) -> Int {
  if meets(made, wanted.limits) { wanted.price } else { 0 }
}

// The report is true to the mill's recipes for those orders, and to the bales that it says were
// won, and takes the mill from `before` to `after`.
pub spec fn is_week_of(report: Report, orders: [Order], before: Mill, after: Mill) -> Bool {
  Report { deliveries, sales, costs, bids } = report
  left = left_after(before.yard, orders)
  (every id: Text { rolls_for(deliveries, id) == rolls_due(before, orders, id) })
    and (every each in deliveries {
      orders.has(each.order)
        and is_made_from(each, before)
        and each.paid == due_for(each.roll, each.order)
    })
    and tender.has_arrivals(left, after.yard, bids)
    and after.hauled == bids.sum(each => each.won)
    and after.bids.is_empty()
    and sales == deliveries.sum(each => each.paid)
    and costs.bales == before.spent.bales + bids.sum(each => each.won * each.bid.price)
    and costs.samples == before.spent.samples
    and costs.machine == 300 * deliveries.size
    and costs.rent == 4 * left.size
    and after.profit
      == before.profit + sales - costs.bales - costs.samples - costs.machine - costs.rent
    and after.spent == Spending {}
}

spec fn rolls_for(deliveries: [Delivery], order_id: Str) -> Int {
  deliveries.count(each => each.order.id == order_id)
}

spec fn rolls_due(mill: Mill, orders: [Order], order_id: Str) -> Int {
  if mill.yard.any(held => held.order == order_id) and orders.any(each => each.id == order_id) {
    1
  } else {
    0
  }
}

spec fn left_after(yard: [YardBale], orders: [Order]) -> [YardBale] {
  yard.filter(held => not is_for_any(held, orders))
}

spec fn recipe_bales(yard: [YardBale], order_id: Str) -> [YardBale] {
  yard.filter(held => held.order == order_id)
}

spec fn is_made_from(delivery: Delivery, mill: Mill) -> Bool {
  delivery.roll == roll.make(recipe_bales(mill.yard, delivery.order.id).map(held => held.lot.bale))
}
