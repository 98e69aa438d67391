// What players are shown of lots and mills. Nothing here reads what's really in a bale.
import format
import json { Json }
import ./bale { Crowns, Grade, Impurities }
import ./fiber { Fiber }
import ./lab { Notebook }
import ./lot { Dealer, Label }
import ./mill { Bid, KnownBale, Mill, Spending }
import ./order { Fault, Order }
import ./production { Delivery }
import ./recipe { Ingredient }
import ./region { Region }
import ./roll { Roll }

pub type Millimeters = Decimal(2)

pub fn mean_length(fiber: Fiber) -> Millimeters { Millimeters.units(fiber.mean_microns() / 10) }

// The water and dirt that a player expects in each bale, from that many samples of their own.
pub data Estimate { water_kg: Int, dirt_kg: Int, samples: Int }

// `strength` is that of clean paper made from this lot alone, once its fines have washed out.
pub data LabelView is Json {
  lot: Text,
  grade: Grade,
  dealer: Dealer,
  fiber_mm: Millimeters,
  fines_percent: Int,
  strength: Int,
  brightness: Int,
  estimate: Estimate,
}

pub fn LabelView.new(label: Label, notebook: Notebook) -> LabelView {
  Impurities { water_kg, dirt_kg } = notebook.estimate(label)
  LabelView {
    lot: label.id,
    grade: label.grade,
    dealer: label.dealer,
    fiber_mm: mean_length(label.mix),
    fines_percent: label.mix.by_length[fiber.fines] / 10,
    strength: label.mix.without_fines().strength(),
    brightness: label.brightness,
    estimate: Estimate { water_kg, dirt_kg, samples: notebook.sample_count(label.id) },
  }
}

pub data RollView { kg: Int, strength: Int, brightness: Int, dirt: Int, fiber_mm: Millimeters }

pub fn RollView.new(roll: Roll) -> RollView {
  Roll { fiber, strength, brightness, dirt, .. } = roll
  RollView { kg: fiber.kg(), strength, brightness, dirt, fiber_mm: mean_length(fiber) }
}

pub data DeliveryView {
  order: Order,
  blend: List<Ingredient>,
  water_kg: Int,
  dirt_kg: Int,
  sludge_kg: Int,
  roll: RollView,
  faults: List<Fault>,
  paid: Crowns,
}

pub fn DeliveryView.new(delivery: Delivery) -> DeliveryView {
  Delivery { order, blend, water_kg, dirt_kg, roll, faults, paid } = delivery
  DeliveryView {
    order,
    blend,
    water_kg,
    dirt_kg,
    sludge_kg: roll.sludge_kg,
    roll: RollView(roll),
    faults,
    paid,
  }
}

pub data RecipeView is Json {
  order: Order,
  blend: List<Ingredient>,
  forecast: RollView,
  likely_faults: List<Fault>,
}

pub fn RecipeView.new(yard: [KnownBale], notebook: Notebook, order: Order) -> RecipeView {
  labels = yard.filter(held => held.order == order.id).map(held => held.label)
  expected = production.forecast(order, labels, notebook)
  RecipeView {
    order: expected.order,
    blend: expected.blend,
    forecast: RollView(expected.roll),
    likely_faults: expected.faults,
  }
}

// `spare` is how many of the bales no recipe has set aside.
pub data StockView { label: format.Flat<LabelView>, bales: Int, spare: Int }

pub data BidView is Json { lot: Text, bales: Int, price: Crowns }

pub fn BidView.new(bid: Bid) -> BidView {
  BidView { lot: bid.lot, bales: bid.bales, price: bid.price }
}

pub data MillView is Json {
  name: Text,
  week: Int,
  profit: Crowns,
  spent_this_week: Spending,
  truck_room: Int,
  yard_room: Int,
  yard: List<StockView>,
  recipes: List<RecipeView>,
  bids: List<BidView>,
}

pub fn MillView.new(region: Region, own: Mill) -> MillView {
  yard = own.known_bales()
  MillView {
    name: own.name,
    week: region.week,
    profit: own.profit,
    spent_this_week: own.spent,
    truck_room: mill.wastepaper_bales_a_week - own.hauled,
    yard_room: own.yard_room(),
    yard: list_stock(yard, own.notebook),
    recipes: list_recipes(yard, own.notebook, region.orders),
    bids: own.bids.map(bid => BidView(bid)),
  }
}

fn list_stock(yard: [KnownBale], notebook: Notebook) -> List<StockView> {
  yard.group_by(held => held.label.id).map((_, bales) => StockView {
    label: format.Flat(LabelView(bales[0].label, notebook)),
    bales: bales.size,
    spare: bales.count(held => held.order is none),
  })
}

fn list_recipes(yard: [KnownBale], notebook: Notebook, orders: [Order]) -> List<RecipeView> {
  orders
    .filter(order => yard.any(held => held.order == order.id))
    .map(order => RecipeView(yard, notebook, order))
}
