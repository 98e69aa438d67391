// What customers ask for, and whether a roll gives it to them.
import random { Rng }
import ./bale { Crowns }
import ./recycling { Stream }
import ./roll { Roll }

// `strength` and `brightness` are the lowest limits that an order sets, `dirt` is its limit on
// dirt, and `price` is for a tonne at those limits. The paper comes back in `stream`.
pub table Product | stream: Stream | strength: Int | brightness: Int? | dirt: Int? | price: Crowns {
  fluting         | :boxes         | 46            | none             | none       | 580
  linerboard      | :boxes         | 70            | none             | 50         | 760
  newsprint       | :news          | 42            | 48               | none       | 600
  magazine        | :news          | 50            | 60               | 45         | 750
  envelopes       | :office        | 58            | 56               | 50         | 770
  copy_paper      | :office        | 60            | 76               | 25         | 920
}

pub data Limits { min_kg: Int, min_strength: Int, min_brightness: Int?, max_dirt: Int? }

// Every mill may fill each order once. `price` is for the whole roll.
pub data Order { id: Text, product: Product, limits: Limits, price: Crowns }

// Orders are shown a week ahead, so one that a player can see is due at this close or the next.
pub type Due = this_week | next_week

// An order may ask for this many points over its product's lowest limits, and pays for each.
const most_extra_points = 10
const price_a_point: Crowns = 7

// The id has the week in it, so a recipe that comes late can't land on the next week's order.
pub fn draw(week: Int, product: Product, edit rng: Rng) -> Order {
  extra_strength = rng.between(0, most_extra_points)
  extra_brightness = if product.brightness is none { 0 } else { rng.between(0, most_extra_points) }
  limits = Limits {
    min_kg: rng.between(25, 40) * 100,
    min_strength: product.strength + extra_strength,
    min_brightness: product.brightness.map(lowest => lowest + extra_brightness),
    max_dirt: product.dirt,
  }

  tonne_price = product.price + (extra_strength + extra_brightness) * price_a_point
  demand_percent = rng.between(88, 112)
  price = tonne_price * limits.min_kg * demand_percent / 100_000
  Order { id: "{week}-{product.name}", product, limits, price }
}

pub fn draw_week(week: Int, edit rng: Rng) -> List<Order> {
  claim are_of_week(result, week)

  var orders = List<Order>()
  for product in Product.all { orders.push(draw(week, product, edit rng)) }
  orders
}

pub spec fn are_of_week(orders: [Order], week: Int) -> Bool {
  orders.size == 6 and every order in orders { order.id == "{week}-{order.product.name}" }
}

pub type Fault = too_light | too_weak | too_dark | too_dirty

pub fn Limits.faults(self, roll: Roll) -> List<Fault> {
  claim result.is_empty() == meets(roll, self)

  var faults = List<Fault>()
  if roll.fiber.kg() < @min_kg { faults.push(:too_light) }
  if roll.strength < @min_strength { faults.push(:too_weak) }
  if @min_brightness is some(least) and roll.brightness < least { faults.push(:too_dark) }
  if @max_dirt is some(most) and roll.dirt > most { faults.push(:too_dirty) }
  faults
}

pub spec fn meets(roll: Roll, limits: Limits) -> Bool {
  // A new limit won't compile until it's listed here.
  Limits { min_kg, min_strength, min_brightness, max_dirt } = limits
  roll.fiber.kg() >= min_kg
    and roll.strength >= min_strength
    and roll.brightness >= (min_brightness else roll.brightness)
    and roll.dirt <= (max_dirt else roll.dirt)
}
