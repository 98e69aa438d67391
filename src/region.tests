test "each new town adds its bales to the week's lots, and a reopened mill adds none" {
  var region = Region {}, rng = random.new(1)
  for mills in [1, 2, 2, 1] { region.make_room_for(mills, edit rng) }
  expect region.market.offers.map(offer => "{offer.lot.label.id} {offer.bales}")
    == ["1-boxes-town 32", "1-news-town 24", "1-office-town 24"]
  expect region.opening_kg == region.market.fiber_kg() + region.in_use.fiber_kg()
}

fn Region.offer(self, id: Str) -> market.Offer {
  @market.offers[@market.find(id) else panic("that lot isn't on sale")]
}

test "an unsold lot gets cheaper and then rots, and with no mills at work it all ends as waste" {
  var region = Region {}, rng = random.new(1)
  region.make_room_for(1, edit rng)
  for price in [80, 72, 65, 59] {
    expect region.offer("1-boxes-town").price == price
    region.next_week(1, edit rng)
  }

  expect region.market.find("1-boxes-town") is none and region.order("5-fluting") is not none
  for _ in 0..3 { region.next_week(1, edit rng) }
  expect region.market.offers.is_empty() and region.waste_kg == region.opening_kg
}

test "new lots cost more when their grade has sold out" {
  var glut = Region {}, rng = random.new(1)
  glut.make_room_for(1, edit rng)
  var shortage = copy glut
  shortage.market.offers[0].bales = 0

  glut.next_week(1, edit rng)
  shortage.next_week(1, edit rng)
  expect shortage.market.find("1-boxes-town") is none
  expect shortage.offer("2-boxes-town").price == 120 and glut.offer("2-boxes-town").price < 80
  expect shortage.offer("2-boxes-curbside").price == 90
}

test "new lots cost more when less paper comes back" {
  var shortage = Region {}, rng = random.new(1)
  shortage.make_room_for(1, edit rng)
  var glut = copy shortage
  glut.in_use.add(:boxes, 2, fiber.Fiber { by_length: [40_000, 0, 0, 0, 0, 0] }, 30)

  glut.next_week(1, edit rng)
  shortage.next_week(1, edit rng)
  expect shortage.offer("2-boxes-town").price > glut.offer("2-boxes-town").price
}

test "a region that was saved with no next orders gets both lists at its next close" {
  var region = Region {}, rng = random.new(1)
  region.make_room_for(1, edit rng)
  region.next_orders.clear()
  region.next_week(1, edit rng)
  expect region.orders.size == 6 and region.orders[0].id == "2-fluting"
  expect region.next_orders.size == 6 and region.next_orders[0].id == "3-fluting"
}
