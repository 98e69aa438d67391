import random

fn kraft(kg: fiber.Kg) -> Fiber { Fiber { by_length: [kg, 0, 0, 0, 0, 0] } }

test "paper stays in use until it's due, mixed with the rest of its kind" {
  var in_use = PaperInUse {}
  in_use.add(:boxes, 4, kraft(3000), 30)
  in_use.add(:news, 3, kraft(500), 50)
  in_use.add(:boxes, 4, kraft(1000), 70)

  expect in_use.take_due(2).is_empty()
  expect in_use.take_due(3).map(pile => pile.stream) == [:news]
  expect in_use.take_due(4)
    == [Pile { stream: :boxes, due: 4, fiber: kraft(4000), brightness_total: 40 * 4000 }]
  expect in_use.fiber_kg() == 0
}

test "nine tenths of boxes come back, through every dealer, shorter and darker" (seed: u32) {
  var rng = random.new(seed)
  pile = Pile { stream: :boxes, due: 4, fiber: kraft(10_000), brightness_total: 50 * 10_000 }
  Recycled { batches, waste_kg } = recycle(pile, edit rng)

  expect batches.map(batch => batch.lot.label.id)
    == ["4-boxes-curbside", "4-boxes-town", "4-boxes-sorters"]
  expect batches.all(batch => batch.lot.bale.fiber.mean_microns() == 2400)
  expect batches.all(batch => batch.lot.bale.brightness == 46)
  expect 1000 <= waste_kg < 1500
}

test "a pile that can't fill a bale is waste" {
  var rng = random.new(1)
  kg = each(0, 1, 300)
  pile = Pile { stream: :news, due: 1, fiber: kraft(kg), brightness_total: 0 }
  expect recycle(pile, edit rng) == Recycled { batches: [], waste_kg: kg }
}
