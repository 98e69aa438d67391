import random
import server/scenarios { wait }
import ./scenes {
  bid, class_week, expect_fiber_adds_up, in_class, new_trainee, plan_linerboard, sample_and_wait,
  set_recipe,
}

fn kraft(kg: fiber.Kg) -> Fiber { Fiber { by_length: [kg, 0, 0, 0, 0, 0] } }

test "paper stays in use until it's due, mixed with the rest of its kind" {
  var in_use = PaperInUse {}
  in_use.add(:boxes, 4, kraft(3000), 30)
  in_use.add(:news, 3, kraft(500), 50)
  in_use.add(:boxes, 4, kraft(1000), 70)

  expect in_use.take_due(2).is_empty()
  expect in_use.take_due(3).map(pile => pile.stream) == [:news]
  expect in_use.take_due(4)
    == [Pile { stream: :boxes, due: 4, fiber: kraft(4000), brightness_total: 40 * 4000 }]
  expect in_use.fiber_kg() == 0
}

test "about nine tenths of boxes come back, through every dealer, shorter and darker" (seed: u32) {
  var rng = random.new(seed)
  pile = Pile { stream: :boxes, due: 4, fiber: kraft(10_000), brightness_total: 50 * 10_000 }
  Recycled { batches, waste_kg } = recycle(pile, edit rng)

  expect batches.map(batch => batch.lot.label.id)
    == ["4-boxes-curbside", "4-boxes-town", "4-boxes-sorters"]
  expect batches.all(batch => batch.lot.bale.fiber.mean_microns() == 2400)
  expect batches.all(batch => batch.lot.bale.brightness == 46)

  // At the dealers' usual water and dirt, these would hold 8,736 kg.
  expect batches.map(batch => batch.bales) == [8, 7, 7]
  expect waste_kg
    == 10_000 - batches.sum(
      batch => batch.bales * (500 - batch.lot.bale.water_kg() - batch.lot.bale.dirt_kg)
    )
}

test "on average, the dealers collect their stream's share, to within a point" {
  var rng = random.new(1)
  (stream, percent) = each((Stream.boxes, 90), (Stream.news, 80), (Stream.office, 80))
  pile = Pile { stream, due: 4, fiber: kraft(1_000_000), brightness_total: 0 }
  var waste_kg = 0
  for _ in 0..1000 { waste_kg += recycle(pile, edit rng).waste_kg }
  expect (1_000_000_000 - waste_kg - percent * 10_000_000).abs() < 10_000_000
}

// Recycling adds the last two lengths together, and their sum has to be a Kg.
type PileKg = Int where 0 <= it <= 500_000_000

test "any pile can be recycled, and its lots look the same however wet they turn out" (
  stream: Stream,
  kg: [PileKg; 6],
  seeds: (u32, u32),
) {
  fiber = Fiber { by_length: [kg[0], kg[1], kg[2], kg[3], kg[4], kg[5]] }
  pile = Pile { stream, due: 4, fiber, brightness_total: 50 * fiber.kg() }
  var one = random.new(seeds.0), other = random.new(seeds.1)
  expect recycle(pile, edit one).batches.map(batch => (batch.lot.label, batch.bales))
    == recycle(pile, edit other).batches.map(batch => (batch.lot.label, batch.bales))
}

test "a pile can fill its bales even if every lot is as dry and clean as it can be" {
  stream = each(Stream.all)
  for kg in 0..20_000 by 7 {
    shares = collection(Pile { stream, due: 4, fiber: kraft(kg), brightness_total: 0 })
    expect shares.sum(((dealer, bales)) => bales * (500 - dealer.water.0 - dealer.dirt.0)) <= kg
  }
}

test "a pile that can't fill a bale is waste" {
  var rng = random.new(1)
  kg = each(0, 1, 300)
  pile = Pile { stream: :news, due: 1, fiber: kraft(kg), brightness_total: 0 }
  expect recycle(pile, edit rng) == Recycled { batches: [], waste_kg: kg }
}

test "what a mill sells comes back weeks later, shorter, for its rivals to buy" with scenarios {
  in_class(() => {
    (ann, bo) = (new_trainee("ann"), new_trainee("bo"))
    profit = plan_linerboard(ann)
    wait(class_week - 1m)
    expect ann.get("/mill").int_at("profit") == 0

    wait(2m)
    expect ann.get("/mill").int_at("profit") == profit and ann.get("/mill").int_at("yard.size") == 0
    expect set_recipe(ann, "1-linerboard", "kraft", 1).text_at("error") == "no_such_order"

    for _ in 0..2 { sample_and_wait(bo, class_week) }
    expect bid(bo, "4-boxes-sorters", 1, 200).status() == 200
    wait(class_week)
    expect bo.get("/mill").text_at("yard.0.fiber_mm") == "2.40"
    expect_fiber_adds_up()
  })
}
