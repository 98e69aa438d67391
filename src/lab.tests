import ./fiber { Fiber }

test "an estimate is the dealer's usual until there are samples, and then their mean" {
  label = Label("1-news-curbside", :news, :curbside, Fiber { by_length: [0, 0, 1, 0, 0, 0] }, 50)
  var notebook = Notebook {}
  expect notebook.estimate(label) == Impurities { water_kg: 100, dirt_kg: 37 }

  notebook.samples[label.id] = [
    Impurities { water_kg: 60, dirt_kg: 20 },
    Impurities { water_kg: 70, dirt_kg: 24 },
  ]
  expect notebook.estimate(label) == Impurities { water_kg: 65, dirt_kg: 22 }
}
