type Small = Int where 0 <= it <= 5_000

const mixed = Fiber { by_length: [100, 200, 300, 0, 50, 10] }

expect mixed.kg() == 660
expect mixed.recycled() == Fiber { by_length: [0, 100, 200, 300, 0, 60] }
expect mixed.share(1, 3) == Fiber { by_length: [33, 66, 100, 0, 16, 3] }
expect mixed.without_fines().kg() == 650
expect mixed.strength() == 70
expect mixed.mean_microns() == 2074
expect Fiber {}.strength() == 0 and Fiber {}.mean_microns() == 0

test "the longest fiber is fines after five trips" {
  var fiber = Fiber { by_length: [450, 0, 0, 0, 0, 0] }
  for strength in [80, 62, 46, 32, 0] {
    fiber = fiber.recycled()
    expect fiber.strength() == strength
  }

  expect fiber.by_length[fines] == 450 and fiber.recycled() == fiber
}

test "recycled fiber is never longer or stronger" (amounts: [Small; 6]) {
  fiber = with_each_length(i => amounts[i])
  expect fiber.recycled().mean_microns() <= fiber.mean_microns()
  expect fiber.recycled().strength() <= fiber.strength()
}
