import ./fiber { Fiber }
import ./lot
import ./roll { make }

const made = Roll {
  fiber: Fiber { by_length: [0, 3000, 0, 0, 0, 0] },
  strength: 60,
  brightness: 70,
  dirt: 20,
  sludge_kg: 0,
}

const exact = Limits { min_kg: 3000, min_strength: 60, min_brightness: 70, max_dirt: 20 }

test "a roll may tie with a limit, and fails by missing any one" {
  expect exact.faults(made).is_empty()
  expect Limits { ..exact, min_kg: 3001 }.faults(made) == [:too_light]
  expect Limits { ..exact, min_strength: 61 }.faults(made) == [:too_weak]
  expect Limits { ..exact, min_brightness: 71 }.faults(made) == [:too_dark]
  expect Limits { ..exact, max_dirt: 19, min_kg: 3001 }.faults(made) == [:too_light, :too_dirty]
  expect Limits { ..exact, min_brightness: none, max_dirt: none }.faults(Roll {
    ..made,
    brightness: 0,
    dirt: 500,
  }).is_empty()
}

test "fresh pulp can fill every order, however worn the wastepaper is" (seed: u32) {
  var rng = random.new(seed)
  for order in draw_week(1, edit rng) {
    pulp = if order.limits.min_brightness is none { lot.kraft } else { lot.bleached }
    expect order.limits.faults(make(List.filled(10, pulp.bale))).is_empty()
  }
}
