// Lemmas for the loop in `run_week`.
part of production

// The rolls for the earlier orders leave the next order's bales alone.
proof fn take_next_order(yard: [YardBale], earlier: [Order], so_far: [Order], id: Str) {
  require every held in yard {
    is_for_any(held, so_far) == (is_for_any(held, earlier) or held.order == id)
  }

  spec left = left_after(yard, earlier)
  claim identical(left.filter(held => held.order != id), left_after(yard, so_far))
  claim if left.any(held => held.order == id) {
    identical(recipe_bales(left, id), recipe_bales(yard, id))
  } else {
    identical(left, left_after(yard, so_far))
  }

  filter_twice(
    yard,
    held => not is_for_any(held, earlier),
    held => held.order != id,
    held => not is_for_any(held, so_far),
  )
  if left.any(held => held.order == id) {
    filter_twice(
      yard,
      held => not is_for_any(held, earlier),
      held => held.order == id,
      held => held.order == id,
    )
  }
}

proof fn filter_twice<T: Exact>(
  xs: [T],
  first: fn(T) -> Bool,
  second: fn(T) -> Bool,
  both: fn(T) -> Bool,
) {
  require every x in xs { both(x) == (first(x) and second(x)) }
  claim identical(xs.filter(first).filter(second), xs.filter(both))

  if xs.size > 0 { filter_twice(xs[..xs.size - 1], first, second, both) }
}
