// Dry fiber, counted in whole kilograms of each length.

// A length is a position in these lists, so a higher one is shorter. The last is the fines, which
// are too short to make paper.
pub const lengths = 6
pub const fines = 5
pub const microns: [Int; lengths] = [3000, 2400, 1800, 1300, 900, 400]
const strengths: [Int; lengths] = [100, 80, 62, 46, 32, 0]

// This is over a hundred times what a full region can make in a week.
pub type Kg = Int where 0 <= it <= 1_000_000_000

pub data Fiber { by_length: [Kg; lengths] = [0; lengths] }

fn with_each_length(kg: fn(Int) -> Int) -> Fiber {
  Fiber { by_length: [kg(0), kg(1), kg(2), kg(3), kg(4), kg(5)] }
}

pub fn Fiber.kg(self) -> Int {
  claim 0 <= result <= 6_000_000_000

  [a, b, c, d, e, f] = @by_length
  Int(a) + b + c + d + e + f
}

// The kilograms that are this long or longer. Fiber hasn't been lengthened if this has grown for no
// length, which says more than that the mean hasn't.
pub spec fn Fiber.at_least(self, length: Int) -> Int {
  [a, b, c, d, e, f] = @by_length
  (if length >= 0 { a } else { 0 })
    + (if length >= 1 { b } else { 0 })
    + (if length >= 2 { c } else { 0 })
    + (if length >= 3 { d } else { 0 })
    + (if length >= 4 { e } else { 0 })
    + (if length >= 5 { f } else { 0 })
}

pub fn Fiber.plus(self, other: Fiber) -> Fiber {
  claim every i in 0..lengths { result.by_length[i] == @by_length[i] + other.by_length[i] }
  claim result.kg() == @kg() + other.kg()

  with_each_length(i => @by_length[i] + other.by_length[i])
}

pub fn Fiber.minus(self, other: Fiber) -> Fiber {
  claim every i in 0..lengths { result.by_length[i] == @by_length[i] - other.by_length[i] }

  with_each_length(i => @by_length[i] - other.by_length[i])
}

// Takes `part / whole` of each length, rounded down.
pub fn Fiber.share(self, part: Int, whole: Int) -> Fiber {
  require 0 <= part, 0 < whole
  claim every i in 0..lengths { result.by_length[i] == @by_length[i] * part / whole }

  with_each_length(i => @by_length[i] * part / whole)
}

// One trip through recycling makes every fiber one length shorter, and fines stay fines.
pub fn Fiber.recycled(self) -> Fiber {
  claim result.kg() == @kg()
  claim every length in 0..fines { result.at_least(length) == @at_least(length - 1) }
  claim every length in 0..lengths { result.at_least(length) <= @at_least(length) }

  [a, b, c, d, e, f] = @by_length
  Fiber { by_length: [0, a, b, c, d, e + f] }
}

pub fn Fiber.without_fines(self) -> Fiber {
  [a, b, c, d, e, _] = @by_length
  Fiber { by_length: [a, b, c, d, e, 0] }
}

// The strength of clean paper that's made of this fiber, from 0 to 100.
pub fn Fiber.strength(self) -> Int { @mean(strengths) }

pub fn Fiber.mean_microns(self) -> Int { @mean(microns) }

// The mean by weight of a value for each length, rounded down. It's 0 if there's no fiber.
fn Fiber.mean(self, values: [Int; lengths]) -> Int {
  if @kg() == 0 { return 0 }
  var total = 0
  for i in 0..lengths { total += values[i] * @by_length[i] }
  total / @kg()
}
