// Where the game's random numbers come from. The rules are handed a generator, and make none.
import random { Rng }

// Players mustn't be able to predict a lot's water and dirt, so each change gets a new seed.
pub fn new_rng() -> Rng { random.new(Random.below(Int.max_value())) }
