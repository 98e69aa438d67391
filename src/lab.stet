// Sampling lots for water and dirt, and what a mill has learned that way.
import random { Rng }
import ./bale { Bale, Crowns, Impurities }
import ./lot { Label }

pub const sample_fee: Crowns = 15
pub const samples_a_lot = 5
const water_error_kg = 15

// A sample is a small core of a bale, so it's a little off. More of them give a better mean.
pub fn take_sample(bale: Bale, edit rng: Rng) -> Impurities {
  claim (result.water_kg - bale.water_kg()).abs() <= 15
  claim 4 * (result.dirt_kg - bale.dirt_kg).abs() <= bale.dirt_kg

  dirt_error_kg = bale.dirt_kg / 4
  Impurities {
    water_kg: bale.water_kg() + rng.between(-water_error_kg, water_error_kg),
    dirt_kg: bale.dirt_kg + rng.between(-dirt_error_kg, dirt_error_kg),
  }
}

pub data Notebook { samples: Map<Text, List<Impurities>> = Map() }  // by lot

pub fn Notebook.sample_count(self, lot_id: Str) -> Int { @samples.get(lot_id)?.size else 0 }

// The mean of the lot's samples, or if there are none, the middle of its dealer's ranges.
pub fn Notebook.estimate(self, label: Label) -> Impurities {
  samples = @samples.get(label.id) else return label.dealer.usual_impurities()
  Impurities {
    water_kg: samples.sum(sample => Int(sample.water_kg)) / samples.size,
    dirt_kg: samples.sum(sample => Int(sample.dirt_kg)) / samples.size,
  }
}

// What a bale of the lot would hold if the estimate were right.
pub fn Notebook.expected_bale(self, label: Label) -> Bale {
  bale.press(label.mix, label.brightness, @estimate(label))
}
