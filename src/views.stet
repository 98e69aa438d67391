// The shapes in which several routes show the same things.
import json { Json }
import ./bale { Grade }
import ./fiber { Fiber }
import ./lot { Dealer, Label }

pub type Millimeters = Decimal(2)

pub fn mean_length(fiber: Fiber) -> Millimeters { Millimeters.units(fiber.mean_microns() / 10) }

// `strength` is that of clean paper made from this lot alone, once its fines have washed out.
pub data LabelView is Json {
  lot: Text,
  grade: Grade,
  dealer: Dealer,
  fiber_mm: Millimeters,
  fines_percent: Int,
  strength: Int,
  brightness: Int,
}

pub fn LabelView.new(label: Label) -> LabelView {
  LabelView {
    lot: label.id,
    grade: label.grade,
    dealer: label.dealer,
    fiber_mm: mean_length(label.mix),
    fines_percent: label.mix.by_length[fiber.fines] / 10,
    strength: label.mix.without_fines().strength(),
    brightness: label.brightness,
  }
}
