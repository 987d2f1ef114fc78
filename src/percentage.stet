// A share as it's printed, to one decimal place. A sentence or a verdict that rests on two printed
// figures compares these, so that it can't go by a difference that the reader doesn't see.

pub type Percentage = Decimal(1)

pub fn share(part: Int, whole: Int) -> F64 {
  require whole > 0

  F64(part) / F64(whole)
}

pub fn of(part: Int, whole: Int) -> Percentage { of_share(share(part, whole)) }

// The digits come from `to_fixed`, which rounds exactly, where `from_float` can differ near a tie.
pub fn of_share(fraction: F64) -> Percentage {
  Percentage.read((100.0 * fraction).to_fixed(1)) else panic("a share is finite")
}

pub fn Percentage.shown(self) -> Text { "{self}%" }
