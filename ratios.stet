// Compares two ratios exactly, such as two rates or two shares.

import ./percent { Percent, percent }

// Holds both ratios over a common denominator.
pub type Ratios { first: i128, second: i128 } where first >= 0 and second >= 0

// The ratios are a / b and c / d.
pub fn Ratios.of(a: Int, b: Int, c: Int, d: Int) -> Ratios {
  Ratios { first: i128(a) * d, second: i128(c) * b }
}

pub fn Ratios.is_first_lower(self) -> Bool { @first < @second }

pub fn Ratios.is_first_half_or_less(self) -> Bool { @first * 2 <= @second }

// How far the lower falls short of the higher, as a part of the higher.
pub fn Ratios.shortfall(self) -> Percent {
  claim if @first * 2 <= @second and @second > 0 { result >= 50 }

  if @first == @second { return 0 }
  percent(@higher() - @lower(), @higher())
}

// The shortfall, or 0 if the higher is at most a tenth above the lower.
pub fn Ratios.gap(self) -> Percent {
  claim if @first * 10 <= @second * 7 and @second > 0 { result >= 30 }

  if @higher() * 10 <= @lower() * 11 { 0 } else { @shortfall() }
}

fn Ratios.lower(self) -> i128 { min(@first, @second) }

fn Ratios.higher(self) -> i128 { max(@first, @second) }
