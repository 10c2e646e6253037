// Shares are kept as exact decimals, so a verdict is the same on every machine.

pub type Hundredths = Decimal(2)
pub type Percent = Hundredths where 0 <= it <= 100

// Rounds down, so equal fractions give equal percentages whatever their totals are.
pub fn percent(part: i128, whole: i128) -> Percent {
  require 0 <= part <= whole and whole > 0

  Hundredths.units(Int(part * 10_000 / whole))
}

expect percent(2, 3) == 66.66 and percent(0, 7) == 0 and percent(7, 7) == 100
