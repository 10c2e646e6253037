// Shows that rounding a severity never makes two different ones tie.

part of report

proof fn severity_is_exact(first: Finding, second: Finding) {
  claim if severity(first) >= severity(second) { is_as_far_over(first.evidence, second.evidence) }

  if first.evidence is some(a) and second.evidence is some(b) {
    eight_places_are_enough(a.gap.units, a.allowed.units, b.gap.units, b.allowed.units)
  }
}

proof fn ties_are_exact(first: Finding, second: Finding) {
  claim if is_as_far_over(second.evidence, first.evidence) { severity(second) >= severity(first) }

  if first.evidence is some(a) and second.evidence is some(b) {
    rounding_keeps_order(b.gap.units, b.allowed.units, a.gap.units, a.allowed.units)
  }
}

proof fn rounding_keeps_order(a: Int, b: Int, c: Int, d: Int) {
  require a >= 0, c >= 0, b > 0, d > 0
  claim if a * d >= c * b { a * 100_000_000 / b >= c * 100_000_000 / d }

  rounded = c * 100_000_000 / d
  if a * d >= c * b { prove rounded * d * b <= c * 100_000_000 * b }
}

// Two such fractions differ by at least 1 / (b * d), if they differ at all.
proof fn eight_places_are_enough(a: Int, b: Int, c: Int, d: Int) {
  require a >= 0, c >= 0, 0 < b <= 10_000, 0 < d <= 10_000
  claim if a * 100_000_000 / b >= c * 100_000_000 / d { a * d >= c * b }

  rounded = c * 100_000_000 / d
  if a * 100_000_000 / b >= rounded {
    prove a * d * 100_000_000 >= rounded * b * d
    prove c * 100_000_000 < rounded * d + d  // Rounding down loses less than one.
  }
}
