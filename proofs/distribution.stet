// Shows that a surplus is still there once both shares are rounded down.

part of distribution

proof fn rounding_keeps_a_lead(a: Int, b: Int, c: Int, d: Int, lead: Int) {
  claim if a >= 0 and b > 0 and c >= 0 and d > 0 and (a * d - c * b) * 10_000 >= lead * b * d {
    hundredths(a, b) - hundredths(c, d) >= lead
  }

  if a >= 0 and b > 0 and c >= 0 and d > 0 and (a * d - c * b) * 10_000 >= lead * b * d {
    rounded = hundredths(c, d)
    prove rounded * d * b <= c * 10_000 * b
  }
}
