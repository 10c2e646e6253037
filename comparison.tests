import ./distribution { Surplus }

// Each side of the shift is a share and the value where it shows.
fn shift_of(lower: (Percent, Int), higher: (Percent, Int)) -> Shift {
  Shift {
    lower: [Surplus { share: lower.0, value: lower.1 }],
    higher: [Surplus { share: higher.0, value: higher.1 }],
  }
}

// A gap of 20% is allowed.
fn is_too_easy(lower: (Percent, Int), higher: (Percent, Int)) -> Bool {
  leans_lower(shift_of(lower, higher), 20)
}

test "the top of the scale decides once both shifts are over half of what's allowed" {
  expect is_too_easy(lower: (10.01, 900), higher: (60, 5))
  expect not is_too_easy(lower: (60, 5), higher: (10.01, 900))
}

test "until then the larger shift decides" {
  expect not is_too_easy(lower: (10, 900), higher: (60, 5))
  expect is_too_easy(lower: (60, 5), higher: (10, 900))
}

test "the easy side is the widest only if it's over the hard side, and over what's allowed" {
  expect is_widest_below(shift_of(lower: (60.01, 5), higher: (60, 900)), 20)
  expect not is_widest_below(shift_of(lower: (60, 5), higher: (60, 900)), 20)
  expect is_widest_below(shift_of(lower: (20.01, 5), higher: (15, 900)), 20)
  expect not is_widest_below(shift_of(lower: (20, 5), higher: (15, 900)), 20)
}
