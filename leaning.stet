// Decides which way generated traffic is off. The whole rule is here, for every kind of finding.

import ./distribution { Shift, Surplus, largest }
import ./percent { Percent }
import ./ratios { Ratios }
import ./verdict { Evidence, Lean }

// What a comparison knows about the direction of its gap.
pub type Difference =
  // Operations and pairs have no order, so a mix has no direction.
  | in_mix
  // How far the test's pairs per request fall short, if it has lost its sessions.
  | in_sessions(Percent)
  // The generated rate or share, beside the real one.
  | in_ratio(Ratios)
  // Popularity or repetition.
  | in_keys(Shift)
  // Loads or sizes.
  | in_amounts(Shift)

// The evidence gives the allowed gap and any omission. A trait that's realistic leans too, since
// that chooses its example.
pub fn lean_of(difference: Difference, evidence: Evidence) -> Lean {
  claim if evidence.omission is not none { result is :too_easy }

  if evidence.omission is not none { return :too_easy }

  allowed = evidence.allowed
  match difference {
    :in_mix => :different
    :in_sessions(loss) => if loss > allowed { :too_easy } else { :different }
    :in_ratio(both) => easy_or_hard(both.is_first_lower())
    :in_keys(shift) => easy_or_hard(is_easier_on_scale(shift, allowed, is_of_keys: true))
    :in_amounts(shift) => easy_or_hard(is_easier_on_scale(shift, allowed, is_of_keys: false))
  }
}

fn easy_or_hard(is_easier: Bool) -> Lean {
  if is_easier { :too_easy } else { :too_hard }
}

// Low numbers are easy on a server, but traffic can be off in both directions, as a steady load is
// above the real lulls and below the real peaks. The first of these steps that applies decides.
fn is_easier_on_scale(shift: Shift, allowed: Percent, is_of_keys: Bool) -> Bool {
  (easy, hard) = (largest(shift.lower).share, largest(shift.higher).share)

  // 1. If only one direction is off by more than is allowed, the trait leans that way.
  if (easy > allowed) != (hard > allowed) { return easy > allowed }

  // 2. If both are, keys are too easy when that's the wider one. A few fresh keys make any test
  // look hard at the top of the scale, and mustn't hide that the rest of it goes to a hot key.
  if is_of_keys and easy > hard > allowed { return true }

  // 3. If both stand out, the one that's higher on the scale decides, since the top is what strains
  // a server.
  if highest_to_stand_out(shift.lower, allowed) is some(easy_at)
      and highest_to_stand_out(shift.higher, allowed) is some(hard_at) {
    return easy_at > hard_at
  }

  // 4. Otherwise the wider one does.
  easy > hard
}

// A surplus only has to stand out from the variation, so it counts from half of what's allowed.
fn highest_to_stand_out(surpluses: [Surplus], allowed: Percent) -> Int? {
  surpluses.last_where(surplus => surplus.share * 2 > allowed)?.value
}
