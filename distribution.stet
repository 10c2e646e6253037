// Counts observations that have an order, such as sizes.

part proofs/distribution

import ./percent { Percent, percent }

// Says that `running` observations are at most `value`.
pub data Step { value: Int, running: Int }

// The exact counts of some numbers. The steps rise by value, and an observation that's in the
// total but in no step is infinite, as the distance to a key's previous use is on its first use.
pub type Distribution { pub readonly steps: List<Step>, pub readonly total: Int }
  claim @total >= 0
  claim every i, step in @steps {
    step.running >= 0 and every j in 0..i {
      @steps[j].value < step.value and @steps[j].running <= step.running
    }
  }

// Takes the number of observations of each value.
internal fn Distribution.of(counts: Map<Int, Int>, infinite: Size = 0) -> Distribution {
  require counts.all((_, count) => count >= 0)
  claim every limit: Int {
    running_at(result.steps, limit) == sum_up_to(counts.entry_list(), limit)
  }

  claim result.total == counts.values().sum() + infinite

  var entries = counts.entry_list(), steps = List<Step>(), running = 0
  entries.sort_by_int(entry => entry.key)
  for at, entry in entries {
    invariant running == entries[..at].sum(each => each.value)
    invariant every limit: Int { running_at(steps, limit) == sum_up_to(entries[..at], limit) }

    running += entry.value
    steps.push(Step { value: entry.key, running })
  }

  Distribution { steps, total: running + infinite }
}

// The running count of the last step that's within the limit.
pub spec fn running_at(steps: [Step], limit: Int) -> Int {
  last = steps.last() else return 0
  if last.value <= limit { last.running } else { running_at(steps[..steps.size - 1], limit) }
}

// Adds up the counts of the values that are within the limit.
pub spec fn sum_up_to(counts: [MapEntry<Int, Int>], limit: Int) -> Int {
  counts.sum(entry => if entry.key <= limit { entry.value } else { 0 })
}

// Returns how many observations are no larger than the value.
export fn Distribution.at_most(self, value: Int) -> Int {
  claim result == running_at(@steps, value)
  claim every step in @steps {
    if step.value <= value { step.running <= result }
  }

  @in_first_steps(@steps.partition_point(step => step.value <= value))
}

// Returns the smallest value that this percentage of the observations don't exceed. It returns
// none if that value is infinite, or there are no observations.
export fn Distribution.percentile(self, percent: Int) -> Int? {
  require 0 <= percent <= 100

  @steps.get(@steps.partition_point(step => step.running * 100 < @total * percent))?.value
}

fn Distribution.in_first_steps(self, count: Int) -> Int {
  if count == 0 { 0 } else { @steps[count - 1].running }
}

// Puts the observations of several distributions together.
internal fn Distribution.pool(parts: [Distribution]) -> Distribution {
  var counts = Map<Int, Int>(), infinite = 0
  for part in parts {
    for at, step in part.steps {
      counts.get_or_insert(step.value, 0) += step.running - part.in_first_steps(at)
    }

    infinite += part.total - part.in_first_steps(part.steps.size)
  }

  Distribution.of(counts, infinite)
}

// One side has `share` more of its observations at or under `value` than the other has.
pub data Surplus { share: Percent, value: Int }

// Returns the first of the largest surpluses, or a surplus of 0 if there are none.
pub fn largest(surpluses: [Surplus]) -> Surplus {
  claim if surpluses.is_empty() { result.share == 0 } else { surpluses.has(result) }

  surpluses.max_by(surplus => surplus.share) else Surplus { share: 0, value: 0 }
}

// Where a distribution strays from another, in each direction. Both lists rise by value.
pub data Shift { lower: List<Surplus>, higher: List<Surplus> }

pub fn Shift.gap(self) -> Percent { max(largest(@lower).share, largest(@higher).share) }

// Finds the differences between the two running shares, as a Kolmogorov-Smirnov test does.
// It only visits self's steps, so call it on the smaller distribution.
internal fn Distribution.shift_from(self, other: Distribution) -> Shift {
  claim if identical(self, other) { result.gap() == 0 }
  claim every surplus in result.lower { has_surplus(self, other, surplus) }
  claim every surplus in result.higher { has_surplus(other, self, surplus) }

  var lower = List<Surplus>(), higher = List<Surplus>()
  for step in @steps {
    invariant every surplus in lower { has_surplus(self, other, surplus) }

    covered = other.at_most(with_slack(step.value))
    share = lead(step.running, @total, covered, other.total)
    prove other.at_most(step.value) <= covered
    prove @at_most(step.value) >= step.running
    if share > 0 { lower.push(Surplus { share, value: step.value }) }
  }

  // The other's lead is largest just before one of self's steps, or after the last of them.
  for at in 0..@steps.size + 1 {
    count = other.steps.partition_point(
      step => at == @steps.size or with_slack(step.value) < @steps[at].value
    )
    last = other.steps.get(count - 1) else continue
    prove if identical(self, other) { count <= at and last.running <= @in_first_steps(at) }
    share = lead(last.running, other.total, @in_first_steps(at), @total)
    prove other.at_most(last.value) >= last.running
    prove @at_most(last.value) <= @in_first_steps(at)
    if share > 0 { higher.push(Surplus { share, value: last.value }) }
  }

  Shift { lower, higher }
}

// Whether the first one's share under the value is above the second's by at least the surplus.
pub spec fn has_surplus(first: Distribution, second: Distribution, surplus: Surplus) -> Bool {
  surplus.share > 0
    and hundredths(running_at(first.steps, surplus.value), first.total)
        - hundredths(running_at(second.steps, surplus.value), second.total)
      >= surplus.share.units
}

// A fraction in hundredths of a percent, rounded down.
spec fn hundredths(part: Int, whole: Int) -> Int {
  if whole > 0 { part * 10_000 / whole } else { 0 }
}

// Values within a tenth count as the same. Without that, payloads of 1,000 and of 1,001 bytes would
// have nothing in common.
pub fn with_slack(value: Int) -> Int { value + value.abs() / 10 }

// How much larger the first fraction is than the second, or 0 if it isn't.
fn lead(part: Int, whole: Int, other_part: Int, other_whole: Int) -> Percent {
  claim if whole == other_whole >= 0 and part <= other_part { result == 0 }
  claim if result > 0 and other_part >= 0 and whole >= 0 and other_whole >= 0 {
    hundredths(part, whole) - hundredths(other_part, other_whole) >= result.units
  } by {
    rounding_keeps_a_lead(part, whole, other_part, other_whole, result.units)
  }

  surplus = i128(part) * other_whole - i128(other_part) * whole
  if surplus <= 0 { 0 } else { percent(surplus, i128(whole) * other_whole) }
}

internal fn Distribution.share_at_most(self, value: Int) -> Percent {
  claim result.units == hundredths(running_at(@steps, value), @total)

  percent(@at_most(value), @total)
}
