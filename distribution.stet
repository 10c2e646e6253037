// Counts observations that have an order, such as sizes.

// Says that `running` observations are at most `value`.
pub data Step { value: Int, running: Int }

// The exact counts of some numbers. The steps rise by value, and an observation that's in the
// total but in no step is infinite, as the distance to a key's previous use is on its first use.
pub type Distribution { pub readonly steps: List<Step>, pub readonly total: Int }

// Takes the number of observations of each value.
internal fn Distribution.of(counts: Map<Int, Int>, infinite: Int = 0) -> Distribution {
  var entries = counts.entry_list(), steps = List<Step>(), running = 0
  entries.sort_by_int(entry => entry.key)
  for entry in entries {
    running += entry.value
    steps.push(Step { value: entry.key, running })
  }

  Distribution { steps, total: running + infinite }
}

// Returns how many observations are no larger than the value.
export fn Distribution.at_most(self, value: Int) -> Int {
  @in_first_steps(@steps.partition_point(step => step.value <= value))
}

// Returns the smallest value that this percentage of the observations don't exceed. It returns
// none if that value is infinite, or there are no observations.
export fn Distribution.percentile(self, percent: Int) -> Int? {
  require 0 <= percent <= 100

  @steps.get(@steps.partition_point(step => step.running * 100 < @total * percent))?.value
}

fn Distribution.in_first_steps(self, count: Int) -> Int {
  if count == 0 { 0 } else { @steps[count - 1].running }
}
