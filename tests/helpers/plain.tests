// A slow, plain reading of how README.md and NOTES.md judge each trait. It uses the package's types
// and none of its functions, so that a slip there can't change both.

import realism {
  Event, Evidence, Example, Finding, Hundredths, Lean, Observations, Options, Percent, Rate, Rates,
  Share, Shares, Trait, Verdict,
}

// The reuse distance of a key's first use, which is above any size.
const infinite = 1 << 58

// What was measured, and which way the trait is off if its gap is too large.
data Measured { evidence: Evidence, lean: Lean }

pub fn finding(kind: Trait, real: [Event], generated: [Event], options: Options) -> Finding {
  judge(kind, observe(kind, real, options), observe(kind, generated, options), options, (a, b) => {
    match kind {
      :operation_mix => measure_mix(a, b, options)
      :session_order => measure_order(a, b, real.size, generated.size, options)
      :rate => measure_rate(a, b, real, generated, options)
      else => measure_scale(kind, a, b, options)
    }
  })
}

pub fn finding_of(
  name: Str,
  kind: Trait,
  real: [Event],
  generated: [Event],
  options: Options,
) -> Finding? {
  found = match kind {
    :rate => return none
    :operation_mix => judge(
      kind,
      observe(kind, real, options),
      observe(kind, generated, options),
      options,
      (a, b) => measure_share("requests that are {name}", a, b, options),
    )
    :session_order => judge(
      kind,
      steps(real, (first, next) => first == name or next == name),
      steps(generated, (first, next) => first == name or next == name),
      options,
      (a, b) => measure_mix(a, b, options),
    )
    :popularity | :repetition | :bursts | :sizes => finding(
      kind,
      real.filter(event => event.operation == name),
      generated.filter(event => event.operation == name),
      options,
    )
  }

  Finding { ..found, operation: name }
}

fn judge(
  kind: Trait,
  real_items: [Text],
  generated_items: [Text],
  options: Options,
  measure: fn([Text], [Text]) -> Measured,
) -> Finding {
  observations = Observations { real: real_items.size, generated: generated_items.size }
  if real_items.size < options.slices * options.min_observations
      or generated_items.size < options.min_observations {
    return Finding { kind, verdict: :unknown(:too_few_observations), observations, evidence: none }
  }

  measured = measure(real_items, generated_items)
  found = verdict(measured, options)
  is_accepted = found != :realistic and options.accepted.has(kind)
  Finding { kind, verdict: found, observations, evidence: measured.evidence, is_accepted }
}

fn verdict(measured: Measured, options: Options) -> Verdict {
  evidence = measured.evidence
  if evidence.omission is not none { return :unrealistic(:too_easy) }
  if evidence.gap <= min(evidence.allowed, options.max_passing_gap) { return :realistic }
  if evidence.gap <= evidence.allowed { return :unknown(:real_varies_too_much) }
  :unrealistic(measured.lean)
}

// Findings are listed with the lowest of these first.
pub fn rank(found: Finding) -> (Bool, Bool, F64, List<Text>) {
  multiple = found.evidence.map(each => F64(each.gap.units) / F64(each.allowed.units)) else 0.0
  names: List<Text> = if found.operation is some(name) { [name] } else { [] }
  (found.verdict is :realistic, found.verdict is :unknown(_), -multiple, names)
}

// Lists a trait's observations in time order. They're all text, so that one model can slice them.
fn observe(kind: Trait, given: [Event], options: Options) -> List<Text> {
  events = given.sorted_by(event => event.time)
  match kind {
    :operation_mix => events.map(event => "requests that are {event.operation}")
    :popularity | :repetition => events.map(event => event.key)
    :sizes => events.map(event => "{event.size}")
    :session_order => steps(given, (_, _) => true)
    :bursts => {
      intervals = intervals_of(events, options)
      Set.of(intervals).keys().map(busy => "{intervals.count(each => each == busy)}")
    }
    :rate => Set.of(intervals_of(events, options)).keys().map(busy => "{busy}")
  }
}

fn steps(given: [Event], is_wanted: fn(Str, Str) -> Bool) -> List<Text> {
  events = given.sorted_by(event => event.time)
  var found = List<Text>()
  for at, event in events {
    before = events[..at].last_where(other => other.session == event.session) else continue
    if is_wanted(before.operation, event.operation) {
      found.push("steps from {before.operation} to {event.operation}")
    }
  }

  found
}

// Gives each event the number of its interval.
fn intervals_of(events: [Event], options: Options) -> List<Int> {
  start = events.map(event => event.time).min() else return []
  events.map(event => (event.time - start) / options.burst_interval)
}

fn share(part: i128, all: i128) -> Percent { Hundredths.units(Int(max(part, 0) * 10_000 / all)) }

fn times_in(items: [Text], item: Str) -> Int { items.count(each => each == item) }

// The fewest evenly spaced slices that cover the real items, from `options.slices` up.
fn slices_of(real: [Text], generated: [Text], options: Options) -> List<List<Text>> {
  length = min(real.size.ceil_div(options.slices), generated.size)
  var count = options.slices
  while count * length < real.size { count += 1 }
  List.filled_by(count, at => copy real[at * (real.size - length) / (count - 1)..][..length])
}

// Returns the variation, and the gap that it allows.
fn tolerance(slice_gaps: [Percent], options: Options) -> (Percent, Percent) {
  variation = slice_gaps.sorted().reversed()[slice_gaps.size / 8]
  halfway = Hundredths.units((variation.units + 10_000) / 2)
  (variation, max(min(variation * 2, halfway), options.negligible_gap))
}

fn is_regular(
  real: [Text],
  generated: [Text],
  options: Options,
  uses_needed: Int,
  is_it: fn(Str) -> Bool,
) -> Bool {
  slices = slices_of(real, generated, options)
  expected = real.count(item => is_it(item)) * min(real.size, generated.size) / real.size
  expected >= uses_needed
    and slices.count(slice => slice.any(item => is_it(item))) > slices.size / 2
}

// The difference between an item's two shares, times both sizes.
fn difference(a: [Text], b: [Text], item: Str) -> Int {
  (times_in(a, item) * b.size - times_in(b, item) * a.size).abs()
}

fn mix_gap(a: [Text], b: [Text]) -> Percent {
  share(Set.of(a + b).keys().sum(item => difference(a, b, item)), 2 * a.size * b.size)
}

fn measure_mix(real: [Text], generated: [Text], options: Options) -> Measured {
  items = Set.of(real + generated).keys()
  what = items.max_by(item => difference(real, generated, item)) else panic("there are enough")
  example = Example {
    what,
    real: share(times_in(real, what), real.size),
    generated: share(times_in(generated, what), generated.size),
  }

  slice_gaps = slices_of(real, generated, options).map(slice => mix_gap(slice, real))
  (variation, allowed) = tolerance(slice_gaps, options)
  gap = mix_gap(real, generated)
  var uses_needed = 10, most_kinds = 8
  while Set.of(real).size > most_kinds {
    uses_needed += 1
    most_kinds *= 2
  }

  omission = items
    .filter(item => not generated.has(item))
    .filter(item => is_regular(real, generated, options, uses_needed, each => each == item))
    .max_by(item => times_in(real, item))
  evidence = Evidence {
    gap,
    variation,
    allowed,
    example: if gap > 0 { example } else { none },
    omission,
  }

  Measured { evidence, lean: :different }
}

fn measure_order(
  real: [Text],
  generated: [Text],
  real_requests: Int,
  generated_requests: Int,
  options: Options,
) -> Measured {
  measured = measure_mix(real, generated, options)
  (expected, found) = (real.size * generated_requests, generated.size * real_requests)
  if found > expected / 2 { return measured }

  var evidence = measured.evidence
  if evidence.gap <= evidence.allowed { evidence.example = none }
  short_by = share(expected - found, expected)
  if short_by > evidence.gap { evidence.gap = short_by }
  evidence.lost_sessions = Example {
    what: "requests that continue a session",
    real: share(real.size, real_requests),
    generated: share(generated.size, generated_requests),
  }

  Measured { evidence, lean: if short_by <= evidence.allowed { :different } else { :too_easy } }
}

fn number(item: Str) -> Int { item.to_int() else panic("it was made from a number") }

// Gives each request its rank, its reuse distance, its interval's load or its size.
fn values(kind: Trait, items: [Text]) -> List<Int> {
  match kind {
    :popularity => {
      ranked = Set.of(items).keys().sorted_by(key => -times_in(items, key))
      items.map(key => 1 + (ranked.find(key) else panic("every key is ranked")))
    }
    :repetition => List.filled_by(items.size, at => {
      before = items[..at].find_last_where(key => key == items[at]) else return infinite
      Int(Set.of(items[before + 1..at]).size)
    })
    :bursts => items.flat_map(load => List.filled(number(load), number(load)))
    else => items.map(size => number(size))
  }
}

// How much of the traffic has each value.
type Amounts = Map<Int, Int>

fn amounts(numbers: [Int]) -> Amounts {
  Map.of(numbers, value => (value, Int(numbers.count(each => each == value))))
}

fn amount_where(all: Amounts, is_counted: fn(Int) -> Bool) -> i128 {
  all.filter((value, _) => is_counted(value)).values().sum()
}

fn total(all: Amounts) -> i128 { amount_where(all, _ => true) }

// An average is kept in these parts of a request, or of a key.
const whole = 1_048_576

fn in_parts(average: F64) -> Int {
  (average * F64(whole)).round().to_int() else panic("it's small")
}

// How much a run of requests counts for in a stretch of this length, by the places that it could
// have there and in the whole piece.
fn run_weight(first: Int, last: Int, keys: [Text], length: Int) -> F64 {
  F64(max(length - (last - first), 0)) / F64(keys.size - (last - first))
}

fn repeats_in_a_stretch(keys: [Text], length: Int) -> Amounts {
  var repeats = Map<Int, F64>()
  for at, distance in values(:repetition, keys) {
    before = keys[..at].find_last_where(key => key == keys[at]) else continue
    repeats[distance] = (repeats.get(distance) else 0.0) + run_weight(before, at, keys, length)
  }

  var found = Map.of(repeats.keys(), distance => (distance, in_parts(repeats[distance])))
  found[infinite] = length * whole - found.values().sum()
  found.filter((_, amount) => amount > 0)
}

fn ranks_in_a_stretch(keys: [Text], length: Int) -> Amounts {
  // The runs of each number of uses of one key. A key has one fewer for each use more, to its last.
  var runs = List.filled(keys.size + 2, 0.0)
  for first, key in keys {
    var uses = 0
    for last in first..keys.size {
      if keys[last] != key { continue }
      uses += 1
      runs[uses] += run_weight(first, last, keys, length)
    }
  }

  counts = Set.of(keys).keys().map(key => times_in(keys, key))
  var found = Amounts()
  for uses in 1..=keys.size {
    var left = in_parts(runs[uses] - runs[uses + 1])
    last_rank = counts.count(count => count >= uses)
    for rank in 1..=last_rank {
      taken = if rank == last_rank { left } else { min(left, whole) }
      if taken > 0 { found[rank] = (found.get(rank) else 0) + taken }
      left -= taken
    }
  }

  found
}

fn amounts_beside(kind: Trait, items: [Text], other: [Text]) -> Amounts {
  if items.size <= other.size or kind is :bursts | :sizes { return amounts(values(kind, items)) }

  pieces = items.size / other.size
  var all = Amounts()
  for at in 0..pieces {
    piece = items[items.size * at / pieces..items.size * (at + 1) / pieces]
    found = if kind is :popularity {
      ranks_in_a_stretch(piece, other.size)
    } else {
      repeats_in_a_stretch(piece, other.size)
    }

    for value, amount in found { all[value] = (all.get(value) else 0) + amount }
  }

  all
}

fn share_up_to(all: Amounts, limit: Int) -> Percent {
  share(amount_where(all, each => each <= limit), total(all))
}

fn limits_in(numbers: [Int]) -> List<Int> {
  Set.of(numbers).keys().filter(each => each != infinite).sorted()
}

// How much more of a than of b is under this limit.
fn surplus_at(a: Amounts, b: Amounts, limit: Int) -> Percent {
  in_a = amount_where(a, each => each <= limit)
  in_b = amount_where(b, each => each * 10 <= limit * 11)
  share(in_a * total(b) - in_b * total(a), total(a) * total(b))
}

// The largest surplus, and the lowest limit that has it.
fn surplus(a: Amounts, b: Amounts) -> (Percent, Int) {
  var most: (Percent, Int) = (0, 0)
  for limit in limits_in(a.keys()) {
    more = surplus_at(a, b, limit)
    if more > most.0 { most = (more, limit) }
  }

  most
}

fn scale_gap(a: Amounts, b: Amounts) -> Percent { max(surplus(a, b).0, surplus(b, a).0) }

// Goes down from the top of the scale until one side stands out, and says if it's the generated one
// that has more under that limit.
fn is_easier_at_top(real: Amounts, generated: Amounts, allowed: Percent) -> Bool? {
  for limit in limits_in(real.keys() + generated.keys()).reversed() {
    if generated.has(limit) and surplus_at(generated, real, limit) * 2 > allowed { return true }
    if real.has(limit) and surplus_at(real, generated, limit) * 2 > allowed { return false }
  }

  none
}

fn measure_scale(kind: Trait, real: [Text], generated: [Text], options: Options) -> Measured {
  slices = slices_of(real, generated, options).map(slice => values(kind, slice))
  average = amounts(slices.flat_map(slice => slice))
  slice_gaps = slices.map(slice => scale_gap(amounts(slice), average))

  is_of_keys = kind is :popularity | :repetition
  real_values = amounts_beside(kind, real, generated)
  generated_values = amounts_beside(kind, generated, real)
  (easier, easier_at) = surplus(generated_values, real_values)
  (harder, harder_at) = surplus(real_values, generated_values)

  (variation, allowed) = tolerance(slice_gaps, options)
  is_unrealistic = max(easier, harder) > allowed
  omission = if is_of_keys { none } else { omitted_top(kind, real, generated, options) }
  is_easier = if omission is not none {
    true
  } else if is_unrealistic and min(easier, harder) <= allowed {
    easier > harder
  } else {
    (is_of_keys and is_unrealistic and easier > harder)
      or (is_easier_at_top(real_values, generated_values, allowed) else (easier > harder))
  }

  easy_example = example_at(kind, easier_at, real_values, generated_values, options)
  hard_example = example_at(kind, harder_at, real_values, generated_values, options)
  (example, opposite, opposite_gap) = if is_easier {
    (easy_example, hard_example, harder)
  } else {
    (hard_example, easy_example, easier)
  }

  gap = max(easier, harder)
  evidence = Evidence {
    gap,
    variation,
    allowed,
    example: if gap == 0 or (omission is not none and easier == 0) { none } else { example },
    omission,
    opposite: if opposite_gap > allowed { opposite } else { none },
  }

  Measured { evidence, lean: if is_easier { :too_easy } else { :too_hard } }
}

fn example_at(
  kind: Trait,
  limit: Int,
  real: Amounts,
  generated: Amounts,
  options: Options,
) -> Example {
  Example {
    what: match kind {
      :popularity => "requests for the top {limit.with_noun("key", "keys")}"
      :repetition => "hits in an LRU cache of {(limit + 1).with_noun("key", "keys")}"
      :bursts => "requests at a load of up to {limit.with_commas()} per {options.burst_interval}"
      else => "requests with a size of up to {limit.with_commas()}"
    },
    real: share_up_to(real, limit),
    generated: share_up_to(generated, limit),
  }
}

fn omitted_top(kind: Trait, real: [Text], generated: [Text], options: Options) -> Text? {
  peak = try generated.map(item => number(item)).max()
  if not is_regular(real, generated, options, 10, item => number(item) * 10 > peak * 11) {
    return none
  }

  if kind is :sizes { return "sizes above {peak.with_commas()}" }
  "loads above {peak.with_commas()} per {options.burst_interval}"
}

// The rate from the first of these busy intervals to the last.
fn rate_over(busy: [Text], events: [Event], options: Options) -> Rate {
  (first, last) = (number(busy[0]), number(busy[busy.size - 1]))
  requests = intervals_of(events, options).count(each => first <= each <= last)
  Rate { requests, intervals: last - first + 1 }
}

// Whether a is at most this many tenths of b.
fn is_within_tenths(a: Rate, tenths: Int, b: Rate) -> Bool {
  a.requests * b.intervals * 10 <= b.requests * a.intervals * tenths
}

// How far the lower rate falls short of the higher, as a share of the higher.
fn apart(a: Rate, b: Rate) -> Percent {
  if is_within_tenths(a, 10, b) {
    share(b.requests * a.intervals - a.requests * b.intervals, b.requests * a.intervals)
  } else {
    apart(b, a)
  }
}

fn measure_rate(
  real_busy: [Text],
  generated_busy: [Text],
  real: [Event],
  generated: [Event],
  options: Options,
) -> Measured {
  real_rate = rate_over(real_busy, real, options)
  generated_rate = rate_over(generated_busy, generated, options)
  slice_gaps = slices_of(real_busy, generated_busy, options)
    .map(slice => apart(rate_over(slice, real, options), real_rate))
  (variation, allowed) = tolerance(slice_gaps, options)

  is_lower = is_within_tenths(generated_rate, 10, real_rate)
  (lower, higher) = if is_lower { (generated_rate, real_rate) } else { (real_rate, generated_rate) }
  evidence = Evidence {
    gap: if is_within_tenths(higher, 11, lower) { 0 } else { apart(lower, higher) },
    variation,
    allowed,
    example: none,
    rates: Rates { real: real_rate, generated: generated_rate, interval: options.burst_interval },
  }

  Measured { evidence, lean: if is_lower { :too_easy } else { :too_hard } }
}

// How far the item's lower share falls short of its higher, as a part of the higher.
fn shares_apart(item: Str, a: [Text], b: [Text]) -> Percent {
  if not a.has(item) and not b.has(item) { return 0 }
  share(difference(a, b, item), max(times_in(a, item) * b.size, times_in(b, item) * a.size))
}

fn measure_share(item: Str, real: [Text], generated: [Text], options: Options) -> Measured {
  slice_gaps = slices_of(real, generated, options).map(slice => shares_apart(item, slice, real))
  (variation, allowed) = tolerance(slice_gaps, options)

  (in_real, in_generated) = (times_in(real, item), times_in(generated, item))
  is_lower = in_generated * real.size < in_real * generated.size
  lower = if is_lower { in_generated * real.size } else { in_real * generated.size }
  is_close = difference(real, generated, item) * 10 <= lower
  evidence = Evidence {
    gap: if is_close { 0 } else { shares_apart(item, real, generated) },
    variation,
    allowed,
    example: none,
    shares: Shares {
      real: Share { requests: in_real, total: real.size },
      generated: Share { requests: in_generated, total: generated.size },
    },
  }

  Measured { evidence, lean: if is_lower { :too_easy } else { :too_hard } }
}
