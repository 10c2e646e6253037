// The laws of `profile` and `compare`, under the headings of README.md's "What's proved".
//
// A law is its `require` and `claim` lines. The calls after those are its proof, whose steps are in
// proofs/. meaning.stet defines what the laws count, verdict.stet has their terms for a finding,
// and report.stet says what it is to be ranked, and to pass.

part proofs/findings, proofs/rows

import ./bursts { busy_count, changes_interval, time_span }
import ./comparison { compare_sides }
import ./key_use { different_keys, is_new_since, is_reuse_within, reuses_within }
import ./meaning {
  brings_key_between, completes_pair, continues_session, earliest_time, intervals_spanned,
  is_next_in_session, is_next_use, is_repeat_within, keys_between, latest_time, observations_for,
  observations_of, completes_pair_with, requests_of, opens_interval, repeats_within, times_of_pair,
}
import ./origins { is_about, is_measured_from, observed, observed_alone }
import ./realism { Event, Finding, Interval, Options, Pair, Trait, compare, profile }
import ./recording {
  Recording, is_latest, is_recording_of, is_renaming, is_time_order, order_of,
  renaming_keeps_the_recording,
}
import ./report { is_ranked }
import ./sessions {
  completes, completes_with, has_earlier, is_in, occurrences, pair_count, pairs, pairs_with,
}
import ./side { Side, renaming_keeps_the_side }
import ./verdict { has_rates, has_shares, is_match, is_sound, leans_as_shown, shows_lost_sessions }

// ---- Names and counts ----

pub proof fn renaming_changes_no_profile(events: [Event], renamed: [Event], interval: Interval) {
  require is_renaming(events, renamed)
  claim if profile(events, interval) returns before {
    if profile(renamed, interval) returns after { identical(after, before) }
  }

  renaming_keeps_the_recording(events, renamed)
}

// Each side may be renamed in its own way.
pub proof fn renaming_changes_no_report(
  real: [Event],
  generated: [Event],
  renamed_real: [Event],
  renamed_generated: [Event],
  options: Options,
) {
  require is_renaming(real, renamed_real), is_renaming(generated, renamed_generated)
  claim if compare(real, generated, options) returns before {
    if compare(renamed_real, renamed_generated, options) returns after { after == before }
  }

  // A comparison sees only the two Sides, and neither of those changes.
  renaming_keeps_the_side(real, renamed_real, options.names())
  renaming_keeps_the_side(generated, renamed_generated, options.names())
}

pub proof fn a_recording_matches_itself(events: [Event], options: Options) {
  claim if compare(events, events, options) returns report {
    every finding in report.findings { is_match(finding) }
  }
}

pub proof fn pairs_are_exact(events: [Event], interval: Interval, pair: Pair) {
  claim if profile(events, interval) returns found {
    (found.pairs.get(pair) else 0) == times_of_pair(events, pair)
  }

  pairs_by_rows(Recording.of(events), events, order_of(events), pair)
}

// The harm is a step that no user took, made from the requests of two of them.
pub proof fn no_pair_crosses_sessions(events: [Event], interval: Interval, pair: Pair) {
  require every a in events {
    every b in events {
      if a.operation == pair.first and b.operation == pair.next { a.session != b.session }
    }
  }

  claim if profile(events, interval) returns found { (found.pairs.get(pair) else 0) == 0 }

  pairs_are_exact(events, interval, pair)
}

pub proof fn reuse_distances_are_exact(events: [Event], interval: Interval, limit: Int) {
  claim if profile(events, interval) returns found {
    found.repetition.at_most(limit) == repeats_within(events, limit)
      and found.repetition.total == events.size
  }

  reuses_by_rows(Recording.of(events), events, order_of(events), limit)
}

// The harm is a cache hit that's promised to traffic which can't have any.
pub proof fn new_keys_are_never_hits(events: [Event], interval: Interval, limit: Int) {
  require events.all_distinct(event => event.key)
  claim if profile(events, interval) returns found { found.repetition.at_most(limit) == 0 }

  reuse_distances_are_exact(events, interval, limit)
}

pub proof fn observations_are_exact(real: [Event], generated: [Event], options: Options) {
  spec interval = options.burst_interval

  claim if compare(real, generated, options) returns report {
    every finding in report.findings {
      finding.observations.real == observations_for(finding.operation, finding.kind, real, interval)
        and finding.observations.generated
          == observations_for(finding.operation, finding.kind, generated, interval)
    }
  }

  sides_give_the_observations(real, generated, options)
}

pub proof fn rates_are_exact(real: [Event], generated: [Event], options: Options) {
  claim if compare(real, generated, options) returns report {
    every finding in report.findings {
      if finding.kind == :rate {
        has_rates(
          finding,
          real.size,
          intervals_spanned(real, options.burst_interval),
          generated.size,
          intervals_spanned(generated, options.burst_interval),
        )
      }
    }
  }

  sides_give_the_rates(real, generated, options)
}

pub proof fn shares_are_exact(real: [Event], generated: [Event], options: Options, name: Text) {
  claim if compare(real, generated, options) returns report {
    every finding in report.findings {
      if finding.kind == :operation_mix and finding.operation == name {
        has_shares(finding, requests_of(real, name).size, requests_of(generated, name).size)
      }
    }
  }

  sides_give_the_shares(real, generated, options, name)
}

// ---- What can't pass ----

// What each verdict means, in terms of a finding's observations, gap, variation and omission.
pub proof fn verdicts_follow_the_evidence(real: [Event], generated: [Event], options: Options) {
  claim if compare(real, generated, options) returns report {
    every finding in report.findings { is_sound(finding, options) }
  }
}

// This is about a trait of the whole traffic, or one that a named operation has.
pub proof fn too_few_observations_cannot_pass(
  real: [Event],
  generated: [Event],
  options: Options,
  operation: Text?,
  kind: Trait,
) {
  require if operation is some(name) { options.operations.has(name) and kind != :rate }
  require observations_for(operation, kind, generated, options.burst_interval)
      < options.min_observations
    or observations_for(operation, kind, real, options.burst_interval)
      < options.slices * options.min_observations
  claim if compare(real, generated, options) returns report {
    not report.passes() and every finding in report.findings {
      if finding.kind == kind and finding.operation == operation {
        finding.verdict is :unknown(:too_few_observations)
      }
    }
  }

  observations_are_exact(real, generated, options)
  verdicts_follow_the_evidence(real, generated, options)
  has_finding(real, generated, options, operation, kind)
}

// The harm to rule out is a load test that's approved on almost no data.
pub proof fn a_few_events_pass_nothing(real: [Event], generated: [Event], options: Options) {
  require generated.size < options.min_observations
    or real.size < options.slices * options.min_observations
  claim if compare(real, generated, options) returns report {
    not report.passes() and every finding in report.findings { finding.verdict is :unknown(_) }
  }

  observations_are_at_most_the_events(real, generated, options)
  has_finding(real, generated, options, none, :sizes)
  verdicts_follow_the_evidence(real, generated, options)
}

// The harm is a misspelled name, which would seem to approve an operation that nobody looked at.
pub proof fn a_missing_operation_cannot_pass(
  real: [Event],
  generated: [Event],
  options: Options,
  name: Text,
) {
  require options.operations.has(name)
  require real.all(event => event.operation != name)
    or generated.all(event => event.operation != name)
  claim if compare(real, generated, options) returns report { not report.passes() }

  too_few_observations_cannot_pass(real, generated, options, name, :sizes)
}

// The harm is a load test that's approved though it sends far too little. This one has at most 70%
// of the real requests per interval, and its idle time can be anywhere.
pub proof fn a_slow_test_cannot_pass(real: [Event], generated: [Event], options: Options) {
  require options.max_passing_gap < 30, not options.accepted.has(:rate)
  require generated.size * intervals_spanned(real, options.burst_interval) * 10
    <= real.size * intervals_spanned(generated, options.burst_interval) * 7
  claim if compare(real, generated, options) returns report { not report.passes() }

  rates_are_exact(real, generated, options)
  each_trait_is_judged_once(real, generated, options)
  verdicts_follow_the_evidence(real, generated, options)
}

// The harm is a load test that's approved though it leaves out much of a named operation. This one
// has at most 70% of its real share, however small that is.
pub proof fn a_low_share_cannot_pass(
  real: [Event],
  generated: [Event],
  options: Options,
  name: Text,
) {
  require options.max_passing_gap < 30, options.operations.has(name)
  require not options.accepted.has(:operation_mix)
  require requests_of(generated, name).size * real.size * 10
    <= requests_of(real, name).size * generated.size * 7
  claim if compare(real, generated, options) returns report { not report.passes() }

  if requests_of(real, name).size == 0 {
    too_few_observations_cannot_pass(real, generated, options, name, :sizes)
  } else {
    has_finding(real, generated, options, name, :operation_mix)
    marks_are_exact(real, generated, options)
    a_low_share_is_not_realistic(real, generated, options, name)
  }
}

// The harm is a load test that's approved though it has lost its sessions. This one has at most
// half of the real pairs per request, whichever pairs they are.
pub proof fn lost_sessions_cannot_pass(real: [Event], generated: [Event], options: Options) {
  require options.max_passing_gap < 50, not options.accepted.has(:session_order)
  require observations_of(:session_order, generated, options.burst_interval) * real.size * 2
    <= observations_of(:session_order, real, options.burst_interval) * generated.size
  claim if compare(real, generated, options) returns report { not report.passes() }

  each_trait_is_judged_once(real, generated, options)
  lost_sessions_are_not_realistic(real, generated, options)
}

// ---- The report ----

pub proof fn each_trait_is_judged_once(real: [Event], generated: [Event], options: Options) {
  claim if compare(real, generated, options) returns report {
    report.findings.size == 7 + 6 * options.names().size and every kind: Trait {
      any finding in report.findings { finding.kind == kind and finding.operation is none }
    }
  }

  claim if compare(real, generated, options) returns report {
    every name in options.operations {
      every kind: Trait {
        kind == :rate
          or any finding in report.findings { finding.kind == kind and finding.operation == name }
      }
    }
  }

  sides_give_every_operation(real, generated, options)
  marking_keeps_every_finding(real, generated, options)
}

pub proof fn the_worst_trait_is_first(real: [Event], generated: [Event], options: Options) {
  claim if compare(real, generated, options) returns report { is_ranked(report.findings) }

  // The harm is a reader who stops at the first line that isn't marked as accepted, and takes a
  // failing report for a pass.
  claim if compare(real, generated, options) returns report {
    every at, finding in report.findings {
      if not finding.is_accepted and every above in 0..at { report.findings[above].is_accepted } {
        report.passes() == (finding.verdict is :realistic)
      }
    }
  }
}

// The harm is a finding that sends its reader the wrong way, as to ease a test that's too easy.
pub proof fn no_finding_points_the_wrong_way(real: [Event], generated: [Event], options: Options) {
  claim if compare(real, generated, options) returns report {
    every finding in report.findings {
      if finding.kind is :popularity | :repetition | :bursts | :sizes { leans_as_shown(finding) }
    }
  }

  scales_lean_as_shown(real, generated, options)
}

// ---- Named operations ----

// The second report is of the operation's requests and nothing else.
pub proof fn other_traffic_hides_nothing(
  real: [Event],
  generated: [Event],
  own_real: [Event],
  own_generated: [Event],
  options: Options,
  name: Text,
) {
  require own_real == requests_of(real, name), own_generated == requests_of(generated, name)
  claim if compare(real, generated, options) returns report {
    if compare(own_real, own_generated, options) returns alone {
      every finding in report.findings {
        if finding.operation == name
            and finding.kind is :popularity | :repetition | :bursts | :sizes {
          alone.findings.has(Finding { ..finding, operation: none })
        }
      }
    }
  }

  measured_alone(real, generated, own_real, own_generated, options, name)
  measured_whole(own_real, own_generated, options)
  each_trait_is_judged_once(own_real, own_generated, options)
  marks_are_exact(real, generated, options)
  marks_are_exact(own_real, own_generated, options)
}

pub proof fn naming_only_adds_findings(real: [Event], generated: [Event], options: Options) {
  spec unnamed = Options { ..options, operations: [] }

  claim if compare(real, generated, options) returns report {
    if compare(real, generated, unnamed) returns before {
      every finding in before.findings { report.findings.has(finding) }
    }
  }

  claim if compare(real, generated, options) returns report {
    if compare(real, generated, unnamed) returns before {
      every finding in report.findings {
        finding.operation is not none or before.findings.has(finding)
      }
    }
  }

  // The harm is a failing load test that's approved because an operation was named.
  claim if compare(real, generated, options) returns report {
    if compare(real, generated, unnamed) returns before { before.passes() or not report.passes() }
  }

  names_leave_the_whole_alone(real, generated, options)
  marking_keeps_every_finding(real, generated, unnamed)
  marking_keeps_every_finding(real, generated, options)
}

// ---- Accepted traits ----

pub proof fn marks_are_exact(real: [Event], generated: [Event], options: Options) {
  claim if compare(real, generated, options) returns report {
    every finding in report.findings {
      finding.is_accepted
        == (options.accepted.has(finding.kind)
          and finding.verdict is not :realistic | :unknown(:too_few_observations))
    }
  }
}

// The harm is a flaw that nobody intended, which gets by along with one that was.
pub proof fn other_flaws_cannot_pass(real: [Event], generated: [Event], options: Options) {
  claim if compare(real, generated, options) returns report {
    every finding in report.findings {
      if report.passes() {
        finding.verdict is :realistic or options.accepted.has(finding.kind)
      }
    }
  }
}

// The two reports have the same findings in the same places, but for their marks.
pub proof fn accepting_changes_only_marks(
  real: [Event],
  generated: [Event],
  options: Options,
  accepted: List<Trait>,
) {
  claim if compare(real, generated, options) returns before {
    if compare(real, generated, Options { ..options, accepted }) returns after {
      after.findings.size == before.findings.size and every at, finding in after.findings {
        finding == Finding { ..before.findings[at], is_accepted: finding.is_accepted }
      }
    }
  }
}

pub proof fn order_and_repeats_of_accepted_change_nothing(
  real: [Event],
  generated: [Event],
  options: Options,
  same: List<Trait>,
) {
  require every kind: Trait { same.has(kind) == options.accepted.has(kind) }
  claim if compare(real, generated, options) returns before {
    if compare(real, generated, Options { ..options, accepted: same }) returns after {
      after == before
    }
  }
}

pub proof fn accepting_more_keeps_a_pass(
  real: [Event],
  generated: [Event],
  options: Options,
  more: List<Trait>,
) {
  require every kind in options.accepted { more.has(kind) }
  claim if compare(real, generated, options) returns before {
    if compare(real, generated, Options { ..options, accepted: more }) returns after {
      after.passes() or not before.passes()
    }
  }

  passes_unless_a_flaw_is_left(real, generated, options)
  passes_unless_a_flaw_is_left(real, generated, Options { ..options, accepted: more })
}
