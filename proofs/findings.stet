// Carries what's proved of comparing two Sides over to the report that `compare` returns.

part of proved

// A report's findings, before any are marked as accepted.
spec fn unmarked(real: [Event], generated: [Event], options: Options) -> [Finding] {
  names = options.names()
  compare_sides(Side.of(real, names), Side.of(generated, names), options.for_judging()).findings
}

proof fn marking_keeps_every_finding(real: [Event], generated: [Event], options: Options) {
  claim if compare(real, generated, options) returns report {
    every finding in unmarked(real, generated, options) {
      report.findings.has(Finding { ..finding, is_accepted: options.accepts(finding) })
    }
  }
}

proof fn passes_unless_a_flaw_is_left(real: [Event], generated: [Event], options: Options) {
  claim if compare(real, generated, options) returns report {
    report.passes() == every finding in unmarked(real, generated, options) {
      finding.verdict is :realistic or options.accepts(finding)
    }
  }

  marking_keeps_every_finding(real, generated, options)
}

proof fn sides_give_every_operation(real: [Event], generated: [Event], options: Options) {
  claim if compare(real, generated, options) returns _ {
    every name in options.operations {
      every kind: Trait {
        kind == :rate or any finding in unmarked(real, generated, options) {
          finding.kind == kind and finding.operation == name
        }
      }
    }
  }

  if compare(real, generated, options) returns _ {
    side = Side.of(real, options.names())
    prove every name in options.operations {
      any operation in side.operations { operation.name == name }
    }
  }
}

proof fn has_finding(
  real: [Event],
  generated: [Event],
  options: Options,
  operation: Text?,
  kind: Trait,
) {
  require if operation is some(name) { options.operations.has(name) and kind != :rate }
  claim if compare(real, generated, options) returns report {
    any finding in report.findings { finding.kind == kind and finding.operation == operation }
  }

  each_trait_is_judged_once(real, generated, options)
}

proof fn sides_give_the_observations(real: [Event], generated: [Event], options: Options) {
  spec interval = options.burst_interval

  claim if compare(real, generated, options) returns _ {
    every finding in unmarked(real, generated, options) {
      finding.observations.real == observations_for(finding.operation, finding.kind, real, interval)
        and finding.observations.generated
          == observations_for(finding.operation, finding.kind, generated, interval)
    }
  }

  observations_by_rows(real, options.names(), options.for_judging())
  observations_by_rows(generated, options.names(), options.for_judging())
  if compare(real, generated, options) returns _ {
    real_side = Side.of(real, options.names())
    generated_side = Side.of(generated, options.names())
    prove every finding in unmarked(real, generated, options) {
      every at in 0..options.names().size {
        if is_about(finding, real_side, generated_side, at, options.for_judging()) {
          finding.observations.real
              == observations_for(finding.operation, finding.kind, real, interval)
            and finding.observations.generated
              == observations_for(finding.operation, finding.kind, generated, interval)
        }
      }
    }
  }
}

proof fn observations_are_at_most_the_events(real: [Event], generated: [Event], options: Options) {
  claim if compare(real, generated, options) returns report {
    every finding in report.findings {
      finding.observations.real <= real.size and finding.observations.generated <= generated.size
    }
  }

  observations_are_exact(real, generated, options)
}

proof fn sides_give_the_rates(real: [Event], generated: [Event], options: Options) {
  claim if compare(real, generated, options) returns _ {
    every finding in unmarked(real, generated, options) {
      if finding.kind == :rate {
        has_rates(
          finding,
          real.size,
          intervals_spanned(real, options.burst_interval),
          generated.size,
          intervals_spanned(generated, options.burst_interval),
        )
      }
    }
  }

  // Each side's first and last rows are its earliest and latest events.
  span_by_rows(Recording.of(real), real, order_of(real), options.burst_interval)
  span_by_rows(Recording.of(generated), generated, order_of(generated), options.burst_interval)
}

proof fn sides_give_the_shares(real: [Event], generated: [Event], options: Options, name: Text) {
  claim if compare(real, generated, options) returns _ {
    every finding in unmarked(real, generated, options) {
      if finding.kind == :operation_mix and finding.operation == name {
        has_shares(finding, requests_of(real, name).size, requests_of(generated, name).size)
      }
    }
  }

  counted_alone(real, options.names(), name)
  counted_alone(generated, options.names(), name)
}

proof fn counted_alone(events: [Event], names: [Text], name: Text) {
  claim if Side.of(events, names) returns side {
    every at, operation in side.operations {
      if names[at] == name {
        operation.requests.times.size == requests_of(events, name).size
      }
    }
  }
}

proof fn a_low_share_is_not_realistic(
  real: [Event],
  generated: [Event],
  options: Options,
  name: Text,
) {
  require options.max_passing_gap < 30, requests_of(real, name).size > 0
  require requests_of(generated, name).size * real.size * 10
    <= requests_of(real, name).size * generated.size * 7
  claim if compare(real, generated, options) returns report {
    every finding in report.findings {
      if finding.kind == :operation_mix and finding.operation == name {
        finding.verdict is not :realistic
      }
    }
  }

  shares_are_exact(real, generated, options, name)
  observations_are_exact(real, generated, options)
  verdicts_follow_the_evidence(real, generated, options)
}

proof fn lost_sessions_are_not_realistic(real: [Event], generated: [Event], options: Options) {
  require options.max_passing_gap < 50
  require observations_of(:session_order, generated, options.burst_interval) * real.size * 2
    <= observations_of(:session_order, real, options.burst_interval) * generated.size
  claim if compare(real, generated, options) returns report {
    every finding in report.findings {
      if finding.kind == :session_order and finding.operation is none {
        finding.verdict is not :realistic
      }
    }
  }

  observations_are_exact(real, generated, options)
  verdicts_follow_the_evidence(real, generated, options)
  if compare(real, generated, options) returns _ {
    prove every finding in unmarked(real, generated, options) {
      if finding.kind == :session_order and finding.operation is none {
        shows_lost_sessions(finding, real.size, generated.size)
      }
    }
  }
}

proof fn scales_lean_as_shown(real: [Event], generated: [Event], options: Options) {
  claim if compare(real, generated, options) returns _ {
    every finding in unmarked(real, generated, options) {
      if finding.kind is :popularity | :repetition | :bursts | :sizes { leans_as_shown(finding) }
    }
  }
}

proof fn measured_whole(real: [Event], generated: [Event], options: Options) {
  claim if compare(real, generated, options) returns report {
    every finding in report.findings {
      if finding.operation is none {
        is_measured_from(
          finding,
          Recording.of(real),
          Recording.of(generated),
          options.for_judging(),
        )
      }
    }
  }

  if compare(real, generated, options) returns _ {
    prove every finding in unmarked(real, generated, options) {
      if finding.operation is none {
        is_measured_from(
          finding,
          Recording.of(real),
          Recording.of(generated),
          options.for_judging(),
        )
      }
    }
  }
}

proof fn measured_alone(
  real: [Event],
  generated: [Event],
  own_real: [Event],
  own_generated: [Event],
  options: Options,
  name: Text,
) {
  require own_real == requests_of(real, name), own_generated == requests_of(generated, name)
  claim if compare(real, generated, options) returns report {
    every finding in report.findings {
      if finding.operation == name {
        is_measured_from(
          finding,
          Recording.of(own_real),
          Recording.of(own_generated),
          options.for_judging(),
        )
      }
    }
  }

  if compare(real, generated, options) returns _ {
    measured_by_sides(
      Side.of(real, options.names()),
      Side.of(generated, options.names()),
      Recording.of(own_real),
      Recording.of(own_generated),
      options.for_judging(),
      name,
    )
    prove every finding in unmarked(real, generated, options) {
      if finding.operation == name {
        is_measured_from(
          finding,
          Recording.of(own_real),
          Recording.of(own_generated),
          options.for_judging(),
        )
      }
    }
  }
}

proof fn measured_by_sides(
  real: Side,
  generated: Side,
  own_real: Recording,
  own_generated: Recording,
  options: Options,
  name: Text,
) {
  require real.operations.size == generated.operations.size
  require every at, operation in real.operations {
    if operation.name == name {
      identical(operation.requests, own_real)
        and identical(generated.operations[at].requests, own_generated)
    }
  }

  claim if compare_sides(real, generated, options) returns report {
    every finding in report.findings {
      if finding.operation == name { is_measured_from(finding, own_real, own_generated, options) }
    }
  }
}

proof fn names_leave_the_whole_alone(real: [Event], generated: [Event], options: Options) {
  spec unnamed = Options { ..options, operations: [] }

  claim if compare(real, generated, options) returns _
      and compare(real, generated, unnamed) returns _ {
    with_names = unmarked(real, generated, options)
    without_names = unmarked(real, generated, unnamed)
    (every finding in without_names { with_names.has(finding) }) and every finding in with_names {
      finding.operation is not none or without_names.has(finding)
    }
  }
}
