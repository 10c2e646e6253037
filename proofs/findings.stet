// Carries what's proved of comparing two Sides over to the report that `compare` returns.

part of proved

// A report's findings, before any are marked as accepted.
spec fn unmarked(real: [Event], generated: [Event], options: Options) -> [Finding] {
  names = options.names()
  compare_sides(Side.of(real, names), Side.of(generated, names), options.for_judging()).findings
}

proof fn measured_whole(real: [Event], generated: [Event], options: Options) {
  claim if compare(real, generated, options) returns report {
    every finding in report.findings {
      if finding.operation is none {
        is_measured_from(
          finding,
          Recording.of(real),
          Recording.of(generated),
          options.for_judging(),
        )
      }
    }
  }

  if compare(real, generated, options) returns _ {
    prove every finding in unmarked(real, generated, options) {
      if finding.operation is none {
        is_measured_from(
          finding,
          Recording.of(real),
          Recording.of(generated),
          options.for_judging(),
        )
      }
    }
  }
}

proof fn measured_alone(
  real: [Event],
  generated: [Event],
  own_real: [Event],
  own_generated: [Event],
  options: Options,
  name: Text,
) {
  require own_real == requests_of(real, name), own_generated == requests_of(generated, name)
  claim if compare(real, generated, options) returns report {
    every finding in report.findings {
      if finding.operation == name {
        is_measured_from(
          finding,
          Recording.of(own_real),
          Recording.of(own_generated),
          options.for_judging(),
        )
      }
    }
  }

  recorded_alone(real, own_real, options.names(), name)
  recorded_alone(generated, own_generated, options.names(), name)
}

proof fn recorded_alone(events: [Event], own: [Event], names: [Text], name: Text) {
  require own == requests_of(events, name)
  claim if Side.of(events, names) returns side {
    every at, operation in side.operations {
      if names[at] == name { identical(operation.requests, Recording.of(own)) }
    }
  }
}

proof fn counted_alone(events: [Event], names: [Text], name: Text) {
  claim if Side.of(events, names) returns side {
    every at, operation in side.operations {
      if names[at] == name {
        operation.requests.times.size == requests_of(events, name).size
      }
    }
  }
}
