// Ranks the findings of a comparison, and writes them out for people.

part proofs/report

import unicode
import ./verdict { Evidence, Example, Finding, Options, Trait, Verdict }

// Lists the unrealistic findings, then the unknown ones, and then the realistic ones. Within each
// group, the most severe comes first. On a tie, the whole traffic's come first, and then the
// operations', by name.
pub data Report { findings: List<Finding> }

internal fn Report.ranking(take findings: List<Finding>) -> Report {
  claim is_permutation(result.findings, old findings)
  claim is_ranked(result.findings)

  findings.sort_by(
    finding => (
      group(finding),
      -severity(finding),
      finding.operation is not none,
      finding.operation else "",
    )
  )

  prove every later in 0..findings.size {
    every earlier in 0..later { may_precede(findings[earlier], findings[later]) }
  } by {
    severity_is_exact(findings[earlier], findings[later])
    ties_are_exact(findings[earlier], findings[later])
  }

  Report { findings }
}

pub spec fn is_ranked(findings: [Finding]) -> Bool {
  every later in 0..findings.size {
    every earlier in 0..later { may_precede(findings[earlier], findings[later]) }
  }
}

// This mustn't use `group` or `severity`, since it's what checks them.
spec fn may_precede(earlier: Finding, later: Finding) -> Bool {
  is_as_bad = is_as_far_over(earlier.evidence, later.evidence)
    and if is_as_far_over(later.evidence, earlier.evidence) { wins_a_tie(earlier, later) }
  match earlier.verdict {
    :unrealistic(_) => later.verdict is not :unrealistic(_) or is_as_bad
    :unknown(_) => later.verdict is :realistic or (later.verdict is :unknown(_) and is_as_bad)
    :realistic => later.verdict is :realistic and is_as_bad
  }
}

spec fn wins_a_tie(earlier: Finding, later: Finding) -> Bool {
  name = earlier.operation else return true
  later.operation is some(other) and name <= other
}

// Compares gap / allowed as exact fractions. No evidence counts as no gap.
spec fn is_as_far_over(first: Evidence?, second: Evidence?) -> Bool {
  b = second else return true
  a = first else return b.gap == 0
  a.gap.units * b.allowed.units >= b.gap.units * a.allowed.units
}

// Marks the findings that the options accept, and leaves them in their places.
internal fn Report.accepting(self, options: Options) -> Report {
  claim if is_ranked(@findings) { is_ranked(result.findings) }

  Report {
    findings: @findings.map(finding => Finding {
      ..finding,
      is_accepted: options.accepts(finding),
    }),
  }
}

// Whether every finding is realistic or accepted. One with too few observations is neither.
export fn Report.passes(self) -> Bool {
  claim result
    == every finding in @findings { finding.verdict is :realistic or finding.is_accepted }

  @findings.all(finding => finding.verdict is :realistic or finding.is_accepted)
}

// Returns the whole traffic's finding for a trait.
export fn Report.finding(self, kind: Trait) -> Finding {
  claim result.kind == kind and result.operation is none and @findings.has(result)

  @findings.first_where(finding => finding.kind == kind and finding.operation is none)
    else panic("a report has every trait")
}

// Returns an operation's finding for a trait, or none if the report doesn't have one. Its share
// is its finding for `operation_mix`. From another language each call copies the whole report, so
// to read many findings, index `findings` by their `operation` and `kind` instead.
export fn Report.finding_of(self, operation: Str, kind: Trait) -> Finding? {
  claim (result is none)
    == every finding in @findings { finding.kind != kind or finding.operation != operation }
  claim if result is some(found) {
    found.kind == kind and found.operation == operation and @findings.has(found)
  }

  @findings.first_where(finding => finding.kind == kind and finding.operation == operation)
}

fn group(finding: Finding) -> Int {
  match finding.verdict {
    :unrealistic(_) => 0
    :unknown(_) => 1
    :realistic => 2
  }
}

// The gap as a multiple of the one that's allowed, to eight places. Percentages have at most 10,000
// units, so that's just enough to keep different multiples from tying.
fn severity(finding: Finding) -> Int {
  evidence = finding.evidence else return 0
  evidence.gap.units * 100_000_000 / evidence.allowed.units
}

// A table of the findings, and then the reasons for each one that isn't realistic.
Report is Shown {
  fn text(self) -> Text {
    heading: List<Text> = ["trait", "verdict", "gap", "allowed"]
    summary = unicode.format_table([heading] + @findings.map(row), [:left, :left, :right, :right])

    // This is a table too, since that keeps an operation's name from controlling the terminal.
    details = unicode.format_table(
      @findings.flat_map(finding => reasons(finding).map(reason => ["{title(finding)}:", reason])),
      [],
    )
    "{summary}\n{details}".trim_end()
  }
}

fn title(finding: Finding) -> Text {
  name = finding.operation else return finding.kind.title
  if finding.kind == :operation_mix { "share of {name}" } else { "{finding.kind.title} of {name}" }
}

fn row(finding: Finding) -> List<Text> {
  mark = if finding.is_accepted { " (accepted)" } else { "" }
  cells: List<Text> = [title(finding), wording(finding.verdict) + mark]
  evidence = finding.evidence else return cells
  cells + ["{evidence.gap}%", "{evidence.allowed}%"]
}

table wording(verdict: Verdict) -> Str {
  :realistic               => "realistic"
  :unrealistic(:too_easy)  => "too easy"
  :unrealistic(:too_hard)  => "too hard"
  :unrealistic(:different) => "different"
  :unknown(_)              => "unknown"
}

fn reasons(finding: Finding) -> List<Text> {
  counts = finding.observations
  evidence = finding.evidence
    else return ["too few observations ({counts.real} real, {counts.generated} generated)"]
  if finding.verdict is :realistic { return [] }

  var lines = List<Text>()
  if finding.verdict is :unknown(_) {
    lines.push(
      "the real recording's own slices vary by {evidence.variation}%, so try a steadier part of it"
    )
  }

  if evidence.gap > evidence.allowed { lines.append(reasons_for_gap(evidence)) }
  if evidence.opposite is some(example) { lines.push("but {describe(example)}") }
  if evidence.omission is some(what) { lines.push("{what} are never generated") }
  lines
}

fn reasons_for_gap(evidence: Evidence) -> List<Text> {
  var lines = List<Text>()
  if evidence.lost_sessions is some(figures) { lines.push(describe(figures)) }
  if evidence.example is some(example) { lines.push(describe(example)) }
  if evidence.rates is some(rates) {
    lines.push(
      "requests per {rates.interval} are {rates.generated} in generated, {rates.real} in real"
    )
  }

  // These are counts, since a rare share would round to 0.00%.
  if evidence.shares is some(shares) {
    lines.push("{shares.generated} generated requests and {shares.real} real ones")
  }

  lines
}

fn describe(example: Example) -> Text {
  "{example.what} are {example.generated}% of generated, {example.real}% of real"
}
