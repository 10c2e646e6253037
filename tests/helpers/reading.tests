// Reads a report as its user would.

import realism { Evidence, Finding, Percent, Report, Verdict }

pub const too_easy: Verdict = :unrealistic(:too_easy)
pub const too_hard: Verdict = :unrealistic(:too_hard)
pub const different: Verdict = :unrealistic(:different)
pub const too_few: Verdict = :unknown(:too_few_observations)
pub const varies_too_much: Verdict = :unknown(:real_varies_too_much)

pub fn evidence_of(finding: Finding) -> Evidence {
  finding.evidence else panic("there are enough observations")
}

// What the text calls a finding, such as "sizes", "sizes of pay" or "share of pay".
pub fn label(finding: Finding) -> Text {
  name = finding.operation else return finding.kind.title
  "{if finding.kind == :operation_mix { "share" } else { finding.kind.title }} of {name}"
}

// The label and the verdict of each finding that isn't realistic, in the report's order.
pub fn flaws(report: Report) -> List<(Text, Verdict)> {
  report.findings.filter(is_flaw).map(each => (label(each), each.verdict))
}

// The gaps of the same findings, for those that have one.
pub fn gaps_of_flaws(report: Report) -> List<Percent> {
  report.findings.filter(is_flaw).filter_map(each => each.evidence?.gap)
}

pub fn is_flaw(finding: Finding) -> Bool { finding.verdict != :realistic }

// The flaws of a report in which these findings have this verdict, and the rest are realistic.
pub fn only(labels: [Text], verdict: Verdict) -> List<(Text, Verdict)> {
  labels.map(each => (each, verdict))
}

// The reasons that the text gives for the finding with this label.
pub fn reasons(report: Report, labeled: Str) -> List<Text> {
  "{report}".lines()
    .filter_map(line => line.strip_prefix("{labeled}:").map(rest => "{rest.trim()}"))
}
