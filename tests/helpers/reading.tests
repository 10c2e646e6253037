// Reads a report as its user would.

import realism { Report, Trait, Verdict }

// The verdict of each trait that isn't realistic.
pub fn flaws(report: Report) -> Map<Trait, Verdict> {
  Map.of(
    report.findings.filter(each => each.verdict != :realistic),
    each => (each.kind, each.verdict),
  )
}

pub fn only(kinds: [Trait], verdict: Verdict) -> Map<Trait, Verdict> {
  Map.of(kinds, kind => (kind, verdict))
}

// The reasons that the text gives for one of the whole traffic's traits.
pub fn reasons(report: Report, kind: Trait) -> List<Text> {
  "{report}".lines()
    .filter_map(line => line.strip_prefix("{kind.title}:").map(rest => "{rest.trim()}"))
}
