// Ranks the findings of a comparison.

import ./percent { Hundredths }
import ./verdict { Finding, Trait }

// Has a finding for each trait: first the unrealistic ones, then the unknown ones, and then the
// realistic ones. Within each group, the most severe comes first.
pub data Report { findings: List<Finding> }

internal fn Report.ranking(take findings: List<Finding>) -> Report {
  findings.sort_by(finding => (group(finding), -severity(finding)))
  Report { findings }
}

// Whether every trait is realistic. An unknown trait doesn't pass.
export fn Report.passes(self) -> Bool {
  claim result == every finding in @findings { finding.verdict is :realistic }

  @findings.all(finding => finding.verdict is :realistic)
}

export fn Report.finding(self, kind: Trait) -> Finding {
  @findings.first_where(finding => finding.kind == kind) else panic("a report has every trait")
}

fn group(finding: Finding) -> Int {
  match finding.verdict {
    :unrealistic(_) => 0
    :unknown(_) => 1
    :realistic => 2
  }
}

// The gap as a multiple of the one that's allowed.
fn severity(finding: Finding) -> Hundredths {
  evidence = finding.evidence else return 0
  Hundredths.units(evidence.gap.units * 100 / evidence.allowed.units)
}
