// The library's entry: `judge` takes a filing and its checks, and returns a Report.
import ./check { Check }
import ./cluster { Cluster, Quota, explain, usual_quota }
import ./coverage { Coverage, Place, list_places }
import ./filing { Filing }
import ./finding { Finding }
import ./problem { Problem }

pub type Verdict = ready | rejected | incomplete

pub data Report {
  verdict: Verdict,
  coverages: List<Coverage>,  // where each check applies
  findings: List<Finding>,    // by check, then period, row and column
  clusters: List<Cluster>,    // the failures, and what could explain them
}

// Fails with a Problem if two checks have one id, or a check names something that the filing lacks.
pub fn judge(filing: Filing, checks: [Check], suspects_per_failure: Quota = usual_quota) -> Report {
  // Every applicable check is reported exactly once, and nothing else is.
  claim if succeeds {
    every place: Place {
      result.findings.map(finding => finding.place).count_of(place)
        == if place.check < checks.size and checks[place.check].applies(filing, place) {
          1
        } else {
          0
        }
    }
  }

  claim if succeeds { are_coverages_of(result.coverages, filing, checks) }

  // A return is ready just when something was checked and all of it passed.
  claim if succeeds {
    (result.verdict is :ready)
      == (result.findings.size > 0
        and every finding in result.findings { finding.outcome is :passed })
  }

  claim if succeeds {
    (result.verdict is :rejected) == any finding in result.findings { finding.outcome is :failed }
  }

  // A suggested value clears all the failures that it claims to, and breaks no passing check.
  claim if succeeds {
    every cluster in result.clusters, suspect in cluster.suspects {
      suspect.is_sound(result.findings)
    }
  }

  coverages = cover(filing, checks)
  findings = examine(filing, checks, list_places(coverages))
  clusters = explain(findings, suspects_per_failure)
  Report { verdict: verdict_on(findings), coverages, findings, clusters }
}

spec fn are_coverages_of(coverages: [Coverage], filing: Filing, checks: [Check]) -> Bool {
  coverages.size == checks.size and every at, check in checks {
    every place: Place { coverages[at].has(place) == check.applies(filing, place) }
  }
}

fn cover(filing: Filing, checks: [Check]) -> List<Coverage> {
  claim if succeeds { are_coverages_of(result, filing, checks) }

  var ids = Set<Text>()
  for check in checks {
    if ids.has(check.id) {
      fail Problem { message: "two checks have the id {check.id}" }
    }

    ids.add(check.id)
  }

  checks.map(check => check.coverage(filing) catch e { fail e.within("check {check.id}") })
}

fn examine(filing: Filing, checks: [Check], places: [Place]) -> List<Finding> {
  claim if succeeds { result.map(finding => finding.place) == places }

  places.map(place => Finding(place, checks[place.check].equation(filing, place)))
}

fn verdict_on(findings: [Finding]) -> Verdict {
  if findings.any(finding => finding.outcome is :failed) { return :rejected }
  if findings.is_empty() or findings.any(finding => finding.outcome is :lacking_data) {
    return :incomplete
  }

  :ready
}
