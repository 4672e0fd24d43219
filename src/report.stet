// The heart of the library: `judge` takes a filing and its checks, and returns a Report.
import ./check { Check }
import ./cluster { Cluster, explain }
import ./correction { Correction }
import ./coverage { Coverage, Place, list_places }
import ./filing { Filing, TableInPeriod }
import ./finding { Finding }
import ./problem { Problem }
import ./quota { Quota, usual_quota }
import ./readers { Readers }
import ./shortlist { find_corrections }

pub type Verdict = ready | rejected | incomplete

pub data Report {
  verdict: Verdict,
  coverages: List<Coverage>,          // where each check applies
  findings: List<Finding>,            // by check, then period, row and column
  empty_tables: List<TableInPeriod>,  // by period, then table
  clusters: List<Cluster>,            // the failures, and what could explain them
  corrections: List<Correction>,      // the mistakes that could touch several cells
  unlisted_corrections: Int,          // how many more would do as well as one of those
  search_cut_short: Bool,             // whether some corrections may have been missed
}

// Fails with a Problem if two checks have one id, or a check names something that the filing lacks.
pub fn judge(filing: Filing, checks: [Check], suspects_per_failure: Quota = usual_quota) -> Report {
  // Every applicable check is reported exactly once, and nothing else is.
  claim if succeeds {
    every place: Place {
      result.findings.map(finding => finding.place).count_of(place)
        == if place.check < checks.size and checks[place.check].applies(filing, place) {
          1
        } else {
          0
        }
    }
  }

  claim if succeeds { are_coverages_of(result.coverages, filing, checks) }

  // Each finding is of its check as it was written, on the filing's figures, and keeps the rules on
  // rounding and blanks.
  claim if succeeds {
    every finding in result.findings { is_fair(finding, filing, checks) }
  }

  // It lists the empty tables, and no others.
  claim if succeeds {
    every at: TableInPeriod {
      result.empty_tables.has(at) == filing.is_empty_in(at.period, at.table)
    }
  }

  // A return is ready just when something was checked, all of it passed, and no table is empty.
  claim if succeeds {
    (result.verdict is :ready)
      == (result.findings.size > 0
        and every finding in result.findings { finding.outcome is :passed }
        and every period: Size, table: Size { not filing.is_empty_in(period, table) })
  }

  claim if succeeds {
    (result.verdict is :rejected) == any finding in result.findings { finding.outcome is :failed }
  }

  // A suggested value clears all the failures that it claims to, and breaks no passing check.
  claim if succeeds {
    every cluster in result.clusters, suspect in cluster.suspects {
      suspect.is_sound(result.findings)
    }
  }

  // A correction, made whole as the report writes it, clears just the failures that it lists, and
  // changes no check's outcome except to a pass.
  claim if succeeds {
    every correction in result.corrections { correction.is_sound(result.findings) }
  }

  coverages = cover(filing, checks)
  findings = examine(filing, checks, list_places(coverages))
  readers = Readers(findings)
  clusters = explain(readers, suspects_per_failure)
  shortlist = find_corrections(filing, readers, clusters, suspects_per_failure)
  empty_tables = filing.empty_tables()
  Report {
    verdict: verdict_on(findings, empty_tables),
    coverages,
    findings,
    empty_tables,
    clusters,
    corrections: shortlist.corrections,
    unlisted_corrections: shortlist.unlisted,
    search_cut_short: shortlist.is_cut_short,
  }
}

spec fn is_fair(finding: Finding, filing: Filing, checks: [Check]) -> Bool {
  check = checks.get(finding.place.check) else return false
  equation = finding.equation
  lacks_a_figure = check.blanks is :lacking and check.reads_a_blank(filing, finding.place)
  check.is_filled_as(equation, filing, finding.place) and match finding.outcome {
    :failed => not lacks_a_figure and not equation.is_explicable()
    :passed => not lacks_a_figure and (equation.is_explicable() or not equation.is_judged_exactly())
    :lacking_data => lacks_a_figure or equation.left.divides() or equation.right.divides()
  }
}

spec fn are_coverages_of(coverages: [Coverage], filing: Filing, checks: [Check]) -> Bool {
  coverages.size == checks.size and every at, check in checks {
    every place: Place { coverages[at].has(place) == check.applies(filing, place) }
  }
}

fn cover(filing: Filing, checks: [Check]) -> List<Coverage> {
  claim if succeeds { are_coverages_of(result, filing, checks) }

  var ids = Set<Text>()
  for check in checks {
    if ids.has(check.id) {
      fail Problem { message: "two checks have the id {check.id}" }
    }

    ids.add(check.id)
  }

  checks.map(check => check.coverage(filing) catch e { fail e.within("check {check.id}") })
}

fn examine(filing: Filing, checks: [Check], places: [Place]) -> List<Finding> {
  claim if succeeds { result.map(finding => finding.place) == places }
  claim if succeeds {
    every finding in result { is_fair(finding, filing, checks) }
  }

  places.map(place => examine_place(filing, checks, place))
}

fn examine_place(filing: Filing, checks: [Check], place: Place) -> Finding {
  claim if succeeds { result.place == place and is_fair(result, filing, checks) }

  check = checks[place.check]
  equation = check.equation(filing, place)
  proof check.keeps_to_the_filing(equation, filing, place)
  Finding(place, equation)
}

fn verdict_on(findings: [Finding], empty_tables: [TableInPeriod]) -> Verdict {
  if findings.any(finding => finding.outcome is :failed) { return :rejected }
  if findings.is_empty() or findings.any(finding => finding.outcome is :lacking_data) {
    return :incomplete
  }

  if empty_tables.is_empty() { :ready } else { :incomplete }
}
