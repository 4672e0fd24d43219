// Judges whether a bank's report tables agree within rounding. This is all that a caller sees of
// the library, and README.md shows how to use it.
pub module

import ./src/change
import ./src/check
import ./src/cluster
import ./src/correction
import ./src/coverage
import ./src/draft
import ./src/equation
import ./src/expression
import ./src/figure
import ./src/filing as filings
import ./src/finding
import ./src/formula
import ./src/fraction
import ./src/input
import ./src/problem
import ./src/prose
import ./src/quota
import ./src/report as reports
import ./src/slip
import ./src/suggestion
import ./src/summary as summaries

// The tables, their figures and the checks.
pub type Filing = filings.Filing
pub type Table = filings.Table
pub type Address = filings.Address
pub type Cell = figure.Cell
pub type Figure = figure.Figure
pub type Precision = figure.Precision
pub type Step = figure.Step
pub type Fraction = fraction.Fraction
pub type Check = check.Check
pub type Formula = formula.Formula
pub type Blanks = expression.Blanks
pub type Quota = quota.Quota
pub type Problem = problem.Problem

// What `judge` returns.
pub type Report = reports.Report
pub type Verdict = reports.Verdict
pub type Coverage = coverage.Coverage
pub type Place = coverage.Place
pub type Finding = finding.Finding
pub type Outcome = equation.Outcome
pub type TableInPeriod = filings.TableInPeriod
pub type Cluster = cluster.Cluster
pub type Suggestion = suggestion.Suggestion
pub type Correction = correction.Correction
pub type Action = correction.Action
pub type Change = change.Change

// What `summarize` returns.
pub type Summary = summaries.Summary
pub type Counts = summaries.Counts
pub type Label = summaries.Label
pub type CheckResult = summaries.CheckResult
pub type Mismatch = summaries.Mismatch
pub type Bounds = summaries.Bounds
pub type Lack = summaries.Lack
pub type EmptyTable = summaries.EmptyTable
pub type Explanation = summaries.Explanation
pub type Suspect = summaries.Suspect
pub type Slip = slip.Slip
pub type NamedCorrection = summaries.NamedCorrection
pub type NamedChange = summaries.NamedChange

// What `write_draft` returns.
pub type Draft = draft.Draft

pub const usual_quota: Quota = quota.usual_quota

// Reads the rules' JSON, and returns a filing with no figures yet, and its checks.
pub fn read_rules(text: Str) -> (Filing, List<Check>) fails Problem { input.read_rules(text) }

// Adds the figures in a CSV text. If it fails, the earlier lines have been added.
pub fn read_figures(text: Str, edit filing: Filing) fails Problem {
  input.read_figures(text, edit filing)
}

// Fails if two checks have one id, or a check names something that the filing lacks.
pub fn judge(filing: Filing, checks: [Check], suspects_per_failure: Quota = usual_quota) -> Report
    fails Problem {
  reports.judge(filing, checks, suspects_per_failure)
}

// Puts names on a report. The filing and the checks have to be the ones that were judged.
pub fn summarize(filing: Filing, checks: [Check], report: Report) -> Summary {
  summaries.summarize(filing, checks, report)
}

// Returns the figures' CSV with the clear-cut values put in, and a list of those for a summary's
// `draft`. The figures have to be the text that was read into the filing that was judged.
pub fn write_draft(figures: Str, filing: Filing, report: Report) -> Draft fails Problem {
  draft.write(figures, filing, report)
}

// Writes a summary for people. For JSON, pass it to `json.encode`.
pub fn write_text(summary: Summary) -> Text { prose.write(summary) }
