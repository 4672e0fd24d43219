// crosscheck RULES FIGURES [--json] [--brief] [--suspects N]
import cli
import crosscheck { Problem, Quota, Summary, Verdict, judge, summarize, usual_quota }
import io
import json
import system

// Judges whether a return's tables agree within rounding. Exits with 0 if it's ready to file, 1 if
// it's rejected, 3 if it's incomplete, 2 for bad input and 4 if the report couldn't be written.
data Options {
  rules: cli.File,    // the periods, tables and checks, in JSON
  figures: cli.File,  // the reported figures, in CSV
  as_json: Bool,      // write the report as JSON
  brief: Bool,        // count the checks that passed, but don't list them
  // how many equally good cells or corrections to list for one failure
  suspects: Quota = usual_quota,
}

Options is cli.Cli { rules as "RULES", figures as "FIGURES", as_json as "--json" }

table exit_code(verdict: Verdict) -> u8 {
  :ready      => 0
  :rejected   => 1
  :incomplete => 3
}

fn read_text(file: cli.File) -> Text {
  io.read_text(file.path()) catch e { fail Problem { message: "{e.unquoted()}" } }
}

fn judge_files(options: Options) -> Summary {
  rules_text = read_text(options.rules)
  figures_text = read_text(options.figures)
  (empty_filing, checks) = crosscheck.read_rules(rules_text) catch e {
    fail e.within(options.rules.text())
  }

  var filing = take empty_filing
  crosscheck.read_figures(figures_text, edit filing) catch e {
    fail e.within(options.figures.text())
  }

  report = judge(filing, checks, options.suspects) catch e { fail e.within(options.rules.text()) }
  summarize(filing, checks, report)
}

fn main() -> u8 {
  options = cli.read<Options>("crosscheck") catch e { return cli.report(e) }
  var summary = judge_files(options) catch e {
    return io.report(2, "crosscheck: {system.unquoted_line(e.message)}")
  }

  if options.brief { summary.results.retain(each => each.outcome is not :passed) }

  output = if options.as_json { "{json.encode(summary)}\n" } else { crosscheck.write_text(summary) }
  io.with_stdout(add => add(output)) catch e {
    return io.report(4, "crosscheck: the report is incomplete: {e}")
  }

  exit_code(summary.verdict)
}
