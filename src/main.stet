// crosscheck RULES FIGURES [--json] [--brief] [--suspects N] [--draft FILE]
import cli
import crosscheck { Problem, Quota, Summary, Verdict, judge, summarize, usual_quota }
import io
import json
import system

// Judges whether a return's tables agree within rounding. Exits with 0 if it's ready to file, 1 if
// it's rejected, 3 if it's incomplete, 2 for bad input and 4 if the report or the draft couldn't be
// written. A draft's file that already exists is bad input.
data Options {
  rules: cli.File,    // the periods, tables and checks, in JSON
  figures: cli.File,  // the reported figures, in CSV
  as_json: Bool,      // write the report as JSON
  brief: Bool,        // count the checks that passed, but don't list them
  // how many equally good cells or corrections to list for one failure
  suspects: Quota = usual_quota,
  draft: cli.File?,  // also write the figures to this new file, with the clear-cut values put in
}

Options is cli.Cli {
  rules as "RULES", figures as "FIGURES", as_json as "--json", draft as "--draft FILE"
}

table exit_code(verdict: Verdict) -> u8 {
  :ready      => 0
  :rejected   => 1
  :incomplete => 3
}

fn read_text(file: cli.File) -> Text {
  io.read_text(file.path()) catch e { fail Problem { message: "{e.unquoted()}" } }
}

// Returns the draft's text too, if one was asked for.
fn judge_files(options: Options) -> (Summary, Text?) {
  if options.draft is some(file) { refuse_existing(file) }

  rules_text = read_text(options.rules)
  figures_text = read_text(options.figures)
  (empty_filing, checks) = crosscheck.read_rules(rules_text) catch e {
    fail e.within(options.rules.text())
  }

  var filing = take empty_filing
  crosscheck.read_figures(figures_text, edit filing) catch e {
    fail e.within(options.figures.text())
  }

  report = judge(filing, checks, options.suspects) catch e { fail e.within(options.rules.text()) }
  var summary = summarize(filing, checks, report)
  if options.draft is none { return (summary, none) }

  draft = crosscheck.write_draft(figures_text, filing, report)
  summary.draft = draft.changes
  (summary, draft.text)
}

// Saving refuses such a name too, but only after the judging, and it may first fail for another
// reason, such as a full disk. If the name can't be looked up, saving will say why.
fn refuse_existing(file: cli.File) {
  if (io.exists(file.path()) catch _ { false }) {
    fail Problem { message: "{io.error(file.path(), :exists).unquoted()}" }
  }
}

fn main() -> u8 {
  // No existing file is ever changed.
  claim never uses files except [files.read, io.save_new]

  options = cli.read<Options>("crosscheck") catch e { return cli.report(e) }
  var (summary, draft) = judge_files(options) catch e {
    return io.report(2, "crosscheck: {system.unquoted_line(e.message)}")
  }

  if options.draft is some(file) and draft is some(text) {
    io.save_new(file.path(), text) catch e {
      code: u8 = if e.reason is :exists { 2 } else { 4 }
      return io.report(code, "crosscheck: {system.unquoted_line(e.unquoted())}")
    }
  }

  if options.brief { summary.results.retain(each => each.outcome is not :passed) }

  output = if options.as_json { "{json.encode(summary)}\n" } else { crosscheck.write_text(summary) }
  io.with_stdout(add => add(output)) catch e {
    return io.report(4, "crosscheck: the report is incomplete: {e}")
  }

  exit_code(summary.verdict)
}
