#!/bin/sh
# Adds the library to another project, and runs the README's sample there. It runs in an empty
# folder.
set -eu

library=$(cd "$(dirname "$0")/.." && pwd)
stet new caller tool empty > /dev/null
cd caller
stet add "$library" bank/crosscheck

{
  echo 'import bank/crosscheck { Address, Check, Filing, Formula, Fraction, Table, judge, summarize }'
  echo 'fn main() {'
  sed -n '/^    table = Table/,/^$/s/^  //p' "$library/README.md"
  echo '  suspect = summarize(filing, checks, report).clusters[0].suspects[0]'
  echo '  Console.print("{report.verdict.name}: {suspect.cell.text()} could be {suspect.suggested}")'
  echo '}'
} > src/main.stet

[ "$(stet run src/main.stet)" = 'rejected: T[part, x] in Q1 could be 40' ]

# A caller can get a draft's text, and have the report name what was put in.
cat > src/main.stet <<'END'
import bank/crosscheck { Draft, judge, read_figures, read_rules, summarize, write_draft, write_text }

const rules = `{"periods": ["Q1"], "checks": [{"id": "fee", "formula": "T[a, x] = 17"}],`
  + `"tables": [{"name": "T", "rows": ["a"], "columns": ["x"], "precision": "1"}]}`
const figures = "period,table,row,column,value\nQ1,T,a,x,-17\n"

fn main() {
  var (filing, checks) = read_rules(rules)
  read_figures(figures, edit filing)
  report = judge(filing, checks)
  draft: Draft = write_draft(figures, filing, report)
  var summary = summarize(filing, checks, report)
  summary.draft = draft.changes
  Console.print("{draft.text}{write_text(summary)}")
}
END

stet run src/main.stet > printed
grep -qx 'Q1,T,a,x,17' printed
grep -qx 'Draft: put in T\[a, x\] in Q1' printed
