#!/bin/sh
# Adds the library to another project, and runs the README's sample there. It runs in an empty
# folder.
set -eu

library=$(cd "$(dirname "$0")/.." && pwd)
stet new caller tool empty > /dev/null
cd caller
stet add "$library" bank/crosscheck

{
  echo 'import bank/crosscheck { Address, Check, Filing, Formula, Fraction, Table, judge, summarize }'
  echo 'fn main() {'
  sed -n '/^    table = Table/,/^$/s/^  //p' "$library/README.md"
  echo '  suspect = summarize(filing, checks, report).clusters[0].suspects[0]'
  echo '  Console.print("{report.verdict.name}: {suspect.cell.text()} could be {suspect.suggested}")'
  echo '}'
} > src/main.stet

[ "$(stet run src/main.stet)" = 'rejected: T[part, x] in Q1 could be 40' ]
