#!/bin/sh
# Runs the built program, $PROGRAM, on a table of 20,000 rows that has one wrong column. It runs in
# an empty folder.
set -eu

. "$(dirname "$0")/loan_book"

# This is in seconds of processor time, and leaves room for a slow machine.
ulimit -t 90

write_loan_book 20000 negative
"$PROGRAM" rules.json figures.csv --brief > report || true

# Each row fails. The totals' rounding hides a change to any one figure, so each is a suspect.
[ "$(tail -n 1 report)" = 'Verdict: rejected (3 passed, 20001 failed, 0 lacking data)' ]
grep -qxF '  T[r1, impaired] in Q1 is -41 (its sign may be wrong), and 41 would clear it' report
[ "$(grep -c '^  T.* would clear it$' report)" = 60000 ]
