#!/bin/sh
# Tests the exit codes of the built program, $PROGRAM. It runs in an empty folder.
set -eu

# Runs a command and checks its exit code.
expect_exit() {
  expected_code=$1
  shift
  code=0
  "$@" 2> err || code=$?
  if [ "$code" != "$expected_code" ]; then
    echo "$*: expected exit code $expected_code, but got $code: $(cat err)" >&2
    exit 1
  fi
}

write_figure() { printf 'period,table,row,column,value\nQ1,T,a,x,%s\n' "$1" > figures.csv; }

cat > rules.json <<'END'
{"periods": ["Q1"],
 "tables": [{"name": "T", "rows": ["a"], "columns": ["x"], "precision": "1"}],
 "checks": [{"id": "v1", "formula": "T[a,x] >= 0"}]}
END

write_figure 1
expect_exit 0 "$PROGRAM" rules.json figures.csv
if [ -w /dev/full ]; then expect_exit 4 "$PROGRAM" rules.json figures.csv > /dev/full; fi
write_figure -1
expect_exit 1 "$PROGRAM" rules.json figures.csv
write_figure ''
expect_exit 3 "$PROGRAM" rules.json figures.csv
expect_exit 2 "$PROGRAM" rules.json missing.csv

# The README's example prints what's shown there, and mending its mistake leaves only the blank.
example=$(dirname "$0")/../example
expect_exit 1 "$PROGRAM" "$example/rules.json" "$example/figures.csv" --brief > report
sed -n '/^It prints:$/,/^    Verdict: /p' "$example/../README.md" | sed '1,2d; s/^    //' | diff - report
grep -q 'is 7686100 (two digits may be swapped), and 7668100 would clear them all' report
sed 's/7686100/7668100/' "$example/figures.csv" > figures.csv
expect_exit 3 "$PROGRAM" "$example/rules.json" figures.csv > report

# A draft makes that same change, and takes no name that's in use, even by a link to nothing.
draft_to() { "$PROGRAM" "$example/rules.json" "$example/figures.csv" --draft "$1" > report; }
expect_exit 1 draft_to draft.csv
cmp draft.csv figures.csv
mkdir folder
ln -s nowhere link
for name in draft.csv folder link /dev/null; do
  expect_exit 2 draft_to "$name"
  grep -q "$name" err
  [ ! -s report ]
done
[ ! -e nowhere ]
expect_exit 4 draft_to missing/draft.csv
