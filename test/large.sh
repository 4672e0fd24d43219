#!/bin/sh
# Runs the built program, $PROGRAM, on a return of full size: 40 tables of 100 rows and 10 columns,
# over 4 periods, with 600 checks. It runs in an empty folder.
set -eu

# Every tenth row totals the nine above it, r100 totals those, and c10 totals its row.
awk 'function names(prefix, count,   i, list) {
  for (i = 1; i <= count; i++) list = list (i > 1 ? ", " : "") "\"" prefix i "\""
  return "[" list "]"
}
function check(id, formula) {
  gsub(/@/, "T" t, formula)
  printf "%s{\"id\": \"T%d.%s\", \"formula\": \"%s\"}\n", (checks++ ? "," : ""), t, id, formula
}
BEGIN {
  print "{\"periods\": " names("Q", 4) ", \"tables\": ["
  for (t = 1; t <= 40; t++)
    printf "%s{\"name\": \"T%d\", \"rows\": %s, \"columns\": %s, \"precision\": \"1000\"}\n",
      (t > 1 ? "," : ""), t, names("r", 100), names("c", 10)
  print "], \"checks\": ["
  for (t = 1; t <= 40; t++) {
    subtotals = ""
    for (r = 10; r <= 90; r += 10) {
      check("r" r, "@[r" r ",$column] = sum(@[r" (r - 9) "..r" (r - 1) ",$column])")
      subtotals = subtotals "@[r" r ",$column] + "
    }
    check("r100", "@[r100,$column] = " subtotals "sum(@[r91..r99,$column])")
    check("across", "@[$row,c10] = sum(@[$row,c1..c9])")
    check("sign", "@[$row,$column] >= 0")
    check("share", "@[$row,c1] / @[r100,c1] <= 1")
    check("drift", "abs(@[r100,$column] - @[r100,$column,-1]) <= 0.9 * @[r100,$column,-1]")
    check("whole", "sum(@[r1..r99,*]) <= 5 * T" (t % 40 + 1) "[r100,c10] + 4 * @[r100,c10]")
  }
  print "]}"
}' > rules.json

# The books add up exactly, and each figure is rounded by itself. `mistakes` is "none", "planted"
# (one wrong figure in each table and period), "swapped" (two figures of each table in the last
# period) or "everywhere" (in all of the last period).
write_figures() {
  awk -v mistakes="$1" 'function draw(limit) { seed = seed * 16807 % 2147483647; return seed % limit }
  BEGIN {
    seed = 1
    print "period,table,row,column,value"
    for (p = 1; p <= 4; p++) for (t = 1; t <= 40; t++) {
      split("", books)
      for (r = 1; r <= 99; r++) for (c = 1; c <= 9 && (r % 10); c++) {
        amount = draw(90000000)
        subtotal = r - r % 10 + 10
        books[r, c] += amount; books[r, 10] += amount
        books[100, c] += amount; books[100, 10] += amount
        if (subtotal < 100) { books[subtotal, c] += amount; books[subtotal, 10] += amount }
      }
      wrong_row = 1 + draw(99); wrong_column = 1 + draw(9)
      if (mistakes == "swapped" && p == 4) {
        amount = books[wrong_row, 1]; books[wrong_row, 1] = books[wrong_row, 2]; books[wrong_row, 2] = amount
        printf "T%d[r%d, c1] in Q4\nT%d[r%d, c2] in Q4\n", t, wrong_row, t, wrong_row > "planted"
      }
      for (r = 1; r <= 100; r++) for (c = 1; c <= 10; c++) {
        value = int((books[r, c] + 500) / 1000) * 1000
        if (mistakes == "planted" && r == wrong_row && c == wrong_column) {
          value += 777000
          printf "T%d[r%d, c%d] in Q%d\n", t, r, c, p > "planted"
        }
        if (mistakes == "everywhere" && p == 4) value += 1000 * draw(5000)
        printf "Q%d,T%d,r%d,c%d,%.0f\n", p, t, r, c, value
      }
    }
  }' > figures.csv
}

# Takes the exit code, the verdict's line and, to ask for a draft, its name.
expect_verdict() {
  code=0
  "$PROGRAM" rules.json figures.csv --brief ${3:+--draft "$3"} > report || code=$?
  if [ "$code" != "$1" ] || [ "$(tail -n 1 report)" != "$2" ]; then
    echo "expected $2 and exit code $1, but got $(tail -n 1 report) and $code" >&2
    exit 1
  fi
}

# Each table and period has 100 + 100 + 1000 + 100 + 1 results, and 10 for drift after the first.
write_figures none
expect_verdict 0 'Verdict: ready (209360 passed, 0 failed, 0 lacking data)'

# Each of the 160 planted cells fails its row and its column, and the 15 that are subtotals also fail
# the total. They, and no others, are the suspects.
write_figures planted
expect_verdict 1 'Verdict: rejected (209025 passed, 335 failed, 0 lacking data)' draft.csv
sed -n 's/^  \(T.* in Q[1-4]\) is .* would clear them all$/\1/p' report | sort > suspects
sort planted | diff - suspects
[ "$(grep -c 'would clear' report)" = 160 ]
[ "$(grep -c 'cut short' report)" = 0 ]

# The draft differs in just those cells, and is ready.
grep -q '^Draft: put in .*; and 155 more$' report
paste -d , figures.csv draft.csv |
  awk -F , '$1 $2 $3 $4 != $6 $7 $8 $9 || $5 != $10 { print $7 "[" $8 ", " $9 "] in " $6 }' |
  sort | diff - suspects
mv draft.csv figures.csv
expect_verdict 0 'Verdict: ready (209360 passed, 0 failed, 0 lacking data)'

# Each of the 40 swaps fails the sums of two columns, and the 5 that are in subtotals also fail those
# columns' totals. They, and no others, are the corrections.
write_figures swapped
expect_verdict 1 'Verdict: rejected (209270 passed, 90 failed, 0 lacking data)'
sed -n 's/^  \(T.* in Q4\) is .*, and would be .*$/\1/p' report | sort > corrected
sort planted | diff - corrected
[ "$(grep -c '^Correction: swap two figures' report)" = 40 ]
[ "$(grep -c 'cut short' report)" = 0 ]

# All 200 sums of each table fail in the last period.
write_figures everywhere
expect_verdict 1 'Verdict: rejected (201360 passed, 8000 failed, 0 lacking data)'
