#!/bin/sh
# Runs the built program, $PROGRAM, on a total of 20,001 parts whose check reads every cell twice.
# It runs in an empty folder.
set -eu

awk 'BEGIN {
  printf "{\"periods\": [\"Q1\"], \"tables\": [{\"name\": \"T\", \"rows\": ["
  for (r = 1; r <= 20001; r++) printf "\"r%d\", ", r
  print "\"t\"], \"columns\": [\"x\"], \"precision\": \"1\"}], \"checks\": [{\"id\": \"adds\","
  print "\"formula\": \"T[t,x] = 2 * sum(T[*,x]) - sum(T[r1..r20001,x]) - 2 * T[t,x]\"}]}"
}' > rules.json

# Each part is 10, and the total is $1.
expect_verdict() {
  awk -v total="$1" 'BEGIN {
    print "period,table,row,column,value\nQ1,T,t,x," total
    for (r = 1; r <= 20001; r++) print "Q1,T,r" r ",x,10"
  }' > figures.csv
  verdict=$("$PROGRAM" rules.json figures.csv | tail -n 1)
  if [ "$verdict" != "$2" ]; then
    echo "with a total of $1, expected $2, but got $verdict" >&2
    exit 1
  fi
}

# The 20,002 figures can be off by 10,001 in all.
expect_verdict 210011 'Verdict: ready (1 passed, 0 failed, 0 lacking data)'
expect_verdict 210012 'Verdict: rejected (0 passed, 1 failed, 0 lacking data)'
