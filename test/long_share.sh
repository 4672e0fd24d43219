#!/bin/sh
# Runs the built program, $PROGRAM, on the share that 2,500 parts have of 5,000. It runs in an empty
# folder.
set -eu

awk 'BEGIN {
  printf "{\"periods\": [\"Q1\"], \"tables\": [{\"name\": \"T\", \"rows\": ["
  for (r = 1; r <= 5000; r++) printf "\"r%d\", ", r
  print "\"s\"], \"columns\": [\"x\"], \"precision\": \"1\"}], \"checks\": [{\"id\": \"share\","
  print "\"formula\": \"T[s,x] = sum(T[r1..r2500,x]) / sum(T[r1..r5000,x])\"}]}"
}' > rules.json

# Each part is 10, and the share is exactly $1.
judge() {
  awk -v share="$1" 'BEGIN {
    print "period,table,row,column,value,precision\nQ1,T,s,x," share ",exact"
    for (r = 1; r <= 5000; r++) print "Q1,T,r" r ",x,10,"
  }' > figures.csv
  "$PROGRAM" rules.json figures.csv > report || true
}

expect_line() {
  if ! grep -qxF "$1" report; then
    echo "expected $1, but got $(cat report)" >&2
    exit 1
  fi
}

# The share is greatest if its own parts are all 10.5 and the others 9.5.
judge 0.525
expect_line 'Verdict: ready (1 passed, 0 failed, 0 lacking data)'

judge 0.526
expect_line 'failed          share in Q1: 0.526 should be = (0.475 to 0.525)'
expect_line '  T[r1, x] in Q1 is 10 (it may be in the wrong units), and 1000 would clear it'
expect_line '  4,996 more cells would do as well'
