#!/bin/sh
# Runs the built program, $PROGRAM, on a return whose search for corrections is too long to finish.
# It runs in an empty folder.
set -eu

# T's 10,000 parts don't add up, and any two of them might be swapped. Its first is also copied to U,
# and is 7,000 too high in both.
awk 'BEGIN {
  printf "{\"periods\": [\"Q1\"], \"tables\": [{\"name\": \"T\", \"rows\": ["
  for (r = 1; r <= 10000; r++) printf "\"r%d\", ", r
  print "\"t\"], \"columns\": [\"x\"], \"precision\": \"exact\"},"
  print "{\"name\": \"U\", \"rows\": [\"a\"], \"columns\": [\"x\"], \"precision\": \"exact\"}], \"checks\": ["
  print "{\"id\": \"adds\", \"formula\": \"T[t,x] = sum(T[r1..r10000,x])\"},"
  print "{\"id\": \"tie\", \"formula\": \"U[a,x] = T[r1,x]\"},"
  print "{\"id\": \"cap\", \"formula\": \"T[r1,x] <= 1\"}]}"
}' > rules.json

awk 'BEGIN {
  print "period,table,row,column,value\nQ1,T,t,x,50005000\nQ1,T,r1,x,7001\nQ1,U,a,x,7001"
  for (r = 2; r <= 10000; r++) print "Q1,T,r" r ",x," r
}' > figures.csv

cat > expected <<'END'
Correction: move each by 7000, which would clear adds in Q1; cap in Q1
  T[r1, x] in Q1 is 7001, and would be 1
  U[a, x] in Q1 is 7001, and would be 1

the search for corrections was cut short

Verdict: rejected (1 passed, 2 failed, 0 lacking data)
END

"$PROGRAM" rules.json figures.csv | tail -n 7 | diff expected -
