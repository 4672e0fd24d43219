#!/bin/sh
# Measures the built program, $PROGRAM, on tables that have one wrong column, and fails if one takes
# more than 420 MB or half a minute. Run it by hand on a quiet machine. It needs GNU time.
set -eu

. "$(dirname "$0")/../test/loan_book"
folder=$(mktemp -d)
trap 'rm -r "$folder"' EXIT
program=$(realpath "$PROGRAM")
cd "$folder"

for rows in 500 1000 2000 5000 20000; do
  for mistake in negative too_large sorted; do
    write_loan_book "$rows" "$mistake"
    env time -f '%M %e' -o cost "$program" rules.json figures.csv --brief > report || true
    tail -n 1 report | grep -q '^Verdict: rejected'
    tail -n 1 cost | awk -v name="$rows rows, $mistake" '{
      printf "%s: %d MB, %d s\n", name, $1 / 1024, $2
      exit ($1 > 420 * 1024 || $2 > 30)
    }'
  done
done
