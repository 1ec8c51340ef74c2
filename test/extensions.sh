#!/bin/sh
# Runs the built program's search for extensions on large buildings.
set -eu

# Prints a roll of $1 suites that expire within four years. Each tenant would add $2 months at $3
# each, and is planned to add $4.
crowded_roll() {
  echo suite,tenant,area,rent,expires,renewal_odds,refit,max_extension,extension_cost,planned_extension
  awk -v count="$1" -v extension="$2,$3,$4" 'BEGIN {
    for (i = 1; i <= count; i++) {
      printf "%d,T%d,100,%d,%d-%02d,%d,9000,%s\n",
        i, i, 1000 + i * 7919 % 60000, 2027 + i % 4, 1 + i * 5 % 11, 30 + i * 31 % 61, extension
    }
  }'
}

# 300 suites take a second or so. The limit leaves room for a slow and busy machine.
for budget in 100000 1000000000; do
  for most in 36 1200; do
    crowded_roll 300 "$most" 100 0 > roll.csv
    timeout 30 "$PROGRAM" roll.csv --start 2027-01 --futures 16 --budget "$budget" > out
    cost=$(sed -n 's/^They cost \([0-9,]*\) .*/\1/p' out | tr -d ,)
    [ "$cost" -gt 0 ]
    [ "$cost" -le "$budget" ]
  done
done

# The most suites, with planned extensions that cost all that they may.
crowded_roll 10000 24 10000 10 \
  | "$PROGRAM" - --start 2027-01 --futures 4 --check --budget 1000000000 > out
grep -q '^WHAT THE SUGGESTED EXTENSIONS AND TERMS' out
grep -q '^Checked' out
