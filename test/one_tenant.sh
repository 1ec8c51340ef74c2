#!/bin/sh
# Runs the built program on the most suites that there can be, all let to one tenant. They share
# their luck, so in some futures every one of them changes in the same month.
set -eu

# Prints a roll of $1 like suites, each of $2 units of area, with leases of $3 months.
roll() {
  echo suite,tenant,area,rent,expires,breaks,break_odds,renewal_odds,refit,free_months,term
  awk -v count="$1" -v area="$2" -v term="$3" 'BEGIN {
    for (i = 1; i <= count; i++) {
      print i ",Acme," area "," 3 * area ",2029-01,2028-01,20,50," 40 * area ",1," term
    }
  }'
}

# In a flat market, no rent is rounded. Leases of 2 months are run as short lets.
for term in 2 60; do
  options='--start 2027-01 --years 10 --futures 16 --market flat --costs 1500000 --check'
  roll 10000 100 "$term" | "$PROGRAM" - $options > split
  roll 1 1000000 "$term" | "$PROGRAM" - $options > whole
  grep -q '^Checked' split
  sed '1s/^10,000 suites/1 suite/' split | cmp - whole
done
