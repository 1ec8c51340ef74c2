#!/bin/sh
# Runs the built program at each of its limits. Only an optimized build uses vector instructions, so
# set PROGRAM to one of those to have --check compare them with the plain run.
set -eu

header=suite,tenant,area,rent,expires,breaks,break_odds,renewal_odds,refit,renewal_refit
header=$header,empty_months,empty_cost,free_months,term,min_term,max_term

# Prints a roll of $1 ordinary suites, whose tenants would accept any term.
varied_roll() {
  echo "$header"
  awk -v count="$1" 'BEGIN {
    for (i = 1; i <= count; i++) {
      area = 500 + i * 7919 % 20000
      printf "%d,T%d,%d,%d.%02d,%d-%02d,%s,%d,%d,%d,%d,%d,%d,%d,%d,1,1200\n",
        i, i, area, 3 * area, i % 100, 2029 + i % 9, 1 + i * 5 % 12, i % 3 ? "" : "2027-06 2028-06",
        i * 13 % 101, i * 31 % 101, 45 * area, 7 * area, 1 + i % 14, area / 2, i % 7, 12 + i % 97
    }
  }'
}

# Prints the most suites that there can be, with the largest amounts, and leases of $2 months.
extreme_roll() {
  echo "$header"
  awk -v odds="$1" -v term="$2" 'BEGIN {
    most = "1000000000"
    for (i = 1; i <= 10000; i++) {
      print i ",T" i ",200000," most ",2027-01,,," odds "," most "," most ",1," most ",0," term ",1,2"
    }
  }'
}

checked() {
  "$PROGRAM" - --start 2027-01 --check "$@" > out
  grep -q '^Checked' out
}

varied_roll 200 | checked --futures 2001 --market rough --costs 5000000
varied_roll 10000 | checked --futures 16 --years 50
extreme_roll 50 1 | checked --futures 16 --years 50 --market rough

# Each of the most tenants is left with whole years, whether their term is changed or not.
varied_roll 10000 | checked --futures 4 --years 50 --whole-years
awk '$4 == "1-1200" && ($6 == "same" ? $5 : $6) % 12 == 0 { n++ } END { exit n != 10000 }' out

# These aren't short lets, so each change is entered in the books.
extreme_roll 50 24 | checked --futures 4 --years 50 --market rough
extreme_roll 0 24 | checked --futures 4 --years 50 --market rough

# Each suite pays a billion in one month, and costs two billion in the next.
extreme_roll 0 1 | checked --futures 16 --years 50 --market flat --costs 1000000000
grep -q '^2076-01  *-60,012,000,000,000 ' out

varied_roll 3 | "$PROGRAM" - --start 2027-01 --futures 1000000 --years 50 > out
grep -q '^1,000,000 futures of 50 years' out

# The largest area stands empty in nearly all of the most futures.
printf 'suite,area,market_rent,renewal_odds,refit,empty_months\n1,2000000000,1,0,0,1200\n' \
  | "$PROGRAM" - --start 2027-01 --futures 1000000 --years 1 > out
grep -q '^2027-01 .* >99% ' out

# Cores finish their batches in any order, and still give the same report as a single core.
varied_roll 20 > roll.csv
STET_CORES=1 "$PROGRAM" roll.csv --start 2027-01 --futures 50001 > first
for cores in 3 8; do
  STET_CORES=$cores "$PROGRAM" roll.csv --start 2027-01 --futures 50001 | cmp - first
done

# This many futures go in batches of several blocks, through sieves that have been narrowed.
varied_roll 8 | checked --futures 50001 --costs 200000

if varied_roll 10001 | "$PROGRAM" - --start 2027-01 2> err; then exit 1; fi
grep -q 'over the limit of 10,000 suites' err
