#!/bin/sh
# Has the built program check drawn rolls that are large in every way at once: up to 150 suites and 50
# years, in several blocks of futures, with mostly the terms that real leases have.
set -eu

# Prints the options for draw number $1, and then its roll. Each awk has its own rand(), so this
# doesn't use it.
draw() {
  awk -v seed="$1" '
    function below(n) { state = state * 48271 % 2147483647; return state % n }
    function date(month) { return sprintf("%d-%02d", 2027 + int(month / 12), 1 + month % 12) }
    function money(most) { return below(8) ? sprintf("%d.%02d", below(most), below(100)) : 0 }
    function odds() { return below(5) ? below(101) : 100 * below(2) }
    function term(kind) {
      kind = below(10)
      return kind < 2 ? 1 + below(12) : kind < 9 ? 13 + below(108) : 1 + below(longest)
    }
    BEGIN {
      state = seed * 7654321 % 2147483647
      suites = 1 + below(below(2) ? 150 : 12)
      longest = below(2) ? 120 : 1200
      most_free = below(3) ? 13 : 1200
      split("flat calm normal rough", markets)
      print "--years", 1 + below(50), "--futures", 257 + below(400), "--seed", seed,
        "--market", markets[1 + below(4)], "--costs", money(40000 * suites),
        seed % 3 ? "" : "--budget " 120000 * suites
      print "suite,area,market_rent,renewal_odds,refit,renewal_refit,empty_months,empty_cost," \
        "free_months,term,tenant,rent,expires,free_until,breaks,break_odds,min_term,max_term," \
        "max_extension,extension_cost,planned_extension"
      for (i = 1; i <= suites; i++) {
        usual = term()
        printf "%d,%d,%s,%d,%s,%s,%d,%s,%d,%d,", i, 1 + below(50000), money(90000), odds(),
          money(900000), money(90000), 1 + below(24), money(9000),
          below(usual < most_free ? usual : most_free), usual
        if (!below(5)) { print ",,,,,,,,,,"; continue }

        last = below(144)
        breaks = ""
        for (at = below(60); at < last; at += 1 + below(60)) breaks = breaks " " date(at)
        a = term()
        b = term()
        printf "T%d,%s,%s,%s,%s,%d,%d,%d,", i % 2 * i, money(90000), date(last),
          below(3) ? "" : date(below(last + 1)), breaks, odds(), a < b ? a : b, a < b ? b : a

        # Only every third roll has extensions, and a budget that covers the planned ones.
        if (seed % 3) { print ",,"; continue }
        most = below(25)
        printf "%d,%s,%d\n", most, money(5000), below(2) ? 0 : below(most + 1)
      }
    }'
}

checked() {
  tail -n +2 drawn | "$PROGRAM" - --start 2027-01 --check "$@" > out \
    && grep -q '^Checked' out \
    || { echo "draw $seed wasn't checked with $*:"; cat drawn; exit 1; }
}

for seed in $(seq 60); do
  draw "$seed" > drawn
  options=$(head -n 1 drawn)
  checked $options
  if [ $((seed % 4)) = 0 ]; then checked $options --whole-years; fi
done
