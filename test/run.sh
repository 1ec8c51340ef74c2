#!/bin/sh
# Tests the output and exit codes of the built program, $PROGRAM. It runs in an empty folder.
set -eu

# Runs a command, saves what it prints in the files out and err, and checks its exit code.
expect_exit() {
  expected_code=$1
  shift
  code=0
  "$@" > out 2> err || code=$?
  if [ "$code" != "$expected_code" ]; then
    echo "$*: expected exit code $expected_code, but got $code: $(cat err)"
    exit 1
  fi
}

expect_text() {
  grep -qF -- "$2" "$1" || { echo "expected '$2' in $1, but got: $(cat "$1")"; exit 1; }
}

cat > roll.csv << END
suite,tenant,area,rent,expires,renewal_odds,refit,min_term,max_term
1,Acme,500,1000,2029-06,50,20000,36,84
2,Bolt,500,1000,2029-06,50,20000,36,84
END
expect_exit 0 "$PROGRAM" roll.csv --start 2027-01
expect_text out '2 suites'
expect_text out 'WHAT THE SUGGESTED TERMS WOULD CHANGE'

# One core gives the same report as all of them, and another seed gives a different one.
mv out first
if taskset -c 0 true 2> /dev/null; then
  expect_exit 0 taskset -c 0 "$PROGRAM" roll.csv --start 2027-01
  cmp first out
fi
expect_exit 0 "$PROGRAM" roll.csv --start 2027-01 --seed 2
if cmp -s first out; then echo 'the seed was ignored'; exit 1; fi

# The future that the report names loses just what the reserve covers.
reserve=$(sed -n 's/^Keep \([0-9,]*\) .*/\1/p' first | tr -d ,)
future=$(sed -n 's/.*--ledger \([0-9]*\).*/\1/p' first)
expect_exit 0 "$PROGRAM" roll.csv --start 2027-01 --ledger "$future"
awk -F, -v reserve="$reserve" '
  NR > 1 { if ($10 > high) high = $10; if (high - $10 > fall) fall = high - $10 }
  END { if (fall > reserve + 0.001 || fall <= reserve - 1) { print fall, "is not", reserve; exit 1 } }
' out

expect_exit 1 "$PROGRAM" roll.csv --start 2030-01
expect_text err 'line 2: expires'

expect_exit 2 "$PROGRAM" missing
expect_text err 'no such file or folder'

expect_exit 0 "$PROGRAM" --help
expect_text out usage

# Whatever the output is, and however it's lost, the exit code is 3.
to_full_disk() { "$PROGRAM" "$@" > /dev/full; }
to_closed_output() { "$PROGRAM" "$@" >&-; }
losses=to_closed_output
if [ -c /dev/full ]; then losses="$losses to_full_disk"; fi
report='roll.csv --start 2027-01 --futures 9'
for lose in $losses; do
  for arguments in "$report" "$report --check" "$report --ledger 0" --help -h "$report --help"; do
    expect_exit 3 $lose $arguments
    expect_text err 'the output is incomplete'
  done
done
