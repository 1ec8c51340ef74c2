// Whole outputs for particular kinds of lease.
import server/scenarios
import ../main { expect_golden, expect_output, with_tool }

test "a tenant's suites that expire together share their luck" with scenarios {
  (name, options) = each(
    ("ten-suites", "--costs 150000"),
    ("shared-luck", "--years 1 --market flat --ledger 3"),
    ("one-suite-extended", "--years 10 --futures 500 --costs 30000 --budget 30000 --check"),
  )
  with_tool(() => expect_golden(name, options))
}

test "free months before the start get no notice, and spaces around a tenant's name don't count"
    with scenarios {
  with_tool(() => expect_golden("past-free-months", "--years 3 --futures 500 --costs 12000"))
}

test "leases of a few months run beside a long one, from the middle of a year" with scenarios {
  options = "--years 4 --futures 513 --costs 9000.50 --market calm --seed 7 --check"
  with_tool(() => expect_output("short-leases", options, "short-leases", start: "2027-07"))
}
