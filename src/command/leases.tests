// Whole outputs for particular kinds of lease.
import server/scenarios
import ../main { expect_golden, with_tool }

test "a tenant's suites that expire together share their luck" with scenarios {
  (name, options) = each(
    ("ten-suites", "--costs 150000"),
    ("shared-luck", "--years 1 --market flat --ledger 3"),
    ("one-suite-extended", "--years 10 --futures 500 --costs 30000 --budget 30000 --check"),
  )
  with_tool(() => expect_golden(name, options))
}
