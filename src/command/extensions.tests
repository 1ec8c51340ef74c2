// Planned extensions, and --budget.
import server/scenarios { run_command }
import ../main { expect_golden, expect_output, refusal, with_tool }
import ./amounts { thousands_advice }

const extension_header =
  "suite,tenant,area,rent,expires,renewal_odds,refit,max_extension,extension_cost,planned_extension"

test "a mistake in an extension is refused by line and column" with scenarios {
  too_long = """
    {extension_header}
    1,Alder,400,900,2027-06,50,45000,12,100,12
    2,Birch,400,900,2027-06,50,45000,12,100,13
    """
  ambiguous = "{extension_header}\n1,Alder,8000,24000,2027-06,50,360000,12,2.000,\n"
  with_tool(() => {
    expect run_command("- --start 2027-01 --years 1", input: too_long)
      == refusal(1, "line 3: planned_extension has to be from 0 to max_extension")
    expect run_command("- --start 2027-01 --years 1", input: ambiguous)
      == refusal(1, "line 2: extension_cost {thousands_advice}")
  })
}

test "an extension can't revive a lease that expired before the start" with scenarios {
  roll = """
    {extension_header}
    1,Alder,400,900.00,2027-06,50,45000.00,,,
    2,Birch,400,900.00,2026-12,50,45000.00,12,100.00,12
    """
  with_tool(() => {
    expect run_command("- --start 2027-01 --years 1", input: roll)
      == refusal(1, "line 3: expires is before the outlook starts, in 2027-01")
  })
}

test "a ledger follows the planned extensions" with scenarios {
  with_tool(
    () => expect_golden("planned-extensions", "--years 1 --market flat --costs 1000 --ledger 0")
  )
}

test "without a budget, planned extensions stand and have no section" with scenarios {
  roll = """
    {extension_header},min_term,max_term
    1,Alder,400,900,2027-06,50,45000,24,100,6,36,84
    2,Birch,400,900,2027-12,50,45000,24,100,,,
    """
  with_tool(() => {
    report = run_command("- --start 2027-01 --years 1 --futures 3", input: roll).stdout
    expect report.contains("1      Alder   2027-12  36-84")
    expect report.contains("SUGGESTED TERMS WOULD") and not report.contains("EXTENSIONS")
  })
}

test "a budget brings suggested extensions, or says that none are better" with scenarios {
  (roll, options, output) = each(
    ("five-suites", "--years 10 --budget 100000", "ample-budget"),
    ("five-suites", "--years 10 --budget 56249.99 --check", "cent-short"),
    ("suggestions-copied", "--years 10 --budget 56250", "suggestions-copied"),
    ("extension-dropped", "--years 6 --budget 100000", "extension-dropped"),
  )
  with_tool(() => expect_output(roll, "--futures 500 --costs 30000 {options}", output))
}

test "the search keeps its choice of extensions, among too many to try them all" with scenarios {
  options = "--years 12 --futures 300 --costs 300000 --budget 150000"
  with_tool(() => expect_output("many-suites", options, "many-extended"))
}

test "the budget has to cover the planned extensions, which a ledger still follows" with scenarios {
  roll = "{extension_header}\n1,Alder,400,900,2027-06,50,45000,12,100,6\n"
  with_tool(() => {
    expect run_command(
      "- --start 2027-01 --years 1 --budget 599.99{each("", " --ledger 0")}",
      input: roll,
    ) == refusal(2, "--budget is less than the planned extensions' cost, 600.00 (see --help)")
    ledger = run_command("- --start 2027-01 --years 1 --ledger 0", input: roll)
    expect ledger.stdout.contains("suite 1 extends to 2027-12")
    expect run_command("- --start 2027-01 --years 1 --ledger 0 --budget 600", input: roll) == ledger
  })
}
