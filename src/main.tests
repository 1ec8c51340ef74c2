// These tests run the real main on a simulated machine. Here are those of its streams, exit codes
// and ledgers. The rest are in command/, by subject, and share the helpers below.
import server/scenarios { CommandResult, run_command, start_command }

// Nothing here is left to chance: Acme is sure to leave, and the suite to be let a month later.
const certain_roll = """
  suite,tenant,area,rent,market_rent,expires,renewal_odds,refit,empty_months,empty_cost,free_months
  100,Acme,300,1000.25,1200,2027-03,0,5000,1,50,2
  200,Bolt,700,2000,,2040-01,50,0,,,
  """

pub fn with_tool(scene: fn()) {
  scenarios.run(main, autostart: false, files: [("roll.csv", certain_roll)], scene)
}

pub fn refusal(exit_code: u8, message: Str) -> CommandResult {
  CommandResult { exit_code, stderr: "outlook: {message}\n" }
}

// The command has to succeed.
pub fn output_of(roll: Str, options: Str) -> Text {
  result = run_command("- {options}", input: roll)
  expect result.exit_code == 0
  result.stdout
}

// Each .csv there is a roll, and each .txt is what's printed for one of them.
const golden = embed "golden/"

pub fn golden_file(wanted: Str) -> Text {
  (_, bytes) = golden.first_where(((name, _)) => name == wanted) else panic("it's in golden/")
  bytes.utf8_lossy()
}

pub fn expect_output(roll: Str, options: Str, output: Str, start: Str = "2027-01") {
  expect run_command("- --start {start} {options}", input: golden_file("{roll}.csv"))
    == CommandResult { stdout: golden_file("{output}.txt") }
}

// This is for a roll with just one output, which has the same name.
pub fn expect_golden(name: Str, options: Str) { expect_output(name, options, name) }

test "a roll is read from a file or from standard input" with scenarios {
  with_tool(() => {
    from_file = run_command("roll.csv --start 2027-01 --futures 3")
    expect from_file.stdout.starts_with(
      "2 suites with a floor area of 1,000, of which 0% is vacant."
    )
    expect run_command("- --start 2027-01 --futures 3", input: certain_roll) == from_file
  })
}

test "--check adds a line to the same report" with scenarios {
  with_tool(() => {
    command = "roll.csv --start 2027-01 --years 2 --futures 17"
    line = "Checked: every month of every future matches a plain run, to the cent."
    expect run_command("{command} --check")
      == CommandResult { stdout: "{run_command(command).stdout}\n{line}\n" }
    expect run_command("{command} --check --ledger 1")
      == refusal(2, "--check is for the report, since a ledger is always a plain run (see --help)")
  })
}

test "a bad roll exits with 1, and a bad command with 2" with scenarios {
  with_tool(() => {
    expect run_command("roll.csv --start 2027-04")
      == refusal(1, "line 2: expires is before the outlook starts, in 2027-04")
    expect run_command("x") == refusal(2, "\"x\": no such file or folder")
    expect run_command("roll.csv --costs=-1").exit_code == 2
    expect run_command("roll.csv --start 9999-01").exit_code == 2
    expect run_command("--help").stdout.contains("usage")
  })
}

test "a reader that goes away ends the tool with 141" with scenarios {
  with_tool(() => {
    process = start_command("roll.csv --start 2027-01 --futures 3")
    process.close_output()
    expect process.wait_for_exit(1m) == 141
  })
}

test "a ledger has each month of one future" with scenarios {
  expected = """
    month,market,occupied,rent_free,vacant,rent,refits,costs,cash,running_cash,events
    2027-02,0,1000,0,0,3000.25,0.00,100.10,2900.15,2900.15,
    2027-03,0,1000,0,0,3000.25,0.00,100.10,2900.15,5800.30,suite 100 leaves at expiry
    2027-04,0,700,0,300,2000.00,5000.00,150.10,-3150.10,2650.20,suite 100 is let
    2027-05,0,1000,300,0,2000.00,0.00,100.10,1899.90,4550.10,
    2027-06,0,1000,300,0,2000.00,0.00,100.10,1899.90,6450.00,
    2027-07,0,1000,0,0,3200.00,0.00,100.10,3099.90,9549.90,
    """
  with_tool(() => {
    result =
      run_command("roll.csv --start 2027-02 --years 1 --market flat --costs 100.10 --ledger 3")
    expect result.stdout.lines().size == 13
    expect result.stdout.lines()[..7].join("\n") == expected
  })
}

test "a ledger says who left and why, in a market that rises and falls" with scenarios {
  with_tool(() => expect_golden("every-event", "--years 1 --market rough --costs 1000 --ledger 0"))
}
