// The command: reads its options and a rent roll, and prints the outlook.
import cli
import cores
import io
import system
import time { YearMonth }
import ./amount
import ./building { Amount, Building, Cents, Start, Term }
import ./check
import ./extensions
import ./ledger
import ./market { Market }
import ./outlook { Futures, Outlook }
import ./plain
import ./rent_roll
import ./report { Forecast }
import ./scenario { Scenario, Years }
import ./terms

// Simulates an office building's renewals, empty months and refits, and suggests lease lengths that
// keep too many from ending together.
data Options {
  file: cli.FileOrDash,  // the rent roll, as CSV with a row for each suite

  // what the building pays each month whoever is in it, such as staff and loans
  costs: Text = "0.00",
  budget: Text?,              // suggest lease extensions that cost at most this in all
  whole_years: Bool,          // suggest renewal terms of 12 months, or 24, or 36, and so on
  start: Start?,              // the first month to simulate, if it isn't this one
  years: Years = 15,          // how far to look ahead
  futures: Futures = 10_000,  // how many to simulate
  market: Market = :normal,   // how much the rental market swings
  seed: u32 = 1,              // chooses the random numbers
  ledger: u32?,               // print this future's months as CSV, instead of the report
  check: Bool,                // also run each future the slow and plain way, and compare
}
  where not (check and ledger is not none),
    "--check is for the report, since a ledger is always a plain run"

Options is cli.Cli {
  file as "FILE",
  costs as "--costs AMOUNT",
  budget as "--budget AMOUNT",
  start as "--start YYYY-MM",
  market as "--market",
  ledger as "--ledger FUTURE"
}

type Failure = bad_roll(Text) | bad_option(Text) | unreadable(Text) | output_lost(Text) | mismatch

fn this_month() -> YearMonth {
  today = time.date(Clock.now())
  YearMonth { year: today.year, month: today.month }
}

fn read_amount(option: Str, text: Str) -> Cents {
  amount.read(text) catch mistake {
    fail Failure.bad_option(match mistake {
      :ambiguous => "{option} {amount.advice}"
      :malformed => "{option} has to be a number with at most 2 decimal places"
      :out_of_range => "{option}: has to be from 0 to {building.max_cents / 100}"
    })
  }
}

fn read_building(options: Options) -> Building {
  costs = read_amount("--costs", options.costs)
  bytes = io.reader_or_stdin(options.file.path()).read_all() catch e {
    fail Failure.unreadable("{e}")
  }

  text = bytes.utf8() else fail Failure.bad_roll("the rent roll has to be saved as UTF-8")
  rent_roll.read(text, options.start else this_month(), costs) catch problem {
    fail Failure.bad_roll("line {problem.line}: {problem.message}")
  }
}

// Returns the outlooks on the planned terms and on the new ones, and checks them if that's wanted.
fn simulate(scenario: Scenario, new_terms: [Term], options: Options) -> (Outlook, Outlook) {
  effort = outlook.Effort { cores: cores.count() }
  (before, after) = outlook.simulate(scenario, new_terms, options.futures, effort)
  if options.check
      and not check.matches_plain_runs(scenario, new_terms, options.futures, [before, after]) {
    fail Failure.mismatch
  }

  (before, after)
}

fn report_on(planned: Scenario, budget: Cents?, options: Options) -> Text {
  var extended = copy planned
  if budget is some(most) {
    extended.building = extensions.suggest(planned.building, most)
  }

  unit: terms.Unit = if options.whole_years { :whole_years } else { :months }
  new_terms = terms.suggest(extended.building, unit)
  suggested = Scenario { ..extended, building: terms.applied(extended.building, new_terms) }

  // A run's two plans share today's leases, so other extensions take a second run, with the same
  // luck.
  (before, on_new_terms) = simulate(planned, new_terms, options)
  after = if extended == planned { on_new_terms } else { simulate(extended, new_terms, options).1 }
  text = report.text(
    Forecast { scenario: planned, outlook: before },
    Forecast { scenario: suggested, outlook: after },
    has_budget: budget is not none,
    unit: unit,
  )
  if not options.check { return text }
  "{text}\nChecked: every month of every future matches a plain run, to the cent.\n"
}

fn output_for(options: Options) -> Text {
  budget = if options.budget is some(text) { read_amount("--budget", text) } else { none }
  scenario = Scenario {
    building: read_building(options),
    market: options.market,
    years: options.years,
    seed: options.seed,
  }

  bill = scenario.building.extension_bill()
  if budget is some(most) and bill > most {
    fail Failure.bad_option(
      "--budget is less than the planned extensions' cost, {Amount.units(bill)}"
    )
  }

  if options.ledger is some(future) {
    ledger.as_csv(scenario.building, plain.run(scenario, future))
  } else {
    report_on(scenario, budget, options)
  }
}

// All output goes through here, even the help, so that losing any of it has the same exit code.
fn print(output: Str) {
  io.with_stdout(add => add(output)) catch e {
    fail Failure.output_lost("the output is incomplete: {e.text()}")
  }
}

fn report_error(exit_code: u8, message: Str) -> u8 {
  io.report(exit_code, "outlook: {system.unquoted_line(message)}")
}

fn run() -> u8 {
  options = cli.read<Options>("outlook", prints_help: false) catch e {
    if e.reason is not :help { return cli.report(e) }
    print(e.help.map(line => "{line}\n").join(""))
    return 0
  }

  print(output_for(options))
  0
}

fn main() -> u8 {
  run() catch failure {
    match failure {
      :bad_roll(message) => report_error(1, message)
      :bad_option(message) => report_error(2, "{message} (see --help)")
      :unreadable(message) => report_error(2, message)
      :output_lost(message) => report_error(3, message)
      :mismatch => report_error(4, "the fast run differs from the plain one, which is a bug")
    }
  }
}
