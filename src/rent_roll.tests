import sim

const start = YearMonth { year: 2027, month: 1 }

const usual_cells: List<(Text, Text)> = [
  ("suite", "100"),
  ("tenant", "Acme"),
  ("area", "500"),
  ("rent", "1250.5"),
  ("expires", "2029-06"),
  ("renewal_odds", "70"),
  ("refit", "9000"),
]

// Reads a roll with one suite, after changes such as "area=7,tenant=".
fn suite_with(changes: Str) -> Suite {
  var cells = Map.of_pairs(usual_cells)
  for change in changes.split(',') {
    if change.cut('=') is (name, some(value)) { cells[name] = value }
  }

  read("{cells.keys().join(",")}\n{cells.values().join(",")}\n", start, 0).suites[0]
}

fn lease_with(changes: Str) -> Lease { suite_with(changes).lease else panic("it has a tenant") }

fn complaint(changes: Str) -> Text {
  _ = suite_with(changes) catch problem { return problem.message }
  "accepted"
}

test "blank columns get their defaults" {
  expect suite_with("") == Suite {
    name: "100",
    area: 500,
    lease: Lease {
      tenant: "Acme",
      rent: 125_050,
      first_paid_month: 0,
      expires: 29,
      breaks: [],
      break_odds: 0,
      accepted_terms: TermRange { shortest: 60, longest: 60 },
      planned_term: 60,
    },
    market_rent: 125_050,
    renewal_odds: 70,
    refit: 900_000,
    renewal_refit: 0,
    empty_months: 9,
    empty_cost: 0,
    free_months: 0,
    term: 60,
  }
}

test "a vacant suite has no lease" {
  expect suite_with(
    "tenant=,rent=,expires=,market_rent=1,renewal_refit=2,empty_months=3,empty_cost=4,free_months=5,term=6"
  )
    == Suite {
      name: "100",
      area: 500,
      lease: none,
      market_rent: 100,
      renewal_odds: 70,
      refit: 900_000,
      renewal_refit: 200,
      empty_months: 3,
      empty_cost: 400,
      free_months: 5,
      term: 6,
    }
}

test "breaks are put in order, with past ones set aside, and past free months are dropped" {
  lease = lease_with("breaks=2028-01 2026-12 2027-01 2028-01,break_odds=25%,free_until=2027-03")
  expect lease.breaks == [0, 12] and lease.break_odds == 25 and lease.first_paid_month == 3
  expect lease.past_breaks == [YearMonth { year: 2026, month: 12 }]
  expect lease_with("free_until=2020-01").first_paid_month == 0
  expect lease_with("expires=2027-01").expires == 0
}

test "the planned term defaults to the accepted one that's nearest the usual term" {
  expect lease_with("min_term=36,max_term=84").planned_term == 60
  expect lease_with("min_term=72,max_term=84").planned_term == 72
  expect lease_with("min_term=12,max_term=24").planned_term == 24
  expect lease_with("min_term=12,max_term=24,planned_term=13").planned_term == 13
  expect lease_with("planned_term=13").accepted_terms == TermRange { shortest: 13, longest: 13 }
}

test "a bad cell is named" {
  for column in ["suite", "area", "rent", "expires", "renewal_odds", "refit"] {
    expect complaint("{column}=") == "{column} is needed"
  }

  expect complaint("area=0") == "area has to be a whole number from 1 to 2000000000"
  expect complaint("term=1201") == "term has to be a whole number from 1 to 1200"
  expect complaint("renewal_odds={each("0.7", "101", "-1")}")
    == "renewal_odds has to be a whole percentage from 0 to 100"
  expect complaint("rent={each("-1", "1.0005", "$5", "1000000000.01")}")
    == "rent has to be an amount such as 1250.50, from 0 to 1000000000"
  expect complaint("rent={each("1.005", " 1250.500 ")}")
    == "rent has to be written without a thousands separator, and with at most two decimals"
  expect complaint("expires=2029-13") == "expires has to be written like 2029-06"
}

test "cells that contradict each other are refused" {
  expect complaint("tenant=") == "rent has to be blank, since the suite has no tenant"
  expect complaint("tenant=,rent=,expires=") == "market_rent is needed"
  expect complaint("expires=2026-12") == "expires is before the outlook starts, in 2027-01"
  expect complaint("expires=9999-12") == "expires is over 1000 years away"
  expect complaint("free_until=2029-07") == "free_until is after the lease expires"
  expect complaint("breaks=2029-06") == "breaks have to be before the lease expires"
  expect complaint("breaks=2029-05") == "break_odds is needed"
  expect complaint("min_term=12") == "max_term is needed"
  expect complaint("min_term=12,max_term=11") == "max_term is less than min_term"
  expect complaint("min_term=12,max_term=24,planned_term=25")
    == "planned_term has to be from min_term to max_term"
  expect complaint("free_months=60") == "free_months has to be less than the term, 60"
  expect complaint("brakes=2028-01").starts_with("\"brakes\" isn't a column")
}

test "an extension's columns are read, and blank ones are 0" {
  lease = lease_with("max_extension=1200,extension_cost=100.50,planned_extension=4")
  expect (lease.max_extension, lease.extension_cost, lease.planned_extension) == (1200, 10_050, 4)
  expect lease_with("max_extension=3,extension_cost=0").planned_extension == 0
  expect lease_with("max_extension=0,planned_extension=0") == lease_with("")
}

test "a mistake in an extension is named" {
  for column in ["max_extension", "planned_extension"] {
    expect complaint("{column}={each("-1", "1201", "1.5")}")
      == "{column} has to be a whole number from 0 to 1200"
  }

  expect complaint("max_extension=1") == "extension_cost is needed"
  expect complaint("extension_cost=x").starts_with("extension_cost has to be an amount")
  expect complaint(
    each("planned_extension=1", "max_extension=2,extension_cost=1,planned_extension=3")
  ) == "planned_extension has to be from 0 to max_extension"
  for column in ["max_extension", "extension_cost", "planned_extension"] {
    expect complaint("tenant=,rent=,expires=,market_rent=1,{column}=0")
      == "{column} has to be blank, since the suite has no tenant"
  }
}

test "the longest extension has to keep within the limit on expires" {
  expect complaint("expires=3026-01,extension_cost=1,max_extension=12") == "accepted"
  expect complaint("expires=3026-01,extension_cost=1,max_extension=13")
    == "max_extension takes expires over 1000 years away"
}

test "a lease's other dates have to fit it without its extension" {
  extended = "max_extension=12,extension_cost=1,planned_extension=12"
  expect complaint("{extended},breaks=2029-06") == "breaks have to be before the lease expires"
  expect complaint("{extended},free_until=2029-07") == "free_until is after the lease expires"
  expect complaint("{extended},expires=2026-12").starts_with("expires is before")
}

test "planned extensions may cost a billion together, and no more" {
  roll = """
    suite,tenant,area,rent,expires,renewal_odds,refit,max_extension,extension_cost,planned_extension
    1,Acme,1,1,2029-06,50,0,1200,250000000,3
    2,Bolt,1,1,2029-06,50,0,1200,250000000,1
    """
  expect read(roll, start, 0).extension_bill() == building.max_cents
  expect problem_in("{roll}\n3,Cork,1,1,2029-06,50,0,1200,{each("0.01,1", "1000000000,1200")}")
    == Problem {
      line: 4,
      message: "planned_extension takes the planned extensions' cost over 1,000,000,000",
    }
}

const header = "suite,area,market_rent,renewal_odds,refit\n"

test "a problem with the whole file has its line" {
  expect read(header, start, 0) fails Problem { line: 1, message: "there are no suites" }
  expect read("", start, 0) fails Problem { line: 1, message: "there are no suites" }
  expect read("{header}a,1,1,1,1\n\na,1,1,1,1", start, 0) fails Problem {
    line: 4,
    message: "suite repeats an earlier suite's name",
  }

  expect read("{header}a,2000000000,1,1,1\nb,1,1,1,1", start, 0) fails Problem {
    line: 3,
    message: "area takes the building over 2,000,000,000",
  }

  expect read("{header}a,1,1", start, 0) fails Problem { line: 2, .. }
}

test "a spreadsheet's export is read" {
  text =
    "\u{feff}Suite, Area,market_rent,renewal_odds,refit,notes\r\n a ,7,1,1,1,\"x, y\"\r\n,,,,,\r\n"
  expect read(text, start, 0).suites.map(suite => (suite.name, suite.area)) == [("a", 7)]
}

const sample: [u8] = embed "../examples/harbor-house.csv"

test "a damaged roll is read or refused, and never panics" (position: u16, new_byte: u8?) {
  var input = copy sample
  index = Int(position) % input.size
  if new_byte is some(byte) { input[index] = byte } else { input.truncate(index) }
  _ = read(input.utf8_lossy(), start, 0) catch problem {
    expect problem.line >= 1
    return
  }
}

test "an unknown column is reported on the header's own line" {
  expect read("\n\nsuite,floor\na,1\n", start, 0) fails Problem { line: 3, .. }
}

fn problem_in(roll: Str) -> Problem {
  _ = read(roll, start, 0) catch problem { return problem }
  panic("the roll has a mistake")
}

test "blank lines at the top move each mistake's line down with it" (blank_lines: u8) {
  roll = each(
    "suite,floor\na,1",
    "suite,suite\na,b",
    "suite,Suite\na,b",
    "suite,\"area\na,1",
    "{header}a,1,1",
    "{header}a,0,1,1,1",
    "{header}a,1,1,1,1\na,1,1,1,1",
  )
  problem = problem_in(roll)
  expect problem_in("\n".repeat(blank_lines) + roll)
    == Problem { ..problem, line: problem.line + blank_lines }
}

// The sample's cells, with some nameless columns among them. Their names may be the same spaces.
fn with_any_spare_columns() -> List<List<Text>> {
  var rows = csv.rows(sample.utf8_lossy(), ',')
  for _ in 0..=Sim.below(8) {
    at = Sim.below(rows[0].size + 1)
    for edit cells in rows {
      cells.insert(at, sim.one_of(["", " ", "  ", "\t", "\u{a0}"]))
    }
  }

  rows
}

fn as_text(rows: [List<Text>]) -> Text {
  var out = csv.Writer.for_programs(',', line_ending: sim.one_of(csv.LineEnding.all))
  for cells in rows { out.write_row(cells) }
  out.take_text()
}

test "blank columns change nothing, wherever they are" (costs: Cents) {
  expect read(as_text(with_any_spare_columns()), start, costs)
    == read(sample.utf8_lossy(), start, costs)
}

test "anything under a nameless column is refused on its line" (stray: Text) {
  if stray.is_blank() { return }
  var rows = with_any_spare_columns()
  row = 1 + Sim.below(rows.size - 1)
  column = sim.one_of(List.filled_by(rows[0].size, i => i).filter(i => rows[0][i].is_blank()))
  if Sim.below(2) == 1 { rows[row] = List.filled(rows[0].size, "") }
  rows[row][column] = stray
  expect problem_in(as_text(rows))
    == Problem { line: row + 1, message: "column {column + 1} has no name, so it has to be blank" }
}

test "a nameless cell's line counts the line breaks before it in its row" {
  expect problem_in("suite,notes,,tenant\na,\"b\nc\r\nd\",x,\"e\nf\"").line == 4
}

test "a row needs as many cells as the header, even if they're nameless" (is_long: Bool) {
  var rows = with_any_spare_columns()
  for edit cells in rows { cells.push("") }
  row = 1 + Sim.below(rows.size - 1)
  if is_long { rows[row].push("") } else { _ = rows[row].pop() }
  expect problem_in(as_text(rows))
    == Problem { line: row + 1, message: "a row has a different number of cells than the header" }
}

test "only nameless columns may be repeated" {
  expect problem_in("suite, , , Suite\na,,,b")
    == Problem { line: 1, message: "two columns have the same name" }
  expect problem_in(" , \n,") == Problem { line: 1, message: "there are no suites" }
}
