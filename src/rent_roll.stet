// Reads a rent roll: a CSV file with a row for each suite. README.md describes its columns.
import csv
import time { YearMonth }
import ./amount
import ./building {
  Building, Cents, Extension, Lease, Month, Percent, Start, Suite, Term, TermRange,
}

const default_term = 60
const default_empty_months = 9

pub data Problem { line: Int, message: Text }

type Column =
  | suite
  | tenant
  | area
  | rent
  | free_until
  | expires
  | breaks
  | break_odds
  | min_term
  | max_term
  | planned_term
  | max_extension
  | extension_cost
  | planned_extension
  | market_rent
  | renewal_odds
  | refit
  | renewal_refit
  | empty_months
  | empty_cost
  | free_months
  | term
  | notes

// These describe a sitting tenant's lease, so a vacant suite leaves them blank.
const lease_columns: List<Column> = [
  :rent,
  :free_until,
  :expires,
  :breaks,
  :break_odds,
  :min_term,
  :max_term,
  :planned_term,
  :max_extension,
  :extension_cost,
  :planned_extension,
]

// One suite's cells, without the blank ones.
type Row { line: Int, start: Start, cells: Map<Column, Text> }

pub fn read(text: Str, start: Start, costs: Cents) -> Building {
  var suites = List<Suite>(), names = Set<Text>(), area = 0, bill = 0
  for row in read_rows(text, start) {
    suite = row.suite()
    if names.has(suite.name) { fail row.problem(:suite, "repeats an earlier suite's name") }
    if suites.size == building.max_suites {
      fail row.problem(:suite, "is over the limit of {building.max_suites.with_commas()} suites")
    }

    area += suite.area
    if area > building.max_area {
      fail row.problem(:area, "takes the building over {building.max_area.with_commas()}")
    }

    bill += suite.extension_bill()
    if bill > building.max_cents {
      most = (building.max_cents / 100).with_commas()
      fail row.problem(:planned_extension, "takes the planned extensions' cost over {most}")
    }

    names.add(suite.name)
    suites.push(suite)
  }

  if suites.is_empty() { fail Problem { line: 1, message: "there are no suites" } }
  Building { start, suites, costs }
}

// csv.named_reader won't do here, since it refuses two nameless columns that have the same spaces.
fn read_rows(text: Str, start: Start) -> List<Row> {
  {
    var reader = csv.reader(text, ','), rows = List<Row>()
    if not reader.next() { return rows }
    columns = read_header(reader.row, reader.line)
    while reader.next() {
      cells = read_cells(reader.row, columns, reader.line)
      if not cells.is_empty() { rows.push(Row { line: reader.line, start, cells }) }
    }

    rows
  } catch csv.ParseError(error) {
    fail Problem { line: error.line, message: "{error.kind.message()}" }
  }
}

// A column with no name is none.
fn read_header(header: [Text], line: Size) -> List<Column?> {
  names = header.map(name => name.trim().lower_ascii())
  written = names.filter(name => not name.is_blank())
  if Set.of(written).size < written.size { fail csv.ParseError { line, kind: :duplicate_column } }
  names.map(name => if name.is_blank() { none } else { column_named(name, line) })
}

fn read_cells(row: [Text], columns: [Column?], line: Size) -> Map<Column, Text> {
  if row.size != columns.size { fail csv.ParseError { line, kind: :wrong_cell_count } }
  var cells = Map<Column, Text>()
  for i, cell in row {
    if cell.is_blank() { continue }

    // This may be the end of an amount such as 45,000, so it can't be ignored.
    column = columns[i] else fail Problem {
      line: line + row[..i].sum(earlier => earlier.count("\n")),
      message: "column {i + 1} has no name, so it has to be blank",
    }

    cells[column] = cell.trim()
  }

  cells
}

// An unknown column is refused, or a misspelled one would silently get its default.
fn column_named(name: Str, line: Int) -> Column {
  Column.from_name(name) else {
    known = Column.all.map(column => column.name).join(", ")
    fail Problem { line, message: "\"{name}\" isn't a column. The columns are {known}" }
  }
}

fn Row.suite(self) -> Suite {
  name = @cells.get(:suite) else fail @missing(:suite)
  area = @number(:area, 1, building.max_area) else fail @missing(:area)
  term = @term(:term) else default_term
  lease = @lease(term)
  free_months = @number(:free_months, 0, building.max_term) else 0
  if free_months >= term {
    fail @problem(:free_months, "has to be less than the term, {term}")
  }

  Suite {
    name,
    area,
    market_rent: @money(:market_rent) else lease?.rent else fail @missing(:market_rent),
    lease,
    renewal_odds: @percent(:renewal_odds) else fail @missing(:renewal_odds),
    refit: @money(:refit) else fail @missing(:refit),
    renewal_refit: @money(:renewal_refit) else 0,
    empty_months: @term(:empty_months) else default_empty_months,
    empty_cost: @money(:empty_cost) else 0,
    free_months,
    term,
  }
}

fn Row.lease(self, usual_term: Term) -> Lease? {
  tenant = @cells.get(:tenant) else {
    if lease_columns.first_where(column => @cells.has(column)) is some(column) {
      fail @problem(column, "has to be blank, since the suite has no tenant")
    }

    return none
  }

  expires = @expires()
  last_free_month = @month(:free_until) else -1
  if last_free_month > expires { fail @problem(:free_until, "is after the lease expires") }

  (past_breaks, breaks) = @breaks(expires)
  break_odds = @percent(:break_odds)
  if break_odds is none and not breaks.is_empty() { fail @missing(:break_odds) }

  (accepted_terms, planned_term) = @renewal_terms(usual_term)
  (max_extension, extension_cost, planned_extension) = @extension(expires)
  Lease {
    tenant,
    rent: @money(:rent) else fail @missing(:rent),
    first_paid_month: max(last_free_month + 1, 0),
    expires,
    breaks,
    break_odds: break_odds else 0,
    past_breaks,
    accepted_terms,
    planned_term,
    max_extension,
    extension_cost,
    planned_extension,
  }
}

fn Row.expires(self) -> Month {
  month = @month(:expires) else fail @missing(:expires)
  if month < 0 {
    fail @problem(:expires, "is before the outlook starts, in {@start}")
  }

  Month.of(month) else fail @problem(:expires, "is over {building.latest_month / 12} years away")
}

// Returns the breaks before the start, and those that are still to come. Each is in order.
fn Row.breaks(self, expires: Month) -> (List<YearMonth>, List<Month>) {
  // None is lost.
  claim if succeeds and @cells.get(:breaks) is some(written) {
    every word in written.words().list() {
      YearMonth.parse(word) is some(date)
        and (result.0.has(date) or any month in result.1 { month == @start.months_until(date) })
    }
  }

  var past = List<YearMonth>(), months = List<Month>()
  cell = @cells.get(:breaks) else return (past, months)
  for word in cell.words() {
    date = @parse_date(:breaks, word)
    month = @start.months_until(date)
    if month >= expires {
      fail @problem(:breaks, "have to be before the lease expires")
    }

    if month >= 0 { months.push(month) } else { past.push(date) }
  }

  past.sort()
  past.dedup()
  months.sort()
  months.dedup()
  (past, months)
}

// Returns the terms that the tenant would accept, and the one that's planned.
fn Row.renewal_terms(self, usual_term: Term) -> (TermRange, Term) {
  planned = @term(:planned_term)
  if not @cells.has(:min_term) and not @cells.has(:max_term) {
    only = planned else usual_term
    return (TermRange { shortest: only, longest: only }, only)
  }

  shortest = @term(:min_term) else fail @missing(:min_term)
  longest = @term(:max_term) else fail @missing(:max_term)
  if longest < shortest { fail @problem(:max_term, "is less than min_term") }

  accepted = TermRange { shortest, longest }
  term = planned else usual_term.clamp(shortest, longest)
  if not accepted.has(term) {
    fail @problem(:planned_term, "has to be from min_term to max_term")
  }

  (accepted, term)
}

// Returns the most months that the tenant would add, the cost of each, and how many are planned.
fn Row.extension(self, expires: Month) -> (Extension, Cents, Extension) {
  most = @number(:max_extension, 0, building.max_term) else 0
  if expires + most > building.latest_month {
    fail @problem(:max_extension, "takes expires over {building.latest_month / 12} years away")
  }

  cost = @money(:extension_cost)
  if cost is none and most > 0 { fail @missing(:extension_cost) }

  planned = @number(:planned_extension, 0, building.max_term) else 0
  if planned > most {
    fail @problem(:planned_extension, "has to be from 0 to max_extension")
  }

  (most, cost else 0, planned)
}

// This and the readers below it return none for a blank cell, and fail for a bad one.
fn Row.number(self, column: Column, low: Int, high: Int) -> Int? {
  cell = try @cells.get(column)
  if cell.to_int() is some(number) and low <= number <= high { return number }
  fail @problem(column, "has to be a whole number from {low} to {high}")
}

fn Row.term(self, column: Column) -> Term? { Term(try @number(column, 1, building.max_term)) }

// Fractions are refused, so that 0.7 can't be meant as 70% and read as under 1%.
fn Row.percent(self, column: Column) -> Percent? {
  cell = try @cells.get(column)
  if cell.trim_suffix("%").to_int() is some(number) and 0 <= number <= 100 { return number }
  fail @problem(column, "has to be a whole percentage from 0 to 100")
}

fn Row.money(self, column: Column) -> Cents? {
  cell = try @cells.get(column)
  amount.read(cell) catch mistake {
    fail @problem(column, match mistake {
      :ambiguous => amount.advice
      :malformed | :out_of_range =>
        "has to be an amount such as 1250.50, from 0 to {building.max_cents / 100}"
    })
  }
}

// A month before the start is negative.
fn Row.month(self, column: Column) -> Int? {
  @start.months_until(@parse_date(column, try @cells.get(column)))
}

fn Row.parse_date(self, column: Column, text: Str) -> YearMonth {
  YearMonth.parse(text) else fail @problem(column, "has to be written like 2029-06")
}

fn Row.missing(self, column: Column) -> Problem { @problem(column, "is needed") }

fn Row.problem(self, column: Column, complaint: Str) -> Problem {
  Problem { line: @line, message: "{column.name} {complaint}" }
}
