// Writes one future as CSV, with a row for each month.
import csv
import printf
import ./building { Amount, Building }
import ./market
import ./plain { Happening, Statement }

const columns: List<Text> = [
  "month",
  "market",
  "occupied",
  "rent_free",
  "vacant",
  "rent",
  "refits",
  "costs",
  "cash",
  "running_cash",
  "events",
]

pub fn as_csv(building: Building, statements: [Statement]) -> Text {
  // No cell begins with the user's text, so none can run as a spreadsheet's formula.
  var out = csv.Writer.for_programs(',', line_ending: :lf), running_cash = 0
  out.write_row(columns)
  for month, statement in statements {
    running_cash += statement.cash()
    out.write_row([
      "{building.date_of(month)}",
      "{100 * Int(statement.mood) / market.boom}",
      "{statement.occupied}",
      "{statement.rent_free}",
      "{statement.vacant}",
      "{Amount.units(statement.rent)}",
      "{Amount.units(statement.refits)}",
      "{Amount.units(statement.costs)}",
      "{Amount.units(statement.cash())}",
      "{Amount.units(running_cash)}",
      statement.happenings.map(happening => describe(building, happening)).join("; "),
    ])
  }

  out.take_text()
}

fn describe(building: Building, happening: Happening) -> Text {
  name = printf.replace_control_chars(building.suites[happening.suite].name)
  match happening.event {
    :renewed => "suite {name} renews"
    :left_at_expiry => "suite {name} leaves at expiry"
    :left_at_break => "suite {name} leaves at a break"
    :let => "suite {name} is let"
  }
}
