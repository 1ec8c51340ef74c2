// Writes one future as CSV, with a row for each month.
import csv
import printf
import ./building { Amount, Building }
import ./market
import ./plain { Happening, Statement }

const columns: List<Text> = [
  "month",
  "market",
  "occupied",
  "rent_free",
  "vacant",
  "rent",
  "refits",
  "costs",
  "cash",
  "running_cash",
  "events",
]

pub fn as_csv(building: Building, statements: [Statement]) -> Text {
  // After the header, each row has its own month's market and events.
  claim csv.Writer.write_row.calls.size == 1 + statements.size
  claim before csv.Writer.write_row(_, cells) {
    month = csv.Writer.write_row.calls.size - 1
    if month >= 0 {
      statements.get(month) is some(statement)
        and cells.size == columns.size
        and cells[1].to_int() is some(level)
        and is_level_of(level, statement.mood)
        and cells[10]
          == statement.happenings.map(happening => describe(building, happening)).join("; ")
    }
  }

  // No cell begins with the user's text, so none can run as a spreadsheet's formula.
  var out = csv.Writer.for_programs(',', line_ending: :lf), running_cash = 0
  out.write_row(columns)
  for month, statement in statements {
    running_cash += statement.cash()
    out.write_row([
      "{building.date_of(month)}",
      "{100 * Int(statement.mood) / market.boom}",
      "{statement.occupied}",
      "{statement.rent_free}",
      "{statement.vacant}",
      "{Amount.units(statement.rent)}",
      "{Amount.units(statement.refits)}",
      "{Amount.units(statement.costs)}",
      "{Amount.units(statement.cash())}",
      "{Amount.units(running_cash)}",
      statement.happenings.map(happening => describe(building, happening)).join("; "),
    ])
  }

  out.take_text()
}

// The mood as a percentage of a boom, rounded toward 0.
spec fn is_level_of(level: Int, mood: Int) -> Bool {
  rest = 100 * mood - level * market.boom
  if mood < 0 { -market.boom < rest <= 0 } else { 0 <= rest < market.boom }
}

fn describe(building: Building, happening: Happening) -> Text {
  // It names the suite that the event happened to, and says which event it was.
  spec suite = building.suites[happening.suite]
  claim result.starts_with("suite {printf.replace_control_chars(suite.name)} ")
  claim result.ends_with(" renews") == (happening.event == :renewed)
  claim result.ends_with(" leaves at expiry") == (happening.event == :left_at_expiry)
  claim result.ends_with(" leaves at a break") == (happening.event == :left_at_break)
  claim result.ends_with(" is let") == (happening.event == :let)
  claim if happening.event == :extended {
    suite.lease is some(lease)
      and result.ends_with(
        " extends to {building.date_of(lease.expires + lease.planned_extension)}"
      )
  }

  name = printf.replace_control_chars(building.suites[happening.suite].name)
  match happening.event {
    :extended => {
      lease = building.suites[happening.suite].lease else panic("only a lease can be extended")
      "suite {name} extends to {building.date_of(lease.last_month())}"
    }
    :renewed => "suite {name} renews"
    :left_at_expiry => "suite {name} leaves at expiry"
    :left_at_break => "suite {name} leaves at a break"
    :let => "suite {name} is let"
  }
}
