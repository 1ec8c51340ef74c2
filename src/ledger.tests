import sim
import ./building { Suite }
import ./dice
import ./samples { Shape, any_scenario, scenario_of }
import ./scenario { Scenario }

// One column of the printed ledger, with a cell for each month.
fn column_of(scenario: Scenario, future: u32, name: Str) -> List<Text> {
  rows = csv.rows(as_csv(scenario.building, plain.run(scenario, future)), ',')
  at = rows[0].find(name) else panic("the ledger has that column")
  expect rows.size == 1 + scenario.months()
  rows[1..].map(cells => cells[at])
}

// These names differ from the suites' positions, and some need quotes.
fn with_any_names(scenario: Scenario) -> Scenario {
  suites = scenario.building.suites.map(suite => Suite {
    ..suite,
    name: "{sim.one_of(["A", "West, ", "\"Loft\" ", "Étage "])}{suite.name}",
  })

  Scenario { ..scenario, building: Building { ..scenario.building, suites } }
}

const wordings: List<(Text, plain.Event)> = [
  (" renews", :renewed),
  (" leaves at expiry", :left_at_expiry),
  (" leaves at a break", :left_at_break),
  (" is let", :let),
]

// What a reader would take an event to mean.
fn meaning_of(text: Str, building: Building) -> Happening? {
  suites = building.suites
  if text.cut_text(" extends to ") is (subject, some(date)) {
    suite = try suites.find_where(suite => "suite {suite.name}" == subject)
    lease = try suites[suite].lease
    expect date == "{building.date_of(lease.expires + lease.planned_extension)}"
    return Happening { suite, event: :extended }
  }

  (words, event) = try wordings.first_where(((ending, _)) => text.ends_with(ending))
  name = try text.trim_suffix(words).strip_prefix("suite ")
  Happening { suite: try suites.find_where(suite => suite.name == name), event }
}

// plain.tests checks the run's own events against the roll's dates.
test "a month's events read back as just what happened, and to which suites" (
  seed: u32,
  future: u32,
) {
  scenario = with_any_names(sim.one_of(Shape.all).any_scenario(seed))
  cells = column_of(scenario, future, "events")
  for month, statement in plain.run(scenario, future) {
    events = cells[month].split_text("; ").filter(text => not text.is_empty())
    expect events.size == statement.happenings.size
    for i, text in events {
      expect meaning_of(text, scenario.building) == statement.happenings[i]
    }
  }
}

test "the market column is that month's market, from -100 to 100" (seed: u32, future: u32) {
  scenario = any_scenario(seed)
  var mood: market.Mood = 0
  for month, cell in column_of(scenario, future, "market") {
    expect cell.to_int() == Int(mood).sign() * (100 * Int(mood).abs() / 32_768)
    key = dice.month_key(dice.future_key(seed, future), u32(month))
    mood = market.next_mood(mood, scenario.market.step, dice.roll(key, dice.market_key))
  }
}

// The tenant renews each month, at a rent that's a quarter lower at -100 and a quarter higher at
// 100. A normal rent of 2^17 cents never has to be rounded.
test "the market is below 0 when new rents are below normal" (future: u32) {
  roll = "suite,tenant,area,rent,expires,renewal_odds,refit,term\n1,Acme,1,1310.72,2027-01,100,0,1"
  scenario = scenario_of(roll, 10, :rough)
  levels = column_of(scenario, future, "market")
  for month, rent in column_of(scenario, future, "rent")[1..] {
    agreed = Amount.read(rent) else panic("it's an amount")
    expect levels[month].to_int() == 400 * (agreed.units - 131_072) / 131_072
  }
}
