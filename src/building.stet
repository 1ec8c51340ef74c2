// A building's suites and leases, as the simulation sees them.
//
// The upper limits here aren't rules of leasing. They're far beyond any real building, and are what
// lets areas and months be added up in 32 bits, and money in 64.
import time { YearMonth }

pub const max_suites = 10_000
pub const max_area = 2_000_000_000
pub const max_cents = 100_000_000_000
pub const max_term = 1200
pub const max_years = 50
pub const latest_month = 12_000

pub type Area = Int where 1 <= it <= max_area
pub type Cents = Int where 0 <= it <= max_cents
pub type Percent = Int where 0 <= it <= 100

// Money as people read and write it. Its units are cents.
pub type Amount = Decimal(2)

// A length of time, in months.
pub type Term = Int where 1 <= it <= max_term

// The months that are added to a sitting tenant's lease.
pub type Extension = Int where 0 <= it <= max_term

// A month, counted from the first one that's simulated, which is 0.
pub type Month = Int where 0 <= it <= latest_month

// The first month that's simulated. It leaves room in the calendar for every Month and a renewal.
pub type Start = YearMonth where it.year <= 8000, "has to be in the year 8000 or earlier"

pub data TermRange { shortest: Term, longest: Term } where shortest <= longest

pub fn TermRange.has(self, term: Int) -> Bool { @shortest <= term <= @longest }

pub fn TermRange.has_whole_year(self) -> Bool { @has(@shortest.round_up(12)) }

// The lease of a sitting tenant, who is one that's in the building when the simulation starts.
pub data Lease {
  tenant: Text,
  rent: Cents,            // a month
  first_paid_month: Int,  // Any months before this one are rent-free.
  expires: Month,         // its last month, without an extension
  breaks: List<Month>,    // The tenant may leave at the end of each of these.
  break_odds: Percent,
  past_breaks: List<YearMonth> = [],  // Those before the start, which are only mentioned.
  accepted_terms: TermRange,          // for the next renewal
  planned_term: Term,
  max_extension: Extension = 0,
  extension_cost: Cents = 0,  // for each added month
  planned_extension: Extension = 0,
}
  where 0 <= first_paid_month <= expires + 1,
    accepted_terms.has(planned_term),
    planned_extension <= max_extension,
    expires + max_extension <= latest_month,
    breaks.all(month => month < expires),
    every i in 1..breaks.size { breaks[i - 1] < breaks[i] }

pub fn Lease.last_month(self) -> Month { @expires + @planned_extension }

// The rent, the odds and the empty and free months are those of a normal market.
pub data Suite {
  name: Text,
  area: Area,
  lease: Lease?,       // This is none if the suite is vacant.
  market_rent: Cents,  // a month
  renewal_odds: Percent,
  refit: Cents,  // for a new tenant
  renewal_refit: Cents,
  empty_months: Term,  // on average, before a new tenant moves in
  empty_cost: Cents,   // a month
  free_months: Int,    // for a new tenant
  term: Term,          // of every lease that's signed, apart from a sitting tenant's next renewal
} where 0 <= free_months < term

// What the suite's planned extension costs in all.
pub fn Suite.extension_bill(self) -> Int {
  lease = @lease else return 0
  lease.planned_extension * lease.extension_cost
}

pub data Building {
  start: Start,
  suites: List<Suite>,
  costs: Cents,  // a month, whoever is in the building
}
  where 1 <= suites.size <= max_suites,
    total_area(suites) <= max_area,
    total_bill(suites) <= max_cents

pub fn total_area(suites: [Suite]) -> Int { suites.sum(suite => suite.area) }

pub fn total_bill(suites: [Suite]) -> Int { suites.sum(suite => suite.extension_bill()) }

pub spec fn planned_terms(suites: [Suite]) -> [Term] {
  suites.map(suite => suite.lease?.planned_term else suite.term)
}

pub fn Building.area(self) -> Int { total_area(@suites) }

// What the planned extensions cost together.
pub fn Building.extension_bill(self) -> Cents { total_bill(@suites) }

// The area of the sitting tenants' suites.
pub fn Building.occupied_area(self) -> Int {
  @suites.sum(suite => if suite.lease is none { 0 } else { suite.area })
}

pub fn Building.date_of(self, month: Int) -> YearMonth {
  require 0 <= month <= latest_month + max_term

  @start.plus_months(month) else panic("a Start leaves room for every month")
}
