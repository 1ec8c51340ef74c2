import ./building { Building }
import ./market { Market }

pub type Years = Int where 1 <= it <= building.max_years

// Everything that decides a future, apart from its number.
pub data Scenario { building: Building, market: Market, years: Years, seed: u32 }

pub fn Scenario.months(self) -> Int { 12 * @years }
