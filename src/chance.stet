// Odds that follow the market, in the widths that the lanes use.
import ./building { Percent }
import ./dice { sides }
import ./market { Mood, boom, mood_bits }
import ./rules { odds_in }

type Odds = i32 where 0 <= it <= sides
type Leeway = i32 where 0 <= it <= sides / 4

// Odds in a normal market, and how far a boom would raise them.
pub type Chance { pub readonly odds: Odds, leeway: Leeway }
  claim @leeway == @odds * (sides - @odds) / sides

pub fn Chance.new(odds: Int) -> Chance {
  Chance { odds: Odds(odds), leeway: Leeway(odds * (sides - odds) / sides) }
}

pub fn Chance.of_percent(percent: Percent) -> Chance { Chance.new(percent * sides / 100) }

// A roll wins if it's less than this.
pub inline fn Chance.winning_sides(self, mood: Mood) -> i32 {
  claim result == odds_in(@odds, mood)

  @odds + ((@leeway * mood) >> mood_bits)
}

// The highest fine roll that wins, as a line from the weakest market to the strongest.
pub type Cutoff { weakest: u32, slope: u16 }
  where Int(weakest) + 2 * boom * Int(slope) <= u32.max_value()

pub fn Chance.cutoff(self) -> Cutoff {
  require @odds > 0
  claim result.stands_for(@odds)

  Cutoff { weakest: u32(@odds - @leeway - 1) << 16, slope: u16(2 * @leeway) }
}

pub spec fn Cutoff.stands_for(self, odds: Int) -> Bool {
  every mood: Mood { @winning_sides(mood) == odds_in(odds, mood) }
}

pub spec fn Cutoff.winning_sides(self, mood: Mood) -> Int {
  (Int(@weakest) + Int(@slope) * (Int(mood) + boom)) / sides + 1
}

pub inline fn Cutoff.at(self, mood: Mood) -> u32 {
  claim Int(result) + 1 == @winning_sides(mood) * sides

  (@weakest + u32(@slope) * u32(mood + boom)) | 0xffff
}

test "a cutoff lets the same rolls win" (months: building.Term, mood: Mood) {
  chance = Chance.new(sides / months)
  expect Int(chance.cutoff().at(mood)) + 1 == Int(chance.winning_sides(mood)) << 16
}
