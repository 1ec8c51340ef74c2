// The rental market, which all of a building's suites share. In each future it has a mood, which
// starts at 0, takes a random step each month, and is slowly pulled back.
import ./dice { Roll }

pub const mood_bits = 15

// The mood of the strongest market that there can be. Its negative is the weakest.
pub const boom = 1 << mood_bits

pub type Mood = i32 where -boom <= it <= boom

// The most that the mood can be pushed in a month.
pub type Step = i32 where 0 <= it <= boom / 4

pub table Market | step: Step {
  flat           | 0
  calm           | 2500
  normal         | 5000
  rough          | 8000
}

// The mood loses a 32nd each month, so half of a slump is over in about two years.
pub inline fn next_mood(mood: Mood, step: Step, roll: Roll) -> Mood {
  push = ((roll - dice.sides / 2) * step) >> 15
  min(max(mood - (mood >> 5) + push, -boom), boom)
}
