test "a flat market never moves" (roll: Roll) { expect next_mood(0, Market.flat.step, roll) == 0 }

test "half of a slump is over in about two years" {
  var mood: Mood = -boom, months = 0
  while mood < -boom / 2 {
    mood = next_mood(mood, 0, 0)
    months += 1
  }

  expect months == 22
}

test "the mood averages 0, and swings further in a rougher market" {
  (market, expected_swing) = each((Market.calm, 0.18), (Market.normal, 0.35), (Market.rough, 0.5))
  months = 100_000
  var mood: Mood = 0, sum = 0.0, squares = 0.0
  for month in 0..months {
    mood = next_mood(mood, market.step, dice.roll(dice.month_key(7, u32(month)), dice.market_key))
    sum += F64(mood) / F64(boom)
    squares += (F64(mood) / F64(boom)).powi(2)
  }

  expect (sum / F64(months)).abs() < 0.03
  expect ((squares / F64(months)).sqrt() - expected_swing).abs() < 0.03
}
