data Throw { seed: u32, future: u32, month: u32, roller: u32 }

fn Throw.quarter(self) -> Int {
  Int(roll(month_key(future_key(@seed, @future), @month), @roller)) * 4 / sides
}

type Difference = seed | future | month | suite | market

// This is a chi-squared test with 15 degrees of freedom, which fair dice fail once in 10,000 tries.
test "rolls that differ in one thing are even and independent" {
  difference = each(Difference.all)
  var counts = [0; 16]
  for i in 0..16_000 {
    first = Throw { seed: 1, future: u32(i / 40 * 2), month: u32(i % 40 * 2), roller: suite_key(0) }
    second = match difference {
      :seed => Throw { ..first, seed: 2 }
      :future => Throw { ..first, future: first.future + 1 }
      :month => Throw { ..first, month: first.month + 1 }
      :suite => Throw { ..first, roller: suite_key(1) }
      :market => Throw { ..first, roller: market_key }
    }

    counts[4 * first.quarter() + second.quarter()] += 1
  }

  expect counts.sum(count => (count - 1000) * (count - 1000)) / 1000 < 44
}
