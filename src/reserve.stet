// The cash reserve that one future needs, and why a percentile of those is enough.
import ./percentile { Share, is_percentile }

// The furthest that the running cash falls below an earlier high. `cash` has each month's.
pub fn deepest_fall(cash: [Int]) -> Int {
  claim result == needed(cash)

  var running = 0, high = 0, deepest = 0
  for month, amount in cash {
    invariant high - running == drawn(cash[..month]) and deepest == needed(cash[..month])

    running += amount
    high = max(high, running)
    deepest = max(deepest, high - running)
  }

  deepest
}

test deepest_fall {
  []                     => 0
  [5, 1]                 => 0
  [-3, 9]                => 3
  [9, -4, 1, -5, 20, -7] => 8
}

// What these months have taken from the reserve, and not yet put back.
pub spec fn drawn(cash: [Int]) -> Int {
  claim result >= 0

  last = cash.last() else return 0
  max(drawn(cash[..cash.size - 1]) - last, 0)
}

pub spec fn needed(cash: [Int]) -> Int {
  claim result >= drawn(cash)

  if cash.size == 0 { 0 } else { max(needed(cash[..cash.size - 1]), drawn(cash)) }
}

// The balance of a bank account that starts with the reserve, and pays out anything above that.
spec fn balance(reserve: Int, cash: [Int]) -> Int {
  last = cash.last() else return reserve
  min(balance(reserve, cash[..cash.size - 1]) + last, reserve)
}

spec fn stays_solvent(reserve: Int, cash: [Int]) -> Bool {
  balance(reserve, cash) >= 0 and (cash.size == 0 or stays_solvent(reserve, cash[..cash.size - 1]))
}

// The account is never overdrawn if it starts with what's needed, and is with a cent less.
pub proof fn is_just_enough(reserve: Int, cash: [Int]) {
  claim stays_solvent(reserve, cash) == (reserve >= needed(cash))
  claim balance(reserve, cash) == reserve - drawn(cash)

  if cash.size > 0 { is_just_enough(reserve, cash[..cash.size - 1]) }
}

// A percentile of the futures' reserves keeps that share of them solvent, and a cent less doesn't.
pub proof fn covers_its_share(futures: [List<Int>], percent: Share, reserve: Int) {
  require is_percentile(futures.map(cash => needed(cash)), percent, reserve)
  claim 100 * futures.count(cash => stays_solvent(reserve, cash)) >= percent * futures.size
  claim 100 * futures.count(cash => stays_solvent(reserve - 1, cash)) < percent * futures.size

  prove every cash in futures {
    stays_solvent(reserve, cash) == (needed(cash) <= reserve)
      and stays_solvent(reserve - 1, cash) == (needed(cash) < reserve)
  } by {
    is_just_enough(reserve, cash)
    is_just_enough(reserve - 1, cash)
  }
}
