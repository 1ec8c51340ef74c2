// The random numbers. Each is a hash of the seed, the future, the month and who rolls it, and not
// the next of a sequence. So any future can be run alone, in any lane or on any core, and two plans
// can be compared with the same luck.
import ./building { Month, Suite }
import ./rules

pub const sides = 1 << 16

pub type Roll = i32 where 0 <= it < sides

// The keys of those who roll.
pub const market_key = mix(0x2545_f491)
pub fn suite_key(index: Int) -> u32 { mix(u32(index) ^ 0x9e37_79b9) }

// A tenant decides once for all of its suites that expire together, so those have the key of the
// first. Extensions don't count here, or two plans could differ in their luck.
pub fn suite_keys(suites: [Suite]) -> List<u32> {
  claim result == rules.suite_keys(suites)

  var first_rows = Map<(Str, Month), Size>(), keys = List<u32>()
  for row, suite in suites {
    invariant keys == rules.suite_keys(suites)[..row]
    invariant every tenant: Str, expires: Month {
      first_rows.get((tenant, expires)) == rules.first_row(suites[..row], tenant, expires)
    }

    first_row = if suite.lease is some(lease) {
      first_rows.get_or_insert((lease.tenant, lease.expires), row)
    } else {
      row
    }

    keys.push(suite_key(first_row))
  }

  keys
}

pub inline fn future_key(seed: u32, future: u32) -> u32 { mix(mix(seed) ^ future) }

pub inline fn month_key(future: u32, month: u32) -> u32 { mix(future +% month *% 0x9e37_79b9) }

pub inline fn roll(month: u32, roller: u32) -> Roll { i32(fine_roll(month, roller) >> 16) }

// A roll, followed by 16 bits that don't count. Both keys are hashes already, so this skips the
// first and last steps of `mix`.
pub inline fn fine_roll(month: u32, roller: u32) -> u32 {
  x = (month ^ roller) *% 0x7feb_352d
  (x ^ (x >> 15)) *% 0x846c_a68b
}

// Chris Wellons's lowbias32, which needs only operations that 32-bit vector lanes have.
inline fn mix(key: u32) -> u32 {
  x = (key ^ (key >> 16)) *% 0x7feb_352d
  y = (x ^ (x >> 15)) *% 0x846c_a68b
  y ^ (y >> 16)
}
