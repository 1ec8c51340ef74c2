// A block is the futures that run side by side, one in each vector lane. It's many vectors wide, so
// that even a small building has enough going on in a month to pay for starting each loop.
import ./market { Mood }

pub const lanes = 256
pub const words = lanes / 64

pub type Lane = Int where 0 <= it < lanes
pub type LaneCount = Int where 1 <= it <= lanes

// Future `first + k` is in lane k.
pub data Block { first: u32, count: LaneCount } where first + count - 1 <= u32.max_value()

spec fn Block.end(self) -> Int { @first + @count }

// Splits the futures from `first` up to `end` into blocks.
pub fn split(first: Size, end: Size) -> List<Block> {
  require first < end

  // They follow one another, with no gap and no overlap.
  claim result.size > 0 and result[0].first == first and result[result.size - 1].end() == end
  claim every i in 1..result.size { result[i].first == result[i - 1].end() }

  List.filled_by((end - first).ceil_div(lanes), i => {
    at = first + i * lanes
    Block { first: u32(at), count: min(end - at, lanes) }
  })
}

expect split(256, 513) == [Block { first: 256, count: 256 }, Block { first: 512, count: 1 }]

// An amount in each lane.
pub type Row = [Int; lanes]

// One month's key for the dice in each lane, and the market's mood.
pub type Keys = [u32; lanes]
pub type Moods = [Mood; lanes]

// A set of lanes, with a bit for each.
pub type Mask = [u64; words]

pub const no_lanes: Mask = [0; words]

pub spec fn has(mask: [u64], lane: Int) -> Bool {
  0 <= lane < 64 * mask.size and has_bit(mask[lane / 64], lane % 64)
}

pub fn first_lanes(count: LaneCount) -> Mask {
  claim every lane in 0..lanes { has(result, lane) == (lane < count) }

  var mask = no_lanes
  for lane in 0..count { mask[lane / 64] |= u64(1) << (lane % 64) }

  mask
}

expect first_lanes(66) == [u64.max_value(), 3, 0, 0]
