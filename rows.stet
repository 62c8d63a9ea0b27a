// Bytes side by side, one in each lane, and sets of lanes or of addresses. The loops here become
// vector instructions in a `simd fn`.
import masks

pub const lane_count = 128

pub type Lane = Int where 0 <= it < lane_count
pub type Row = [u8; lane_count]

pub data LaneSet { low: u64 = 0, high: u64 = 0 }

pub const all_lanes = LaneSet { low: u64.max_value(), high: u64.max_value() }

// `has`, for proofs, which only go by the claims below.
pub spec fn LaneSet.holds(self, lane: Int) -> Bool {
  opaque

  if lane < 64 { has_bit(@low, lane) } else { has_bit(@high, lane - 64) }
}

pub proof fn has_every_lane() {
  claim every lane in 0..lane_count { all_lanes.holds(lane) and not LaneSet {}.holds(lane) }
  claim every lane in 0..lane_count { LaneSet { low: 1 }.holds(lane) == (lane == 0) }
}

pub proof fn part_leaves_some(part: LaneSet, whole: LaneSet) {
  require part != whole, every lane in 0..lane_count { whole.holds(lane) or not part.holds(lane) }

  claim not whole.without(part).is_empty()
}

pub inline fn lanes_where(is_in: fn(Lane) -> Bool) -> LaneSet {
  claim every lane in 0..lane_count { result.holds(lane) == is_in(lane) }

  LaneSet { low: masks.bitmask_x64(k => is_in(k)), high: masks.bitmask_x64(k => is_in(64 + k)) }
}

pub inline fn LaneSet.is_empty(self) -> Bool {
  claim result == (@first() is none)
  claim result == not any lane in 0..lane_count { @holds(lane) }

  (@low | @high) == 0
}

pub inline fn LaneSet.size(self) -> Int { @low.count_ones() + @high.count_ones() }

pub inline fn LaneSet.has(self, lane: Lane) -> Bool {
  claim result == @holds(lane)

  word = if lane < 64 { @low } else { @high }
  (word >> (lane & 63)) & 1 == 1
}

pub inline fn LaneSet.union(self, other: LaneSet) -> LaneSet {
  claim every lane in 0..lane_count { result.holds(lane) == (@holds(lane) or other.holds(lane)) }

  LaneSet { low: @low | other.low, high: @high | other.high }
}

pub inline fn LaneSet.within(self, other: LaneSet) -> LaneSet {
  claim every lane in 0..lane_count { result.holds(lane) == (@holds(lane) and other.holds(lane)) }

  LaneSet { low: @low & other.low, high: @high & other.high }
}

pub inline fn LaneSet.without(self, other: LaneSet) -> LaneSet {
  claim every lane in 0..lane_count {
    result.holds(lane) == (@holds(lane) and not other.holds(lane))
  }

  LaneSet { low: @low & ~other.low, high: @high & ~other.high }
}

pub inline fn LaneSet.first(self) -> Lane? {
  claim if result is some(first) { @holds(first) }
  claim every lane in 0..(result else lane_count) { not @holds(lane) }

  if @low != 0 {
    @low.trailing_zeros()
  } else if @high != 0 {
    64 + @high.trailing_zeros()
  } else {
    none
  }
}

pub LaneSet is Iterator {
  fn next(edit self) -> Lane? {
    claim result == (old self).first()
    claim every each in 0..lane_count {
      @holds(each) == ((old self).holds(each) and result != each)
    }

    claim @size() == (old self).size() - Int(result is not none)
    claim result is none or @low + @high < old @low + old @high

    lane = try @first()
    if lane < 64 {
      @low = masks.clear_first_set_bit(@low)
    } else {
      @high = masks.clear_first_set_bit(@high)
    }

    lane
  }
}

pub inline fn row_of(value_in: fn(Lane) -> u8) -> Row {
  claim every lane in 0..lane_count { result[lane] == value_in(lane) }

  var row: Row = [0; lane_count]
  for lane in 0..lane_count { row[lane] = value_in(lane) }
  row
}

pub inline fn lanes_with(row: Row, value: u8) -> LaneSet {
  claim every lane in 0..lane_count { result.holds(lane) == (row[lane] == value) }

  lanes_where(lane => row[lane] == value)
}

// Changes only the given lanes.
pub inline fn write<T: Plain + Copy>(
  edit row: [T; lane_count],
  lanes: LaneSet,
  value_in: fn(Lane) -> T,
) {
  claim every lane in 0..lane_count {
    identical(row[lane], if lanes.holds(lane) { value_in(lane) } else { (old row)[lane] })
  }

  for k in 0..64 {
    row[k] = if (lanes.low >> k) & 1 == 1 { value_in(k) } else { row[k] }
  }

  for k in 0..64 {
    row[64 + k] = if (lanes.high >> k) & 1 == 1 { value_in(64 + k) } else { row[64 + k] }
  }
}

pub type Byte = Int where 0 <= it < 256

// Addresses in memory, to loop over.
pub type ByteSet { words: [u64; 4], at: Size = 0 }
  claim every word in 0..4 { word >= @at or @words[word] == 0 }

pub spec fn ByteSet.holds(self, address: Int) -> Bool {
  opaque

  0 <= address < 256 and has_bit(@words[address / 64], address % 64)
}

// Addresses are taken out from the lowest, so a loop is over after 256 of them.
pub spec fn ByteSet.starts_after(self, count: Int) -> Bool {
  every address in 0..count { not @holds(address) }
}

pub inline fn bytes_where(is_in: fn(Byte) -> Bool) -> ByteSet {
  claim every address in 0..256 { result.holds(address) == is_in(address) }

  var words = [u64(0); 4]
  for at in 0..4 { words[at] = masks.bitmask_x64(k => is_in(64 * at + k)) }

  ByteSet { words }
}

pub inline fn ByteSet.next(edit self) -> u8? {
  claim every each in 0..256 { @holds(each) == ((old self).holds(each) and result != each) }
  claim if result is some(address) {
    (old self).holds(address) and (old self).starts_after(address)
  } else {
    every each in 0..256 { not @holds(each) }
  }

  while @at < 4 {
    word = @words[@at]
    if word != 0 {
      @words[@at] = masks.clear_first_set_bit(word)
      return u8(64 * @at + word.trailing_zeros())
    }

    @at += 1
  }

  none
}

pub inline fn ByteSet.has_any(self, other: ByteSet) -> Bool {
  claim result or every address in 0..256 { not (@holds(address) and other.holds(address)) }

  var both: u64 = 0
  for at in 0..4 { both |= @words[at] & other.words[at] }
  both != 0
}

// Changes only the bytes that are in the set.
pub inline fn ByteSet.write(self, edit bytes: [u8; 256], value_at: fn(Byte) -> u8) {
  claim every at in 0..256 {
    bytes[at] == if @holds(at) { value_at(at) } else { (old bytes)[at] }
  }

  for word in 0..4 {
    for k in 0..64 {
      at = 64 * word + k
      bytes[at] = if (@words[word] >> k) & 1 == 1 { value_at(at) } else { bytes[at] }
    }
  }
}
