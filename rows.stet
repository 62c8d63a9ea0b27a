// Bytes side by side, one in each lane, and sets of lanes or of addresses. The loops here become
// vector instructions in a `simd fn`.
import masks

pub const lane_count = 128

pub type Lane = Int where 0 <= it < lane_count
pub type Row = [u8; lane_count]

pub data LaneSet { low: u64 = 0, high: u64 = 0 }

pub const all_lanes = LaneSet { low: u64.max_value(), high: u64.max_value() }

pub inline fn lanes_where(is_in: fn(Lane) -> Bool) -> LaneSet {
  LaneSet { low: masks.bitmask_x64(k => is_in(k)), high: masks.bitmask_x64(k => is_in(64 + k)) }
}

pub inline fn LaneSet.is_empty(self) -> Bool { (@low | @high) == 0 }
pub inline fn LaneSet.size(self) -> Int { @low.count_ones() + @high.count_ones() }

pub inline fn LaneSet.has(self, lane: Lane) -> Bool {
  word = if lane < 64 { @low } else { @high }
  (word >> (lane & 63)) & 1 == 1
}

pub inline fn LaneSet.union(self, other: LaneSet) -> LaneSet {
  LaneSet { low: @low | other.low, high: @high | other.high }
}

pub inline fn LaneSet.within(self, other: LaneSet) -> LaneSet {
  LaneSet { low: @low & other.low, high: @high & other.high }
}

pub inline fn LaneSet.without(self, other: LaneSet) -> LaneSet {
  LaneSet { low: @low & ~other.low, high: @high & ~other.high }
}

pub inline fn LaneSet.first(self) -> Lane? {
  if @low != 0 {
    @low.trailing_zeros()
  } else if @high != 0 {
    64 + @high.trailing_zeros()
  } else {
    none
  }
}

pub LaneSet is Iterator {
  fn next(edit self) -> Lane? {
    lane = try @first()
    if lane < 64 {
      @low = masks.clear_first_set_bit(@low)
    } else {
      @high = masks.clear_first_set_bit(@high)
    }

    lane
  }
}

pub inline fn row_of(value_in: fn(Lane) -> u8) -> Row {
  var row: Row = [0; lane_count]
  for lane in 0..lane_count { row[lane] = value_in(lane) }
  row
}

pub inline fn lanes_with(row: Row, value: u8) -> LaneSet { lanes_where(lane => row[lane] == value) }

// Changes only the given lanes.
pub inline fn write<T: Plain + Copy>(
  edit row: [T; lane_count],
  lanes: LaneSet,
  value_in: fn(Lane) -> T,
) {
  for k in 0..64 {
    row[k] = if (lanes.low >> k) & 1 == 1 { value_in(k) } else { row[k] }
  }

  for k in 0..64 {
    row[64 + k] = if (lanes.high >> k) & 1 == 1 { value_in(64 + k) } else { row[64 + k] }
  }
}

pub type Byte = Int where 0 <= it < 256

// Addresses in memory, to loop over.
pub type ByteSet { words: [u64; 4], at: Size = 0 }

pub inline fn bytes_where(is_in: fn(Byte) -> Bool) -> ByteSet {
  var words = [u64(0); 4]
  for at in 0..4 { words[at] = masks.bitmask_x64(k => is_in(64 * at + k)) }
  ByteSet { words }
}

pub ByteSet is Iterator {
  inline fn next(edit self) -> u8? {
    while @at < 4 {
      word = @words[@at]
      if word != 0 {
        @words[@at] = masks.clear_first_set_bit(word)
        return u8(64 * @at + word.trailing_zeros())
      }

      @at += 1
    }

    none
  }
}

pub inline fn ByteSet.has_any(self, other: ByteSet) -> Bool {
  var both: u64 = 0
  for at in 0..4 { both |= @words[at] & other.words[at] }
  both != 0
}

// Changes only the bytes that are in the set.
pub inline fn ByteSet.write(self, edit bytes: [u8; 256], value_at: fn(Byte) -> u8) {
  for word in 0..4 {
    for k in 0..64 {
      at = 64 * word + k
      bytes[at] = if (@words[word] >> k) & 1 == 1 { value_at(at) } else { bytes[at] }
    }
  }
}
