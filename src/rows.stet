// The packer works on 64 positions at a time. A row has a byte for each, and fits one or two vector
// registers.
import masks

pub const lanes = 64
pub type Row = [u8; lanes]
pub type Lane = masks.Lane64

pub inline fn load(bytes: [u8], at: Size) -> Row {
  require at + lanes <= bytes.size
  claim every k in 0..lanes { result[k] == bytes[at + k] }

  var row = [u8(0); lanes]
  for k in 0..lanes { row[k] = bytes[at + k] }
  row
}

pub inline fn store(edit bytes: [u8], at: Size, row: Row) {
  require at + lanes <= bytes.size

  for k in 0..lanes { bytes[at + k] = row[k] }
}

// Moves each byte to a later lane, and fills the first lanes.
pub inline fn shifted(row: Row, count: Size, fill: u8) -> Row {
  var moved = [u8(0); lanes]
  for k in 0..lanes {
    moved[k] = if k >= count { row[k - count] } else { fill }
  }

  moved
}

// Combines each lane with all those before it, as for a running sum or maximum.
pub inline fn running(row: Row, identity: u8, combine: fn(u8, u8) -> u8) -> Row {
  var totals = row
  for step in 0..6 {
    earlier = shifted(totals, 1 << step, identity)
    for k in 0..lanes { totals[k] = combine(totals[k], earlier[k]) }
  }

  totals
}

expect running([1; lanes], 0, (a, b) => a + b)[..] == List.filled_by(lanes, k => u8(k + 1))

// The mask of this lane and those before it.
pub inline fn up_to(lane: Lane) -> u64 { u64.max_value() >> (lanes - 1 - lane) }

// The mask of the lanes from this one on. It may be before the first lane, or after the last.
pub inline fn from(lane: Int) -> u64 {
  claim every k in 0..lanes { has_bit(result, k) == (k >= lane) }

  if lane >= lanes { 0 } else { u64.max_value() <<% max(lane, 0) }
}

expect from(-5) == u64.max_value() and from(63) == 1 << 63 and from(64) == 0 and up_to(2) == 7
