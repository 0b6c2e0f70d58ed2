// The packer works on 64 positions at a time. A row has a byte for each, and fits one or two vector
// registers.
import masks

pub const lanes = 64
pub type Row = [u8; lanes]
pub type Lane = masks.Lane64

pub inline fn load(bytes: [u8], at: Size) -> Row {
  require at + lanes <= bytes.size
  claim every k in 0..lanes { result[k] == bytes[at + k] }

  var row = [u8(0); lanes]
  for k in 0..lanes { row[k] = bytes[at + k] }
  row
}

pub inline fn store(edit bytes: [u8], at: Size, row: Row) {
  require at + lanes <= bytes.size
  claim every i in 0..bytes.size {
    bytes[i] == if at <= i < at + lanes { row[i - at] } else { (old bytes)[i] }
  }

  for k in 0..lanes { bytes[at + k] = row[k] }
}

// Moves each byte to a later lane, and fills the first lanes.
pub inline fn shifted(row: Row, count: Size, fill: u8) -> Row {
  claim every k in 0..lanes {
    result[k] == if k >= count { row[k - count] } else { fill }
  }

  var moved = [u8(0); lanes]
  for k in 0..lanes {
    moved[k] = if k >= count { row[k - count] } else { fill }
  }

  moved
}

pub table Operation | identity: u8 {
  sum               | 0
  least             | 255
  greatest          | 0
}

pub inline fn Operation.apply(self, a: u8, b: u8) -> u8 {
  match self {
    :sum => a +% b
    :least => min(a, b)
    :greatest => max(a, b)
  }
}

// Combines each lane with all those before it. A sum is modulo 256.
pub inline fn running(row: Row, operation: Operation) -> Row {
  claim result[0] == row[0]
  claim every k in 1..lanes { result[k] == operation.apply(result[k - 1], row[k]) }

  var totals = row
  for step in 0..6 {
    invariant every k in 0..lanes {
      totals[k] == combined(row, operation, k + 1 - (1 << step), k + 1)
    }

    earlier = shifted(totals, 1 << step, operation.identity)
    for k in 0..lanes { totals[k] = operation.apply(totals[k], earlier[k]) }
    prove every k in 0..lanes {
      totals[k] == combined(row, operation, k + 1 - 2 * (1 << step), k + 1)
    } by {
      stretches_join(row, operation, k + 1 - 2 * (1 << step), k + 1 - (1 << step), k + 1)
    }
  }

  prove every k in 0..lanes { totals[k] == combined(row, operation, 0, k + 1) } by {
    stretches_join(row, operation, k + 1 - lanes, 0, k + 1)
  }

  totals
}

spec fn combined(row: Row, operation: Operation, from: Int, to: Int) -> u8 {
  decreases to

  if to <= max(from, 0) { return operation.identity }
  operation.apply(combined(row, operation, from, to - 1), row.get(to - 1) else 0)
}

proof fn stretches_join(row: Row, operation: Operation, from: Int, middle: Int, to: Int) {
  require from <= middle <= to
  claim combined(row, operation, from, to)
    == operation.apply(combined(row, operation, middle, to), combined(row, operation, from, middle))
  decreases to - middle

  if middle < to { stretches_join(row, operation, from, middle, to - 1) }
}

expect running([1; lanes], :sum)[..] == List.filled_by(lanes, k => u8(k + 1))

// The mask of this lane and those before it.
pub inline fn up_to(lane: Lane) -> u64 { u64.max_value() >> (lanes - 1 - lane) }

// The mask of the lanes from this one on. It may be before the first lane, or after the last.
pub inline fn from(lane: Int) -> u64 {
  claim every k in 0..lanes { has_bit(result, k) == (k >= lane) }

  if lane >= lanes { 0 } else { u64.max_value() <<% max(lane, 0) }
}

expect from(-5) == u64.max_value() and from(63) == 1 << 63 and from(64) == 0 and up_to(2) == 7
