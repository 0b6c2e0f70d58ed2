// Finds the short matches of every position in the chains at once, with hardly any branches.
//
// Neighbors in a chain have almost the same candidates. So it goes through the entries in order, 64
// at a time, and copies the bytes at their positions into columns. One vector comparison then tries
// one byte of 64 entries against the candidates that are some number of steps before each.
import masks
import cpu/simd512
import ./chains { Chains, end_padding, offset_mask, search_depth }
import ./commands { Form, min_repeat, window_size }
import ./rows { Row, lanes }

// A position's key is the bytes after its first. The first needn't be compared, since the hash and
// the next two bytes determine it.
const key_size = 16

// A match of this length may really be longer. Its steps lead to the nearest such candidate, whose
// own steps lead to the next, and so on.
pub const limit = 1 + key_size

// The nearest of the longest candidates in each lane, or a length of 0.
pub data Matches { lengths: Row = [0; lanes], steps: Row = [0; lanes] }

// The columns have a tile of entries, and the candidates before the first.
const tile_size = 1024
const column_size = search_depth + tile_size
type Columns = [[u8; column_size]; key_size]

// Returns the length and steps of each entry's near and longest matches, as four bytes. Those are
// only right for the positions from `from` on that have `limit` bytes left.
pub simd fn run(program: [u8], chains: Chains, from: Size) -> List<u32> {
  require chains.base <= from <= program.size - limit

  simd512.enable()
  entries = chains.entries[..]
  keys = program[chains.base + 1..]
  first_offset = u32(from - chains.base)
  var found = List.filled(entries.size, u32(0))
  var columns: Columns = [[0; column_size]; key_size]
  var alive = [u64(0); search_depth]
  var oldest_near: Size = 0, oldest: Size = 0
  for place in search_depth..entries.size - end_padding by lanes {
    at = search_depth + (place - search_depth) / lanes % (tile_size / lanes) * lanes
    if at == search_depth {
      for edit column in columns { column.copy_items(tile_size, 0, search_depth) }
    }

    ahead = entries[place..][..lanes + search_depth]
    copy_keys(edit columns, at, keys, ahead[..lanes])

    // An earlier position only matters as a link from a later one.
    var latest: u32 = 0
    for entry in ahead { latest = max(latest, entry & offset_mask) }
    if latest < first_offset { continue }

    near_depths = depths(entries, place, u32(Form.near_repeat.max_distance), edit oldest_near)
    far_depths = depths(entries, place, window_size, edit oldest)
    (near, longest) = compare(columns, at, near_depths, far_depths, edit alive)
    edit results = found[place..][..lanes]
    for k in 0..lanes {
      results[k] = u32(near.lengths[k])
        | (u32(near.steps[k]) << 8)
        | (u32(longest.lengths[k]) << 16)
        | (u32(longest.steps[k]) << 24)
    }
  }

  found
}

// Returns the near and the longest matches of the entries at a row of places.
pub inline fn matches_at(found: [u32], places: [u32]) -> (Matches, Matches) {
  require places.size == lanes

  var results = [u32(0); lanes], near = Matches {}, longest = Matches {}
  for k in 0..lanes { results[k] = found[places[k]] }
  for k in 0..lanes {
    (near.lengths[k], near.steps[k]) = (u8.wrap(results[k]), u8.wrap(results[k] >> 8))
    (longest.lengths[k], longest.steps[k]) = (u8.wrap(results[k] >> 16), u8(results[k] >> 24))
  }

  (near, longest)
}

// The steps from an entry to the nearest that shares `limit` bytes, or more than a search takes.
pub inline fn link(result: u32) -> Size {
  if u8.wrap(result >> 16) == limit { result >> 24 } else { search_depth + 1 }
}

inline fn copy_keys(edit columns: Columns, at: Size, keys: [u8], entries: [u32]) {
  require at + lanes <= column_size, entries.size == lanes, keys.size >= key_size

  // A position too near the end gets another's key, but it's only a candidate for later ones.
  var gathered = [u8(0); lanes * key_size]
  for k in 0..lanes {
    offset = min(Int(entries[k] & offset_mask), keys.size - key_size)
    gathered[k * key_size..][..key_size].copy_from(keys[offset..][..key_size])
  }

  for column in 0..key_size {
    for k in 0..lanes { columns[column][at + k] = gathered[k * key_size + column] }
  }
}

// Returns how many candidates each of a row of entries has within the window. No entry before
// `oldest` is within it, which only moves forward, so this is a merge of the entries with
// themselves.
inline fn depths(entries: [u32], place: Size, window: u32, edit oldest: Size) -> Row {
  span = entries[place - search_depth..][..search_depth + lanes]
  if masks.bitmask_x64(k => span[search_depth + k] -% span[k] > window) == 0 {
    return [search_depth; lanes]
  }

  var counts = [u8(0); lanes]
  for quarter in 0..4 {
    first = place + 16 * quarter
    own = entries[first..][..16]
    oldest = max(oldest, first - search_depth)
    var left = [u32(0); 16]
    for k in 0..16 { left[k] = u32(first - oldest) + u32(k) }
    loop {
      var earlier = [u32(0); 32], too_old = [u32(0); 16]
      for k, entry in entries[oldest..][..32] { earlier[k] = entry }

      // It's a binary search in each lane. An entry after the lane's own has a negative distance.
      for round in 0..5 {
        for k in 0..16 {
          is_too_old = i32.wrap(own[k] -% earlier[(too_old[k] | (15 >> round)) % 32]) > i32(window)
          too_old[k] = if is_too_old { too_old[k] | (16 >> round) } else { too_old[k] }
        }
      }

      for k in 0..16 { left[k] -= too_old[k] }
      passed =
        min(masks.bitmask_x32(k => i32.wrap(own[15] -% earlier[k]) > i32(window)).count_ones(), 31)
      oldest += passed
      if passed < 31 { break }
    }

    for k in 0..16 { counts[16 * quarter + k] = u8(min(left[k], search_depth)) }
  }

  counts
}

inline fn compare(
  columns: Columns,
  at: Size,
  near_depths: Row,
  far_depths: Row,
  edit alive: [u64; search_depth],
) -> (Matches, Matches) {
  require search_depth <= at <= column_size - lanes

  var deepest: u8 = 0
  for k in 0..lanes { deepest = max(deepest, far_depths[k]) }

  // Few numbers of steps match the start of the key in any lane, and only those go on.
  var near = Matches {}, longest = Matches {}
  var nearest = [[no_candidate; lanes]; first_stage]
  for steps in reverse 1..=Int(deepest) {
    alive[search_depth - steps] = try_steps(columns, 0, at, steps, u64.max_value(), edit nearest)
  }

  for column in 1..first_stage {
    near.keep(nearest[column], 2 + column, near_depths)
    longest.keep(nearest[column], 2 + column, far_depths)
  }

  if not longest.has_length(1 + first_stage) { return (near, longest) }
  var survivors = [u64(0); 2]
  for half in 0..2 {
    tried = rows.from(search_depth - deepest - half * lanes)
    if tried != 0 {
      survivors[half] = tried & masks.bitmask_x64(k => alive[half * lanes + k] != 0)
    }
  }

  for first in first_stage..key_size by later_stage {
    var farther = [[no_candidate; lanes]; later_stage]
    for half in 0..2 {
      var left = replace(edit survivors[half], 0)
      while left != 0 {
        bit = masks.first_set_bit(left)
        index = half * lanes + bit
        matched = try_steps(columns, first, at, search_depth - index, alive[index], edit farther)
        alive[index] = matched
        survivors[half] |= u64(matched != 0) << bit
        left = masks.clear_first_set_bit(left)
      }
    }

    for column in 0..later_stage {
      near.keep(farther[column], 2 + first + column, near_depths)
      longest.keep(farther[column], 2 + first + column, far_depths)
    }

    if not longest.has_length(1 + first + later_stage) { break }
  }

  (near, longest)
}

// The key's columns are compared this many at a time.
const first_stage = 6
const later_stage = 5

const no_candidate: u8 = 255

// Notes these steps as the nearest for each column that a lane of `alive` matches up to. Returns
// the lanes that match them all.
inline fn try_steps<count>(
  columns: Columns,
  first: Size,
  at: Size,
  steps: Size,
  alive: u64,
  edit nearest: [Row; count],
) -> u64 {
  require steps <= search_depth <= at <= column_size - lanes, first + count <= key_size

  var still_alive: u64 = 0
  for k in 0..lanes {
    var is_same = (alive >> k) & 1 == 1
    for column in 0..count {
      is_same &= columns[first + column][at + k] == columns[first + column][at - steps + k]
      nearest[column][k] = if is_same { u8(steps) } else { nearest[column][k] }
    }

    still_alive |= if is_same { u64(1) << k } else { 0 }
  }

  still_alive
}

inline fn Matches.has_length(self, length: Size) -> Bool {
  masks.bitmask_x64(k => @lengths[k] == u8(length)) != 0
}

// Takes the candidates of this length that are within the window.
inline fn Matches.keep(edit self, steps: Row, length: Size, depths: Row) {
  for k in 0..lanes {
    @lengths[k] = if steps[k] <= depths[k] { u8(length) } else { @lengths[k] }
    @steps[k] = if steps[k] <= depths[k] { steps[k] } else { @steps[k] }
  }
}
