// Finds the short matches of every position in the chains at once, with hardly any branches.
//
// Neighbors in a chain have almost the same candidates. So it goes through the entries in order, 64
// at a time, and copies the bytes at their positions into columns. One vector comparison then tries
// one byte of 64 entries against the candidates that are some number of steps before each.
import masks
import cpu/simd512
import ./chains {
  Chains, are_rising, candidate_is_real, end_padding, gap, gaps_add_up, offset_mask, search_depth,
}
import ./commands { min_repeat, near_window, window_size }
import ./meaning
import ./rows { Row, lanes }

part proofs/sweep

// A position's key is the bytes after its first. The first needn't be compared, since the hash and
// the next two bytes determine it.
const key_size = 16

// A match of this length may really be longer. Its steps lead to the nearest such candidate, whose
// own steps lead to the next, and so on.
pub const limit = 1 + key_size

// The nearest of the longest candidates in each lane, or a length of 0.
pub data Matches { lengths: Row = [0; lanes], steps: Row = [0; lanes] }

// The columns have a tile of entries, and the candidates before the first.
const tile_size = 1024
const column_size = search_depth + tile_size
type Columns = [[u8; column_size]; key_size]

// Whether a place has no match, or else one of just this length, with a candidate in the window.
pub spec fn is_real(
  program: [u8],
  chains: Chains,
  place: Int,
  window: Int,
  length: Int,
  steps: Int,
) -> Bool {
  (at, distance) = (chains.position(place), gap(chains.entries, place - steps, place))
  length == 0
    or (0 < steps <= search_depth
      and 0 < distance <= min(window, at)
      and min_repeat <= length == min(meaning.match_end(program, at, distance) - at, limit))
}

// Whether the four bytes that `run` returns for a place are right.
pub spec fn is_result(program: [u8], chains: Chains, place: Int, result: u32) -> Bool {
  is_real(program, chains, place, near_window, byte_of(result, 0), byte_of(result, 1))
    and is_real(program, chains, place, window_size, byte_of(result, 2), byte_of(result, 3))
}

pub spec fn byte_of(result: u32, index: Int) -> Int {
  require 0 <= index < 4

  (result >> (8 * index)) % 256
}

// Whether `found` is right for the places before `to`.
pub spec fn are_results(found: [u32], program: [u8], chains: Chains, from: Int, to: Int) -> Bool {
  found.size == chains.entries.size and every place in 0..found.size {
    link(found[place]) > 0
      and if place < to
          and chains.has(place)
          and from <= chains.position(place) <= program.size - limit {
            is_result(program, chains, place, found[place])
          }
  }
}

// Returns the length and steps of each entry's near and longest matches, as four bytes. Those are
// only right for the positions from `from` on that have `limit` bytes left.
pub simd fn run(program: [u8], chains: Chains, from: Size) -> List<u32> {
  require chains.base <= from <= program.size - limit
  proved require chains.are_of(program) and from <= chains.end()
  claim are_results(result, program, chains, from, result.size)
  claim never panics

  simd512.enable()
  entries = chains.entries[..]
  keys = program[chains.base + 1..]
  first_offset = u32(from - chains.base)
  var found = List.filled(entries.size, u32(0))
  var columns: Columns = [[0; column_size]; key_size]
  var alive = [u64(0); search_depth]
  var oldest_near: Size = 0, oldest: Size = 0
  for place in search_depth..entries.size - end_padding by lanes {
    at = search_depth + (place - search_depth) / lanes % (tile_size / lanes) * lanes
    prove at == search_depth + (place - search_depth) % tile_size
    if at == search_depth { start_tile(edit columns) }

    ahead = entries[place..][..lanes + search_depth]
    copy_keys(edit columns, at, keys, ahead[..lanes])
    prove has_keys(
      columns,
      keys,
      entries,
      max(place - search_depth, search_depth),
      place + lanes,
      at - place,
    )

    // An earlier position only matters as a link from a later one.
    var latest: u32 = 0
    for entry in ahead { latest = max(latest, entry & offset_mask) }

    proof stays_oldest(entries, place, place + lanes, near_window, oldest_near)
    proof stays_oldest(entries, place, place + lanes, window_size, oldest)
    if latest < first_offset { continue }

    near_depths = depths(entries, place, near_window, edit oldest_near)
    far_depths = depths(entries, place, window_size, edit oldest)

    (near, longest) = compare(columns, at, near_depths, far_depths, edit alive)
    prove every k in 0..lanes {
      if chains.has(place + k) and chains.position(place + k) + limit <= program.size {
        is_real(program, chains, place + k, near_window, near.lengths[k], near.steps[k])
          and is_real(program, chains, place + k, window_size, longest.lengths[k], longest.steps[k])
      }
    } by {
      if near.lengths[k] > 0 {
        columns_show_match(
          program,
          chains,
          columns,
          place + k,
          at + k,
          near_window,
          near.lengths[k],
          near.steps[k],
        )
      }

      if longest.lengths[k] > 0 {
        columns_show_match(
          program,
          chains,
          columns,
          place + k,
          at + k,
          window_size,
          longest.lengths[k],
          longest.steps[k],
        )
      }
    }

    edit results = found[place..][..lanes]
    for k in 0..lanes {
      results[k] = as_result(near.lengths[k], near.steps[k], longest.lengths[k], longest.steps[k])
    }
  }

  found
}

inline fn as_result(a: u8, b: u8, c: u8, d: u8) -> u32 {
  claim byte_of(result, 0) == a and byte_of(result, 1) == b
  claim byte_of(result, 2) == c and byte_of(result, 3) == d

  u32(a) | (u32(b) << 8) | (u32(c) << 16) | (u32(d) << 24)
}

// Returns the near and the longest matches of the entries at a row of places.
pub inline fn matches_at(found: [u32], places: [u32]) -> (Matches, Matches) {
  require places.size == lanes
  claim every k in 0..lanes {
    found.get(places[k]) is some(bytes)
      and (result.0.lengths[k], result.0.steps[k]) == (byte_of(bytes, 0), byte_of(bytes, 1))
      and (result.1.lengths[k], result.1.steps[k]) == (byte_of(bytes, 2), byte_of(bytes, 3))
  }

  var results = [u32(0); lanes], near = Matches {}, longest = Matches {}
  for k in 0..lanes { results[k] = found[places[k]] }
  for k in 0..lanes {
    (near.lengths[k], near.steps[k]) = (u8.wrap(results[k]), u8.wrap(results[k] >> 8))
    (longest.lengths[k], longest.steps[k]) = (u8.wrap(results[k] >> 16), u8(results[k] >> 24))
  }

  (near, longest)
}

// The steps from an entry to the nearest that shares `limit` bytes, or more than a search takes.
pub inline fn link(result: u32) -> Size {
  if u8.wrap(result >> 16) == limit { result >> 24 } else { search_depth + 1 }
}

// Keeps the last tile's end, which has the candidates for the next one's start.
inline fn start_tile(edit columns: Columns) {
  claim every column in 0..key_size {
    every at in 0..search_depth { columns[column][at] == (old columns)[column][tile_size + at] }
  }

  for edit column in columns { column.copy_items(tile_size, 0, search_depth) }
}

inline fn copy_keys(edit columns: Columns, at: Size, keys: [u8], entries: [u32]) {
  require at + lanes <= column_size, entries.size == lanes, keys.size >= key_size
  claim has_keys(columns, keys, entries, 0, lanes, at)
  claim every column in 0..key_size {
    every i in 0..at { columns[column][i] == (old columns)[column][i] }
  }

  // A position too near the end gets another's key, but it's only a candidate for later ones.
  var gathered = [u8(0); lanes * key_size]
  for k in 0..lanes {
    invariant every i in 0..k * key_size {
      gathered[i]
        == keys[min(entries[i / key_size] & offset_mask, keys.size - key_size) + i % key_size]
    }

    offset = min(Int(entries[k] & offset_mask), keys.size - key_size)
    gathered[k * key_size..][..key_size].copy_from(keys[offset..][..key_size])
  }

  for column in 0..key_size {
    for k in 0..lanes { columns[column][at + k] = gathered[k * key_size + column] }
  }
}

// Returns how many candidates each of a row of entries has within the window. No entry before
// `oldest` is within it, which only moves forward, so this is a merge of the entries with
// themselves.
inline fn depths(entries: [u32], place: Size, window: u32, edit oldest: Size) -> Row {
  proved require are_rising(entries) and search_depth <= place <= entries.size - end_padding
  proved require window <= window_size and is_oldest(entries, place, window, oldest)
  claim every k in 0..lanes { result[k] == depth(entries, place + k, window) }
  claim is_oldest(entries, place + lanes, window, oldest)

  span = entries[place - search_depth..][..search_depth + lanes]
  if masks.bitmask_x64(k => span[search_depth + k] -% span[k] > window) == 0 {
    proof stays_oldest(entries, place, place + lanes, window, oldest)
    prove every k in 0..lanes { gap(entries, place + k - search_depth, place + k) <= window }
    return [search_depth; lanes]
  }

  var counts = [u8(0); lanes]
  for quarter in 0..4 {
    invariant is_oldest(entries, place + 16 * quarter, window, oldest)
    invariant every k in 0..16 * quarter { counts[k] == depth(entries, place + k, window) }

    first = place + 16 * quarter
    own = entries[first..][..16]
    spec last_edge = cutoff(entries, first, 15, window)
    prove every k in 0..16 { oldest <= cutoff(entries, first, k, window) <= last_edge } by {
      cutoffs_rise(entries, first, k, window, oldest)
    }

    prove every k in 0..16 {
      min(first + k - cutoff(entries, first, k, window), search_depth)
        == depth(entries, first + k, window)
    } by {
      cutoffs_rise(entries, first, k, window, oldest)
    }

    proof cutoffs_rise(entries, first, 15, window, oldest)
    prove oldest <= first

    oldest = max(oldest, first - search_depth)
    var left = [u32(0); 16]
    for k in 0..16 { left[k] = u32(first - oldest) + u32(k) }
    loop {
      invariant first - search_depth <= oldest <= last_edge
      invariant every k in 0..16 {
        left[k] == first + k - min(cutoff(entries, first, k, window), oldest)
      }

      decreases last_edge - oldest

      var earlier = [u32(0); 32], too_old = [u32(0); 16]
      for k, entry in entries[oldest..][..32] { earlier[k] = entry }
      prove every k in 0..16 {
        every j in 0..32 {
          (i32.wrap(own[k] -% earlier[j]) > i32(window))
            == (oldest + j < cutoff(entries, first, k, window))
        }
      } by {
        is_too_old_before_cutoff(entries, first, k, window, oldest + j)
      }

      // It's a binary search in each lane. An entry after the lane's own has a negative distance.
      for round in 0..5 {
        invariant every k in 0..16 {
          too_old[k] == top_bits(cutoff(entries, first, k, window) - oldest, round)
        }

        for k in 0..16 {
          invariant every j in 0..16 {
            too_old[j] == top_bits(cutoff(entries, first, j, window) - oldest, round + Int(j < k))
          }

          proof next_bit(cutoff(entries, first, k, window) - oldest, round, too_old[k])
          is_too_old = i32.wrap(own[k] -% earlier[(too_old[k] | (15 >> round)) % 32]) > i32(window)
          too_old[k] = if is_too_old { too_old[k] | (16 >> round) } else { too_old[k] }
        }
      }

      for k in 0..16 { left[k] -= too_old[k] }
      passing = masks.bitmask_x32(k => i32.wrap(own[15] -% earlier[k]) > i32(window))
      proof counts_low_bits(passing, min(last_edge - oldest, 32))
      passed = min(passing.count_ones(), 31)
      oldest += passed
      if passed < 31 { break }
    }

    for k in 0..16 { counts[16 * quarter + k] = u8(min(left[k], search_depth)) }
  }

  counts
}

inline fn compare(
  columns: Columns,
  at: Size,
  near_depths: Row,
  far_depths: Row,
  edit alive: [u64; search_depth],
) -> (Matches, Matches) {
  require search_depth <= at <= column_size - lanes
  proved require every k in 0..lanes { near_depths[k] <= far_depths[k] <= search_depth }
  claim result.0.are_from(columns, at, near_depths, key_size)
  claim result.1.are_from(columns, at, far_depths, key_size)

  var deepest: u8 = 0
  for k in 0..lanes {
    invariant deepest <= search_depth and every j in 0..k { far_depths[j] <= deepest }

    deepest = max(deepest, far_depths[k])
  }

  // Few numbers of steps match the start of the key in any lane, and only those go on.
  var near = Matches {}, longest = Matches {}
  var nearest = [[no_candidate; lanes]; first_stage]
  for steps in reverse 1..Int(deepest) + 1 {
    invariant are_nearest(nearest, columns, at, 0, steps, deepest)
    invariant every index in search_depth - deepest..search_depth + 1 - steps {
      are_alive(alive[index], columns, at, search_depth - index, first_stage)
    }

    alive[search_depth - steps] = try_steps(columns, 0, at, steps, u64.max_value(), edit nearest)
  }

  for column in 1..first_stage {
    invariant near.are_from(columns, at, near_depths, column) and near.are_within(longest)
    invariant longest.are_from(columns, at, far_depths, column)

    near.keep(nearest[column], 2 + column, near_depths)
    longest.keep(nearest[column], 2 + column, far_depths)
  }

  if not longest.has_length(1 + first_stage) { return (near, longest) }
  var survivors = [u64(0); 2]
  for half in 0..2 {
    invariant every index in 0..half * lanes {
      is_tracked(
        survives(survivors, index),
        alive[index],
        columns,
        at,
        search_depth - index,
        deepest,
        first_stage,
      )
    }

    invariant every later in half..2 { survivors[later] == 0 }

    tried = rows.from(search_depth - deepest - half * lanes)
    if tried != 0 {
      survivors[half] = tried & masks.bitmask_x64(k => alive[half * lanes + k] != 0)
    }
  }

  for first in first_stage..key_size by later_stage {
    invariant near.are_from(columns, at, near_depths, first) and near.are_within(longest)
    invariant longest.are_from(columns, at, far_depths, first)
    invariant every index in 0..search_depth {
      is_tracked(
        survives(survivors, index),
        alive[index],
        columns,
        at,
        search_depth - index,
        deepest,
        first,
      )
    }

    var farther = [[no_candidate; lanes]; later_stage]
    for half in 0..2 {
      invariant are_nearest(farther, columns, at, first, search_depth + 1 - half * lanes, deepest)
      invariant every index in 0..search_depth {
        done = if index < half * lanes { first + later_stage } else { first }
        is_tracked(
          survives(survivors, index),
          alive[index],
          columns,
          at,
          search_depth - index,
          deepest,
          done,
        )
      }

      survivors[half] = try_survivors(
        columns,
        first,
        at,
        half,
        survivors[half],
        edit alive,
        edit farther,
        proof_only(deepest),
      )
    }

    for column in 0..later_stage {
      invariant near.are_from(columns, at, near_depths, first + column) and near.are_within(longest)
      invariant longest.are_from(columns, at, far_depths, first + column)

      near.keep(farther[column], 2 + first + column, near_depths)
      longest.keep(farther[column], 2 + first + column, far_depths)
    }

    if not longest.has_length(1 + first + later_stage) { break }
  }

  (near, longest)
}

// Compares the next columns for half of the numbers of steps, and returns those that still survive.
inline fn try_survivors(
  columns: Columns,
  first: Size,
  at: Size,
  half: Size,
  survivors: u64,
  edit alive: [u64; search_depth],
  edit nearest: [Row; later_stage],
  deepest: ProofOnly<u8>,
) -> u64 {
  require search_depth <= at <= column_size - lanes, first + later_stage <= key_size, half < 2
  spec low = half * lanes
  proved require are_nearest(nearest, columns, at, first, search_depth + 1 - low, deepest)
  proved require every index in low..low + lanes {
    is_tracked(
      has_bit(survivors, index - low),
      alive[index],
      columns,
      at,
      search_depth - index,
      deepest,
      first,
    )
  }

  claim are_nearest(nearest, columns, at, first, search_depth + 1 - low - lanes, deepest)
  claim every index in 0..search_depth {
    if low <= index < low + lanes {
      is_tracked(
        has_bit(result, index - low),
        alive[index],
        columns,
        at,
        search_depth - index,
        deepest,
        first + later_stage,
      )
    } else {
      alive[index] == (old alive)[index]
    }
  }

  var left = survivors, kept: u64 = 0
  spec var tried = 0
  while left != 0 {
    invariant 0 <= tried <= lanes
    invariant are_nearest(nearest, columns, at, first, search_depth + 1 - low - tried, deepest)
    invariant every k in 0..lanes {
      has_bit(left, k) == (k >= tried and has_bit(survivors, k))
        and if k >= tried { not has_bit(kept, k) }
    }

    invariant every index in 0..search_depth {
      if low <= index < low + tried {
        is_tracked(
          has_bit(kept, index - low),
          alive[index],
          columns,
          at,
          search_depth - index,
          deepest,
          first + later_stage,
        )
      } else {
        alive[index] == (old alive)[index]
      }
    }

    bit = masks.first_set_bit(left)
    index = half * lanes + bit
    prove every steps in search_depth + 1 - index..search_depth + 1 - low - tried {
      steps > deepest or are_alive(0, columns, at, steps, first)
    }

    prove are_nearest(nearest, columns, at, first, search_depth + 1 - index, deepest)
    matched = try_steps(columns, first, at, search_depth - index, alive[index], edit nearest)
    alive[index] = matched
    kept |= u64(matched != 0) << bit
    left = masks.clear_first_set_bit(left)
    spec tried = bit + 1
  }

  kept
}

// The key's columns are compared this many at a time.
const first_stage = 6
const later_stage = 5

const no_candidate: u8 = 255

// Notes these steps as the nearest for each column that a lane of `alive` matches up to. Returns
// the lanes that match them all.
inline fn try_steps<count>(
  columns: Columns,
  first: Size,
  at: Size,
  steps: Size,
  alive: u64,
  edit nearest: [Row; count],
) -> u64 {
  require steps <= search_depth <= at <= column_size - lanes, first + count <= key_size
  proved require are_alive(alive, columns, at, steps, first)
  claim are_alive(result, columns, at, steps, first + count)
  claim every column in 0..count {
    every k in 0..lanes {
      nearest[column][k]
        == if shared(columns, at + k, steps) > first + column {
          steps
        } else {
          (old nearest)[column][k]
        }
    }
  }

  var still_alive: u64 = 0
  for k in 0..lanes {
    var is_same = (alive >> k) & 1 == 1
    for column in 0..count {
      invariant is_same == (shared(columns, at + k, steps) >= first + column)
      invariant every c in 0..count {
        every j in 0..lanes {
          is_done = j < k or (j == k and c < column)
          nearest[c][j]
            == if is_done and shared(columns, at + j, steps) > first + c {
              steps
            } else {
              (old nearest)[c][j]
            }
        }
      }

      is_same &= columns[first + column][at + k] == columns[first + column][at - steps + k]
      nearest[column][k] = if is_same { u8(steps) } else { nearest[column][k] }
    }

    still_alive |= if is_same { u64(1) << k } else { 0 }
  }

  still_alive
}

inline fn Matches.has_length(self, length: Size) -> Bool {
  masks.bitmask_x64(k => @lengths[k] == u8(length)) != 0
}

// Takes the candidates of this length that are within the window.
inline fn Matches.keep(edit self, steps: Row, length: Size, depths: Row) {
  claim every k in 0..lanes {
    if steps[k] <= depths[k] {
      @lengths[k] == length and @steps[k] == steps[k]
    } else {
      @lengths[k] == (old @lengths)[k] and @steps[k] == (old @steps)[k]
    }
  }

  for k in 0..lanes {
    @lengths[k] = if steps[k] <= depths[k] { u8(length) } else { @lengths[k] }
    @steps[k] = if steps[k] <= depths[k] { steps[k] } else { @steps[k] }
  }
}
