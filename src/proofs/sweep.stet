// Why the sweep's matches are real, and go as far as they can.
part of sweep

// The first place whose entry is within the window of this one's, if it's among the last `count`.
spec fn first_within(entries: [u32], place: Int, window: Int, count: Int) -> Int {
  opaque

  claim place - max(count, 0) <= result <= place
  claim if window >= 0 { gap(entries, result, place) <= window }
  claim every early in place - count..result { gap(entries, early, place) > window }

  if count <= 0 { return place }
  if gap(entries, place - count, place) <= window { return place - count }
  first_within(entries, place, window, count - 1)
}

// How many candidates a place has within the window.
spec fn depth(entries: [u32], place: Int, window: Int) -> Int {
  place - first_within(entries, place, window, search_depth)
}

// The first candidate of a place that's in a row of 16, among those of the whole row.
spec fn cutoff(entries: [u32], first: Int, lane: Int, window: Int) -> Int {
  first_within(entries, first + lane, window, search_depth + lane)
}

proof fn is_too_old_before_cutoff(entries: [u32], first: Int, lane: Int, window: Int, other: Int) {
  require are_rising(entries), search_depth <= first <= entries.size - 64, 0 <= lane < 16
  require 0 <= window <= window_size, first - search_depth <= other < first + 64
  claim (i32.wrap(entries[first + lane] -% entries[other]) > window)
    == (other < cutoff(entries, first, lane, window))

  (place, edge) = (first + lane, cutoff(entries, first, lane, window))
  if edge <= other <= place { gaps_add_up(entries, edge, other, place) }
}

proof fn stays_too_old(entries: [u32], old_place: Int, place: Int, later: Int, window: Int) {
  require are_rising(entries), 0 <= old_place <= place <= later < entries.size
  require later - old_place <= 2 * search_depth, gap(entries, old_place, place) > window
  claim gap(entries, old_place, later) > window
}

// Whether no candidate of this place or a later one comes before `oldest`.
spec fn is_oldest(entries: [u32], place: Int, window: Int, oldest: Int) -> Bool {
  oldest <= place - search_depth or (oldest <= place and gap(entries, oldest - 1, place) > window)
}

proof fn stays_oldest(entries: [u32], place: Int, later: Int, window: Int, oldest: Int) {
  require are_rising(entries), search_depth <= place <= later <= place + lanes, later < entries.size
  require is_oldest(entries, place, window, oldest)
  claim is_oldest(entries, later, window, oldest)

  if oldest > place - search_depth { stays_too_old(entries, oldest - 1, place, later, window) }
}

proof fn cutoffs_rise(entries: [u32], first: Int, lane: Int, window: Int, oldest: Int) {
  require are_rising(entries), search_depth <= first <= entries.size - 64, 0 <= lane < 16
  require window >= 0, is_oldest(entries, first, window, oldest)

  spec edge = cutoff(entries, first, lane, window)
  claim oldest <= edge <= cutoff(entries, first, 15, window)
  claim min(first + lane - edge, search_depth) == depth(entries, first + lane, window)
  claim is_oldest(entries, first + 16, window, edge)

  (place, last_edge) = (first + lane, cutoff(entries, first, 15, window))
  if edge < oldest {
    gaps_add_up(entries, edge, oldest - 1, place)
    stays_too_old(entries, oldest - 1, first, place, window)
  }

  if last_edge < edge { stays_too_old(entries, last_edge, place, first + 15, window) }
  if edge < place - search_depth { gaps_add_up(entries, edge, place - search_depth, place) }
}

// What a binary search for a count of up to 31 has found after some rounds.
spec fn top_bits(count: Int, rounds: Int) -> Int {
  opaque

  claim if rounds <= 0 { result == 0 }
  claim if rounds == 5 { result == max(min(count, 31), 0) }

  whole = max(min(count, 31), 0)
  match rounds {
    1 => whole / 16 * 16
    2 => whole / 8 * 8
    3 => whole / 4 * 4
    4 => whole / 2 * 2
    5 => whole
    else => 0
  }
}

proof fn next_bit(count: Int, round: Int, found: u32) {
  require 0 <= round < 5, found == top_bits(count, round)
  claim top_bits(count, round + 1)
    == if (found | (15 >> round)) % 32 < count { found | (16 >> round) } else { found }
}

proof fn counts_low_bits(mask: u32, count: Int) {
  require 0 <= count <= 32, every k in 0..32 { has_bit32(mask, k) == (k < count) }
  claim mask.count_ones() == count by bits
}

// How many columns match those `steps` before, until one doesn't.
spec fn shared(columns: Columns, at: Int, steps: Int) -> Int {
  first_difference(columns, at, steps, 0)
}

spec fn first_difference(columns: Columns, at: Int, steps: Int, column: Int) -> Int {
  opaque

  require 0 <= column <= key_size
  claim column <= result <= key_size
  claim every c in column..result { columns[c].get(at) == columns[c].get(at - steps) }
  claim if result < key_size { columns[result].get(at) != columns[result].get(at - steps) }
  decreases key_size - column

  if column == key_size or columns[column].get(at) != columns[column].get(at - steps) {
    return column
  }

  first_difference(columns, at, steps, column + 1)
}

// Whether the mask has just the lanes that share `done` columns with their candidates.
spec fn are_alive(mask: u64, columns: Columns, at: Int, steps: Int, done: Int) -> Bool {
  every k in 0..lanes { has_bit(mask, k) == (shared(columns, at + k, steps) >= done) }
}

spec fn survives(survivors: [u64; 2], index: Int) -> Bool {
  if index < lanes { has_bit(survivors[0], index) } else { has_bit(survivors[1], index - lanes) }
}

// Whether a number of steps either survives `done` columns with this mask, or is out of the race.
spec fn is_tracked(
  is_survivor: Bool,
  mask: u64,
  columns: Columns,
  at: Int,
  steps: Int,
  deepest: Int,
  done: Int,
) -> Bool {
  if is_survivor {
    return steps <= deepest and are_alive(mask, columns, at, steps, done)
  }

  steps > deepest or are_alive(0, columns, at, steps, done)
}

// Whether each row has the nearest of the candidates `from..=deepest` that share one more column.
spec fn are_nearest(
  nearest: [Row],
  columns: Columns,
  at: Int,
  first: Int,
  from: Int,
  deepest: Int,
) -> Bool {
  every column in 0..nearest.size {
    every k in 0..lanes {
      found = nearest[column][k]
      (found == no_candidate or (found >= from and shared(columns, at + k, found) > first + column))
        and every steps in from..deepest + 1 {
          if steps < found { shared(columns, at + k, steps) <= first + column }
        }
    }
  }
}

// Whether each match is with a candidate, and is as long as the first `done` columns show.
spec fn Matches.are_from(self, columns: Columns, at: Int, depths: Row, done: Int) -> Bool {
  every k in 0..lanes {
    @lengths[k] == 0
      or (1 <= @steps[k] <= depths[k]
        and min_repeat <= @lengths[k] == 1 + min(shared(columns, at + k, @steps[k]), done))
  }
}

// Whether the near matches are no longer than the longest, which have more candidates.
spec fn Matches.are_within(self, longest: Matches) -> Bool {
  every k in 0..lanes { @lengths[k] <= longest.lengths[k] }
}

// Whether the columns hold the keys of the places `from..to`, each `shift` farther on.
spec fn has_keys(
  columns: Columns,
  keys: [u8],
  entries: [u32],
  from: Int,
  to: Int,
  shift: Int,
) -> Bool {
  every column in 0..key_size {
    every at in from + shift..to + shift {
      offset = min((entries.get(at - shift) else 0) & offset_mask, keys.size - key_size)
      columns[column].get(at) == keys.get(offset + column)
    }
  }
}

proof fn columns_show_match(
  program: [u8],
  chains: Chains,
  columns: Columns,
  place: Int,
  at: Int,
  window: Int,
  length: Int,
  steps: Int,
) {
  spec keys = program[chains.base + 1..]

  require chains.are_of(program), chains.has(place), chains.position(place) + limit <= program.size
  require has_keys(
    columns,
    keys,
    chains.entries,
    max(place - search_depth, search_depth),
    place + 1,
    at - place,
  )
  require search_depth <= at < column_size, 0 <= window <= window_size
  require 1 <= steps <= depth(chains.entries, place, window)
  require min_repeat <= length == 1 + shared(columns, at, steps)

  claim is_real(program, chains, place, window, length, steps)

  gaps_add_up(chains.entries, place - depth(chains.entries, place, window), place - steps, place)
  candidate_is_real(chains, program, place, steps)
  (own, earlier) = (chains.position(place), chains.position(place - steps))
  prove every column in 0..key_size {
    columns[column].get(at) == program[own + 1 + column]
      and columns[column].get(at - steps) == program[earlier + 1 + column]
  }
}
