// Searches the hash chains for each position's matches, 64 positions at a time.
//
// A position keeps what's left of the previous one's match, unless a candidate is longer. Then it
// takes the nearest of the longest.
import masks
import cpu/simd512
import ./chains { Chains, search_depth }
import ./commands { min_repeat, near_window, window_size }
import ./match_table { Block, Carried, Track, end_offset }
import ./rows { Row, lanes }
import ./sweep

// While this much is left of an earlier position's match, it's used with no search. So a long
// stretch of repetitive input isn't compared again at each position, which would be quadratic.
const long_enough = 96

// With less of a match left than this, `next_chance` costs more than the searches that it spares.
const worth_skipping = 8

// Repetitive data needs so few searches that a sweep would be wasted, so that waits until they have
// fallen behind it. Work is counted in candidates: for starting a search, and for sweeping a group.
const search_work = 10
const sweep_work = 8 * lanes
const work_before_sweeping = 8000

// The bytes up to `end` equal those `distance` back. With fewer than three left, it's no match.
type Match { end: Size = 0, distance: Size = 1 }

// The search for one kind of match. It can't be beaten before `chance`, which was worked out when
// the match ended at `chance_end`. The rows have the ends of this group's new matches, and how many
// steps along their chains they were found.
type Best {
  carried: Match,  // what the group inherits
  end: Size,
  chance: Size = 0,
  chance_end: Size = 0,
  tried: Size = 0,  // how many candidates the last search tried
  ends: Row = [0; lanes],
  steps: Row = [0; lanes],
}

inline fn Best.new(program: [u8], at: Size, inherited: Size?) -> Best {
  carried = inherited.map(distance => Match { end: match_end(program, at, distance), distance })
    else Match {}
  Best { carried, end: carried.end }
}

// The chains that a search of `from..to` needs.
pub fn chains_for(program: [u8], from: Size, to: Size) -> Chains {
  Chains(program, from, to + long_enough)
}

// Sets the block's groups for the positions `from..to`.
pub simd fn fill(
  edit block: Block,
  program: [u8],
  chains: Chains,
  from: Size,
  to: Size,
  inherited: Carried,
) {
  proved require chains.are_of(program) and chains.end() >= min(to, program.size - 2)

  simd512.enable()
  var near = Best(program, from, inherited.near), longest = Best(program, from, inherited.longest)
  var swept = List<u32>(), excess_work: Size = 0
  for start in from..to by lanes {
    has_keys = start + lanes + sweep.limit <= program.size
    if excess_work > work_before_sweeping and swept.is_empty() and has_keys {
      swept = sweep.run(program, chains, start)
    }

    if swept.is_empty() or not has_keys or longest.end >= start + lanes + long_enough {
      (near.ends, longest.ends) = ([0; lanes], [0; lanes])
      all = ~rows.from(program.size - min_repeat + 1 - start)
      work =
        search_lanes(edit near, edit longest, program, chains, start, all, all, min_repeat, _ => 1)
      excess_work = max(excess_work + work - sweep_work, 0)
    } else {
      (short_near, short_longest) =
        sweep.matches_at(swept, chains.places[start - chains.from..][..lanes])
      near_lanes = near.start_from(short_near)
      far_lanes = longest.start_from(short_longest)
      links = swept[..]
      _ = search_lanes(
        edit near,
        edit longest,
        program,
        chains,
        start,
        near_lanes,
        far_lanes,
        sweep.limit,
        place => sweep.link(links[place]),
      )
      near.drop_unsearched(longest.inherited_ends(start))
    }

    near_track = near.record(edit block, chains, start)
    longest_track = longest.record(edit block, chains, start)
    block.set_group(start, near_track, longest_track, longest.end)
  }
}

// Takes the sweep's matches, and returns the lanes where it reached its limit.
inline fn Best.start_from(edit self, short: sweep.Matches) -> u64 {
  for k in 0..lanes {
    length = short.lengths[k]
    @ends[k] = if 0 < length < sweep.limit { u8(k) + length } else { 0 }
  }

  @steps = short.steps
  masks.bitmask_x64(k => short.lengths[k] == sweep.limit)
}

// Returns the end of the match that each lane inherits.
inline fn Best.inherited_ends(self, start: Size) -> Row {
  rows.running(rows.shifted(@ends, 1, end_offset(@carried.end, start)), :greatest)
}

// The sweep looks at every position, even where a match is `long_enough`.
inline fn Best.drop_unsearched(edit self, longest_ends: Row) {
  for k in 0..lanes {
    @ends[k] = if longest_ends[k] < u8(k + long_enough) { @ends[k] } else { 0 }
  }
}

// Searches the given lanes for matches of `shortest` bytes or more, and returns the work that it
// did. `link` gives the steps from a place to the next candidate.
inline fn search_lanes(
  edit near: Best,
  edit longest: Best,
  program: [u8],
  chains: Chains,
  start: Size,
  near_lanes: u64,
  far_lanes: u64,
  shortest: Size,
  link: fn(Size) -> Size,
) -> Size {
  var pending = far_lanes, work: Size = 0
  while pending != 0 {
    resume = max(longest.end - long_enough + 1, min(near.chance, longest.chance))
    pending &= rows.from(resume - start) & (near_lanes | rows.from(longest.chance - start))
    if pending == 0 { break }
    lane = masks.first_set_bit(pending)
    pending = masks.clear_first_set_bit(pending)

    at = start + lane
    is_far_due = longest.is_due(program, chains, at, window_size)
    if not is_far_due and near.end == longest.end { near.chance = longest.chance }
    if not is_far_due and not near.is_due(program, chains, at, near_window) { continue }

    steps = near.improve(program, chains, at, link(chains.place(at)), near_window, shortest, link)
    if near.end > longest.end {
      longest.end = near.end
      (longest.ends[lane], longest.steps[lane]) = (near.ends[lane], near.steps[lane])
    }

    if is_far_due {
      _ = longest.improve(program, chains, at, steps, window_size, shortest, link)
    }

    work += search_work + replace(edit near.tried, 0) + replace(edit longest.tried, 0)
  }

  work
}

// Whether a search at this position might beat the match.
inline fn Best.is_due(edit self, program: [u8], chains: Chains, at: Size, window: Size) -> Bool {
  if at >= @chance and @chance_end != @end and @end - at >= worth_skipping {
    (@chance, @chance_end) = (next_chance(program, chains, at, @end, window), @end)
  }

  at >= @chance
}

// Returns a position before which nothing from `at` on has a match that goes past `end`. Such a
// match would repeat the three bytes that finish with the one at `end`, so it's on their chain,
// which is usually short, as that byte is what broke the pattern.
inline fn next_chance(program: [u8], chains: Chains, at: Size, end: Size, window: Size) -> Size {
  if end == program.size { return end }
  place = chains.place(end - 2)
  affordable = min(search_depth + 4 * (end - at), place)
  if chains.distance(place, affordable) <= window { return at }

  // A position that's too deep for one candidate is too deep for those after it.
  var chance: Size = end - 1, tried_from: Size = end - 1
  for steps in 1..affordable {
    distance = chains.distance(place, steps)
    if distance > window or tried_from == at { break }

    first = end + 1 - shared_before(program, end + 1, distance, end + 1 - max(at, distance))
    for position in first..tried_from {
      if chains.distance(chains.place(position), search_depth) >= distance {
        chance = position
        break
      }
    }

    tried_from = min(tried_from, first)
  }

  chance
}

// Tries the candidates from `first_steps` on, and returns the first that's beyond the window.
inline fn Best.improve(
  edit self,
  program: [u8],
  chains: Chains,
  at: Size,
  first_steps: Size,
  window: Size,
  shortest: Size,
  link: fn(Size) -> Size,
) -> Size {
  place = chains.place(at)
  chain = chains.entries[place - search_depth..][..search_depth + 1]
  reach = Int(chain[search_depth] -% chain[0])
  var steps = first_steps, to_pass = max(@end, at + shortest - 1), misses: Size = 0
  while steps <= search_depth and to_pass < program.size {
    distance = chain[search_depth] -% chain[search_depth - steps]
    if distance > window { break }

    // The last bytes that a longer match would need rule out most candidates.
    if program.load_le16(to_pass - 1 - distance) == program.load_le16(to_pass - 1) {
      end = match_end(program, at, distance)
      if end > to_pass {
        (@end, to_pass, misses) = (end, end, 0)
        @ends[at % lanes] = end_offset(end, at - at % lanes)
        @steps[at % lanes] = u8(steps)
      }
    } else {
      // Among runs, the candidates are so close together that one look can rule out all the rest.
      if misses == 0
          and reach <= 2 * search_depth
          and not program[to_pass - reach..to_pass - distance].has(program[to_pass]) {
        @tried = steps - first_steps
        return search_depth + 1
      }

      misses += 1
    }

    steps += link(place - steps)
  }

  @tried = steps - first_steps
  steps
}

// Returns the first position from `at` on whose byte differs from the one `distance` back.
inline fn match_end(program: [u8], at: Size, distance: Size) -> Size {
  var end = at
  while end + 32 <= program.size {
    (earlier, wanted) = (program[end - distance..][..32], program[end..][..32])
    different = masks.bitmask_x32(k => earlier[k] != wanted[k])
    if different != 0 { return end + different.trailing_zeros() }
    end += 32
  }

  while end < program.size and program[end - distance] == program[end] { end += 1 }
  end
}

// Returns how many of the `limit` bytes before `end` equal those `distance` back, counting back.
inline fn shared_before(program: [u8], end: Size, distance: Size, limit: Size) -> Size {
  var length: Size = 0
  while length < limit and end - length - distance >= 32 {
    (earlier, wanted) =
      (program[end - length - 32 - distance..][..32], program[end - length - 32..][..32])
    different = masks.bitmask_x32(k => earlier[k] != wanted[k])
    if different != 0 { return min(length + different.leading_zeros(), limit) }
    length += 32
  }

  while length < limit and program[end - length - 1 - distance] == program[end - length - 1] {
    length += 1
  }

  min(length, limit)
}

// Adds the group's track to the block, and moves `carried` on to the next group.
inline fn Best.record(edit self, edit block: Block, chains: Chains, start: Size) -> Track {
  before = @inherited_ends(start)
  var ends = [u8(0); lanes]
  for k in 0..lanes { ends[k] = max(@ends[k], before[k]) }
  changes = masks.bitmask_x64(k => ends[k] != before[k])

  places = chains.places[start - chains.from..][..lanes]
  track = block.add_track(
    @carried.distance,
    changes,
    ends,
    lane => chains.distance(places[lane], @steps[lane]),
  )
  @end = max(@end, start + ends[lanes - 1])
  @carried = Match { end: @end, distance: block.distance(track, lanes - 1) }
  track
}
