// Searches the hash chains for each position's matches, 64 positions at a time.
//
// A position keeps what's left of the previous one's match, unless a candidate is longer. Then it
// takes the nearest of the longest.
import masks
import cpu/simd512
import ./chains {
  Chains, candidate_is_real, finds_place, gap, gaps_add_up, max_steps, search_depth,
}
import ./commands { max_program_size, min_repeat, near_window, window_size }
import ./match_table { Block, Carried, Found, Track, end_offset, far_off, offset_of }
import ./meaning
import ./rows { Lane, Row, lanes }
import ./sweep

part proofs/search

// While this much is left of an earlier position's match, it's used with no search. So a long
// stretch of repetitive input isn't compared again at each position, which would be quadratic.
const long_enough = 96

// With less of a match left than this, `next_chance` costs more than the searches that it spares.
const worth_skipping = 8

// Repetitive data needs so few searches that a sweep would be wasted, so that waits until they have
// fallen behind it. Work is counted in candidates: for starting a search, and for sweeping a group.
const search_work = 10
const sweep_work = 8 * lanes
const work_before_sweeping = 8000

// The bytes up to `end` equal those `distance` back. With fewer than three left, it's no match.
type Match { end: Size = 0, distance: Size = 1 }

// The search for one kind of match. It can't be beaten before `chance`, which was worked out when
// the match ended at `chance_end`. The rows have the ends of this group's new matches, and how many
// steps along their chains they were found.
type Best {
  carried: Match,  // what the group inherits
  end: Size,
  chance: Size = 0,
  chance_end: Size = 0,
  tried: Size = 0,  // how many candidates the last search tried
  ends: Row = [0; lanes],
  steps: Row = [0; lanes],
}

inline fn Best.new(program: [u8], at: Size, inherited: Size?) -> Best {
  proved require if inherited is some(distance) { 0 < distance <= at <= program.size }

  carried = inherited.map(distance => Match { end: match_end(program, at, distance), distance })
    else Match {}
  Best { carried, end: carried.end }
}

// The chains that a search of `from..to` needs.
pub fn chains_for(program: [u8], from: Size, to: Size) -> Chains {
  Chains(program, from, to + long_enough)
}

pub spec fn can_search(chains: Chains, program: [u8], from: Int, to: Int) -> Bool {
  chains.are_of(program)
    and chains.from <= from <= to <= program.size <= max_program_size
    and to + long_enough + lanes <= chains.from + chains.places.size
    and chains.end() >= min(to + long_enough, program.size - 2)
}

// Sets the block's groups for the positions `from..to`.
pub simd fn fill(
  edit block: Block,
  program: [u8],
  chains: Chains,
  from: Size,
  to: Size,
  inherited: Carried,
) {
  spec first = (old block).index(from)
  spec last = (old block).index(to + lanes - 1)
  proved require can_search(chains, program, from, to) and inherited.fits(from)
  proved require from % lanes == 0 and (to % lanes == 0 or to == program.size)
  proved require block.start <= from and to <= block.end and first <= block.found.size
  proved require block.entries.count + 2 * lanes * (last - first) <= u32.max_value()
  claim block.is_right(program, first, last)
  claim first == last or block.found[first].continues(inherited, program, from)
  claim block.found.size == max(old block.found.size, last)
  claim every index in 0..old block.found.size {
    first <= index < last or block.found[index] == (old block.found)[index]
  }

  claim block.start == old block.start and block.end == old block.end
  claim block.entries.count <= old block.entries.count + 2 * lanes * (last - first)
  claim never panics

  simd512.enable()
  var near = Best(program, from, inherited.near), longest = Best(program, from, inherited.longest)
  var swept = List<u32>(), excess_work: Size = 0
  spec var next = first
  for start in from..to by lanes {
    invariant start == block.start + next * lanes and first <= next <= last
    invariant block.is_right(program, first, next)
      and block.found.size == max(old block.found.size, next)

    invariant block.entries.count <= old block.entries.count + 2 * lanes * (next - first)
    invariant if next == first {
      (if inherited.near is some(distance) {
        near.carried.end == meaning.match_end(program, from, distance)
      })
        and if inherited.longest is some(distance) {
          longest.carried.end == meaning.match_end(program, from, distance)
        }
    } else {
      block.found[first].continues(inherited, program, from)
        and near.carried.end == block.found[next - 1].near[lanes - 1].end
        and longest.carried.end == block.found[next - 1].longest[lanes - 1].end
    }

    invariant swept.is_empty() or sweep.are_results(swept, program, chains, start, swept.size)

    has_keys = start + lanes + sweep.limit <= program.size
    if excess_work > work_before_sweeping and swept.is_empty() and has_keys {
      swept = sweep.run(program, chains, start)
    }

    if swept.is_empty() or not has_keys or longest.end >= start + lanes + long_enough {
      (near.ends, longest.ends) = ([0; lanes], [0; lanes])
      all = ~rows.from(program.size - min_repeat + 1 - start)
      work = search_lanes(edit near, edit longest, program, chains, start, all, all, min_repeat, [])
      excess_work = max(excess_work + work - sweep_work, 0)
    } else {
      search_swept(edit near, edit longest, program, chains, start, swept)
    }

    spec found = Found {
      near: near.all_found(chains, start),
      longest: longest.all_found(chains, start),
    }

    proof all_found_are_real(near, program, chains, start, near_window)
    proof all_found_are_real(longest, program, chains, start, window_size)
    near_track = near.record(edit block, program, chains, start, proof_only(near_window))
    spec entries = block.entries
    longest_track = longest.record(edit block, program, chains, start, proof_only(window_size))
    proof match_table.track_is_kept(entries, block.entries, near_track, start, found.near)
    block.set_group(start, near_track, longest_track, longest.end, proof_only(found))
    spec next += 1
  }
}

// Starts from the sweep's matches, and only searches where those may go on.
inline fn search_swept(
  edit near: Best,
  edit longest: Best,
  program: [u8],
  chains: Chains,
  start: Size,
  swept: [u32],
) {
  proved require cover(chains, program, start) and start + lanes + sweep.limit <= program.size
  proved require sweep.are_results(swept, program, chains, start, swept.size)
  proved require near.inherits(program, start, near_window)
    and longest.inherits(program, start, window_size)
  claim near.is_right(program, chains, start, near_window) and near.carried == old near.carried
  claim longest.is_right(program, chains, start, window_size)
    and longest.carried == old longest.carried
  claim never panics

  places = chains.places[start - chains.from..][..lanes]
  prove every k in 0..lanes {
    chains.has(places[k]) and chains.position(places[k]) == start + k
  } by {
    finds_place(chains, program, start + k)
  }

  (short_near, short_longest) = sweep.matches_at(swept, places)
  near_lanes = near.start_from(short_near)
  far_lanes = longest.start_from(short_longest)
  prove every k in 0..lanes {
    sweep.is_result(program, chains, places[k], swept[places[k]])
  }

  _ = search_lanes(
    edit near,
    edit longest,
    program,
    chains,
    start,
    near_lanes,
    far_lanes,
    sweep.limit,
    swept,
  )
  near.drop_unsearched(longest.inherited_ends(start))
}

// Takes the sweep's matches, and returns the lanes where it reached its limit.
inline fn Best.start_from(edit self, short: sweep.Matches) -> u64 {
  claim @steps == short.steps
  claim every k in 0..lanes {
    @ends[k] == if 0 < short.lengths[k] < sweep.limit { k + short.lengths[k] } else { 0 }
  }

  for k in 0..lanes {
    length = short.lengths[k]
    @ends[k] = if 0 < length < sweep.limit { u8(k) + length } else { 0 }
  }

  @steps = short.steps
  masks.bitmask_x64(k => short.lengths[k] == sweep.limit)
}

// Returns the end of the match that each lane inherits.
inline fn Best.inherited_ends(self, start: Size) -> Row {
  rows.running(rows.shifted(@ends, 1, end_offset(@carried.end, start)), :greatest)
}

// The sweep looks at every position, even where a match is `long_enough`.
inline fn Best.drop_unsearched(edit self, longest_ends: Row) {
  claim every k in 0..lanes { @ends[k] == 0 or @ends[k] == (old @ends)[k] }

  for k in 0..lanes {
    @ends[k] = if longest_ends[k] < u8(k + long_enough) { @ends[k] } else { 0 }
  }
}

// Searches the given lanes for matches of `shortest` bytes or more, and returns the work that it
// did. If there are results of a sweep, it only tries the candidates that they link.
inline fn search_lanes(
  edit near: Best,
  edit longest: Best,
  program: [u8],
  chains: Chains,
  start: Size,
  near_lanes: u64,
  far_lanes: u64,
  shortest: Size,
  swept: [u32],
) -> Size {
  proved require cover(chains, program, start) and min_repeat <= shortest <= sweep.limit
  proved require every lane in 0..lanes {
    if has_bit(far_lanes, lane) { start + lane < program.size - 2 }
  }

  proved require are_links(swept, chains)
  proved require near.is_right(program, chains, start, near_window)
  proved require longest.is_right(program, chains, start, window_size)
  claim near.is_right(program, chains, start, near_window) and near.carried == old near.carried
  claim longest.is_right(program, chains, start, window_size)
    and longest.carried == old longest.carried
  claim result <= 4 * max_steps * lanes

  var pending = far_lanes, work: Size = 0
  spec var done = 0
  while pending != 0 {
    invariant 0 <= done <= lanes and work <= 4 * max_steps * done
    invariant every k in 0..lanes {
      if has_bit(pending, k) { k >= done and start + k < program.size - 2 }
    }

    invariant near.is_right(program, chains, start, near_window)
      and near.carried == old near.carried
    invariant longest.is_right(program, chains, start, window_size)
      and longest.carried == old longest.carried
    decreases lanes - done

    // The near match never ends after the longest, but the proofs don't show that.
    resume = max(max(near.end, longest.end) - long_enough + 1, min(near.chance, longest.chance))
    pending &= rows.from(resume - start) & (near_lanes | rows.from(longest.chance - start))
    if pending == 0 { break }
    lane = masks.first_set_bit(pending)
    pending = masks.clear_first_set_bit(pending)

    at = start + lane
    spec done = lane + 1
    prove at >= resume and near.is_open(start, lane) and longest.is_open(start, lane)
    proof finds_place(chains, program, at)
    is_far_due = longest.is_due(program, chains, at, window_size)
    if not is_far_due and near.end == longest.end { near.chance = longest.chance }
    if not is_far_due and not near.is_due(program, chains, at, near_window) { continue }

    to_beat = max(near.end, longest.end)
    steps =
      near.improve(program, chains, at, link(swept, chains.place(at)), near_window, shortest, swept)
    if near.end > to_beat {
      longest.end = near.end
      (longest.ends[lane], longest.steps[lane]) = (near.ends[lane], near.steps[lane])
      prove longest.has_match(program, chains, start, window_size, lane)
      prove longest.is_right(program, chains, start, window_size)
    }

    if is_far_due {
      _ = longest.improve(program, chains, at, steps, window_size, shortest, swept)
    }

    work += search_work + replace(edit near.tried, 0) + replace(edit longest.tried, 0)
  }

  work
}

// The steps from a place to the next candidate.
inline fn link(swept: [u32], place: Size) -> Size {
  if swept.is_empty() { 1 } else { sweep.link(swept[place]) }
}

// Whether a search at this position might beat the match.
inline fn Best.is_due(edit self, program: [u8], chains: Chains, at: Size, window: Size) -> Bool {
  proved require cover(chains, program, at - at % lanes) and window <= window_size
  proved require @end <= min(at + long_enough, program.size)
  claim never panics

  if at >= @chance and @chance_end != @end and @end - at >= worth_skipping {
    (@chance, @chance_end) = (next_chance(program, chains, at, @end, window), @end)
  }

  at >= @chance
}

// Returns a position before which nothing from `at` on has a match that goes past `end`. Such a
// match would repeat the three bytes that finish with the one at `end`, so it's on their chain,
// which is usually short, as that byte is what broke the pattern.
inline fn next_chance(program: [u8], chains: Chains, at: Size, end: Size, window: Size) -> Size {
  proved require cover(chains, program, at - at % lanes) and window <= window_size
  proved require at + worth_skipping <= end <= min(at + long_enough, program.size)
  claim never panics

  if end == program.size { return end }
  proof finds_place(chains, program, end - 2)
  place = chains.place(end - 2)
  affordable = min(search_depth + 4 * (end - at), place)
  if chains.distance(place, affordable) <= window { return at }

  // A position that's too deep for one candidate is too deep for those after it.
  var chance: Size = end - 1, tried_from: Size = end - 1
  for steps in 1..affordable {
    invariant tried_from < end

    distance = chains.distance(place, steps)
    if distance > window or tried_from == at { break }
    proof candidate_is_real(chains, program, place, steps)

    first = end + 1 - shared_before(program, end + 1, distance, end + 1 - max(at, distance))
    for position in first..tried_from {
      proof finds_place(chains, program, position)
      if chains.distance(chains.place(position), search_depth) >= distance {
        chance = position
        break
      }
    }

    tried_from = min(tried_from, first)
  }

  chance
}

// Tries the candidates from `first_steps` on, and returns the first that's beyond the window.
inline fn Best.improve(
  edit self,
  program: [u8],
  chains: Chains,
  at: Size,
  first_steps: Size,
  window: Size,
  shortest: Size,
  swept: [u32],
) -> Size {
  spec lane = at % lanes
  spec start = at - lane
  proved require cover(chains, program, start) and at < program.size - 2 and window <= window_size
  proved require 0 < first_steps <= max_steps and min_repeat <= shortest <= sweep.limit
  proved require are_links(swept, chains)
  proved require @is_right(program, chains, start, window) and @is_open(start, lane)
  claim @is_right(program, chains, start, window) and @carried == old @carried
  claim 0 < result <= max_steps
  claim @end == old @end or @is_longest(program, chains, start, window, lane)

  place = chains.place(at)
  chain = chains.entries[place - search_depth..][..search_depth + 1]
  reach = Int(chain[search_depth] -% chain[0])
  var steps = first_steps, to_pass = max(@end, at + shortest - 1), misses: Size = 0
  while steps <= search_depth and to_pass < program.size {
    invariant first_steps <= steps <= max_steps and misses <= steps and to_pass >= at + 2
    invariant @is_right(program, chains, start, window) and @is_open(start, lane)
    decreases max_steps - steps

    distance = chain[search_depth] -% chain[search_depth - steps]
    if distance > window { break }
    proof candidate_is_real(chains, program, place, steps)

    // The last bytes that a longer match would need rule out most candidates.
    if program.load_le16(to_pass - 1 - distance) == program.load_le16(to_pass - 1) {
      end = match_end(program, at, distance)
      if end > to_pass {
        (@end, to_pass, misses) = (end, end, 0)
        @ends[at % lanes] = end_offset(end, at - at % lanes)
        @steps[at % lanes] = u8(steps)
      }
    } else {
      proof gaps_add_up(chains.entries, place - search_depth, place - steps, place)
      proof if reach <= window_size { candidate_is_real(chains, program, place, search_depth) }

      // Among runs, the candidates are so close together that one look can rule out all the rest.
      if misses == 0
          and reach <= 2 * search_depth
          and not program[to_pass - reach..to_pass - distance].has(program[to_pass]) {
        @tried = steps - first_steps
        return search_depth + 1
      }

      misses += 1
    }

    steps += link(swept, place - steps)
  }

  @tried = steps - first_steps
  steps
}

// Returns the first position from `at` on whose byte differs from the one `distance` back.
inline fn match_end(program: [u8], at: Size, distance: Size) -> Size {
  proved require 0 < distance <= at <= program.size
  claim result == meaning.match_end(program, at, distance)
  claim never panics

  var end = at
  while end + 32 <= program.size {
    (earlier, wanted) = (program[end - distance..][..32], program[end..][..32])
    different = masks.bitmask_x32(k => earlier[k] != wanted[k])
    if different != 0 { return end + different.trailing_zeros() }
    end += 32
  }

  while end < program.size and program[end - distance] == program[end] { end += 1 }

  end
}

// Returns how many of the `limit` bytes before `end` equal those `distance` back, counting back.
inline fn shared_before(program: [u8], end: Size, distance: Size, limit: Size) -> Size {
  proved require limit + distance <= end <= program.size
  claim result <= limit
  claim never panics

  var length: Size = 0
  while length < limit and end - length - distance >= 32 {
    (earlier, wanted) =
      (program[end - length - 32 - distance..][..32], program[end - length - 32..][..32])
    different = masks.bitmask_x32(k => earlier[k] != wanted[k])
    if different != 0 { return min(length + different.leading_zeros(), limit) }
    length += 32
  }

  while length < limit and program[end - length - 1 - distance] == program[end - length - 1] {
    length += 1
  }

  min(length, limit)
}

// Adds the group's track to the block, and moves `carried` on to the next group.
inline fn Best.record(
  edit self,
  edit block: Block,
  program: [u8],
  chains: Chains,
  start: Size,
  window: ProofOnly<Int>,
) -> Track {
  spec all = (old self).all_found(chains, start)
  proved require cover(chains, program, start) and 0 <= window <= window_size
  proved require @is_right(program, chains, start, window)
    and block.entries.count <= u32.max_value()
  claim block.entries.store(result, start, all) and block.entries.extend(old block.entries)
  claim result.first == old block.entries.count
  claim block.entries.count == result.first + result.changes.count_ones()
  claim block.found == old block.found
    and block.start == old block.start
    and block.end == old block.end
  claim @end == @carried.end == all[lanes - 1].end and @inherits(program, start + lanes, window)
  claim never panics

  proof all_found_are_real(self, program, chains, start, window)
  before = @inherited_ends(start)
  var ends = [u8(0); lanes]
  for k in 0..lanes { ends[k] = max(@ends[k], before[k]) }
  changes = masks.bitmask_x64(k => ends[k] != before[k])
  prove every k in 0..lanes {
    before[k] == offset_of(@found(chains, start, k - 1).end, start)
  } by {
    if k > 0 { found_is_real(self, program, chains, start, window, k - 1) }
    prove k == 0 or @ends[k - 1] == 0 or @has_match(program, chains, start, window, k - 1)
  }

  prove every k in 0..lanes {
    if has_bit(changes, k) {
      @has_match(program, chains, start, window, k)
        and chains.has(chains.places[start + k - chains.from])
    }
  } by {
    finds_place(chains, program, start + k)
  }

  places = chains.places[start - chains.from..][..lanes]
  track = block.add_track(
    @carried.distance,
    changes,
    ends,
    lane => chains.distance(places[lane], @steps[lane]),
  )
  prove every k in 0..lanes {
    block.entries.end(track, k) == ends[k]
      and ends[k] == offset_of(all[k].end, start)
      and block.entries.distance(track, k) == all[k].distance
  }

  proof found_is_real(self, program, chains, start, window, lanes - 1)
  if ends[lanes - 1] != far_off { @end = start + ends[lanes - 1] }
  @carried = Match { end: @end, distance: block.distance(track, lanes - 1) }
  track
}
