// Holds two matches for each position of a program: the longest, and the longest that's near enough
// for the cheapest form. Most positions only have what's left of the previous one's match, which
// has the same end and distance, so just the changes are stored. Ends never move back.
import masks
import ./commands { min_repeat, near_window, window_size }
import ./meaning
import ./rows { Lane, Row, lanes }

part proofs/match_table

// The distances of the matches that a position inherits. Their ends follow from the program.
pub data Carried { near: Size? = none, longest: Size? = none }

// Whether a position can inherit these distances.
pub spec fn Carried.fits(self, at: Int) -> Bool {
  (if @near is some(distance) { 0 < distance <= min(near_window, at) })
    and if @longest is some(distance) { 0 < distance <= min(window_size, at) }
}

// What the table says of a position, for the proofs. With fewer than three bytes it's no match.
pub spec data Match { end: Int, distance: Int }

// Whether it's no match, or else repeats earlier bytes from `at` until one differs.
pub spec fn Match.is_real(self, program: [u8], at: Int, window: Int) -> Bool {
  0 < @distance <= window
    and @end <= program.size
    and (@end < at + min_repeat
      or (@distance <= at and @end == meaning.match_end(program, at, @distance)))
}

// The same, except that it may stop sooner.
pub spec fn Match.is_true(self, program: [u8], at: Int, window: Int) -> Bool {
  0 < @distance <= window
    and @end <= program.size
    and (@end < at + min_repeat or meaning.is_match(program, at, @end, @distance))
}

pub spec fn are_real(matches: [Match], program: [u8], start: Int, window: Int) -> Bool {
  opaque
  every lane, found in matches { found.is_real(program, start + lane, window) }
}

// Whether no end is before an earlier lane's, and any that's far off is the last one.
pub spec fn never_fall(matches: [Match], start: Int) -> Bool {
  opaque
  matches.size == lanes and every lane in 0..lanes {
    matches[lane].end >= start
      and (matches[lane].end < start + far_off or matches[lane].end == matches[lanes - 1].end)
      and every earlier in 0..lane { matches[earlier].end <= matches[lane].end }
  }
}

// The matches of a group's positions.
pub spec data Found { near: List<Match>, longest: List<Match> }
  where near.size == lanes, longest.size == lanes

pub spec fn Found.is_real(self, program: [u8], start: Int) -> Bool {
  are_real(@near, program, start, near_window) and are_real(@longest, program, start, window_size)
}

pub spec fn Found.is_true(self, program: [u8], start: Int) -> Bool {
  opaque

  claim if result { never_fall(@near, start) and never_fall(@longest, start) }

  never_fall(@near, start) and never_fall(@longest, start) and every lane in 0..lanes {
    @near[lane].is_true(program, start + lane, near_window)
      and @longest[lane].is_true(program, start + lane, window_size)
  }
}

// Whether these groups, from the program's start, have true matches whose ends never move back.
pub spec fn are_true(found: [Found], program: [u8]) -> Bool {
  (every index in 0..found.size { found[index].is_true(program, index * lanes) })
    and every index in 1..found.size { found[index].follows(found[index - 1], index * lanes) }
}

// Whether the group at `start` has what's left of the matches in the one before it, or better.
pub spec fn Found.follows(self, before: Found, start: Int) -> Bool {
  (near, longest) = (before.near[lanes - 1], before.longest[lanes - 1])
  (near.end < start + min_repeat or near.end <= @near[0].end)
    and (longest.end < start + min_repeat or longest.end <= @longest[0].end)
}

// Whether the group at `start` has the matches at these distances, or better.
pub spec fn Found.continues(self, carried: Carried, program: [u8], start: Int) -> Bool {
  (if carried.near is some(distance) {
    meaning.match_end(program, start, distance) <= @near[0].end
  })
    and if carried.longest is some(distance) {
      meaning.match_end(program, start, distance) <= @longest[0].end
    }
}

// Whether the group that ends at `end` leaves matches at just these distances.
pub spec fn Found.hands_on(self, carried: Carried, end: Int) -> Bool {
  (near, longest) = (@near[lanes - 1], @longest[lanes - 1])
  (if near.end >= end + min_repeat { carried.near == near.distance } else { carried.near is none })
    and if longest.end >= end + min_repeat {
      carried.longest == longest.distance
    } else {
      carried.longest is none
    }
}

// An end is stored as its offset from the start of its group, or as this if that's too large. Then
// it's the group's `reach`, since nothing replaces a match while it has that far to go.
pub const far_off: u8 = 255

pub inline fn end_offset(end: Int, start: Size) -> u8 { u8((end - start).clamp(0, far_off)) }

pub spec fn offset_of(end: Int, start: Int) -> Int { max(min(end - start, far_off), 0) }

// One kind of match over a group. It has an entry for each bit of `changes`, from `first` on.
pub data Track { changes: u64, first: Size }

// The 64 positions that start at a multiple of 64. `reach` is where their last match ends.
pub data Group { near_changes: u64 = 1, longest_changes: u64 = 1, first: u32 = 0, reach: u32 = 0 }

pub inline fn Group.near(self) -> Track { Track { changes: @near_changes, first: @first } }

pub inline fn Group.longest(self) -> Track {
  Track { changes: @longest_changes, first: Int(@first) + @near_changes.count_ones() }
}

pub inline fn Group.end(self, start: Size, offset: u8) -> Int {
  if offset == far_off { Int(@reach) } else { start + offset }
}

// The tracks' ends and distances. Both lists have a row to spare after the entries, so that a track
// can be read as a whole row.
pub type Entries {
  pub readonly count: Size = 0,
  ends: List<u8> = [],
  distances_less_one: List<u16> = [],
}
  claim @count <= @ends.size <= @count + 18 * lanes and @ends.size == @distances_less_one.size

// The matches for a stretch of the program, which is one core's share of the work at a time.
pub type Block {
  pub readonly start: Size,
  pub readonly end: Size,
  groups: List<Group>,
  pub readonly entries: Entries = Entries {},
  pub readonly found: ProofOnly<List<Found>> = proof_only([]),  // in the groups that have been set
}
  claim @start % lanes == 0 and @start <= @end
  claim @found.size <= @groups.size == (@end - @start).ceil_div(lanes)
  claim every index in 0..@found.size {
    @entries.hold(@groups[index], @start + index * lanes, @found[index])
  }

// The index of the group that has this position.
pub spec fn Block.index(self, at: Int) -> Int { (at - @start) / lanes }

// Whether the matches in the groups `first..last` are real, and their ends never move back.
pub spec fn Block.is_right(self, program: [u8], first: Int, last: Int) -> Bool {
  0 <= first
    and last <= @found.size
    and (every index in first..last { @found[index].is_real(program, @start + index * lanes) })
    and every index in first + 1..last {
      @found[index].follows(@found[index - 1], @start + index * lanes)
    }
}

// The groups of the first blocks.
pub spec fn all_found(blocks: [Block], count: Int) -> [Found] {
  if not (0 < count <= blocks.size) { return [] }
  all_found(blocks, count - 1) + blocks[count - 1].found
}

// Whether all of its groups are set, and are the same as in a list for the whole program.
pub spec fn Block.is_part_of(self, found: [Found]) -> Bool {
  @found.size == (@end - @start).ceil_div(lanes)
    and @start / lanes + @found.size <= found.size
    and every index in 0..@found.size { found[@start / lanes + index] == @found[index] }
}

// Whether the blocks divide a program evenly, apart from the last.
pub spec fn divide(blocks: [Block], size: Int) -> Bool {
  block_size = (blocks.first()?.end else 0).round_up(lanes)
  (blocks.last()?.end else 0) == size and every index, block in blocks {
    block.start == index * block_size
      and block.start < block.end == min(block.start + block_size, size)
      and (index == 0 or block.start == blocks[index - 1].end)
  }
}

pub fn Block.new(start: Size, end: Size) -> Block {
  require start % lanes == 0, start <= end
  claim result.start == start and result.end == end
  claim result.entries.count == 0 and result.found.is_empty()

  Block { start, end, groups: List.filled((end - start).ceil_div(lanes), Group {}) }
}

pub inline fn Block.group_at(self, at: Size) -> Group {
  claim if @index(at) < @found.size { @entries.hold(result, at - at % lanes, @found[@index(at)]) }

  @groups[Size(at - @start) / lanes]
}

// Sets the group at `start`. Its tracks must have been added one after the other.
pub inline fn Block.set_group(
  edit self,
  start: Size,
  near: Track,
  longest: Track,
  reach: Size,
  found: ProofOnly<Found>,
) {
  spec index = (old self).index(start)
  proved require start >= @start and start % lanes == 0 and index <= @found.size
  proved require @entries.store(near, start, found.near)
    and @entries.store(longest, start, found.longest)
  proved require longest.first == near.first + near.changes.count_ones()
  proved require reach == found.longest[lanes - 1].end
  claim @found.size == max(old @found.size, index + 1) and @found[index] == found
  claim every other in 0..old @found.size { other == index or @found[other] == (old @found)[other] }

  @groups[Size(start - @start) / lanes] = Group {
    near_changes: near.changes,
    longest_changes: longest.changes,
    first: u32(near.first),
    reach: u32(reach),
  }

  @found = proof_only(
    if index < @found.size { @found.with_item_at(index, found) } else { @found + [found] }
  )
}

// Adds a track with a new match in each lane of `changes`. Before those it has the inherited one.
pub inline fn Block.add_track(
  edit self,
  inherited_distance: Size,
  changes: u64,
  ends: Row,
  distance: fn(Lane) -> Size,
) -> Track {
  track = @entries.add(inherited_distance, changes, ends, distance)
  prove every index in 0..@found.size {
    @entries.hold(@groups[index], @start + index * lanes, @found[index])
  } by {
    group_is_kept(old @entries, @entries, @groups[index], @start + index * lanes, @found[index])
  }

  track
}

pub spec fn Entries.has(self, track: Track) -> Bool {
  has_bit(track.changes, 0)
    and track.first + track.changes.count_ones() <= @count
    and track.first + lanes <= @ends.size
}

pub spec fn Entries.end(self, track: Track, lane: Int) -> Int {
  @ends.get(track.first + rank(track.changes, lane + 1) - 1) else 0
}

pub spec fn Entries.distance(self, track: Track, lane: Int) -> Int {
  (@distances_less_one.get(track.first + rank(track.changes, lane + 1) - 1) else 0) + 1
}

pub spec fn Entries.store(self, track: Track, start: Int, matches: [Match]) -> Bool {
  @has(track) and matches.size == lanes and never_fall(matches, start) and every lane in 0..lanes {
    @end(track, lane) == offset_of(matches[lane].end, start)
      and @distance(track, lane) == matches[lane].distance
  }
}

pub spec fn Entries.hold(self, group: Group, start: Int, found: Found) -> Bool {
  opaque

  claim if result {
    never_fall(found.near, start) and never_fall(found.longest, start)
  }

  @store(group.near(), start, found.near)
    and @store(group.longest(), start, found.longest)
    and group.reach == found.longest[lanes - 1].end
}

// Whether these have all the entries that there were before.
pub spec fn Entries.extend(self, before: Entries) -> Bool {
  before.count <= @count and before.ends.size <= @ends.size and every entry in 0..before.count {
    @ends.get(entry) == before.ends.get(entry)
      and @distances_less_one.get(entry) == before.distances_less_one.get(entry)
  }
}

// Whether each lane of the track has a new match, or else that of the lane before it.
pub spec fn Entries.have_added(self, track: Track, changes: u64, ends: Row) -> Bool {
  @has(track) and every lane in 0..lanes {
    if lane == 0 or has_bit(changes, lane) {
      @end(track, lane) == ends[lane]
    } else {
      @end(track, lane) == @end(track, lane - 1)
        and @distance(track, lane) == @distance(track, lane - 1)
    }
  }
}

inline fn Entries.add(
  edit self,
  inherited_distance: Size,
  changes: u64,
  ends: Row,
  distance: fn(Lane) -> Size,
) -> Track {
  claim @extend(old self)
    and result.first == old @count
    and @count == result.first + result.changes.count_ones()
  claim @have_added(result, changes, ends)
  claim has_bit(changes, 0) or @distance(result, 0) == inherited_distance
  claim every lane in 0..lanes {
    if has_bit(changes, lane) { @distance(result, lane) == distance(lane) }
  }

  track = Track { changes: changes | 1, first: @count }
  prove every lane in 0..lanes {
    has_bit(track.changes, lane) == (lane == 0 or has_bit(changes, lane))
  }

  proof entry_is_in_track(track, 0)
  if @ends.size < track.first + 2 * lanes { @grow() }
  edit new_ends = @ends[track.first..][..lanes]
  edit new_distances = @distances_less_one[track.first..][..lanes]
  (new_ends[0], new_distances[0]) = (ends[0], u16(inherited_distance - 1))

  var left = changes
  spec var done = Int(not has_bit(changes, 0))
  for entry in Int(~changes & 1)..track.changes.count_ones() {
    invariant 0 <= done <= lanes
      and entry == rank(track.changes, done)
      and (done > 0 or has_bit(changes, 0))
    invariant every lane in 0..lanes {
      has_bit(left, lane) == (lane >= done and has_bit(changes, lane))
    }

    invariant every lane in 0..done {
      if has_bit(track.changes, lane) {
        place = rank(track.changes, lane)
        place < entry
          and new_ends[place] == ends[lane]
          and new_distances[place] + 1
            == if has_bit(changes, lane) { distance(lane) } else { inherited_distance }
      }
    }

    lane = masks.first_set_bit(left)
    proof rank_grows(track.changes, done, lane)
    prove lane < lanes and has_bit(changes, lane) and rank(track.changes, lane + 1) == entry + 1
    (new_ends[entry], new_distances[entry]) = (ends[lane], u16(distance(lane) - 1))
    left = masks.clear_first_set_bit(left)
    spec done = lane + 1
  }

  prove every lane in done..lanes { not has_bit(track.changes, lane) } by {
    rank_grows(track.changes, done, lane)
    rank_grows(track.changes, lane + 1, lanes)
  }

  @count += track.changes.count_ones()
  track
}

fn Entries.grow(edit self) {
  require @ends.size < @count + 2 * lanes
  claim @extend(old self) and @count == old @count and @ends.size == old @ends.size + 16 * lanes

  @ends.grow_by(16 * lanes, 0)
  @distances_less_one.grow_by(16 * lanes, 0)
}

inline fn Track.entry(self, lane: Lane) -> Int {
  claim result == @first + rank(@changes, lane + 1) - 1
  claim if has_bit(@changes, 0) { @first <= result < @first + @changes.count_ones() }

  proof bits_give_rank(@changes, lane)
  proof if has_bit(@changes, 0) { entry_is_in_track(self, lane) }
  @first + (@changes & rows.up_to(lane)).count_ones() - 1
}

pub inline fn Block.end_offset(self, track: Track, lane: Lane) -> u8 {
  claim result == @entries.end(track, lane)

  @entries.ends[track.entry(lane)]
}

pub inline fn Block.distance(self, track: Track, lane: Lane) -> Size {
  claim result == @entries.distance(track, lane)

  Int(@entries.distances_less_one[track.entry(lane)]) + 1
}

// Returns what the group that ends at `end` hands on.
pub fn Block.carried_past(self, end: Size) -> Carried {
  proved require @start <= end <= @end and @index(end + lanes - 1) <= @found.size
  claim if end == @start {
    result == Carried {}
  } else {
    @found[@index(end - 1)].hands_on(result, end.round_up(lanes))
  }

  claim never panics

  if end == @start { return Carried {} }
  group = @group_at(end - 1)
  Carried { near: @carried_by(group.near()), longest: @carried_by(group.longest()) }
}

fn Block.carried_by(self, track: Track) -> Size? {
  if @end_offset(track, lanes - 1) >= lanes + min_repeat {
    @distance(track, lanes - 1)
  } else {
    none
  }
}

// Returns `end_offset` for every lane.
pub inline fn Block.end_offsets(self, track: Track) -> Row {
  claim if @entries.has(track) {
    every lane in 0..lanes { result[lane] == @entries.end(track, lane) }
  }

  var is_change = [u8(0); lanes], offsets = [u8(0); lanes]
  for k in 0..lanes {
    is_change[k] = if ((track.changes & ~1) >> k) & 1 == 1 { 1 } else { 0 }
  }

  entries = rows.running(is_change, :sum)
  prove every k in 0..lanes { is_change[k] == Int(k > 0 and has_bit(track.changes, k)) }
  prove every k in 0..lanes {
    if has_bit(track.changes, 0) { entries[k] == rank(track.changes, k + 1) - 1 }
  }

  ends = rows.load(@entries.ends, track.first)
  for k in 0..lanes { offsets[k] = ends[entries[k] % lanes] }
  offsets
}
