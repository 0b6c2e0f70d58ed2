// Holds two matches for each position of a program: the longest, and the longest that's near enough
// for the cheapest form. Most positions only have what's left of the previous one's match, which
// has the same end and distance, so just the changes are stored. Ends never move back.
import masks
import ./commands { min_repeat }
import ./rows { Lane, Row, lanes }

part proofs/match_table

// The distances of the matches that a position inherits. Their ends follow from the program.
pub data Carried { near: Size? = none, longest: Size? = none }

// An end is stored as its offset from the start of its group, or as this if that's too large. Then
// it's the group's `reach`, since nothing replaces a match while it has that far to go.
pub const far_off: u8 = 255

pub inline fn end_offset(end: Int, start: Size) -> u8 { u8((end - start).clamp(0, far_off)) }

// One kind of match over a group. It has an entry for each bit of `changes`, from `first` on.
pub data Track { changes: u64, first: Size }

// The 64 positions that start at a multiple of 64. `reach` is where their last match ends.
pub data Group { near_changes: u64 = 1, longest_changes: u64 = 1, first: u32 = 0, reach: u32 = 0 }

pub inline fn Group.near(self) -> Track { Track { changes: @near_changes, first: @first } }

pub inline fn Group.longest(self) -> Track {
  Track { changes: @longest_changes, first: Int(@first) + @near_changes.count_ones() }
}

pub inline fn Group.end(self, start: Size, offset: u8) -> Int {
  if offset == far_off { Int(@reach) } else { start + offset }
}

// The tracks' ends and distances. Both lists have a row to spare after the entries, so that a track
// can be read as a whole row.
pub type Entries {
  pub readonly count: Size = 0,
  ends: List<u8> = [],
  distances_less_one: List<u16> = [],
}
  claim @count <= @ends.size <= @count + 18 * lanes and @ends.size == @distances_less_one.size

// The matches for a stretch of the program, which is one core's share of the work at a time.
pub type Block {
  pub readonly start: Size,
  pub readonly end: Size,
  groups: List<Group>,
  pub readonly entries: Entries = Entries {},
}

pub fn Block.new(start: Size, end: Size) -> Block {
  require start % lanes == 0, start <= end

  Block { start, end, groups: List.filled((end - start).ceil_div(lanes), Group {}) }
}

pub inline fn Block.group_at(self, at: Size) -> Group { @groups[Size(at - @start) / lanes] }

// Sets the group at `start`. Its tracks must have been added one after the other.
pub inline fn Block.set_group(edit self, start: Size, near: Track, longest: Track, reach: Size) {
  @groups[Size(start - @start) / lanes] = Group {
    near_changes: near.changes,
    longest_changes: longest.changes,
    first: u32(near.first),
    reach: u32(reach),
  }
}

// Adds a track with a new match in each lane of `changes`. Before those it has the inherited one.
pub inline fn Block.add_track(
  edit self,
  inherited_distance: Size,
  changes: u64,
  ends: Row,
  distance: fn(Lane) -> Size,
) -> Track {
  @entries.add(inherited_distance, changes, ends, distance)
}

pub spec fn Entries.has(self, track: Track) -> Bool {
  has_bit(track.changes, 0)
    and track.first + track.changes.count_ones() <= @count
    and track.first + lanes <= @ends.size
}

pub spec fn Entries.end(self, track: Track, lane: Int) -> Int {
  @ends.get(track.first + rank(track.changes, lane + 1) - 1) else 0
}

pub spec fn Entries.distance(self, track: Track, lane: Int) -> Int {
  (@distances_less_one.get(track.first + rank(track.changes, lane + 1) - 1) else 0) + 1
}

// Whether these have all the entries that there were before.
pub spec fn Entries.extend(self, before: Entries) -> Bool {
  before.count <= @count and before.ends.size <= @ends.size and every entry in 0..before.count {
    @ends.get(entry) == before.ends.get(entry)
      and @distances_less_one.get(entry) == before.distances_less_one.get(entry)
  }
}

// Whether each lane of the track has a new match, or else that of the lane before it.
pub spec fn Entries.have_added(self, track: Track, changes: u64, ends: Row) -> Bool {
  @has(track) and every lane in 0..lanes {
    if lane == 0 or has_bit(changes, lane) {
      @end(track, lane) == ends[lane]
    } else {
      @end(track, lane) == @end(track, lane - 1)
        and @distance(track, lane) == @distance(track, lane - 1)
    }
  }
}

inline fn Entries.add(
  edit self,
  inherited_distance: Size,
  changes: u64,
  ends: Row,
  distance: fn(Lane) -> Size,
) -> Track {
  claim @extend(old self) and result.first == old @count and @count <= old @count + lanes
  claim @have_added(result, changes, ends)
  claim has_bit(changes, 0) or @distance(result, 0) == inherited_distance
  claim every lane in 0..lanes {
    if has_bit(changes, lane) { @distance(result, lane) == distance(lane) }
  }

  track = Track { changes: changes | 1, first: @count }
  prove every lane in 0..lanes {
    has_bit(track.changes, lane) == (lane == 0 or has_bit(changes, lane))
  }

  proof entry_is_in_track(track, 0)
  if @ends.size < track.first + 2 * lanes { @grow() }
  edit new_ends = @ends[track.first..][..lanes]
  edit new_distances = @distances_less_one[track.first..][..lanes]
  (new_ends[0], new_distances[0]) = (ends[0], u16(inherited_distance - 1))

  var left = changes
  spec var done = Int(not has_bit(changes, 0))
  for entry in Int(~changes & 1)..track.changes.count_ones() {
    invariant 0 <= done <= lanes
      and entry == rank(track.changes, done)
      and (done > 0 or has_bit(changes, 0))
    invariant every lane in 0..lanes {
      has_bit(left, lane) == (lane >= done and has_bit(changes, lane))
    }

    invariant every lane in 0..done {
      if has_bit(track.changes, lane) {
        place = rank(track.changes, lane)
        place < entry
          and new_ends[place] == ends[lane]
          and new_distances[place] + 1
            == if has_bit(changes, lane) { distance(lane) } else { inherited_distance }
      }
    }

    lane = masks.first_set_bit(left)
    proof rank_grows(track.changes, done, lane)
    prove lane < lanes and has_bit(changes, lane) and rank(track.changes, lane + 1) == entry + 1
    (new_ends[entry], new_distances[entry]) = (ends[lane], u16(distance(lane) - 1))
    left = masks.clear_first_set_bit(left)
    spec done = lane + 1
  }

  prove every lane in done..lanes { not has_bit(track.changes, lane) } by {
    rank_grows(track.changes, done, lane)
    rank_grows(track.changes, lane + 1, lanes)
  }

  @count += track.changes.count_ones()
  track
}

fn Entries.grow(edit self) {
  require @ends.size < @count + 2 * lanes
  claim @extend(old self) and @count == old @count and @ends.size == old @ends.size + 16 * lanes

  @ends.grow_by(16 * lanes, 0)
  @distances_less_one.grow_by(16 * lanes, 0)
}

inline fn Track.entry(self, lane: Lane) -> Int {
  claim result == @first + rank(@changes, lane + 1) - 1
  claim if has_bit(@changes, 0) { @first <= result < @first + @changes.count_ones() }

  proof bits_give_rank(@changes, lane)
  proof if has_bit(@changes, 0) { entry_is_in_track(self, lane) }
  @first + (@changes & rows.up_to(lane)).count_ones() - 1
}

pub inline fn Block.end_offset(self, track: Track, lane: Lane) -> u8 {
  claim result == @entries.end(track, lane)

  @entries.ends[track.entry(lane)]
}

pub inline fn Block.distance(self, track: Track, lane: Lane) -> Size {
  claim result == @entries.distance(track, lane)

  Int(@entries.distances_less_one[track.entry(lane)]) + 1
}

// Returns what the group that ends at `end` hands on.
pub fn Block.carried_past(self, end: Size) -> Carried {
  if end == @start { return Carried {} }
  group = @group_at(end - 1)
  Carried { near: @carried_by(group.near()), longest: @carried_by(group.longest()) }
}

fn Block.carried_by(self, track: Track) -> Size? {
  if @end_offset(track, lanes - 1) >= lanes + min_repeat {
    @distance(track, lanes - 1)
  } else {
    none
  }
}

// Returns `end_offset` for every lane.
pub inline fn Block.end_offsets(self, track: Track) -> Row {
  claim if @entries.has(track) {
    every lane in 0..lanes { result[lane] == @entries.end(track, lane) }
  }

  var is_change = [u8(0); lanes], offsets = [u8(0); lanes]
  for k in 0..lanes {
    is_change[k] = if ((track.changes & ~1) >> k) & 1 == 1 { 1 } else { 0 }
  }

  entries = rows.running(is_change, :sum)
  prove every k in 0..lanes { is_change[k] == Int(k > 0 and has_bit(track.changes, k)) }
  prove every k in 0..lanes {
    if has_bit(track.changes, 0) { entries[k] == rank(track.changes, k + 1) - 1 }
  }

  ends = rows.load(@entries.ends, track.first)
  for k in 0..lanes { offsets[k] = ends[entries[k] % lanes] }
  offsets
}
