// Holds two matches for each position of a program: the longest, and the longest that's near enough
// for the cheapest form. Most positions only have what's left of the previous one's match, which
// has the same end and distance, so just the changes are stored. Ends never move back.
import masks
import ./commands { min_repeat }
import ./rows { Lane, Row, lanes }

// The distances of the matches that a position inherits. Their ends follow from the program.
pub data Carried { near: Size? = none, longest: Size? = none }

// An end is stored as its offset from the start of its group, or as this if that's too large. Then
// it's the group's `reach`, since nothing replaces a match while it has that far to go.
pub const far_off: u8 = 255

pub inline fn end_offset(end: Int, start: Size) -> u8 { u8((end - start).clamp(0, far_off)) }

// One kind of match over a group. It has an entry for each bit of `changes`, from `first` on.
pub data Track { changes: u64, first: Size }

// The 64 positions that start at a multiple of 64. `reach` is where their last match ends.
pub data Group { near_changes: u64 = 1, longest_changes: u64 = 1, first: u32 = 0, reach: u32 = 0 }

pub inline fn Group.near(self) -> Track { Track { changes: @near_changes, first: @first } }

pub inline fn Group.longest(self) -> Track {
  Track { changes: @longest_changes, first: Int(@first) + @near_changes.count_ones() }
}

pub inline fn Group.end(self, start: Size, offset: u8) -> Int {
  if offset == far_off { Int(@reach) } else { start + offset }
}

// The matches for a stretch of the program, which is one core's share of the work at a time.
pub type Block {
  pub readonly start: Size,
  pub readonly end: Size,
  groups: List<Group>,
  entry_count: Size = 0,

  // These have a row to spare after the entries, so that a track can be read as a whole row.
  ends: List<u8> = [],
  distances_less_one: List<u16> = [],
}

pub fn Block.new(start: Size, end: Size) -> Block {
  require start % lanes == 0, start <= end

  Block { start, end, groups: List.filled((end - start).ceil_div(lanes), Group {}) }
}

pub inline fn Block.group_at(self, at: Size) -> Group { @groups[Size(at - @start) / lanes] }

// Sets the group at `start`. Its tracks must have been added one after the other.
pub inline fn Block.set_group(edit self, start: Size, near: Track, longest: Track, reach: Size) {
  @groups[Size(start - @start) / lanes] = Group {
    near_changes: near.changes,
    longest_changes: longest.changes,
    first: u32(near.first),
    reach: u32(reach),
  }
}

// Adds a track with a new match in each lane of `changes`. Before those it has the inherited one.
pub inline fn Block.add_track(
  edit self,
  inherited_distance: Size,
  changes: u64,
  ends: Row,
  distance: fn(Lane) -> Size,
) -> Track {
  track = Track { changes: changes | 1, first: @entry_count }
  if @ends.size < track.first + 2 * lanes { @grow() }
  edit new_ends = @ends[track.first..][..lanes]
  edit new_distances = @distances_less_one[track.first..][..lanes]
  (new_ends[0], new_distances[0]) = (ends[0], u16(inherited_distance - 1))

  var left = changes
  for entry in Int(~changes & 1)..track.changes.count_ones() {
    lane = left.trailing_zeros()
    (new_ends[entry], new_distances[entry]) = (ends[lane], u16(distance(lane) - 1))
    left = masks.clear_first_set_bit(left)
  }

  @entry_count += track.changes.count_ones()
  track
}

fn Block.grow(edit self) {
  @ends.grow_by(16 * lanes, 0)
  @distances_less_one.grow_by(16 * lanes, 0)
}

inline fn Track.entry(self, lane: Lane) -> Int {
  @first + (@changes & rows.up_to(lane)).count_ones() - 1
}

pub inline fn Block.end_offset(self, track: Track, lane: Lane) -> u8 { @ends[track.entry(lane)] }

pub inline fn Block.distance(self, track: Track, lane: Lane) -> Size {
  Int(@distances_less_one[track.entry(lane)]) + 1
}

// Returns what the group that ends at `end` hands on.
pub fn Block.carried_past(self, end: Size) -> Carried {
  if end == @start { return Carried {} }
  group = @group_at(end - 1)
  Carried { near: @carried_by(group.near()), longest: @carried_by(group.longest()) }
}

fn Block.carried_by(self, track: Track) -> Size? {
  if @end_offset(track, lanes - 1) >= lanes + min_repeat {
    @distance(track, lanes - 1)
  } else {
    none
  }
}

// Returns `end_offset` for every lane.
pub inline fn Block.end_offsets(self, track: Track) -> Row {
  var is_change = [u8(0); lanes], offsets = [u8(0); lanes]
  for k in 0..lanes {
    is_change[k] = if ((track.changes & ~1) >> k) & 1 == 1 { 1 } else { 0 }
  }

  entries = rows.running(is_change, :sum)
  ends = rows.load(@ends, track.first)
  for k in 0..lanes { offsets[k] = ends[entries[k] % lanes] }
  offsets
}
