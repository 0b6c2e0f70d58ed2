// The plain match finder, which defines the matches that the fast one has to find. It follows a
// linked hash chain at each position.
import ./commands { Form, min_repeat, window_size }
import ./match_table { Block, Track }
import ./rows { lanes }
import ./samples { Piece }

// How many earlier positions are tried for each position.
const search_depth = 128

// While this much is left of an earlier position's match, it's used with no search. So a long
// stretch of repetitive input isn't compared again at each position, which would be quadratic.
const long_enough = 96

const hash_bits = 16
const no_position = u32.max_value()

// The next `length` bytes equal those `distance` bytes back. A length of 0 means no match.
pub data Match { length: u32 = 0, distance: u32 = 0 }

// The best matches at one position. `near` is the longest that the cheapest form can reach. Any
// prefix of a match is a match too, so these two stand for all that the search saw.
pub data Found { near: Match = Match {}, longest: Match = Match {} }

// Returns what's left of the match one byte later.
fn Match.advanced(self) -> Match {
  if @length > min_repeat { Match { ..self, length: @length - 1 } } else { Match {} }
}

// Links each position in the window to the previous one whose first three bytes have the same hash.
type Chains {
  latest: List<u32> = List.filled(1 << hash_bits, no_position),
  previous: List<u32> = List.filled(window_size, no_position),
}

fn hash(program: [u8], at: Size) -> u32 {
  bytes = u32(program.load_le16(at)) | (u32(program[at + 2]) << 16)
  (bytes *% 0x9e37_79b1) >> (32 - hash_bits)
}

// Returns the matches at each position.
pub fn find(program: [u8]) -> List<Found> {
  require program.size < no_position

  var all = List.filled(program.size, Found {}), chains = Chains {}, found = Found {}
  for at in 0..=program.size - min_repeat {
    slot = hash(program, at)
    found = Found { near: found.near.advanced(), longest: found.longest.advanced() }
    if found.longest.length < long_enough {
      found = chains.search(program, at, chains.latest[slot], found)
    }

    all[at] = found
    chains.previous[at % window_size] = chains.latest[slot]
    chains.latest[slot] = u32(at)
  }

  all
}

// Follows the chain that starts at `first`, nearest position first, to improve on `known`.
fn Chains.search(self, program: [u8], at: Size, first: u32, known: Found) -> Found {
  previous = @previous[..window_size]
  wanted = program[at..]
  var found = known, candidate = first
  for _ in 0..search_depth {
    if candidate == no_position or at - candidate > window_size { break }
    distance = u32(at - candidate)
    is_near = distance <= Form.near_repeat.max_distance
    to_beat = max(if is_near { found.near.length } else { found.longest.length }, min_repeat - 1)
    if to_beat >= wanted.size { break }

    earlier = program[candidate..]
    if could_be_longer(earlier, wanted, to_beat) {
      length = u32(shared_length(earlier, wanted))
      if length > to_beat {
        if is_near { found.near = Match { length, distance } }
        if length > found.longest.length { found.longest = Match { length, distance } }
      }
    }

    candidate = previous[candidate % window_size]
  }

  found
}

// Rules out most candidates in one step, by the last few bytes that a longer match would need.
fn could_be_longer(earlier: [u8], wanted: [u8], length: Size) -> Bool {
  if length < 3 { return earlier[length] == wanted[length] }
  earlier.load_le32(length - 3) == wanted.load_le32(length - 3)
}

// Returns how many bytes at the start of the two are equal, comparing eight at a time.
fn shared_length(earlier: [u8], wanted: [u8]) -> Size {
  require wanted.size <= earlier.size

  var length: Size = 0
  while length + 8 <= wanted.size {
    difference = earlier.load_le64(length) ^ wanted.load_le64(length)
    if difference != 0 { return length + difference.trailing_zeros() / 8 }
    length += 8
  }

  while length < wanted.size and earlier[length] == wanted[length] { length += 1 }
  length
}

// Puts the matches in the table that the fast encoder reads.
pub fn as_blocks(all: [Found], block_size: Size) -> List<Block> {
  List.filled_by(all.size.ceil_div(block_size), index => {
    var block = Block(index * block_size, min((index + 1) * block_size, all.size))
    for start in block.start..block.end by lanes {
      group = all[start..].first_items(lanes)
      (near, _) = add_track(edit block, start, group.map(found => found.near))
      (longest, reach) = add_track(edit block, start, group.map(found => found.longest))
      block.set_group(start, near, longest, reach, unproved())
    }

    block
  })
}

// No proof is about these tables.
fn unproved() -> ProofOnly<match_table.Found> {
  spec no_matches = range_list(0, lanes).map(_ => match_table.Match { end: 0, distance: 1 })
  proof_only(match_table.Found { near: no_matches, longest: no_matches })
}

// Also returns where the last match ends.
fn add_track(edit block: Block, start: Size, matches: [Match]) -> (Track, Size) {
  var changes: u64 = 0, ends = [u8(0); lanes], reach: Size = 0
  for lane, found in matches {
    if found.length > 0 and start + lane + found.length > reach {
      reach = start + lane + found.length
      changes |= u64(1) << lane
      ends[lane] = match_table.end_offset(reach, start)
    }
  }

  (block.add_track(1, changes, ends, lane => matches[lane].distance), reach)
}

// Compares one byte at a time.
fn plain_length(program: [u8], at: Int, distance: Int) -> Int {
  var end = at
  while end < program.size and program[end] == program[end - distance] { end += 1 }
  if end - at >= 3 { end - at } else { 0 }
}

test "matches, worked by hand" {
  all = find("abcd abc abcde")
  expect all.map(found => found.longest.length) == [0, 0, 0, 0, 0, 3, 0, 0, 4, 4, 3, 0, 0, 0]
  expect all[8].longest == Match { length: 4, distance: 4 }
  expect all[9].longest == Match { length: 4, distance: 9 }
  expect find("") == [] and find("aa") == [Found {}, Found {}]
}

test "every match is real, and can't be extended" (pieces: List<Piece>) {
  program = samples.program(pieces)
  for at, found in find(program) {
    expect found.near.distance <= 4096 and found.near.length <= found.longest.length
    for each_match in [found.near, found.longest] {
      if each_match.length > 0 {
        expect each_match.length == plain_length(program, at, each_match.distance)
      }
    }
  }
}

test "in a program too short to limit the search, it finds the longest" (pieces: List<Piece>) {
  var program = samples.program(pieces)
  program.truncate(min(search_depth, long_enough))
  for at, found in find(program) {
    var longest = 0
    for distance in 1..=at { longest = max(longest, plain_length(program, at, distance)) }
    expect found.longest.length == longest and found.near.length == longest
  }
}

// Returns the matches for a word that was last seen this far back.
fn found_again(distance: Int) -> Found {
  program = concat(["marker", List.filled(distance - 6, u8(0)), "marker"])
  find(program)[distance]
}

test "each kind of match reaches exactly as far as its form does" {
  expect found_again(4096).near == Match { length: 6, distance: 4096 }
  expect found_again(4097) == Found { longest: Match { length: 6, distance: 4097 } }
  expect found_again(65_536) == Found { longest: Match { length: 6, distance: 65_536 } }
  expect found_again(65_537) == Found {}
}

test "a short near match is kept beside a longer far one" {
  program = concat(["marker", List.filled(5000, u8(0)), "mark marker"])
  expect find(program)[5011] == Found {
    near: Match { length: 4, distance: 5 },
    longest: Match { length: 6, distance: 5011 },
  }
}

test "a long match doesn't hide a longer one that's farther back" {
  block = samples.noise(1000)
  program = concat([block, block[..200], "-", block])
  expect find(program)[1201].longest == Match { length: 1000, distance: 1201 }
}
