// Hash chains for a stretch of the program. A chain has the positions whose first three bytes have
// one hash. A counting sort lays each chain out in order, so following one takes no pointers.
import cpu/simd512
import ./commands { min_repeat, window_size }
import ./rows { lanes }

part proofs/chains

// How many earlier positions are tried for each position.
pub const search_depth = 128

const hash_bits = 16
const hash_multiplier: u32 = 0x9e37_79b1

// How many positions are hashed at a time.
const batch_size = 256

// An entry's low bits are its position, less `base`. The rest count the chains, modulo 8,192. So
// the difference of two entries that are close is their distance if they're in one chain, and is
// more than the window if they aren't.
const offset_bits = 19
const next_chain: u32 = 1 << offset_bits
pub const offset_mask: u32 = next_chain - 1

pub const end_padding = search_depth + lanes

// `entries` begins with `search_depth` that are in no chain, and ends with `end_padding` more.
// `places` says where each position from `from` on is in it.
pub data Chains { base: Size, from: Size, entries: List<u32>, places: List<u32> }

// The chains have the positions from `base` up to this.
pub spec fn Chains.end(self) -> Int { @base + @entries.size - search_depth - end_padding }

// Whether a place has a position, and not padding.
pub spec fn Chains.has(self, place: Int) -> Bool {
  search_depth <= place < @entries.size - end_padding
}

pub spec fn Chains.position(self, place: Int) -> Int {
  @base + (@entries.get(place) else 0) % next_chain
}

pub spec fn gap(entries: [u32], early: Int, late: Int) -> Int {
  (entries.get(late) else 0) -% (entries.get(early) else 0)
}

// Whether the entries never fall, and rise slowly enough that close ones don't wrap around.
pub spec fn are_rising(entries: [u32]) -> Bool {
  opaque
  every place in 1..entries.size { entries[place] -% entries[place - 1] < 2 * next_chain }
}

// Whether an entry that's within the window of the one before it is a later position of its hash.
spec fn Chains.is_linked(self, program: [u8], place: Int) -> Bool {
  (at, before) = (@position(place), @position(place - 1))
  distance = gap(@entries, place - 1, place)
  at < @end()
    and (distance > window_size
      or (@has(place - 1)
        and 0 < distance == at - before
        and hash_of(program, at) == hash_of(program, before)))
}

spec fn Chains.is_placed(self, index: Int) -> Bool {
  (at, place) = (@from + index, @places.get(index) else 0)
  if at < @end() { @has(place) and @position(place) == at } else { place == 0 }
}

pub spec fn Chains.are_of(self, program: [u8]) -> Bool {
  opaque

  claim if result { are_rising(@entries) and @base <= @from and @base <= @end() }

  @base <= @from
    and @base <= @end() <= min(@from + @places.size, @base + next_chain)
    and (@base == @end() or @end() + 2 <= program.size)
    and are_rising(@entries)
    and (every place in search_depth..@entries.size - end_padding { @is_linked(program, place) })
    and every index in 0..@places.size { @is_placed(index) }
}

// Has the positions `from..to` where three bytes are left, and the window before them.
pub simd fn Chains.new(program: [u8], from: Size, to: Size) -> Chains {
  require from <= to, to - from + 3 * window_size <= next_chain
  claim result.are_of(program) and result.from == from and result.places.size == to - from + lanes
  claim result.base == max(from - window_size, 0)
  claim result.end() == max(min(to, program.size - min_repeat + 1), result.base)
  claim never panics

  simd512.enable()

  base = max(from - window_size, 0)
  end = max(min(to, program.size - min_repeat + 1), base)
  spec stretch = Stretch { program, base, end }
  var table = List.filled(1 << hash_bits, u32(0)), hashes = [u16(0); batch_size]
  edit cursors = table[..1 << hash_bits]
  for start in base..end by batch_size {
    invariant stretch.has_counts(cursors, min(start, end))

    count = min(end - start, batch_size)
    if hash_batch(program, start, edit hashes[..count]) is some(only_hash) {
      cursors[only_hash] += u32(count)
      prove every hash in 0..1 << hash_bits {
        cursors[hash] == stretch.tally(start + count, hash)
      } by {
        tally_of_run(stretch, start, start + count, only_hash, hash)
      }
    } else {
      for k, hash in hashes[..count] {
        invariant stretch.has_counts(cursors, start + k)

        cursors[hash] += 1
      }
    }
  }

  var next = next_chain + search_depth
  for hash, edit count in cursors {
    invariant next == stretch.label(hash) + stretch.next_place(base, hash)
    invariant every other in 0..1 << hash_bits {
      cursors[other]
        == if other < hash {
          stretch.label(other) + stretch.next_place(base, other)
        } else {
          stretch.tally(end, other)
        }
    }

    proof next_cursor(stretch, hash, next, count)
    (count, next) = (next, next +% (count | (min(count, 1) * next_chain)))
  }

  var entries = List.filled(search_depth + end - base + end_padding, u32(0))
  entries.last_items(end_padding).fill(next & ~offset_mask)
  var places = List.filled(to - from + lanes, u32(0)), unused = [u32(0); batch_size]
  for start in base..min(from, end) by batch_size {
    edit new_places = unused[..min(min(from, end) - start, batch_size)]
    spread(program, base, start, edit cursors, edit entries, edit new_places, proof_only(stretch))
  }

  for start in from..end by batch_size {
    invariant stretch.has_cursors(cursors, min(start, end))
    invariant stretch.has_entries(entries, min(start, end))
    invariant stretch.has_places(places, from, min(start, end))

    edit new_places = places[start - from..end - from].first_items(batch_size)
    spread(program, base, start, edit cursors, edit entries, edit new_places, proof_only(stretch))
  }

  chains = Chains { base, from, entries, places }
  proof sorted_chains_are_right(stretch, chains)
  chains
}

// Puts a batch of positions at their chains' cursors, and notes their places. It's quicker in two
// loops, since then no cursor has to wait for the store of an earlier entry.
simd fn spread(
  program: [u8],
  base: Size,
  start: Size,
  edit cursors: [u32],
  edit entries: [u32],
  edit places: [u32],
  stretch: ProofOnly<Stretch>,
) {
  require cursors.size == 1 << hash_bits, places.size <= batch_size, 0 <= start - base < next_chain
  spec end = start + (old places).size
  proved require stretch.fits() and stretch.program == program and stretch.base == base
  proved require start < end <= stretch.end
  proved require stretch.has_cursors(cursors, start) and stretch.has_entries(entries, start)
  claim stretch.has_cursors(cursors, end) and stretch.has_entries(entries, end)
  claim stretch.has_places(places, start, end)
  claim never panics

  simd512.enable()
  offset = u32(start - base)
  var hashes = [u16(0); batch_size]
  if hash_batch(program, start, edit hashes[..places.size]) is some(only_hash) {
    cursor = cursors[only_hash]
    prove every at in start..end { stretch.place(at) == stretch.place(start) + at - start }

    proof {
      cursor_parts(stretch, start, cursor)
      place_is_in_chain(stretch, end - 1)
    }

    cursors[only_hash] += u32(places.size)
    prove every hash in 0..1 << hash_bits {
      cursors[hash] == stretch.label(hash) + stretch.next_place(end, hash)
    } by {
      tally_of_run(stretch, start, end, only_hash, hash)
    }

    for k, edit place in places { place = (cursor & offset_mask) + u32(k) }
    for k, edit entry in entries[cursor & offset_mask..][..places.size] {
      proof joins_parts(cursor, offset + u32(k))
      proof adds_entry(stretch, entries, start + k, (cursor & ~offset_mask) | (offset + u32(k)))
      entry = (cursor & ~offset_mask) | (offset + u32(k))
    }

    return
  }

  for k, edit place in places {
    invariant stretch.has_cursors(cursors, start + k)
    invariant every j in 0..k {
      places[j] == stretch.label(hash_of(program, start + j)) + stretch.place(start + j)
    }

    cursor = cursors[hashes[k]]
    proof place_is_in_chain(stretch, start + k)
    (place, cursors[hashes[k]]) = (cursor, cursor + 1)
  }

  for k, cursor in places {
    proof cursor_parts(stretch, start + k, cursor)
    proof adds_entry(stretch, entries, start + k, (cursor & ~offset_mask) | (offset + u32(k)))
    entries[cursor & offset_mask] = (cursor & ~offset_mask) | (offset + u32(k))
  }

  prove every k in 0..places.size { places[k] & offset_mask == stretch.place(start + k) }

  for edit place in places { place &= offset_mask }
}

inline fn hash_bytes(first: u8, second: u8, third: u8) -> u16 {
  bytes = u32(first) | (u32(second) << 8) | (u32(third) << 16)
  u16((bytes *% hash_multiplier) >> (32 - hash_bits))
}

spec fn hash_of(program: [u8], at: Int) -> Int {
  opaque

  claim 0 <= result < 1 << hash_bits

  if 0 <= at < program.size - 2 {
    hash_bytes(program[at], program[at + 1], program[at + 2])
  } else {
    0
  }
}

inline fn hash_at(program: [u8], at: Size) -> u16 {
  require at + 2 < program.size
  claim result == hash_of(program, at)

  hash_bytes(program[at], program[at + 1], program[at + 2])
}

// Fills in the hashes of the positions from `start`, or returns their only one if they're in a run.
inline fn hash_batch(program: [u8], start: Size, edit hashes: [u16]) -> u16? {
  require 0 < hashes.size <= program.size - start - 2
  claim every at in start..start + hashes.size {
    hash_of(program, at) == (result else hashes[at - start])
  }

  bytes = program[start..]
  if bytes[0] == bytes[hashes.size + 1] and bytes[1..hashes.size + 2] == bytes[..hashes.size + 1] {
    prove every at in start..start + hashes.size + 2 { program[at] == program[start] }
    return hash_at(program, start)
  }

  for k, edit hash in hashes { hash = hash_at(program, start + k) }

  none
}

pub inline fn Chains.place(self, at: Size) -> Size { @places[at - @from] }

// How far back the position is that comes `steps` before the one at `place`.
pub inline fn Chains.distance(self, place: Size, steps: Size) -> Size {
  @entries[place] -% @entries[place - steps]
}

pub proof fn finds_place(chains: Chains, program: [u8], at: Int) {
  require chains.are_of(program), 0 <= at - chains.from < chains.places.size

  spec place = chains.places[at - chains.from]
  claim place < chains.entries.size
  claim if at < chains.end() { chains.has(place) and chains.position(place) == at }
}

// Entries can be compared if they're no farther apart than this.
pub const max_steps = 1024

pub proof fn gaps_add_up(entries: [u32], early: Int, middle: Int, late: Int) {
  require are_rising(entries), 0 <= early <= middle <= late < entries.size
  require late - early <= max_steps
  claim gap(entries, early, middle) + gap(entries, middle, late) == gap(entries, early, late)
  claim gap(entries, early, late) <= 1 << 30

  gap_is_bounded(entries, early, middle)
}

// A candidate within the window is that far back. If its next two bytes match, so does its first.
pub proof fn candidate_is_real(chains: Chains, program: [u8], place: Int, steps: Int) {
  require chains.are_of(program), chains.has(place), 0 < steps <= min(place, max_steps)

  spec at = chains.position(place)
  spec earlier = chains.position(place - steps)

  require gap(chains.entries, place - steps, place) <= window_size

  claim chains.has(place - steps) and earlier < at < program.size - 2
  claim gap(chains.entries, place - steps, place) == at - earlier
  claim if program[at + 1] == program[earlier + 1] and program[at + 2] == program[earlier + 2] {
    program[at] == program[earlier]
  }

  candidate_has_same_hash(chains, program, place, steps)

  // Changing just the first of three bytes always changes their hash.
  if program[at + 1] == program[earlier + 1] and program[at + 2] == program[earlier + 2] {
    hash_settles_first_byte(program[at], program[earlier], program[at + 1], program[at + 2])
  }
}
