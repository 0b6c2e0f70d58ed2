// Hash chains for a stretch of the program. A chain has the positions whose first three bytes have
// one hash. A counting sort lays each chain out in order, so following one takes no pointers.
import cpu/simd512
import ./commands { min_repeat, window_size }
import ./rows { lanes }

// How many earlier positions are tried for each position.
pub const search_depth = 128

const hash_bits = 16
const hash_multiplier: u32 = 0x9e37_79b1

// How many positions are hashed at a time.
const batch_size = 256

// An entry's low bits are its position, less `base`. The rest count the chains, modulo 8,192. So
// the difference of two entries that are close is their distance if they're in one chain, and is
// more than the window if they aren't.
const offset_bits = 19
const next_chain: u32 = 1 << offset_bits
pub const offset_mask: u32 = next_chain - 1

pub const end_padding = search_depth + lanes

// `entries` begins with `search_depth` that are in no chain, and ends with `end_padding` more.
// `places` says where each position from `from` on is in it.
pub data Chains { base: Size, from: Size, entries: List<u32>, places: List<u32> }

// Has the positions `from..to` where three bytes are left, and the window before them.
pub simd fn Chains.new(program: [u8], from: Size, to: Size) -> Chains {
  require from <= to, to - from + 3 * window_size <= next_chain

  simd512.enable()

  base = max(from - window_size, 0)
  end = max(min(to, program.size - min_repeat + 1), base)
  var table = List.filled(1 << hash_bits, u32(0)), hashes = [u16(0); batch_size]
  edit cursors = table[..1 << hash_bits]
  for start in base..end by batch_size {
    count = min(end - start, batch_size)
    if hash_batch(program[start..], edit hashes[..count]) is some(only_hash) {
      cursors[only_hash] += u32(count)
    } else {
      for hash in hashes[..count] { cursors[hash] += 1 }
    }
  }

  var next = next_chain + search_depth
  for edit count in cursors {
    (count, next) = (next, next +% (count | (min(count, 1) * next_chain)))
  }

  var entries = List.filled(search_depth + end - base + end_padding, u32(0))
  entries.last_items(end_padding).fill(next & ~offset_mask)
  var places = List.filled(to - from + lanes, u32(0)), unused = [u32(0); batch_size]
  for start in base..min(from, end) by batch_size {
    count = min(min(from, end) - start, batch_size)
    spread(program[start..], u32(start - base), edit cursors, edit entries, edit unused[..count])
  }

  for start in from..end by batch_size {
    edit new_places = places[start - from..end - from].first_items(batch_size)
    spread(program[start..], u32(start - base), edit cursors, edit entries, edit new_places)
  }

  Chains { base, from, entries, places }
}

// Puts a batch of positions at their chains' cursors, and notes their places. It's quicker in two
// loops, since then no cursor has to wait for the store of an earlier entry.
simd fn spread(
  bytes: [u8],
  offset: u32,
  edit cursors: [u32],
  edit entries: [u32],
  edit places: [u32],
) {
  require cursors.size == 1 << hash_bits, places.size <= batch_size, offset < next_chain

  simd512.enable()
  var hashes = [u16(0); batch_size]
  if hash_batch(bytes, edit hashes[..places.size]) is some(only_hash) {
    cursor = cursors[only_hash]
    cursors[only_hash] += u32(places.size)
    for k, edit place in places { place = (cursor & offset_mask) + u32(k) }
    for k, edit entry in entries[cursor & offset_mask..][..places.size] {
      entry = (cursor & ~offset_mask) | (offset + u32(k))
    }

    return
  }

  for k, edit place in places {
    cursor = cursors[hashes[k]]
    (place, cursors[hashes[k]]) = (cursor, cursor + 1)
  }

  for k, cursor in places {
    entries[cursor & offset_mask] = (cursor & ~offset_mask) | (offset + u32(k))
  }

  for edit place in places { place &= offset_mask }
}

inline fn hash_at(program: [u8], at: Size) -> u16 {
  bytes = u32(program[at]) | (u32(program[at + 1]) << 8) | (u32(program[at + 2]) << 16)
  u16((bytes *% hash_multiplier) >> (32 - hash_bits))
}

// Fills in the hashes of the first positions, or returns their only one if they're in a run.
inline fn hash_batch(bytes: [u8], edit hashes: [u16]) -> u16? {
  require 0 < hashes.size <= bytes.size - 2

  if bytes[0] == bytes[hashes.size + 1] and bytes[1..hashes.size + 2] == bytes[..hashes.size + 1] {
    return hash_at(bytes, 0)
  }

  for k, edit hash in hashes { hash = hash_at(bytes, k) }
  none
}

pub inline fn Chains.place(self, at: Size) -> Size { @places[at - @from] }

// How far back the position is that comes `steps` before the one at `place`.
pub inline fn Chains.distance(self, place: Size, steps: Size) -> Size {
  @entries[place] -% @entries[place - steps]
}
