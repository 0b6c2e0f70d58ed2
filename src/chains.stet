// Hash chains for a stretch of the program. A chain has the positions whose first three bytes have
// one hash. A counting sort lays each chain out in order, so following one takes no pointers.
import masks
import cpu/simd512
import ./commands { min_repeat, window_size }
import ./rows { lanes }

// How many earlier positions are tried for each position.
pub const search_depth = 128

const hash_bits = 16
const hash_multiplier: u32 = 0x9e37_79b1

// An entry's low bits are its position, less `base`. The rest count the chains, modulo 8,192. So
// the difference of two entries that are close is their distance if they're in one chain, and is
// more than the window if they aren't.
const offset_bits = 19
const next_chain: u32 = 1 << offset_bits
pub const offset_mask: u32 = next_chain - 1

pub const end_padding = search_depth + lanes

// `entries` begins with `search_depth` that are in no chain, and ends with `end_padding` more.
// `places` says where each position from `from` on is in it.
pub data Chains { base: Size, from: Size, entries: List<u32>, places: List<u32> }

// Has the positions `from..to` where three bytes are left, and the window before them.
pub simd fn Chains.new(program: [u8], from: Size, to: Size) -> Chains {
  require from <= to, to - from + 3 * window_size <= next_chain

  simd512.enable()

  base = max(from - window_size, 0)
  end = max(min(to, program.size - min_repeat + 1), base)
  var table = List.filled(1 << hash_bits, u32(0))
  edit cursors = table[..1 << hash_bits]
  for start in base..end by lanes {
    if is_run(program, start, end) {
      cursors[hash_at(program, start)] += lanes
    } else {
      each_hash(program, start, min(start + lanes, end), (_, hash) => { cursors[hash] += 1 })
    }
  }

  var cursor = next_chain + search_depth
  for edit count in cursors {
    (count, cursor) = (cursor, cursor +% (count +% min(count, 1) * next_chain))
  }

  var entries = List.filled(search_depth + end - base + end_padding, u32(0))
  entries.last_items(end_padding).fill(cursor & ~offset_mask)
  var places = List.filled(to - from + lanes, u32(0))
  spread(program, base, base, min(from, end), edit cursors, edit entries, (_, _) => {})
  edit new_places = places[..]
  spread(program, base, from, end, edit cursors, edit entries, (at, place) => {
    new_places[at - from] = place
  })

  Chains { base, from, entries, places }
}

// Puts each position at its chain's cursor.
inline fn spread(
  program: [u8],
  base: Size,
  from: Size,
  to: Size,
  edit cursors: [u32],
  edit entries: [u32],
  placed: fn(Size, u32),
) {
  var start = from
  while start < to {
    if is_run(program, start, to) {
      hash = hash_at(program, start)
      cursor = cursors[hash]
      cursors[hash] = cursor + lanes
      edit run = entries[cursor & offset_mask..][..lanes]
      first = (cursor & ~offset_mask) | u32(start - base)
      for k in 0..lanes { run[k] = first + u32(k) }
      for k in 0..lanes { placed(start + k, (cursor & offset_mask) + u32(k)) }
    } else {
      each_hash(program, start, min(start + lanes, to), (at, hash) => {
        cursor = cursors[hash]
        cursors[hash] = cursor + 1
        entries[cursor & offset_mask] = (cursor & ~offset_mask) | u32(at - base)
        placed(at, cursor & offset_mask)
      })
    }

    start += lanes
  }
}

inline fn hash_of(bytes: u32) -> u16 {
  u16(((bytes & 0xff_ffff) *% hash_multiplier) >> (32 - hash_bits))
}

inline fn hash_at(program: [u8], at: Size) -> u16 {
  hash_of(u32(program.load_le16(at)) | (u32(program[at + 2]) << 16))
}

inline fn each_hash(program: [u8], from: Size, to: Size, visit: fn(Size, u16)) {
  if to - from == lanes and from + lanes + 3 <= program.size {
    bytes = program[from..][..lanes + 3]
    for k in 0..lanes { visit(from + k, hash_of(bytes.load_le32(k))) }
  } else {
    for at in from..to { visit(at, hash_at(program, at)) }
  }
}

// Whether a whole row of positions before `to` is within a run of one byte.
inline fn is_run(program: [u8], start: Size, to: Size) -> Bool {
  if start + lanes > to { return false }
  bytes = program[start..][..lanes + 2]
  masks.bitmask_x64(k => bytes[k + 2] != bytes[0]) == 0 and bytes[1] == bytes[0]
}

pub inline fn Chains.place(self, at: Size) -> Size { @places[at - @from] }

// How far back the position is that comes `steps` before the one at `place`.
pub inline fn Chains.distance(self, place: Size, steps: Size) -> Size {
  @entries[place] -% @entries[place - steps]
}
