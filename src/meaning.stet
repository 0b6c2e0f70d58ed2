// What a packed stream means, for the claims in other modules. None of this is built, and it calls
// none of the code that it judges.

// A command that takes `size` bytes of the stream and adds `length` to the program. Literals have a
// distance of 0, and are the last `length` of those bytes.
pub spec data Step { size: Int, length: Int, distance: Int }

// The format's table, from the top of commands.stet. Bytes beyond the end count as 0 here, and
// `starts_whole` says whether there were any.
pub spec fn first_step(stream: [u8]) -> Step {
  claim result.size >= 2 and result.length >= 1 and result.distance >= 0
  claim if result.distance == 0 { result.length < result.size }

  tag = byte_at(stream, 0)
  if tag < 0x3f {
    Step { size: tag + 2, length: tag + 1, distance: 0 }
  } else if tag == 0x3f {
    Step { size: pair_at(stream, 1) + 4, length: pair_at(stream, 1) + 1, distance: 0 }
  } else if tag < 0x7f {
    Step { size: 3, length: tag - 0x40 + 3, distance: pair_at(stream, 1) + 1 }
  } else if tag == 0x7f {
    Step { size: 5, length: pair_at(stream, 3) + 3, distance: pair_at(stream, 1) + 1 }
  } else {
    Step { size: 2, length: tag / 16 - 8 + 3, distance: tag % 16 * 256 + byte_at(stream, 1) + 1 }
  }
}

spec fn byte_at(stream: [u8], at: Int) -> Int { Int(stream.get(at) else 0) }

spec fn pair_at(stream: [u8], at: Int) -> Int {
  byte_at(stream, at) + 256 * byte_at(stream, at + 1)
}

pub spec fn starts_whole(stream: [u8]) -> Bool { first_step(stream).size <= stream.size }

// Whether the stream is made of whole commands, whose repeats reach only bytes that exist, given
// that `written` bytes come before it.
pub spec fn is_valid(stream: [u8], written: Int) -> Bool {
  if not starts_whole(stream) { return stream.is_empty() }
  step = first_step(stream)
  step.distance <= written and is_valid(stream[step.size..], written + step.length)
}

pub spec fn unpacked_size(stream: [u8]) -> Int {
  claim 0 <= 5 * result <= 65_538 * stream.size

  if not starts_whole(stream) { return 0 }
  step = first_step(stream)
  step.length + unpacked_size(stream[step.size..])
}

// The least gap between the next write and the stream's first byte, such that each command's writes
// end at or below the next command.
pub spec fn gap_needed(stream: [u8]) -> Int {
  claim result >= 0

  if not starts_whole(stream) { return 0 }
  step = first_step(stream)
  max(0, step.length - step.size + gap_needed(stream[step.size..]))
}

// The least memory that the stream can be unpacked in, less the size of its program.
pub spec fn margin(stream: [u8]) -> Int { gap_needed(stream) + stream.size - unpacked_size(stream) }

// What a valid stream unpacks to after `done`, with the input and the output kept apart.
pub spec fn unpacked(done: [u8], stream: [u8]) -> [u8] {
  decreases stream.size

  if not starts_whole(stream) { return done }
  step = first_step(stream)
  more = if step.distance == 0 {
    done + stream[step.size - step.length..step.size]
  } else {
    repeated(done, step.distance, step.length)
  }

  unpacked(more, stream[step.size..])
}

// Adds `count` bytes to `done`, each a copy of the one `distance` before it.
pub spec fn repeated(done: [u8], distance: Int, count: Int) -> [u8] {
  if count <= 0 { return done }
  before = repeated(done, distance, count - 1)
  before + [before.get(before.size - distance) else 0]
}

// Bytes that each equal the one `distance` before are a repeat, however they were written.
pub proof fn is_repeat(bytes: [u8], at: Int, distance: Int, count: Int) {
  require 0 < distance <= at, 0 <= count, at + count <= bytes.size
  require every i in at..at + count { bytes[i] == bytes[i - distance] }
  claim bytes[..at + count] == repeated(bytes[..at], distance, count)

  if count > 0 { is_repeat(bytes, at, distance, count - 1) }
}
