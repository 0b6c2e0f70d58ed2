// What a packed stream means, for the claims in other modules. None of this is built, and it calls
// none of the code that it judges.

// A command that takes `size` bytes of the stream and adds `length` to the program. Literals have a
// distance of 0, and are the last `length` of those bytes.
pub spec data Step { size: Int, length: Int, distance: Int }

// The format's table, from the top of commands.stet. Bytes beyond the end count as 0 here, and
// `starts_whole` says whether there were any.
pub spec fn first_step(stream: [u8]) -> Step {
  claim result.size >= 2 and result.length >= 1 and result.distance >= 0
  claim if result.distance == 0 { result.length < result.size }

  tag = byte_at(stream, 0)
  if tag < 0x3f {
    Step { size: tag + 2, length: tag + 1, distance: 0 }
  } else if tag == 0x3f {
    Step { size: pair_at(stream, 1) + 4, length: pair_at(stream, 1) + 1, distance: 0 }
  } else if tag < 0x7f {
    Step { size: 3, length: tag - 0x40 + 3, distance: pair_at(stream, 1) + 1 }
  } else if tag == 0x7f {
    Step { size: 5, length: pair_at(stream, 3) + 3, distance: pair_at(stream, 1) + 1 }
  } else {
    Step { size: 2, length: tag / 16 - 8 + 3, distance: tag % 16 * 256 + byte_at(stream, 1) + 1 }
  }
}

spec fn byte_at(stream: [u8], at: Int) -> Int { Int(stream.get(at) else 0) }

spec fn pair_at(stream: [u8], at: Int) -> Int {
  byte_at(stream, at) + 256 * byte_at(stream, at + 1)
}

pub spec fn starts_whole(stream: [u8]) -> Bool { first_step(stream).size <= stream.size }

// Whether the stream is made of whole commands, whose repeats reach only bytes that exist, given
// that `written` bytes come before it.
pub spec fn is_valid(stream: [u8], written: Int) -> Bool {
  if not starts_whole(stream) { return stream.is_empty() }
  step = first_step(stream)
  step.distance <= written and is_valid(stream[step.size..], written + step.length)
}

pub spec fn unpacked_size(stream: [u8]) -> Int {
  claim 0 <= 5 * result <= 65_538 * stream.size

  if not starts_whole(stream) { return 0 }
  step = first_step(stream)
  step.length + unpacked_size(stream[step.size..])
}

// The least gap between the next write and the stream's first byte, such that each command's writes
// end at or below the next command.
pub spec fn gap_needed(stream: [u8]) -> Int {
  claim result >= 0

  if not starts_whole(stream) { return 0 }
  step = first_step(stream)
  max(0, step.length - step.size + gap_needed(stream[step.size..]))
}

// The least memory that the stream can be unpacked in, less the size of its program.
pub spec fn margin(stream: [u8]) -> Int { gap_needed(stream) + stream.size - unpacked_size(stream) }

// What a valid stream unpacks to after `done`, with the input and the output kept apart.
pub spec fn unpacked(done: [u8], stream: [u8]) -> [u8] {
  decreases stream.size

  if not starts_whole(stream) { return done }
  step = first_step(stream)
  more = if step.distance == 0 {
    done + stream[step.size - step.length..step.size]
  } else {
    repeated(done, step.distance, step.length)
  }

  unpacked(more, stream[step.size..])
}

// Adds `count` bytes to `done`, each a copy of the one `distance` before it.
pub spec fn repeated(done: [u8], distance: Int, count: Int) -> [u8] {
  if count <= 0 { return done }
  before = repeated(done, distance, count - 1)
  before + [before.get(before.size - distance) else 0]
}

// Whether the bytes `from..to` each equal the one `distance` before.
pub spec fn is_match(program: [u8], from: Int, to: Int, distance: Int) -> Bool {
  0 < distance <= from
    and to <= program.size
    and every i in from..to { program[i] == program[i - distance] }
}

// The first position from `at` on whose byte differs from the one `distance` before.
pub spec fn match_end(program: [u8], at: Int, distance: Int) -> Int {
  opaque

  claim at <= result <= max(at, program.size)
  claim if 0 < distance <= at <= program.size { is_match(program, at, result, distance) }
  claim if 0 < distance <= at and result < program.size {
    program[result] != program[result - distance]
  }

  decreases program.size - at

  if at >= program.size or program.get(at) != program.get(at - distance) { return at }
  match_end(program, at + 1, distance)
}

// What's left of a match is a match too.
pub proof fn rest_ends_alike(program: [u8], at: Int, later: Int, distance: Int) {
  require at <= later <= match_end(program, at, distance)
  claim match_end(program, later, distance) == match_end(program, at, distance)
  decreases later - at

  if at < later { rest_ends_alike(program, at + 1, later, distance) }
}

// Whether the stream's first command is whole, and writes the bytes that the program has at `at`.
pub spec fn starts_right(stream: [u8], program: [u8], at: Int) -> Bool {
  step = first_step(stream)
  if not starts_whole(stream) or at < 0 or at + step.length > program.size { return false }
  if step.distance > 0 {
    return is_match(program, at, at + step.length, step.distance)
  }

  stream[step.size - step.length..step.size] == program[at..at + step.length]
}

// Whether the stream is whole commands, which write the program's bytes `from..to`.
pub spec fn writes(stream: [u8], program: [u8], from: Int, to: Int) -> Bool {
  claim if result { from <= to and (from == to) == stream.is_empty() }
  claim if result and from < to { to <= program.size }
  decreases stream.size

  if stream.is_empty() { return from == to }
  step = first_step(stream)
  starts_right(stream, program, from)
    and writes(stream[step.size..], program, from + step.length, to)
}

// What follows a whole command doesn't change it.
pub proof fn keeps_first_step(stream: [u8], size: Int) {
  require 0 <= size <= stream.size
  claim starts_whole(stream[..size]) == (first_step(stream).size <= size)
  claim if starts_whole(stream[..size]) { first_step(stream[..size]) == first_step(stream) }
}

// Bytes that each equal the one `distance` before are a repeat, however they were written.
pub proof fn is_repeat(bytes: [u8], at: Int, distance: Int, count: Int) {
  require 0 < distance <= at, 0 <= count, at + count <= bytes.size
  require every i in at..at + count { bytes[i] == bytes[i - distance] }
  claim bytes[..at + count] == repeated(bytes[..at], distance, count)

  if count > 0 { is_repeat(bytes, at, distance, count - 1) }
}

proof fn repeat_is_match(done: [u8], distance: Int, count: Int) {
  require 0 < distance <= done.size, count >= 0
  claim done.is_prefix_of(repeated(done, distance, count))
  claim repeated(done, distance, count).size == done.size + count
  claim is_match(repeated(done, distance, count), done.size, done.size + count, distance)

  if count > 0 { repeat_is_match(done, distance, count - 1) }
}

// A valid stream `writes` any program that starts with what it unpacks to.
pub proof fn valid_stream_writes(done: [u8], stream: [u8], program: [u8]) {
  require is_valid(stream, done.size), unpacked(done, stream).is_prefix_of(program)
  claim done.is_prefix_of(program)
  claim writes(stream, program, done.size, unpacked(done, stream).size)
  decreases stream.size

  if not stream.is_empty() {
    step = first_step(stream)
    if step.distance == 0 {
      more = done + stream[step.size - step.length..step.size]
      valid_stream_writes(more, stream[step.size..], program)
    } else {
      repeat_is_match(done, step.distance, step.length)
      valid_stream_writes(repeated(done, step.distance, step.length), stream[step.size..], program)
    }
  }
}

// And a stream that `writes` the rest of a program is valid, and unpacks to it.
pub proof fn what_writes_is_valid(stream: [u8], program: [u8], from: Int) {
  require 0 <= from, writes(stream, program, from, program.size)
  claim is_valid(stream, from) and unpacked(program[..from], stream) == program
  decreases stream.size

  if not stream.is_empty() {
    step = first_step(stream)
    what_writes_is_valid(stream[step.size..], program, from + step.length)
    if step.distance > 0 { is_repeat(program, from, step.distance, step.length) }
  }
}

// A stream can be cut after any of its commands.
pub proof fn rest_writes(stream: [u8], size: Int, program: [u8], from: Int, middle: Int, to: Int) {
  require 0 <= size <= stream.size, writes(stream[..size], program, from, middle)
  claim writes(stream, program, from, to) == writes(stream[size..], program, middle, to)
  decreases size

  if size > 0 {
    step = first_step(stream)
    rest_writes(stream[step.size..], size - step.size, program, from + step.length, middle, to)
  }
}

// Cutting a valid stream short loses some of its program.
pub proof fn less_unpacks_to_less(part: [u8], stream: [u8], written: Int) {
  require is_valid(stream, written), part.size < stream.size, part == stream[..part.size]
  claim unpacked_size(part) < unpacked_size(stream)
  decreases part.size

  if starts_whole(part) {
    step = first_step(stream)
    less_unpacks_to_less(part[step.size..], stream[step.size..], written + step.length)
  }
}
