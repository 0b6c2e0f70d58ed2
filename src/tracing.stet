// Traces the unpacking of a new stream without moving any bytes, on every core. It compares what
// each command would write with the program, and notes how far the writes get ahead of the reads.

must not panic

import masks
import parallel
import ./commands { chunk_size }
import ./meaning { gap_needed, is_valid, unpacked, unpacked_size, writes }

// A point between two commands, by the bytes of the stream and of the program that come before it.
pub data Cut { consumed: Size = 0, written: Size = 0 }

// Whether the cuts are in order, and each comes after commands that write the program up to it.
pub spec fn are_right(cuts: [Cut], stream: [u8], program: [u8]) -> Bool {
  (every k in 1..cuts.size { cuts[k - 1].consumed <= cuts[k].consumed }) and every cut in cuts {
    cut.consumed <= stream.size and writes(stream[..cut.consumed], program, 0, cut.written)
  }
}

// Returns how much memory the stream needs beyond the size of the program, or none if it doesn't
// unpack to the program. The cuts divide the work, and it's none if they're wrong too.
pub fn smallest_margin(stream: [u8], program: [u8], cuts: [Cut]) -> Size? {
  claim if result is some(margin) {
    is_valid(stream, 0)
      and unpacked([], stream) == program
      and unpacked_size(stream) == program.size
      and margin == meaning.margin(stream)
  }

  // It accepts every valid stream, with no cuts or with any that are right.
  claim if is_valid(stream, 0) and unpacked([], stream) == program {
    if are_right(cuts, stream, program) { result is not none }
  }

  bounds = [Cut {}] + cuts + [Cut { consumed: stream.size, written: program.size }]
  leads =
    parallel.filled_by(cuts.size + 1, k => greatest_lead(stream, program, bounds[k], bounds[k + 1]))

  spec is_right =
    is_valid(stream, 0) and unpacked([], stream) == program and are_right(cuts, stream, program)
  prove if is_right { are_right(bounds, stream, program) } by {
    meaning.valid_stream_writes([], stream, program)
  }

  // The stream has to start as far above address 0 as the writes ever get ahead of the reads.
  var start = 0
  for k, lead in leads {
    invariant 0 <= start <= program.size
      and is_traced(stream, program, Cut {}, bounds[k].consumed, bounds[k].written, start)

    prove if is_right { leads_to(stream, program, bounds[k], bounds[k + 1]) } by {
      right_cuts_join(stream, program, bounds, k)
    }

    start = max(start, try lead)
  }

  start + stream.size - program.size
}

// Whether the commands between two cuts write the bytes between them.
spec fn leads_to(stream: [u8], program: [u8], from: Cut, to: Cut) -> Bool {
  from.consumed <= to.consumed <= stream.size
    and to.written <= program.size
    and writes(stream[from.consumed..to.consumed], program, from.written, to.written)
}

proof fn right_cuts_join(stream: [u8], program: [u8], cuts: [Cut], k: Int) {
  require are_right(cuts, stream, program), 0 <= k < cuts.size - 1
  claim leads_to(stream, program, cuts[k], cuts[k + 1])

  (from, to) = (cuts[k], cuts[k + 1])
  meaning.rest_writes(stream[..to.consumed], from.consumed, program, 0, from.written, to.written)
}

proof fn takes_a_step(stream: [u8], program: [u8], from: Cut, to: Cut) {
  require leads_to(stream, program, from, to), from.consumed < to.consumed

  spec step = meaning.first_step(stream[from.consumed..])
  claim meaning.starts_right(stream[from.consumed..], program, from.written)
  claim from.consumed + step.size <= to.consumed and from.written + step.length <= to.written
  claim writes(
    stream[from.consumed + step.size..to.consumed],
    program,
    from.written + step.length,
    to.written,
  )
}

// Whether the commands from a cut up to `consumed` write the program up to `written`, with this
// greatest lead. It's put in terms of what's left of the stream, so that stretches join up.
spec fn is_traced(
  stream: [u8],
  program: [u8],
  from: Cut,
  consumed: Int,
  written: Int,
  lead: Int,
) -> Bool {
  if from.consumed > stream.size or from.written > program.size { return false }
  if not (0 <= consumed <= stream.size and 0 <= written <= program.size) { return false }

  (before, after) = (stream[from.consumed..], stream[consumed..])
  is_valid(before, from.written) == is_valid(after, written)
    and unpacked(program[..from.written], before) == unpacked(program[..written], after)
    and from.written + unpacked_size(before) == written + unpacked_size(after)
    and from.written - from.consumed + gap_needed(before)
      == max(lead, written - consumed + gap_needed(after))
    and written - consumed <= lead <= program.size
}

// Returns the most that `written` exceeds `consumed` by, at the points from one cut to another.
simd fn greatest_lead(stream: [u8], program: [u8], from: Cut, to: Cut) -> Int? {
  claim if result is some(most) {
    is_traced(stream, program, from, to.consumed, to.written, most)
  }

  claim if leads_to(stream, program, from, to) { result is not none }

  if from.consumed > stream.size or from.written > program.size { return none }

  var consumed = from.consumed, written = from.written, lead = written - consumed
  while consumed < to.consumed {
    invariant is_traced(stream, program, from, consumed, written, lead)

    proof if leads_to(stream, program, from, to) {
      takes_a_step(stream, program, Cut { consumed, written }, to)
    }

    if stream.size - consumed > chunk_size and program.size - written >= chunk_size {
      short = commands.peek(stream[consumed..])
      if short.distance <= written {
        literals = shared_length(stream, consumed + 1, program, written)
        repeated = shared_length(program, written - short.distance, program, written)
        if short.length <= if short.distance == 0 { literals } else { repeated } {
          if short.distance > 0 {
            proof meaning.is_repeat(program, written, short.distance, short.length)
          }

          (consumed, written) = (consumed + short.size, written + short.length)
          lead = max(lead, written - consumed)
          continue
        }
      }
    }

    command = try commands.first(stream[consumed..])
    consumed += command.packed_size()
    if command.distance > written or command.length > program.size - written { return none }
    source = if command.form.is_literals() {
      stream[consumed - command.length..]
    } else {
      program[written - command.distance..]
    }

    if source[..command.length] != program[written..][..command.length] { return none }
    written += command.length
    lead = max(lead, written - consumed)
  }

  if consumed == to.consumed and written == to.written { lead } else { none }
}

// Returns how many bytes at the start of two chunks are equal.
inline fn shared_length(source: [u8], from: Size, program: [u8], at: Size) -> Size {
  require from + chunk_size <= source.size, at + chunk_size <= program.size
  claim result <= chunk_size
  claim every i in at..at + result { program[i] == source[from + i - at] }

  masks.bitmask_x16(k => source[from + k] != program[at + k]).trailing_zeros()
}
