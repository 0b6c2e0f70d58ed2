// Unpacks a stream over itself. The program starts below the stream, so the writes chase the reads
// upward. Or else the whole stream lies below the program, where no write can reach it.
//
//   at           written        unread           end
//   | program so far |   free   | rest of stream |

must not panic

import ./commands { chunk_size }
import ./meaning { gap_needed, is_valid, repeated, unpacked, unpacked_size }

pub table Fault | message: LogLine {
  cut_command   | "the packed bytes end partway through a command"
  before_memory | "a repeat reaches back before the start of memory"
  overrun       | "a write would land on unread input or beyond the end of memory"
}

// The program may be written at `at..limit`, and its stream lies at `start..end`.
pub data Layout { at: Size, limit: Size, start: Size, end: Size }
  where at <= limit, start <= end, at <= start or end <= at

// Unpacks the stream that fills the memory from `start` on, to address 0.
pub fn unpack(edit memory: [u8], start: Size) -> Size fails Fault {
  require start <= memory.size
  spec stream = (old memory)[start..]
  claim succeeds == (is_valid(stream, 0) and gap_needed(stream) <= start)
  claim if succeeds { result == unpacked_size(stream) and result <= memory.size }
  claim if succeeds { memory[..result] == unpacked([], stream) }
  claim terminates

  size = memory.size
  unpack_at(edit memory, Layout { at: 0, limit: size, start, end: size })
}

// Whether the stream's writes would stay within the limit, and behind the reads.
pub spec fn Layout.has_room(self, stream: [u8]) -> Bool {
  @at + unpacked_size(stream) <= @limit and (@end <= @at or @at + gap_needed(stream) <= @start)
}

// Returns the program's size. It fails instead of carrying out a command that isn't safe. It's
// inline so that `unpack` doesn't pay for the tests that its layout makes needless.
pub inline fn unpack_at(edit memory: [u8], layout: Layout) -> Size fails Fault {
  require layout.limit <= memory.size, layout.end <= memory.size
  spec stream = (old memory)[layout.start..layout.end]
  claim succeeds == (is_valid(stream, 0) and layout.has_room(stream))
  claim if succeeds {
    result == unpacked_size(stream) and layout.at + result <= layout.limit
  }

  claim if succeeds {
    memory[layout.at..layout.at + result] == unpacked([], stream)
  }

  // Even a stream that's refused changes nothing outside the program's addresses.
  claim memory[..layout.at] == (old memory)[..layout.at]
  claim memory[layout.limit..] == (old memory)[layout.limit..]
  claim terminates

  Layout { at, limit, start, end } = layout
  is_below = 0 < end <= at  // Put this way, the compiler sees that it's false if `at` is 0.
  var written: Size = at, unread: Size = start
  while unread < end {
    // No write has landed on a byte that's still to be read.
    invariant unread <= end and memory[unread..end] == (old memory)[unread..end]
    invariant at <= written <= limit and (end <= at or written <= unread)
    invariant memory[..at] == (old memory)[..at] and memory[limit..] == (old memory)[limit..]

    invariant is_valid(stream, 0) == is_valid((old memory)[unread..end], written - at)
    invariant end <= at
      or (at + gap_needed(stream) <= start)
        == (gap_needed((old memory)[unread..end]) <= unread - written)
    invariant at + unpacked_size(stream) == written + unpacked_size((old memory)[unread..end])
    invariant unpacked([], stream) == unpacked(memory[at..written], (old memory)[unread..end])

    // What a chunk writes beyond its command lands in free memory, within the limit.
    free_end = if is_below { limit } else { min(unread, limit) }
    if free_end - written >= chunk_size and end - unread > chunk_size {
      short = commands.peek(memory[unread..end])
      from = if short.distance == 0 { unread + 1 } else { written - short.distance }
      is_apart = (short.distance == 0) | (short.distance >= short.length)
      if short.length <= chunk_size and from >= at and is_apart {
        memory.copy16(from, written)
        if short.distance > 0 {
          proof meaning.is_repeat(memory[at..], written - at, short.distance, short.length)
        }

        unread += short.size
        written += short.length
        continue
      }
    }

    command = commands.first(memory[unread..end]) else fail :cut_command
    unread += command.packed_size()
    if written + command.length > limit { fail :overrun }
    if not is_below and written + command.length > unread { fail :overrun }

    if command.form.is_literals() {
      memory.copy_items(unread - command.length, written, command.length)
    } else {
      if command.distance > written - at { fail :before_memory }
      repeat(edit memory[at..], written - at, command.distance, command.length)
    }

    written += command.length
  }

  written - at
}

// Copies whole periods, twice as many each time, so that no copy runs on into what it's writing.
fn repeat(edit memory: [u8], to: Size, distance: Size, length: Size) {
  require 0 < distance <= to, to + length <= memory.size
  claim memory[..to + length] == repeated((old memory)[..to], distance, length)
  claim memory[to + length..] == (old memory)[to + length..]

  var done: Size = 0
  while done < length {
    invariant done <= length and memory[..to] == (old memory)[..to]
    invariant every i in to..to + done { memory[i] == memory[i - distance] }

    // What's done is a whole number of periods.
    invariant if done < length {
      every i in to - distance..to { memory[i + done] == memory[i] }
    }

    count = min(done + distance, length - done)
    memory.copy_items(to - distance, to + done, count)
    done += count
  }
}
