// Unpacks a stream over itself. The stream lies at the top of memory, and the program is written
// from address 0, so the writes chase the reads upward.
//
//   0            written        unread            memory.size
//   | program so far |   free   | rest of stream |

must not panic

import ./commands { chunk_size }
import ./meaning { gap_needed, is_valid, repeated, unpacked, unpacked_size }

pub table Fault | message: LogLine {
  cut_command   | "the packed bytes end partway through a command"
  before_memory | "a repeat reaches back before the start of memory"
  overrun       | "a write would land on unread input or beyond the end of memory"
}

// Unpacks the stream that fills the memory from `start` on, and returns the program's size. It
// fails instead of carrying out a command that isn't safe.
pub fn unpack(edit memory: [u8], start: Size) -> Size fails Fault {
  require start <= memory.size
  spec stream = (old memory)[start..]
  claim succeeds == (is_valid(stream, 0) and gap_needed(stream) <= start)
  claim if succeeds { result == unpacked_size(stream) and result <= memory.size }
  claim if succeeds { memory[..result] == unpacked([], stream) }
  claim terminates

  var written: Size = 0, unread: Size = start
  while unread < memory.size {
    // No write has landed on a byte that's still to be read.
    invariant written <= unread <= memory.size and memory[unread..] == (old memory)[unread..]

    invariant is_valid(stream, 0) == is_valid((old memory)[unread..], written)
    invariant (gap_needed(stream) <= start)
      == (gap_needed((old memory)[unread..]) <= unread - written)
    invariant unpacked_size(stream) == written + unpacked_size((old memory)[unread..])
    invariant unpacked([], stream) == unpacked(memory[..written], (old memory)[unread..])

    // What a chunk writes beyond its command lands in free memory.
    if unread - written >= chunk_size and memory.size - unread > chunk_size {
      short = commands.peek(memory[unread..])
      from = if short.distance == 0 { unread + 1 } else { written - short.distance }
      is_apart = (short.distance == 0) | (short.distance >= short.length)
      if short.length <= chunk_size and from >= 0 and is_apart {
        memory.copy16(from, written)
        if short.distance > 0 {
          proof meaning.is_repeat(memory, written, short.distance, short.length)
        }

        unread += short.size
        written += short.length
        continue
      }
    }

    command = commands.first(memory[unread..]) else fail :cut_command
    unread += command.packed_size()
    if written + command.length > unread { fail :overrun }

    if command.form.is_literals() {
      memory.copy_items(unread - command.length, written, command.length)
    } else {
      if command.distance > written { fail :before_memory }
      repeat(edit memory, written, command.distance, command.length)
    }

    written += command.length
  }

  written
}

// Copies whole periods, twice as many each time, so that no copy runs on into what it's writing.
fn repeat(edit memory: [u8], to: Size, distance: Size, length: Size) {
  require 0 < distance <= to, to + length <= memory.size
  claim memory[..to + length] == repeated((old memory)[..to], distance, length)
  claim memory[to + length..] == (old memory)[to + length..]

  var done: Size = 0
  while done < length {
    invariant done <= length and memory[..to] == (old memory)[..to]
    invariant every i in to..to + done { memory[i] == memory[i - distance] }

    // What's done is a whole number of periods.
    invariant if done < length {
      every i in to - distance..to { memory[i + done] == memory[i] }
    }

    count = min(done + distance, length - done)
    memory.copy_items(to - distance, to + done, count)
    done += count
  }
}
