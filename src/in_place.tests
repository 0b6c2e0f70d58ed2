import ./plain_machine
import ./samples { Step }

fn unpack_in(stream: [u8], memory_size: Size) -> List<u8> {
  start = memory_size - stream.size
  var memory = concat([List.filled(start, u8(0)), stream])
  size = unpack(edit memory, start)
  copy memory[..size]
}

test "a repeat may copy what it has just written" {
  expect unpack_in([0x01, 'a', 'b', 0xa0, 0x01], 7) == "abababa".bytes
  expect unpack_in([], 0) == []
}

test "each fault" {
  expect unpack_in([0x01, 'a'], 9) fails :cut_command
  expect unpack_in([0x00, 'a', 0x80], 9) fails :cut_command
  expect unpack_in([0x00, 'a', 0x80, 0x01], 9) fails :before_memory

  // The first would write beyond the memory, and the second over the last command.
  expect unpack_in([0x01, 'a', 'b', 0xa0, 0x01], 6) fails :overrun
  expect unpack_in([0x01, 'a', 'b', 0xa0, 0x01, 0x00, 'c'], 8) fails :overrun
}

fn expect_same_as_plain_machine(stream: [u8], memory_size: Size) {
  expected = plain_machine.run(stream, memory_size) catch _ {
    expect unpack_in(stream, memory_size) fails _
    return
  }

  expect unpack_in(stream, memory_size) == expected
}

test "agrees with the plain machine, with or without enough room" (steps: List<Step>, spare: i8) {
  (stream, size) = samples.stream(steps)
  expect_same_as_plain_machine(stream, max(size + spare, stream.size))
}

test "agrees with the plain machine on any bytes" (stream: List<u8>, spare: u8) {
  expect_same_as_plain_machine(stream, stream.size + spare)
}

test "agrees with the plain machine on commands that fit a chunk" (steps: List<Step>, spare: i8) {
  (stream, size) = samples.stream(steps.map(step => Step { ..step, length: step.length % 18 }))
  expect_same_as_plain_machine(stream, max(size + spare / 4, stream.size))
}
