import ./plain_machine
import ./samples { Step }

fn unpack_in(stream: [u8], memory_size: Size) -> List<u8> {
  start = memory_size - stream.size
  var memory = concat([List.filled(start, u8(0)), stream])
  size = unpack(edit memory, start)
  copy memory[..size]
}

test "a repeat may copy what it has just written" {
  expect unpack_in([0x01, 'a', 'b', 0xa0, 0x01], 7) == "abababa".bytes
  expect unpack_in([], 0) == []
}

test "each fault" {
  expect unpack_in([0x01, 'a'], 9) fails :cut_command
  expect unpack_in([0x00, 'a', 0x80], 9) fails :cut_command
  expect unpack_in([0x00, 'a', 0x80, 0x01], 9) fails :before_memory

  // The first would write beyond the memory, and the second over the last command.
  expect unpack_in([0x01, 'a', 'b', 0xa0, 0x01], 6) fails :overrun
  expect unpack_in([0x01, 'a', 'b', 0xa0, 0x01, 0x00, 'c'], 8) fails :overrun
}

fn expect_same_as_plain_machine(stream: [u8], memory_size: Size) {
  expected = plain_machine.run(stream, memory_size) catch _ {
    expect unpack_in(stream, memory_size) fails _
    return
  }

  expect unpack_in(stream, memory_size) == expected
}

test "agrees with the plain machine, with or without enough room" (steps: List<Step>, spare: i8) {
  (stream, size) = samples.stream(steps)
  expect_same_as_plain_machine(stream, max(size + spare, stream.size))
}

test "agrees with the plain machine on any bytes" (stream: List<u8>, spare: u8) {
  expect_same_as_plain_machine(stream, stream.size + spare)
}

test "agrees with the plain machine on commands that fit a chunk" (steps: List<Step>, spare: i8) {
  (stream, size) = samples.stream(steps.map(step => Step { ..step, length: step.length % 18 }))
  expect_same_as_plain_machine(stream, max(size + spare / 4, stream.size))
}

test "a repeat can't reach below the program, though there's memory there" {
  var memory: List<u8> = [0x00, 'a', 0x80, 0x01, 0, 0, 0, 0, 0]
  expect unpack_at(edit memory, Layout { at: 4, limit: 9, start: 0, end: 4 }) fails :before_memory
}

// The stream goes below the program, about where the margin would put it, and clear above it.
fn expect_same_at_each_place(stream: [u8], room: Size, gap: Size) {
  at = stream.size + gap
  limit = at + room
  for start in [0, gap, max(limit + gap - stream.size, at), limit + gap] {
    var before = samples.noise(limit + gap + stream.size + chunk_size)
    before[start..][..stream.size].copy_from(stream)

    var memory = copy before
    layout = Layout { at, limit, start, end: start + stream.size }
    size: Int? = unpack_at(edit memory, layout) catch _ { none }
    expected: List<u8>? = plain_machine.run_at(stream, start, at, limit) catch _ { none }
    expect size.map(count => copy memory[at..at + count]) == expected
    expect memory[..at] == before[..at] and memory[limit..] == before[limit..]
  }
}

test "agrees with the plain machine at any address, and changes nothing around the program" (
  steps: List<Step>,
  spare: i8,
  gap: u8,
) {
  longest: u8 = each(18, 255)
  (stream, size) = samples.stream(steps.map(step => Step { ..step, length: step.length % longest }))
  expect_same_at_each_place(stream, max(size + spare / 32, 0), gap % 40)
}

test "and so do any bytes" (stream: List<u8>, room: u8, gap: u8) {
  expect_same_at_each_place(stream, room, gap)
}

test "a chunk doesn't spill past the program, when more of the stream is left than of the program" {
  (stream, size) =
    samples.stream(List.filled(40, Step { form: :short_literals, length: 0, distance: 0 }))
  expect_same_at_each_place(stream, size, 30)
}
