import ./samples { bytes_of }

test "each form, worked by hand" {
  expect bytes_of(Command { form: :short_literals, length: 5 }) == [0x04]
  expect bytes_of(Command { form: :long_literals, length: 0x1235 }) == [0x3f, 0x34, 0x12]
  expect bytes_of(Command { form: :near_repeat, length: 5, distance: 0x346 }) == [0xa3, 0x45]
  expect bytes_of(Command { form: :far_repeat, length: 5, distance: 0x1235 }) == [0x42, 0x34, 0x12]
  expect bytes_of(Command { form: :long_repeat, length: 0x103, distance: 3 }) == [0x7f, 2, 0, 0, 1]
}

test "a command at its form's limits reads back, unless it's cut short" {
  form = each(Form.all)
  length = each(form.min_length, form.max_length)
  distance = if form.is_literals() { 0 } else { each(1, 256, 257, form.max_distance) }
  command = Command { form, length, distance }
  var stream = bytes_of(command)
  expect stream.size == form.size

  stream.grow_to(command.packed_size(), 0)
  expect first(stream) == command
  for size in 0..stream.size { expect first(stream[..size]) is none }
}

test "any bytes start a command, which is written as those bytes" (start: [u8; 5]) {
  var stream = copy start[..]
  stream.grow_by(max_length, 0)
  command = first(stream) else panic("there's room for any literals")
  expect stream.starts_with(bytes_of(command))
}

test "a peek reads any command that fits a chunk" (pair: u16) {
  for byte in 0..=255 {
    stream = concat([[u8(byte)], pair.le_bytes(), [0; chunk_size]])
    short = peek(stream)
    if short.length <= chunk_size {
      command = first(stream) else panic("there's room for the literals")
      expect short
        == Short { size: command.packed_size(), length: command.length, distance: command.distance }
    }
  }
}
