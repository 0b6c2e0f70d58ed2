import ./commands { Command, Form, window_size }
import ./in_place
import ./plain_machine
import ./samples { Step, bytes_of }

test "margins, worked by hand" {
  expect smallest_margin([], "", []) == 0

  // Three bytes have to fit where the program takes two.
  expect smallest_margin([0x01, 'a', 'b'], "ab", []) == 1

  // The repeat ends at the top of memory, when there's nothing left to read.
  expect smallest_margin([0x01, 'a', 'b', 0xa0, 0x01], "abababa", []) == 0

  // Here it has to stop below the last command, which takes two bytes and writes one.
  expect smallest_margin([0x01, 'a', 'b', 0xa0, 0x01, 0x00, 'c'], "abababac", []) == 1

  expect smallest_margin([0x01, 'a'], "a", []) is none
}

// Returns a stream, its program, and a cut after every few steps.
fn sample(steps: [Step], spacing: u8) -> (List<u8>, List<u8>, List<Cut>) {
  var cuts = List<Cut>()
  for count in 0..steps.size by 1 + Int(spacing) {
    (before, written) = samples.stream(steps[..count])
    cuts.push(Cut { consumed: before.size, written })
  }

  (stream, size) = samples.stream(steps)
  (stream, plain_machine.run(stream, size + stream.size), cuts)
}

test "the margin is enough for the plain machine, and a byte less isn't" (
  steps: List<Step>,
  spacing: u8,
) {
  (stream, program, cuts) = sample(steps, spacing)
  margin = smallest_margin(stream, program, cuts) else panic("the stream is right")
  expect plain_machine.run(stream, program.size + margin) == program
  expect plain_machine.run(stream, program.size + margin - 1) fails _
}

fn with_noise(command: Command) -> List<u8> {
  bytes_of(command) + samples.noise(command.packed_size() - command.form.size)
}

// The steps above are never longer than 258 bytes, or farther back than 256.
test "the trace and the loader take each form at its limits, after a whole window" {
  form = each(Form.all)
  length = each(form.min_length, form.max_length)
  distance = if form.is_literals() { 0 } else { each(1, 257, form.max_distance) }
  window = with_noise(Command { form: :long_literals, length: window_size })
  ending = with_noise(Command { form: :short_literals, length: 20 })
  stream = concat([window, with_noise(Command { form, length, distance }), ending])
  program = plain_machine.run(stream, 3 * window_size)

  cut = Cut { consumed: window.size, written: window_size }
  margin = smallest_margin(stream, program, [cut]) else panic("the stream is right")
  expect plain_machine.run(stream, program.size + margin - 1) fails _

  start = program.size + margin - stream.size
  var memory = List.filled(start, u8(0)) + stream
  expect in_place.unpack(edit memory, start) == program.size and memory.starts_with(program)
}

test "any other program is noticed" (steps: List<Step>, spacing: u8, at: u16) {
  (stream, program, cuts) =
    sample(steps.map(step => Step { ..step, length: step.length % 24 }), spacing)
  expect smallest_margin(stream, program + [0], cuts) is none
  if program.is_empty() { return }

  expect smallest_margin(stream, program[..program.size - 1], cuts) is none
  var changed = program
  changed[at % changed.size] ^= 1
  expect smallest_margin(stream, changed, cuts) is none
}

test "a cut within a command is noticed" {
  expect smallest_margin([0x01, 0x00, 'a'], [0x00, 'a'], [Cut { consumed: 1, written: 1 }]) is none
}
