import ./plain_machine
import ./samples { Step }

test "margins, worked by hand" {
  expect smallest_margin([], "", []) == 0

  // Three bytes have to fit where the program takes two.
  expect smallest_margin([0x01, 'a', 'b'], "ab", []) == 1

  // The repeat ends at the top of memory, when there's nothing left to read.
  expect smallest_margin([0x01, 'a', 'b', 0xa0, 0x01], "abababa", []) == 0

  // Here it has to stop below the last command, which takes two bytes and writes one.
  expect smallest_margin([0x01, 'a', 'b', 0xa0, 0x01, 0x00, 'c'], "abababac", []) == 1

  expect smallest_margin([0x01, 'a'], "a", []) is none
}

// Returns a stream, its program, and a cut after every few steps.
fn sample(steps: [Step], spacing: u8) -> (List<u8>, List<u8>, List<Cut>) {
  var cuts = List<Cut>()
  for count in 0..steps.size by 1 + Int(spacing) {
    (before, written) = samples.stream(steps[..count])
    cuts.push(Cut { consumed: before.size, written })
  }

  (stream, size) = samples.stream(steps)
  (stream, plain_machine.run(stream, size + stream.size), cuts)
}

test "the margin is enough for the plain machine, and a byte less isn't" (
  steps: List<Step>,
  spacing: u8,
) {
  (stream, program, cuts) = sample(steps, spacing)
  margin = smallest_margin(stream, program, cuts) else panic("the stream is right")
  expect plain_machine.run(stream, program.size + margin) == program
  expect plain_machine.run(stream, program.size + margin - 1) fails _
}

test "any other program is noticed" (steps: List<Step>, spacing: u8, at: u16) {
  (stream, program, cuts) =
    sample(steps.map(step => Step { ..step, length: step.length % 24 }), spacing)
  expect smallest_margin(stream, program + [0], cuts) is none
  if program.is_empty() { return }

  expect smallest_margin(stream, program[..program.size - 1], cuts) is none
  var changed = program
  changed[at % changed.size] ^= 1
  expect smallest_margin(stream, changed, cuts) is none
}

test "a cut within a command is noticed" {
  expect smallest_margin([0x01, 0x00, 'a'], [0x00, 'a'], [Cut { consumed: 1, written: 1 }]) is none
}
