// Makes inputs for the other modules' tests.
import random
import ./commands { Command, Form }

// The makings of one command. Its numbers are folded into the ranges that are valid where it lands.
pub data Step { form: Form, length: u8, distance: u8 }

// Returns a valid stream, and the size of the program that it unpacks to.
pub fn stream(steps: [Step]) -> (List<u8>, Size) {
  var bytes = List<u8>(), size = 0, rng = random.new(1)
  for step in steps {
    form = step.form
    length = form.min_length + Int(step.length) % (form.max_length - form.min_length + 1)
    if form.is_literals() {
      Command { form, length }.write(edit bytes)
      bytes.extend(rng.bytes(length))
      size += length
    } else if size > 0 {
      Command { form, length, distance: 1 + Int(step.distance) % size }.write(edit bytes)
      size += length
    }
  }

  (bytes, size)
}
