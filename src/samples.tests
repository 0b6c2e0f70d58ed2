// Makes inputs for the other modules' tests.
import random
import ./commands { Command, Form }

pub fn bytes_of(command: Command) -> List<u8> {
  copy command.bits().le_bytes()[..command.form.size]
}

// The makings of one command. Its numbers are folded into the ranges that are valid where it lands.
pub data Step { form: Form, length: u8, distance: u8 }

// Returns a valid stream, and the size of the program that it unpacks to.
pub fn stream(steps: [Step]) -> (List<u8>, Size) {
  var bytes = List<u8>(), size = 0, rng = random.new(1)
  for step in steps {
    form = step.form
    length = form.min_length + Int(step.length) % (form.max_length - form.min_length + 1)
    if form.is_literals() {
      bytes.extend(bytes_of(Command { form, length }))
      bytes.extend(rng.bytes(length))
      size += length
    } else if size > 0 {
      bytes.extend(bytes_of(Command { form, length, distance: 1 + Int(step.distance) % size }))
      size += length
    }
  }

  (bytes, size)
}

// Part of a made-up program. Noise won't compress, and an echo repeats what came before it.
pub type Piece = noise(u8) | two_letters(u8) | fill(u8, u8) | echo(u8, u16)

pub fn program(pieces: [Piece]) -> List<u8> {
  var bytes = List<u8>(), rng = random.new(2)
  for piece in pieces {
    match piece {
      :noise(length) => bytes.extend(rng.bytes(length))
      :two_letters(length) => for _ in 0..length { bytes.push('a' + u8(rng.below(2))) }
      :fill(length, byte) => bytes.grow_by(length, byte)
      :echo(length, back) => if not bytes.is_empty() {
        distance = 1 + back % bytes.size
        for _ in 0..length { bytes.push(bytes[bytes.size - distance]) }
      }
    }
  }

  bytes
}

pub fn noise(size: Size) -> List<u8> {
  var rng = random.new(3)
  rng.bytes(size)
}

// What a boot program is made of. A table hardly gains or loses by packing, so it's full of ties.
pub type Content = code | table | picture | run | short_runs | sectors | noise

// About 16 bytes for each unit of size. `variety` is how many instructions, colors and so on.
pub data Section { content: Content, size: u8, variety: u8 }

pub fn boot_program(sections: [Section]) -> List<u8> {
  var rng = random.new(4)
  sections.flat_map(section => {
    made_of(section.content, 16 * Int(section.size), 1 + Int(section.variety), edit rng)
  })
}

// Returns at least `size` bytes.
pub fn made_of(content: Content, size: Size, variety: Size, edit rng: random.Rng) -> List<u8> {
  var bytes = List<u8>(), stock = noise(2 * variety + 20)
  while bytes.size < size {
    choice = rng.below(variety)
    match content {
      :code => bytes.extend(concat([stock[choice..][..1 + choice % 20], rng.bytes(choice % 3)]))
      :table => bytes.put_le32(u32(bytes.size / 4 * variety))
      :picture => bytes.push(stock[rng.below(2 + variety % 7)])
      :run => bytes.grow_by(size, stock[variety % 3])
      :short_runs => bytes.extend(concat([List.filled(choice, u8(0)), [stock[rng.below(20)]]]))
      :sectors => {
        stock[2 * choice] = u8(rng.below(256))
        bytes.extend(stock[..2 * variety])
      }
      :noise => bytes.extend(rng.bytes(1 + choice))
    }
  }

  bytes
}
