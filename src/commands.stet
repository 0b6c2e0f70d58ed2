// The commands that a packed stream is made of. In these first bytes, L is a bit of the length and
// D a bit of the distance. Each is stored less its minimum, and 16-bit fields are little-endian.
//
//   00LLLLLL                        1 to 63 literal bytes, which follow
//   00111111 length:16              1 to 65,536 literal bytes, which follow
//   1LLLDDDD DDDDDDDD               repeat 3 to 10 bytes, from up to 4,096 back
//   01LLLLLL distance:16            repeat 3 to 65 bytes, from up to 65,536 back
//   01111111 distance:16 length:16  repeat 3 to 65,538 bytes, from up to 65,536 back

must not panic

import ./meaning

pub const window_size = 65_536
pub const near_window = 4096
pub const min_repeat = 3
pub const max_length = 65_538

// The header's sizes have 32 bits, and a stream can be a little larger than its program.
pub const max_program_size = 1 << 31

// The five ways to write a command. `size` leaves out the literal bytes that follow it.
pub table Form   | size: Size | min_length: Size | max_length: Size | max_distance: Size {
  short_literals | 1          | 1                | 63               | 0
  long_literals  | 3          | 1                | 65_536           | 0
  near_repeat    | 2          | min_repeat       | 10               | near_window
  far_repeat     | 3          | min_repeat       | 65               | window_size
  long_repeat    | 5          | min_repeat       | max_length       | window_size
}

pub fn Form.is_literals(self) -> Bool { self is :short_literals | :long_literals }

// Adds `length` bytes to the output. A repeat copies them one at a time from `distance` bytes back,
// so it may copy what it has just written. Literals have a distance of 0.
pub data Command { form: Form, length: Size, distance: Size = 0 }
  where form.min_length <= length <= form.max_length,
    distance <= form.max_distance and form.is_literals() == (distance == 0)

// The bytes that it takes in the stream, with its literals.
pub fn Command.packed_size(self) -> Size {
  @form.size + if @form.is_literals() { @length } else { 0 }
}

// Whether the format reads these bytes as this command.
pub spec fn Command.is_spelled_by(self, bytes: [u8]) -> Bool {
  step = meaning.first_step(bytes)
  step.size == @packed_size() and step.length == @length and step.distance == @distance
}

const long_literals_tag: u8 = 0x3f
const far_repeat_tag: u8 = 0x40
const long_repeat_tag: u8 = 0x7f
const near_repeat_tag: u8 = 0x80

// Returns the command's bytes, with the first in the low bits. The caller adds any literals.
pub inline fn Command.bits(self) -> u64 {
  length = u64(@length - @form.min_length)
  match @form {
    :short_literals => length
    :long_literals => long_literals_tag + (length << 8)
    :near_repeat => {
      distance = u64(@distance - 1)
      near_repeat_tag + (length << 4) + (distance >> 8) + ((distance & 0xff) << 8)
    }
    :far_repeat => far_repeat_tag + length + (u64(@distance - 1) << 8)
    :long_repeat => long_repeat_tag + (u64(@distance - 1) << 8) + (length << 24)
  }
}

// Every command reads back as it was written, whatever follows it.
pub proof fn reads_back(command: Command, stream: [u8]) {
  require command.bits().le_bytes()[..command.form.size].is_prefix_of(stream)
  claim command.is_spelled_by(stream)
}

// Returns the stream's first command, or none if the stream ends before it or its literals do.
pub inline fn first(stream: [u8]) -> Command? {
  claim (result is not none) == meaning.starts_whole(stream)
  claim if result is some(command) { 0 < command.packed_size() <= stream.size }
  claim if result is some(command) { command.is_spelled_by(stream) }

  tag = try stream.first()
  command = if tag >= near_repeat_tag {
    bits = Int(tag - near_repeat_tag)
    distance = bits % 16 * 256 + Int(try stream.get(1)) + 1
    Command { form: :near_repeat, length: bits / 16 + min_repeat, distance }
  } else if tag == long_repeat_tag {
    distance = Int(try stream.le16(1)) + 1
    Command { form: :long_repeat, length: Int(try stream.le16(3)) + min_repeat, distance }
  } else if tag >= far_repeat_tag {
    distance = Int(try stream.le16(1)) + 1
    Command { form: :far_repeat, length: Int(tag - far_repeat_tag) + min_repeat, distance }
  } else if tag == long_literals_tag {
    Command { form: :long_literals, length: Int(try stream.le16(1)) + 1 }
  } else {
    Command { form: :short_literals, length: Int(tag) + 1 }
  }

  if command.packed_size() <= stream.size { command } else { none }
}

// Most commands are no longer than this, so that one vector can copy or compare their bytes.
pub const chunk_size = 16

// All that a command's first byte says. Its distance is `least_distance` plus some bits of the next
// two bytes. A long form has a length of more than a chunk, which is all that's right about it.
type Tag { length: u8, least_distance: u16, distance_mask: u16 }

// Looking a tag up takes no branch for the processor to mispredict.
const tags: [Tag; 256] = tag_table()

fn tag_table() -> [Tag; 256] {
  var all = [Tag.of(0); 256]
  for byte in 0..256 { all[byte] = Tag.of(u8(byte)) }
  all
}

fn Tag.of(byte: u8) -> Tag {
  if byte >= near_repeat_tag {
    Tag {
      length: byte / 16 % 8 + min_repeat,
      least_distance: u16(byte % 16) * 256 + 1,
      distance_mask: 0xff,
    }
  } else if byte >= far_repeat_tag {
    Tag { length: byte - far_repeat_tag + min_repeat, least_distance: 1, distance_mask: 0xffff }
  } else {
    Tag { length: byte + 1, least_distance: 0, distance_mask: 0 }
  }
}

// A command that takes `size` bytes of the stream. Literals have a distance of 0.
pub data Short { size: Size, length: Size, distance: Size }

// Reads the stream's first command. It's only right if its length fits a chunk.
pub inline fn peek(stream: [u8]) -> Short {
  require stream.size >= 3
  claim if result.length <= chunk_size {
    step = meaning.first_step(stream)
    result.size == step.size
      and result.length == step.length
      and result.distance == step.distance
      and result.size <= chunk_size + 1
      and if result.distance == 0 { result.size == result.length + 1 }
  }

  (byte, pair) = (stream[0], stream.load_le16(1))
  tag = tags[byte]
  Short {
    size: if byte < far_repeat_tag { Int(byte) + 2 } else { 3 - Int(byte >= near_repeat_tag) },
    length: tag.length,
    distance: Int(tag.least_distance) + (pair & tag.distance_mask),
  }
}
