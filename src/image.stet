// A boot image is a header and then a packed stream. The header has six little-endian 32-bit
// fields:
//
//    0  the bytes "IPB1"
//    4  the CRC-32 of the rest of the image, from byte 8 on
//    8  the size of the stream
//   12  the size of the program
//   16  the margin: the memory that unpacking needs beyond the program's size
//   20  the CRC-32 of the program

must not panic

import crc
import ./commands { Form }
import ./in_place
import ./meaning

const magic = "IPB1"
const checked_from = 8
pub const header_size = 24

pub type SectorSize = Int where 1 <= it <= 1 << 32

pub data Header { stream_size: u32, program_size: u32, margin: u32, program_checksum: u32 }

pub fn Header.memory_size(self) -> Size { Int(@program_size) + @margin }
pub fn Header.image_size(self) -> Size { header_size + Int(@stream_size) }

pub table Refusal  | message: LogLine {
  not_an_image     | "it isn't a boot image"
  truncated        | "the image is cut short"
  trailing_bytes   | "the image is longer than its header says"
  bad_checksum     | "the image doesn't match its checksum"
  impossible_sizes | "the sizes in the header are impossible"
  wrong_program    | "the unpacked program doesn't match its size or checksum"
}

pub fn assemble(header: Header, take stream: List<u8>) -> List<u8> {
  claim result.size >= header_size and result[header_size..] == stream
  claim result.load_le32(16) == header.margin

  size = stream.size
  var image = stream
  image.grow_by(header_size, 0)
  image.copy_items(0, header_size, size)
  image[..magic.size].copy_from(magic)
  image.store_le32(8, header.stream_size)
  image.store_le32(12, header.program_size)
  image.store_le32(16, header.margin)
  image.store_le32(20, header.program_checksum)
  image.store_le32(4, crc.crc32(0, image[checked_from..]))
  image
}

// How long a file says that it is, with filler. Without a header, it promises nothing after one.
pub fn stated_size(file: [u8], sector: SectorSize = 1) -> Size {
  claim if holds_image(file, sector) { result == own_bytes(file).size.round_up(sector) }

  has_header = file.size >= header_size and file.starts_with(magic)
  if has_header { (header_size + Int(file.load_le32(8))).round_up(sector) } else { header_size }
}

// Returns the header of an image that's whole and matches its checksum. Filler may follow it, to
// exactly the end of its last sector.
pub fn read_header(image: [u8], sector: SectorSize = 1) -> Header fails Refusal {
  if not magic.bytes.starts_with(image.first_items(magic.size)) { fail :not_an_image }
  if image.size < header_size { fail :truncated }
  header = Header {
    stream_size: image.load_le32(8),
    program_size: image.load_le32(12),
    margin: image.load_le32(16),
    program_checksum: image.load_le32(20),
  }

  size = header.image_size()
  if image.size < size { fail :truncated }
  if image.size != size and image.size != size.round_up(sector) { fail :trailing_bytes }
  if image.load_le32(4) != crc.crc32(0, image[checked_from..size]) { fail :bad_checksum }
  if not header.is_possible() { fail :impossible_sizes }
  header
}

// Anyone can forge a checksum, so this keeps a tiny image from asking for a huge memory. No command
// packs tighter than a long repeat, and no stream needs a margin larger than itself.
fn Header.is_possible(self) -> Bool {
  Int(@program_size) * Form.long_repeat.size <= Int(@stream_size) * Form.long_repeat.max_length
    and @margin <= @stream_size <= @memory_size()
}

// Refuses any program but the one that the header describes.
pub fn Header.check(self, program: [u8]) fails Refusal {
  if program.size != @program_size or crc.crc32(0, program) != @program_checksum {
    fail :wrong_program
  }
}

// Puts the stream at the top of a memory of the size that the header gives, unpacks it there, and
// returns the program. The image's own bytes become that memory.
pub fn load(take image: List<u8>) -> List<u8> fails Refusal | in_place.Fault {
  claim succeeds == (is_intact(image) and is_consistent(image))
  claim if succeeds { result == meaning.unpacked([], image[header_size..]) }
  claim terminates

  header = read_header(image)
  start = header.memory_size() - header.stream_size
  var memory = image
  memory.reserve_exact(header.memory_size() - memory.size)
  memory.grow_to(header.memory_size(), 0)
  memory.copy_items(header_size, start, header.stream_size)
  memory.truncate(header.memory_size())

  size = in_place.unpack(edit memory, start)
  memory.truncate(size)
  header.check(memory)
  memory
}

// Whether the image has the magic bytes, and the length and checksum that its header gives.
pub spec fn is_intact(image: [u8]) -> Bool {
  image.size >= 24
    and image[..4] == "IPB1".bytes
    and image.size == 24 + image.load_le32(8)
    and image.load_le32(4) == crc.crc32_of(0, image[8..])
}

// A file without whatever follows the length that its header gives.
pub spec fn own_bytes(file: [u8]) -> [u8] {
  if file.size < 24 { file } else { file[..min(24 + Int(file.load_le32(8)), file.size)] }
}

// Whether the file is an intact image, alone or with filler to the end of its last sector.
pub spec fn holds_image(file: [u8], sector: SectorSize) -> Bool {
  image = own_bytes(file)
  is_intact(image) and (file.size == image.size or file.size == image.size.round_up(sector))
}

pub spec fn header_of(file: [u8]) -> Header {
  Header {
    stream_size: file.le32(8) else 0,
    program_size: file.le32(12) else 0,
    margin: file.le32(16) else 0,
    program_checksum: file.le32(20) else 0,
  }
}

// Whether an intact image's stream is valid, and suits the size and checksum in its header.
pub spec fn has_its_program(image: [u8]) -> Bool {
  if image.size < 24 { return false }
  stream = image[24..]
  meaning.is_valid(stream, 0)
    and image.load_le32(12) == meaning.unpacked_size(stream)
    and image.load_le32(20) == crc.crc32_of(0, meaning.unpacked([], stream))
}

// Whether it suits the margin too.
pub spec fn is_consistent(image: [u8]) -> Bool {
  has_its_program(image) and meaning.margin(image[24..]) <= image.load_le32(16) <= image.size - 24
}

// `load` only accepts an intact image, so these two say that it refuses such a copy of one.
pub proof fn truncation_is_noticed(image: [u8], size: Int) {
  require is_intact(image), 0 <= size < image.size
  claim not is_intact(image[..size])
}

pub proof fn a_changed_byte_is_noticed(image: [u8], at: Int, byte: u8) {
  require is_intact(image), 0 <= at < image.size, byte != image[at]
  claim not is_intact(image.with_item_at(at, byte))

  if at >= 8 { crc.crc32_shows_change(0, image[8..], at - 8, byte) }
}

// `booting.boot` only accepts a file that holds an image with its program, so these two say the
// same on any machine.
pub proof fn truncation_is_noticed_in_sectors(image: [u8], size: Int, sector: SectorSize) {
  require is_intact(image), 0 <= size < image.size
  claim not holds_image(image[..size], sector)
}

pub proof fn filler_hides_no_changed_byte(image: [u8], filler: [u8], at: Int, byte: u8) {
  require is_intact(image), has_its_program(image), 0 <= at < image.size, byte != image[at]

  spec changed = own_bytes(image.with_item_at(at, byte) + filler)
  claim not (is_intact(changed) and has_its_program(changed))

  if is_intact(changed) and has_its_program(changed) {
    if 8 <= at < 12 {
      // A new size moves the stream's end, so the checksum may match. But the program's size can't.
      prove changed.size != image.size and changed.load_le32(12) == image.load_le32(12)
      if changed.size < image.size {
        meaning.less_unpacks_to_less(changed[24..], image[24..], 0)
      } else {
        meaning.less_unpacks_to_less(image[24..], changed[24..], 0)
      }
    } else {
      a_changed_byte_is_noticed(image, at, byte)
    }
  }
}
