// This unpacks to "abababac", and needs a margin of 1.
const stream: [u8] = [0x01, 'a', 'b', 0xa0, 0x01, 0x00, 'c']

fn good_header() -> Header {
  Header { stream_size: 7, program_size: 8, margin: 1, program_checksum: crc.crc32(0, "abababac") }
}

fn good_image() -> List<u8> { assemble(good_header(), stream) }

test "an image loads" {
  expect good_image()[8..20] == [7, 0, 0, 0, 8, 0, 0, 0, 1, 0, 0, 0]
  expect read_header(good_image()) == good_header()
  expect load(good_image()) == "abababac".bytes
}

test "an image of the wrong length is refused" {
  image = good_image()
  for size in 0..image.size { expect load(image[..size]) fails Refusal.truncated }
  expect load(concat([image, "x"])) fails Refusal.trailing_bytes
  expect load("hello") fails Refusal.not_an_image
}

test "filler is accepted to exactly the end of the last sector" {
  (sector, filled_size) = each((1, 31), (31, 31), (8, 32), (30, 60), (64, 64))
  file = good_image() + List.filled(100, u8('~'))
  expect stated_size(file, sector) == filled_size
  for size in 0..=file.size {
    if size == 31 or size == filled_size {
      expect read_header(file[..size], sector) == good_header()
    } else if size < 31 {
      expect read_header(file[..size], sector) fails :truncated
    } else {
      expect read_header(file[..size], sector) fails :trailing_bytes
    }
  }
}

test "what isn't an image has no filler to wait for" {
  expect stated_size(List.filled(100, u8(0)), 512) == header_size
}

test "an image with any one byte changed is refused" {
  for at in 0..good_image().size {
    for flipped_bits in 1..=255 {
      var image = good_image()
      image[at] ^= u8(flipped_bits)
      expect load(image) fails _
    }
  }
}

// Loads the stream under a header that may be wrong, but has the right checksum.
fn load_forged(header: Header) -> List<u8> { load(assemble(header, stream)) }

test "a forged header is refused" {
  good = good_header()
  expect load_forged(Header { ..good, margin: 0 }) fails in_place.Fault.overrun
  expect load_forged(Header { ..good, program_size: 9 }) fails Refusal.wrong_program
  expect load_forged(Header { ..good, program_size: 7, margin: 2 }) fails Refusal.wrong_program
  expect load_forged(Header { ..good, program_checksum: 0 }) fails Refusal.wrong_program
  expect load_forged(Header { ..good, program_size: 5 }) fails Refusal.impossible_sizes
  expect load_forged(Header { ..good, program_size: 0xffff_ffff }) fails Refusal.impossible_sizes
  expect load_forged(Header { ..good, margin: 0xffff_ffff }) fails Refusal.impossible_sizes
}

test "a margin may be larger than it has to be, up to the size of the stream" {
  expect load_forged(Header { ..good_header(), margin: 7 }) == "abababac".bytes
  expect load_forged(Header { ..good_header(), margin: 8 }) fails Refusal.impossible_sizes
}

test "a forged stream never loads as another program" (at: u8, byte: u8) {
  var forged = copy stream
  forged[at % stream.size] = byte
  program = load(assemble(good_header(), forged)) catch _ { return }
  expect program == "abababac".bytes
}
