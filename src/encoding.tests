import ./plain_encoding
import ./samples { Piece, Section }
import ./matches

fn expect_plain_stream(program: [u8]) {
  expect cheapest(program, matches.find(program)) == plain_encoding.encode(program)
}

test "writes the plain stream for the cases that were worked by hand" {
  expect_plain_stream(each("", "a", "aa", "abababa", "abc-abc+", "abc-bcdefgh+abcdefgh"))
}

test "writes the plain stream for short programs" (pieces: List<Piece>) {
  expect_plain_stream(samples.program(pieces))
}

test "writes the plain stream for boot programs" (sections: List<Section>) {
  expect_plain_stream(samples.boot_program(sections.first_items(6)))
}

test "splits literals and repeats where the plain encoder does" {
  size = each(11, 12, 63, 64, 66, 67, 68, 126, 127, 190, 65_536, 65_537, 65_539, 65_542, 140_000)
  expect_plain_stream(samples.noise(size))
  expect_plain_stream(List.filled(size, u8(0)))
}
