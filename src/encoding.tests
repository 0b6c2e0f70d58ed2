import random
import ./matches { best_block_size }
import ./plain_encoding
import ./plain_matches
import ./samples { Content, Piece, Section }

fn expect_plain_stream(program: [u8], small_block_size: Size) {
  expected = plain_encoding.encode(program)
  for block_size in [small_block_size, best_block_size] {
    expect cheapest(program, matches.find(program, block_size)).0 == expected
  }
}

test "writes the plain stream for the cases that were worked by hand" {
  expect_plain_stream(each("", "a", "aa", "abababa", "abc-abc+", "abc-bcdefgh+abcdefgh"), lanes)
}

test "writes the plain stream for short programs" (pieces: List<Piece>, groups: u8) {
  expect_plain_stream(samples.program(pieces), lanes * (4 + groups % 32))
}

test "writes the plain stream for boot programs" (sections: List<Section>, groups: u8) {
  expect_plain_stream(samples.boot_program(sections.first_items(6)), lanes * (8 + groups % 64))
}

test "writes the plain stream for more than a window of each content" {
  set_time_limit(120s)
  var rng = random.new(7)
  expect_plain_stream(samples.made_of(each(Content.all), 80_000, 50, edit rng), 1 << 14)
}

test "splits literals and repeats where the plain encoder does" {
  size = each(11, 12, 63, 64, 66, 67, 68, 126, 127, 190, 65_536, 65_537, 65_539, 65_542, 140_000)
  expect_plain_stream(samples.noise(size), 1 << 14)
  expect_plain_stream(List.filled(size, u8(0)), 1 << 14)
}

// The claim gives each form one of the two matches. This lets any form use either.
fn expect_least_size(program: [u8], block_size: Size) {
  (stream, _) = cheapest(program, matches.find(program, block_size))
  expect stream.size == plain_encoding.plain_least_size(plain_matches.find(program))
}

test "trying everything finds no shorter stream" (pieces: List<Piece>, groups: u8) {
  // Trying everything is quadratic.
  expect_least_size(samples.program(pieces).first_items(1000), lanes * (1 + groups % 16))
}

test "nor does it where some matches are too far back for the near form" {
  set_time_limit(120s)
  var rng = random.new(8)
  start = samples.made_of(each(Content.all), 700, 9, edit rng)
  middle = samples.made_of(:code, 3700, 200, edit rng)
  expect_least_size(concat([start, middle, start[300..], start[..40], start[20..500]]), 1024)
}
