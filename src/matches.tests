import random
import ./match_table { Track, far_off }
import ./plain_matches { Match }
import ./rows { lanes }
import ./samples { Content, Piece, Section }

// The table only has to be exact about lengths up to `limit`, which is all that the forms can use.
fn expect_match(block: Block, track: Track, at: Size, expected: Match, limit: Size) {
  lane = at % lanes
  length = block.group_at(at).end(at - lane, block.end_offset(track, lane)) - at
  if expected.length == 0 {
    expect length < 3
  } else {
    expect (at, min(length, limit), block.distance(track, lane))
      == (at, min(expected.length, limit), Int(expected.distance))
  }
}

fn expect_plain_matches(program: [u8], block_size: Size) {
  blocks = find(program, block_size)
  for at, found in plain_matches.find(program) {
    block = blocks[at / block_size]
    expect_match(block, block.group_at(at).near(), at, found.near, 10)
    expect_match(block, block.group_at(at).longest(), at, found.longest, 65_538)
  }
}

test "finds the plain matches in any bytes" (program: List<u8>) {
  expect_plain_matches(program, lanes)
}

test "finds the plain matches in short programs" (pieces: List<Piece>, groups: u8) {
  expect_plain_matches(samples.program(pieces), lanes * (4 + groups % 32))
}

test "finds the plain matches in boot programs" (sections: List<Section>, groups: u8) {
  expect_plain_matches(samples.boot_program(sections.first_items(6)), lanes * (8 + Int(groups)))
}

test "finds the plain matches in more than a window of each content" {
  set_time_limit(120s)
  var rng = random.new(6)
  expect_plain_matches(
    samples.made_of(each(Content.all), 80_000, each(6, 77, 256), edit rng),
    1 << 15,
  )
}

test "finds the plain matches at the edge of each window" {
  distance = each(4096, 4097, 65_536, 65_537)
  marker = each("marker", "a marker of more than twenty bytes")
  filler = if each(true, false) { samples.noise(distance) } else { List.filled(distance, u8(0)) }
  expect_plain_matches(
    concat([marker, filler[marker.size..], marker, samples.noise(200)]),
    best_block_size,
  )
}

test "finds the plain matches when one runs on through many blocks" {
  // A block that starts in the second run guesses a distance of 1, which is wrong until its end.
  run = concat([samples.noise(100), List.filled(30_000, u8(0))])
  expect_plain_matches(concat([run, run, "-", List.filled(150_000, u8(7)), run]), 4096)
}

test "a long match is found through candidates from before the sweep began" {
  pieces: List<Piece> = [
    :two_letters(65),
    :fill(234, 0),
    :fill(118, 0),
    :two_letters(235),
    :two_letters(246),
    :fill(79, 0),
  ]
  expect_plain_matches(samples.program(pieces), best_block_size)
}
