import ./plain_machine
import ./samples { Piece }

fn encode(program: [u8]) -> List<u8> { cheapest(program, matches.find(program)) }

// Works forward, and tries every length of every command. The sizes are copied from the format.
fn plain_least_size(all: [Found]) -> Int {
  var least = List.filled_by(all.size + 1, at => 2 * at)
  for at, found in all {
    for length in 1..=all.size - at {
      var size = length + if length <= 63 { 1 } else { 3 }
      for offer in [found.near, found.longest] {
        if 3 <= length <= offer.length {
          is_near = length <= 10 and offer.distance <= 4096
          size = min(size, if is_near { 2 } else if length <= 65 { 3 } else { 5 })
        }
      }

      least[at + length] = min(least[at + length], least[at] + size)
    }
  }

  least[all.size]
}

test "streams, worked by hand" {
  expect encode("") == []
  expect encode("abababa") == [0x01, 'a', 'b', 0xa0, 0x01]

  // Repeating "abc" would save a byte, but cutting the literals in two costs one.
  expect encode("abc-abc+").size == 9
}

test "it passes up a match to take a better one" {
  // Taking "abc" at the end would leave "defgh" to a second repeat.
  expect encode("abc-bcdefgh+abcdefgh") == concat([[12], "abc-bcdefgh+a", [0xc0, 8]])
}

test "the stream unpacks to the program" (pieces: List<Piece>) {
  program = samples.program(pieces)
  stream = encode(program)
  expect plain_machine.run(stream, program.size + stream.size) == program
}

test "no encoding of the matches is shorter" (pieces: List<Piece>) {
  var program = samples.program(pieces)
  program.truncate(400)  // The plain version is quadratic.
  expect encode(program).size == plain_least_size(matches.find(program))
}

// A short program has no far matches, and its lengths fall by one at a time. These needn't.
test "no choice among any matches is cheaper" (lengths: List<(u8, u8, u8)>) {
  var all = List<Found>()
  for (near, extra, gap) in lengths.first_items(12) {
    near_match = Match { length: near % 16, distance: 4096 }
    far_match = Match { length: near_match.length + extra % 80, distance: 4097 }
    all.push(Found { near: near_match, longest: far_match })
    all.grow_by(gap % 8, Found {})
  }

  all.grow_by(96, Found {})
  expect choose(all)[0].cost == plain_least_size(all)
}

test "literals and repeats are split where their forms end" {
  for (size, overhead) in [(63, 1), (64, 2), (126, 2), (127, 3), (65_536, 3), (65_537, 4)] {
    expect cheapest(samples.noise(size), List.filled(size, Found {})).size == size + overhead
  }

  // One literal takes two bytes, and repeats do the rest.
  for (length, size) in [(10, 2), (11, 3), (65, 3), (66, 4), (67, 5), (65_538, 5), (65_541, 7)] {
    zeros = List.filled(1 + length, u8(0))
    stream = encode(zeros)
    expect stream.size == 2 + size
    expect plain_machine.run(stream, zeros.size + stream.size) == zeros
  }
}
