import ./samples { Piece }

// Compares one byte at a time.
fn plain_length(program: [u8], at: Int, distance: Int) -> Int {
  var end = at
  while end < program.size and program[end] == program[end - distance] { end += 1 }
  if end - at >= 3 { end - at } else { 0 }
}

test "matches, worked by hand" {
  all = find("abcd abc abcde")
  expect all.map(found => found.longest.length) == [0, 0, 0, 0, 0, 3, 0, 0, 4, 4, 3, 0, 0, 0]
  expect all[8].longest == Match { length: 4, distance: 4 }
  expect all[9].longest == Match { length: 4, distance: 9 }
  expect find("") == [] and find("aa") == [Found {}, Found {}]
}

test "every match is real, and can't be extended" (pieces: List<Piece>) {
  program = samples.program(pieces)
  for at, found in find(program) {
    expect found.near.distance <= 4096 and found.near.length <= found.longest.length
    for each_match in [found.near, found.longest] {
      if each_match.length > 0 {
        expect each_match.length == plain_length(program, at, each_match.distance)
      }
    }
  }
}

test "in a program too short to limit the search, it finds the longest" (pieces: List<Piece>) {
  var program = samples.program(pieces)
  program.truncate(min(search_depth, long_enough))
  for at, found in find(program) {
    var longest = 0
    for distance in 1..=at { longest = max(longest, plain_length(program, at, distance)) }
    expect found.longest.length == longest and found.near.length == longest
  }
}

// Returns the matches for a word that was last seen this far back.
fn found_again(distance: Int) -> Found {
  program = concat(["marker", List.filled(distance - 6, u8(0)), "marker"])
  find(program)[distance]
}

test "each kind of match reaches exactly as far as its form does" {
  expect found_again(4096).near == Match { length: 6, distance: 4096 }
  expect found_again(4097) == Found { longest: Match { length: 6, distance: 4097 } }
  expect found_again(65_536) == Found { longest: Match { length: 6, distance: 65_536 } }
  expect found_again(65_537) == Found {}
}

test "a short near match is kept beside a longer far one" {
  program = concat(["marker", List.filled(5000, u8(0)), "mark marker"])
  expect find(program)[5011] == Found {
    near: Match { length: 4, distance: 5 },
    longest: Match { length: 6, distance: 5011 },
  }
}

test "a long match doesn't hide a longer one that's farther back" {
  block = samples.noise(1000)
  program = concat([block, block[..200], "-", block])
  expect find(program)[1201].longest == Match { length: 1000, distance: 1201 }
}
