// The plain encoder, which defines the stream that the fast one has to write, ties included.
//
// It works back from the end of the program, finding the least that the rest can cost from each
// position. A form takes the same room whatever its length, so of all the places where a command
// could end, only the cheapest matters. `Ends` finds it without trying each, so a long match takes
// hardly more time than a short one.
import ./commands { Command, Form, min_repeat }
import ./plain_machine
import ./plain_matches { Found, Match }
import ./samples { Piece, bytes_of }

// A place where a command could end, and what it costs to go on from there.
type End { position: u32, cost: u32 }

// The places that are cheaper than every nearer one, from the farthest to the nearest. So their
// costs rise, and the cheapest within a limit is the first that's within it.
type Ends { stack: List<End> = [] }

// Adds a place that's nearer than all the others.
fn Ends.add(edit self, end: End) {
  while @stack.last() is some(nearest) and nearest.cost >= end.cost { _ = @stack.pop() }
  @stack.push(end)
}

// The limit mustn't be before the nearest place.
fn Ends.cheapest_up_to(self, limit: Int) -> End {
  // Each place has its own position, which bounds how many can be within the limit.
  nearest = @stack[@stack.size - 1]
  candidates = @stack.last_items(limit - nearest.position + 1)
  candidates[candidates.partition_point(end => end.position > limit)]
}

// The best command to start at a position, and the size of the stream from there on.
type Choice { cost: u32, length: u32, form: Form }

fn match_for(form: Form, found: Found) -> Match {
  if form is :near_repeat { found.near } else { found.longest }
}

// Returns a choice for each position, and then one for the end, which costs nothing.
fn choose(all: [Found]) -> List<Choice> {
  var choices = List.filled(all.size + 1, Choice { cost: 0, length: 0, form: :short_literals })
  var literal_ends = Ends {}, repeat_ends = Ends {}
  for at in reverse 0..all.size {
    // Each literal costs a byte. Counting those from position 0 makes an end's cost the same for
    // every start, so the first `at` of them come off again below.
    next = u32(at + 1)
    literal_ends.add(End { position: next, cost: choices[next].cost + next })
    if choices.get(at + min_repeat) is some(rest) {
      repeat_ends.add(End { position: u32(at + min_repeat), cost: rest.cost })
    }

    var best = Choice { cost: u32.max_value(), length: 0, form: :short_literals }
    for form in Form.all {
      reach = if form.is_literals() { all.size - at } else { Int(match_for(form, all[at]).length) }
      if reach < form.min_length { continue }

      ends = if form.is_literals() { literal_ends } else { repeat_ends }
      end = ends.cheapest_up_to(at + min(reach, form.max_length))
      cost = form.size + end.cost - if form.is_literals() { at } else { 0 }
      if cost < best.cost {
        best = Choice { cost: u32(cost), length: u32(end.position - at), form }
      }
    }

    choices[at] = best
  }

  choices
}

pub fn least_costs(all: [Found]) -> List<u32> { choose(all).map(choice => choice.cost) }

// Returns the packed stream. `all` has the matches at each position of the program.
pub fn cheapest(program: [u8], all: [Found]) -> List<u8> {
  require all.size == program.size

  choices = choose(all)
  var stream = List<u8>(), at = 0
  while at < program.size {
    Choice { form, length, .. } = choices[at]
    if form.is_literals() {
      stream.extend(bytes_of(Command { form, length }))
      stream.extend(program[at..at + length])
    } else {
      stream.extend(bytes_of(Command { form, length, distance: match_for(form, all[at]).distance }))
    }

    at += length
  }

  stream
}

pub fn encode(program: [u8]) -> List<u8> { cheapest(program, plain_matches.find(program)) }

// Works forward, and tries every length of every command. The sizes are copied from the format.
pub fn plain_least_size(all: [Found]) -> Int {
  var least = List.filled_by(all.size + 1, at => 2 * at)
  for at, found in all {
    for length in 1..=all.size - at {
      var size = length + if length <= 63 { 1 } else { 3 }
      for offer in [found.near, found.longest] {
        if 3 <= length <= offer.length {
          is_near = length <= 10 and offer.distance <= 4096
          size = min(size, if is_near { 2 } else if length <= 65 { 3 } else { 5 })
        }
      }

      least[at + length] = min(least[at + length], least[at] + size)
    }
  }

  least[all.size]
}

test "streams, worked by hand" {
  expect encode("") == []
  expect encode("abababa") == [0x01, 'a', 'b', 0xa0, 0x01]

  // Repeating "abc" would save a byte, but cutting the literals in two costs one.
  expect encode("abc-abc+").size == 9
}

test "it passes up a match to take a better one" {
  // Taking "abc" at the end would leave "defgh" to a second repeat.
  expect encode("abc-bcdefgh+abcdefgh") == concat([[12], "abc-bcdefgh+a", [0xc0, 8]])
}

test "the stream unpacks to the program" (pieces: List<Piece>) {
  program = samples.program(pieces)
  stream = encode(program)
  expect plain_machine.run(stream, program.size + stream.size) == program
}

test "no encoding of the matches is shorter" (pieces: List<Piece>) {
  var program = samples.program(pieces)
  program.truncate(400)  // The plain version is quadratic.
  expect encode(program).size == plain_least_size(plain_matches.find(program))
}

// A short program has no far matches, and its lengths fall by one at a time. These needn't.
test "no choice among any matches is cheaper" (lengths: List<(u8, u8, u8)>) {
  var all = List<Found>()
  for (near, extra, gap) in lengths.first_items(12) {
    near_match = Match { length: near % 16, distance: 4096 }
    far_match = Match { length: near_match.length + extra % 80, distance: 4097 }
    all.push(Found { near: near_match, longest: far_match })
    all.grow_by(gap % 8, Found {})
  }

  all.grow_by(96, Found {})
  expect choose(all)[0].cost == plain_least_size(all)
}

test "literals and repeats are split where their forms end" {
  for (size, overhead) in [(63, 1), (64, 2), (126, 2), (127, 3), (65_536, 3), (65_537, 4)] {
    expect cheapest(samples.noise(size), List.filled(size, Found {})).size == size + overhead
  }

  // One literal takes two bytes, and repeats do the rest.
  for (length, size) in [(10, 2), (11, 3), (65, 3), (66, 4), (67, 5), (65_538, 5), (65_541, 7)] {
    zeros = List.filled(1 + length, u8(0))
    stream = encode(zeros)
    expect stream.size == 2 + size
    expect plain_machine.run(stream, zeros.size + stream.size) == zeros
  }
}
