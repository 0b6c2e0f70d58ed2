// Chooses the shortest stream that the matches allow, by dynamic programming.
//
// It works back from the end of the program, finding the least that the rest can cost from each
// position. A form takes the same room whatever its length, so of all the places where a command
// could end, only the cheapest matters. `Ends` finds it without trying each, so a long match takes
// hardly more time than a short one.
import ./commands { Command, Form, min_repeat }
import ./matches { Found, Match }

// A place where a command could end, and what it costs to go on from there.
type End { position: u32, cost: u32 }

// The places that are cheaper than every nearer one, from the farthest to the nearest. So their
// costs rise, and the cheapest within a limit is the first that's within it.
type Ends { stack: List<End> = [] }

// Adds a place that's nearer than all the others.
fn Ends.add(edit self, end: End) {
  while @stack.last() is some(nearest) and nearest.cost >= end.cost { _ = @stack.pop() }
  @stack.push(end)
}

// The limit mustn't be before the nearest place.
fn Ends.cheapest_up_to(self, limit: Int) -> End {
  // Each place has its own position, which bounds how many can be within the limit.
  nearest = @stack[@stack.size - 1]
  candidates = @stack.last_items(limit - nearest.position + 1)
  candidates[candidates.partition_point(end => end.position > limit)]
}

// The best command to start at a position, and the size of the stream from there on.
type Choice { cost: u32, length: u32, form: Form }

fn match_for(form: Form, found: Found) -> Match {
  if form is :near_repeat { found.near } else { found.longest }
}

// Returns a choice for each position, and then one for the end, which costs nothing.
fn choose(all: [Found]) -> List<Choice> {
  var choices = List.filled(all.size + 1, Choice { cost: 0, length: 0, form: :short_literals })
  var literal_ends = Ends {}, repeat_ends = Ends {}
  for at in reverse 0..all.size {
    // Each literal costs a byte. Counting those from position 0 makes an end's cost the same for
    // every start, so the first `at` of them come off again below.
    next = u32(at + 1)
    literal_ends.add(End { position: next, cost: choices[next].cost + next })
    if choices.get(at + min_repeat) is some(rest) {
      repeat_ends.add(End { position: u32(at + min_repeat), cost: rest.cost })
    }

    var best = Choice { cost: u32.max_value(), length: 0, form: :short_literals }
    for form in Form.all {
      reach = if form.is_literals() { all.size - at } else { Int(match_for(form, all[at]).length) }
      if reach < form.min_length { continue }

      ends = if form.is_literals() { literal_ends } else { repeat_ends }
      end = ends.cheapest_up_to(at + min(reach, form.max_length))
      cost = form.size + end.cost - if form.is_literals() { at } else { 0 }
      if cost < best.cost {
        best = Choice { cost: u32(cost), length: u32(end.position - at), form }
      }
    }

    choices[at] = best
  }

  choices
}

// Returns the packed stream. `all` has the matches at each position of the program.
pub fn cheapest(program: [u8], all: [Found]) -> List<u8> {
  require all.size == program.size

  choices = choose(all)
  var stream = List<u8>(), at = 0
  while at < program.size {
    Choice { form, length, .. } = choices[at]
    if form.is_literals() {
      Command { form, length }.write(edit stream)
      stream.extend(program[at..at + length])
    } else {
      Command { form, length, distance: match_for(form, all[at]).distance }.write(edit stream)
    }

    at += length
  }

  stream
}
