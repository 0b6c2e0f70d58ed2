// What the shortest stream for some matches costs, and the facts that the dynamic programming rests
// on. None of this is built, and it calls none of the code that it judges.
import ./commands { Form, max_length, max_program_size, min_repeat, near_window, window_size }
import ./match_table { Block, Found, Group, Match, Track, far_off, offset_of }
import ./meaning
import ./rows { lanes }

// A program of this size, with these matches. Whatever comes after it costs nothing.
pub spec data Problem { found: List<Found>, size: Int }

pub spec fn problem_of(blocks: [Block], program: [u8]) -> Problem {
  Problem { found: match_table.all_found(blocks, blocks.size), size: program.size }
}

pub spec fn Problem.near(self, at: Int) -> Match {
  if at >= 0 and @found.get(at / lanes) is some(group) { return group.near[at % lanes] }
  Match { end: 0, distance: 1 }
}

pub spec fn Problem.longest(self, at: Int) -> Match {
  if at >= 0 and @found.get(at / lanes) is some(group) { return group.longest[at % lanes] }
  Match { end: 0, distance: 1 }
}

// Whether a command is literals or part of a match: the near one if the command takes two bytes,
// and otherwise the longest.
pub spec fn Problem.offers(self, at: Int, step: meaning.Step) -> Bool {
  offer = if step.size == 2 { @near(at) } else { @longest(at) }
  step.distance == 0 or at + step.length <= offer.end
}

// Whether the stream encodes the positions from `at` on by such commands.
pub spec fn Problem.is_encoded_by(self, stream: [u8], at: Int) -> Bool {
  decreases stream.size

  if not meaning.starts_whole(stream) { return stream.is_empty() and at == @size }
  step = meaning.first_step(stream)
  @offers(at, step) and @is_encoded_by(stream[step.size..], at + step.length)
}

// Whether the stream encodes the whole program, and no other that does is shorter.
pub spec fn Problem.is_best(self, stream: [u8]) -> Bool {
  opaque
  @is_encoded_by(stream, 0) and every other: List<u8> {
    if @is_encoded_by(other, 0) { stream.size <= other.size }
  }
}

pub proof fn shortest_is_best(problem: Problem, stream: [u8], program: [u8]) {
  require problem.is_shortest(stream, program, 0, problem.size)
  claim problem.is_best(stream)

  prove every other: List<u8> {
    if problem.is_encoded_by(other, 0) { stream.size <= other.size }
  } by {
    no_encoding_is_shorter(problem, other, 0)
  }
}

proof fn no_encoding_is_shorter(problem: Problem, stream: [u8], at: Int) {
  require problem.is_encoded_by(stream, at)
  claim stream.size >= problem.least(at)
  decreases stream.size

  if meaning.starts_whole(stream) {
    step = meaning.first_step(stream)
    move = Move { form: form_of(step), length: step.length }
    no_move_is_cheaper(problem, at, move)
    no_encoding_is_shorter(problem, stream[step.size..], at + step.length)
  }
}

spec fn form_of(step: meaning.Step) -> Form {
  if step.distance == 0 {
    return if step.size == step.length + 1 { :short_literals } else { :long_literals }
  }

  if step.size == 2 { :near_repeat } else if step.size == 3 { :far_repeat } else { :long_repeat }
}

// A command, apart from its distance.
pub spec data Move { form: Form, length: Int }

pub spec fn Move.size(self) -> Int {
  @form.size + if @form.is_literals() { @length } else { 0 }
}

// The match that a form of repeat can use.
pub spec fn Problem.offer(self, at: Int, form: Form) -> Match {
  if form is :near_repeat { @near(at) } else { @longest(at) }
}

pub spec fn Problem.allows(self, at: Int, move: Move) -> Bool {
  move.form.min_length <= move.length <= move.form.max_length
    and (move.form.is_literals() or at + move.length <= @offer(at, move.form).end)
}

// The size of the shortest stream for the positions from `at` on.
pub spec fn Problem.least(self, at: Int) -> Int {
  opaque

  claim result >= 0 and if at >= @size { result == 0 }

  @least_up_to(at, max_length)
}

// The same, if its first command is no longer than this. It tries every length.
spec fn Problem.least_up_to(self, at: Int, length: Int) -> Int {
  claim result >= 0
  decreases (max(@size - at, 0), max(length, 0))

  if at >= @size { return 0 }
  move = @cheapest_move(at, max(length, 1))
  cost = move.size() + @least_up_to(at + move.length, max_length)
  if length <= 1 { return cost }

  shorter = @least_up_to(at, length - 1)
  if @allows(at, move) { min(cost, shorter) } else { shorter }
}

spec fn Problem.cheapest_move(self, at: Int, length: Int) -> Move {
  if @allows(at, Move { form: :near_repeat, length }) { return Move { form: :near_repeat, length } }
  if @allows(at, Move { form: :far_repeat, length }) { return Move { form: :far_repeat, length } }
  if @allows(at, Move { form: :long_repeat, length }) { return Move { form: :long_repeat, length } }
  Move { form: if length <= 63 { :short_literals } else { :long_literals }, length }
}

spec fn Problem.best_length(self, at: Int, limit: Int) -> Int {
  claim result >= 1 and @allows(at, @cheapest_move(at, result))
  claim if at < @size {
    @least_up_to(at, limit)
      == @cheapest_move(at, result).size() + @least_up_to(at + result, max_length)
  }

  decreases limit

  if limit <= 1 or at >= @size { return 1 }
  if @least_up_to(at, limit) < @least_up_to(at, limit - 1) {
    limit
  } else {
    @best_length(at, limit - 1)
  }
}

// A command that starts a shortest stream. It only has a long form if no short one would do.
pub spec fn Problem.first_move(self, at: Int) -> Move {
  opaque

  claim @allows(at, result)
  claim if at < @size { @least(at) == result.size() + @least(at + result.length) }
  claim if result.form is :long_literals { result.length > Form.short_literals.max_length }
  claim if result.form is :long_repeat { result.length > Form.far_repeat.max_length }

  @cheapest_move(at, @best_length(at, max_length))
}

proof fn every_length_is_tried(problem: Problem, at: Int, length: Int, limit: Int) {
  require 1 <= length <= limit
  claim problem.least_up_to(at, limit) <= problem.least_up_to(at, length)
  decreases limit

  if length < limit { every_length_is_tried(problem, at, length, limit - 1) }
}

pub proof fn no_move_is_cheaper(problem: Problem, at: Int, move: Move) {
  require problem.allows(at, move)
  claim problem.least(at) <= move.size() + problem.least(at + move.length)

  every_length_is_tried(problem, at, move.length, max_length)
}

// Literals cost a byte each, and at most three more.
pub proof fn literals_reach(problem: Problem, from: Int, to: Int) {
  require 0 <= to - from <= Form.long_literals.max_length
  claim problem.least(from) <= problem.least(to) + to - from + min((to - from + 62) / 63, 3)

  if from < to {
    no_move_is_cheaper(problem, from, Move { form: :long_literals, length: to - from })
  }

  if from < to <= from + 126 {
    middle = min(from + 63, to)
    no_move_is_cheaper(problem, from, Move { form: :short_literals, length: middle - from })
    if middle < to {
      no_move_is_cheaper(problem, middle, Move { form: :short_literals, length: to - middle })
    }
  }
}

pub proof fn is_no_worse_than_literals(problem: Problem, at: Int) {
  require at <= problem.size
  claim problem.least(at) <= problem.size - at + 3 * ((problem.size - at + 65_535) / 65_536)
  decreases problem.size - at

  next = min(at + 65_536, problem.size)
  literals_reach(problem, at, next)
  if at < next { is_no_worse_than_literals(problem, next) }
}

// Whether each position has what's left of the last one's matches, or better. The rest of this file
// depends on that.
pub spec fn Problem.is_sound(self) -> Bool {
  opaque

  claim if result { 0 <= @size <= @found.size * lanes }

  0 <= @size <= @found.size * lanes and every at in 1..@found.size * lanes { @inherits(at, at - 1) }
}

pub spec fn Problem.inherits(self, at: Int, earlier: Int) -> Bool {
  (near, longest) = (@near(earlier).end, @longest(earlier).end)
  (near < at + min_repeat or near <= @near(at).end)
    and (longest < at + min_repeat or longest <= @longest(at).end)
}

// The finder's matches are like that.
pub proof fn true_matches_are_sound(problem: Problem, program: [u8]) {
  require match_table.are_true(problem.found, program),
    0 <= problem.size <= problem.found.size * lanes
  claim problem.is_sound()
}

pub proof fn matches_go_on(problem: Problem, earlier: Int, at: Int) {
  require problem.is_sound(), 0 <= earlier <= at < problem.found.size * lanes
  claim problem.inherits(at, earlier)
  decreases at - earlier

  if earlier < at { matches_go_on(problem, earlier, at - 1) }
}

// What's left of a command costs no more than the whole, unless two bytes are left of a repeat.
pub proof fn front_can_be_cut(problem: Problem, at: Int, cut: Int) {
  spec move = problem.first_move(at)

  require problem.is_sound(), 0 <= at < cut < min(at + move.length, problem.size)

  claim if move.form.is_literals() {
    problem.least(cut) <= problem.least(at) - (cut - at)
  } else {
    problem.least(cut) <= problem.least(at) + Int(at + move.length - cut == 2)
  }

  rest = Move { form: move.form, length: at + move.length - cut }
  matches_go_on(problem, at, cut)
  if problem.allows(cut, rest) { no_move_is_cheaper(problem, cut, rest) }
  if rest.length < min_repeat { literals_reach(problem, cut, cut + rest.length) }
}

// Of the places that a repeat reaches, one of the last two is the cheapest.
pub proof fn last_two_are_cheapest(problem: Problem, at: Int, end: Int) {
  require problem.is_sound(), 0 <= at < end
  claim min(problem.least(end - 1), problem.least(end)) <= problem.least(at)
  claim problem.least(end) <= problem.least(at) + 1
  decreases end - at

  if end < problem.size {
    next = at + problem.first_move(at).length
    if next < end { last_two_are_cheapest(problem, next, end) }
    if next > end { front_can_be_cut(problem, at, end) }
    if at < end - 1 and next > end { front_can_be_cut(problem, at, end - 1) }
  }
}

// So the low bytes of two costs are enough to compare them, if they're less than 125 apart.
pub proof fn costs_are_close(problem: Problem, from: Int, to: Int) {
  require problem.is_sound(), from >= 0, 0 <= to - from <= Form.long_literals.max_length
  claim -1 <= problem.least(from) - problem.least(to) <= to - from + min((to - from + 62) / 63, 3)

  literals_reach(problem, from, to)
  if from < to { last_two_are_cheapest(problem, from, to) }
}

// They're enough, too, at any two places that one repeat reaches.
pub proof fn costs_in_a_match_are_close(problem: Problem, at: Int, from: Int, to: Int) {
  require problem.is_sound(), 0 <= at <= from <= to <= min(problem.longest(at).end, at + max_length)
  claim -1 <= problem.least(from) - problem.least(to) <= Form.long_repeat.size

  if from < to { last_two_are_cheapest(problem, from, to) }
  if to - from < min_repeat {
    literals_reach(problem, from, to)
  } else if from < problem.size {
    matches_go_on(problem, at, from)
    no_move_is_cheaper(problem, from, Move { form: :long_repeat, length: to - from })
  }
}

// Whether the matches are this program's.
pub spec fn Problem.is_of(self, program: [u8]) -> Bool {
  @size == program.size <= max_program_size
    and @is_sound()
    and match_table.are_true(@found, program)
}

pub proof fn offers_are_true(problem: Problem, program: [u8], at: Int) {
  require problem.is_of(program), 0 <= at < program.size
  claim problem.near(at).is_true(program, at, near_window)
  claim problem.longest(at).is_true(program, at, window_size)
}

// Whether a command's size and its end's cost add up to the position's cost.
pub spec fn Problem.adds_up(self, at: Int, move: Move) -> Bool {
  @least(at) == move.size() + @least(at + move.length)
}

pub spec fn Problem.is_best_move(self, at: Int, move: Move) -> Bool {
  @allows(at, move) and @adds_up(at, move)
}

pub proof fn best_move_stays_inside(problem: Problem, program: [u8], at: Int, move: Move) {
  require problem.is_of(program), 0 <= at < program.size, problem.is_best_move(at, move)
  claim at + move.length <= program.size

  if move.form.is_literals() and at + move.length > program.size {
    no_move_is_cheaper(problem, at, Move { form: move.form, length: program.size - at })
  }
}

// Whether the stream writes the program's bytes `from..to`, as part of a shortest stream.
pub spec fn Problem.is_shortest(self, stream: [u8], program: [u8], from: Int, to: Int) -> Bool {
  claim if result {
    meaning.writes(stream, program, from, to) and stream.size == @least(from) - @least(to)
  }

  claim if result and to == @size { @is_encoded_by(stream, from) }
  decreases stream.size

  if stream.is_empty() { return from == to }
  step = meaning.first_step(stream)
  meaning.starts_right(stream, program, from)
    and @offers(from, step)
    and @least(from) == step.size + @least(from + step.length)
    and @is_shortest(stream[step.size..], program, from + step.length, to)
}

pub proof fn shortest_streams_join(
  problem: Problem,
  first: [u8],
  second: [u8],
  program: [u8],
  from: Int,
  middle: Int,
  to: Int,
) {
  require problem.is_shortest(first, program, from, middle),
    problem.is_shortest(second, program, middle, to)
  claim problem.is_shortest(first + second, program, from, to)
  decreases first.size

  if not first.is_empty() {
    step = meaning.first_step(first)
    shortest_streams_join(
      problem,
      first[step.size..],
      second,
      program,
      from + step.length,
      middle,
      to,
    )
  }
}

// No tail of a shortest stream is larger than it would be as literals.
pub proof fn margin_is_small(problem: Problem, stream: [u8], program: [u8], from: Int) {
  require problem.is_shortest(stream, program, from, problem.size)
  claim meaning.unpacked_size(stream) == problem.size - from
  claim meaning.margin(stream) <= 3 * ((problem.size - from + 65_535) / 65_536)
  decreases stream.size

  is_no_worse_than_literals(problem, from)
  if not stream.is_empty() {
    step = meaning.first_step(stream)
    margin_is_small(problem, stream[step.size..], program, from + step.length)
  }
}

// Whether the blocks have this problem's matches.
pub spec fn Problem.is_in(self, blocks: [Block]) -> Bool {
  match_table.divide(blocks, @size) and every block in blocks { block.is_part_of(@found) }
}

// Whether the track has the matches of a group's positions for this form.
pub spec fn Problem.is_in_track(self, block: Block, track: Track, start: Int, form: Form) -> Bool {
  block.entries.has(track) and every lane in 0..lanes {
    offer = @offer(start + lane, form)
    block.entries.end(track, lane) == offset_of(offer.end, start)
      and block.entries.distance(track, lane) == offer.distance
  }
}

// Whether the ends of a group's matches are between its first and its last, and those that are far
// off are the last.
pub spec fn Problem.has_reach(self, start: Int, reach: Int) -> Bool {
  @longest(start + lanes - 1).end == reach and every lane in 0..lanes {
    end = @longest(start + lane).end
    start <= @longest(start).end <= end <= reach
      and (end < start + far_off or end == reach)
      and @near(start + lane).end <= @near(start + lanes - 1).end
  }
}

pub proof fn group_has_matches(problem: Problem, block: Block, group: Group, start: Int) {
  require block.is_part_of(problem.found), start % lanes == 0, block.start <= start < block.end
  require block.entries.hold(group, start, block.found[block.index(start)])
  claim problem.is_in_track(block, group.near(), start, :near_repeat)
  claim problem.is_in_track(block, group.longest(), start, :far_repeat)
  claim problem.has_reach(start, group.reach)

  found = block.found[block.index(start)]
  prove found == problem.found[start / lanes]
  prove every lane in 0..lanes {
    problem.near(start + lane) == found.near[lane]
      and problem.longest(start + lane) == found.longest[lane]
  }
}
