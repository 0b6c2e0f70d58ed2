// The dynamic programming. It works back from the end of the program, finding each position's cost:
// the size of the shortest stream for the rest of the program from there.
//
// A form takes the same room whatever its length, so only the cheapest place where a command could
// end matters. Two facts keep that from being a search. Both come from cutting the front off the
// command that a shortest stream has over some position, as what's left of a match is a match too.
// shortest.stet proves them.
// - Of the places that a repeat reaches, one of the last two is the cheapest.
// - Count a byte for each literal on the way to a place. Then no place that one command of literals
//   can reach is more than 3 cheaper than a place before it.
import masks
import parallel
import cpu/simd512
import ./commands { Form, max_program_size, min_repeat }
import ./match_table { Block, Found, Group, offset_of }
import ./rows { Lane, Row, lanes }
import ./shortest { Move, Problem }

part proofs/costs, proofs/costs_of_blocks

// The cost of a position less that of a later one, given the low bytes of two that are close.
inline fn difference(cost: u8, other: u8) -> Int { Int(i8.wrap(cost -% other)) }

// For literals from a group's start, the nearest ends that are 1, 2 and 3 cheaper than the start.
pub type Exits = [u32; 3]

const no_exit = u32.max_value()

// How much cheaper an end is than the start, counting a byte for each literal on the way.
pub spec fn saving_at(problem: Problem, start: Int, end: Int) -> Int {
  problem.least(start) - problem.least(end) - (end - start)
}

pub spec fn is_exit(problem: Problem, start: Int, saving: Int, exit: Int) -> Bool {
  limit = start + Form.long_literals.max_length
  (exit == no_exit or (start < exit <= limit and saving_at(problem, start, exit) >= saving))
    and every end in start..min(exit, limit + 1) { saving_at(problem, start, end) < saving }
}

pub spec fn are_exits(problem: Problem, start: Int, exits: Exits) -> Bool {
  is_exit(problem, start, 1, exits[0])
    and is_exit(problem, start, 2, exits[1])
    and is_exit(problem, start, 3, exits[2])
}

// Each group's costs depend on this many after it, besides those at the ends of long commands.
const lookahead = 2 * lanes

// Only costs that are close together are ever compared, so they're kept modulo 256.
pub data Costs { low_bytes: List<u8>, exits: List<Exits> }

pub spec fn Costs.solve(self, problem: Problem) -> Bool {
  @low_bytes.size == problem.size.round_up(lanes) + lookahead
    and @exits.size * lanes == @low_bytes.size
    and (every at, cost in @low_bytes { cost == problem.least(at) % 256 })
    and every index, exits in @exits { are_exits(problem, index * lanes, exits) }
}

// Returns where long literals from `at` first end, if they start a shortest stream.
pub inline fn Costs.long_literals_end(self, at: Size, problem: ProofOnly<Problem>) -> Size? {
  proved require @solve(problem) and problem.is_sound() and at < problem.size <= max_program_size
  claim if result is some(end) {
    problem.is_best_move(at, Move { form: :long_literals, length: end - at })
  } else {
    problem.first_move(at).form is not :long_literals
  }

  claim never panics

  next = at - at % lanes + lanes
  proof {
    shortest.costs_are_close(problem, at, next)
    exit_starts_best(problem, at, next, @exits[next / lanes])
  }

  saving = Form.long_literals.size + next - at - difference(@low_bytes[at], @low_bytes[next])
  end = try @exits[next / lanes].get(saving - 1)
  if end - at <= Form.long_literals.max_length { end } else { none }
}

// `problem` says what the blocks' matches are.
pub fn find(blocks: [Block], size: Size, problem: ProofOnly<Problem>) -> Costs {
  require size <= max_program_size
  proved require problem.size == size and problem.is_sound() and problem.is_in(blocks)
  claim result.solve(problem)
  claim never panics
  claim terminates

  var costs = draft(blocks, size, problem)
  spec drafted = costs
  for index, block in reverse blocks {
    spec done = if index < blocks.size { blocks[index].start } else { size.round_up(lanes) }

    invariant are_solved(problem, costs.low_bytes, costs.exits, 0, done, costs.low_bytes.size)
    invariant costs.starts_like(drafted, done)

    prove is_drafted(block, problem.found, drafted.low_bytes, drafted.exits)
    costs.correct(block, problem)
  }

  costs
}

// Each block is first solved by itself, on any core, as if the program ended with it.
fn draft(blocks: [Block], size: Size, problem: ProofOnly<Problem>) -> Costs {
  require size <= max_program_size
  proved require problem.size == size and problem.is_sound() and problem.is_in(blocks)
  claim result.low_bytes.size == size.round_up(lanes) + lookahead
  claim result.exits.size * lanes == result.low_bytes.size
  claim every block in blocks {
    is_drafted(block, problem.found, result.low_bytes, result.exits)
  }

  claim are_blank(result.low_bytes, result.exits, size.round_up(lanes))
  claim never panics

  padded_size = size.round_up(lanes) + lookahead
  var low_bytes = List.filled(padded_size, u8(0))
  var exits = List.filled(padded_size / lanes, [no_exit; 3])
  block_size = (blocks.first()?.end else 0).round_up(lanes)
  block_groups = block_size / lanes
  parallel.each_index(blocks.size, index => {
    prove blocks[index].start == index * block_size == index * block_groups * lanes
    solve_alone(
      blocks[index],
      edit low_bytes.chunk_up_to(index, block_size),
      edit exits.chunk_up_to(index, block_groups),
      problem,
    )

    spec start = blocks[index].start
    prove every done in 0..index { is_drafted(blocks[done], problem.found, low_bytes, exits) } by {
      prove blocks[done].end <= (done + 1) * block_size <= start
    }
  })

  Costs { low_bytes, exits }
}

// Both lists start where the block does.
fn solve_alone(block: Block, edit costs: [u8], edit exits: [Exits], problem: ProofOnly<Problem>) {
  spec end = block.end.round_up(lanes)
  proved require problem.is_sound() and block.is_part_of(problem.found)
  proved require block.start < block.end <= problem.size <= max_program_size
  proved require end - block.start <= costs.size == exits.size * lanes
  claim are_solved(alone(block, problem.found), costs, exits, block.start, block.start, end)
  claim are_blank(costs, exits, end - block.start)
  claim never panics

  to = max(block.end.round_up(lanes) - lookahead, block.start)
  costs[to - block.start..].fill(0)
  exits[(to - block.start) / lanes..].fill([no_exit; 3])
  solve(block, block.start, to, edit costs, edit exits, proof_only(alone(block, problem.found)))
}

const correction_size = 8 * lanes

// Solves the end of a block again, now that the costs after it are right. Usually the new costs
// soon differ from the old by a constant. Once that's so for all that earlier commands can reach,
// it's so for the rest of the block.
simd fn Costs.correct(edit self, block: Block, problem: ProofOnly<Problem>) {
  spec drafted = alone(block, problem.found)
  spec end = block.end.round_up(lanes)
  proved require problem.is_sound() and block.is_part_of(problem.found)
  proved require block.start < block.end <= problem.size <= max_program_size
  proved require block.end == end or block.end == problem.size
  proved require @low_bytes.size == problem.size.round_up(lanes) + lookahead == @exits.size * lanes
  proved require is_drafted(block, problem.found, @low_bytes, @exits)
  proved require are_solved(problem, @low_bytes, @exits, 0, end, @low_bytes.size)
  claim @low_bytes.size == old @low_bytes.size and @exits.size == old @exits.size
  claim are_solved(problem, @low_bytes, @exits, 0, block.start, @low_bytes.size)
  claim @starts_like(old self, block.start)
  claim never panics

  var to = block.end.round_up(lanes), shift: u8 = 0, shifted_to = to
  while to > block.start {
    invariant block.start <= to <= shifted_to <= end and to % lanes == 0

    // The costs from `to` on are right, and those before it are still the draft's.
    invariant are_solved(problem, @low_bytes, @exits, 0, to, @low_bytes.size)
    invariant @starts_like(old self, to)
    invariant every at in to..shifted_to { excess(problem, drafted, at).floor_mod(256) == shift }

    from = max(to - correction_size, block.start)
    (before, exits_before) = (copy @low_bytes[from..to], @exits[from / lanes])
    @solve_again(block, from, to, problem)
    if from == block.start { return }

    after = @low_bytes[from..to]

    if after[0] -% before[0] != shift { (shift, shifted_to) = (after[0] -% before[0], to) }
    for i in 0..before.size {
      invariant to <= shifted_to <= end
      invariant every at in from..shifted_to {
        from + i <= at < to or excess(problem, drafted, at).floor_mod(256) == shift
      }

      if after[i] -% before[i] != shift {
        shifted_to = from + i
        break
      }
    }

    group = block.group_at(from - 1)
    reach = max(Int(group.reach), from + lanes)
    if reach < shifted_to and @exits[from / lanes] == exits_before {
      proof {
        shorter_problem_is_sound(problem, drafted)
        rest_of_block_shifts(problem, drafted, block.start, from, reach, @exits, shift)
      }

      add_to_all(edit @low_bytes[block.start..from], shift)
      return
    }

    to = from
  }
}

inline fn Costs.solve_again(
  edit self,
  block: Block,
  from: Size,
  to: Size,
  problem: ProofOnly<Problem>,
) {
  proved require can_solve(problem, block, from, to) and from < to
  proved require @low_bytes.size == problem.size.round_up(lanes) + lookahead == @exits.size * lanes
  proved require are_solved(problem, @low_bytes, @exits, 0, to, @low_bytes.size)
  claim @low_bytes.size == old @low_bytes.size and @exits.size == old @exits.size
  claim are_solved(problem, @low_bytes, @exits, 0, from, @low_bytes.size)
  claim @starts_like(old self, from)

  solve(block, from, to, edit @low_bytes[from..], edit @exits[from / lanes..], problem)
}

inline fn add_to_all(edit costs: [u8], shift: u8) {
  claim every i in 0..costs.size { costs[i] == ((old costs)[i] + shift) % 256 }

  for edit cost in costs { cost = cost +% shift }
}

// Within a group, costs are relative to the next group's first, which counts as this. No position
// in the two groups is more than 67 from it, so a byte has room for them all and for `impossible`.
const level: u8 = 100
const impossible: u8 = 240

// Works out the costs of the positions `from..to`. Both lists start at `from`, and have the costs
// of what follows.
simd fn solve(
  block: Block,
  from: Size,
  to: Size,
  edit costs: [u8],
  edit exits: [Exits],
  problem: ProofOnly<Problem>,
) {
  spec end = from + (old costs).size
  proved require can_solve(problem, block, from, to)
  proved require costs.size == exits.size * lanes and problem.size + 2 <= end
  proved require (from == to or to + lookahead <= end)
    and are_solved(problem, costs, exits, from, to, end)
  claim are_solved(problem, costs, exits, from, from, end)
  claim every i in to - from..costs.size { costs[i] == (old costs)[i] }
  claim every i in (to - from) / lanes..exits.size { exits[i] == (old exits)[i] }
  claim never panics

  simd512.enable()
  var choices = Choices {}
  for index in reverse 0..(to - from).ceil_div(lanes) {
    invariant are_solved(problem, costs, exits, from, from + index * lanes, end)

    start = from + index * lanes
    spec place = Place { problem, start }
    edit own = costs[index * lanes..]
    shift = level -% own[lanes]
    best = solve_group(edit choices, block, start, own, exits[index + 1], proof_only(place))

    rows.store(edit own, 0, plus(best, 0 -% shift))
    exits[index] = exits_from(start, best, exits[index + 1], proof_only(place))
  }
}

// Returns the costs of the group at `start`, which is where `costs` starts too.
inline fn solve_group(
  edit choices: Choices,
  block: Block,
  start: Size,
  costs: [u8],
  exits: Exits,
  place: ProofOnly<Place>,
) -> Row {
  proved require place.is_valid()
    and place.start == start
    and can_solve(place.problem, block, start, start + lanes)
  proved require place.is_followed_by(costs) and are_exits(place.problem, start + lanes, exits)
  proved require choices.costs[no_repeat] == impossible
  claim place.has_costs(result, 0) and choices.costs[no_repeat] == impossible
  claim never panics

  group = block.group_at(start)
  proof shortest.group_has_matches(place.problem, block, group, start)
  next = relative(costs, lanes, place)

  // First come the commands that end beyond the group, whose costs don't depend on each other.
  var best = short_literals(next, place)
  lower_by_long_literals(edit best, start, exits, place)
  ends_program = block.end - start < lanes
  if ends_program { end_at(edit best, block.end - start) }
  prove place.are_bounds(best, by_ending)

  if group.reach < start + min_repeat
      and block.end_offset(group.near(), lanes - 1) < min_repeat
      and not ends_program {
    return without_repeats(best, place)
  }

  ends = block.end_offsets(group.longest())
  if group.reach > start + Form.far_repeat.max_length {
    lower_by_long_repeats(edit best, start, group, ends, costs, place)
  }

  prove place.are_bounds(best, by_long_repeat)
  after_next = relative(costs, lanes + 1, place)
  if is_settled(best, after_next) {
    prove every k in 0..lanes { place.cost(k) == level } by {
      settled_lanes_are_level(place, best, after_next, k)
    }

    return best
  }

  choices.solve(best, next, after_next, block.end_offsets(group.near()), ends, place)
}

// Returns a row of the costs after a group, relative to the first of them.
inline fn relative(costs: [u8], first: Size, place: ProofOnly<Place>) -> Row {
  proved require place.is_valid() and place.is_followed_by(costs) and lanes <= first <= lanes + 1
  claim place.has_costs(result, first)

  proof costs_fit_a_byte(place)

  plus(rows.load(costs, first), level -% costs[lanes])
}

inline fn plus(costs: Row, shift: u8) -> Row {
  claim every k in 0..lanes { result[k] == costs[k] +% shift }

  var sums = [u8(0); lanes]
  for k in 0..lanes { sums[k] = costs[k] +% shift }
  sums
}

inline fn short_literals(next: Row, place: ProofOnly<Place>) -> Row {
  proved require place.is_valid() and place.has_costs(next, lanes)
  claim place.are_bounds(result, by_short_literals)
  claim never panics

  proof costs_fit_a_byte(place)
  var costs = [u8(0); lanes]
  for k in 0..lanes { costs[k] = next[k] + u8(k) }
  lows = rows.running(costs, :least)

  // The first lane can't reach the next group, but two commands can, for one byte more.
  cheapest = rows.shifted(lows, 1, level + 1)
  for k in 0..lanes {
    invariant every done in 0..k { place.is_bound(done, costs[done], by_short_literals) }

    proof short_literals_are_tried(place, lows, k)
    costs[k] = cheapest[k] + u8(Form.short_literals.size + lanes - k)
  }

  costs
}

inline fn lower_by_long_literals(
  edit best: Row,
  start: Size,
  next: Exits,
  place: ProofOnly<Place>,
) {
  proved require place.is_valid()
    and place.start == start
    and are_exits(place.problem, start + lanes, next)
  proved require place.are_bounds(best, by_short_literals)
  claim place.are_bounds(best, by_long_literals)

  if next[1] != no_exit {
    for saving in 2..=3 {
      lower_by_exit(edit best, start, next[saving - 1], saving, place)
    }
  }

  prove every k in 0..lanes { place.is_bound(k, best[k], by_long_literals) } by {
    long_literals_are_tried(place, k, (old best)[k], next)
  }
}

inline fn lower_by_exit(
  edit best: Row,
  start: Size,
  exit: u32,
  saving: Size,
  place: ProofOnly<Place>,
) {
  proved require place.start == start and every cost in best { cost <= impossible }
  claim every k in 0..lanes {
    best[k] == min((old best)[k], place.exit_cost(k, exit, saving))
  }

  first_lane = u8((exit - Form.long_literals.max_length - start).clamp(0, lanes))
  for k in 0..lanes {
    cost = u8(level + Form.long_literals.size + lanes - k - saving)
    best[k] = if k >= first_lane { min(best[k], cost) } else { best[k] }
  }
}

// Nothing is left to pay for from the end of the program on.
inline fn end_at(edit best: Row, end: Size) {
  claim every k in 0..lanes {
    best[k] == if k >= end { level } else { (old best)[k] }
  }

  for k in end..lanes { best[k] = level }
}

// Two commands of literals, which meet in the last lane, reach farther than one.
inline fn without_repeats(best: Row, place: ProofOnly<Place>) -> Row {
  proved require place.is_valid()
    and place.start + lanes <= place.problem.size
    and place.are_bounds(best, by_ending)
  proved require place.has_no_match(:near_repeat, min_repeat)
    and place.has_no_match(:far_repeat, min_repeat)
  claim place.has_costs(result, 0)
  claim never panics

  proof literals_pass_last_lane(place, lanes - 1)
  var costs = [u8(0); lanes]
  for k in 0..lanes {
    proof literals_pass_last_lane(place, k)
    proof shortest.literals_reach(place.problem, place.start + k, place.start + lanes - 1)
    costs[k] = min(best[k], best[lanes - 1] + u8(lanes - k))
  }

  costs
}

inline fn lower_by_long_repeats(
  edit best: Row,
  start: Size,
  group: Group,
  ends: Row,
  costs: [u8],
  place: ProofOnly<Place>,
) {
  proved require place.is_valid() and place.start == start and place.is_followed_by(costs)
  proved require place.has_ends(ends, :long_repeat) and place.problem.has_reach(start, group.reach)
  proved require group.reach > start + Form.far_repeat.max_length
    and place.are_bounds(best, by_ending)
  claim place.are_bounds(best, by_long_repeat)
  claim never panics

  if ends[0] == ends[lanes - 1] and group.reach - start <= Form.long_repeat.max_length {
    proof long_end_is_close(place, 0)
    cost = long_repeat_cost(costs, group.reach - start, place)
    for k in 0..lanes {
      best[k] = if ends[k] > k + Form.far_repeat.max_length { min(best[k], cost) } else { best[k] }
    }
  } else {
    var long = masks.bitmask_x64(k => ends[k] > k + Form.far_repeat.max_length)
    while long != 0 {
      invariant every j in 0..lanes {
        if has_bit(long, j) {
          best[j] == (old best)[j] and place.long_end(j) > j + Form.far_repeat.max_length
        } else {
          best[j] == place.with_long_repeat(j, (old best)[j])
        }
      }

      k = masks.first_set_bit(long)
      proof long_end_is_close(place, k)
      end = min(group.end(start, ends[k]) - start, k + Form.long_repeat.max_length)
      prove end == place.long_end(k)
      best[k] = min(best[k], long_repeat_cost(costs, end, place))
      long = masks.clear_first_set_bit(long)
    }
  }

  prove every k in 0..lanes { place.is_bound(k, best[k], by_long_repeat) } by {
    long_repeat_is_tried(place, k, (old best)[k])
  }
}

inline fn long_repeat_cost(costs: [u8], wanted_end: Size, place: ProofOnly<Place>) -> u8 {
  proved require place.is_followed_by(costs) and place.is_close(wanted_end)
  claim result == place.long_cost(wanted_end)
  claim never panics

  end = min(wanted_end, costs.size - 1)  // A block that's solved by itself has nothing after it.

  rest = min(difference(costs[end], costs[lanes]), difference(costs[end - 1], costs[lanes]))
  u8(level + Form.long_repeat.size + rest)
}

// Deep inside a long match, every position costs the same, and no command of two bytes can gain.
inline fn is_settled(best: Row, after_next: Row) -> Bool {
  masks.bitmask_x64(k => (best[k] != level) | (after_next[k] < level - 2)) == 0
}

// Scratch space, in which one lookup gives the cheapest end for a repeat. It has each lane's cost,
// then from `last_two` the lesser of each cost and the one before it, and `impossible` at its end.
type Choices { costs: [u8; 256] = [impossible; 256] }

const last_two = 127
const no_repeat: u8 = 255

// Returns where to look for a repeat in each lane.
inline fn lookups(ends: Row, form: Form) -> Row {
  claim every k in 0..lanes { result[k] == lookup(ends[k], k, form) }

  var places = [u8(0); lanes]
  for k in 0..lanes {
    end = min(ends[k], u8(k + form.max_length))
    shortest = u8(k + min_repeat)
    places[k] = if end > shortest {
      last_two - 1 + end
    } else if end == shortest {
      end
    } else {
      no_repeat
    }
  }

  places
}

// Returns the costs of a group, given the best that can be done without a near or far repeat or
// literals that end within it.
inline fn Choices.solve(
  edit self,
  best: Row,
  next: Row,
  after_next: Row,
  near_ends: Row,
  far_ends: Row,
  place: ProofOnly<Place>,
) -> Row {
  proved require place.is_valid() and place.are_bounds(best, by_long_repeat)
  proved require place.has_costs(next, lanes) and place.has_costs(after_next, lanes + 1)
  proved require place.has_ends(near_ends, :near_repeat) and place.has_ends(far_ends, :far_repeat)
  proved require @costs[no_repeat] == impossible
  claim place.has_costs(result, 0) and @costs[no_repeat] == impossible
  claim never panics

  for k in 0..4 { @costs[lanes + k] = next[k] }
  for k in 0..lanes { @costs[last_two + lanes + k] = min(next[k], after_next[k]) }
  near = lookups(near_ends, :near_repeat)
  far = lookups(far_ends, :far_repeat)

  var literals = Int(impossible), later = Int(level)
  spec var literals_end = lanes
  for k in reverse 0..lanes {
    invariant place.has_choices(@costs, k) and later == place.cost(k) and 0 <= later

    // `literals` is the least that the next lane can pay for literals that end within the group.
    invariant place.is_literals_cost(k - 1, literals, literals_end) and 0 <= literals <= impossible

    proof lookup_is_cheapest(place, @costs, k, :near_repeat, near_ends)
    proof lookup_is_cheapest(place, @costs, k, :far_repeat, far_ends)
    near_cost = Form.near_repeat.size + @costs[near[k]]
    far_cost = Form.far_repeat.size + @costs[far[k]]
    proof every_move_is_tried(place, k, best[k], near_cost, far_cost, literals, literals_end)
    other = min(min(Int(best[k]), far_cost), near_cost)
    cost = min(other, literals)
    @costs[k] = u8(cost)
    @costs[last_two + k] = u8(min(cost, later))
    spec literals_end = if other < literals { k } else { literals_end }
    literals = min(literals, Form.short_literals.size + other) + 1
    later = cost
  }

  rows.load(@costs, 0)
}

inline fn exits_from(start: Size, costs: Row, next: Exits, place: ProofOnly<Place>) -> Exits {
  proved require place.is_valid() and place.start == start and place.has_costs(costs, 0)
  proved require are_exits(place.problem, start + lanes, next)
  claim are_exits(place.problem, start, result)
  claim never panics

  proof costs_fit_a_byte(place)
  var exits = [no_exit; 3]
  for saving in 1..4 {
    invariant every index in 0..3 {
      if index + 1 < saving {
        is_exit(place.problem, start, index + 1, exits[index])
      } else {
        exits[index] == no_exit
      }
    }

    wanted = costs[0] - u8(saving)
    within = masks.bitmask_x64(k => costs[k] + u8(k) <= wanted)
    still_to_save = Int(level) + lanes - wanted
    exit = if within != 0 or still_to_save <= 0 {
      u32(start + masks.first_set_bit(within))
    } else if still_to_save <= 3 {
      next[still_to_save - 1]
    } else {
      no_exit
    }

    spec first = masks.first_set_bit(within)

    proof exit_is_nearest(place, next, saving, first, exit)
    if exit - start > Form.long_literals.max_length { break }
    exits[saving - 1] = exit
  }

  exits
}
