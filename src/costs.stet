// The dynamic programming. It works back from the end of the program, finding each position's cost:
// the size of the shortest stream for the rest of the program from there.
//
// A form takes the same room whatever its length, so only the cheapest place where a command could
// end matters. Two facts keep that from being a search. Both come from cutting the front off the
// command that a shortest stream has over some position, as what's left of a match is a match too.
// - Of the places that a repeat reaches, one of the last two is the cheapest.
// - Count a byte for each literal on the way to a place. Then no place that one command of literals
//   can reach is more than 3 cheaper than a place before it.
import masks
import parallel
import cpu/simd512
import ./commands { Form, min_repeat }
import ./match_table { Block, Group }
import ./rows { Row, lanes }
import ./shortest

// The cost of a position less that of a later one, given the low bytes of two that are close.
inline fn difference(cost: u8, other: u8) -> Int { Int(i8.wrap(cost -% other)) }

// For literals from a group's start, the nearest ends that are 1, 2 and 3 cheaper than the start.
pub type Exits = [u32; 3]

const no_exit = u32.max_value()

// Each group's costs depend on this many after it, besides those at the ends of long commands.
const lookahead = 2 * lanes

// Only costs that are close together are ever compared, so they're kept modulo 256.
pub data Costs { low_bytes: List<u8>, exits: List<Exits> }

// Returns where long literals from `at` first end, if they start a shortest stream.
pub inline fn Costs.long_literals_end(self, at: Size) -> Size? {
  next = at - at % lanes + lanes
  saving = Form.long_literals.size + next - at - difference(@low_bytes[at], @low_bytes[next])
  end = try @exits[next / lanes].get(saving - 1)
  if end - at <= Form.long_literals.max_length { end } else { none }
}

// Each block is first solved by itself, on any core, as if the program ended with it.
pub fn find(blocks: [Block], size: Size) -> Costs {
  padded_size = size.round_up(lanes) + lookahead
  var low_bytes = List.filled(padded_size, u8(0))
  var exits = List.filled(padded_size / lanes, [no_exit; 3])
  block_size = (blocks.first()?.end else 0).round_up(lanes)
  block_groups = block_size / lanes
  parallel.each_index(blocks.size, index => {
    block = blocks[index]
    end = max(block.end.round_up(lanes) - lookahead, block.start)
    solve(
      block,
      block.start,
      end,
      edit low_bytes.chunk_up_to(index, block_size),
      edit exits.chunk_up_to(index, block_groups),
    )
  })

  var costs = Costs { low_bytes, exits }
  for block in reverse blocks { costs.correct(block) }
  costs
}

const correction_size = 8 * lanes

// Solves the end of a block again, now that the costs after it are right. Usually the new costs
// soon differ from the old by a constant. Once that's so for all that earlier commands can reach,
// it's so for the rest of the block.
simd fn Costs.correct(edit self, block: Block) {
  var to = block.end.round_up(lanes), shift: u8 = 0, shifted_to = to
  while to > block.start {
    from = max(to - correction_size, block.start)
    (before, exits_before) = (copy @low_bytes[from..to], @exits[from / lanes])
    solve(block, from, to, edit @low_bytes[from..], edit @exits[from / lanes..])
    if from == block.start { return }

    after = @low_bytes[from..to]
    if after[0] -% before[0] != shift { (shift, shifted_to) = (after[0] -% before[0], to) }
    for i in 0..before.size {
      if after[i] -% before[i] != shift {
        shifted_to = from + i
        break
      }
    }

    reach = max(Int(block.group_at(from - 1).reach), from + lanes)
    if reach < shifted_to and @exits[from / lanes] == exits_before {
      for edit cost in @low_bytes[block.start..from] { cost = cost +% shift }
      return
    }

    to = from
  }
}

// Within a group, costs are relative to the next group's first, which counts as this. No position
// in the two groups is more than 67 from it, so a byte has room for them all and for `impossible`.
const level: u8 = 100
const impossible: u8 = 240

// Works out the costs of the positions `from..to`. Both lists start at `from`, and have the costs
// of what follows.
simd fn solve(block: Block, from: Size, to: Size, edit costs: [u8], edit exits: [Exits]) {
  simd512.enable()
  var choices = Choices {}
  for index in reverse 0..(to - from).ceil_div(lanes) {
    start = from + index * lanes
    edit own = costs[index * lanes..]
    group = block.group_at(start)
    shift = level -% own[lanes]
    next = plus(rows.load(own, lanes), shift)

    // First come the commands that end beyond the group, whose costs don't depend on each other.
    var best = short_literals(next)
    if exits[index + 1][1] != no_exit { lower_by_long_literals(edit best, start, exits[index + 1]) }
    ends_program = block.end - start < lanes
    if ends_program {
      for k in block.end - start..lanes { best[k] = level }
    }

    if group.reach < start + min_repeat and not ends_program {
      best = without_repeats(best)
    } else {
      ends = block.end_offsets(group.longest())
      if group.reach > start + Form.far_repeat.max_length {
        lower_by_long_repeats(edit best, start, group, ends, own)
      }

      if not is_settled(best, plus(rows.load(own, lanes + 1), shift)) {
        near_ends = block.end_offsets(group.near())
        best = choices.solve(best, next, plus(rows.load(own, lanes + 1), shift), near_ends, ends)
      }
    }

    rows.store(edit own, 0, plus(best, 0 -% shift))
    exits[index] = exits_from(start, best, exits[index + 1])
  }
}

inline fn plus(costs: Row, shift: u8) -> Row {
  var sums = [u8(0); lanes]
  for k in 0..lanes { sums[k] = costs[k] +% shift }
  sums
}

inline fn short_literals(next: Row) -> Row {
  var costs = [u8(0); lanes]
  for k in 0..lanes { costs[k] = next[k] + u8(k) }

  // The first lane can't reach the next group, but two commands can, for one byte more.
  cheapest = rows.shifted(rows.running(costs, :least), 1, level + 1)
  for k in 0..lanes {
    costs[k] = cheapest[k] + u8(Form.short_literals.size + lanes - k)
  }

  costs
}

inline fn lower_by_long_literals(edit best: Row, start: Size, next: Exits) {
  for saving in 2..=3 {
    first_lane = u8((next[saving - 1] - Form.long_literals.max_length - start).clamp(0, lanes))
    for k in 0..lanes {
      cost = u8(level + Form.long_literals.size + lanes - k - saving)
      best[k] = if k >= first_lane { min(best[k], cost) } else { best[k] }
    }
  }
}

// Two commands of literals, which meet in the last lane, reach farther than one.
inline fn without_repeats(best: Row) -> Row {
  var costs = [u8(0); lanes]
  for k in 0..lanes { costs[k] = min(best[k], best[lanes - 1] + u8(lanes - k)) }
  costs
}

inline fn lower_by_long_repeats(edit best: Row, start: Size, group: Group, ends: Row, costs: [u8]) {
  if ends[0] == ends[lanes - 1] and group.reach - start <= Form.long_repeat.max_length {
    cost = long_repeat_cost(costs, group.reach - start)
    for k in 0..lanes {
      best[k] = if ends[k] > k + Form.far_repeat.max_length { min(best[k], cost) } else { best[k] }
    }
  } else {
    var long = masks.bitmask_x64(k => ends[k] > k + Form.far_repeat.max_length)
    while long != 0 {
      k = masks.first_set_bit(long)
      end = min(group.end(start, ends[k]) - start, k + Form.long_repeat.max_length)
      best[k] = min(best[k], long_repeat_cost(costs, end))
      long = masks.clear_first_set_bit(long)
    }
  }
}

inline fn long_repeat_cost(costs: [u8], wanted_end: Size) -> u8 {
  end = min(wanted_end, costs.size - 1)  // A block that's solved by itself has nothing after it.
  rest = min(difference(costs[end], costs[lanes]), difference(costs[end - 1], costs[lanes]))
  u8(level + Form.long_repeat.size + rest)
}

// Deep inside a long match, every position costs the same, and no command of two bytes can gain.
inline fn is_settled(best: Row, after_next: Row) -> Bool {
  masks.bitmask_x64(k => (best[k] != level) | (after_next[k] < level - 2)) == 0
}

// Scratch space, in which one lookup gives the cheapest end for a repeat. It has each lane's cost,
// then from `last_two` the lesser of each cost and the one before it, and `impossible` at its end.
type Choices { costs: [u8; 256] = [impossible; 256] }

const last_two = 127
const no_repeat: u8 = 255

// Returns where to look for a repeat in each lane.
inline fn lookups(ends: Row, form: Form) -> Row {
  var places = [u8(0); lanes]
  for k in 0..lanes {
    end = min(ends[k], u8(k + form.max_length))
    shortest = u8(k + min_repeat)
    places[k] = if end > shortest {
      last_two - 1 + end
    } else if end == shortest {
      end
    } else {
      no_repeat
    }
  }

  places
}

// Returns the costs of a group, given the best that can be done without a near or far repeat or
// literals that end within it.
inline fn Choices.solve(
  edit self,
  best: Row,
  next: Row,
  after_next: Row,
  near_ends: Row,
  far_ends: Row,
) -> Row {
  for k in 0..4 { @costs[lanes + k] = next[k] }
  for k in 0..lanes { @costs[last_two + lanes + k] = min(next[k], after_next[k]) }
  near = lookups(near_ends, :near_repeat)
  far = lookups(far_ends, :far_repeat)

  var literals = Int(impossible), later = Int(level)
  for k in reverse 0..lanes {
    near_cost = Form.near_repeat.size + @costs[near[k]]
    far_cost = Form.far_repeat.size + @costs[far[k]]
    other = min(min(Int(best[k]), far_cost), near_cost)
    cost = min(other, literals)
    @costs[k] = u8(cost)
    @costs[last_two + k] = u8(min(cost, later))
    literals = min(literals, Form.short_literals.size + other) + 1
    later = cost
  }

  rows.load(@costs, 0)
}

inline fn exits_from(start: Size, costs: Row, next: Exits) -> Exits {
  var exits = [no_exit; 3]
  for saving in 1..=3 {
    wanted = costs[0] - u8(saving)
    within = masks.bitmask_x64(k => costs[k] + u8(k) <= wanted)
    still_to_save = Int(level) + lanes - wanted
    exit = if within != 0 or still_to_save <= 0 {
      u32(start + masks.first_set_bit(within))
    } else if still_to_save <= 3 {
      next[still_to_save - 1]
    } else {
      no_exit
    }

    if exit - start > Form.long_literals.max_length { break }
    exits[saving - 1] = exit
  }

  exits
}
