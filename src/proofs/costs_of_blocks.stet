// Why a block that was solved by itself can be corrected by a constant.
part of costs

// The problem that a block first solves, which ends a little before the block does.
spec fn alone(block: Block, found: [Found]) -> Problem {
  Problem { found, size: max(block.end.round_up(lanes) - lookahead, block.start) }
}

// Whether the lists, which start at `origin`, are right for the positions `from..to`.
spec fn are_solved(
  problem: Problem,
  costs: [u8],
  exits: [Exits],
  origin: Int,
  from: Int,
  to: Int,
) -> Bool {
  origin <= from
    and to - origin <= min(costs.size, exits.size * lanes)
    and (every index in from - origin..to - origin {
      costs[index] == problem.least(origin + index) % 256
    })
    and every index in (from - origin) / lanes..(to - origin) / lanes {
      are_exits(problem, origin + index * lanes, exits[index])
    }
}

spec fn is_drafted(block: Block, found: [Found], costs: [u8], exits: [Exits]) -> Bool {
  are_solved(alone(block, found), costs, exits, 0, block.start, block.end.round_up(lanes))
}

// Whether nothing has been written from this index on.
spec fn are_blank(costs: [u8], exits: [Exits], from: Int) -> Bool {
  from >= 0
    and (every i in from..costs.size { costs[i] == 0 })
    and every i in from / lanes..exits.size { exits[i] == [no_exit; 3] }
}

spec fn Costs.starts_like(self, other: Costs, to: Int) -> Bool {
  (every i in 0..to { @low_bytes.get(i) == other.low_bytes.get(i) })
    and every i in 0..to / lanes { @exits.get(i) == other.exits.get(i) }
}

// Whether these are whole groups of the block, which only pass the problem's end where it does.
spec fn can_solve(problem: Problem, block: Block, from: Int, to: Int) -> Bool {
  problem.is_sound()
    and problem.size <= max_program_size
    and block.is_part_of(problem.found)
    and from % lanes == 0
    and to % lanes == 0
    and block.start <= from <= to <= block.end.round_up(lanes)
    and (to <= min(block.end, problem.size) or block.end == problem.size)
}

proof fn shorter_problem_is_sound(problem: Problem, shorter: Problem) {
  require problem.is_sound(), shorter.found == problem.found, 0 <= shorter.size <= problem.size
  claim shorter.is_sound()
}

spec fn excess(problem: Problem, other: Problem, at: Int) -> Int {
  problem.least(at) - other.least(at)
}

// Whether two problems have the same matches, and the same exits at `from`, and no repeat from
// before that passes `reach`.
spec fn are_alike(problem: Problem, other: Problem, from: Int, reach: Int, exits: Exits) -> Bool {
  problem.is_sound()
    and other.is_sound()
    and problem.found == other.found
    and 0 < from <= min(min(problem.size, other.size), max_program_size)
    and reach >= max(from + lanes, problem.longest(from - 1).end)
    and are_exits(problem, from, exits)
    and are_exits(other, from, exits)
}

// One problem can start as the other's shortest stream does, or leave by the same exit.
proof fn excess_is_no_more(
  problem: Problem,
  other: Problem,
  at: Int,
  from: Int,
  reach: Int,
  exits: Exits,
) {
  require are_alike(problem, other, from, reach, exits), 0 <= at < from
  require every later in at + 1..reach + 1 {
    excess(problem, other, later) == excess(problem, other, from)
  }

  claim excess(problem, other, at) <= excess(problem, other, from)

  move = other.first_move(at)
  end = at + move.length
  shortest.matches_go_on(problem, at, from - 1)
  if end <= reach {
    shortest.no_move_is_cheaper(problem, at, move)
  } else {
    saving = saving_at(other, from, end)
    shortest.literals_reach(other, from, end)
    exit = if saving <= 0 { from } else { exits[saving - 1] }
    shortest.literals_reach(problem, at, exit)
  }
}

// Neighbors' costs are close, so if the excess stays the same modulo 256, it stays the same.
proof fn excess_is_exact(problem: Problem, other: Problem, from: Int, to: Int) {
  require problem.is_sound(), other.is_sound(), 0 <= from <= to
  require every at in from..to + 1 {
    excess(problem, other, at).floor_mod(256) == excess(problem, other, from).floor_mod(256)
  }

  claim every at in from..to + 1 { excess(problem, other, at) == excess(problem, other, from) }
  decreases to - from

  if from < to {
    excess_is_exact(problem, other, from, to - 1)
    shortest.costs_are_close(problem, to - 1, to)
    shortest.costs_are_close(other, to - 1, to)
  }
}

proof fn excess_spreads_back(
  problem: Problem,
  other: Problem,
  start: Int,
  from: Int,
  reach: Int,
  exits: Exits,
) {
  require are_alike(problem, other, from, reach, exits), 0 <= start <= from
  require every at in from..reach + 1 { excess(problem, other, at) == excess(problem, other, from) }
  claim every at in start..reach + 1 { excess(problem, other, at) == excess(problem, other, from) }
  decreases from - start

  if start < from {
    excess_spreads_back(problem, other, start + 1, from, reach, exits)
    excess_is_no_more(problem, other, start, from, reach, exits)

    excess_is_no_more(other, problem, start, from, reach, exits)
  }
}

// An exit from an earlier group is either before `from`, or is one of the exits there.
proof fn exit_is_kept(
  problem: Problem,
  other: Problem,
  start: Int,
  from: Int,
  exits: Exits,
  saving: Int,
  exit: Int,
) {
  require are_exits(problem, from, exits), are_exits(other, from, exits)
  require 0 <= start < from <= max_program_size, is_exit(other, start, saving, exit)
  require every at in start..from + 1 { excess(problem, other, at) == excess(problem, other, from) }
  claim is_exit(problem, start, saving, exit)

  prove every end in start..min(exit, start + Form.long_literals.max_length + 1) {
    saving_at(problem, start, end) < saving
  } by {
    if saving_at(problem, start, end) >= saving {
      saving_carries_over(problem, other, start, from, exits, end)
    }
  }

  if exit != no_exit {
    saving_carries_over(other, problem, start, from, exits, exit)
  }
}

// The nearest end that saves as much as this one, if it's after `from`.
spec fn nearest_as_good(problem: Problem, from: Int, exits: Exits, end: Int) -> Int {
  if end <= from { end } else { exits.get(saving_at(problem, from, end) - 1) else from }
}

proof fn saving_carries_over(
  problem: Problem,
  other: Problem,
  start: Int,
  from: Int,
  exits: Exits,
  end: Int,
) {
  require are_exits(problem, from, exits), are_exits(other, from, exits)
  require 0 <= start < from <= max_program_size, 0 <= end - start <= Form.long_literals.max_length
  require every at in start..from + 1 { excess(problem, other, at) == excess(problem, other, from) }

  spec nearest = nearest_as_good(problem, from, exits, end)
  claim start <= nearest <= end
    and saving_at(other, start, nearest) >= saving_at(problem, start, end)

  if end > from { shortest.literals_reach(problem, from, end) }
}

// So the rest of the block only needs the constant added to its costs, and keeps its exits.
proof fn rest_of_block_shifts(
  problem: Problem,
  other: Problem,
  start: Int,
  from: Int,
  reach: Int,
  exits: [Exits],
  shift: u8,
) {
  require 0 <= start <= from, from % lanes == 0, start % lanes == 0, from / lanes < exits.size
  require are_alike(problem, other, from, reach, exits[from / lanes])
  require every at in from..reach + 1 { excess(problem, other, at).floor_mod(256) == shift }
  require every index in start / lanes..from / lanes {
    are_exits(other, index * lanes, exits[index])
  }

  claim every at in start..from {
    problem.least(at) % 256 == (other.least(at) % 256 + shift) % 256
  }

  claim every index in start / lanes..from / lanes {
    are_exits(problem, index * lanes, exits[index])
  }

  own = exits[from / lanes]
  excess_is_exact(problem, other, from, reach)
  excess_spreads_back(problem, other, start, from, reach, own)

  prove every index in start / lanes..from / lanes {
    are_exits(problem, index * lanes, exits[index])
  } by {
    exit_is_kept(problem, other, index * lanes, from, own, 1, exits[index][0])
    exit_is_kept(problem, other, index * lanes, from, own, 2, exits[index][1])
    exit_is_kept(problem, other, index * lanes, from, own, 3, exits[index][2])
  }
}
