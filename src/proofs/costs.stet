// Why one group's costs are the least, given those that come after it.
part of costs

// The group of a problem that starts at this position.
spec data Place { problem: Problem, start: Int }

spec fn Place.is_valid(self) -> Bool {
  @problem.is_sound() and @start % lanes == 0 and 0 <= @start < @problem.size <= max_program_size
}

// What a lane's cost should be. Lanes from 64 on are in the groups after this one.
spec fn Place.cost(self, lane: Int) -> Int {
  level + @problem.least(@start + lane) - @problem.least(@start + lanes)
}

spec fn Place.has_costs(self, row: Row, first: Int) -> Bool {
  every k in 0..lanes { row[k] == @cost(first + k) }
}

// Whether a list that starts with the group has the costs after it, as far as the problem goes.
spec fn Place.is_followed_by(self, costs: [u8]) -> Bool {
  costs.size > 2 * lanes
    and @start + costs.size >= @problem.size + 2
    and every i in lanes..costs.size { costs[i] == @problem.least(@start + i) % 256 }
}

proof fn costs_fit_a_byte(place: Place) {
  require place.is_valid()
  claim every k in 0..lanes { level - 1 <= place.cost(k) <= level + 2 + lanes - k }
  claim every k in lanes..2 * lanes + 1 { level - 2 - (k - lanes) <= place.cost(k) <= level + 1 }

  (problem, next) = (place.problem, place.start + lanes)
  prove every k in 0..lanes { level - 1 <= place.cost(k) <= level + 2 + lanes - k } by {
    shortest.costs_are_close(problem, place.start + k, next)
  }

  prove every k in lanes..2 * lanes + 1 {
    level - 2 - (k - lanes) <= place.cost(k) <= level + 1
  } by {
    shortest.costs_are_close(problem, next, place.start + k)
  }
}

// The kinds of command that a lane's shortest stream can start with, in the order that they're
// tried. Literals only count as such if they end beyond the group.
const by_short_literals = 1
const by_long_literals = 2
const by_ending = 3
const by_long_repeat = 4
const by_anything = 5

spec fn Place.stage(self, lane: Int) -> Int {
  move = @problem.first_move(@start + lane)
  if @start + lane >= @problem.size { return by_ending }
  if move.form is :short_literals and lane + move.length >= lanes { return by_short_literals }
  if move.form is :long_literals { return by_long_literals }
  if move.form is :long_repeat { by_long_repeat } else { by_anything }
}

// Whether a lane's cost is no less than the least, and is the least if its stage has been tried.
spec fn Place.is_bound(self, lane: Int, cost: Int, stage: Int) -> Bool {
  @cost(lane) <= cost <= level + 2 + lanes - lane and (@stage(lane) > stage or cost == @cost(lane))
}

spec fn Place.are_bounds(self, best: Row, stage: Int) -> Bool {
  every k in 0..lanes { @is_bound(k, best[k], stage) }
}

// Whether `lows` is the running minimum of what it costs to go on by literals into the next group.
spec fn Place.has_lows(self, lows: Row) -> Bool {
  opaque
  lows[0] == level and every k in 1..lanes { lows[k] == min(lows[k - 1], @cost(lanes + k) + k) }
}

proof fn low_is_cheapest(place: Place, lows: Row, lane: Int, last: Int) {
  require place.has_lows(lows), 0 <= last < lane < lanes
  claim place.cost(lane) <= lows[last] + 1 + lanes - lane
  claim every k in 0..last + 1 { lows[last] <= place.cost(lanes + k) + k }
  decreases last

  move = Move { form: :short_literals, length: lanes + last - lane }
  shortest.no_move_is_cheaper(place.problem, place.start + lane, move)
  if last > 0 { low_is_cheapest(place, lows, lane, last - 1) }
}

proof fn short_literals_are_tried(place: Place, lows: Row, lane: Lane) {
  require place.is_valid(), place.has_lows(lows)

  spec low = if lane == 0 { level + 1 } else { lows[lane - 1] }
  claim place.is_bound(lane, low + 1 + lanes - lane, by_short_literals)

  shortest.literals_reach(place.problem, place.start + lane, place.start + lanes)
  if lane > 0 { low_is_cheapest(place, lows, lane, lane - 1) }
}

// What long literals cost from a lane to the exit with this saving, if it's in reach.
spec fn Place.exit_cost(self, lane: Int, exit: Int, saving: Int) -> Int {
  if exit - (@start + lane) > Form.long_literals.max_length { return impossible }
  level + Form.long_literals.size + lanes - lane - saving
}

proof fn exit_is_reached(place: Place, lane: Lane, exit: Int, saving: Int) {
  require place.is_valid(), is_exit(place.problem, place.start + lanes, saving, exit)
  claim place.cost(lane) <= place.exit_cost(lane, exit, saving)

  costs_fit_a_byte(place)
  if exit - (place.start + lane) <= Form.long_literals.max_length {
    shortest.literals_reach(place.problem, place.start + lane, exit)
  }
}

proof fn long_literals_are_tried(place: Place, lane: Lane, best: Int, next: Exits) {
  require place.is_valid(), are_exits(place.problem, place.start + lanes, next)
  require place.is_bound(lane, best, by_short_literals)

  spec lower = min(place.exit_cost(lane, next[1], 2), place.exit_cost(lane, next[2], 3))
  claim place.is_bound(lane, min(best, lower), by_long_literals)
  claim if next[1] == no_exit { lower == impossible }

  exit_is_reached(place, lane, next[1], 2)

  if place.stage(lane) == by_long_literals {
    end = place.start + lane + place.problem.first_move(place.start + lane).length
    shortest.literals_reach(place.problem, place.start + lanes, end)
  }
}

// Whether a row has the ends of the matches that a form can use.
spec fn Place.has_ends(self, ends: Row, form: Form) -> Bool {
  every k in 0..lanes {
    ends[k] == offset_of(@problem.offer(@start + k, form).end, @start)
  }
}

// Whether no lane has a match of this many bytes.
spec fn Place.has_no_match(self, form: Form, length: Int) -> Bool {
  every k in 0..lanes { @problem.offer(@start + k, form).end < @start + k + length }
}

proof fn literals_pass_last_lane(place: Place, lane: Int) {
  require place.is_valid(), place.start + lanes <= place.problem.size, 0 <= lane < lanes
  require place.has_no_match(:near_repeat, min_repeat), place.has_no_match(:far_repeat, min_repeat)
  claim place.cost(lane) >= place.cost(lanes - 1) + lanes - 1 - lane
  claim place.stage(lane) < by_ending
    or (lane < lanes - 1 and place.cost(lane) >= place.cost(lanes - 1) + lanes - lane)
  decreases lanes - lane

  end = lane + place.problem.first_move(place.start + lane).length
  if end < lanes { literals_pass_last_lane(place, end) }
  if end >= lanes and lane < lanes - 1 {
    shortest.front_can_be_cut(place.problem, place.start + lane, place.start + lanes - 1)
  }
}

// Where a lane's longest match would end as one command, from the start of the group.
spec fn Place.long_end(self, lane: Int) -> Int {
  min(@problem.longest(@start + lane).end - @start, lane + Form.long_repeat.max_length)
}

spec fn Place.long_cost(self, end: Int) -> Int {
  Form.long_repeat.size + min(@cost(end - 1), @cost(end))
}

// What a lane's cost becomes once its long repeat is tried.
spec fn Place.with_long_repeat(self, lane: Int, best: Int) -> Int {
  end = @long_end(lane)
  if end > lane + Form.far_repeat.max_length { min(best, @long_cost(end)) } else { best }
}

// The cheapest end of a repeat is one of its last two.
proof fn repeat_is_tried(place: Place, lane: Lane, form: Form, end: Int) {
  spec at = place.start + lane

  require place.is_valid(), not form.is_literals(), end >= lane + min_repeat
  require end == min(place.problem.offer(at, form).end - place.start, lane + form.max_length)

  spec rest = min(place.cost(max(end - 1, lane + min_repeat)), place.cost(end))
  claim place.cost(lane) <= form.size + rest
  claim if at < place.problem.size and place.problem.first_move(at).form == form {
    place.cost(lane) == form.size + rest
  }

  shortest.no_move_is_cheaper(place.problem, at, Move { form, length: end - lane })
  shortest.no_move_is_cheaper(place.problem, at, Move {
    form,
    length: max(end - lane - 1, min_repeat),
  })

  best_end = at + place.problem.first_move(at).length
  if best_end < place.start + end {
    shortest.last_two_are_cheapest(place.problem, best_end, place.start + end)
  }
}

proof fn long_repeat_is_tried(place: Place, lane: Lane, best: Int) {
  require place.is_valid(), place.is_bound(lane, best, by_ending)
  claim place.is_bound(lane, place.with_long_repeat(lane, best), by_long_repeat)

  if place.long_end(lane) >= lane + min_repeat {
    repeat_is_tried(place, lane, :long_repeat, place.long_end(lane))
  }
}

// Whether the costs at the last two ends can be told from their low bytes.
spec fn Place.is_close(self, end: Int) -> Bool {
  end > lanes and level - 5 <= @cost(end - 1) <= level + 1 and level - 5 <= @cost(end) <= level + 1
}

proof fn long_end_is_close(place: Place, lane: Lane) {
  require place.is_valid(), place.long_end(lane) > lane + Form.far_repeat.max_length
  claim place.is_close(place.long_end(lane))

  (at, end) = (place.start + lane, place.start + place.long_end(lane))
  shortest.costs_in_a_match_are_close(place.problem, at, place.start + lanes, end - 1)
  shortest.costs_in_a_match_are_close(place.problem, at, place.start + lanes, end)
}

proof fn settled_lanes_are_level(place: Place, best: Row, after_next: Row, lane: Int) {
  require place.is_valid(),
    place.are_bounds(best, by_long_repeat),
    place.has_costs(after_next, lanes + 1)
  require 0 <= lane <= lanes,
    every k in 0..lanes { best[k] == level and after_next[k] >= level - 2 }
  claim place.cost(lane) == level
  decreases lanes - lane

  if lane < lanes {
    end = lane + place.problem.first_move(place.start + lane).length
    if end <= lanes { settled_lanes_are_level(place, best, after_next, end) }
  }
}

// Whether the scratch space has the costs from this lane on.
spec fn Place.has_choices(self, costs: [u8; 256], from: Int) -> Bool {
  costs[no_repeat] == impossible
    and (every k in from..lanes + 4 { costs.get(k) is some(cost) and cost == @cost(k) })
    and every index in last_two + from..no_repeat {
      costs.get(index) is some(cost)
        and cost == min(@cost(index - last_two), @cost(index - last_two + 1))
    }
}

spec fn lookup(end_offset: Int, lane: Int, form: Form) -> Int {
  end = min(end_offset, lane + form.max_length)
  if end > lane + min_repeat {
    last_two - 1 + end
  } else if end == lane + min_repeat {
    end
  } else {
    no_repeat
  }
}

// Whether a cost is no less than the lane's, and is the same if this form starts its stream.
spec fn Place.is_tried(self, lane: Int, form: Form, cost: Int) -> Bool {
  at = @start + lane
  @cost(lane) <= cost
    and if at < @problem.size and @problem.first_move(at).form == form { @cost(lane) == cost }
}

proof fn lookup_is_cheapest(place: Place, costs: [u8; 256], lane: Lane, form: Form, ends: Row) {
  require place.is_valid(), place.has_choices(costs, lane + 1), place.has_ends(ends, form)
  require form is :near_repeat | :far_repeat
  claim costs.get(lookup(ends[lane], lane, form)) is some(rest)
    and place.is_tried(lane, form, form.size + rest)

  costs_fit_a_byte(place)
  end = min(ends[lane], lane + form.max_length)
  if end >= lane + min_repeat { repeat_is_tried(place, lane, form, end) }
}

// Whether it's the least that literals cost from a lane, if they end within the group. They can end
// at `end` for that, unless there's nowhere yet.
spec fn Place.is_literals_cost(self, lane: Int, cost: Int, end: Int) -> Bool {
  (if end == lanes {
    cost >= impossible
  } else {
    lane < end < lanes and cost >= 1 + end - lane + @cost(end)
  }) and every other in lane + 1..lanes { cost <= 1 + other - lane + @cost(other) }
}

proof fn every_move_is_tried(
  place: Place,
  lane: Lane,
  best: Int,
  near: Int,
  far: Int,
  literals: Int,
  end: Int,
) {
  require place.is_valid(), place.is_bound(lane, best, by_long_repeat)
  require place.is_tried(lane, :near_repeat, near), place.is_tried(lane, :far_repeat, far)
  require place.is_literals_cost(lane, literals, end)
  claim min(min(min(best, far), near), literals) == place.cost(lane)

  shortest.literals_reach(place.problem, place.start + lane, place.start + end)
}

proof fn exit_is_nearest(place: Place, next: Exits, saving: Int, first: Int, exit: Int) {
  spec still_to_save = saving - saving_at(place.problem, place.start, place.start + lanes)

  require place.is_valid(), are_exits(place.problem, place.start + lanes, next), 1 <= saving <= 3
  require 0 <= first <= lanes, every k in 0..first { place.cost(k) + k > place.cost(0) - saving }
  require first == lanes or place.cost(first) + first <= place.cost(0) - saving
  require exit
    == if first < lanes or still_to_save <= 0 {
      place.start + first
    } else if still_to_save <= 3 {
      next[still_to_save - 1]
    } else {
      no_exit
    }

  spec in_reach = if exit - place.start > Form.long_literals.max_length { no_exit } else { exit }
  claim exit > place.start and is_exit(place.problem, place.start, saving, in_reach)

  (problem, start) = (place.problem, place.start)
  prove every end in start..min(exit, start + Form.long_literals.max_length + 1) {
    saving_at(problem, start, end) < saving
  } by {
    if end >= start + first { shortest.literals_reach(problem, start + lanes, end) }
  }
}

// Long literals start a shortest stream just if the exit that saves enough is within their reach.
proof fn exit_starts_best(problem: Problem, at: Int, next: Int, exits: Exits) {
  require 0 <= at < problem.size <= max_program_size,
    at < next <= at + lanes,
    are_exits(problem, next, exits)

  spec saving = Form.long_literals.size - saving_at(problem, at, next)
  claim if exits.get(saving - 1) is some(end) and end - at <= Form.long_literals.max_length {
    problem.is_best_move(at, Move { form: :long_literals, length: end - at })
  } else {
    problem.first_move(at).form is not :long_literals
  }

  shortest.literals_reach(problem, at, next)

  if problem.first_move(at).form is :long_literals {
    shortest.literals_reach(problem, next, at + problem.first_move(at).length)
  }
}
