// Why every match that the search records is real.
part of search

// How far back the candidate is that a lane's new match was found at.
spec fn Best.distance(self, chains: Chains, start: Int, lane: Lane) -> Int {
  place = chains.places.get(start + lane - chains.from) else 0
  gap(chains.entries, place - @steps[lane], place)
}

// Whether a lane has a real match, which goes on until a byte differs.
spec fn Best.has_match(
  self,
  program: [u8],
  chains: Chains,
  start: Int,
  window: Int,
  lane: Lane,
) -> Bool {
  (at, distance) = (start + lane, @distance(chains, start, lane))
  end = meaning.match_end(program, at, distance)
  at < chains.end()
    and @steps[lane] <= search_depth
    and 0 < distance <= min(window, at)
    and end >= at + min_repeat
    and @ends[lane] == offset_of(end, start)
    and if @ends[lane] == far_off { end == @end }
}

// Whether this lane has the match that ends at `end`.
spec fn Best.is_longest(
  self,
  program: [u8],
  chains: Chains,
  start: Int,
  window: Int,
  lane: Lane,
) -> Bool {
  @has_match(program, chains, start, window, lane)
    and @end == meaning.match_end(program, start + lane, @distance(chains, start, lane))
}

spec fn Best.inherits(self, program: [u8], start: Int, window: Int) -> Bool {
  match_table.Match { end: @carried.end, distance: @carried.distance }.is_real(
    program, start, window,
  )
    and @end <= program.size
    and @tried <= max_steps
    and if @carried.end >= start + far_off { @end == @carried.end }
}

spec fn Best.is_right(self, program: [u8], chains: Chains, start: Int, window: Int) -> Bool {
  @inherits(program, start, window) and every lane in 0..lanes {
    @ends[lane] == 0 or @has_match(program, chains, start, window, lane)
  }
}

// Whether no match but this lane's depends on `end`, so that a longer one can change it.
spec fn Best.is_open(self, start: Int, lane: Int) -> Bool {
  @carried.end < start + far_off and every k in 0..lanes { k == lane or @ends[k] < far_off }
}

// The match that a lane ends up with: its own, unless an earlier lane's goes as far.
spec fn Best.found(self, chains: Chains, start: Int, lane: Int) -> match_table.Match {
  if not (0 <= lane < lanes) {
    return match_table.Match { end: max(@carried.end, start), distance: @carried.distance }
  }

  before = @found(chains, start, lane - 1)
  if @ends[lane] <= offset_of(before.end, start) { return before }
  end = if @ends[lane] == far_off { @end } else { start + @ends[lane] }
  match_table.Match { end, distance: @distance(chains, start, lane) }
}

spec fn Best.all_found(self, chains: Chains, start: Int) -> [match_table.Match] {
  opaque

  claim result.size == lanes
    and every lane in 0..lanes { result[lane] == @found(chains, start, lane) }

  range_list(0, lanes).map(lane => @found(chains, start, lane))
}

proof fn found_is_real(
  best: Best,
  program: [u8],
  chains: Chains,
  start: Int,
  window: Int,
  lane: Int,
) {
  require best.is_right(program, chains, start, window),
    0 <= start <= program.size,
    -1 <= lane < lanes

  spec found = best.found(chains, start, lane)
  claim found.is_real(program, start + max(lane, 0), window)
  claim found.is_real(program, start + lane + 1, window)
  claim found.end >= start and if found.end >= start + far_off { found.end == best.end }
  claim every earlier in -1..lane { best.found(chains, start, earlier).end <= found.end }

  decreases lane + 1

  if lane >= 0 {
    found_is_real(best, program, chains, start, window, lane - 1)
  }
}

proof fn all_found_are_real(best: Best, program: [u8], chains: Chains, start: Int, window: Int) {
  require best.is_right(program, chains, start, window), 0 <= start <= program.size

  spec all = best.all_found(chains, start)
  claim match_table.are_real(all, program, start, window) and match_table.never_fall(all, start)
  claim all[0].end >= best.carried.end and all[lanes - 1].is_real(program, start + lanes, window)

  prove every lane in 0..lanes {
    all[lane].is_real(program, start + lane, window)
      and all[lane].end >= start
      and (if all[lane].end >= start + far_off { all[lane].end == best.end })
      and every earlier in 0..lane { all[earlier].end <= all[lane].end }
  } by {
    found_is_real(best, program, chains, start, window, lane)
  }
}

// Whether the chains have the group's positions, and as far on as a match that's searched can end.
spec fn cover(chains: Chains, program: [u8], start: Int) -> Bool {
  chains.are_of(program)
    and start % lanes == 0
    and chains.from <= start < program.size <= max_program_size
    and start + lanes + long_enough <= chains.from + chains.places.size
    and chains.end() >= min(start + lanes + long_enough, program.size - 2)
}

spec fn are_links(swept: [u32], chains: Chains) -> Bool {
  swept.is_empty()
    or (swept.size == chains.entries.size and every result in swept { sweep.link(result) > 0 })
}
