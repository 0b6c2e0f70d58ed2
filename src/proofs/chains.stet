// Why the counting sort lays the chains out in order.
part of chains

// The positions `base..end` of a program, which are to be sorted.
spec data Stretch { program: List<u8>, base: Int, end: Int }

spec fn Stretch.fits(self) -> Bool {
  0 <= @base <= @end <= @base + next_chain - 2 * window_size
    and (@base == @end or @end + 2 <= @program.size)
}

// How many of the positions before `to` have a smaller hash than this.
spec fn Stretch.below(self, to: Int, hash: Int) -> Int {
  claim 0 <= result <= max(to - @base, 0)
  claim if hash <= 0 { result == 0 }
  claim if hash >= 1 << hash_bits { result == max(to - @base, 0) }
  decreases to - @base

  if to <= @base { 0 } else { @below(to - 1, hash) + Int(hash_of(@program, to - 1) < hash) }
}

// How many of the positions before `to` have this hash.
spec fn Stretch.tally(self, to: Int, hash: Int) -> Int {
  claim 0 <= result == @below(to, hash + 1) - @below(to, hash)
  decreases to - @base

  if to <= @base {
    0
  } else {
    @tally(to - 1, hash) + Int(hash_of(@program, to - 1) == hash)
  }
}

// The chains that aren't empty are numbered from 1.
spec fn Stretch.number(self, hash: Int) -> Int {
  claim result >= 1

  if hash <= 0 { 1 } else { @number(hash - 1) + min(@tally(@end, hash - 1), 1) }
}

spec fn Stretch.label(self, hash: Int) -> Int { @number(hash) % 8192 * next_chain }

// Where the next position with this hash goes, once those before `to` are in place.
spec fn Stretch.next_place(self, to: Int, hash: Int) -> Int {
  search_depth + @below(@end, hash) + @tally(to, hash)
}

spec fn Stretch.place(self, at: Int) -> Int { @next_place(at, hash_of(@program, at)) }

spec fn Stretch.entry(self, at: Int) -> Int { @label(hash_of(@program, at)) + at - @base }

spec fn Stretch.has_counts(self, counts: [u32], to: Int) -> Bool {
  counts.size == 1 << hash_bits
    and every hash in 0..counts.size { counts[hash] == @tally(to, hash) }
}

spec fn Stretch.has_cursors(self, cursors: [u32], to: Int) -> Bool {
  cursors.size == 1 << hash_bits
    and every hash in 0..cursors.size { cursors[hash] == @label(hash) + @next_place(to, hash) }
}

spec fn Stretch.has_entries(self, entries: [u32], to: Int) -> Bool {
  entries.size == search_depth + @end - @base + end_padding
    and (every place in 0..search_depth { entries[place] == 0 })
    and (every place in entries.size - end_padding..entries.size {
      entries[place] == @label(1 << hash_bits)
    })
    and every at in @base..to {
      entries.get(@place(at)) is some(entry) and entry == @entry(at)
    }
}

proof fn tally_grows(stretch: Stretch, from: Int, to: Int, hash: Int) {
  require from <= to
  claim stretch.tally(from, hash) <= stretch.tally(to, hash)
  decreases to - from

  if from < to { tally_grows(stretch, from, to - 1, hash) }
}

proof fn tally_of_run(stretch: Stretch, from: Int, to: Int, only_hash: Int, hash: Int) {
  require stretch.base <= from <= to
  require every at in from..to { hash_of(stretch.program, at) == only_hash }
  claim stretch.tally(to, hash)
    == stretch.tally(from, hash) + if hash == only_hash { to - from } else { 0 }
  decreases to - from

  if from < to { tally_of_run(stretch, from, to - 1, only_hash, hash) }
}

proof fn numbers_follow_counts(stretch: Stretch, low: Int, high: Int) {
  require 0 <= low <= high

  spec count = stretch.below(stretch.end, high) - stretch.below(stretch.end, low)
  claim 0 <= min(count, 1) <= stretch.number(high) - stretch.number(low) <= count

  decreases high - low

  if low < high { numbers_follow_counts(stretch, low, high - 1) }
}

proof fn place_is_in_chain(stretch: Stretch, at: Int) {
  require stretch.base <= at < stretch.end

  spec hash = hash_of(stretch.program, at)
  claim stretch.below(stretch.end, hash)
    <= stretch.place(at) - search_depth
    < stretch.below(stretch.end, hash + 1)
    <= stretch.end - stretch.base
}

// The places are in order of hash, and then of position.
proof fn places_are_ordered(stretch: Stretch, early: Int, late: Int) {
  require stretch.base <= early < late < stretch.end

  spec (early_hash, late_hash) = (hash_of(stretch.program, early), hash_of(stretch.program, late))
  claim if early_hash <= late_hash {
    stretch.place(early) < stretch.place(late)
  } else {
    stretch.place(early) > stretch.place(late)
  }

  place_is_in_chain(stretch, early)
  place_is_in_chain(stretch, late)
  tally_grows(stretch, early + 1, late, early_hash)
  if late_hash < early_hash { numbers_follow_counts(stretch, late_hash + 1, early_hash) }
}

proof fn adds_entry(stretch: Stretch, entries: [u32], at: Int, entry: u32) {
  require stretch.base <= at < stretch.end, stretch.has_entries(entries, at)
  require entry == stretch.entry(at)
  claim 0 <= stretch.place(at) < entries.size
  claim stretch.has_entries(entries.with_item_at(stretch.place(at), entry), at + 1)

  place_is_in_chain(stretch, at)
  prove every early in stretch.base..at { stretch.place(early) != stretch.place(at) } by {
    places_are_ordered(stretch, early, at)
  }
}

// The position before `to` that has this place, if there's one.
spec fn Stretch.position(self, place: Int, to: Int) -> Int {
  decreases to - @base

  if to <= @base or @place(to - 1) == place { to - 1 } else { @position(place, to - 1) }
}

proof fn chain_has_no_gaps(stretch: Stretch, place: Int, to: Int, hash: Int) {
  require stretch.next_place(stretch.base, hash) <= place < stretch.next_place(to, hash)
  claim stretch.base <= stretch.position(place, to) < to
  claim stretch.place(stretch.position(place, to)) == place
  decreases to - stretch.base

  if to > stretch.base and stretch.place(to - 1) != place {
    chain_has_no_gaps(stretch, place, to - 1, hash)
  }
}

proof fn place_is_taken(stretch: Stretch, place: Int, hash: Int) {
  require 0 <= place - search_depth < stretch.below(stretch.end, hash)
  claim stretch.base <= stretch.position(place, stretch.end) < stretch.end
  claim stretch.place(stretch.position(place, stretch.end)) == place
  decreases hash

  if place - search_depth < stretch.below(stretch.end, hash - 1) {
    place_is_taken(stretch, place, hash - 1)
  } else {
    chain_has_no_gaps(stretch, place, stretch.end, hash - 1)
  }
}

proof fn labels_differ(low: Int, high: Int, low_offset: Int, high_offset: Int, a: u32, b: u32) {
  require 0 <= low <= high <= low + 1, 0 <= low_offset < next_chain, 0 <= high_offset < next_chain
  require low < high or low_offset <= high_offset
  require a == low % 8192 * next_chain + low_offset, b == high % 8192 * next_chain + high_offset
  claim b -% a == (high - low) * next_chain + high_offset - low_offset
  claim a % next_chain == low_offset and b % next_chain == high_offset
}

proof fn neighbors_are_linked(stretch: Stretch, chains: Chains, place: Int) {
  require stretch.fits(), stretch.has_entries(chains.entries, stretch.end)
  require chains.base == stretch.base, chains.has(place)
  claim chains.is_linked(stretch.program, place)
  claim chains.entries[place] -% chains.entries[place - 1] < 2 * next_chain

  place_is_taken(stretch, place, 1 << hash_bits)
  at = stretch.position(place, stretch.end)
  hash = hash_of(stretch.program, at)
  place_is_in_chain(stretch, at)
  (before, own) = (chains.entries[place - 1], chains.entries[place])
  if place == search_depth {
    numbers_follow_counts(stretch, 0, hash)
  } else {
    place_is_taken(stretch, place - 1, 1 << hash_bits)
    other = stretch.position(place - 1, stretch.end)
    other_hash = hash_of(stretch.program, other)
    places_are_ordered(stretch, min(at, other), max(at, other))
    if other_hash < hash { numbers_follow_counts(stretch, other_hash + 1, hash) }

    (low, high) = (stretch.number(other_hash), stretch.number(hash))
    labels_differ(low, high, other - stretch.base, at - stretch.base, before, own)
  }
}

proof fn padding_follows(stretch: Stretch, entries: [u32]) {
  require stretch.fits(), stretch.has_entries(entries, stretch.end)

  spec place = entries.size - end_padding
  claim entries[place] -% entries[place - 1] < 2 * next_chain

  if stretch.base < stretch.end {
    place_is_taken(stretch, place - 1, 1 << hash_bits)
    at = stretch.position(place - 1, stretch.end)
    hash = hash_of(stretch.program, at)
    place_is_in_chain(stretch, at)
    numbers_follow_counts(stretch, hash + 1, 1 << hash_bits)
  }
}

spec fn Stretch.has_places(self, places: [u32], from: Int, to: Int) -> Bool {
  every k in 0..places.size {
    places[k] == if from + k < to { @place(from + k) } else { 0 }
  }
}

proof fn sorted_chains_are_right(stretch: Stretch, chains: Chains) {
  require stretch.fits(), stretch.has_entries(chains.entries, stretch.end)
  require chains.base == stretch.base <= chains.from
  require stretch.has_places(chains.places, chains.from, stretch.end)
  require stretch.end <= chains.from + chains.places.size
  claim chains.are_of(stretch.program)

  prove every place in search_depth..chains.entries.size - end_padding {
    chains.is_linked(stretch.program, place)
  } by {
    neighbors_are_linked(stretch, chains, place)
  }

  prove every place in 1..chains.entries.size {
    chains.entries[place] -% chains.entries[place - 1] < 2 * next_chain
  } by {
    if chains.has(place) { neighbors_are_linked(stretch, chains, place) }
    padding_follows(stretch, chains.entries)
  }

  prove every k in 0..chains.places.size { chains.is_placed(k) } by {
    if chains.from + k < stretch.end { place_is_in_chain(stretch, chains.from + k) }
  }
}

proof fn cursor_parts(stretch: Stretch, at: Int, cursor: u32) {
  require stretch.fits(), stretch.base <= at < stretch.end
  require cursor == stretch.label(hash_of(stretch.program, at)) + stretch.place(at)
  claim cursor & offset_mask == stretch.place(at)
  claim cursor & ~offset_mask == stretch.label(hash_of(stretch.program, at))
  claim (cursor & ~offset_mask) | u32(at - stretch.base) == stretch.entry(at)

  place_is_in_chain(stretch, at)
  joins_parts(cursor, u32(at - stretch.base))
}

proof fn joins_parts(high: u32, low: u32) {
  require low < next_chain
  claim (high & ~offset_mask) | low == high - high % next_chain + low
  claim high & ~offset_mask == high - high % next_chain
}

proof fn next_cursor(stretch: Stretch, hash: Int, cursor: u32, count: u32) {
  require stretch.fits(), hash >= 0, count == stretch.tally(stretch.end, hash)
  require cursor == stretch.label(hash) + stretch.next_place(stretch.base, hash)
  claim cursor +% (count | (min(count, 1) * next_chain))
    == stretch.label(hash + 1) + stretch.next_place(stretch.base, hash + 1)
}

proof fn hash_settles_first_byte(a: u8, b: u8, second: u8, third: u8) {
  require hash_bytes(a, second, third) == hash_bytes(b, second, third)
  claim a == b
}

proof fn candidate_has_same_hash(chains: Chains, program: [u8], place: Int, steps: Int) {
  require chains.are_of(program), chains.has(place), 0 <= steps <= min(place, max_steps)

  spec distance = gap(chains.entries, place - steps, place)

  require distance <= window_size

  claim chains.has(place - steps) and chains.position(place) < chains.end() <= program.size - 2
  claim steps <= distance == chains.position(place) - chains.position(place - steps)
  claim hash_of(program, chains.position(place)) == hash_of(program, chains.position(place - steps))

  decreases steps

  if steps > 0 {
    gaps_add_up(chains.entries, place - steps, place - 1, place)
    candidate_has_same_hash(chains, program, place - 1, steps - 1)
  }
}

proof fn gap_is_bounded(entries: [u32], early: Int, late: Int) {
  require are_rising(entries), 0 <= early <= late < entries.size, late - early <= max_steps
  claim gap(entries, early, late) <= (late - early) * 2 * next_chain
  decreases late - early

  if early < late { gap_is_bounded(entries, early, late - 1) }
}
