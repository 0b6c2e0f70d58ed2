// Why the blocks' matches join up, once their guesses are corrected.
part of matches

spec fn group_count(block: Block) -> Int { (block.end - block.start).ceil_div(lanes) }

// Whether the block has the positions `start..end`, and all of its matches are real.
spec fn is_searched(block: Block, program: [u8], start: Int, end: Int) -> Bool {
  (block.start, block.end) == (start, end)
    and start < end <= min(program.size, start + best_block_size)
    and (end % lanes == 0 or end == program.size)
    and block.found.size == group_count(block)
    and block.is_right(program[..min(end + max_length, program.size)], 0, group_count(block))
}

// `passes` is how often the block may have been searched.
spec fn Draft.is_right(self, program: [u8], start: Int, end: Int, passes: Int) -> Bool {
  is_searched(@block, program, start, end)
    and @block.found[0].continues(@inherited, program[..min(end + max_length, program.size)], start)
    and @block.entries.count <= passes * 2 * best_block_size
}

spec fn Draft.is_numbered(self, program: [u8], block_size: Int, index: Int, passes: Int) -> Bool {
  @is_right(program, index * block_size, min((index + 1) * block_size, program.size), passes)
}

spec fn hands_on(block: Block, carried: Carried) -> Bool {
  block.found.last() is some(last) and last.hands_on(carried, block.end.round_up(lanes))
}

// Inheriting the distances that a group hands on is as good as keeping its matches.
proof fn hands_over(
  before: Found,
  after: Found,
  carried: Carried,
  seen: [u8],
  program: [u8],
  start: Int,
) {
  require seen.is_prefix_of(program),
    before.is_real(seen, start - lanes),
    before.hands_on(carried, start)
  claim carried.fits(start)
  claim if after.continues(carried, program, start) { after.follows(before, start) }
  claim if after.follows(before, start) { after.continues(carried, seen, start) }
}

// The same, for the group of a block that ends at `end`, and any that comes after it.
proof fn hands_over_at(block: Block, seen: [u8], carried: Carried, end: Int) {
  spec next = block.index(end + lanes - 1)

  require 0 < next <= block.found.size, block.is_right(seen, next - 1, next)
  require block.found[next - 1].hands_on(carried, end.round_up(lanes))

  claim carried.fits(end.round_up(lanes))
  claim if next < block.found.size {
    block.found[next].continues(carried, seen, end.round_up(lanes))
      == block.found[next].follows(block.found[next - 1], end.round_up(lanes))
  }

  after = block.found[min(next, block.found.size - 1)]
  hands_over(block.found[next - 1], after, carried, seen, seen, end.round_up(lanes))
}

proof fn hands_on_what_fits(block: Block, program: [u8], carried: Carried) {
  require is_searched(block, program, block.start, block.end), hands_on(block, carried)
  claim carried.fits(block.end.round_up(lanes))

  hands_over_at(block, program[..min(block.end + max_length, program.size)], carried, block.end)
}

spec fn follows(block: Block, before: Block) -> Bool {
  block.found.first() is some(first)
    and before.found.last() is some(last)
    and first.follows(last, block.start)
}

proof fn blocks_join(before: Block, draft: Draft, program: [u8], end: Int) {
  require is_searched(before, program, before.start, before.end), hands_on(before, draft.inherited)
  require draft.is_right(program, before.end, end, 3)
  claim follows(draft.block, before)

  seen = program[..min(before.end + max_length, program.size)]
  more = program[..min(end + max_length, program.size)]
  hands_over(
    before.found[before.found.size - 1],
    draft.block.found[0],
    draft.inherited,
    seen,
    more,
    before.end,
  )
}

proof fn real_matches_are_true(found: Found, seen: [u8], program: [u8], start: Int) {
  require seen.is_prefix_of(program), found.is_real(seen, start)
  require match_table.never_fall(found.near, start), match_table.never_fall(found.longest, start)
  claim found.is_true(program, start)
}

// Whether each block is searched, and has what's left of the matches of the one before it.
spec fn are_joined(blocks: [Block], program: [u8], block_size: Int) -> Bool {
  (every index, block in blocks {
    is_searched(block, program, index * block_size, min((index + 1) * block_size, program.size))
  }) and every index in 1..blocks.size { follows(blocks[index], blocks[index - 1]) }
}

proof fn drafts_join(drafts: [Draft], blocks: [Block], program: [u8], block_size: Int) {
  require blocks.size == drafts.size,
    every i in 0..blocks.size { identical(blocks[i], drafts[i].block) }
  require every i in 0..drafts.size { drafts[i].is_numbered(program, block_size, i, 3) }
  require every i in 1..drafts.size { hands_on(drafts[i - 1].block, drafts[i].inherited) }
  claim are_joined(blocks, program, block_size)

  prove every i in 1..blocks.size { follows(blocks[i], blocks[i - 1]) } by {
    blocks_join(drafts[i - 1].block, drafts[i], program, drafts[i].block.end)
  }
}

proof fn joined_blocks_are_true(blocks: [Block], program: [u8], block_size: Int, count: Int) {
  require are_joined(blocks, program, block_size), 0 <= count <= blocks.size, block_size > 0

  spec found = match_table.all_found(blocks, count)
  claim found.size == if count == 0 { 0 } else { blocks[count - 1].end.ceil_div(lanes) }
  claim match_table.are_true(found, program)
  claim every index in 0..count { blocks[index].is_part_of(found) }

  decreases count

  if count > 0 {
    joined_blocks_are_true(blocks, program, block_size, count - 1)
    (block, before) = (blocks[count - 1], match_table.all_found(blocks, count - 1))
    prove found == before + block.found and block.start == before.size * lanes
    prove every index in before.size..found.size {
      found[index].is_true(program, index * lanes)
    } by {
      seen = program[..min(block.end + max_length, program.size)]
      real_matches_are_true(found[index], seen, program, index * lanes)
    }
  }
}

proof fn joined_blocks_divide(blocks: [Block], program: [u8], block_size: Int) {
  require are_joined(blocks, program, block_size), block_size > 0, block_size % lanes == 0
  require blocks.size == program.size.ceil_div(block_size)
  claim match_table.divide(blocks, program.size)
}
