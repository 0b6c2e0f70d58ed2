// Finds where each position of a program repeats earlier bytes, a block at a time on every core.
//
// A block inherits matches from the one before it, which isn't ready yet. So it guesses them, by
// starting a little early. If the guess turns out wrong, its start is searched again, until that
// carries on the same matches as the first search did.
import ./commands { max_length, max_program_size, min_repeat, near_window, window_size }
import ./match_table { Block, Carried, Found, Match }
import ./meaning
import ./rows { lanes }
import ./search

part proofs/matches

// A block's chains, with those of the window before it, should fit a core's own cache.
pub const best_block_size = 1 << 17

// A block, which is right if it really inherits these matches.
type Draft { block: Block, inherited: Carried }

// The matches don't depend on `block_size`.
pub fn find(program: [u8], block_size: Size = best_block_size) -> List<Block> {
  require program.size <= max_program_size
  require 0 < block_size <= best_block_size, block_size % lanes == 0
  spec found = match_table.all_found(result, result.size)
  claim match_table.divide(result, program.size)
  claim found.size == program.size.ceil_div(lanes)
    and every block in result { block.is_part_of(found) }

  // Every match repeats earlier bytes, and each position has what's left of the last one's, or
  // more.
  claim match_table.are_true(found, program)
  claim never panics
  claim terminates

  var drafts = draft_all(program, block_size)
  spec count = drafts.size

  // A correction seldom reaches the end of its block, so the second pass rarely has any to make.
  correct_all(edit drafts, program, proof_only(block_size))
  for index in 1..drafts.size {
    invariant every i in 0..count {
      drafts[i].is_numbered(program, block_size, i, 2 + Int(i < index))
    }

    // Each draft so far inherits what the one before it really hands on.
    invariant every i in 1..min(index, count) { hands_on(drafts[i - 1].block, drafts[i].inherited) }

    inherited = drafts[index - 1].handed_on()
    proof hands_on_what_fits(drafts[index - 1].block, program, inherited)
    drafts[index].correct(program, inherited)
  }

  spec corrected = drafts
  var blocks = List<Block>()
  for draft in take drafts { blocks.push(take draft.block) }

  proof drafts_join(corrected, blocks, program, block_size)
  proof joined_blocks_divide(blocks, program, block_size)
  proof joined_blocks_are_true(blocks, program, block_size, count)
  blocks
}

fn draft_all(program: [u8], block_size: Size) -> List<Draft> {
  require program.size <= max_program_size
  require 0 < block_size <= best_block_size, block_size % lanes == 0
  claim result.size == program.size.ceil_div(block_size)
  claim every i, draft in result { draft.is_numbered(program, block_size, i, 1) }

  empty = Draft { block: Block(0, 0), inherited: Carried {} }
  var drafts = List.filled(program.size.ceil_div(block_size), empty)
  drafts.parallel_each((index, edit draft) => { draft = Draft(program, block_size, index) })

  drafts
}

// Corrects each draft by what the one before it hands on so far.
fn correct_all(edit drafts: [Draft], program: [u8], block_size: ProofOnly<Int>) {
  require program.size <= max_program_size
  proved require every i, draft in drafts { draft.is_numbered(program, block_size, i, 1) }
  claim every i, draft in drafts { draft.is_numbered(program, block_size, i, 2) }

  handed_on = drafts.map(draft => draft.handed_on())
  prove every i in 1..drafts.size { handed_on[i - 1].fits(i * block_size) } by {
    hands_on_what_fits(drafts[i - 1].block, program, handed_on[i - 1])
  }

  drafts.parallel_each((index, edit draft) => {
    invariant every i in 0..index { drafts[i].is_numbered(program, block_size, i, 2) }

    if index > 0 { draft.correct(program, handed_on[index - 1]) }
  })
}

fn Draft.handed_on(self) -> Carried {
  proved require @block.found.size == group_count(@block)

  @block.carried_past(@block.end)
}

// A block needn't see farther than a command could reach from it. Nor does that hide which of two
// matches is longer, since two that overlap by a whole window end together.
fn in_sight(program: [u8], block_end: Size) -> [u8] { program.first_items(block_end + max_length) }

fn Draft.new(program: [u8], block_size: Size, index: Size) -> Draft {
  require program.size <= max_program_size, index * block_size < program.size
  require 0 < block_size <= best_block_size, block_size % lanes == 0
  claim result.is_numbered(program, block_size, index, 1)
  claim never panics
  claim terminates

  start = index * block_size
  end = min(start + block_size, program.size)
  var block = Block(start, end)
  var lead_in = Block(max(start - ((end - start) / 64).round_up(lanes), 0), start)
  seen = in_sight(program, end)
  chains = search.chains_for(seen, lead_in.start, end)
  search.fill(edit lead_in, seen, chains, lead_in.start, start, Carried {})
  inherited = lead_in.carried_past(start)
  proof if lead_in.start < start { hands_over_at(lead_in, seen, inherited, start) }
  search.fill(edit block, seen, chains, start, end, inherited)
  Draft { block, inherited }
}

fn Draft.correct(edit self, program: [u8], inherited: Carried) {
  spec start = old @block.start
  spec end = old @block.end
  proved require @is_right(program, start, end, 2) and program.size <= max_program_size
  proved require inherited.fits(start)
  claim @is_right(program, start, end, 3) and @inherited == inherited
  claim @block.entries.count <= old @block.entries.count + 2 * best_block_size
  claim never panics
  claim terminates

  seen = in_sight(program, @block.end)
  var from = @block.start, carried = inherited, guessed = replace(edit @inherited, inherited)
  while carried != guessed and from < @block.end {
    spec done = @block.index(from + lanes - 1)

    invariant @block.start == start
      and @block.end == end
      and @block.found.size == group_count(@block)
    invariant start <= from <= end and (from == end or (from % lanes == 0 and carried.fits(from)))
    invariant @block.is_right(seen, 0, done) and @block.is_right(seen, done, @block.found.size)
    invariant from == end or @block.found[done].continues(guessed, seen, from)
    invariant if from == start {
      carried == inherited
    } else {
      @block.found[0].continues(inherited, seen, start)
        and @block.found[done - 1].hands_on(carried, from.round_up(lanes))
    }

    invariant @block.entries.count <= old @block.entries.count + 2 * lanes * done
    decreases end - from

    to = min(@block.start + 16 * (from - @block.start + 2 * lanes), @block.end)
    guessed = @block.carried_past(to)
    proof hands_over_at(@block, seen, guessed, to)
    search.fill(edit @block, seen, search.chains_for(seen, from, to), from, to, carried)
    proof if from > start { hands_over_at(@block, seen, carried, from) }
    (from, carried) = (to, @block.carried_past(to))
    proof hands_over_at(@block, seen, carried, from)
  }

  proof if start < from < end { hands_over_at(@block, seen, carried, from) }
}
