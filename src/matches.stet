// Finds where each position of a program repeats earlier bytes, a block at a time on every core.
//
// A block inherits matches from the one before it, which isn't ready yet. So it guesses them, by
// starting a little early. If the guess turns out wrong, its start is searched again, until that
// carries on the same matches as the first search did.
import parallel
import ./commands { max_length }
import ./match_table { Block, Carried }
import ./rows { lanes }
import ./search

// A block's chains, with those of the window before it, should fit a core's own cache.
pub const best_block_size = 1 << 17

// A block, which is right if it really inherits these matches.
type Draft { block: Block, inherited: Carried }

// The matches don't depend on `block_size`, which has to be a multiple of 64.
pub fn find(program: [u8], block_size: Size = best_block_size) -> List<Block> {
  var drafts = parallel.filled_by(program.size.ceil_div(block_size), index => {
    Draft(program, index * block_size, min((index + 1) * block_size, program.size))
  })

  // A correction seldom reaches the end of its block, so the second pass rarely has any to make.
  handed_on = drafts.map(draft => draft.handed_on())
  drafts.parallel_each((index, edit draft) => {
    if index > 0 { draft.correct(program, handed_on[index - 1]) }
  })

  for index in 1..drafts.size {
    inherited = drafts[index - 1].handed_on()
    drafts[index].correct(program, inherited)
  }

  var blocks = List<Block>()
  for draft in take drafts { blocks.push(take draft.block) }
  blocks
}

fn Draft.handed_on(self) -> Carried { @block.carried_past(@block.end) }

// A block needn't see farther than a command could reach from it. Nor does that hide which of two
// matches is longer, since two that overlap by a whole window end together.
fn in_sight(program: [u8], block_end: Size) -> [u8] { program.first_items(block_end + max_length) }

fn Draft.new(program: [u8], start: Size, end: Size) -> Draft {
  var block = Block(start, end)
  var lead_in = Block(max(start - ((end - start) / 64).round_up(lanes), 0), start)
  seen = in_sight(program, end)
  chains = search.chains_for(seen, lead_in.start, end)
  search.fill(edit lead_in, seen, chains, lead_in.start, start, Carried {})
  inherited = lead_in.carried_past(start)
  search.fill(edit block, seen, chains, start, end, inherited)
  Draft { block, inherited }
}

fn Draft.correct(edit self, program: [u8], inherited: Carried) {
  seen = in_sight(program, @block.end)
  var from = @block.start, carried = inherited, guessed = replace(edit @inherited, inherited)
  while carried != guessed and from < @block.end {
    to = min(@block.start + 16 * (from - @block.start + 2 * lanes), @block.end)
    guessed = @block.carried_past(to)
    search.fill(edit @block, seen, search.chains_for(seen, from, to), from, to, carried)
    (from, carried) = (to, @block.carried_past(to))
  }
}
