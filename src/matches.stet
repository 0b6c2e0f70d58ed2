// Finds where each position of a program repeats earlier bytes.
import ./match_table { Block }
import ./search { Carried }

// A block's chains, with those of the window before it, should fit a core's own cache.
pub const best_block_size = 1 << 17

// The matches don't depend on `block_size`, which has to be a multiple of 64.
pub fn find(program: [u8], block_size: Size = best_block_size) -> List<Block> {
  var carried = Carried {}
  List.filled_by(program.size.ceil_div(block_size), index => {
    (start, end) = (index * block_size, min((index + 1) * block_size, program.size))
    var block = Block(start, end)
    carried =
      search.fill(edit block, program, search.chains_for(program, start, end), start, end, carried)
    block
  })
}
