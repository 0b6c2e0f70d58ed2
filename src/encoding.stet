// Writes the shortest stream that the matches allow. At each position it takes a command whose size
// and end's cost add up to the position's cost: the first such form, and then the shortest length.
import masks
import parallel
import cpu/simd512
import ./commands { Command, Form, max_program_size, min_repeat }
import ./costs { Costs }
import ./image
import ./match_table { Block, Track }
import ./rows { Lane, lanes }
import ./shortest { problem_of }
import ./tracing { Cut }

// A stream with room after its end, so that a command can be written before its size is known.
type Writer { bytes: List<u8> = [], size: Size = 0 }

// The commands for the positions `from..to`, which follow `skipped` bytes that aren't used.
type Draft { from: Size, to: Size, writer: Writer, skipped: Size = 0 }

// Also returns some points between commands, which divide the stream into about a block each.
pub fn cheapest(program: [u8], take blocks: List<Block>) -> (List<u8>, List<Cut>) {
  proved require program.size <= max_program_size and problem_of(blocks, program).is_in(blocks)
  proved require problem_of(blocks, program).is_sound()

  drafts = draft_all(program, blocks)
  var stream = List<u8>(), cuts = List<Cut>()

  // With room for the header, the stream can become the image where it is.
  stream.reserve_exact(drafts.sum(draft => draft.bytes().size) + image.header_size)
  for draft in drafts {
    if draft.bytes().is_empty() { continue }
    if not stream.is_empty() {
      cuts.push(Cut { consumed: stream.size, written: draft.from })
    }

    stream.extend(draft.bytes())
  }

  (stream, cuts)
}

// Each block is written on any core, as if a command started where it does.
fn draft_all(program: [u8], take blocks: List<Block>) -> List<Draft> {
  proved require program.size <= max_program_size and problem_of(blocks, program).is_in(blocks)
  proved require problem_of(blocks, program).is_sound()

  least = costs.find(blocks, program.size, proof_only(problem_of(blocks, program)))
  var drafts = parallel.map(blocks, block => {
    var writer = Writer {}
    to = writer.write_commands(program, block, least, block.start, block.end)
    Draft { from: block.start, to, writer }
  })

  // The real stream soon meets the draft's. Until it does, it's added to the last draft in use.
  var last: Size = 0
  for index in 1..drafts.size {
    drafts.edit_two(last, index, (edit before, edit draft) => {
      while before.to != draft.from and before.to < blocks[index].end {
        if before.to < draft.from {
          before.to =
            before.writer.write_commands(program, blocks[index], least, before.to, before.to + 1)
        } else {
          draft.skip_command()
        }
      }
    })

    if drafts[last].to == drafts[index].from {
      last = index
    } else {
      drafts[index].skipped = drafts[index].writer.size
    }
  }

  drafts
}

fn Draft.bytes(self) -> [u8] { @writer.bytes[@skipped..@writer.size] }

fn Draft.skip_command(edit self) {
  command = commands.first(@bytes()) else panic("a draft's commands reach the end of its block")
  @skipped += command.packed_size()
  @from += command.length
}

// Writes the commands that start in `from..to`, which is in the block, and returns where they end.
simd fn Writer.write_commands(
  edit self,
  program: [u8],
  block: Block,
  least: Costs,
  from: Size,
  to: Size,
) -> Size {
  simd512.enable()
  var at = from
  while at < to {
    if @bytes.size < @size + 2 * lanes { @bytes.grow_to(@size + 4096, 0) }
    edit room = @bytes[@size..][..2 * lanes]
    ahead = least.low_bytes[at..][..2 * lanes]
    cost = ahead[0]
    group = block.group_at(at)
    lane = at % lanes
    literals = literals_length(ahead)
    near = repeat_length(ahead, :near_repeat)
    far = repeat_length(ahead, :far_repeat)
    if literals <= Form.short_literals.max_length and at + lanes <= program.size {
      room[0] = u8(literals - 1)
      rows.store(edit room, 1, rows.load(program, at))
      @size += 1 + literals
      at += literals
    } else if literals <= Form.short_literals.max_length {
      at += @write(Command { form: :short_literals, length: literals }, program[at..])
    } else if least.long_literals_end(at) is some(end) {
      at += @write(Command { form: :long_literals, length: end - at }, program[at..])
    } else if near <= longest_repeat(block, group.near(), lane, :near_repeat) {
      distance = block.distance(group.near(), lane)
      room.store_le64(0, Command { form: :near_repeat, length: near, distance }.bits())
      @size += Form.near_repeat.size
      at += near
    } else if far <= longest_repeat(block, group.longest(), lane, :far_repeat) {
      distance = block.distance(group.longest(), lane)
      room.store_le64(0, Command { form: :far_repeat, length: far, distance }.bits())
      @size += Form.far_repeat.size
      at += far
    } else {
      distance = block.distance(group.longest(), lane)
      length = least.low_bytes[at..].find_or_end(cost -% u8(Form.long_repeat.size))
      at += @write(Command { form: :long_repeat, length, distance }, program[at..])
    }
  }

  at
}

inline fn longest_repeat(block: Block, track: Track, lane: Lane, form: Form) -> Int {
  min(block.end_offset(track, lane) - lane, form.max_length)
}

// The fewest short literals that would end at the right cost, or too many for the form.
inline fn literals_length(ahead: [u8]) -> Size {
  require ahead.size > lanes

  rest = ahead[0] -% u8(Form.short_literals.size)
  1 + masks.bitmask_x64(k => ahead[1 + k] +% u8(1 + k) == rest).trailing_zeros()
}

// The shortest repeat that would end at the right cost, or one that's too long for the form.
inline fn repeat_length(ahead: [u8], form: Form) -> Size {
  require ahead.size >= min_repeat + lanes

  rest = ahead[0] -% u8(form.size)
  min_repeat + masks.bitmask_x64(k => ahead[min_repeat + k] == rest).trailing_zeros()
}

// Writes any command, with the literals that it takes from `rest`, and returns its length.
fn Writer.write(edit self, command: Command, rest: [u8]) -> Size {
  @bytes.grow_to(@size + command.packed_size() + 8, 0)
  @bytes.store_le64(@size, command.bits())
  if command.form.is_literals() {
    @bytes[@size + command.form.size..][..command.length].copy_from(rest[..command.length])
  }

  @size += command.packed_size()
  command.length
}
