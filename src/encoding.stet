// Writes the shortest stream that the matches allow. At each position it takes a command whose size
// and end's cost add up to the position's cost: the first such form, and then the shortest length.
import masks
import cpu/simd512
import ./commands { Command, Form, min_repeat }
import ./costs { Costs }
import ./image
import ./match_table { Block, Track }
import ./meaning
import ./rows { Lane, lanes }
import ./shortest { Move, Problem, problem_of }
import ./tracing { Cut }

part proofs/encoding

// A stream with room after its end, so that a command can be written before its size is known.
type Writer { bytes: List<u8> = [], size: Size = 0 }
  claim @size <= @bytes.size

// The commands for the positions `from..to`, which follow `skipped` bytes that aren't used.
type Draft { from: Size = 0, to: Size = 0, writer: Writer = Writer {}, skipped: Size = 0 }

// Also returns some points between commands, which divide the stream into about a block each.
pub fn cheapest(program: [u8], take blocks: List<Block>) -> (List<u8>, List<Cut>) {
  spec problem = problem_of(old blocks, program)
  proved require problem.is_of(program) and problem.is_in(blocks)
  claim problem.is_shortest(result.0, program, 0, program.size)
  claim tracing.are_right(result.1, result.0, program) and result.1.size <= blocks.size
  claim never panics
  claim terminates

  drafts = draft_all(program, blocks, proof_only(problem))
  var stream = List<u8>(), cuts = List<Cut>()

  // With room for the header, the stream can become the image where it is.
  proof sizes_add_up(drafts, drafts.size, problem, program)
  proof shortest.is_no_worse_than_literals(problem, 0)
  stream.reserve_exact(drafts.sum(draft => draft.writer.size - draft.skipped) + image.header_size)
  for index, draft in drafts {
    invariant problem.is_shortest(
      stream,
      program,
      0,
      if index == 0 { 0 } else { drafts[index - 1].to },
    )
    invariant tracing.are_right(cuts, stream, program) and cuts.size <= index

    if draft.bytes().is_empty() { continue }
    if not stream.is_empty() {
      prove stream[..stream.size] == stream
      cuts.push(Cut { consumed: stream.size, written: draft.from })
    }

    proof shortest.shortest_streams_join(
      problem,
      stream,
      draft.bytes(),
      program,
      0,
      draft.from,
      draft.to,
    )
    spec before = stream
    stream.extend(draft.bytes())
    prove every cut in cuts { stream[..cut.consumed] == before[..cut.consumed] }
  }

  (stream, cuts)
}

fn draft_all(program: [u8], take blocks: List<Block>, problem: ProofOnly<Problem>) -> List<Draft> {
  proved require problem.is_of(program) and problem.is_in(blocks)
  claim result.size == blocks.size and are_joined(result, result.size, problem, program)
  claim (result.last()?.to else 0) == program.size
  claim never panics

  least = costs.find(blocks, program.size, problem)
  var drafts = draft_each(program, blocks, least, problem)
  for index in 1..drafts.size {
    invariant drafts.size == blocks.size
      and are_joined(drafts, min(index, drafts.size), problem, program)
    invariant index > drafts.size or drafts[index - 1].to >= blocks[index - 1].end
    invariant every later in index..drafts.size {
      drafts[later].is_of(blocks[later], problem, program)
    }

    drafts[index].join(edit drafts[index - 1], program, blocks[index], least, problem)
  }

  drafts
}

// Each block is written on any core, as if a command started where it does.
fn draft_each(
  program: [u8],
  blocks: [Block],
  least: Costs,
  problem: ProofOnly<Problem>,
) -> List<Draft> {
  proved require is_solved(problem, program, least) and problem.is_in(blocks)
  claim result.size == blocks.size
  claim every index, draft in result { draft.is_of(blocks[index], problem, program) }
  claim never panics

  var drafts = List.filled(blocks.size, Draft {})
  drafts.parallel_each((index, edit draft) => {
    block = blocks[index]
    var own = Draft { from: block.start, to: block.start }
    own.write_up_to(block.end, program, block, least, problem)
    draft = own
  })

  drafts
}

// The real stream soon meets the draft's. Until it does, it's added to the draft before. If they
// never meet, this one is left empty.
fn Draft.join(
  edit self,
  edit before: Draft,
  program: [u8],
  block: Block,
  least: Costs,
  problem: ProofOnly<Problem>,
) {
  proved require is_solved(problem, program, least) and block.is_part_of(problem.found)
  proved require @is_of(block, problem, program)
    and before.is_right(problem, program)
    and before.to >= block.start
  claim @is_right(problem, program) and before.is_right(problem, program)
  claim before.from == old before.from and before.to == @from and @to >= block.end
  claim never panics

  proof shortest.is_no_worse_than_literals(problem, @from)
  while before.to != @from and before.to < block.end {
    invariant @is_right(problem, program) and @to >= block.end and @writer.size <= 1 << 32
    decreases 2 * program.size - before.to - @from

    if before.to < @from {
      before.write_up_to(before.to + 1, program, block, least, problem)
    } else {
      command = commands.first(@bytes()) else never
      @skipped += command.packed_size()
      @from += command.length
    }
  }

  if before.to != @from {
    (@from, @to, @skipped) = (before.to, before.to, @writer.size)
  }
}

fn Draft.bytes(self) -> [u8] { @writer.bytes[@skipped..@writer.size] }

// Adds the commands that start before `end`, which are in the block.
simd fn Draft.write_up_to(
  edit self,
  end: Size,
  program: [u8],
  block: Block,
  least: Costs,
  problem: ProofOnly<Problem>,
) {
  proved require is_solved(problem, program, least) and block.is_part_of(problem.found)
  proved require @is_right(problem, program)
    and block.start <= @to
    and end <= block.end <= program.size
  claim @is_right(problem, program)
    and @to >= end
    and @from == old @from
    and @skipped == old @skipped
  claim never panics

  simd512.enable()
  proof shortest.is_no_worse_than_literals(problem, @from)
  var at = @to
  while at < end {
    // What's been written so far is part of a shortest stream.
    invariant problem.is_shortest(@writer.bytes[@skipped..@writer.size], program, @from, at)
    decreases program.size - at

    spec before = @writer
    length = @writer.write_best(program, block, least, at, problem)
    proof {
      (done, command) =
        (before.bytes[@skipped..before.size], @writer.bytes[before.size..@writer.size])
      shortest.shortest_streams_join(problem, done, command, program, @from, at, at + length)
    }

    at += length
  }

  @to = at
}

// Writes the command that starts at `at`, and returns its length.
inline fn Writer.write_best(
  edit self,
  program: [u8],
  block: Block,
  least: Costs,
  at: Size,
  problem: ProofOnly<Problem>,
) -> Size {
  proved require is_solved(problem, program, least) and block.is_part_of(problem.found)
  proved require block.start <= at < block.end <= program.size and @size <= max_written
  claim @has_added(old self, result, problem, program, at)
  claim never panics

  if @bytes.size < @size + 2 * lanes { @bytes.grow_to(@size + 4096, 0) }
  ahead = least.low_bytes[at..][..2 * lanes]
  group = block.group_at(at)
  lane = at % lanes
  literals = literals_length(ahead, proof_only(at), problem)
  near = repeat_length(ahead, :near_repeat, proof_only(at), problem)
  far = repeat_length(ahead, :far_repeat, proof_only(at), problem)
  proof {
    shortest.group_has_matches(problem, block, group, at - lane)
    shortest.offers_are_true(problem, program, at)
    first_length_is_allowed(problem, at, :short_literals, literals)
    first_length_is_allowed(problem, at, :near_repeat, near)
    first_length_is_allowed(problem, at, :far_repeat, far)
  }

  if literals <= Form.short_literals.max_length and at + lanes <= program.size {
    @write_short_literals(literals, program, at, problem)
  } else if literals <= Form.short_literals.max_length {
    @write_literals(Command { form: :short_literals, length: literals }, program, at, problem)
  } else if least.long_literals_end(at, problem) is some(end) {
    @write_literals(Command { form: :long_literals, length: end - at }, program, at, problem)
  } else if near <= longest_repeat(block, group.near(), lane, :near_repeat) {
    distance = block.distance(group.near(), lane)
    @write_repeat(Command { form: :near_repeat, length: near, distance }, program, at, problem)
  } else if far <= longest_repeat(block, group.longest(), lane, :far_repeat) {
    distance = block.distance(group.longest(), lane)
    @write_repeat(Command { form: :far_repeat, length: far, distance }, program, at, problem)
  } else {
    distance = block.distance(group.longest(), lane)
    length = least.low_bytes[at..].find_or_end(ahead[0] -% u8(Form.long_repeat.size))
    proof long_repeat_is_found(problem, program, at, least.low_bytes[at..], length)
    @write_repeat(Command { form: :long_repeat, length, distance }, program, at, problem)
  }
}

inline fn longest_repeat(block: Block, track: Track, lane: Lane, form: Form) -> Int {
  min(block.end_offset(track, lane) - lane, form.max_length)
}

// The fewest short literals that would end at the right cost, or too many for the form.
inline fn literals_length(ahead: [u8], at: ProofOnly<Int>, problem: ProofOnly<Problem>) -> Size {
  require ahead.size > lanes
  proved require is_ahead(problem, at, ahead)
  claim is_first_length(problem, at, :short_literals, result)

  rest = ahead[0] -% u8(Form.short_literals.size)
  right = masks.bitmask_x64(k => ahead[1 + k] +% u8(1 + k) == rest)
  prove every length in 1..1 + lanes {
    has_bit(right, length - 1) == problem.adds_up(at, Move { form: :short_literals, length })
  } by {
    low_bytes_add_up(problem, at, ahead, Move { form: :short_literals, length })
  }

  1 + right.trailing_zeros()
}

// The shortest repeat that would end at the right cost, or one that's too long for the form.
inline fn repeat_length(
  ahead: [u8],
  form: Form,
  at: ProofOnly<Int>,
  problem: ProofOnly<Problem>,
) -> Size {
  require ahead.size >= min_repeat + lanes
  proved require is_ahead(problem, at, ahead) and form is :near_repeat | :far_repeat
  claim is_first_length(problem, at, form, result)

  rest = ahead[0] -% u8(form.size)
  right = masks.bitmask_x64(k => ahead[min_repeat + k] == rest)
  prove every length in min_repeat..min_repeat + lanes {
    has_bit(right, length - min_repeat) == problem.adds_up(at, Move { form, length })
  } by {
    low_bytes_add_up(problem, at, ahead, Move { form, length })
  }

  min_repeat + right.trailing_zeros()
}

// Each of these three writes a command that starts a shortest stream, and returns its length.
inline fn Writer.write_short_literals(
  edit self,
  length: Size,
  program: [u8],
  at: Size,
  problem: ProofOnly<Problem>,
) -> Size {
  require @size + 2 * lanes <= @bytes.size, at + lanes <= program.size, 0 < length < lanes
  spec command = Command { form: :short_literals, length }
  proved require is_next(command, problem, program, at)
  claim result == length and @has_added(old self, length, problem, program, at)

  edit room = @bytes[@size..][..2 * lanes]
  room[0] = u8(length - 1)
  rows.store(edit room, 1, rows.load(program, at))
  @size += 1 + length
  length
}

inline fn Writer.write_repeat(
  edit self,
  command: Command,
  program: [u8],
  at: Size,
  problem: ProofOnly<Problem>,
) -> Size {
  require @size + 8 <= @bytes.size, not command.form.is_literals()
  proved require is_next(command, problem, program, at)
  claim result == command.length and @has_added(old self, result, problem, program, at)

  @bytes.store_le64(@size, command.bits())
  @size += command.form.size
  proof {
    shortest.best_move_stays_inside(problem, program, at, Move {
      form: command.form,
      length: command.length,
    })

    command_is_shortest(@bytes[old @size..@size], command, problem, program, at)
  }

  command.length
}

fn Writer.write_literals(
  edit self,
  command: Command,
  program: [u8],
  at: Size,
  problem: ProofOnly<Problem>,
) -> Size {
  proved require is_next(command, problem, program, at)
    and command.form.is_literals()
    and @size <= max_written
  claim result == command.length and @has_added(old self, result, problem, program, at)
  claim never panics

  proof shortest.best_move_stays_inside(problem, program, at, Move {
    form: command.form,
    length: command.length,
  })

  @bytes.grow_to(@size + command.packed_size() + 8, 0)
  @bytes.store_le64(@size, command.bits())
  @bytes[@size + command.form.size..][..command.length].copy_from(program[at..][..command.length])
  @size += command.packed_size()

  command.length
}
