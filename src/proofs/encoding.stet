// Why following the costs writes a shortest stream.
part of encoding

// Whether the problem's matches are true of the program, and these are its costs.
spec fn is_solved(problem: Problem, program: [u8], least: Costs) -> Bool {
  problem.is_of(program) and least.solve(problem)
}

// Whether a list that starts at `at` has the costs from there on.
spec fn is_ahead(problem: Problem, at: Int, ahead: [u8]) -> Bool {
  problem.is_sound()
    and at >= 0
    and every length, cost in ahead { cost == problem.least(at + length) % 256 }
}

// Whether no shorter command of this form ends at the right cost, and this one does if it fits.
spec fn is_first_length(problem: Problem, at: Int, form: Form, length: Int) -> Bool {
  length >= form.min_length
    and (every shorter in form.min_length..length {
      not problem.adds_up(at, Move { form, length: shorter })
    })
    and (length > form.max_length or problem.adds_up(at, Move { form, length }))
}

proof fn low_bytes_add_up(problem: Problem, at: Int, ahead: [u8], move: Move) {
  require is_ahead(problem, at, ahead), 0 < move.length < min(ahead.size, 100)

  spec literals = if move.form.is_literals() { u8(move.length) } else { 0 }
  claim (ahead[move.length] +% literals == ahead[0] -% u8(move.form.size))
    == problem.adds_up(at, move)

  shortest.costs_are_close(problem, at, at + move.length)
}

// If a shortest stream starts with this form, its first length is within the match.
proof fn first_length_is_allowed(problem: Problem, at: Int, form: Form, length: Int) {
  require is_first_length(problem, at, form, length), at < problem.size
  claim if problem.first_move(at).form == form { length <= problem.first_move(at).length }
}

// Every cost within a long repeat is close, so the first with the right low byte is the right one.
proof fn long_repeat_is_found(problem: Problem, program: [u8], at: Int, ahead: [u8], length: Int) {
  require problem.is_of(program), is_ahead(problem, at, ahead), at < problem.size < at + ahead.size
  require problem.first_move(at).form is :long_repeat

  spec rest = ahead[0] -% u8(Form.long_repeat.size)

  require length >= 0, length == ahead.size or (length < ahead.size and ahead[length] == rest)
  require every shorter in 0..length { ahead[shorter] != rest }

  claim problem.is_best_move(at, Move { form: :long_repeat, length })

  best = problem.first_move(at).length
  prove ahead[0] == problem.least(at + 0) % 256 and ahead[best] == rest
  shortest.costs_in_a_match_are_close(problem, at, at, at + length)
  if length < min_repeat { shortest.literals_reach(problem, at, at + length) }
}

// Whether the stream is this command, with the program's literals or the match's distance.
spec fn is_spelled(
  stream: [u8],
  command: Command,
  problem: Problem,
  program: [u8],
  at: Int,
) -> Bool {
  stream.size == command.packed_size()
    and command.is_spelled_by(stream)
    and 0 <= at <= program.size - command.length
    and if command.form.is_literals() {
      stream[command.form.size..] == program[at..at + command.length]
    } else {
      command.distance == problem.offer(at, command.form).distance
    }
}

proof fn command_is_shortest(
  stream: [u8],
  command: Command,
  problem: Problem,
  program: [u8],
  at: Int,
) {
  require problem.is_of(program), is_spelled(stream, command, problem, program, at)
  require problem.is_best_move(at, Move { form: command.form, length: command.length })
  claim problem.is_shortest(stream, program, at, at + command.length)
}

// No writer's bytes come near this, even with those that are skipped.
const max_written = 1 << 34

// Whether a shortest stream can go on from `at` with this command.
spec fn is_next(command: Command, problem: Problem, program: [u8], at: Int) -> Bool {
  problem.is_of(program)
    and 0 <= at < program.size
    and problem.is_best_move(at, Move { form: command.form, length: command.length })
    and (command.form.is_literals() or command.distance == problem.offer(at, command.form).distance)
}

// Whether the writer has gone on with a shortest stream, for `length` bytes of the program.
spec fn Writer.has_added(
  self,
  before: Writer,
  length: Int,
  problem: Problem,
  program: [u8],
  at: Int,
) -> Bool {
  before.size <= @size
    and @bytes[..before.size] == before.bytes[..before.size]
    and 0 < length <= program.size - at
    and problem.is_shortest(@bytes[before.size..@size], program, at, at + length)
}

spec fn Draft.is_right(self, problem: Problem, program: [u8]) -> Bool {
  @skipped <= min(@writer.size, 1 << 32)
    and @to <= program.size
    and problem.is_shortest(@writer.bytes[@skipped..@writer.size], program, @from, @to)
}

// Whether the draft is as its block first wrote it.
spec fn Draft.is_of(self, block: Block, problem: Problem, program: [u8]) -> Bool {
  @is_right(problem, program) and @skipped == 0 and @from == block.start and @to >= block.end
}

// Whether each draft goes on from the one before it.
spec fn are_joined(drafts: [Draft], count: Int, problem: Problem, program: [u8]) -> Bool {
  count <= drafts.size and every index in 0..count {
    drafts[index].is_right(problem, program)
      and drafts[index].from == if index == 0 { 0 } else { drafts[index - 1].to }
  }
}

proof fn sizes_add_up(drafts: [Draft], count: Int, problem: Problem, program: [u8]) {
  require count >= 0, are_joined(drafts, count, problem, program)
  claim drafts[..count].sum(draft => draft.writer.size - draft.skipped)
    == problem.least(0) - problem.least(if count == 0 { 0 } else { drafts[count - 1].to })

  if count > 0 { sizes_add_up(drafts, count - 1, problem, program) }
}
