import ./samples { Piece }

test "the entry before a position's is the last position with its hash" (
  pieces: List<Piece>,
  skipped: u16,
) {
  program = samples.program(pieces)
  from = skipped % (program.size + 1)
  chains = Chains(program, from, program.size)
  var latest = Map<u16, Int>()
  for at in 0..=program.size - min_repeat {
    hash = hash_at(program, at)
    if at >= from {
      distance = chains.distance(chains.place(at), 1)
      if latest.get(hash) is some(earlier) {
        expect distance == at - earlier
      } else {
        expect distance > window_size
      }
    }

    latest[hash] = at
  }
}
