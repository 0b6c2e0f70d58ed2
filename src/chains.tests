import ./samples { Piece }

test "the entry before a position's is the last position with its hash" (
  pieces: List<Piece>,
  skipped: u16,
) {
  program = samples.program(pieces)
  from = skipped % (program.size + 1)
  chains = Chains(program, from, program.size)
  var latest = Map<u16, Int>()
  for at in 0..=program.size - min_repeat {
    hash = hash_at(program, at)
    if at >= from {
      distance = chains.distance(chains.place(at), 1)
      if latest.get(hash) is some(earlier) {
        expect distance == at - earlier
      } else {
        expect distance > window_size
      }
    }

    latest[hash] = at
  }
}

// The sweep relies on this.
test "changing just the first of three bytes always changes their hash" {
  for change in 1..=255 {
    hash_change = (u32(change) *% hash_multiplier) >> (32 - hash_bits)
    expect 0 < hash_change < 0xffff  // A carry may add 1.
  }
}
