import random
import ./plain_encoding
import ./plain_matches
import ./samples { Piece, Section }

fn expect_plain_costs(program: [u8], block_size: Size) {
  all = plain_matches.find(program)
  blocks = plain_matches.as_blocks(all, block_size)
  found = find(blocks, program.size, proof_only(shortest.problem_of(blocks, program)))
  for at, cost in reverse plain_encoding.least_costs(all) {
    expect found.low_bytes[at] == cost % 256
  }
}

test "finds the plain costs of short programs" (pieces: List<Piece>, groups: u8) {
  expect_plain_costs(samples.program(pieces), lanes * (1 + groups % 8))
}

test "finds the plain costs of boot programs" (sections: List<Section>, groups: u8) {
  expect_plain_costs(samples.boot_program(sections.first_items(6)), lanes * (1 + groups % 64))
}

test "finds the plain costs where commands reach their longest" {
  var rng = random.new(5)
  expect_plain_costs(samples.made_of(each(:noise, :run), 140_000, 1, edit rng), 1 << 15)
}
