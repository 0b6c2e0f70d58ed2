import ./plain_machine
import ./samples { Piece }

// Checks the image on the loader and on the plain machine, and returns its header.
fn check_packing(program: [u8]) -> Header {
  packed = pack(program)
  expect image.load(packed) == program

  header = image.read_header(packed)
  stream = packed[image.header_size..]
  expect plain_machine.run(stream, program.size + header.margin) == program
  expect plain_machine.run(stream, program.size + header.margin - 1) fails _

  // Neither the whole stream nor any tail of it should cost more than literals would.
  expect header.margin <= 3 * program.size.ceil_div(65_536)
  header
}

test "a program comes back with the recorded margin, and not with less" (pieces: List<Piece>) {
  _ = check_packing(samples.program(pieces))
}

test "so do any bytes" (program: List<u8>) { _ = check_packing(program) }

test "an empty program needs no memory" { expect check_packing("").memory_size() == 0 }

test "noise needs a margin for the headers of its literals" {
  expect check_packing(samples.noise(60_000)).margin == 3

  // This takes two runs of literals, and a chance repeat of three bytes between them saves one.
  header = check_packing(samples.noise(70_000))
  expect header.margin == 3 + 3 - 1 and header.stream_size == 70_000 + header.margin
}

test "noise at the end needs a margin even if the whole shrinks, but noise at the start doesn't" {
  (zeros, noise) = (List.filled(9000, u8(0)), samples.noise(1000))
  expect check_packing(zeros + noise).margin == 3
  expect check_packing(noise + zeros).margin == 0
}

test "the most repetitive program isn't taken for an impossible one" {
  expect check_packing(List.filled(1 + 3 * 65_538, u8(0))).stream_size == 2 + 3 * 5
}
