import ./packer
import ./placement { Kept }
import ./plain_machine
import ./samples { Piece }

fn with_filler(packed: [u8], sector: Size) -> List<u8> {
  concat([packed, List.filled(packed.size.round_up(sector) - packed.size, u8('~'))])
}

fn needs(packed: [u8], machine: Machine) -> Size {
  place(Machine { ..machine, memory: 1 << 32 }, image.read_header(packed)).needs
}

test "the memory is zeros, then the file, then the program, in `needs` bytes or more" (
  pieces: List<Piece>,
  at: u16,
  gaps: (u8, u8),
  steps: (u8, u8),
  spare: u8,
) {
  program = samples.program(pieces)
  packed = packer.pack(program)
  start = Int(at) % 2000
  fence = start + program.size + gaps.0 % 4
  shape = Machine {
    memory: 0,
    at: start,
    kept: if gaps.1 < 128 { [Kept { first: fence, last: fence + gaps.1 }] } else { [] },
    sector: 1 + Int(steps.0),
    align: 1 + steps.1 % 32,
  }

  least = needs(packed, shape)
  file = if each(false, true) { with_filler(packed, shape.sector) } else { packed }
  expect boot(file, Machine { ..shape, memory: least - 1 }) fails Misfit.needs(_)
  for memory in [least, least + spare] {
    booted = boot(file, Machine { ..shape, memory })
    read_at = booted.placement.read_at
    expect booted.program() == program
    expect plain_machine.run_at(packed[24..], read_at + 24, start, start + program.size) == program
    expect booted.memory == List.filled_by(memory, address => {
      program.get(address - start) else file.get(address - read_at) else 0
    })
  }
}

test "a given address boots there or not at all, and the chosen one changes only `needs`" (
  pieces: List<Piece>,
  at: u8,
  sector: u8,
) {
  program = copy samples.program(pieces).first_items(100)
  packed = packer.pack(program)
  machine = Machine { memory: 600, at, sector: 1 + sector % 64 }
  file = with_filler(packed, machine.sector)
  chosen = boot(file, machine)
  for read_at in 0..=chosen.placement.read_at {
    booted = boot(file, Machine { ..machine, read_at }) catch Misfit(:read_in_the_way) {
      expect at < read_at + packed.size < at + chosen.header.memory_size()
      continue
    }

    var memory = List.filled(600, u8(0))
    memory[read_at..][..file.size].copy_from(file)
    memory[at..][..program.size].copy_from(program)
    expect booted.memory == memory and booted.placement.read_at == read_at
  }

  given = boot(file, Machine { ..machine, read_at: chosen.placement.read_at })
  expect given == Booted { ..chosen, placement: Placement { ..chosen.placement, needs: 600 } }
}

const roomy = Machine { memory: 200, at: 2, sector: 24 }

test "an image that's cut short is refused as that, even where it wouldn't fit" {
  machine = Machine { ..roomy, memory: each(0, 200), read_at: each(none, 100) }
  packed = packer.pack("boot 70")
  for size in 0..packed.size {
    expect boot(packed[..size], machine) fails image.Refusal.truncated
    expect boot(with_filler(packed[..size], 48), machine) fails image.Refusal
  }
}

test "an image with any one byte changed is refused, with or without filler" {
  machine = Machine { ..roomy, memory: each(0, 200) }
  packed = packer.pack("boot 70")
  whole = with_filler(packed, each(1, machine.sector))
  for at in 0..packed.size {
    for flipped_bits in 1..=255 {
      var file = copy whole
      file[at] ^= u8(flipped_bits)
      expect boot(file, machine) fails image.Refusal
    }
  }
}

test "a changed size is refused even if the filler makes the checksum match" {
  program = "a".repeat(40)
  var file = with_filler(packer.pack(program) + [0xe7, 0xd7, 0x5b, 0xc7], roomy.sector)
  expect boot(file, roomy).program() == program.bytes

  file[8] += 4
  expect image.read_header(file, roomy.sector).stream_size == 5 + 4
  expect boot(file, roomy) fails in_place.Fault
}

test "a forged header is refused" {
  packed = packer.pack("abababababababac")
  (good, stream) = (image.read_header(packed), packed[24..])
  expect boot(
    image.assemble(Header { ..good, program_size: 15 }, stream),
    roomy,
  ) fails in_place.Fault.overrun
  expect boot(
    image.assemble(Header { ..good, program_size: 17 }, stream),
    roomy,
  ) fails image.Refusal.wrong_program
  expect boot(
    image.assemble(Header { ..good, program_checksum: 0 }, stream),
    roomy,
  ) fails image.Refusal.wrong_program
  expect boot(
    image.assemble(Header { ..good, program_size: 0xffff_ffff }, stream),
    roomy,
  ) fails image.Refusal.impossible_sizes
}

test "a margin that's too small is refused where a write would land on unread input" {
  program = "ab".repeat(30) + "c"
  packed = packer.pack(program)
  forged = image.assemble(Header { ..image.read_header(packed), margin: 0 }, packed[24..])
  expect boot(forged, Machine { memory: 61 }) fails in_place.Fault.overrun
  expect boot(forged, Machine { memory: 62 }).program() == program.bytes

  flush = 61 - forged.size
  expect boot(forged, Machine { memory: 99, read_at: flush }) fails in_place.Fault.overrun
  expect boot(forged, Machine { memory: 99, read_at: flush + 1 }).program() == program.bytes
}
