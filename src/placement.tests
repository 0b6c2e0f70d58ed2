fn sizes(stream_size: u32, program_size: u32, margin: u32) -> Header {
  Header { stream_size, program_size, margin, program_checksum: 0 }
}

// This image takes 37 bytes.
const small = sizes(13, 84, 1)

fn keep(first: Address, last: Address) -> Kept { Kept { first, last } }

test "places, worked by hand" {
  kept: List<Kept> = [keep(0x2f8, 0x3ff), keep(0, 0xff)]
  expect place(Machine { memory: 0x400, at: 0x100, kept, sector: 128, align: 16 }, small)
    == Placement { read_at: 624, sectors: 1, needs: 432 }

  // There's no room for the margin, so the image goes below the program, which covers its filler.
  expect place(Machine { memory: 256, at: 172, sector: 64 }, small)
    == Placement { read_at: 135, sectors: 1, needs: 256 }

  expect place(Machine { memory: 99, at: 4, sector: 16 }, small) fails :needs(100)
}

test "a program on a kept address is refused as that, even beyond the memory" {
  machine = Machine { memory: each(0, 1024), at: 16, kept: [keep(99, 99)] }
  expect place(machine, small) fails :covers_kept
}

test "a range beyond the memory counts toward what's needed" {
  expect place(Machine { memory: 84, kept: [keep(84, 499)] }, small) fails :needs(537)
}

test "an empty program covers nothing, but has to end within the memory" {
  empty = sizes(0, 0, 0)
  expect place(Machine { memory: 30, at: 30, kept: [keep(28, 40)] }, empty)
    == Placement { read_at: 4, sectors: 24, needs: 30 }
  expect place(Machine { memory: 30, at: 31 }, empty) fails :needs(31)
}

test "an image may need more than any machine has" {
  most = max_number
  machine = Machine { memory: most, kept: [keep(84, most)], sector: most, align: most }
  expect place(machine, small) fails :needs(0x3_0000_0000)

  largest = sizes(0xffff_ffff, 0xffff_ffff, 0xffff_ffff)
  expect place(Machine { ..machine, at: most, kept: [] }, largest) fails :needs(0x4_0000_0000)
}

test "a given address is the only place, and decides what's needed" {
  machine = Machine { memory: 1024, at: 256, sector: 64 }
  expect place(Machine { ..machine, read_at: 0 }, small)
    == Placement { read_at: 0, sectors: 1, needs: 340 }
  expect place(Machine { ..machine, read_at: 960 }, small)
    == Placement { read_at: 960, sectors: 1, needs: 1024 }
  expect place(Machine { ..machine, read_at: 961 }, small) fails :needs(1025)
  expect place(Machine { ..machine, read_at: max_number }, small) fails :needs(0x1_0000_0040)
}

test "from a given address, the packed bytes end at the program's start, or past its margin" {
  machine = Machine { memory: 1024, at: 100, sector: 64 }
  expect place(Machine { ..machine, read_at: 63 }, small).needs == 184
  expect place(Machine { ..machine, read_at: 148 }, small).needs == 212
  expect place(
    Machine { ..machine, memory: each(0, 1024), read_at: each(64, 147) },
    small,
  ) fails :read_in_the_way
}

test "a given read may not cover a kept address, even with filler or beyond the memory" {
  machine = Machine { memory: 1024, kept: [keep(300, 300)], sector: 64 }
  expect place(Machine { ..machine, read_at: 236 }, small).needs == 300
  expect place(Machine { ..machine, read_at: 301 }, small).needs == 365
  expect place(
    Machine { ..machine, memory: each(0, 1024), read_at: each(237, 300) },
    small,
  ) fails :read_covers_kept
}

test "an empty program's image is never in its way" {
  address = each(0..=40)
  expect place(Machine { memory: 64, at: 30, read_at: address }, sizes(0, 0, 0))
    == Placement { read_at: address, sectors: 24, needs: max(30, address + 24) }
}

fn covers_kept(machine: Machine, start: Int, size: Int) -> Bool {
  for address in start..start + size {
    if machine.kept.any(kept => kept.first <= address <= kept.last) { return true }
  }

  false
}

// Tries every address, from the top.
fn plain_read(machine: Machine, memory: Int, header: Header, sectors: Int) -> Int? {
  program_end = machine.at + header.program_size
  if program_end > memory { return none }
  for address in reverse 0..memory {
    packed_end = address + 24 + header.stream_size
    if (machine.read_at is none or machine.read_at == address)
        and address % machine.align == 0
        and address + sectors * machine.sector <= memory
        and (packed_end >= program_end + header.margin or packed_end <= machine.at)
        and not covers_kept(machine, address, sectors * machine.sector) {
      return address
    }
  }

  none
}

// Folds generated numbers into a machine that's small enough to search by hand.
fn small_machine(at: u8, ranges: [(u16, u8)], steps: (u8, u8)) -> Machine {
  Machine {
    memory: 0,
    at,
    kept: ranges.map(((first, more)) => keep(first % 400, first % 400 + more % 20)),
    sector: 1 + steps.0 % 64,
    align: 1 + steps.1 % 32,
  }
}

test "agrees with trying every address and every memory" (
  lengths: (u8, u8, u8),
  at: u8,
  ranges: List<(u16, u8)>,
  steps: (u8, u8),
  spare: u8,
) {
  header = sizes(lengths.0 % 32, lengths.1 % 64, lengths.2 % 8)
  machine = small_machine(at, ranges, steps)

  if covers_kept(machine, at, header.program_size) {
    expect place(Machine { ..machine, memory: spare }, header) fails :covers_kept
    return
  }

  var sectors = 0, needs = 0
  while sectors * machine.sector < 24 + header.stream_size { sectors += 1 }
  while plain_read(machine, needs, header, sectors) is none { needs += 1 }

  for memory in [0, needs - 1, needs, needs + spare] {
    expected = plain_read(machine, memory, header, sectors)
    found = place(Machine { ..machine, memory }, header) catch misfit {
      expect expected is none and misfit == :needs(needs)
      continue
    }

    expect expected == found.read_at and found.sectors == sectors and found.needs == needs
  }
}

test "agrees with trying every memory, when the address is given" (
  lengths: (u8, u8, u8),
  at: u8,
  ranges: List<(u16, u8)>,
  steps: (u8, u8),
  given: u16,
  memory: u16,
) {
  header = sizes(lengths.0 % 32, lengths.1 % 64, lengths.2 % 8)
  shape = small_machine(at, ranges, steps)
  address = Int(given % 450).round_down(shape.align)
  machine = Machine { ..shape, memory: memory % 600, read_at: address }

  // If 600 bytes won't do, nothing will.
  var sectors = 0, needs = 0
  while sectors * machine.sector < 24 + header.stream_size { sectors += 1 }
  while needs < 600 and plain_read(machine, needs, header, sectors) is none { needs += 1 }

  if covers_kept(machine, at, header.program_size) {
    expect place(machine, header) fails :covers_kept
  } else if covers_kept(machine, address, sectors * machine.sector) {
    expect place(machine, header) fails :read_covers_kept
  } else if needs == 600 {
    expect place(machine, header) fails :read_in_the_way
  } else {
    expect place(Machine { ..machine, memory: needs - 1 }, header) fails :needs(needs)
    expect place(Machine { ..machine, memory: max(needs, machine.memory) }, header)
      == Placement { read_at: address, sectors, needs }
  }
}
