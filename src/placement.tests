fn sizes(stream_size: u32, program_size: u32, margin: u32) -> Header {
  Header { stream_size, program_size, margin, program_checksum: 0 }
}

// This image takes 37 bytes.
const small = sizes(13, 84, 1)

fn keep(first: Address, last: Address) -> Kept { Kept { first, last } }

test "places, worked by hand" {
  kept: List<Kept> = [keep(0x2f8, 0x3ff), keep(0, 0xff)]
  expect place(Machine { memory: 0x400, at: 0x100, kept, sector: 128, align: 16 }, small)
    == Placement { read_at: 624, sectors: 1, needs: 432 }

  // There's no room for the margin, so the image goes below the program, which covers its filler.
  expect place(Machine { memory: 256, at: 172, sector: 64 }, small)
    == Placement { read_at: 135, sectors: 1, needs: 256 }

  expect place(Machine { memory: 99, at: 4, sector: 16 }, small) fails :needs(100)
}

test "a program on a kept address is refused as that, even beyond the memory" {
  machine = Machine { memory: each(0, 1024), at: 16, kept: [keep(99, 99)] }
  expect place(machine, small) fails :covers_kept
}

test "a range beyond the memory counts toward what's needed" {
  expect place(Machine { memory: 84, kept: [keep(84, 499)] }, small) fails :needs(537)
}

test "an empty program covers nothing, but has to end within the memory" {
  empty = sizes(0, 0, 0)
  expect place(Machine { memory: 30, at: 30, kept: [keep(28, 40)] }, empty)
    == Placement { read_at: 4, sectors: 24, needs: 30 }
  expect place(Machine { memory: 30, at: 31 }, empty) fails :needs(31)
}

test "an image may need more than any machine has" {
  most = max_number
  machine = Machine { memory: most, kept: [keep(84, most)], sector: most, align: most }
  expect place(machine, small) fails :needs(0x3_0000_0000)

  largest = sizes(0xffff_ffff, 0xffff_ffff, 0xffff_ffff)
  expect place(Machine { ..machine, at: most, kept: [] }, largest) fails :needs(0x4_0000_0000)
}

fn covers_kept(machine: Machine, start: Int, size: Int) -> Bool {
  for address in start..start + size {
    if machine.kept.any(kept => kept.first <= address <= kept.last) { return true }
  }

  false
}

// Tries every address, from the top.
fn plain_read(machine: Machine, memory: Int, header: Header, sectors: Int) -> Int? {
  program_end = machine.at + header.program_size
  if program_end > memory { return none }
  for address in reverse 0..memory {
    packed_end = address + 24 + header.stream_size
    if address % machine.align == 0
        and address + sectors * machine.sector <= memory
        and (packed_end >= program_end + header.margin or packed_end <= machine.at)
        and not covers_kept(machine, address, sectors * machine.sector) {
      return address
    }
  }

  none
}

test "agrees with trying every address and every memory" (
  lengths: (u8, u8, u8),
  at: u8,
  ranges: List<(u16, u8)>,
  steps: (u8, u8),
  spare: u8,
) {
  header = sizes(lengths.0 % 32, lengths.1 % 64, lengths.2 % 8)
  machine = Machine {
    memory: 0,
    at,
    kept: ranges.map(((first, more)) => keep(first % 400, first % 400 + more % 20)),
    sector: 1 + steps.0 % 64,
    align: 1 + steps.1 % 32,
  }

  if covers_kept(machine, at, header.program_size) {
    expect place(Machine { ..machine, memory: spare }, header) fails :covers_kept
    return
  }

  var sectors = 0, needs = 0
  while sectors * machine.sector < 24 + header.stream_size { sectors += 1 }
  while plain_read(machine, needs, header, sectors) is none { needs += 1 }

  for memory in [0, needs - 1, needs, needs + spare] {
    expected = plain_read(machine, memory, header, sectors)
    found = place(Machine { ..machine, memory }, header) catch misfit {
      expect expected is none and misfit == :needs(needs)
      continue
    }

    expect expected == found.read_at and found.sectors == sectors and found.needs == needs
  }
}
