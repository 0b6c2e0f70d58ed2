// Decides where a machine's drive should read an image to. The packed bytes have to end far enough
// above the program for the writes to stay behind the reads, or else at or below its start.
//
//                at                     | margin |
//   |            | program              |                            |
//                    | header | packed bytes     | filler |
//                    read

must not panic

import ./image { Header }

pub const max_number = 1 << 32
pub type Address = Int where 0 <= it <= max_number
pub type Step = Int where 1 <= it <= max_number

// Addresses that are never written. Both ends are included.
pub data Kept { first: Address, last: Address } where first <= last

pub data Machine {
  memory: Address,
  at: Address = 0,
  kept: List<Kept> = [],
  sector: Step = 1,
  align: Step = 1,
  read_at: Address? = none,  // the only address that its ROM can read to
} where (read_at else 0) % align == 0

// `needs` is the smallest memory that would do.
pub data Placement { read_at: Size, sectors: Size, needs: Size }

// More memory only helps with the last of these.
pub type Misfit = covers_kept | read_covers_kept | read_in_the_way | needs(Size)

// Returns the highest place for the image. A machine with a `read_at` has no place but that.
pub fn place(machine: Machine, header: Header) -> Placement fails Misfit {
  claim if succeeds { is_best(result, machine, header) }
  claim (fails :covers_kept) == not machine.is_free(machine.at, header.program_size)
  claim if fails :needs(size) {
    size > machine.memory and is_least_memory(size, machine, header)
  }

  claim if fails :read_covers_kept {
    machine.read_at is some(address) and not machine.is_free(address, read_size(machine, header))
  }

  claim if fails :read_in_the_way {
    machine.read_at is some(address) and not can_unpack_from(address, machine, header)
  }

  // It's only refused if there's no place at all.
  claim if fails {
    every address: Int { not is_place(address, machine.memory, machine, header) }
  }

  claim terminates

  if machine.keeps_any(machine.at, header.program_size) { fail :covers_kept }

  size = header.image_size().round_up(machine.sector)
  if machine.read_at is some(address) {
    if machine.keeps_any(address, size) { fail :read_covers_kept }
    (below, above) = nearest_reads(machine, header)
    if below < address < above { fail :read_in_the_way }
  }

  lowest = machine.read_at else lowest_read(machine, header, size)
  needs = max(machine.at + header.program_size, lowest + size)
  prove is_place(lowest, needs, machine, header)
  if needs > machine.memory { fail :needs(needs) }

  read_at = machine.read_at else highest_read(machine, header, size)
  Placement { read_at, sectors: size / machine.sector, needs }
}

fn Machine.keeps_any(self, start: Int, size: Size) -> Bool {
  @kept.any(kept => kept.overlaps(start, size))
}

fn Kept.overlaps(self, start: Int, size: Size) -> Bool {
  size > 0 and @first - size < start <= @last
}

// The bytes in an image's sectors.
type ReadSize = Int where 1 <= it <= 3 * max_number

// The lowest address that the image could be read to, in a memory with no end.
fn lowest_read(machine: Machine, header: Header, size: ReadSize) -> Int {
  claim 0 <= result <= 4 * max_number and suits(result, size, machine, header)
  claim every lower in 0..result { not suits(lower, size, machine, header) }

  // In this order, stepping over one range can't land on an earlier one.
  ranges = machine.kept.sorted_by(kept => kept.last)
  var address = step_up(0, machine, header)
  for done, kept in ranges {
    // The address would do if nothing were kept.
    invariant 0 <= address <= 4 * max_number and can_unpack_from(address, machine, header)

    // It's clear of the ranges so far.
    invariant every earlier in ranges[..done] { earlier.is_outside(address, size) }

    // None that was stepped over would do.
    invariant every lower in 0..address { not suits(lower, size, machine, header) }

    if kept.overlaps(address, size) { address = step_up(kept.last + 1, machine, header) }
  }

  address
}

// The highest address that the image could be read to. It's negative if there's none.
fn highest_read(machine: Machine, header: Header, size: ReadSize) -> Int {
  spec top = machine.memory - size
  claim result <= top and suits(result, size, machine, header)
  claim every higher in result + 1..=top { not suits(higher, size, machine, header) }

  ranges = machine.kept.sorted_by(kept => -kept.first)
  var address = step_down(machine.memory - size, machine, header)
  for done, kept in ranges {
    // The address would do if nothing were kept.
    invariant address <= top and can_unpack_from(address, machine, header)

    // It's clear of the ranges so far.
    invariant every earlier in ranges[..done] { earlier.is_outside(address, size) }

    // None that was stepped over would do.
    invariant every higher in address + 1..=top { not suits(higher, size, machine, header) }

    if kept.overlaps(address, size) { address = step_down(kept.first - size, machine, header) }
  }

  address
}

// The nearest address at or above `from` that would do if nothing were kept.
fn step_up(from: Int, machine: Machine, header: Header) -> Int {
  require 0 <= from <= max_number + 1
  claim from <= result <= 4 * max_number and can_unpack_from(result, machine, header)
  claim every lower in from..result { not can_unpack_from(lower, machine, header) }

  (below, above) = nearest_reads(machine, header)
  address = from.round_up(machine.align)
  if below < address < above { above.round_up(machine.align) } else { address }
}

// The same, at or below `from`.
fn step_down(from: Int, machine: Machine, header: Header) -> Int {
  require -3 * max_number <= from
  claim result <= from and can_unpack_from(result, machine, header)
  claim every higher in result + 1..=from { not can_unpack_from(higher, machine, header) }

  (below, above) = nearest_reads(machine, header)
  address = from.round_down(machine.align)
  proof rounding_down_skips_no_multiple(from, machine.align)
  if below < address < above { below.round_down(machine.align) } else { address }
}

proof fn rounding_down_skips_no_multiple(from: Int, step: Step) {
  require -3 * max_number <= from
  claim every higher in from.round_down(step) + 1..=from { higher % step != 0 }
}

// The image would be in the program's way at any address between these two.
fn nearest_reads(machine: Machine, header: Header) -> (Int, Int) {
  below = machine.at - header.image_size()
  (below, below + header.memory_size())
}

// The rest of this file states the rules for the claims. It calls none of the code above.

pub spec fn Kept.is_outside(self, start: Int, size: Int) -> Bool {
  size <= 0 or @last < start or start + size <= @first
}

pub spec fn Machine.is_free(self, start: Int, size: Int) -> Bool {
  every kept in @kept { kept.is_outside(start, size) }
}

pub spec fn read_size(machine: Machine, header: Header) -> Int {
  (24 + Int(header.stream_size)).round_up(machine.sector)
}

pub spec fn can_unpack_from(address: Int, machine: Machine, header: Header) -> Bool {
  end = address + 24 + header.stream_size
  address % machine.align == 0
    and (end >= machine.at + header.program_size + header.margin or end <= machine.at)
}

pub spec fn suits(address: Int, size: Int, machine: Machine, header: Header) -> Bool {
  can_unpack_from(address, machine, header) and machine.is_free(address, size)
}

// Whether the machine could boot by reading the image to this address, if it had this much memory.
pub spec fn is_place(address: Int, memory: Int, machine: Machine, header: Header) -> Bool {
  size = read_size(machine, header)
  (machine.read_at is none or machine.read_at == address)
    and machine.at + header.program_size <= memory
    and machine.is_free(machine.at, header.program_size)
    and 0 <= address <= memory - size
    and suits(address, size, machine, header)
}

pub spec fn is_least_memory(memory: Int, machine: Machine, header: Header) -> Bool {
  (any address: Int { is_place(address, memory, machine, header) })
    and every address: Int, less: Int {
      if less < memory { not is_place(address, less, machine, header) }
    }
}

pub spec fn is_best(placement: Placement, machine: Machine, header: Header) -> Bool {
  is_place(placement.read_at, machine.memory, machine, header)
    and placement.sectors * machine.sector == read_size(machine, header)
    and is_least_memory(placement.needs, machine, header)
    and every higher: Int {
      if higher > placement.read_at { not is_place(higher, machine.memory, machine, header) }
    }
}

// Giving a machine the address that would have been chosen changes nothing but `needs`.
pub proof fn the_chosen_address_may_be_given(machine: Machine, given: Machine, header: Header) {
  require machine.read_at is none, Machine { ..given, read_at: none } == machine
  claim if place(machine, header) succeeds and given.read_at == place(machine, header).read_at {
    placed = place(given, header)
    placed == Placement { ..place(machine, header), needs: placed.needs }
  }
}
