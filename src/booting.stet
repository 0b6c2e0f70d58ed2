// Boots a simulated machine: reads a file into its memory, and unpacks the program there.

must not panic

import ./image { Header, holds_image, own_bytes }
import ./in_place { Layout }
import ./meaning
import ./placement { Machine, Misfit, Placement, is_best, is_place, place }

pub data Booted { header: Header, placement: Placement, at: Size, memory: List<u8> }
  where at + header.program_size <= memory.size

pub fn Booted.program(self) -> [u8] { @memory[@at..@at + @header.program_size] }

pub fn boot(file: [u8], machine: Machine) -> Booted fails image.Refusal | Misfit | in_place.Fault {
  spec packed = own_bytes(file)
  claim if succeeds {
    holds_image(file, machine.sector) and image.has_its_program(packed)
  }

  claim if succeeds {
    result.header == image.header_of(file) and result.at == machine.at
  }

  claim if succeeds { is_best(result.placement, machine, result.header) }
  claim if succeeds { result.program() == meaning.unpacked([], packed[24..]) }

  // Apart from the program, the memory holds the file where it was read, and zeros.
  claim if succeeds {
    result.memory.size == machine.memory and every address in 0..machine.memory {
      machine.at <= address < machine.at + result.header.program_size
        or result.memory[address] == (file.get(address - result.placement.read_at) else 0)
    }
  }

  // Whatever the rules for placing say, what's kept is as it was.
  claim if succeeds {
    every kept in machine.kept {
      every address in kept.first..=kept.last { (result.memory.get(address) else 0) == 0 }
    }
  }

  // Even for an image that's then refused, the only addresses that can change are free ones.
  claim before read_in(bytes, address, size) {
    size == machine.memory and address + bytes.size <= size and machine.is_free(address, bytes.size)
  }

  // A machine that has its own address to read to never has the file read to another.
  claim if machine.read_at is some(given) and succeeds { result.placement.read_at == given }
  claim before read_in(_, address, _) { machine.read_at is none or machine.read_at == address }

  claim before in_place.unpack_at(_, layout) {
    layout.limit <= machine.memory and machine.is_free(layout.at, layout.limit - layout.at)
  }

  // A good image is only refused if it has no place.
  claim if fails and holds_image(file, machine.sector) and image.is_consistent(packed) {
    every address: Int {
      not is_place(address, machine.memory, machine, image.header_of(file))
    }
  }

  // Damage is reported before a lack of room, and that before any memory is taken.
  claim if not holds_image(file, machine.sector) { fails image.Refusal }
  claim if fails Misfit(_) { read_in never called }
  claim terminates

  header = image.read_header(file, machine.sector)
  placement = place(machine, header)
  var memory = read_in(file, placement.read_at, machine.memory)

  layout = Layout {
    at: machine.at,
    limit: machine.at + header.program_size,
    start: placement.read_at + image.header_size,
    end: placement.read_at + header.image_size(),
  }

  size = in_place.unpack_at(edit memory, layout)
  header.check(memory[machine.at..machine.at + size])
  Booted { header, placement, at: machine.at, memory }
}

// Zeros that are never written take no real memory, so a large machine costs no more than a small.
fn read_in(file: [u8], address: Size, memory_size: Size) -> List<u8> {
  require address + file.size <= memory_size

  var memory = List.filled(memory_size, u8(0))
  memory[address..address + file.size].copy_from(file)
  memory
}

// Giving a machine the address that would have been chosen changes nothing but `needs`.
pub proof fn the_chosen_address_may_be_given(file: [u8], machine: Machine, given: Machine) {
  require machine.read_at is none, Machine { ..given, read_at: none } == machine

  // Even a forged image boots on both or on neither, and a bad stream has the same fault.
  spec header = image.header_of(file)
  claim if place(machine, header) succeeds and given.read_at == place(machine, header).read_at {
    (boot(file, given) succeeds) == (boot(file, machine) succeeds)
      and if boot(file, machine) fails in_place.Fault(fault) {
        boot(file, given) fails in_place.Fault(same) and same == fault
      }
  }

  claim if boot(file, machine) succeeds and given.read_at == boot(file, machine).placement.read_at {
    chosen = boot(file, machine)
    booted = boot(file, given)
    booted.header == chosen.header
      and booted.memory == chosen.memory
      and booted.program() == chosen.program()
      and booted.placement == Placement { ..chosen.placement, needs: booted.placement.needs }
  }
}
