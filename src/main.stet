// The command line. Only this module touches files.

must not panic

import cli
import io
import ./booting { Booted }
import ./commands { max_program_size }
import ./image { Header, SectorSize }
import ./in_place
import ./options { Options }
import ./packer
import ./placement { Machine, Misfit, Placement }

// Packs a boot program so that it can be unpacked over its own packed bytes.
// A file can be - for standard input or output.
type Command =
  // pack a program into an image
  | pack(program: cli.FileOrDash, image: cli.FileOrDash, Options)
  // unpack an image in place
  | load(image: cli.FileOrDash, program: cli.FileOrDash, Options, Output)
  // check that an image loads, and print its sizes and margin
  | info(image: cli.FileOrDash, Options)

data Output {
  dump: Bool,  // write the machine's whole memory, and not just the program
}

Command is cli.Cli

type OverwritesInput {}
type NoMemoryToDump {}

// Room that's never written takes no memory, and lets an image grow into its program where it is.
const reserved_size = 3 << 20

// Reads one byte more than a program may have, so that a larger one is refused and not cut down.
fn read_program(file: cli.FileOrDash) -> List<u8> {
  var reader = io.reader_or_stdin(file.path()), bytes = List<u8>()
  bytes.reserve_exact(reserved_size)
  read_up_to(max_program_size + 1, edit reader, edit bytes)
  bytes
}

// Reads one byte more than the header calls for, so that anything after its sectors is noticed.
fn read_image(file: cli.FileOrDash, sector: SectorSize = 1) -> List<u8> {
  claim if succeeds { result.size <= image.stated_size(result, sector) + 1 }
  claim if succeeds and image.holds_image(result, sector) { last io.Reader.fill(_, 1) returned 0 }

  var reader = io.reader_or_stdin(file.path()), bytes = List<u8>()
  bytes.reserve_exact(reserved_size)
  read_up_to(image.header_size, edit reader, edit bytes)
  if bytes.size < image.header_size { return bytes }  // The input has already ended.
  read_up_to(image.stated_size(bytes, sector) + 1, edit reader, edit bytes)
  bytes
}

// Adds to `bytes` until it has this size, or the input ends.
fn read_up_to(size: Size, edit reader: io.Reader, edit bytes: List<u8>) {
  require bytes.size <= size
  claim bytes.size <= size and (old bytes).is_prefix_of(bytes)
  claim if succeeds { bytes.size == size or last io.Reader.fill(_, 1) returned 0 }

  while bytes.size < size and reader.fill(1) > 0 {
    count = min(reader.buffered().size, size - bytes.size)
    bytes.extend(reader.buffered()[..count])
    reader.skip(count)
  }
}

// No path means a standard stream, which the shell may have redirected to any file.
fn refuse_to_overwrite(input: Path?, output: Path?) {
  from = io.stat(input else "/dev/stdin") else return
  to = io.stat(output else "/dev/stdout") else return

  // Both standard streams are often one terminal or socket, and writing there destroys nothing.
  is_two_way = (input is none or output is none) and from.kind is :char_device | :socket
  if from.is_same_file(to) and not is_two_way { fail OverwritesInput {} }
}

fn save(file: cli.FileOrDash, bytes: [u8]) { io.save_or_print(file.path(), add => add(bytes)) }

fn boot(file: cli.FileOrDash, machine: Machine) -> Booted {
  booting.boot(read_image(file, machine.sector), machine)
}

fn summary(header: Header, placed: Placement?) -> Text {
  sizes = """
    program {header.program_size}
    packed  {header.stream_size}
    margin  {header.margin}
    memory  {header.memory_size()}
    """
  found = placed else return sizes
  """
    {sizes}
    read    {found.read_at}
    sectors {found.sectors}
    needs   {found.needs}
    """
}

fn run(command: Command) {
  // Only a whole image, program or memory is saved, so a refusal leaves the output as it was.
  claim before save(_, bytes) {
    (last packer.pack returned packed and packed == bytes)
      or (last image.load returned loaded and loaded == bytes)
      or (last booting.boot returned booted
        and (booted.program() == bytes or booted.memory == bytes))
  }

  claim if fails Misfit(_) { save never called }
  claim never uses files except [files.read, save]

  // However long the input is, no more of it is held than it takes to see that it's too long.
  claim before packer.pack(program) { program.size <= (1 << 31) + 1 }
  claim before image.load(packed) { packed.size <= image.stated_size(packed) + 1 }
  claim before booting.boot(file, machine) {
    file.size <= image.stated_size(file, machine.sector) + 1
  }

  // But part of an input is never taken for the whole.
  claim if succeeds { last io.Reader.fill(_, 1) returned 0 }

  match command {
    :pack(input, output, given) => {
      refuse_to_overwrite(input.path(), output.path())
      packed = packer.pack(read_program(input))
      header = image.read_header(packed)
      placed = given.machine().map(machine => placement.place(machine, header))
      save(output, packed)

      // The image may be going to standard output.
      io.print_error(summary(header, placed))
    }
    :load(input, output, given, Output { dump }) => {
      if dump and given.memory is none { fail NoMemoryToDump {} }
      refuse_to_overwrite(input.path(), output.path())
      if given.machine() is some(machine) {
        booted = boot(input, machine)
        save(output, if dump { booted.memory[..] } else { booted.program() })
      } else {
        save(output, image.load(read_image(input)))
      }
    }
    :info(input, given) => {
      refuse_to_overwrite(input.path(), none)
      sizes = if given.machine() is some(machine) {
        booted = boot(input, machine)
        summary(booted.header, booted.placement)
      } else {
        packed = read_image(input)
        header = image.read_header(packed)
        _ = image.load(packed)
        summary(header, none)
      }

      io.write_stdout("{sizes}\n")
    }
  }
}

fn main() -> u8 {
  command = cli.read<Command>("bootpack", reject_repeats: true) catch e { return cli.report(e) }
  run(command) catch e {
    return match e {
      packer.Refusal(refusal) => io.report(1, "bootpack: {refusal.message}")
      image.Refusal(refusal) => io.report(1, "bootpack: {refusal.message}")
      in_place.Fault(fault) => io.report(1, "bootpack: {fault.message}")
      Misfit(:covers_kept) => io.report(1, "bootpack: the program would cover a kept address")
      Misfit(:read_covers_kept) => io.report(1, "bootpack: the read would cover a kept address")
      Misfit(:read_in_the_way) => io.report(1, "bootpack: the image would be in the program's way")
      Misfit(:needs(size)) => io.report(1, "bootpack: it doesn't fit, and needs {size} bytes")
      NoMemoryToDump(_) => io.report(2, "bootpack: --dump can only be used with --memory")
      OverwritesInput(_) => io.report(2, "bootpack: the output would overwrite the input")
      io.Error(error) => io.report(2, "bootpack: {error}")
    }
  }

  0
}
