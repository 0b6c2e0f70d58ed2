// The command line. Only this module touches files.

must not panic

import cli
import io
import ./image { Header }
import ./in_place
import ./packer

// Packs a boot program so that it can be unpacked over its own packed bytes.
// A file can be - for standard input or output.
type Command =
  | pack(program: cli.FileOrDash, image: cli.FileOrDash)  // pack a program into an image
  | load(image: cli.FileOrDash, program: cli.FileOrDash)  // unpack an image in place
  | info(image: cli.FileOrDash)  // check that an image loads, and print its sizes and margin

Command is cli.Cli

type OverwritesInput {}

// Room that's never written takes no memory, and lets an image grow into its program where it is.
const reserved_size = 3 << 20

fn read_all(file: cli.FileOrDash) -> List<u8> {
  var reader = io.reader_or_stdin(file.path()), bytes = List<u8>()
  bytes.reserve_exact(reserved_size)
  while reader.next() is some(piece) { bytes.extend(piece) }
  bytes
}

// Returns the input's bytes, unless saving the output would destroy them.
fn read_input(input: cli.FileOrDash, output: cli.FileOrDash) -> List<u8> {
  if input.path() is some(from) and output.path() is some(to) and io.is_same_file(from, to) {
    fail OverwritesInput {}
  }

  read_all(input)
}

fn save(file: cli.FileOrDash, bytes: [u8]) { io.save_or_print(file.path(), add => add(bytes)) }

fn summary(header: Header) -> Text {
  """
    program {header.program_size}
    packed  {header.stream_size}
    margin  {header.margin}
    memory  {header.memory_size()}
    """
}

fn run(command: Command) {
  // Only a whole image or a whole program is saved, so a refusal leaves the output as it was.
  claim before save(_, bytes) {
    (last packer.pack returned packed and packed == bytes)
      or (last image.load returned loaded and loaded == bytes)
  }

  claim never uses files except [files.read, save]

  // However long the input is, no more of it is held than it takes to see that it's too long.
  claim before packer.pack(program) { program.size <= (1 << 31) + 1 }
  claim before image.load(packed) { packed.size <= image.stated_size(packed) + 1 }

  match command {
    :pack(input, output) => {
      packed = packer.pack(read_input(input, output))
      save(output, packed)

      // The image may be going to standard output.
      io.print_error(summary(image.read_header(packed)))
    }
    :load(input, output) => save(output, image.load(read_input(input, output)))
    :info(input) => {
      packed = read_all(input)
      header = image.read_header(packed)
      _ = image.load(packed)
      io.write_stdout("{summary(header)}\n")
    }
  }
}

fn main() -> u8 {
  command = cli.read<Command>("bootpack") catch e { return cli.report(e) }
  run(command) catch e {
    return match e {
      packer.Refusal(refusal) => io.report(1, "bootpack: {refusal.message}")
      image.Refusal(refusal) => io.report(1, "bootpack: {refusal.message}")
      in_place.Fault(fault) => io.report(1, "bootpack: {fault.message}")
      OverwritesInput(_) => io.report(2, "bootpack: the output would overwrite the input")
      io.Error(error) => io.report(2, "bootpack: {error}")
    }
  }

  0
}
