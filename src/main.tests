// These tests run the real main on a simulated machine.
import server/scenarios {
  CommandResult, check_all_or_nothing, read_file, read_file_bytes, run_command, write_file,
}
import system { FakeDisk, FakeEnv, FakeStdin }

const program = "abababababab, abababababab!"

// Its commands take 3, 2, 3, 3 and 2 bytes.
const report = "program 27\npacked  13\nmargin  1\nmemory  28\n"

fn with_tool(scene: fn()) {
  files: List<(Str, [u8])> = [("boot", program), ("good.img", packed_program), ("out", "old")]
  scenarios.run(main, autostart: false, files: files, scene)
}

const packed_program: List<u8> = packer.pack(program) catch _ { panic("it isn't too large") }

fn refusal(exit_code: Int, message: Str) -> CommandResult {
  CommandResult { exit_code, stderr: "bootpack: {message}\n" }
}

test "pack, info and load" with scenarios {
  with_tool(() => {
    expect run_command("pack boot boot.img") == CommandResult { stderr: report }
    expect run_command("info boot.img") == CommandResult { stdout: report }
    expect run_command("load boot.img out") == CommandResult {}
    expect read_file("out") == program
  })
}

test "a dash is standard input or output" with scenarios {
  with_tool(() => {
    expect run_command("pack - out", input: program) == CommandResult { stderr: report }
    expect read_file_bytes("out") == packed_program
    expect run_command("load - -", input: packed_program) == CommandResult { stdout: program }
  })
}

test "an empty program's image is just the header" with scenarios {
  with_tool(() => {
    expect run_command("pack - empty.img", input: "")
      == CommandResult { stderr: "program 0\npacked  0\nmargin  0\nmemory  0\n" }
    expect read_file_bytes("empty.img")?.size == 24
    expect run_command("load empty.img out") == CommandResult {}
    expect read_file("out") == ""
  })
}

test "a refused image leaves the output alone" with scenarios {
  header = image.read_header(packed_program)
  stream = packed_program[image.header_size..]
  var damaged = packed_program
  damaged[30] ^= 1
  with_tool(() => {
    write_file("short.img", packed_program[..30])
    write_file("damaged.img", damaged)
    write_file("tight.img", image.assemble(Header { ..header, margin: 0 }, stream))

    expect run_command("load boot out") == refusal(1, "it isn't a boot image")
    expect run_command("load short.img out") == refusal(1, "the image is cut short")
    expect run_command("load damaged.img out") == refusal(1, "the image doesn't match its checksum")
    overrun = refusal(1, "a write would land on unread input or beyond the end of memory")
    expect run_command("load tight.img out") == overrun
    expect run_command("info tight.img") == overrun
    expect read_file("out") == "old"
  })
}

test "mistakes on the command line" with scenarios {
  with_tool(() => {
    expect run_command("pack x out") == refusal(2, "\"x\": no such file or folder")
    expect run_command("pack boot ./boot") == refusal(2, "the output would overwrite the input")
    expect read_file("boot") == program
    expect run_command("load good.img good.img")
      == refusal(2, "the output would overwrite the input")
    expect read_file_bytes("good.img") == packed_program
    expect run_command("pack boot").exit_code == 2
    expect run_command("--help").stdout.contains("usage")
  })
}

test "whatever fails, the output is the old file or the new one" with scenarios {
  with_tool(() => check_all_or_nothing(each("pack boot out", "load good.img out")))
}

// A Reader takes up to this much at a time, so it may get that far ahead.
const read_ahead = 65_536

test "whatever an input starts with, it's only read as far as its header says" (
  kept: u8,
  changed: u8,
  flipped_bits: u8,
) {
  var input = copy packed_program.first_items(kept)
  input.grow_by(4 * read_ahead, 0)
  input[changed % image.header_size] ^= flipped_bits
  stream_size = if input.starts_with("IPB1") { Int(input.load_le32(8)) } else { 0 }

  arguments: List<Text> = if each(true, false) { ["info", "-"] } else { ["load", "-", "-"] }
  with Env = FakeEnv { arguments, trusts_arguments: true },
      Stdin = FakeStdin.new(input),
      Fs, Disk, FileInfo, FileControl = FakeDisk.new() {
    expect main() == 1
    expect input.size - Stdin.input.size <= image.header_size + stream_size + read_ahead
  }
}
