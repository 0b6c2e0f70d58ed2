// These tests run the real main on a simulated machine.
import server/scenarios {
  CommandResult, check_all_or_nothing, read_file, read_file_bytes, run_command, write_file,
}
import system { FakeDisk, FakeEnv, FakeStdin }

const program = "abababababab, abababababab!"

// Its commands take 3, 2, 3, 3 and 2 bytes.
const report = "program 27\npacked  13\nmargin  1\nmemory  28\n"

fn with_tool(scene: fn()) {
  files: List<(Str, [u8])> = [("boot", program), ("good.img", packed_program), ("out", "old")]
  scenarios.run(main, autostart: false, files: files, scene)
}

const packed_program: List<u8> = packer.pack(program) catch _ { panic("it isn't too large") }

fn refusal(exit_code: Int, message: Str) -> CommandResult {
  CommandResult { exit_code, stderr: "bootpack: {message}\n" }
}

test "pack, info and load" with scenarios {
  with_tool(() => {
    expect run_command("pack boot boot.img") == CommandResult { stderr: report }
    expect run_command("info boot.img") == CommandResult { stdout: report }
    expect run_command("load boot.img out") == CommandResult {}
    expect read_file("out") == program
  })
}

test "a dash is standard input or output" with scenarios {
  with_tool(() => {
    expect run_command("pack - out", input: program) == CommandResult { stderr: report }
    expect read_file_bytes("out") == packed_program
    expect run_command("load - -", input: packed_program) == CommandResult { stdout: program }
  })
}

test "an empty program's image is just the header" with scenarios {
  with_tool(() => {
    expect run_command("pack - empty.img", input: "")
      == CommandResult { stderr: "program 0\npacked  0\nmargin  0\nmemory  0\n" }
    expect read_file_bytes("empty.img")?.size == 24
    expect run_command("load empty.img out") == CommandResult {}
    expect read_file("out") == ""
  })
}

test "a refused image leaves the output alone" with scenarios {
  header = image.read_header(packed_program)
  stream = packed_program[image.header_size..]
  var damaged = packed_program
  damaged[30] ^= 1
  with_tool(() => {
    write_file("short.img", packed_program[..30])
    write_file("damaged.img", damaged)
    write_file("tight.img", image.assemble(Header { ..header, margin: 0 }, stream))

    expect run_command("load boot out") == refusal(1, "it isn't a boot image")
    expect run_command("load short.img out") == refusal(1, "the image is cut short")
    expect run_command("load damaged.img out") == refusal(1, "the image doesn't match its checksum")
    overrun = refusal(1, "a write would land on unread input or beyond the end of memory")
    expect run_command("load tight.img out") == overrun
    expect run_command("info tight.img") == overrun
    expect read_file("out") == "old"
  })
}

test "mistakes on the command line" with scenarios {
  with_tool(() => {
    expect run_command("pack x out") == refusal(2, "\"x\": no such file or folder")
    expect run_command("pack boot ./boot") == refusal(2, "the output would overwrite the input")
    expect read_file("boot") == program
    expect run_command("load good.img good.img")
      == refusal(2, "the output would overwrite the input")
    expect read_file_bytes("good.img") == packed_program
    expect run_command("pack boot").exit_code == 2
    expect run_command("--help").stdout.contains("usage")
  })
}

test "whatever fails, the output is the old file or the new one" with scenarios {
  with_tool(
    () => check_all_or_nothing(
      each("pack boot out", "load good.img out", "load good.img out --memory 99 --dump")
    )
  )
}

// A Reader takes up to this much at a time, so it may get that far ahead.
const read_ahead = 65_536

test "whatever an input starts with, it's only read as far as its header says" (
  kept: u8,
  changed: u8,
  flipped_bits: u8,
) {
  var input = copy packed_program.first_items(kept)
  input.grow_by(4 * read_ahead, 0)
  input[changed % image.header_size] ^= flipped_bits
  stream_size = if input.starts_with("IPB1") { Int(input.load_le32(8)) } else { 0 }

  arguments: List<Text> = if each(true, false) { ["info", "-"] } else { ["load", "-", "-"] }
  with Env = FakeEnv { arguments, trusts_arguments: true },
      Stdin = FakeStdin.new(input),
      Fs, Disk, FileInfo, FileControl = FakeDisk.new() {
    expect main() == 1
    expect input.size - Stdin.input.size <= image.header_size + stream_size + read_ahead
  }
}

const long_program = "ab".repeat(40) + "END!"
const long_image: List<u8> = packer.pack(long_program) catch _ { panic("it isn't too large") }
const long_report = "program 84\npacked  13\nmargin  1\nmemory  85\n"

fn zeros(count: Size) -> Text { "\0".repeat(count) }

test "on a machine, pack and info say where the image goes" with scenarios {
  machine = "--memory 0x400 --at 0x100 --keep 0x2f8-0x3ff --keep 0-0xff --sector 128 --align 16"
  sizes = long_report + "read    624\nsectors 1\nneeds   432\n"
  with_tool(() => {
    write_file("boot", long_program)
    expect run_command("pack boot boot.img {machine}") == CommandResult { stderr: sizes }
    expect read_file_bytes("boot.img") == long_image
    expect run_command("info boot.img {machine}") == CommandResult { stdout: sizes }
    expect run_command("load boot.img - {machine}") == CommandResult { stdout: long_program }
    expect run_command("info boot.img --memory 256 --at 172 --sector 64")
      == CommandResult { stdout: long_report + "read    135\nsectors 1\nneeds   256\n" }
  })
}

test "what doesn't fit prints no sizes, and leaves the output alone" with scenarios {
  command =
    each("pack boot out", "pack boot -", "load boot.img out", "load boot.img -", "info boot.img")
  with_tool(() => {
    write_file("boot", long_program)
    write_file("boot.img", long_image)
    expect run_command("{command} --memory 99 --at 4 --sector 16")
      == refusal(1, "it doesn't fit, and needs 100 bytes")
    expect run_command("{command} --memory 1024 --at 16 --keep 99-99")
      == refusal(1, "the program would cover a kept address")
    expect run_command("{command} --memory 639 --at 256 --sector 128 --read 512")
      == refusal(1, "it doesn't fit, and needs 640 bytes")
    expect run_command("{command} --memory 1024 --keep 639-639 --sector 128 --read 512")
      == refusal(1, "the read would cover a kept address")
    expect run_command("{command} --memory 1024 --read 47")
      == refusal(1, "the image would be in the program's way")
    expect read_file("out") == "old"
  })
}

// An image with filler, as it comes back from a floppy.
const disk: List<u8> = concat([
  "IPB1",
  [2],
  "pn<",
  [8, 0, 0, 0, 7, 0, 0, 0, 1, 0, 0, 0, 0x12],
  ">K\t",
  [6],
  "boot 70",
  "~".repeat(16),
])

test "a dump has what's left of the file, and the program" with scenarios {
  with_tool(() => {
    write_file("boot.img", long_image)
    expect run_command("load boot.img - --memory 101 --at 4 --sector 16 --dump")
      == CommandResult { stdout: zeros(4) + long_program + "D!" + zeros(11) }

    write_file("disk.img", disk)
    expect run_command("load disk.img out --memory 72 --at 2 --keep 10-19 --sector 24 --dump")
      == CommandResult {}
    expect read_file_bytes("out") == concat([zeros(2), "boot 70", zeros(15), disk])
  })
}

test "--read puts the image above or below the program, and doesn't change it" with scenarios {
  machine = "--memory 0x400 --at 0x100 --keep 0-0xff --sector 128 --align 16 --read 0x200"
  sizes = long_report + "read    512\nsectors 1\nneeds   640\n"
  with_tool(() => {
    write_file("boot", long_program)
    expect run_command("pack boot boot.img {machine}") == CommandResult { stderr: sizes }
    expect read_file_bytes("boot.img") == long_image
    expect run_command("info boot.img {machine}") == CommandResult { stdout: sizes }
    expect run_command("load boot.img - {machine}") == CommandResult { stdout: long_program }
    expect run_command("info boot.img --memory 1024 --at 256 --sector 64 --read 0")
      == CommandResult { stdout: long_report + "read    0\nsectors 1\nneeds   340\n" }
  })
}

test "a dump has the file at --read" with scenarios {
  with_tool(() => {
    write_file("boot.img", long_image)
    expect run_command("load boot.img - --memory 101 --at 4 --read 56 --dump")
      == CommandResult { stdout: zeros(4) + long_program + "\u{3}END!" + zeros(8) }

    write_file("disk.img", disk)
    expect run_command("load disk.img out --memory 72 --at 2 --sector 24 --read 12 --dump")
      == CommandResult {}
    expect read_file_bytes("out") == concat([zeros(2), "boot 70", zeros(3), disk, zeros(12)])
  })
}

test "filler needs --sector, and has to end where the sector does" with scenarios {
  too_long = refusal(1, "the image is longer than its header says")
  file = concat([packed_program, zeros(99)])
  with_tool(() => {
    expect run_command("load - - --memory 99 --sector 16", input: file[..48]).stdout == program
    expect run_command("load - - --memory 99", input: file[..48]) == too_long
    expect run_command("load - -", input: file[..48]) == too_long
    for size in [38, 47, 49, 64] {
      expect run_command("load - - --memory 0 --sector 16", input: file[..size]) == too_long
    }
  })
}

test "mistakes in a machine's options" with scenarios {
  line = each(
    "info good.img --at 16",
    "load good.img out --dump",
    "info good.img --memory 99 --dump",
    "pack boot out --memory 99 --dump",
    "pack boot out --memory 99 --sector 0",
    "pack boot out --memory x --memory 99",
    "info good.img --read 512",
    "info good.img --memory 1024 --align 16 --read 520",
    "pack boot out --memory 1024 --read 512 --read 512",
    "load good.img out --memory 1024 --read 0x",
  )

  with_tool(() => {
    outcome = run_command(line)
    expect outcome.exit_code == 2 and outcome.stdout == "" and read_file("out") == "old"
  })
}
