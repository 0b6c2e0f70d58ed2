fn machine_of(line: Str) -> Machine? {
  cli.parse<Options>("bootpack", line.words().list()).machine()
}

test "the options describe a machine, or none" {
  expect machine_of("") is none
  expect machine_of("--memory 0") == Machine { memory: 0, at: 0, kept: [], sector: 1, align: 1 }

  kept: List<Kept> = [Kept { first: 9, last: 1 << 32 }, Kept { first: 3, last: 3 }]
  expect machine_of(
    "--keep 9-0x100000000 --align 010 --memory 4294967296 --keep 3-3 --at 0xfF --sector 0x80"
  ) == Machine { memory: 1 << 32, at: 255, kept, sector: 128, align: 10 }
}

test "--read may be any multiple of --align, even 0 or one beyond the memory" {
  address = each(0, 48, 1 << 32)
  expect machine_of("--read 0x{address.hex(1)} --align 16 --memory 9")
    == Machine { memory: 9, align: 16, read_at: address }
  expect machine_of("--memory 9 --read 7") == Machine { memory: 9, read_at: 7 }
  expect machine_of("--memory 99 --align 16 --read {each(1, 8, 47)}") fails _
}

test "a bad number is refused" {
  option = each("--memory=", "--at=", "--sector=", "--align=", "--read=", "--keep=0-")
  number = each(
    "",
    "0x",
    "0X1",
    "+1",
    "-1",
    "0x-1",
    "1_0",
    "1k",
    "ff",
    "0xg",
    "4294967297",
    "0x100000001",
    "0x10000000000000001",
  )
  expect machine_of("--memory 9 {option}{number}") fails _
}

test "so is a bad range, or a step of 0" {
  mistake = each("--keep 5", "--keep -5", "--keep 5-4", "--keep 1-2-3", "--sector 0", "--align 0x0")
  expect machine_of("--memory 9 {mistake}") fails _
}

test "an option needs --memory, even with its default value" {
  expect machine_of(each("--at 0", "--keep 0-0", "--sector 1", "--align 1", "--read 0")) fails _
}
