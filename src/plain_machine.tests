// A slow and obvious model of the computer, which shares no code with the loader. It moves one byte
// at a time, and marks each byte that's still to be read.

pub type Crash = stream_too_large | out_of_input | bad_address | clobbered_input

// The program may be written at `at..limit`.
type Machine {
  memory: List<u8>,
  is_unread: List<Bool>,
  at: Int,
  limit: Int,
  reading: Int,
  writing: Int,
}

fn Machine.next(edit self) -> Int {
  if @is_unread.get(@reading) != true { fail Crash.out_of_input }
  byte = @memory[@reading]
  @is_unread[@reading] = false
  @reading += 1
  Int(byte)
}

fn Machine.next_pair(edit self) -> Int {
  low = @next()
  low + 256 * @next()
}

fn Machine.put(edit self, byte: Int) {
  if @writing >= @limit { fail Crash.bad_address }
  if @is_unread[@writing] { fail Crash.clobbered_input }
  @memory[@writing] = u8(byte)
  @writing += 1
}

fn Machine.copy_literals(edit self, count: Int) {
  for _ in 0..count {
    byte = @next()
    @put(byte)
  }
}

fn Machine.repeat(edit self, distance: Int, count: Int) {
  for _ in 0..count {
    if @writing - distance < @at { fail Crash.bad_address }
    @put(@memory[@writing - distance])
  }
}

// Returns what the stream unpacks to in a memory of this size.
pub fn run(stream: [u8], memory_size: Int) -> List<u8> {
  start = memory_size - stream.size
  if start < 0 { fail Crash.stream_too_large }
  run_at(stream, start, 0, memory_size)
}

// The same, with the stream at `start`, and room for the program at `at..limit`.
pub fn run_at(stream: [u8], start: Int, at: Int, limit: Int) -> List<u8> {
  end = start + stream.size
  var machine = Machine {
    memory: List.filled_by(max(end, limit), address => stream.get(address - start) else 0xee),
    is_unread: List.filled_by(max(end, limit), address => start <= address < end),
    at,
    limit,
    reading: start,
    writing: at,
  }

  while machine.reading < end {
    tag = machine.next()
    match tag {
      0..=62 => machine.copy_literals(tag + 1)
      63 => {
        count = machine.next_pair() + 1
        machine.copy_literals(count)
      }
      64..=127 => {
        distance = machine.next_pair() + 1
        count = 3 + if tag == 127 { machine.next_pair() } else { tag - 64 }
        machine.repeat(distance, count)
      }
      else => {
        distance = (tag & 15) * 256 + machine.next() + 1
        machine.repeat(distance, ((tag >> 4) & 7) + 3)
      }
    }
  }

  copy machine.memory[at..machine.writing]
}
