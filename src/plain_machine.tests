// A slow and obvious model of the computer, which shares no code with the loader. It moves one byte
// at a time, and marks each byte that's still to be read.

pub type Crash = stream_too_large | out_of_input | bad_address | clobbered_input

type Machine { memory: List<u8>, is_unread: List<Bool>, reading: Int, writing: Int = 0 }

fn Machine.next(edit self) -> Int {
  byte = @memory.get(@reading) else fail Crash.out_of_input
  @is_unread[@reading] = false
  @reading += 1
  Int(byte)
}

fn Machine.next_pair(edit self) -> Int {
  low = @next()
  low + 256 * @next()
}

fn Machine.put(edit self, byte: Int) {
  if @writing >= @memory.size { fail Crash.bad_address }
  if @is_unread[@writing] { fail Crash.clobbered_input }
  @memory[@writing] = u8(byte)
  @writing += 1
}

fn Machine.copy_literals(edit self, count: Int) {
  for _ in 0..count {
    byte = @next()
    @put(byte)
  }
}

fn Machine.repeat(edit self, distance: Int, count: Int) {
  for _ in 0..count {
    byte = @memory.get(@writing - distance) else fail Crash.bad_address
    @put(byte)
  }
}

// Returns what the stream unpacks to in a memory of this size.
pub fn run(stream: [u8], memory_size: Int) -> List<u8> {
  start = memory_size - stream.size
  if start < 0 { fail Crash.stream_too_large }
  var machine = Machine {
    memory: concat([List.filled(start, u8(0xee)), stream]),
    is_unread: List.filled_by(memory_size, at => at >= start),
    reading: start,
  }

  while machine.reading < memory_size {
    tag = machine.next()
    match tag {
      0..=62 => machine.copy_literals(tag + 1)
      63 => {
        count = machine.next_pair() + 1
        machine.copy_literals(count)
      }
      64..=127 => {
        distance = machine.next_pair() + 1
        count = 3 + if tag == 127 { machine.next_pair() } else { tag - 64 }
        machine.repeat(distance, count)
      }
      else => {
        distance = (tag & 15) * 256 + machine.next() + 1
        machine.repeat(distance, ((tag >> 4) & 7) + 3)
      }
    }
  }

  copy machine.memory[..machine.writing]
}
