// Turns a program into a boot image.
import crc
import ./commands { max_program_size }
import ./encoding
import ./image { Header }
import ./matches
import ./meaning
import ./shortest
import ./tracing

pub table Refusal | message: LogLine {
  too_large       | "an image can't hold a program of more than 2 GiB"
}

pub fn pack(program: [u8]) -> List<u8> fails Refusal {
  claim fails == (program.size > 1 << 31)

  // The header's margin is the smallest for the stream that follows it.
  claim if succeeds {
    result.load_le32(16) == meaning.margin(result[image.header_size..])
  }

  // This holds because the trace checks every byte.
  claim if succeeds { image.load(result) == program }

  if program.size > max_program_size { fail :too_large }

  blocks = matches.find(program)
  proof shortest.true_matches_are_sound(shortest.problem_of(blocks, program), program)
  (stream, cuts) = encoding.cheapest(program, blocks)
  margin = tracing.smallest_margin(stream, program, cuts)
    else panic("the new stream doesn't unpack to the program")
  header = Header {
    stream_size: u32(stream.size),
    program_size: u32(program.size),
    margin: u32(margin),
    program_checksum: crc.crc32(0, program),
  }

  image.assemble(header, stream)
}
