// Turns a program into a boot image.
import crc
import ./commands { max_program_size }
import ./encoding
import ./image { Header }
import ./matches
import ./meaning
import ./shortest
import ./tracing

pub table Refusal | message: LogLine {
  too_large       | "an image can't hold a program of more than 2 GiB"
}

pub fn pack(program: [u8]) -> List<u8> fails Refusal {
  claim fails == (program.size > 1 << 31)

  // The header's margin is the smallest for the stream that follows it.
  claim if succeeds {
    result.load_le32(16) == meaning.margin(result[image.header_size..])
  }

  claim if succeeds { image.load(result) == program }

  // The margin is at most 3 bytes for each 64 KiB, and so is what the stream adds to the program.
  claim if succeeds { result.load_le32(16) <= 3 * program.size.ceil_div(65_536) }
  claim if succeeds {
    result.size <= image.header_size + program.size + 3 * program.size.ceil_div(65_536)
  }

  // No encoding of the matches that were found is shorter, and the stream is such an encoding.
  claim if succeeds {
    any matches.find(searched, _) returned blocks {
      searched == program
        and shortest.problem_of(blocks, program).is_best(result[image.header_size..])
    }
  }

  claim never panics
  claim terminates

  if program.size > max_program_size { fail :too_large }

  blocks = matches.find(program)
  spec problem = shortest.problem_of(blocks, program)
  proof shortest.true_matches_are_sound(problem, program)
  (stream, cuts) = encoding.cheapest(program, blocks)
  proof {
    meaning.what_writes_is_valid(stream, program, 0)
    shortest.is_no_worse_than_literals(problem, 0)
    shortest.shortest_is_best(problem, stream, program)
    shortest.margin_is_small(problem, stream, program, 0)
  }

  margin = tracing.smallest_margin(stream, program, cuts)
    else panic("the new stream doesn't unpack to the program")
  header = Header {
    stream_size: u32(stream.size),
    program_size: u32(program.size),
    margin: u32(margin),
    program_checksum: crc.crc32(0, program),
  }

  image.assemble(header, stream)
}
