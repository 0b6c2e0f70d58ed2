# In-Place Boot Packer

An imaginary floppy-disk computer has no room for its boot program both packed and unpacked. So it loads the packed bytes at the top of memory, and unpacks from address 0, over the bytes that it has used up. This tool packs a program with LZ77, and records the *margin*: the least memory beyond the program's own size that keeps the writes behind the reads. It also loads images, in one simulated memory of exactly that size.

## Running it

Build it with `stet build`, which writes tmp/main. Then:

    $ printf 'abababababab, abababababab!' > tmp/boot
    $ tmp/main pack tmp/boot tmp/boot.img
    program 27
    packed  13
    margin  1
    memory  28
    $ tmp/main load tmp/boot.img -
    abababababab, abababababab!

| Command | What it does |
|-|-|
| `pack PROGRAM IMAGE` | Writes the image, and prints its sizes in bytes on standard error. `packed` leaves out the 24-byte header. |
| `load IMAGE PROGRAM` | Unpacks the image in place, and writes the program. |
| `info IMAGE` | Checks that the image loads, and prints its sizes on standard output. |

A file can be `-` for standard input or output. The exit code is 1 if an image or a program is refused, and 2 for a wrong command line or a file that can't be read or written.

On 2 MiB, packing took from 0.1 s (zeros or noise) to 1.4 s (random text of two letters), and loading under 10 ms. Packing needs about 30 bytes of memory for each byte of the program, so 256 MiB took 70 s and 8 GB. The format stops at 2 GiB.

## How it works

| File in src/ | Its job |
|-|-|
| matches.stet | Finds matches through hash chains, in a 64 KiB window, trying 128 candidates at a position |
| encoding.stet | Chooses the shortest stream that those matches allow, by dynamic programming |
| commands.stet | Writes and reads the stream's commands. Their format is at the top |
| in_place.stet | Unpacks in place, and traces that to find the margin |
| image.stet | Checks and loads an image. The header's format is at the top |
| packer.stet | Puts those together to make an image |
| meaning.stet | Says what a stream means, for the proofs |

The margin is small, since no tail of the shortest stream is larger than it would be as literals: at most 3 bytes for each 64 KiB of program, rounded up. A program that ends in noise needs some, and one that compresses well to its end needs none.

## How sure it is

**Proved**
- Unpacking in place never writes on a byte that's still to be read, and gives the same bytes as unpacking into separate memory would.
- The margin that `pack` records is the smallest for its stream: a valid stream unpacks with that margin, and is refused with any less.
- No image makes the loader crash, loop forever or reach outside the simulated memory, short of the real machine running out of memory.
- An image loads exactly when its magic bytes, sizes and two checksums are right, its stream is valid, and its margin is enough and no larger than the stream.
- A good image is refused if it's cut short anywhere, or has any one byte changed. Wider damage is left to CRC-32, which misses about one case in four billion, and is no defense against forgery.

**Checked on every call**
- An image loads as exactly the program that was packed. `pack` loads each new image, and panics without writing it if it doesn't.

**Only tested**
- That this check always passes, and that the packer doesn't crash: on generated programs, and against a plain machine that moves one byte at a time.
- That the matches are real, and no encoding of them is shorter, against slow versions that try everything.
- The bound on the margin, the command line, and that an output file is saved whole or not at all.
- Speed. test/large.py times nine kinds of 2 MiB program, and checks their images with a second loader.
