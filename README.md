# In-Place Boot Packer

An imaginary floppy-disk computer has no room for its boot program both packed and unpacked. So it loads the packed bytes at the top of memory, and unpacks from address 0, over the bytes that it has used up. This tool packs a program with LZ77, and records the *margin*: the least memory beyond the program's own size that keeps the writes behind the reads. It also loads images, in one simulated memory of exactly that size. Given a real machine's memory map and sector size, it says where the image goes, and boots it there.

## Running it

Build it with `stet build`, which writes tmp/main. Then:

    $ printf 'abababababab, abababababab!' > tmp/boot
    $ tmp/main pack tmp/boot tmp/boot.img
    program 27
    packed  13
    margin  1
    memory  28
    $ tmp/main load tmp/boot.img -
    abababababab, abababababab!

| Command | What it does |
|-|-|
| `pack PROGRAM IMAGE` | Writes the image, and prints its sizes in bytes on standard error. `packed` leaves out the 24-byte header. |
| `load IMAGE PROGRAM` | Unpacks the image in place, and writes the program. |
| `info IMAGE` | Checks that the image loads, and prints its sizes on standard output. |

A file can be `-` for standard input or output. The exit code is 1 if an image or a program is refused, and 2 for a wrong command line or a file that can't be read or written.

## Fitting a machine

Each command takes these options. The others all need `--memory`, and none changes the image. Numbers are decimal, or hexadecimal after `0x`, up to 4,294,967,296.

| Option | What it says |
|-|-|
| `--memory SIZE` | The addresses are 0 to SIZE - 1. |
| `--at ADDRESS` | Where the program starts. The default is 0. |
| `--keep FIRST-LAST` | Addresses never to be written, both ends included. It may be repeated. |
| `--sector SIZE` | The drive reads whole sectors of this size. The default is 1. |
| `--align SIZE` | The read starts at a multiple of this. The default is 1. |
| `--read ADDRESS` | Where the image's first byte is read to, which has to be a multiple of `--align`. The default is the highest address that will do. |
| `--dump` | For `load` only: write the whole memory, which is zeros, with the file at `read` and the program over that. |

    $ tmp/main info tmp/boot.img --memory 0x400 --at 0x100 --keep 0-0xff --keep 0x2f8-0x3ff --sector 128 --align 16
    program 27
    packed  13
    margin  1
    memory  28
    read    624
    sectors 1
    needs   384

The image's sectors, header included, are read to `read`. That's the highest aligned address where they're within the memory and cover nothing kept, and where the packed bytes end at least the margin past the program's end, or else at or below its start. `needs` is the smallest `--memory` that would do. If it doesn't fit, the exit code is 1, and the message says what it needs, or that the program covers a kept address.

If your ROM always reads to one address, give that as `--read`. It may be above or below the program, and has to meet the same rules. `needs` is then the smallest `--memory` for that address. No memory will do if the read would cover a kept address, or the packed bytes would be in the program's way, so the message says that instead.

With `--sector`, the file may have filler to exactly the end of its last sector, as it comes back from a floppy.

## Speed

On four cores with AVX-512, a 2 MiB program took 7 to 35 ms to pack and 5 to 7 ms to load, including saving the file. The slowest that was found, runs of zeros between copies of one byte, took 160 ms. Packing takes half as long again with only AVX2, and three times as long on one core. `STET_CORES` limits how many it uses.

Packing 2 MiB needed 14 to 28 MB of memory, and loading it 4.5 MB. A large program needs 3 to 9 bytes for each of its own. At 256 MiB, noise took 3 s and 1.3 GB, a random mix of 16 byte values took 4 s and 2.2 GB, and the slowest kind took 29 s. `pack` stops at 2 GiB.

A boot takes real memory for the program and two copies of the file, however large `--memory` is. A 2 GiB program in a 950 MB image took 5 s and 3.9 GB on a 4 GiB machine, or 6 s with `--dump`. An image that doesn't fit is held once, to check its length and checksum.

bench/make_load.py makes twelve programs of 2 MiB, and bench/time_load.py compares builds on them.

## How it works

| File in src/ | Its job |
|-|-|
| chains.stet | Builds hash chains, each laid out in order |
| search.stet | Finds matches through those chains, in a 64 KiB window, among 128 candidates at a position |
| sweep.stet | Finds the short matches for 64 positions at once, where searching each would be slower |
| matches.stet | Shares the search among the cores, in blocks of 128 KiB |
| match_table.stet | Holds the matches |
| costs.stet | Finds the least that the rest of the program can cost from each position, by dynamic programming |
| encoding.stet | Writes the shortest stream, by following those costs |
| rows.stet | Has helpers for vector code |
| commands.stet | Writes and reads the stream's commands. Their format is at the top |
| in_place.stet | Unpacks in place |
| tracing.stet | Traces the unpacking, to find the margin and check the stream |
| image.stet | Checks and loads an image. The header's format is at the top |
| packer.stet | Puts those together to make an image |
| options.stet | Reads a machine from the command line |
| placement.stet | Finds where a machine should read an image to, and the memory that it needs |
| booting.stet | Loads an image in a machine's memory |
| meaning.stet | Says what a stream means, for the proofs |
| shortest.stet | Says what the shortest stream for some matches is, and proves the facts that costs.stet rests on |
| proofs/ | Has the other modules' lemmas |

`stet doc FILE --code` prints a file without its proofs.

The margin is small, since no tail of the shortest stream is larger than it would be as literals: at most 3 bytes for each 64 KiB of program, rounded up. A program that ends in noise needs some, and one that compresses well to its end needs none.

## How sure it is

**Proved**

The proofs are about the source code. They assume that your computer has enough memory, that Stet's compiler and libraries are right, and that work on several cores gives the result of doing it in order.

They cover packing, loading and booting, but little of the command around those. That it reads your options rightly, uses the machine that they describe, and prints and saves the right things is only tested.

Below, the *stream* is an image's packed bytes, and a *good* image is one that loads without `--memory`.

Packing:
- Every program of up to 2 GiB packs, and a larger one is refused. Packing never crashes or loops forever.
- The image is good, and loads as exactly the program that was packed.
- The recorded margin is the smallest for that stream: it unpacks with that much spare memory, and not with less.
- The margin is at most 3 bytes for each 64 KiB of program, rounded up. So is the amount by which a stream can be larger than its program.
- Every match that's found is real, and no encoding of those matches is shorter than the stream. Two are kept at each position: one within 4 KiB for the two-byte repeat, and one for the other repeats. An encoding may use any part of them, and literals anywhere. How good the matches are is only tested.

Loading, with or without `--memory`:
- Unpacking in place never writes on a byte that's still to be read, and gives the same bytes as unpacking into separate memory would.
- No image makes the loader crash, loop forever or reach outside the simulated memory. But without `--memory`, a forged one of 330 KB can ask for 4 GiB of that memory, and a larger one for up to 8 GiB.
- A good image is refused if it's cut short anywhere, or if any one of its bytes is changed, whatever filler follows that. Wider damage is left to CRC-32, and so is an image that's cut and then filled up again. CRC-32 misses about one case in four billion, and is no defense against forgery.

Loading without `--memory`:
- An image loads exactly when its magic bytes, sizes and two checksums are right, its stream is valid, and its margin is enough and no larger than the stream.

Booting with `--memory`:
- `read` is the highest address that the rules in "Fitting a machine" allow. With `--read`, the file is read to that address and never to another.
- A good image boots whenever those rules give it a place. It has one in `needs` bytes, and in no fewer. The rules trust the recorded margin, so a forged image that records too little may boot on one machine and be refused on another.
- Giving `--read` the address that would have been chosen changes nothing but, perhaps, `needs`.
- A boot leaves exactly the program at `--at`, what's left of the file at `read`, and zeros elsewhere.
- No boot changes a kept address, even for a forged image that's then refused.
- A wrong length or image checksum is reported before a lack of room. An image that doesn't fit is refused before the machine's memory is taken.

The command:
- It never crashes.
- It only saves a finished image, program or dump, and saves nothing when it says that the image doesn't fit.
- It only succeeds once it has read its input to the end.
- It gives the packer at most one byte past 2 GiB. It gives the loader at most one byte past the size in the header, rounded up to whole sectors.

**Checked on every call**
- While `pack` traces the margin, it compares what each command would write with the program, and would panic without saving the image if they differed. It's proved that the trace accepts every valid stream of the program, and that the packer writes one, so this only guards against a fault in the compiler or the machine.

**Only tested**
- That the packer finds the same matches and writes the same bytes as the plain versions in src/plain_matches.tests and src/plain_encoding.tests, with many sizes of block. That's what shows that the search misses nothing it should find, and how ties are broken.
- That the stream is no longer than if any form of repeat could use either match. A version that tries everything is compared with the real encoder, on programs of up to about 5,000 bytes.
- That the format which the proofs use is the documented one, against examples worked by hand and a plain machine that moves one byte at a time.
- That the image is the same on any processor and any number of cores. test/machines.py tries one to four cores, this processor's vectors, a build without AVX-512 and one without vectors. It can't try more cores than the machine has, another architecture, or the optimized code for a processor without AVX2.
- The command line, the machine that its options describe, that each command checks the fit on that machine, the sizes that it prints, which of several reasons it gives for refusing a `--read` address, that `--dump` chooses what's saved, that the options don't change the image, and that it reads the right file unchanged and writes the right one.
- That an output file is saved whole or not at all, and that no command overwrites its input. Standard error isn't checked, so don't redirect it to the input.
- That reading stops as soon as an input is too long. test/oversized.py also packs a program of exactly 2 GiB, which needs 6 GB of memory.
- The time and real memory that a boot takes. test/booting.py tries a 4 GiB machine, and 35,000 kept ranges.
- Speed. test/large.py times eleven kinds of 2 MiB program, and checks their images with a second loader. Run it by `stet test --thorough --scripts`, since without `--thorough` it gets a development build, which is too slow to pass.
