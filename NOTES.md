# Notes

## Open questions
None.

## Rules that must always hold
1. Every program of up to 2 GiB packs, and loading its image gives back exactly that program, even one that won't compress.
2. With the recorded margin, no write lands on a packed byte that's still to be read.
3. The recorded margin is the smallest that works: one byte less isn't enough.
4. A truncated or damaged image is refused, and no image makes the loader crash, hang or touch anything outside the simulated memory.
5. No encoding of the matches that were found is shorter than the one that's chosen.
6. A megabyte or two packs in seconds, however repetitive it is.
7. Booting on a machine (`--memory`) never writes on a kept address, outside the memory, or on a packed byte that's still to be read. It leaves exactly the program at `--at`, over the file at `read`, and zeros everywhere else.
8. A good image is refused only if the machine has no place for it, and is read to the highest place. With `--read`, no other address counts as a place. It fits in `needs` bytes, and in no fewer.
9. An image that's cut short, or has any one of its own bytes changed, is refused on every machine, with or without filler. One that's cut short and then filled up to its sector's end counts as wider damage, and is left to the checksums.
10. A machine's options never change the image that `pack` writes.
11. An image that doesn't fit is refused before it's unpacked, without taking the memory that its header asks for. Only the file is held, to check it.
12. With `--read`, a boot that succeeds has read the file to exactly that address, and never to another.
13. Giving `--read` the address that the tool would have chosen changes nothing but, perhaps, `needs`.

## Other rules
- A program always packs to the same image, on any processor and any number of cores.
- An empty program is allowed. Its image is just the header.
- `pack` and `load` replace an existing output file. But every command refuses an output that's also its input, with exit code 2, even through a link or a redirected standard stream. It can't see the file behind a pipe, or undo a shell's `>`, which empties the file first.
- A refused image leaves the output file as it was.
- A run that's stopped while it saves may leave a hidden `.saving~` file beside the output. The next save there removes it.
- The stream is chosen for its size alone, even if another of the same size would need a smaller margin.
- A wrong length, a wrong image checksum and impossible sizes are all reported before a lack of room. Filler that stops partway through a sector is reported as an image that's too long.
- A `--read` address has to meet the same rules as one that the tool chooses. If its sectors cover a kept address, or its packed bytes are in the program's way, no memory would do. So that's exit code 1 with no `needs`, however small `--memory` is.
- Of several reasons not to fit, the first of these is reported: the program covers a kept address, the read covers one, the packed bytes are in the program's way, the memory is too small.
- A `--read` address beyond the memory is a lack of room, and not a wrong command line.
- An image is placed by the margin that it records. If a forged one records too little, it's refused only where a write would really land on unread input.
- On a machine, a forged stream may use only the program's own addresses, and its refusal calls those "memory".
- A number has no sign, spaces or `_`. Its `0x` is in lower case, and its digits may be in either.
- Only `--keep` may be repeated. Any other option that's given twice is exit code 2, and so is `--dump` on `pack` or `info`.
- An empty program covers no address, so `--at` may be a kept one, but may not be above `--memory`.
