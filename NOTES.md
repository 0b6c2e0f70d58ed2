# Notes

## Open questions
- SPEC.md doesn't say whether the image's header has to fit in the simulated memory. Here it doesn't: the loader reads the header first, to learn how much memory to use, and only the packed bytes go in. The margin counts neither the header nor the loader's own code.
- SPEC.md gives no size for the machine's memory, so `load` and `info` use what the header asks for. A forged image of 330 KB takes 4 GiB, and loads if it's valid, though `pack` stops at 2 GiB. Should the loader have a limit?
- An image with bytes after its stream is refused, so one that's read back from a floppy in whole sectors won't load. Should padding be ignored? Then bytes that were added by accident would go unnoticed.
- The stream is chosen for its size alone, and the margin is the smallest for that stream. Another of the same size may need less: `bbcaabbbbbc` gets a margin of 1, where 0 is possible. Should ties go to the smaller margin? That would change some images.

## Rules that must always hold
1. Every program of up to 2 GiB packs, and loading its image gives back exactly that program, even one that won't compress.
2. With the recorded margin, no write lands on a packed byte that's still to be read.
3. The recorded margin is the smallest that works: one byte less isn't enough.
4. A truncated or damaged image is refused, and no image makes the loader crash, hang or touch anything outside the simulated memory.
5. No encoding of the matches that were found is shorter than the one that's chosen.
6. A megabyte or two packs in seconds, however repetitive it is.

## Other rules
- A program always packs to the same image, on any processor and any number of cores.
- An empty program is allowed. Its image is just the header.
- `pack` and `load` replace an existing output file. But every command refuses an output that's also its input, with exit code 2, even through a link or a redirected standard stream. It can't see the file behind a pipe, or undo a shell's `>`, which empties the file first.
- A refused image leaves the output file as it was.
- A run that's stopped while it saves may leave a hidden `.saving~` file beside the output. The next save there removes it.
