# Reviews

## 2027-01-06, at ee6f521

One bug was found, and it's harmless. Packing, loading and placing gave no wrong answer.

### Bugs

1. **`--dump` is accepted twice.**
   - Input:

         printf 'abababababab, abababababab!' > boot
         tmp/main pack boot boot.img
         tmp/main load boot.img out --memory 100 --dump --dump

   - Right answer: exit code 2, with `out` left as it was. NOTES.md says "Only `--keep` may be repeated. Any other option that's given twice is exit code 2", and `--at 0 --at 0` does get that.
   - What it did: exit code 0, and `out` was replaced by the 100-byte dump.

### For the owner to decide

- **Should `pack` refuse to run when standard error is its input?** `pack boot boot.img 2>> boot` adds the four lines of sizes to the program, and `2<> boot` writes them over it. Both exit with 0, and the image is right. A refusal's message lands there too, so `info boot.img --memory 1 2>> boot.img` spoils a good image. NOTES.md refuses an output that's also the input "even through a link or a redirected standard stream", but that's only so for standard output.
- **Is it acceptable that the input can still be lost through the shell?** NOTES.md names both ways. `pack boot - > boot` exits with 2, but the shell has already emptied the program. `cat boot | pack - boot` replaces the program with its image, from which `load` got it back.

Two other gaps are as the owner has already settled them. A forged image that records too small a margin boots on some machines, and can fail in the `needs` bytes that it's said to fit. Without `--memory`, a forged image of 325 KB took 4 GB before it was refused.

### What was tried

- 12,000 small programs on random machines, against a separate model that tries every address and moves one byte at a time. They had `--read` at both edges of the program's way, memory one byte either side of `needs`, filler, kept ranges, empty programs, and forged margins and streams. The sizes, dumps and reasons for not fitting all agreed. Cut and changed copies of the images that booted were all refused.
- 3,000 programs of up to 2 MiB, of ten kinds, most of them repetitive, with sizes and periods at the edges of the blocks, windows and commands. Each loaded exactly, was refused with a margin of one less, and packed to the same image on one core as on several. The slowest took 0.8 s on one core, about the same as the slowest kind in README.md.
- The limits: 2 GiB of noise (packed in 31 s and 9.6 GB, and loaded exactly, with and without `--read`), one byte more, a 4 GiB dump to a file, and a 4 GiB sector.
- Files: links, odd names, pipes, input that arrives in pieces, an image packed again, two images joined, closed and full streams, an input replaced while it's read, twelve saves to one name at once, and saves that were killed or ran out of room. No output file was left half written.
- Odd numbers, repeated options, and options before and between the files.
