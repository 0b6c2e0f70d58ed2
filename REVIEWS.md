# Reviews

## 2027-01-06, at d127966

This second review looked where the one below didn't, at the same code. One small bug was found, and it needs a closed standard input. The bug below is still there.

### Bugs

1. **A closed standard input, given as `/dev/stdin`, is packed as an empty program.**
   - Input:

         printf 'abababababab, abababababab!' > boot
         tmp/main pack boot boot.img
         tmp/main pack /dev/stdin boot.img <&-

   - Right answer: exit code 2, with `boot.img` left as it was. README.md gives that code for "a file that can't be read". `pack - boot.img <&-` does get it, and `cat /dev/stdin <&-` fails too.
   - What it did: it printed `program 0`, exited with 0, and replaced the good image with an empty one of 24 bytes. `/dev/fd/0` does the same.

### For the owner to decide

- **May a save remove a leftover `.saving~` file that is its own input?** NOTES.md says that the next save removes such a file. With a good image put under the name that a killed save of `out` had left, `load .out.19f79b1921bbcfff.saving~ out` exited with 0, and its input was gone. A save to another name leaves the file alone, so this is unlikely to be met.

### What was tried

- 7,592 made-up programs of up to 2 MiB, and 687 real executables and scripts of up to 8 MiB, against a separate model in C. It follows plain hash chains, and takes the cheapest of every length of every command. Each stream was exactly as short as the model's, and each margin was what a byte-by-byte trace gave. Lengths and distances were at the edges of the commands, windows and blocks, and `STET_CORES` was 1 to 4, or 64.
- Each of those images was booted with `--read` at the nearest allowed address above or below the program, most with filler. Every byte of every dump was right.
- A search for slow and memory-hungry programs of 2 MiB, by mutating the worst so far, 700 in all. The slowest is two 8-byte words with the same first half, in random order. It took 1.0 s on one core and 0.29 s on four, where README.md's slowest kind took 0.8 s and 0.23 s. The hungriest took 27 MB, and 9 bytes for each of its own at 256 MiB, as README.md says.
- 3,000 images with a floppy's damage: sectors swapped, repeated or blanked, a byte dropped, or the end cut and filled up again. Also every cut within the header, filled up with three kinds of byte. All were refused.
- A terminal as input, nonblocking pipes with the program stopped and continued, numbered descriptors, a partly read standard input, `..` through links, a deleted working folder, names that are 255 bytes long or aren't UTF-8, file modes, a small stack, too few descriptors, and odd values of `STET_CORES`.

Not tried: a block device, and files that the user may not read or write, since the review ran as root.

## 2027-01-06, at ee6f521

One bug was found, and it's harmless. Packing, loading and placing gave no wrong answer.

### Bugs

1. **`--dump` is accepted twice.**
   - Input:

         printf 'abababababab, abababababab!' > boot
         tmp/main pack boot boot.img
         tmp/main load boot.img out --memory 100 --dump --dump

   - Right answer: exit code 2, with `out` left as it was. NOTES.md says "Only `--keep` may be repeated. Any other option that's given twice is exit code 2", and `--at 0 --at 0` does get that.
   - What it did: exit code 0, and `out` was replaced by the 100-byte dump.

### For the owner to decide

- **Should `pack` refuse to run when standard error is its input?** `pack boot boot.img 2>> boot` adds the four lines of sizes to the program, and `2<> boot` writes them over it. Both exit with 0, and the image is right. A refusal's message lands there too, so `info boot.img --memory 1 2>> boot.img` spoils a good image. NOTES.md refuses an output that's also the input "even through a link or a redirected standard stream", but that's only so for standard output.
- **Is it acceptable that the input can still be lost through the shell?** NOTES.md names both ways. `pack boot - > boot` exits with 2, but the shell has already emptied the program. `cat boot | pack - boot` replaces the program with its image, from which `load` got it back.

Two other gaps are as the owner has already settled them. A forged image that records too small a margin boots on some machines, and can fail in the `needs` bytes that it's said to fit. Without `--memory`, a forged image of 325 KB took 4 GB before it was refused.

### What was tried

- 12,000 small programs on random machines, against a separate model that tries every address and moves one byte at a time. They had `--read` at both edges of the program's way, memory one byte either side of `needs`, filler, kept ranges, empty programs, and forged margins and streams. The sizes, dumps and reasons for not fitting all agreed. Cut and changed copies of the images that booted were all refused.
- 3,000 programs of up to 2 MiB, of ten kinds, most of them repetitive, with sizes and periods at the edges of the blocks, windows and commands. Each loaded exactly, was refused with a margin of one less, and packed to the same image on one core as on several. The slowest took 0.8 s on one core, about the same as the slowest kind in README.md.
- The limits: 2 GiB of noise (packed in 31 s and 9.6 GB, and loaded exactly, with and without `--read`), one byte more, a 4 GiB dump to a file, and a 4 GiB sector.
- Files: links, odd names, pipes, input that arrives in pieces, an image packed again, two images joined, closed and full streams, an input replaced while it's read, twelve saves to one name at once, and saves that were killed or ran out of room. No output file was left half written.
- Odd numbers, repeated options, and options before and between the files.
