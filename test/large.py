#!/usr/bin/env python3
"""Packs and loads 2 MiB programs with the built tool, $PROGRAM, and times it.

Each image is also unpacked by a second loader, which moves one byte at a time and notes how near
its writes come to its reads.

Run it by `stet test --thorough --scripts`. Without --thorough it gets a development build, which
runs vector code a lane at a time, and is too slow to pass.
"""
import os
import random
import resource
import struct
import subprocess
import zlib
from pathlib import Path

from samples import SIZE, programs

MAX_CPU_SECONDS = 10

# The checksums of the images that the plain match finder and encoder make.
PLAIN_CHECKSUMS = {
    "made-up code": 0xD5EE73A4,
    "noise": 0xEFB903E1,
    "zeros": 0x5CBA36F3,
    "zeros, then noise": 0xFA4A8D4E,
    "one block, repeated": 0x9180970E,
    "Fibonacci word": 0x101E7909,
    "two letters": 0xA8243CBC,
    "short runs": 0x81D38384,
    "numbered records": 0x051F11EE,
    "long runs": 0x38C5E367,
    "runs between one byte": 0x09A230F5,
}


def plain_unpack(stream):
    """Returns the program, and the lowest address at which the stream could start."""
    program = bytearray()
    read = start = 0

    def take(count):
        nonlocal read
        read += count
        return int.from_bytes(stream[read - count:read], "little")

    while read < len(stream):
        tag = take(1)
        if tag < 0x40:
            distance, length = 0, (take(2) if tag == 0x3F else tag) + 1
        elif tag < 0x80:
            distance = take(2) + 1
            length = (take(2) if tag == 0x7F else tag & 0x3F) + 3
        else:
            distance, length = ((tag & 15) << 8 | take(1)) + 1, (tag >> 4 & 7) + 3

        for _ in range(length):
            program.append(program[-distance] if distance else take(1))
            if len(program) - read > start:
                start = len(program) - read

    return program, start


def run(*arguments):
    """Runs the tool, and returns its CPU time, which a busy machine hardly changes."""
    before = sum(resource.getrusage(resource.RUSAGE_CHILDREN)[:2])
    subprocess.run([os.environ["PROGRAM"], *arguments], check=True, capture_output=True)
    seconds = sum(resource.getrusage(resource.RUSAGE_CHILDREN)[:2]) - before
    assert seconds < MAX_CPU_SECONDS, f"{arguments[0]} took {seconds:.1f} s (with --thorough?)"
    return seconds


for name, program, max_stream_size in programs(random.Random(1)):
    Path("boot").write_bytes(program)
    pack_seconds = run("pack", "boot", "boot.img")
    load_seconds = run("load", "boot.img", "loaded")
    assert Path("loaded").read_bytes() == program, name

    image = Path("boot.img").read_bytes()
    stream = image[24:]
    unpacked, start = plain_unpack(stream)
    margin = start + len(stream) - SIZE
    header = (b"IPB1", zlib.crc32(image[8:]), len(stream), SIZE, margin, zlib.crc32(program))
    assert unpacked == program, name
    assert struct.unpack("<4s5I", image[:24]) == header, name
    assert header[1] == PLAIN_CHECKSUMS[name], f"{name}: not the plain packer's image"
    assert len(stream) <= max_stream_size, f"{name}: {len(stream)} bytes"
    print(f"{name:20} {len(stream):8} bytes, margin {margin:2},",
          f"pack {pack_seconds:.2f} s, load {load_seconds:.3f} s")
