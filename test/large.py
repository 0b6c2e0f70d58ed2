#!/usr/bin/env python3
"""Packs and loads 2 MiB programs with the built tool, $PROGRAM, and times it.

Each image is also unpacked by a second loader, which moves one byte at a time and notes how near
its writes come to its reads.

Run it by `stet test --thorough --scripts`. Without --thorough it gets a development build, which
runs vector code a lane at a time, and is too slow to pass.
"""
import os
import random
import resource
import struct
import subprocess
import zlib
from pathlib import Path

SIZE = 2 << 20
MAX_CPU_SECONDS = 10

# The checksums of the images that the plain match finder and encoder make.
PLAIN_CHECKSUMS = {
    "made-up code": 0xD5EE73A4,
    "noise": 0xEFB903E1,
    "zeros": 0x5CBA36F3,
    "zeros, then noise": 0xFA4A8D4E,
    "one block, repeated": 0x9180970E,
    "Fibonacci word": 0x101E7909,
    "two letters": 0xA8243CBC,
    "short runs": 0x81D38384,
    "numbered records": 0x051F11EE,
    "long runs": 0x38C5E367,
}


def fill(next_piece):
    data = bytearray()
    while len(data) < SIZE:
        data += next_piece()
    return bytes(data[:SIZE])


def made_up_code(rng):
    """Routines built from stock idioms and addresses, with tables and padding between them."""
    addresses = [rng.randbytes(2) for _ in range(300)]
    idioms = [rng.randbytes(rng.randint(1, 9)) for _ in range(200)]

    def routine():
        body = [rng.choice(idioms) + rng.choice(addresses) for _ in range(rng.randint(3, 40))]
        return b"".join(body) + rng.randbytes(rng.randint(0, 30)) + bytes(rng.randint(0, 100))

    return fill(routine)


def fibonacci_word():
    shorter, longer = b"a", b"ab"
    while len(longer) < SIZE:
        shorter, longer = longer, longer + shorter
    return longer[:SIZE]


def programs(rng):
    """Yields each program's name, its bytes and the most that its stream may take."""
    block = rng.randbytes(65536)
    code = made_up_code(rng)

    # Deflate has Huffman coding too, so it should be a little ahead.
    yield "made-up code", code, len(zlib.compress(code, 9)) * 1.15
    yield "noise", rng.randbytes(SIZE), SIZE + 3 * 32
    yield "zeros", bytes(SIZE), 2 + 5 * 32
    yield "zeros, then noise", bytes(SIZE // 2) + rng.randbytes(SIZE // 2), SIZE // 2 + 2 + 8 * 16
    yield "one block, repeated", block * 32, 65536 + 3 + 5 * 31

    # Its chains are so dense that the search only sees a few hundred bytes back.
    yield "Fibonacci word", fibonacci_word(), 5 * SIZE // 300

    # These keep the chains full of matches that are too short to spare the next search.
    yield "two letters", fill(lambda: bytes([rng.choice(b"ab")])), SIZE // 3
    yield "short runs", fill(lambda: bytes(rng.randint(40, 94)) + rng.randbytes(1)), SIZE // 10
    yield "numbered records", fill(lambda: block[:90] + rng.randbytes(2)), SIZE // 10

    # Here a block can't guess the matches that it inherits, so several cores make corrections.
    runs = fill(lambda: bytes([rng.choice(b"ab")]) * rng.randint(500, 20000))
    yield "long runs", runs, 7 * SIZE // 500


def plain_unpack(stream):
    """Returns the program, and the lowest address at which the stream could start."""
    program = bytearray()
    read = start = 0

    def take(count):
        nonlocal read
        read += count
        return int.from_bytes(stream[read - count:read], "little")

    while read < len(stream):
        tag = take(1)
        if tag < 0x40:
            distance, length = 0, (take(2) if tag == 0x3F else tag) + 1
        elif tag < 0x80:
            distance = take(2) + 1
            length = (take(2) if tag == 0x7F else tag & 0x3F) + 3
        else:
            distance, length = ((tag & 15) << 8 | take(1)) + 1, (tag >> 4 & 7) + 3

        for _ in range(length):
            program.append(program[-distance] if distance else take(1))
            if len(program) - read > start:
                start = len(program) - read

    return program, start


def run(*arguments):
    """Runs the tool, and returns its CPU time, which a busy machine hardly changes."""
    before = sum(resource.getrusage(resource.RUSAGE_CHILDREN)[:2])
    subprocess.run([os.environ["PROGRAM"], *arguments], check=True, capture_output=True)
    seconds = sum(resource.getrusage(resource.RUSAGE_CHILDREN)[:2]) - before
    assert seconds < MAX_CPU_SECONDS, f"{arguments[0]} took {seconds:.1f} s (with --thorough?)"
    return seconds


for name, program, max_stream_size in programs(random.Random(1)):
    Path("boot").write_bytes(program)
    pack_seconds = run("pack", "boot", "boot.img")
    load_seconds = run("load", "boot.img", "loaded")
    assert Path("loaded").read_bytes() == program, name

    image = Path("boot.img").read_bytes()
    stream = image[24:]
    unpacked, start = plain_unpack(stream)
    margin = start + len(stream) - SIZE
    header = (b"IPB1", zlib.crc32(image[8:]), len(stream), SIZE, margin, zlib.crc32(program))
    assert unpacked == program, name
    assert struct.unpack("<4s5I", image[:24]) == header, name
    assert header[1] == PLAIN_CHECKSUMS[name], f"{name}: not the plain packer's image"
    assert len(stream) <= max_stream_size, f"{name}: {len(stream)} bytes"
    print(f"{name:20} {len(stream):8} bytes, margin {margin:2},",
          f"pack {pack_seconds:.2f} s, load {load_seconds:.3f} s")
