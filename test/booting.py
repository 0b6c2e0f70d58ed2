#!/usr/bin/env python3
"""Boots machines of real size with the built tool, $PROGRAM, and checks its time and memory."""
import os
import random
import resource
import struct
import subprocess
import zlib
from pathlib import Path

from samples import SIZE, made_up_code

TOOL = os.environ["PROGRAM"]
MOST = 1 << 32


def run(line):
    done = subprocess.run([TOOL, *line.split()], capture_output=True)
    return done.returncode, done.stdout, done.stderr.decode()


def sizes(line):
    code, output, message = run(line)
    assert code == 0, message
    return {name: int(size) for name, size in map(str.split, output.decode().splitlines())}


# Options may come before the files, and the output is still the one that may be written.
program = made_up_code(random.Random(3))
Path("boot").write_bytes(program)
shape = "--at 0x7c00 --keep 0-0x7bff --sector 512 --align 16"
assert run(f"pack --memory {MOST} {shape} boot boot.img")[0] == 0
image = Path("boot.img").read_bytes()
assert image == run("pack boot -")[1]

disk = image + b"\xe5" * (-len(image) % 512)
Path("disk.img").write_bytes(disk)
needs = sizes(f"info disk.img --memory {MOST} {shape}")["needs"]
assert run(f"info disk.img --memory {needs - 1} {shape}") == (
    1, b"", f"bootpack: it doesn't fit, and needs {needs} bytes\n")

read = sizes(f"info disk.img --memory {needs} {shape}")["read"]
memory = bytearray(needs)
memory[read:read + len(disk)] = disk
memory[0x7C00:0x7C00 + SIZE] = program
assert run(f"load --dump disk.img --memory {needs} {shape} dump")[0] == 0
assert Path("dump").read_bytes() == memory

# A given address may be the lowest that works, the highest, or below the program.
assert run(f"load --read {read} disk.img - --memory {needs} {shape} --dump") == (0, memory, "")
assert run(f"load disk.img - --memory {MOST} {shape} --read {read - 16}") == (
    1, b"", "bootpack: the image would be in the program's way\n")
chosen = sizes(f"info disk.img --memory {MOST} {shape}")
assert sizes(f"info disk.img --memory {MOST} {shape} --read {chosen['read']}") == {
    **chosen, "needs": MOST}
assert run(f"pack --read 0 boot low.img --memory {MOST} --at {MOST - SIZE}")[0] == 0
assert Path("low.img").read_bytes() == image
assert run(f"load low.img - --memory {MOST} --at {MOST - SIZE} --read 0") == (0, program, "")

# The largest memory is dumped whole.
with subprocess.Popen([TOOL, *f"load disk.img - --memory {MOST} {shape} --dump".split()],
                      stdout=subprocess.PIPE) as tool:
    assert tool.stdout.read(0x7C00 + SIZE) == bytes(0x7C00) + program
    for left in range(MOST - 0x7C00 - SIZE - len(disk), 0, -SIZE):
        assert tool.stdout.read(min(left, SIZE)) == bytes(min(left, SIZE))
    assert tool.stdout.read() == disk
assert tool.returncode == 0

# Both searches have to step over every one of these ranges, whose gaps are too small for the image.
Path("small").write_bytes(b"boot 70")
assert run("pack small small.img")[0] == 0
addresses = [7 + 30 * i for i in range(25_000)] + [MOST - 1 - 30 * i for i in range(10_000)]
lowest, highest = addresses[24_999] + 1, addresses[-1] - 32
random.Random(4).shuffle(addresses)
found = sizes(f"info small.img --memory {MOST} " + " ".join(f"--keep={a}-{a}" for a in addresses))
assert (found["read"], found["needs"]) == (highest, lowest + 32), found

# This valid stream of 330 KB unpacks to almost 4 GiB.
stream = b"\x00\x01" + b"\x7f\x00\x00\xff\xff" * 65_000
size = 1 + 65_538 * 65_000
checked = struct.pack("<4I", len(stream), size, 0, 0) + stream
Path("forged.img").write_bytes(b"IPB1" + struct.pack("<I", zlib.crc32(checked)) + checked)
assert run(f"load forged.img out --memory {MOST} --at {MOST} --align {MOST} --keep 0-0") == (
    1, b"", f"bootpack: it doesn't fit, and needs {2 * MOST + 24 + len(stream)} bytes\n")
assert run("info forged.img --memory 65536") == (
    1, b"", f"bootpack: it doesn't fit, and needs {size} bytes\n")
assert run(f"info forged.img --memory {MOST} --read {MOST}") == (
    1, b"", f"bootpack: it doesn't fit, and needs {MOST + 24 + len(stream)} bytes\n")
assert run(f"info forged.img --memory {MOST} --read 0") == (
    1, b"", "bootpack: the image would be in the program's way\n")
assert run(f"info /dev/zero --memory 1 --sector {MOST}") == (
    1, b"", "bootpack: it isn't a boot image\n")

usage = resource.getrusage(resource.RUSAGE_CHILDREN)
assert usage.ru_maxrss < 200_000, f"a run took {usage.ru_maxrss} KB"
assert usage.ru_utime < 10, f"the runs took {usage.ru_utime:.1f} s"
print(f"{usage.ru_maxrss} KB at most, {usage.ru_utime:.2f} s in all")
