"""Writes TICKET.md's twelve 2 MiB programs into a folder.

    python3 bench/make_load.py FOLDER [EXECUTABLE...]

Each executable, of 2 MiB or more, takes the place of one of the six made-up programs of machine code.
"""
import random
import struct
import sys
from pathlib import Path

SIZE = 2 << 20


def fill(next_piece):
    data = bytearray()
    while len(data) < SIZE:
        data += next_piece()
    return data[:SIZE]


def made_up_code(rng, instruction_count):
    """Recurring instructions with varied addresses, among text, tables and zero padding."""
    instructions = [(rng.randbytes(rng.randint(1, 6)), rng.choice([0, 0, 1, 2, 4]))
                    for _ in range(instruction_count)]
    weights = [1 / (rank + 1) for rank in range(instruction_count)]
    words = [bytes(rng.choices(b"etaoinshrdlucmfwyp", k=rng.randint(2, 9))) for _ in range(400)]

    def section():
        kind, base = rng.random(), rng.randrange(1 << 20)
        if kind < 0.7:
            chosen = rng.choices(instructions, weights, k=rng.randint(20, 400))
            return b"".join(opcode + struct.pack("<I", base + rng.randrange(4096))[:address_size]
                            for opcode, address_size in chosen)
        if kind < 0.8:
            return b" ".join(rng.choices(words, k=rng.randint(10, 200)))
        if kind < 0.9:
            step = rng.randint(1, 64)
            return b"".join(struct.pack("<I", base + step * i) for i in range(rng.randint(8, 200)))
        return bytes(rng.randint(4, 1000))

    return fill(section)


def picture(rng, color_count):
    return bytes(rng.choices(rng.sample(range(256), color_count), k=SIZE))


def sectors(rng):
    sector = bytearray(rng.randbytes(512))

    def changed():
        sector[rng.randrange(512)] = rng.randrange(256)
        return sector

    return fill(changed)


def programs(rng, executables):
    for i, path in enumerate(executables):
        yield f"code-real-{i}", Path(path).read_bytes()[:SIZE]
    for count in [40, 200, 1000, 20, 100, 500][:6 - len(executables)]:
        yield f"code-{count}", made_up_code(rng, count)
    yield "picture-2", picture(rng, 2)
    yield "picture-7", picture(rng, 7)
    yield "long-runs", fill(lambda: rng.randbytes(1) * rng.randint(500, 20_000))
    yield "short-runs", fill(lambda: bytes(rng.randint(3, 60)) + bytes([rng.randint(1, 255)]))
    yield "sectors", sectors(rng)
    yield "noise", rng.randbytes(SIZE)


for name, program in programs(random.Random(1), sys.argv[2:]):
    Path(sys.argv[1], name).write_bytes(program)
