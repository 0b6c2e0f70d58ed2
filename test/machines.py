#!/usr/bin/env python3
"""Checks that a program packs to the same image on any number of cores, and with any vectors.

$PROGRAM uses the widest vectors that this processor has. Two more builds stand in for other
processors: one leaves out AVX-512, and a development build uses no vectors at all.
"""
import os
import platform
import random
import subprocess
from pathlib import Path

from samples import programs

MAIN = Path(__file__).resolve().parent.parent / "src" / "main.stet"

# Five blocks and part of a sixth don't divide evenly among any of these numbers of cores.
SIZE = 5 * (1 << 17) + 12_345
CORES = [1, 2, 3, 4]


def build(option):
    path = Path(option.strip("-")).resolve()
    subprocess.run(["stet", "build", MAIN, option, "-o", path], check=True)
    return path


def run(tool, cores, command, data):
    environment = {**os.environ, "STET_CORES": str(cores)}
    return subprocess.run([tool, command, "-", "-"], input=data, env=environment,
                          check=True, capture_output=True).stdout


machines = [(os.environ["PROGRAM"], cores) for cores in CORES] + [(build("--dev"), 4)]
if platform.machine() == "x86_64":
    narrow = build("--no-avx512")
    machines += [(narrow, cores) for cores in CORES]

for name, whole, _ in programs(random.Random(2)):
    program = whole[len(whole) // 3:][:SIZE]
    expected = run(*machines[0], "pack", program)
    for machine in machines:
        assert run(*machine, "pack", program) == expected, (name, machine)
        assert run(*machine, "load", expected) == program, (name, machine)
