#!/usr/bin/env python3
"""Checks that the built tool, $PROGRAM, refuses an input that's too long without reading it all.

Each input goes through a pipe, which shows how much of it the tool took. The largest program is
packed too, which needs 6 GB of memory, and the optimized build of `stet test --thorough --scripts`.
"""
import os
import subprocess
from pathlib import Path

MIB = 1 << 20
MAX_PROGRAM_SIZE = 2048 * MIB


def run(arguments, start, zero_count):
    """Offers `start` and then zeros. Returns the exit code, the message and if zeros were left."""
    tool = subprocess.Popen([os.environ["PROGRAM"], *arguments], bufsize=0,
                            stdin=subprocess.PIPE, stderr=subprocess.PIPE)
    zeros = bytes(MIB)
    try:
        tool.stdin.write(start)
        while zero_count > 0:
            zero_count -= tool.stdin.write(zeros[:zero_count])
    except BrokenPipeError:
        pass

    tool.stdin.close()
    message = tool.stderr.read().decode()
    return tool.wait(), message, zero_count > 0


def expect_early_refusal(arguments, start, zero_count, reason):
    outcome = run(arguments, start, zero_count)
    assert outcome == (1, f"bootpack: {reason}\n", True), (arguments, outcome)
    assert not Path("out").exists()


assert run(["pack", "-", "good.img"], b"a program", 0)[0] == 0
image = Path("good.img").read_bytes()

for arguments in [["info", "-"], ["load", "-", "out"]]:
    expect_early_refusal(arguments, b"", 4 * MIB, "it isn't a boot image")
    expect_early_refusal(arguments, image, 4 * MIB, "the image is longer than its header says")

expect_early_refusal(["pack", "-", "out"], b"", MAX_PROGRAM_SIZE + 4 * MIB,
                     "an image can't hold a program of more than 2 GiB")

# At the limit itself, all of a program is packed, and one more byte is noticed.
assert run(["pack", "-", "out"], b"", MAX_PROGRAM_SIZE + 1)[0] == 1
code, summary, _ = run(["pack", "-", "largest.img"], b"", MAX_PROGRAM_SIZE)
assert code == 0 and summary.startswith(f"program {MAX_PROGRAM_SIZE}\n"), summary
assert subprocess.check_output([os.environ["PROGRAM"], "info", "largest.img"], text=True) == summary
