#!/usr/bin/env python3
"""Checks that no command of the built tool, $PROGRAM, changes the file that it reads.

It tries every way to give the input with every way to give the output, on one file and on two.
"""
import itertools
import os
import socket
import subprocess
from pathlib import Path

TOOL = os.environ["PROGRAM"]
NAMES = ["{}", "./{}", "{}.soft", "{}.hard"]
INPUTS = NAMES + ["- < {}", "- <> {}", "/dev/stdin < {}"]
STANDARD_OUTPUTS = [">> {}", "1<> {}"]
OUTPUTS = NAMES + [f"{name} {way}" for name in ["-", "/dev/stdout"] for way in STANDARD_OUTPUTS]


def make_file(name, contents):
    for path in Path().glob(f"{name}*"):
        path.unlink()
    Path(name).write_bytes(contents)
    os.symlink(name, f"{name}.soft")
    os.link(name, f"{name}.hard")


def run(line):
    done = subprocess.run(f'"$PROGRAM" {line}', shell=True, stderr=subprocess.PIPE, text=True)
    return done.returncode, done.stderr


program = b"abababababab, abababababab!"
image = subprocess.run([TOOL, "pack", "-", "-"], input=program, capture_output=True).stdout
summary = b"program 27\npacked  13\nmargin  1\nmemory  28\n"
wrong = []
for command, contents, expected, outputs in [
    ("pack", program, image, OUTPUTS),
    ("load", image, program, OUTPUTS),
    ("info", image, summary, STANDARD_OUTPUTS),
]:
    for source, target in itertools.product(INPUTS, outputs):
        make_file("one", contents)
        line = f"{command} {source} {target}".replace("{}", "one")
        outcome = run(line), Path("one").read_bytes()
        if outcome != ((2, "bootpack: the output would overwrite the input\n"), contents):
            wrong.append(line)

        make_file("one", contents)
        make_file("two", b"")
        line = f"{command} {source.format('one')} {target.format('two')}"
        written = Path("two.hard" if ".hard" in target else "two")
        if (run(line)[0], Path("one").read_bytes(), written.read_bytes()) != (0, contents, expected):
            wrong.append(line)

assert not wrong, f"{len(wrong)} went wrong:\n" + "\n".join(wrong)

# A socket, like a terminal, can be both standard streams, and writing to it destroys nothing.
ours, theirs = socket.socketpair()
ours.sendall(image)
ours.shutdown(socket.SHUT_WR)
subprocess.run([TOOL, "load", "-", "-"], stdin=theirs, stdout=theirs, check=True)
assert ours.recv(100) == program
