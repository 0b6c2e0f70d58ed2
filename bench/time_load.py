"""Times packing and then loading each program in a folder, with each build in turn.

    python3 bench/time_load.py FOLDER RUNS BUILD...

It prints the median milliseconds to pack and to load, and checks that all builds write one image.
"""
import filecmp
import statistics
import subprocess
import sys
import tempfile
import time
from pathlib import Path


def milliseconds(*command):
    start = time.perf_counter()
    subprocess.run(command, check=True, stderr=subprocess.DEVNULL)
    return (time.perf_counter() - start) * 1000


def show(name, times):
    print(f"{name:14}", *(f"| {pack:7.1f} {load:5.1f}" for pack, load in times))


folder, runs, *builds = sys.argv[1:]
rows = []
with tempfile.TemporaryDirectory() as scratch:
    for program in sorted(Path(folder).iterdir()):
        times = [([], []) for _ in builds]
        for _ in range(int(runs)):
            for i, build in enumerate(builds):
                image, loaded = f"{scratch}/{i}.img", f"{scratch}/loaded"
                times[i][0].append(milliseconds(build, "pack", program, image))
                times[i][1].append(milliseconds(build, "load", image, loaded))
                filecmp.clear_cache()
                assert filecmp.cmp(program, loaded, shallow=False), (build, program)
                assert filecmp.cmp(image, f"{scratch}/0.img", shallow=False), (build, program)
        rows.append([[statistics.median(each) for each in pair] for pair in times])
        show(program.name, rows[-1])

show("all", [map(sum, zip(*column)) for column in zip(*rows)])
