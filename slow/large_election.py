#!/usr/bin/env python3
"""Times the recheck of a large election: pack, count from the text, and ten recounts.

    slow/large_election.py FOLDER PROGRAM [PROGRAM ...]

The ballots (1.4 GB) are made once, and kept in FOLDER. Several programs, such as an old build and a
new one, have to print and save the same bytes."""
import hashlib
import os
import random
import subprocess
import sys
import time

NAMES = [
    "Ada Lovelace", "Benjamin Okri", "Cyrus Vance", "Deirdre Madden", "Elias Howe",
    "Florence Price", "Gustav Holst", "Hana Mandlikova", "Ivo Andric", "Joanna Newsom",
    "Kit Carson", "Lena Headey", "Mohammed Abdelrahman", "Nia Vardalos", "Omar Sharif",
    "Pia Sundhage", "Quinn Cummings", "Rajesh Khanna", "Solomon Northup", "Tess Gerritsen",
    "Uma Thurman", "Victor Hugo", "Wendell Berry", "Xander Bogaerts", "Yara Shahidi",
]


def make_ballots(program, path):
    command = [program, "make", "--ballots=20000000", f"--candidates={len(NAMES)}"]
    with subprocess.Popen(command, stdout=subprocess.PIPE, text=True) as maker:
        with open(path + ".part", "w") as file:
            file.write(next(maker.stdout))
            short_names = next(maker.stdout).removeprefix("candidates:").strip().split(", ")
            full_name = dict(zip(short_names, NAMES), **{"1:": "1:"})
            file.write(f"candidates: {', '.join(NAMES)}\n")
            for line in maker.stdout:
                file.write(", ".join([full_name[name] for name in line[:-1].split(", ")]) + "\n")
    assert maker.returncode == 0
    os.rename(path + ".part", path)


def recount_options(seed):
    rng = random.Random(seed)
    options = ["--tie-order", ",".join(rng.sample(NAMES, len(NAMES)))]
    return options + [f"--withdrawn={name}" for name in rng.sample(NAMES, seed % 4)]


def run_all(commands, digest):
    """Returns the seconds that the commands took, and the most megabytes that one used."""
    start, peak = time.perf_counter(), 0
    for command in commands:
        child = subprocess.Popen(command, stdout=subprocess.PIPE, stderr=subprocess.STDOUT)
        digest.update(child.stdout.read())
        _, status, usage = os.wait4(child.pid, 0)
        assert status == 0, command
        peak = max(peak, usage.ru_maxrss / 1024)
    return time.perf_counter() - start, peak


def recheck(program, ballots, tree):
    digest = hashlib.sha256()
    parts = {
        "pack": [[program, "pack", ballots, "-o", tree]],
        "count": [[program, "count", ballots, *recount_options(0)]],
        "10 recounts": [[program, "count", tree, *recount_options(n)] for n in range(1, 11)],
    }
    tries = [{name: run_all(commands, digest) for name, commands in parts.items()} for _ in range(5)]
    medians = {name: sorted(each[name] for each in tries)[2] for name in parts}
    cells = [f"{name} {seconds:.3f} s, {peak:.0f} MB" for name, (seconds, peak) in medians.items()]
    print(f"{program}: {'; '.join(cells)}; total {sum(s for s, _ in medians.values()):.3f} s")
    with open(tree, "rb") as file:
        while piece := file.read(1 << 16):
            digest.update(piece)
    return digest.digest()


folder, *programs = sys.argv[1:]
ballots, tree = os.path.join(folder, "large.txt"), os.path.join(folder, "large.tree")
if not os.path.exists(ballots):
    make_ballots(programs[0], ballots)
assert len({recheck(program, ballots, tree) for program in programs}) == 1, "the outputs differ"
