#!/usr/bin/env python3
"""Checks the built program, $PROGRAM, against Python itself.

It makes up scripts, and runs each of their functions in every way that it can go, with files that
notice when they're lost. The program has to report exactly the leaks that happened, at the right
rank, each with a trail that one of those runs took. Each script is tried again with some of its
files turned into sqlite3 connections. Usage: against_python.py [COUNT [FIRST_SEED]]
"""
import itertools
import multiprocessing
import os
import re
import subprocess
import sys

from made_up.runs import real_leaks
from made_up.writers import Writer, with_connections


def reported_leaks(folder):
    """Maps each script to its leaks, and each of those to the lines of its trail that are executed."""
    output = subprocess.run([os.environ["PROGRAM"], folder], capture_output=True, text=True)
    assert output.returncode == 1, output.stderr
    ranks = {"LIKELY LEAKS": "likely", "LEAKS THAT NEED AN EXCEPTION": "exception", "UNEXAMINED": None}
    leaks = {}
    for line in output.stdout.splitlines():
        if line in ranks:
            rank = ranks[line]
        elif found := re.match(r"(\S+\.py):(\d+): ", line):
            trail = []
            if rank or "no route to this line" not in line:
                leaks.setdefault(found[1], {})[int(found[2]), rank or line] = trail
        elif (step := re.match(r" +(\d+)  (?!reaches the end|drops)", line)) and trail[-1:] != [int(step[1])]:
            trail.append(int(step[1]))
    return leaks


def is_within(trail, lines):
    rest = iter(lines)
    return all(line in rest for line in trail)


def make_scripts(kind, write, count, first_seed):
    """Maps each script that it saves to its real leaks."""
    expected, seeds = {}, itertools.count(first_seed)
    with multiprocessing.get_context("fork").Pool(4) as pool:
        while missing := count - len(expected):
            sources = {f"made/{kind}_{seed}.py": write(seed) for seed in itertools.islice(seeds, missing)}
            for path, leaks in zip(sources, pool.map(real_leaks, sources.values(), 1)):
                if leaks is not None:
                    expected[path] = leaks
                    with open(path, "w") as file:
                        file.write(sources[path])
    return expected


def main(count=400, first_seed=0):
    os.mkdir("made")
    expected = make_scripts("files", lambda seed: Writer(seed).script(), count, first_seed)
    expected |= make_scripts("mixed", lambda seed: with_connections(Writer(seed).script(), seed), count, first_seed)

    reported, failures = reported_leaks("made"), 0
    for path, real in expected.items():
        found = reported.get(path, {})
        if found.keys() != real.keys():
            problem = f"missed {real.keys() - found.keys()}, made up {found.keys() - real.keys()}"
        elif wrong := [leak for leak in found if not any(is_within(found[leak], run) for run in real[leak])]:
            problem = f"no run took the trail of {wrong}"
        else:
            continue
        failures += 1
        with open(path) as file:
            print(f"{path}: {problem}", "".join(f"{n:3} {text}" for n, text in enumerate(file, 1)), sep="\n")

    ranks = [rank for leaks in expected.values() for _, rank in leaks]
    clean = sum(not leaks for leaks in expected.values())
    print(f"{ranks.count('likely')} likely, {ranks.count('exception')} by exception, {clean} clean scripts, {failures} wrong")
    return 1 if failures or not clean or len(set(ranks)) < 2 else 0


sys.exit(main(*map(int, sys.argv[1:])))
