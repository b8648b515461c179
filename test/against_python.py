#!/usr/bin/env python3
"""Checks the built program, $PROGRAM, against Python itself.

It makes up scripts, and runs each of their functions in every way that it can go, with files that
notice when they're lost. The program has to report exactly the leaks that happened, at the right
rank, each with a trail that one of those runs took. It may only leave a file unexamined if a run
gave it cause. Usage: against_python.py [TIMES [FIRST_SEED [KIND...]]]
"""
import collections
import functools
import itertools
import multiprocessing
import os
import sys

import program
from made_up.runs import truth_about
from made_up.writers import Comparisons, Descriptors, Escapes, Globals, Handlers, Stacks, Tuples, Writer, with_connections

# How many scripts of each kind to make, the most runs that one may need, and how to write one.
KINDS = {
    "files": (400, 6000, lambda seed: Writer(seed).script()),
    "connections": (400, 6000, lambda seed: with_connections(Writer(seed).script(), seed)),
    "handlers": (200, 1000, lambda seed: Handlers(seed).script()),
    "comparisons": (200, 1000, lambda seed: Comparisons(seed).script()),
    "tuples": (200, 1000, lambda seed: Tuples(seed).script()),
    "descriptors": (200, 1000, lambda seed: Descriptors(seed).script()),
    "stacks": (200, 1000, lambda seed: Stacks(seed).script()),
    "escapes": (200, 1000, lambda seed: Escapes(seed).script()),
    "globals": (120, 1000, lambda seed: Globals(seed).script()),
}


def findings_in(folder):
    """Maps each script to its findings, and each of those to the lines of its trail that are executed."""
    leaks = {}
    for finding in program.run(folder, exit_codes=[1]).findings:
        if finding.line and not program.is_unreached(finding):
            executed = [line for line, event in finding.trail if not event.startswith(("reaches the end", "drops"))]
            trail = [line for line, _ in itertools.groupby(executed)]
            leaks.setdefault(finding.path, {})[finding.line, finding.rank] = trail
    return leaks


def is_within(trail, lines):
    rest = iter(lines)
    return all(line in rest for line in trail)


def is_excused(sites, rank, found, truth):
    """A test of a global may be a doubt, and a file that a helper opens into one is only reported once."""
    lines = {sites[0]}
    if truth.has_global and len(sites) > 1:
        opens = {other.sites[-1] for other in truth.leaks if other.sites[0] == sites[0]}
        lines |= {other.sites[0] for other in truth.leaks if other.sites[-1] in opens}
    ranks = {rank, "likely", "unexamined"}
    return truth.has_global and any(line in lines and found_rank in ranks for line, found_rank in found)


def problems_with(found, truth):
    """Compares one script's findings, each a (line, rank), with what its runs did."""
    likely = {(leak.sites[0], leak.part) for leak in truth.leaks if leak.rank == "likely"}
    runs = collections.defaultdict(list)  # those that a report of each (line, rank) could be about
    for (sites, part, rank), lines in truth.leaks.items():
        if rank == "hidden":
            if not any(line in sites for line, _ in found):
                yield f"said nothing of {sites}, which stayed open out of sight"
        elif rank == "likely" or (sites[0], part) not in likely:
            runs[sites[0], "likely" if rank == "likely" else "exception"] += lines
            if rank != "optional" and (sites[0], rank) not in found and not is_excused(sites, rank, found, truth):
                yield f"missed {sites[0], rank}"

    for (line, rank), trail in found.items():
        if rank == "unexamined":
            if line not in truth.hidden_sites and not truth.has_global:
                yield f"had no cause to leave {line} unexamined"
        elif not runs[line, rank]:
            yield f"made up {line, rank}"
        elif not any(is_within(trail, run) for run in runs[line, rank]):
            yield f"no run took the trail of {line, rank}"


def make_scripts(kind, times, first_seed):
    """Maps each script that it saves to the truth about it."""
    count, max_runs, write = KINDS[kind]
    expected, seeds = {}, itertools.count(first_seed)
    os.mkdir(kind)
    with multiprocessing.get_context("fork").Pool(4) as pool:
        while missing := count * times - len(expected):
            sources = {f"{kind}/{seed}.py": write(seed) for seed in itertools.islice(seeds, missing)}
            for path, truth in zip(sources, pool.map(functools.partial(truth_about, max_runs=max_runs), sources.values(), 1)):
                if truth is not None:
                    expected[path] = truth
                    with open(path, "w") as file:
                        file.write(sources[path])
    return expected


def is_right_about(kind, times, first_seed):
    expected, failures = make_scripts(kind, times, first_seed), 0
    reported = findings_in(kind)
    for path, truth in expected.items():
        if problem := ", ".join(problems_with(reported.get(path, {}), truth)):
            failures += 1
            with open(path) as file:
                print(f"{path}: {problem}", "".join(f"{n:3} {text}" for n, text in enumerate(file, 1)), sep="\n")

    ranks = collections.Counter(rank for found in reported.values() for _, rank in found)
    clean = len(expected) - len(reported)
    print(f"{kind}: {dict(ranks)}, {clean} clean scripts, {failures} wrong")
    return not failures and clean and ranks["likely"] and ranks["exception"]


def main(times=1, first_seed=0, *kinds):
    return 0 if all([is_right_about(kind, int(times), int(first_seed)) for kind in kinds or KINDS]) else 1


sys.exit(main(*sys.argv[1:]))
