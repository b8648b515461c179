#!/usr/bin/env python3
"""Checks what the built program, $PROGRAM, says of kept files against Python itself.

It makes up scripts, and runs each one's main() in every way that it can go. A leak has to be one
that a run had, from the same line and at the same rank. A file that a run left open has to be
reported, or be unexamined if the script gave cause. Usage: against_keepers.py [COUNT [FIRST_SEED]]
"""
import collections
import io
import itertools
import multiprocessing
import os
import sys

import program
from made_up import runs
from made_up.keepers import Collections, Objects

MAX_RUNS = 1500


class File:
    """Its close() can fail, though the program only has to consider that when a handler is waiting."""

    def __init__(self, run):
        self.run, self.line, self.is_open = run, run.stack[0], True

    def write(self, _):
        self.run.work()

    def close(self):
        self.is_open = False
        if self.run.can_slip:
            self.run.slip_as(ValueError)

    def __del__(self):
        if self.is_open:
            run = self.run
            run.leaks.append((self.line, "optional" if run.has_slipped else "exception" if run.has_raised else "likely"))


class Run(runs.Run):
    def __init__(self, choices, can_slip):
        super().__init__(choices, [ValueError, KeyError], set(), {})
        self.can_slip = can_slip

    def slip_as(self, error):
        if not self.has_slipped and self.choose([False, True]):
            self.has_slipped = True
            raise error()

    def meddle(self, thing):
        """Code that isn't followed may close an object or a file, or empty a list."""
        if self.choose([False, True]) and thing is not None:
            thing.clear() if isinstance(thing, list) else thing.close()
        self.work()

    def swap(self, thing):
        self.work()
        return Unknown(self, thing) if isinstance(thing, list) else thing


class Unknown(list):
    """A list from code that isn't followed. For all that's known, it has items, and a loop over it may fail."""

    def __init__(self, run, items):
        super().__init__([*items, io.StringIO()])
        self.run = run

    def __iter__(self):
        self.run.slip_as(ValueError)
        return super().__iter__()


def execute(code, values, run):
    scope = runs.scope_for(run, {})
    scope["__builtins__"] |= {"__build_class__": __build_class__, "__name__": "script", "len": len, "list": list}
    scope["open"] = lambda _: run.work() or File(run)
    scope["Items"] = lambda: run.work() or runs.Items(run)
    scope |= {"pick": lambda: run.work() or run.choose("abc"), "meddle": run.meddle, "swap": run.swap}
    exec(code, scope)
    sys.settrace(run.trace)
    try:
        scope["main"](*values)
    except (ValueError, KeyError):
        pass
    finally:
        sys.settrace(None)


def truth_about(source):
    """The (line, rank) of each leak. It's None if the script has too many ways to go."""
    code, leaks, count = compile(source, "script", "exec"), set(), 0
    for values in itertools.product([False, True], repeat=2):
        choices = []
        while True:
            run = Run(choices, can_slip="except ValueError" in source)
            execute(code, values, run)
            leaks.update(run.leaks)
            if (count := count + 1) > MAX_RUNS:
                return None
            while choices and choices[-1] + 1 == run.options[len(choices) - 1]:
                choices.pop()
            if not choices:
                break
            choices[-1] += 1
    return leaks


def findings_in(folder):
    """Maps each script to the (line, rank) of each of its findings."""
    findings = collections.defaultdict(set)
    for finding in program.run(folder, exit_codes=[1]).findings:
        if finding.line and not program.is_unreached(finding):
            findings[finding.path].add((finding.line, finding.rank))
    return findings


def problems_with(source, is_vague, found, truth):
    lines = source.splitlines()
    leaking = {line for line, rank in found if rank != "unexamined"}
    has_doubt = any(line not in leaking or is_vague for line, rank in found if rank == "unexamined")
    if has_doubt and not is_vague:
        yield "had no cause to leave anything unexamined"

    for line, rank in found:
        if rank != "unexamined" and (line, rank) not in truth and not (rank == "exception" and (line, "optional") in truth):
            yield f"made up {line, rank}"

    for line, rank in truth:
        # What one object's method opens is only reported at one of the calls that may open it.
        alike = [other for other, _ in found if other == line or "start" in lines[line - 1] and "start" in lines[other - 1]]
        is_found = any((other, each) in found for other in alike for each in [rank, "likely"])
        if rank != "optional" and not is_found and not has_doubt:
            yield f"missed {line, rank}"


def is_right_about(writer_class, count, first_seed):
    kind, scripts, seeds = writer_class.__name__.lower(), {}, itertools.count(first_seed)
    os.mkdir(kind)
    with multiprocessing.get_context("fork").Pool(4) as pool:
        while missing := count - len(scripts):
            writers = {f"{kind}/{seed}.py": writer_class(seed) for seed in itertools.islice(seeds, missing)}
            sources = [writer.script() for writer in writers.values()]
            for (path, writer), source, truth in zip(writers.items(), sources, pool.map(truth_about, sources, 1)):
                if truth is not None:
                    scripts[path] = source, writer.is_vague, truth
                    with open(path, "w") as file:
                        file.write(source)

    reported, failures = findings_in(kind), 0
    for path, (source, is_vague, truth) in scripts.items():
        if problem := ", ".join(problems_with(source, is_vague, reported.get(path, set()), truth)):
            failures += 1
            numbered = [f"{n:3} {text}" for n, text in enumerate(source.splitlines(), 1)]
            print(f"{path}: {problem}", *itertools.dropwhile(lambda text: "def main" not in text, numbered), sep="\n")

    ranks = collections.Counter(rank for found in reported.values() for _, rank in found)
    clean = len(scripts) - len(reported)
    print(f"{kind}: {dict(ranks)}, {clean} clean scripts, {failures} wrong")
    return not failures and clean and ranks["likely"] and ranks["exception"]


def main(count=600, first_seed=0):
    return 0 if all([is_right_about(each, int(count), int(first_seed)) for each in [Objects, Collections]]) else 1


sys.exit(main(*sys.argv[1:]))
