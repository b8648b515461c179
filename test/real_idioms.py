#!/usr/bin/env python3
"""Checks the built program, $PROGRAM, against real runs of the scripts in made_up/idioms/.

Each is run with each of its inputs, and the system is asked whether a descriptor was left open. If
one ever was, the program mustn't give the all-clear. If none was, it mustn't report a leak.
Usage: real_idioms.py [KIND...]
"""
import builtins
import collections
import concurrent.futures
import dbm
import importlib
import os
import pathlib
import sys
import types

import program
from made_up.idioms import KINDS

PRELUDE = "from inputs import x\n"
SPARE = 99  # a descriptor that a script may close, or not

# Many scripts import these, which is slow if each run has to load them.
for module in ["argparse", "logging.handlers", "shelve", "sqlite3", "tarfile", "tempfile", "urllib.request"]:
    importlib.import_module(module)


class Database(dict):
    """Holds its file open, as the databases do that only some builds of Python have. It has x entries."""

    def __init__(self, path, *_):
        super().__init__(dict.fromkeys(range(sys.modules["inputs"].x)))
        self.close = open(path, "w").close


def descriptor_count():
    return len(set(os.listdir("/dev/fd")) - {str(SPARE)})


def leaves_one_open(folder, x, may_stay_open):
    """Runs job.py. Its files and its globals are kept, so that Python can't collect them."""
    source = (folder / "job.py").read_text()
    os.chdir(folder)
    sys.path[:0] = [os.getcwd(), os.path.dirname(os.getcwd())]
    sys.modules["inputs"] = types.SimpleNamespace(x=x, spare=os.dup2(1, SPARE))
    kept, real_open = [], open

    def keeping_open(*arguments, **options):
        kept.append(real_open(*arguments, **options))
        return kept[-1]

    builtins.open, dbm.open = keeping_open, Database
    scope, before = {"__name__": "__main__", "__package__": folder.name}, descriptor_count()
    try:
        exec(source, scope)
    except BaseException:  # A script may end in any way.
        pass
    return descriptor_count() > before + may_stay_open


def leaks(folder, x, may_stay_open):
    """Each run has a process of its own."""
    if child := os.fork():
        return {10: False, 11: True}[os.waitstatus_to_exitcode(os.waitpid(child, 0)[1])]
    os._exit(10 + leaves_one_open(folder, x, may_stay_open))


def verdicts_in(folder):
    """Maps the folder of each script that has a finding to the worst of them."""
    verdicts = {}
    for finding in program.run("--exclude", "vendor", folder).findings:
        assert "can't parse" not in finding.message, finding
        # Leaks come first.
        verdicts.setdefault(os.path.dirname(finding.path), "unexamined" if finding.rank == "unexamined" else "leak")
    return verdicts


def is_right_about(kind):
    cases = {pathlib.Path("idioms", kind, f"case{number}"): case for number, case in enumerate(KINDS[kind]())}
    for folder, case in cases.items():
        for name, text in {"data": "", "job.py": PRELUDE + case.source, **case.others}.items():
            (folder / name).parent.mkdir(parents=True, exist_ok=True)
            (folder / name).write_text(text)

    together, counts = verdicts_in(f"idioms/{kind}"), collections.Counter(wrong=0)

    # Scripts that import one another are matched by name, so other cases have to be left out.
    with concurrent.futures.ThreadPoolExecutor(4) as pool:
        found = pool.map(lambda folder: verdicts_in(folder) if cases[folder].others else together, cases)

    for (folder, case), verdicts in zip(cases.items(), found):
        verdict = verdicts.get(str(folder), "clear")
        truth = "leak" if any(leaks(folder, x, case.may_stay_open) for x in case.inputs) else "clear"
        is_excused = case.may_be_unexamined in (True, "if it leaks" if truth == "leak" else "if it's closed")
        is_right = verdict == truth or (verdict == "unexamined" and is_excused)
        counts[verdict if is_right else "wrong"] += 1
        if not is_right:
            print(f"{folder} is {truth}, but got {verdict}:", case.source, *case.others.items(), sep="\n")

    print(f"{kind}: {len(cases)} cases, {dict(counts)}")
    return not counts["wrong"] and counts["clear"]


if __name__ == "__main__":
    with concurrent.futures.ProcessPoolExecutor(4) as workers:
        sys.exit(0 if all(list(workers.map(is_right_about, sys.argv[1:] or KINDS))) else 1)
