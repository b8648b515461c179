#!/usr/bin/env python3
"""Runs the built program, $PROGRAM, on folders of up to 2,000 scripts that use `import *`.

Each folder doubles until it's that large, so a run that needs too much memory is met while it's small.
"""
import pathlib
import resource
import sys

import program

MAX_MEGABYTES = 500
MAX_SECONDS = 30  # of the processor's time, which is many times what's needed


def one_in_ten(i, count):
    return "from jobs.common import *\n" + f"def get{i}(p): return open(p)\n" * (i % 10 == 7), 0


def all_called(i, count):
    """Every script has a helper, and calls the next one's."""
    return f"from jobs.common import *\ndef get{i}(p): return open(p)\nget{(i + 1) % count}('a')\n", 1


def chained(i, count):
    """Each script imports the one before, and calls a helper from half way back."""
    helper = f"def get{i}(p): return open(p)\n" * (i % 10 == 0)
    return f"from j{max(i - 1, 0)} import *\n{helper}" + f"get{i // 20 * 10}('a')\n" * (i >= 20), i >= 20


def with_modules(i, count):
    """Each also imports another as a module, which gives every helper a second name."""
    other = i // 10 * 10 + 7
    return f"import j{other} as m{i}\n{one_in_ten(i, count)[0]}m{i}.get{other}('a')\n", 1


def renamed(i, count):
    return f"from jobs.j7 import get7 as fetch{i}\n{one_in_ten(i, count)[0]}fetch{i}('a')\n", 1


def subclasses(i, count):
    """Each has a subclass of the one before, or of the first, whose method the first one's drops."""
    base = f"Job{(i - 1) * (i % 2)}" if i else "object"
    method = "def source(self): return open('a')" if i else "def run(self): self.source()"
    return f"from j{max(i - 1, 0)} import *\nclass Job{i}({base}):\n {method}\n", i == 0


def passed_up(i, count):
    """Each has a helper that passes on the file from the one before."""
    value = f"get{i - 1}(p)" if i else "open(p)"
    return f"from j{max(i - 1, 0)} import *\ndef get{i}(p): return {value}\n", i > 0


# Each gives the text of a script, and how many findings it has.
SHAPES = [one_in_ten, all_called, chained, with_modules, renamed, subclasses, passed_up]

for shape in SHAPES:
    for count in [250, 500, 1000, 2000]:
        jobs = pathlib.Path(f"{shape.__name__}{count}", "jobs")
        jobs.mkdir(parents=True)
        (jobs / "common.py").write_text("x = 1\n")
        scripts = [shape(i, count) for i in range(count)]
        for i, (text, _) in enumerate(scripts):
            (jobs / f"j{i}.py").write_text(text)

        before = resource.getrusage(resource.RUSAGE_CHILDREN)
        report = program.run("jobs", cwd=jobs.parent)
        after = resource.getrusage(resource.RUSAGE_CHILDREN)
        megabytes, seconds = after.ru_maxrss // 1024, after.ru_utime - before.ru_utime
        print(f"{jobs.parent}: {seconds:.1f} s, and at most {megabytes} MB")

        expected = f": 0 likely leaks, 0 that need an exception, {sum(found for _, found in scripts)} unexamined."
        if not report.last_line.endswith(expected) or megabytes > MAX_MEGABYTES or seconds > MAX_SECONDS:
            sys.exit(f"{jobs.parent} is wrong or costs too much: {report.last_line}")
