#!/usr/bin/env python3
"""Checks the built program, $PROGRAM, against Python itself.

It makes up scripts, and runs each of their functions in every way that it can go, with files that
notice when they're lost. The program has to report exactly the leaks that happened, at the right
rank, each with a trail that one of those runs took. Each script is tried again with some of its
files turned into sqlite3 connections. Usage: against_python.py [COUNT [FIRST_SEED]]
"""
import itertools
import multiprocessing
import os
import random
import re
import subprocess
import sys
import types

MAX_RUNS = 6000  # A script with more ways to go is replaced by the next.


class Writer:
    """Writes a script in which f and g are always None or a file, and a and b are Bools."""

    def __init__(self, seed):
        self.random = random.Random(seed)
        self.lines = []
        self.helpers = []
        self.has_narrow_handler = False

    def script(self):
        for name in ["one", "two", "main"][self.random.randrange(3):]:
            self.lines += [f"def {name}(f, a, b):", "    g = None", "    done = False"]
            self.budget = self.random.randint(2, 9)
            self.block(1, False, self.random.randint(2, 4))
            self.helpers.append(name)
        return "\n".join(self.lines) + "\n"

    def condition(self):
        return self.random.choice(
            ["a", "b", "not a", "a and b", "a or not b", "done", "not done", "read_choice()"]
        )

    def block(self, depth, in_loop, size=None):
        for _ in range(size or self.random.randint(1, 2)):
            if self.statement(depth, in_loop) == "jumped":
                return

    def statement(self, depth, in_loop):
        pick = self.random.choice
        x, y = pick(["fg", "gf", "gf"])
        self.budget -= 1

        def line(text):
            self.lines.append("    " * depth + text)

        def nested(header, is_loop=in_loop):
            line(header)
            self.block(depth + 1, is_loop)

        kinds = ["open"] * 3 + ["close"] * 4 + ["plain"] * 2 + ["jump"] * (depth > 1)
        kinds += ["call"] * 3 * bool(self.helpers)
        if self.budget > 0:
            kinds += ["if", "if", "loop", "try", "try", "with", "careful", "careful"]

        match pick(kinds):
            case "open":
                line(pick([f"{x} = open('p')", f"{x} = open('p') if {self.condition()} else None"]))
            case "close":
                line(pick([f"if {x}: {x}.close()", f"{x} is None or {x}.close()"]))
            case "plain":
                line(pick(["work()", "done = True", f"{x} = {y}", "f, g = g, f", f"{x} = None", "a = b"]))
            case "call":
                call = f"{pick(self.helpers)}({pick([x, 'None'])}, {pick(['a', 'b', 'True'])}, b)"
                line(pick([call, f"{y} = {call}"]))
            case "jump":
                jumps = ["return", f"return {x}", f"return {x}", "raise ValueError()", "raise KeyError()"]
                line(pick(jumps + ["break", "continue"] * 2 * in_loop))
                return "jumped"
            case "if":
                nested(f"if {self.condition()}:")
                if self.random.random() < 0.4:
                    nested("else:")
            case "loop":
                nested(pick(["for _ in Items():", "while read_choice():"]), True)
                if self.random.random() < 0.2:
                    nested("else:")
            case "with":
                nested(f"with open('p') as {x}:")
            case "careful":
                line(f"{x} = open('p')")
                nested("try:")
                line("finally:")
                line(f"    if {x}: {x}.close()")
            case "try":
                nested("try:")
                has_handler = self.random.random() < 0.7
                if has_handler:
                    # The program doesn't relate one narrow handler to another.
                    nested("except Exception:" if self.has_narrow_handler else "except ValueError:")
                    self.has_narrow_handler = True
                if not has_handler or self.random.random() < 0.3:
                    nested("finally:")


def with_connections(source, seed):
    pick = random.Random(seed).choice
    managers = ["open('p')", "connect('p')", "connect('p')", "closing(connect('p'))"]
    source = re.sub(r"(?<=with )open\('p'\)", lambda _: pick(managers), source)
    source = re.sub(r"(?<== )open\('p'\)", lambda _: pick(managers[:3]), source)

    def ending(found):
        indent, name = found.groups()
        block = f"{indent}if {name}:\n{indent}    with {pick([name, f'closing({name})'])}: work()"
        return pick([found[0], block])

    source = re.sub(r"( +)if (\w): \w\.close\(\)", ending, source)
    return "from contextlib import closing\nfrom sqlite3 import connect\n" + source


class Run:
    """One run of one function. It follows `choices`, and then takes the first option each time."""

    def __init__(self, choices):
        self.choices = choices
        self.options = []
        self.lines = []
        self.rounds = {}
        self.site = None
        self.depth = 0
        self.has_raised = False
        self.leaks = []

    def choose(self, options):
        if len(self.options) == len(self.choices):
            self.choices.append(0)
        choice = options[self.choices[len(self.options)]]
        self.options.append(len(options))
        if isinstance(choice, type):
            raise choice()
        return choice

    def work(self):
        return self.choose([None, ValueError, KeyError])

    def read_choice(self):
        """Says yes at most three times for each line in each call, so that loops end."""
        place = (self.depth, self.lines[-1])
        answer = self.choose([False, ValueError, KeyError] + [True] * (self.rounds.get(place, 0) < 3))
        self.rounds[place] = self.rounds.get(place, 0) + answer
        return answer

    def trace(self, frame, event, value):
        if frame.f_code.co_filename != "script":
            return None
        if event == "call":
            self.depth += 1
            self.rounds = {place: n for place, n in self.rounds.items() if place[0] < self.depth}
        elif event == "line":
            self.lines.append(frame.f_lineno)
            if self.depth == 1:
                self.site = frame.f_lineno
        elif event == "exception" and value[0] is not StopIteration:
            self.has_raised = True
        elif event == "return":
            self.depth -= 1
            if self.depth:
                self.lines.append(frame.f_back.f_lineno)
            if isinstance(value, File):
                value.depth = min(value.depth, self.depth)
        return self.trace


class File:
    """`depth` is that of the outermost call that it has reached, and 1 for the function under test."""

    def __init__(self, run):
        self.run, self.site, self.depth, self.is_open = run, run.site, run.depth, True

    def close(self):
        self.is_open = False

    def __enter__(self):
        return self

    def __exit__(self, *_):
        self.close()

    def __del__(self):
        if self.is_open and self.depth == 1:
            self.run.leaks.append((self.site, "exception" if self.run.has_raised else "likely"))


class Connection(File):
    def __exit__(self, *_):
        pass


class Items:
    def __init__(self, run):
        self.run = run

    def __iter__(self):
        return self

    def __next__(self):
        if not self.run.read_choice():
            raise StopIteration


def execute(code, name, arguments, choices):
    run = Run(choices)
    scope = {
        "open": lambda _: run.work() or File(run),
        "work": run.work,
        "read_choice": run.read_choice,
        "Items": lambda: Items(run),
    }
    sys.modules["sqlite3"] = types.SimpleNamespace(connect=lambda _: run.work() or Connection(run))
    exec(code, scope)
    is_given_file, a, b = arguments
    given = File(run) if is_given_file else None  # Its depth is 0, so it's not the function's to close.
    sys.settrace(run.trace)
    try:
        scope[name](given, a, b)
    except (ValueError, KeyError):
        pass
    finally:
        sys.settrace(None)
    return run


def real_leaks(source):
    """Maps each (line, rank) that leaked to the lines of its runs. It's None if there are too many."""
    code, leaks, count = compile(source, "script", "exec"), {}, 0
    for name in re.findall(r"def (\w+)", source):
        for arguments in itertools.product([False, True], repeat=3):
            choices = []
            while True:
                run = execute(code, name, arguments, choices)
                for leak in run.leaks:
                    leaks.setdefault(leak, []).append(run.lines)
                count += 1
                if count > MAX_RUNS:
                    return None
                while choices and choices[-1] + 1 == run.options[len(choices) - 1]:
                    choices.pop()
                if not choices:
                    break
                choices[-1] += 1
    return {leak: runs for leak, runs in leaks.items() if leak[1] == "likely" or (leak[0], "likely") not in leaks}


def reported_leaks(folder):
    """Maps each script to its leaks, and each of those to the lines of its trail that are executed."""
    output = subprocess.run([os.environ["PROGRAM"], folder], capture_output=True, text=True)
    assert output.returncode == 1, output.stderr
    ranks = {"LIKELY LEAKS": "likely", "LEAKS THAT NEED AN EXCEPTION": "exception", "UNEXAMINED": None}
    leaks = {}
    for line in output.stdout.splitlines():
        if line in ranks:
            rank = ranks[line]
        elif found := re.match(r"(\S+\.py):(\d+): ", line):
            trail = []
            if rank or "no route to this line" not in line:
                leaks.setdefault(found[1], {})[int(found[2]), rank or line] = trail
        elif (step := re.match(r" +(\d+)  (?!reaches the end|drops)", line)) and trail[-1:] != [int(step[1])]:
            trail.append(int(step[1]))
    return leaks


def is_within(trail, lines):
    rest = iter(lines)
    return all(line in rest for line in trail)


def make_scripts(kind, write, count, first_seed):
    """Maps each script that it saves to its real leaks."""
    expected, seeds = {}, itertools.count(first_seed)
    with multiprocessing.get_context("fork").Pool(4) as pool:
        while missing := count - len(expected):
            sources = {f"made/{kind}_{seed}.py": write(seed) for seed in itertools.islice(seeds, missing)}
            for path, leaks in zip(sources, pool.map(real_leaks, sources.values(), 1)):
                if leaks is not None:
                    expected[path] = leaks
                    with open(path, "w") as file:
                        file.write(sources[path])
    return expected


def main(count=400, first_seed=0):
    os.mkdir("made")
    expected = make_scripts("files", lambda seed: Writer(seed).script(), count, first_seed)
    expected |= make_scripts("mixed", lambda seed: with_connections(Writer(seed).script(), seed), count, first_seed)

    reported, failures = reported_leaks("made"), 0
    for path, real in expected.items():
        found = reported.get(path, {})
        if found.keys() != real.keys():
            problem = f"missed {real.keys() - found.keys()}, made up {found.keys() - real.keys()}"
        elif wrong := [leak for leak in found if not any(is_within(found[leak], run) for run in real[leak])]:
            problem = f"no run took the trail of {wrong}"
        else:
            continue
        failures += 1
        with open(path) as file:
            print(f"{path}: {problem}", "".join(f"{n:3} {text}" for n, text in enumerate(file, 1)), sep="\n")

    ranks = [rank for leaks in expected.values() for _, rank in leaks]
    clean = sum(not leaks for leaks in expected.values())
    print(f"{ranks.count('likely')} likely, {ranks.count('exception')} by exception, {clean} clean scripts, {failures} wrong")
    return 1 if failures or not clean or len(set(ranks)) < 2 else 0


sys.exit(main(*map(int, sys.argv[1:])))
