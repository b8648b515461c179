"""Runs a made-up script in every way that it can go, with files that notice when they're lost."""
import itertools
import re
import sys
import types

MAX_RUNS = 6000  # A script with more ways to go is replaced by the next.


class Run:
    """One run of one function. It follows `choices`, and then takes the first option each time."""

    def __init__(self, choices):
        self.choices = choices
        self.options = []
        self.lines = []
        self.rounds = {}
        self.site = None
        self.depth = 0
        self.has_raised = False
        self.leaks = []

    def choose(self, options):
        if len(self.options) == len(self.choices):
            self.choices.append(0)
        choice = options[self.choices[len(self.options)]]
        self.options.append(len(options))
        if isinstance(choice, type):
            raise choice()
        return choice

    def work(self):
        return self.choose([None, ValueError, KeyError])

    def read_choice(self):
        """Says yes at most three times for each line in each call, so that loops end."""
        place = (self.depth, self.lines[-1])
        answer = self.choose([False, ValueError, KeyError] + [True] * (self.rounds.get(place, 0) < 3))
        self.rounds[place] = self.rounds.get(place, 0) + answer
        return answer

    def trace(self, frame, event, value):
        if frame.f_code.co_filename != "script":
            return None
        if event == "call":
            self.depth += 1
            self.rounds = {place: n for place, n in self.rounds.items() if place[0] < self.depth}
        elif event == "line":
            self.lines.append(frame.f_lineno)
            if self.depth == 1:
                self.site = frame.f_lineno
        elif event == "exception" and value[0] is not StopIteration:
            self.has_raised = True
        elif event == "return":
            self.depth -= 1
            if self.depth:
                self.lines.append(frame.f_back.f_lineno)
            if isinstance(value, File):
                value.depth = min(value.depth, self.depth)
        return self.trace


class File:
    """`depth` is that of the outermost call that it has reached, and 1 for the function under test."""

    def __init__(self, run):
        self.run, self.site, self.depth, self.is_open = run, run.site, run.depth, True

    def close(self):
        self.is_open = False

    def __enter__(self):
        return self

    def __exit__(self, *_):
        self.close()

    def __del__(self):
        if self.is_open and self.depth == 1:
            self.run.leaks.append((self.site, "exception" if self.run.has_raised else "likely"))


class Connection(File):
    def __exit__(self, *_):
        pass


class Items:
    def __init__(self, run):
        self.run = run

    def __iter__(self):
        return self

    def __next__(self):
        if not self.run.read_choice():
            raise StopIteration


def execute(code, name, arguments, choices):
    run = Run(choices)
    scope = {
        "open": lambda _: run.work() or File(run),
        "work": run.work,
        "read_choice": run.read_choice,
        "Items": lambda: Items(run),
    }
    sys.modules["sqlite3"] = types.SimpleNamespace(connect=lambda _: run.work() or Connection(run))
    exec(code, scope)
    is_given_file, a, b = arguments
    given = File(run) if is_given_file else None  # Its depth is 0, so it's not the function's to close.
    sys.settrace(run.trace)
    try:
        scope[name](given, a, b)
    except (ValueError, KeyError):
        pass
    finally:
        sys.settrace(None)
    return run


def real_leaks(source):
    """Maps each (line, rank) that leaked to the lines of its runs. It's None if there are too many."""
    code, leaks, count = compile(source, "script", "exec"), {}, 0
    for name in re.findall(r"def (\w+)", source):
        for arguments in itertools.product([False, True], repeat=3):
            choices = []
            while True:
                run = execute(code, name, arguments, choices)
                for leak in run.leaks:
                    leaks.setdefault(leak, []).append(run.lines)
                count += 1
                if count > MAX_RUNS:
                    return None
                while choices and choices[-1] + 1 == run.options[len(choices) - 1]:
                    choices.pop()
                if not choices:
                    break
                choices[-1] += 1
    return {leak: runs for leak, runs in leaks.items() if leak[1] == "likely" or (leak[0], "likely") not in leaks}
