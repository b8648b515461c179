"""Runs a made-up script in every way that it can go, with files that notice when they're lost."""
import ast
import builtins
import contextlib
import io
import itertools
import re
import sys
import types

BUILTINS = {name: value for name, value in vars(builtins).items() if name.endswith(("Error", "Exception"))}
VALUES = {"f": [None, "file"], "a": [False, True], "b": [False, True], "n": [-1, 0, 1, 2, 3, "blank"]}


class Hybrid(ValueError):
    """Has two unrelated parents. What only happens with one of these may be left unexamined."""


HYBRIDS = [type("Hybrid", (Hybrid, parent), {}) for parent in [KeyError, IndexError]]


def errors_for(source):
    """Enough classes of exception to go through the script's handlers in every way."""
    if "as error" not in source and "suppress(" not in source:
        return [ValueError, KeyError]
    is_raised_again = re.search(r"raise( error\d+)?$", source, re.MULTILINE)
    return [ValueError, KeyError, IndexError, OSError] + HYBRIDS * bool(is_raised_again)


class Run:
    """One run of one function. It follows `choices`, and then takes the first option each time."""

    def __init__(self, choices, errors):
        self.errors = errors
        self.choices = choices
        self.options = []
        self.lines = []
        self.rounds = {}
        self.site = None
        self.depth = 0
        self.has_raised = False
        self.is_doubtful = False
        self.counts = True
        self.leaks = []

    def choose(self, options):
        if len(self.options) == len(self.choices):
            self.choices.append(0)
        choice = options[self.choices[len(self.options)]]
        self.options.append(len(options))
        if isinstance(choice, type):
            self.is_doubtful |= choice in HYBRIDS
            raise choice()
        return choice

    def work(self):
        return self.choose([None, *self.errors])

    def read_choice(self):
        """Says yes at most three times for each line in each call, so that loops end."""
        place = (self.depth, self.lines[-1])
        answer = self.choose([False, *self.errors] + [True] * (self.rounds.get(place, 0) < 3))
        self.rounds[place] = self.rounds.get(place, 0) + answer
        return answer

    def trace(self, frame, event, value):
        if frame.f_code.co_filename != "script":
            return None
        if event == "call":
            self.depth += 1
            self.rounds = {place: n for place, n in self.rounds.items() if place[0] < self.depth}
        elif event == "line":
            self.lines.append(frame.f_lineno)
            if self.depth == 1:
                self.site = frame.f_lineno
        elif event == "exception" and value[0] is not StopIteration:
            self.has_raised = True
        elif event == "return":
            self.depth -= 1
            if self.depth:
                self.lines.append(frame.f_back.f_lineno)
            for item in value if isinstance(value, tuple) else [value]:
                if isinstance(item, File):
                    item.depth = min(item.depth, self.depth)
        return self.trace


class File:
    """`depth` is that of the outermost call that it has reached, and 1 for the function under test."""

    def __init__(self, run, part=0):
        self.run, self.site, self.depth, self.is_open = run, run.site, run.depth, True
        self.part = part  # This tells apart two files from one call.

    def close(self):
        self.is_open = False

    def __enter__(self):
        return self

    def __exit__(self, *_):
        self.close()

    def __del__(self):
        if self.is_open and self.depth == 1 and self.run.counts:
            rank = "exception" if self.run.has_raised else "likely"
            self.run.leaks.append((self.site, self.part, "doubtful" if self.run.is_doubtful else rank))


class Connection(File):
    def __exit__(self, *_):
        pass


class Descriptor(File):
    """A file that takes it over is the same object, since the two are closed or lost together."""

    def __ge__(self, _):
        return True


class Stack(contextlib.ExitStack):
    """Entering something is a call like any other, and so it can fail."""

    def __init__(self, run):
        super().__init__()
        self.run = run

    def enter_context(self, manager):
        entered = super().enter_context(manager)
        return self.run.work() or entered


class Blank:
    """False, but not a number, as None is. A run stops counting once it asks how large this is."""

    def __init__(self, run):
        self.run = run

    def __bool__(self):
        return False

    def __lt__(self, _):
        self.run.counts = False
        return False

    __le__ = __gt__ = __ge__ = __lt__


class Items:
    def __init__(self, run):
        self.run = run

    def __iter__(self):
        return self

    def __next__(self):
        if not self.run.read_choice():
            raise StopIteration


def execute(code, name, arguments, run):
    def open_file(source, closefd=True):
        if closefd and isinstance(source, Descriptor):
            return source
        return run.work() or (File(run) if closefd else io.StringIO())

    modules = {
        "contextlib": {"ExitStack": lambda: Stack(run), "closing": contextlib.closing, "suppress": contextlib.suppress},
        "sqlite3": {"connect": lambda _: run.work() or Connection(run)},
        "tempfile": {"mkstemp": lambda: run.work() or (Descriptor(run), "p")},
        "os": {
            "open": lambda *_: run.work() or Descriptor(run),
            "pipe": lambda: run.work() or (Descriptor(run), Descriptor(run, 1)),
            "fdopen": open_file,
            "close": Descriptor.close,
        },
    }

    def load(module, *_):
        return types.SimpleNamespace(**modules[module])

    scope = {
        "__builtins__": BUILTINS | {"__import__": load},
        "open": open_file,
        "work": run.work,
        "read_choice": run.read_choice,
        "Items": lambda: Items(run),
    }
    exec(code, scope)
    # A file that's given has depth 0, so it's not the function's to close.
    given = [{"file": File, "blank": Blank}[each](run) if isinstance(each, str) else each for each in arguments]
    sys.settrace(run.trace)
    try:
        scope[name](*given)
    except tuple(run.errors):
        pass
    finally:
        sys.settrace(None)


def calls_of(source):
    """Each function's name, with each choice of the arguments that it uses."""
    for function in ast.parse(source).body:
        if isinstance(function, ast.FunctionDef):
            used = {node.id for node in ast.walk(function) if isinstance(node, ast.Name)}
            choices = [VALUES[each.arg][: None if each.arg in used else 1] for each in function.args.args]
            yield from ((function.name, arguments) for arguments in itertools.product(*choices))


def real_leaks(source, max_runs):
    """Maps each (line, rank) that leaked to the lines of its runs. It's None if there are too many."""
    code, leaks, count = compile(source, "script", "exec"), {}, 0
    errors = errors_for(source)
    for name, arguments in calls_of(source):
        choices = []
        while True:
            run = Run(choices, errors)
            execute(code, name, arguments, run)
            for leak in run.leaks:
                leaks.setdefault(leak, []).append(run.lines)
            count += 1
            if count > max_runs:
                return None
            while choices and choices[-1] + 1 == run.options[len(choices) - 1]:
                choices.pop()
            if not choices:
                break
            choices[-1] += 1
    return at_best_ranks(leaks)


def at_best_ranks(leaks):
    best = {}
    for (line, part, rank), runs in leaks.items():
        if rank != "exception" or (line, part, "likely") not in leaks:
            best.setdefault((line, rank), []).extend(runs)
    return best
