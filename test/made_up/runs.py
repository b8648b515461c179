"""Runs a made-up script in every way that it can go, with files that notice when they're lost."""
import ast
import builtins
import collections
import contextlib
import functools
import itertools
import re
import sys
import types

BUILTINS = {name: value for name, value in vars(builtins).items() if name.endswith(("Error", "Exception"))}
VALUES = {"f": [None, "file"], "g": [None, "file"], "a": [False, True], "b": [False, True], "n": [-1, 0, 1, 2, 3, "blank"]}

# `sites` has the line of each call that led to the open. The rank is "hidden" if the file was out of
# sight, and "optional" if the run needed a slip.
Leak = collections.namedtuple("Leak", "sites part rank")

# `leaks` maps each Leak to the lines of its runs.
Truth = collections.namedtuple("Truth", "leaks hidden_sites has_global")


class Hybrid(ValueError):
    """Has two unrelated parents. What only happens with one of these may be left unexamined."""


HYBRIDS = [type("Hybrid", (Hybrid, parent), {}) for parent in [KeyError, IndexError]]


def instrumented(source):
    """Carries out what the comments say, just before their lines. See Run.hide and Run.slip."""
    source = re.sub(r"(\S.*#.*seldom fails)", r"slip(); \1", source)
    # A call that isn't followed is taken to be able to fail or return, whatever its helper does.
    source = re.sub(r"(\w) = (.*#.*unseen)", r"\1 = work() if choose([False, True]) else \2", source)
    return re.sub(r"(\S.*# hides (\w))", r"hide(\2); \1", source)


def errors_for(source):
    """Enough classes of exception to go through the script's handlers in every way."""
    if "as error" not in source and "suppress(" not in source:
        return [ValueError, KeyError]
    is_raised_again = re.search(r"raise( error\d+)?$", source, re.MULTILINE)
    return [ValueError, KeyError, IndexError, OSError] + HYBRIDS * bool(is_raised_again)


def handlers_by_line(node, around=()):
    """Pairs each line with the text of its enclosing handlers' classes, or with None in a `finally`."""
    if isinstance(node, ast.stmt):
        yield node.lineno, around
    own = [ast.unparse(handler.type) for handler in getattr(node, "handlers", [])]
    own += [text for item in getattr(node, "items", []) if "suppress(" in (text := ast.unparse(item))]
    for field in ["body", "handlers", "orelse", "finalbody", "cases"]:
        inside = None if around is None or field == "finalbody" else (*around, *own * (field == "body"))
        for child in getattr(node, field, []):
            yield from handlers_by_line(child, inside)


class Run:
    """One run of one function. It follows `choices`, and then takes the first option each time."""

    def __init__(self, choices, errors, unseen_lines, handlers):
        self.errors = errors
        self.unseen_lines = unseen_lines
        self.handlers = handlers
        self.choices = choices
        self.options = []
        self.lines = []
        self.rounds = {}
        self.stack = []  # the line that each call has reached
        self.has_raised = False
        self.is_doubtful = False
        self.has_slipped = False
        self.leaks = []
        self.hidden_sites = set()

    @property
    def depth(self):
        return len(self.stack)

    def choose(self, options):
        if len(self.options) == len(self.choices):
            self.choices.append(0)
        choice = options[self.choices[len(self.options)]]
        self.options.append(len(options))
        if isinstance(choice, type):
            self.is_doubtful |= choice in HYBRIDS
            raise choice()
        return choice

    def work(self):
        return self.choose([None, *self.errors])

    def slip(self):
        """A failure such as a missing attribute's, which the program needn't consider."""
        if self.choose([False, True]):
            self.has_slipped = True
            raise AttributeError()

    def finish_close(self):
        """Outside a `finally`, a close() can raise ValueError for a handler. Any other failure is a slip."""
        around = itertools.takewhile(lambda found: found is not None, map(self.handlers.get, reversed(self.stack)))
        waiting = " ".join(itertools.chain(*around))
        if waiting:
            try:
                self.work()
            except Exception as error:
                self.has_slipped |= not (type(error) is ValueError and re.search("ValueError|Exception", waiting))
                raise

    def hide(self, file):
        """The file goes out of the program's sight, which gives it cause to leave that unexamined."""
        if isinstance(file, File):
            file.is_hidden = True
            self.hidden_sites.update(file.sites)

    def read_choice(self):
        """Says yes at most three times for each line in each call, so that loops end."""
        place = (self.depth, self.lines[-1])
        answer = self.choose([False, *self.errors] + [True] * (self.rounds.get(place, 0) < 3))
        self.rounds[place] = self.rounds.get(place, 0) + answer
        return answer

    def trace(self, frame, event, value):
        if frame.f_code.co_filename != "script":
            return None
        if event == "call":
            self.stack.append(frame.f_lineno)
            self.rounds = {place: n for place, n in self.rounds.items() if place[0] < self.depth}
        elif event == "line":
            self.lines.append(frame.f_lineno)
            self.stack[-1] = frame.f_lineno
        elif event == "exception" and value[0] is not StopIteration:
            self.has_raised = True
        elif event == "return":
            self.stack.pop()
            if self.depth:
                self.lines.append(frame.f_back.f_lineno)
            handed_on = list(value) if isinstance(value, tuple) else [value]
            if frame.f_code.co_name != "<module>":
                handed_on.append(frame.f_globals.get("g"))
            for item in handed_on:
                if isinstance(item, File):
                    item.depth = min(item.depth, self.depth)
        return self.trace


class File:
    """`depth` is that of the outermost call that it has reached, and 1 for the function under test."""

    def __init__(self, run, part=0):
        self.run, self.sites, self.depth, self.is_open = run, tuple(run.stack), run.depth, True
        self.part = part  # This tells apart two files from one call.
        self.is_hidden = False
        if run.unseen_lines.intersection(self.sites):
            run.hide(self)

    def close(self):
        self.is_open = False
        if sys._getframe(1).f_code.co_filename == "script":  # Leaving a `with` doesn't fail.
            self.run.finish_close()

    def __enter__(self):
        return self

    def __exit__(self, *_):
        self.close()

    def __del__(self):
        run = self.run
        if not self.is_open or self.depth != 1:
            return
        if run.is_doubtful:
            run.hide(self)
        rank = "hidden" if self.is_hidden else "exception" if run.has_raised else "likely"
        run.leaks.append(Leak(self.sites, self.part, "optional" if run.has_slipped else rank))


class Connection(File):
    def __exit__(self, *_):
        pass


class Descriptor(File):
    """A file that takes it over is the same object, since the two are closed or lost together."""

    def __ge__(self, _):
        return True


class Borrower(File):
    """A file for a descriptor that it doesn't own."""

    def __del__(self):
        pass


class Stack(contextlib.ExitStack):
    """Entering something is a call like any other, and so it can fail."""

    def __init__(self, run):
        super().__init__()
        self.run = run

    def enter_context(self, manager):
        entered = super().enter_context(manager)
        return self.run.work() or entered


class Box(dict):
    def __init__(self, run):
        self.run, self.item = run, None

    def append(self, item):
        self.item = item

    def swap(self, item):
        item, self.item = self.item, item
        return self.run.work() or item


class Blank:
    """False, but not a number, as None is. Asking how large it is counts as a slip."""

    def __init__(self, run):
        self.run = run

    def __bool__(self):
        return False

    def __lt__(self, _):
        self.run.has_slipped = True
        raise TypeError()

    __le__ = __gt__ = __ge__ = __lt__


class Items:
    def __init__(self, run):
        self.run = run

    def __iter__(self):
        return self

    def __next__(self):
        if not self.run.read_choice():
            raise StopIteration


def scope_for(run, values):
    """Stand-ins for all that a script can import or call."""

    def open_file(source, closefd=True):
        if closefd and isinstance(source, Descriptor):
            return source
        return run.work() or (File(run) if closefd else Borrower(run))

    modules = {
        "elsewhere": {
            "Box": lambda: run.work() or Box(run),
            "door": types.SimpleNamespace(open=open_file),
            "keep": lambda item: run.work(),
            "partial": functools.partial,
        },
        "options": values,
        "io": {"open": open_file},
        "contextlib": {"ExitStack": lambda: Stack(run), "closing": contextlib.closing, "suppress": contextlib.suppress},
        "sqlite3": {"connect": lambda _: run.work() or Connection(run)},
        "tempfile": {"mkstemp": lambda: run.work() or (Descriptor(run), "p")},
        "os": {
            "open": lambda *_: run.work() or Descriptor(run),
            "pipe": lambda: run.work() or (Descriptor(run), Descriptor(run, 1)),
            "fdopen": open_file,
            "close": Descriptor.close,
        },
    }

    def load(module, *_):
        return types.SimpleNamespace(**modules[module])

    return {
        "__builtins__": BUILTINS | {"__import__": load},
        "open": open_file,
        "getattr": getattr,
        "work": run.work,
        "choose": run.choose,
        "slip": run.slip,
        "hide": run.hide,
        "read_choice": run.read_choice,
        "Items": lambda: Items(run),
    }


def execute(code, name, values, run):
    """Calls the function. With no name, it runs the script's top level."""
    # A file that's given has depth 0, so it's not the function's to close.
    makers = {"file": File, "blank": Blank}
    given = {key: makers[value](run) if value in makers else value for key, value in values.items()}
    scope = scope_for(run, given)
    if name:
        exec(code, scope)
        scope["g"] = given.pop("g", None)
    sys.settrace(run.trace)
    try:
        scope[name](**given) if name else exec(code, scope)
    except (*run.errors, AttributeError, TypeError):
        pass
    finally:
        sys.settrace(None)
    scope.clear()


def calls_of(script):
    """The code and name of each function and of the top level, with each choice of the values that it uses."""
    definitions = [node for node in script.body if isinstance(node, (ast.FunctionDef, ast.Import, ast.ImportFrom))]
    code = compile(ast.Module(definitions, []), "script", "exec")
    has_top_level = definitions != script.body
    units = [(compile(script, "script", "exec"), None, ["a", "b"], {"a", "b"})] * has_top_level
    for function in definitions:
        if isinstance(function, ast.FunctionDef):
            used = {node.id for node in ast.walk(function) if isinstance(node, ast.Name)}
            inputs = [each.arg for each in function.args.args] + ["g"] * has_top_level
            units.append((code, function.name, inputs, used | {"g"}))

    for code, name, inputs, used in units:
        for values in itertools.product(*(VALUES[each][: None if each in used else 1] for each in inputs)):
            yield code, name, dict(zip(inputs, values))


def truth_about(source, max_runs):
    """Returns None if the script has too many ways to go."""
    errors, count = errors_for(source), 0
    unseen_lines = {number for number, line in enumerate(source.splitlines(), 1) if "unseen" in line}
    handlers = dict(handlers_by_line(ast.parse(source)))
    truth = Truth({}, set(unseen_lines), "global g" in source)
    for code, name, values in calls_of(ast.parse(instrumented(source))):
        choices = []
        while True:
            run = Run(choices, errors, unseen_lines, handlers)
            execute(code, name, values, run)
            for leak in run.leaks:
                truth.leaks.setdefault(leak, []).append(run.lines)
            truth.hidden_sites.update(run.hidden_sites)
            count += 1
            if count > max_runs:
                return None
            while choices and choices[-1] + 1 == run.options[len(choices) - 1]:
                choices.pop()
            if not choices:
                break
            choices[-1] += 1
    return truth
