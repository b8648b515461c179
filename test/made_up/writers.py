"""Makes up scripts for against_python.py. A subclass of Writer adds statements of its own kind."""
import random
import re


class Writer:
    """Writes a script in which f and g are always None or a file, and a and b are Bools."""

    imports = []
    parameters = "f, a, b"

    def __init__(self, seed):
        self.random = random.Random(seed)
        self.pick = self.random.choice
        self.lines = list(self.imports)
        self.helpers = []
        self.depth = 0
        self.in_loop = False

    def script(self):
        for name in ["one", "two", "main"][self.random.randrange(3):]:
            self.function(name)
            self.helpers.append(name)
        return "\n".join(self.lines) + "\n"

    def function(self, name):
        self.budget = self.random.randint(2, 9)
        self.nested(f"def {name}({self.parameters}):", self.first_lines(), self.random.randint(2, 4))

    def first_lines(self):
        return ["g = None", "done = False"]

    def line(self, text):
        self.lines.append("    " * self.depth + text)

    def nested(self, header, first_lines=(), size=None, **context):
        """`context` has the attributes that are different inside the block."""
        self.line(header)
        context["depth"] = self.depth + 1
        outer = {name: getattr(self, name) for name in context}
        vars(self).update(context)
        for text in first_lines:
            self.line(text)
        for _ in range(size or self.random.randint(1, 2)):
            x, y = self.pick(["fg", "gf", "gf"])
            self.budget -= 1
            statement = self.pick(self.simple() + self.compound() * (self.budget > 0))
            statement(x, y)
            if statement == self.jump:
                break
        vars(self).update(outer)

    def simple(self):
        usual = [self.open] * 3 + [self.close] * 4 + [self.plain] * 2
        return usual + [self.jump] * (self.depth > 1) + [self.call] * 3 * bool(self.helpers)

    def compound(self):
        return [self.branch] * 2 + [self.loop] + [self.attempt] * 2 + [self.manage] + [self.careful] * 2

    def conditions(self):
        return ["a", "b", "not a", "a and b", "a or not b", "done", "not done", "read_choice()"]

    def condition(self):
        return self.pick(self.conditions())

    def open(self, x, y):
        self.line(self.pick([f"{x} = open('p')", f"{x} = open('p') if {self.condition()} else None"]))

    def close(self, x, y):
        self.line(self.pick([f"if {x}: {x}.close()", f"{x} is None or {x}.close()"]))

    def plain(self, x, y):
        self.line(self.pick(["work()", "done = True", f"{x} = {y}", "f, g = g, f", f"{x} = None", "a = b"]))

    def helper_call(self, x, name=None):
        return f"{name or self.pick(self.helpers)}({', '.join(self.arguments(x))})"

    def arguments(self, x):
        return [self.pick([x, "None"]), self.pick(["a", "b", "True"]), "b"]

    def call(self, x, y):
        call = self.helper_call(x)
        self.line(self.pick([call, f"{y} = {call}"]))

    def jumps(self, x):
        jumps = ["return", f"return {x}", f"return {x}", "raise ValueError()", "raise KeyError()"]
        return jumps + ["break", "continue"] * 2 * self.in_loop

    def jump(self, x, y):
        self.line(self.pick(self.jumps(x)))

    def branch(self, x, y):
        self.nested(f"if {self.condition()}:")
        if self.random.random() < 0.4:
            self.nested("else:")

    def loop(self, x, y):
        self.nested(self.pick(["for _ in Items():", "while read_choice():"]), in_loop=True)
        if self.random.random() < 0.2:
            self.nested("else:")

    def manage(self, x, y):
        self.nested(f"with open('p') as {x}:")

    def careful(self, x, y):
        self.line(f"{x} = open('p')")
        self.nested("try:")
        self.line("finally:")
        self.line(f"    if {x}: {x}.close()")

    def attempt(self, x, y):
        self.nested("try:")
        has_handler = self.random.random() < 0.7
        if has_handler:
            self.nested(self.pick(["except Exception:", "except ValueError:", "except ValueError:"]))
        if not has_handler or self.random.random() < 0.3:
            self.nested("finally:")


class Handlers(Writer):
    """Nests handlers for related and unrelated classes, which may raise their exception again."""

    imports = ["from contextlib import suppress"]
    caught = []  # the variables of the enclosing handlers

    def simple(self):
        return [self.work] * 6 + [self.jump] * 3 * (self.depth > 1) + super().simple()[::2]

    def compound(self):
        return [self.attempt] * 12 + [self.suppress] * 2 + super().compound()[::3]

    def jumps(self, x):
        return super().jumps(x) + [text for name in self.caught for text in ["raise", f"raise {name}"] * 4]

    def work(self, x, y):
        self.line("work()")

    def classes(self):
        return self.pick(["ValueError", "KeyError", "LookupError", "KeyError, ValueError", "Exception"])

    def suppress(self, x, y):
        self.nested(f"with suppress({self.classes()}):")

    def attempt(self, x, y):
        self.nested("try:", size=1)
        for _ in range(self.random.randint(1, 3)):
            name = f"error{self.depth}"
            self.nested(f"except ({self.classes()}) as {name}:", size=1, caught=self.caught + [name])
        if self.random.random() < 0.2:
            self.nested("else:", size=1)

    def first_lines(self):
        return super().first_lines() + ["g = open('p')"]

    def function(self, name):
        super().function(name)
        self.line("    if g: g.close()")


class Comparisons(Writer):
    """Opens and closes files by tests of a number, n, and by how f and g compare."""

    parameters = "f, a, b, n"

    def simple(self):
        return super().simple() + [self.count, self.close_other] + [self.bracket] * 4

    def compound(self):
        return super().compound()[::2] + [self.branch] + [self.match] * 3

    def conditions(self):
        bound, operator = self.pick("02"), self.pick(["<", "<=", ">", ">=", "==", "!="])
        simple = [f"n {operator} {bound}", f"{bound} {operator} n", f"not n {operator} {bound}"]
        others = ["n", "0 < n < 2", "0 <= n <= 2", "n in (0, 2)", "n not in [2]", "done", "a"]
        return simple * 3 + others + [f"a and {simple[0]}", f"b or {simple[1]}"]

    def arguments(self, x):
        return super().arguments(x) + [self.pick(["n", "n", "0", "2"])]

    def count(self, x, y):
        self.line(self.pick(["n = 0", "n = 2", "done = n > 0", "done = n == 2"]))

    def close_other(self, x, y):
        self.line(f"if {x} and {x} {self.pick(['is not', '!='])} {y}: {x}.close()")

    def bracket(self, x, y):
        self.line(f"if {self.condition()}: {x} = open('p')")
        self.line(f"if ({self.condition()}) and {x}: {x}.close()")

    def match(self, x, y):
        numbers = ("n", ["0", "2", "0 | 2", "0 | 2 as n", "2 if a", "n if n > 0"])
        subject, patterns = self.pick([numbers, numbers, ("done", ["True", "False if b"]), (x, ["None", f"{y} if a"])])
        self.line(f"match {subject}:")
        self.depth += 1
        for pattern in self.random.sample(patterns, self.random.randint(1, 2)) + self.pick([[], ["_"]]):
            self.nested(f"case {pattern}:")
        self.depth -= 1


class Tuples(Writer):
    """Every function returns a file or None, and then a Bool."""

    def function(self, name):
        super().function(name)
        self.line(f"    {self.ending('g')}")

    def ending(self, x):
        return self.pick([f"return {x}, True", f"return {x}, done", f"return {x}, {x} is not None", "return None, a"])

    def first_lines(self):
        return super().first_lines() + ["pair = None, False"]

    def simple(self):
        return super().simple() + [self.pack] * 2 + [self.unpack] * 2

    def jumps(self, x):
        others = [text for text in super().jumps(x) if not text.startswith("return")]
        return others + [self.ending(x), self.ending(x), "return pair"]

    def call(self, x, y):
        call = self.helper_call(x)
        self.line(self.pick([call, f"{y}, done = {call}", f"pair = {call}", f"{y} = {call}[0]", f"_, a = {call}"]))

    def pack(self, x, y):
        self.line(self.pick([f"pair = {x}, a", "pair = open('p'), True", f"pair = {x}, done; {x} = None"]))

    def unpack(self, x, y):
        self.line(self.pick([f"{x}, done = pair", f"{x} = pair[0]", "if pair[1] and pair[0]: pair[0].close()"]))


class Descriptors(Writer):
    """Adds c and d, which are always None or a descriptor."""

    imports = ["import os, tempfile"]

    def first_lines(self):
        return super().first_lines() + ["c = d = None"]

    def simple(self):
        return super().simple()[::2] + [self.open_descriptor] * 3 + [self.use_descriptor] * 5

    def compound(self):
        return super().compound() + [self.take_over] * 2

    def open_descriptor(self, x, y):
        calls = ["d = os.open('p', 0)", "d, _ = tempfile.mkstemp()", "c = tempfile.mkstemp()[0]", "c, d = os.pipe()"]
        self.line(self.pick(calls + [f"{x} = os.fdopen(os.open('p', 0))"]))

    def use_descriptor(self, x, y):
        z = self.pick("cdd")
        uses = [f"os.close({z})"] * 3 + [f"{x} = os.fdopen({z})", f"{x} = open({z})", f"open({z}, closefd=False).close()"]
        self.line(f"if {z} is not None{self.pick(['', f' and {z} >= 0'])}: {self.pick(uses + ['c, d = d, c'])}")

    def take_over(self, x, y):
        self.line("d = os.open('p', 0)")
        self.nested(f"with os.fdopen(d) as {x}:")


class Stacks(Writer):
    """Gives files to an ExitStack, which may be that of an outer `with`."""

    imports = ["from contextlib import ExitStack, closing"]
    stacks = []

    def simple(self):
        return super().simple() + [self.enter] * 8 * bool(self.stacks)

    def compound(self):
        return super().compound() + [self.stack] * 8

    def stack(self, x, y):
        name = f"stack{self.depth}"
        self.nested(f"with ExitStack() as {name}:", size=self.random.randint(2, 3), stacks=self.stacks + [name])

    def enter(self, x, y):
        enter = f"{self.pick(self.stacks)}.enter_context"
        given = [f"{x} = {enter}(open('p'))", f"if {x}: {enter}({x})", f"if {x}: {y} = {enter}(closing({x}))"]
        self.line(self.pick(given + [f"{enter}(closing(open('p')))", f"{given[0]}; {x} = {x} or open('p')"]))


class Escapes(Writer):
    """Stores files, passes them on and opens them indirectly. A comment tells runs.py what's out of sight."""

    imports = ["import io", "from elsewhere import Box, door, keep, partial"]

    def first_lines(self):
        return super().first_lines() + ["box = Box()"]

    def simple(self):
        unseen_calls = [self.call_unseen] * 2 * bool(self.helpers)
        return super().simple() + [self.store] * 2 + [self.pass_on] * 2 + [self.open_unseen, self.fetch] + unseen_calls

    def store(self, x, y):
        """A list or a dict that's made in a variable is followed, and so it hides nothing."""
        hides = f"  # hides {x}"
        shapes = [f"[{x}]", f"{{{x}}}{hides}", f"{{'p': {x}}}", f"(({x}, a), b){hides}", f"[{x} for _ in [1]]", f"lambda c={x}: c{hides}"]
        stores = [f"box.item = {x}", f"box['p'] = {x}", f"box.append({x})"]
        self.line(self.pick([f"kept = {self.pick(shapes)}", f"{self.pick(stores)}  # hides {x}, seldom fails"]))

    def pass_on(self, x, y):
        calls = [f"keep({x})", f"keep(item={x})", f"keep(*[{x}])", f"{y} = box.swap({x})", f"keep({x} and {x}.close)"]
        self.line(f"{self.pick(calls)}  # hides {x}")

    def fetch(self, x, y):
        self.line(f"{x} = box.swap(None)")

    def open_unseen(self, x, y):
        openers = ["partial(open)", "[open][0]", "getattr(io, 'open')", "door.open", "partial(lambda p: open(p))"]
        self.line(f"{x} = {self.pick(openers)}('p')  # unseen")

    def call_unseen(self, x, y):
        helper = self.pick(self.helpers)
        self.line(f"{y} = {self.pick([f'{helper}(*[{x}], a, b)', f'partial({helper}, {x}, a, b)()'])}  # hides {x}, unseen")


class Globals(Writer):
    """Makes g a global, and ends with code at the top level that calls each function."""

    imports = ["from options import a, b", "f = g = None", "done = False"]

    def first_lines(self):
        return ["global g", "done = False"]

    def simple(self):
        return super().simple() + [self.open_once] * 2

    def open_once(self, x, y):
        self.line("if g is None: g = open('p')")

    def script(self):
        super().script()
        self.budget = 0
        calls = [self.helper_call("f", name) for name in self.helpers]
        self.nested("try:", self.random.sample(calls, len(calls)), size=1)
        self.line(self.pick(["finally:", "except ValueError:"]))
        self.line(f"    {self.pick(['if g: g.close()', self.helper_call('g')])}")
        self.line(self.pick(["if g: g.close()", "done = True", self.helper_call("None")]))
        return "\n".join(self.lines) + "\n"


def with_connections(source, seed):
    pick = random.Random(seed).choice
    managers = ["open('p')", "connect('p')", "connect('p')", "closing(connect('p'))"]
    source = re.sub(r"(?<=with )open\('p'\)", lambda _: pick(managers), source)
    source = re.sub(r"(?<== )open\('p'\)", lambda _: pick(managers[:3]), source)

    def ending(found):
        indent, name = found.groups()
        block = f"{indent}if {name}:\n{indent}    with {pick([name, f'closing({name})'])}: work()"
        return pick([found[0], block])

    source = re.sub(r"( +)if (\w): \w\.close\(\)", ending, source)
    return "from contextlib import closing\nfrom sqlite3 import connect\n" + source
