"""Makes up scripts for against_keepers.py, whose main() keeps files in objects and collections."""
from .writers import Writer

# None of these loses a file of its own, so every leak is main()'s.
HELPERS = """\
from contextlib import closing
class Eager:
    def __init__(self): self.file = open('p'); self.closed = False
    def start(self): self.file = open('p'); self.closed = False
    def take(self, file): self.file = file; self.closed = False
    def write(self): work()
    def close(self):
        if self.file and not self.closed: self.closed = True; self.file.close()
    def __enter__(self): return self
    def __exit__(self, *details): self.close()
class Lazy:
    def __init__(self): self.file = None
    def start(self):
        if self.file is None: self.file = open('p')
    def take(self, file): self.file = file
    def write(self): work()
    def close(self):
        file, self.file = self.file, None
        if file: file.close()
    def __enter__(self): return self
    def __exit__(self, kind, error, trace):
        if kind is None: self.close()
def make(is_eager): return Eager() if is_eager else Lazy()
def same(thing): return thing
def start(thing): thing.start()
def finish(thing): thing.close()
def close_all(files):
    for each in files: each.close()
"""


class Objects(Writer):
    """r and s are always objects, and f is None or a file."""

    parameters = "a, b"
    is_vague = False  # It does something that the program may leave unexamined.

    def script(self):
        self.lines = HELPERS.splitlines()
        self.function("main")
        if any("add(" in line for line in self.lines):  # It would be unexamined if it weren't called.
            self.lines.append("def add(files): files.append(open('p'))")
        return "\n".join(self.lines) + "\n"

    def function(self, name):
        self.budget = self.random.randint(2, 7)
        self.nested(f"def {name}({self.parameters}):", self.first_lines())
        self.depth = 1
        self.nested("try:", size=self.random.randint(1, 3))
        self.line("finally:")
        for text in self.random.sample(self.last_lines(), self.pick([2, 3, 3])):
            self.line(f"    {text}")

    def first_lines(self):
        return ["f = g = None", "done = False", "r = Lazy()", f"s = {self.pick(['r', 'Lazy()', 'make(False)'])}"]

    def last_lines(self):
        return ["r.close()", "finish(s)", "if f: f.close()"]

    def pair(self, x):
        return "rs" if x == "f" else "sr"

    def simple(self):
        return [self.keep] * 6 + [self.release] * 4 + [self.rename] * 2 + [self.hide] + [self.jump] * (self.depth > 2)

    def compound(self):
        return [self.branch] * 2 + [self.loop, self.attempt, self.manage]

    def jumps(self, x):
        return ["return", "raise ValueError()", "raise KeyError()"] + ["break", "continue"] * self.in_loop

    def attempt(self, x, y):
        self.nested("try:")
        self.nested(self.pick(["except ValueError:", "finally:"]))

    def keep(self, x, y):
        r, _ = self.pair(x)
        made = [f"{r} = Eager()", f"{r} = make(a)", f"{r}, done = Eager(), True", "f = open('p')"]
        self.line(self.pick(made + [f"{r}.start()", f"start({r})", f"{r}.take(f)", f"{r}.take(open('p'))"]))

    def release(self, x, y):
        r, _ = self.pair(x)
        closes = [f"{r}.close()", f"finish({r})", f"if {r}.file: {r}.file.close()", "if f: f.close()"]
        self.line(self.pick(closes + [f"{r}.write()", f"{r}.file = None", f"f = {r}.file"]))

    def rename(self, x, y):
        r, s = self.pair(x)
        self.line(self.pick([f"{r} = {s}", "r, s = s, r", f"{r} = same({s})", f"{r} = Lazy()", "done = True"]))

    def hidden_ways(self, x):
        r, _ = self.pair(x)
        return [f"meddle({r})", f"for each in [{r}]: each.close()", f"{r} = swap({r})", f"meddle({r}.file)"]

    def hide(self, x, y):
        """Any call or lookup is taken to be able to fail, so something before it really can."""
        self.line("work()")
        if self.random.random() < 0.5:
            self.is_vague = True
            self.line(self.pick(self.hidden_ways(x)))

    def manage(self, x, y):
        r, _ = self.pair(x)
        self.nested(f"with {self.pick(['Eager()', 'make(b)', r, f'closing({r})', 'closing(Eager())'])} as {r}:")


class Collections(Objects):
    """xs and ys are always lists of files, and d is a dict of them."""

    in_attempt = False

    def first_lines(self):
        return ["f = g = None", "done = False", "xs, d = [], {}", f"ys = {self.pick(['xs', '[]', 'list()'])}"]

    def last_lines(self):
        return ["for each in xs: each.close()", "close_all(ys)", "for each in d.values(): each.close()"]

    def pair(self, x):
        return ["xs", "ys"] if x == "f" else ["ys", "xs"]

    def compound(self):
        return super().compound()[:-1]

    def attempt(self, x, y):
        """A closing loop is taken to fail under any handler, if a `finally` comes between them."""
        self.is_vague |= self.in_attempt
        self.nested("try:", in_attempt=True)
        self.nested(self.pick(["except KeyError:", "finally:"]))

    def keep(self, x, y):
        xs, ys = self.pair(x)
        made = [f"{xs} = [open('p')]", f"{xs} = [open('p') for _ in Items()]", "d = {'a': open('p'), 'b': open('p')}"]
        added = [f"{xs}.append(open('p'))", f"add({xs})", f"f = open('p'); {xs}.append(f); {ys}.append(f)"]
        guarded = ["key = pick()", "if key not in d: d[key] = open('p')"]
        for text in self.pick([[way] for way in made + added * 2] + [guarded] * 2):
            self.line(text)

    def release(self, x, y):
        xs, _ = self.pair(x)
        closes = [f"for f in {xs}: f.close()", f"close_all({xs})", "for key, each in d.items(): each.close()"]
        uses = [f"work(); [g.write('a') for g in {xs}]", f"if {xs}: close_all({xs})", f"if len({xs}) > 0: close_all({xs})"]
        self.line(self.pick(closes + uses))

    def rename(self, x, y):
        xs, ys = self.pair(x)
        self.line(self.pick([f"{xs} = {ys}", "xs, ys = ys, xs", f"{xs} = same({ys})", "d = {}", "done = True"]))

    def hidden_ways(self, x):
        xs, ys = self.pair(x)
        some = [f"if {xs}: {xs}[0].close()", f"while {xs}: {xs}.pop().close()", "for key in d: d[key].close()"]
        others = [f"meddle({xs})", f"{xs}.clear()", f"{xs} = swap({xs} + {ys})", "d[pick()] = open('p')", f"{xs} = swap({xs})"]
        return some + others
