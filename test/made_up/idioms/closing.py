"""How a file is opened, and the ways by which it gets to its close."""
from itertools import product

from .cases import Case, kind


@kind
def rebound_open():
    """Gives the name `open` another meaning, before or after it's used."""
    bindings = [
        "pass",
        "open = str",
        "open: int",
        "open, high = str, 2",
        "def open(p): pass",
        "class open(str): pass",
        "from os.path import basename as open",
        "for open in [str] * x: pass",
        "if x: open = str",
        "if x: from os.path import basename as open",
        "open = str; del open",
        "try: 1 / x\nexcept Exception as open: pass",
    ]
    places = [
        "{binding}\n{use}",
        "{use}\n{binding}",
        "def load(): {use}\nload()\n{binding}",
        "{binding}\ndef load(): {use}\nload()",
        "class Job:\n {use}\n {indented}",
        "class Job:\n {indented}\n {use}",
    ]
    for binding, place, use in product(bindings, places, ["open('data')", "open('data').close()"]):
        source = place.format(binding=binding, indented=binding.replace("\n", "\n "), use=use)
        yield Case(source, [0, 1], may_be_unexamined=binding != "pass")


@kind
def roundabout_closes():
    """Takes a file by a roundabout way to {end}, which does or doesn't close it."""
    ways = [
        "names = {}; names[f] = 1\nfor g in names: g.{end}",
        "names = {}; names[f, 1] = 1\nfor g, _ in names: g.{end}",
        "names = collections.Counter(); names[f] += 1\nfor g in names: g.{end}",
        "names = {f: 1}\nfor g in names: g.{end}",
        "pair = (f,)\ndef finish():\n for g in pair: g.{end}\n[finish][0]()",
        "class A:\n def hook(self, g): pass\n def run(self): self.hook(open('data'))\n"
        "class B:\n def hook(self, g): g.{end}\nclass C(B, A): pass\nf.close(); C().run()",
        "g, _ = f, (f := None)\ng.{end}",
        "def finish(g, _): g.{end}\nfinish(f, f := None)",
        "h = io.TextIOWrapper(f, encoding='utf8'); h.{end}",
        "h = io.TextIOWrapper(encoding='utf8', buffer=f); h.{end}",
        "h = io.BufferedReader(buffer_size=9, raw=f); h.{end}",
        "f.close(); h = open(mode='r', file=os.open('data', 0)); h.{end}",
        "f.close(); h = gzip.GzipFile('data', fileobj=None); h.{end}",
        "f.close(); h = gzip.GzipFile(filename='data', fileobj=x); h.{end}",
        "with ExitStack() as stack:\n stack = ExitStack(); stack.enter_context(f); stack.{end}",
        "if other:\n with closing(other) as g:\n  if g: f.{end}\nelse: f.close()",
        "if other:\n with ExitStack() as stack:\n  if stack.enter_context(closing(other)): f.{end}\nelse: f.close()",
    ]
    for method in ["take", "write", "format", "find", "decode"]:
        ways.append(f"class Sink:\n def {method}(self, g): g.{{end}}\nfor sink in [Sink()]: sink.{method}(f)")
    start = "import collections, gzip, io, os\nfrom contextlib import ExitStack, closing\nother = (_ for _ in [])"
    for way, end in product(ways, ["close()", "__doc__"]):
        body = way.replace("{end}", end).replace("\n", "\n ")
        yield Case(f"{start}\nf = open('data', 'rb')\ntry:\n {body}\nexcept Exception: f and f.close()", may_be_unexamined=True)


@kind
def many_calls():
    """Makes more calls than are checked, before or after one that may decide what happens to the file."""
    helpers = "def check(bad):\n if bad: raise ValueError()\ndef same(v): return v\ndef pair(v): return v, v\ndef die(): raise KeyError()"
    opening = "f = open('data')"
    bodies = [
        "{open}\n{many}\nf.close()",
        "{open}\n{many}",
        "{many}\n{open}",
        "{open}\n{many}\nif x: return\nf.close()",
        "{many}\n{open}\nif x: return\nf.close()",
        "{open}\n{many}\n1 / x\nf.close()",
        "{open}\n{many}\nif x: die()\nf.close()",
        "{open}\n{many}\nif same(False): return\nf.close()",
        "{open}\n{many}\nassert same(True)\nf.close()",
        "{open}\n{many}\na, b = pair(True)\nif b: f.close()",
        "{open}\nwhile same(False): pass\n{many}",
        "{open}\ntry: check(True)\nexcept ValueError: f.close()\n{many}",
        "{open}\ntry: check(x)\nexcept ValueError: pass\n{many}",
        "mine = same(True)\n{open}\n{many}\nif mine: f.close()",
        "try: check(True); mine = False\nexcept ValueError: mine = True\n{open}\n{many}\nif mine: f.close()",
        "try: check(False)\nexcept ValueError: {open}\n{many}",
        "if same(x): {open}\n{many}\nif x: f.close()",
        "{many}\n{open}\nf.close()",
    ]
    fillers = ["check(False)", "same(1)", "if same(False): n = 1", "if same(False): return", "a, b = pair(1)"]
    for body, filler in product(bodies, fillers):
        lines = body.format(open=opening, many="\n".join([filler] * 40)).replace("\n", "\n ")
        # A leak that's past 40 chances to return may depend on them.
        may_depend = "return" in filler and body.startswith("{many}")
        yield Case(f"{helpers}\ndef job(x):\n {lines}\njob(x)", [0, 1], may_depend or "if it's closed")


@kind
def hidden_keepers():
    """Does something out of sight to an object or a collection, which may leave its file open."""
    start = [
        "class Log:",
        " def __init__(self): self.out = open('data')",
        " def close(self):",
        "  if self.out: self.out.close()",
        " {method}",
        "log = Log()",
        "try: {use}",
        "finally: log.close()",
    ]
    methods = ["def act(self): pass", "def act(self): self.out = None", "def act(self): self.out = open('data')"]
    methods += ["def act(self): self.close(); self.out = open('data')", "def act(self): setattr(self, 'out', None)"]
    uses = ["log.act()", "[log][0].act()", "[log.act][0]()", "getattr(log, 'act')()", "log.act(*[])", "Log.act(log)"]
    uses += ["(lambda: log.act())()", "list(map(Log.act, [log]))", "\n for each in log, : each.act()"]
    for method, use in product(methods, uses):
        yield Case("\n".join(start).format(method=method, use=use), may_be_unexamined=use != "log.act()" or "setattr" in method)

    changes = {
        "[open('data')]": "c.pop() c.clear() c.reverse() c.remove(c[0]) c.__delitem__(0) list.clear(c) c.copy().pop() len(c)",
        "{1: open('data')}": "c.popitem() c.pop(1) c.update({1:io.StringIO()}) c.setdefault(1) c.get(1) dict(c).clear()",
    }
    statements = ["del c[{0}]", "c[{0}] = io.StringIO()", "c[{0} + 0] = io.StringIO()", "d = c; d.clear()", "c = type(c)()"]
    for made, place in product(changes, ["{}", "change(c)", "[change][0](c)", "[other][0]()"]):
        is_list = made.startswith("[")
        for change in changes[made].split() + [text.format(0 if is_list else 1) for text in statements]:
            helpers = f"def change(c): {change}" if "change" in place else f"def other():\n global c\n {change}" * ("other" in place)
            closing = f"for f in c{'' if is_list else '.values()'}: f.close()"
            source = f"import io\n{helpers}\nc = {made}\ntry: {place.format(change)}\nfinally:\n {closing}"
            yield Case(source, may_be_unexamined=True)
