"""Puts scripts together for real_idioms.py, from every mix of their parts. None says what should be found."""
import collections
import io
import tarfile
import wave
import zipfile
from itertools import product

# The script is run with x as each of the inputs. `others` has the scripts beside it.
# `may_be_unexamined` is True, False, "if it leaks" or "if it's closed".
# `may_stay_open` is how many descriptors can be left to logging.
Case = collections.namedtuple("Case", "source inputs may_be_unexamined others may_stay_open", defaults=[[None], False, {}, 0])

KINDS = {}


def kind(cases):
    KINDS[cases.__name__] = cases
    return cases


@kind
def rebound_open():
    """Gives the name `open` another meaning, before or after it's used."""
    bindings = [
        "pass",
        "open = str",
        "open: int",
        "open, high = str, 2",
        "def open(p): pass",
        "class open(str): pass",
        "from os.path import basename as open",
        "for open in [str] * x: pass",
        "if x: open = str",
        "if x: from os.path import basename as open",
        "open = str; del open",
        "try: 1 / x\nexcept Exception as open: pass",
    ]
    places = [
        "{binding}\n{use}",
        "{use}\n{binding}",
        "def load(): {use}\nload()\n{binding}",
        "{binding}\ndef load(): {use}\nload()",
        "class Job:\n {use}\n {indented}",
        "class Job:\n {indented}\n {use}",
    ]
    for binding, place, use in product(bindings, places, ["open('data')", "open('data').close()"]):
        source = place.format(binding=binding, indented=binding.replace("\n", "\n "), use=use)
        yield Case(source, [0, 1], may_be_unexamined=binding != "pass")


@kind
def passed_between_scripts():
    """One script has something that opens a file, another passes that on, and job.py calls it."""
    suppliers = [
        "def get(p): return open(p)",
        "get = lambda p: open(p)",
        "def inner(p): return open(p)\nget = inner",
        "def start():\n global get\n def get(p): return open(p)\nstart()",
        "class Store:\n def read(self, p): return open(p)\nget = Store().read",
        "get = open",
        "import gzip\nget = gzip.open",
        "from sqlite3 import connect as get",
        "def get(p): return p",
    ]
    relays = [
        ("from base import get", "get"),
        ("from base import *", "get"),
        ("from base import get as fetch", "fetch"),
        ("import base\nfetch = base.get", "fetch"),
        ("import base as other", "other.get"),
        ("import sqlite3", "sqlite3.connect"),
    ]
    users = [
        ("util.py", "import util\nh = util.{name}('data')"),
        ("util.py", "from util import *\nh = {name}('data')"),
        ("util.py", "from util import {first}\nh = {name}('data')"),
        ("csv.py", "from .csv import {first}\nh = {name}('data')"),
        ("__init__.py", "from . import {first}\nh = {name}('data')"),
    ]
    for supplier, (relay, name), (home, user) in product(suppliers, relays, users):
        source = user.format(name=name, first=name.split(".")[0])
        is_harmless = supplier == suppliers[-1] and "sqlite3" not in relay
        yield Case(source, may_be_unexamined=not is_harmless, others={"base.py": supplier, home: relay})


@kind
def tests_of_the_file():
    """Closes each kind of handle by a test of the handle itself."""
    handles = [
        ("h = raw = open('data')", "h.close()"),
        ("raw = open('data', 'rb'); h = io.TextIOWrapper(raw)", "h.close()"),
        ("raw = open('data'); h = contextlib.closing(raw)", "raw.close()"),
        ("h = raw = os.open('data', 0)", "os.close(h)"),
        ("h = raw = sqlite3.connect('data')", "h.close()"),
        ("h = raw = shelve.open('shelf')", "h.close()"),
        ("h = raw = dbm.open('table', 'c')", "h.close()"),
        ("h = raw = tarfile.open('tar', 'w')", "h.close()"),
        ("h = raw = logging.FileHandler('data')", "h.close()"),
    ]
    plain = ["h", "bool(h)", "h is None", "h == sys.stdin", "isinstance(h, str)", "isinstance(h, (str, os.PathLike))"]
    others = ["h is raw", "type(h) is str", "callable(h)", "isinstance(h, (str, int))", "isinstance(h, str | io.IOBase)"]
    others += [f"hasattr(h, '{name}')" for name in ["close", "read", "write", "name"]]
    for (opening, close), test, sense in product(handles, plain + others, ["", "not"]):
        source = f"import contextlib, dbm, io, logging, os, shelve, sqlite3, sys, tarfile\n{opening}\nif {sense} {test}: {close}"
        yield Case(source, [0, 1], may_be_unexamined=test in others)


@kind
def repeated_tests():
    """Opens a file under one test, and closes it under the same one or its opposite."""
    values = ["x", "x.real", "abs(x)", "round(x)", "round(x).real", "divmod(x, 5)[1]", "sum([x])", "sum(n for n in [x])", "(x or 0)"]
    tests = ["{}", "{} == 1", "1 > {}", "{} in (1, 5)", "{} == box.one", "{} < box.one", "{} in [box.one, 5]", "{} in {{box.one}}"]
    headers = [f"if {test.format(value)}:" for value, test in product(values, tests)]
    choices = [(header, "else:") for header in headers]
    patterns = [("x", "box.one"), ("x", "box.one | 5"), ("x", "int(1)"), ("x", "int(real=1)"), ("row", "[1]"), ("row", "[1, *rest]")]
    choices += [(f"match {subject}:\n  case {pattern}:", " case _:") for subject, pattern in patterns]
    for (header, otherwise), (first, second) in product(choices, [("f.close()", "pass"), ("pass", "f.close()")]):
        lines = [
            "import io, types\nbox, row, f = types.SimpleNamespace(one=1), [x], io.StringIO()\ntry:",
            f" {header} f = open('data')",
            f" {header} {first}\n {otherwise} {second}",
            "except Exception: f.close()",
        ]
        yield Case("\n".join(lines), [0, 1, 2], may_be_unexamined=second == "pass")


@kind
def kinds_of_exception():
    """Raises each exception, passes it on in each way, and then offers it to a handler."""
    sources = [f"raise {name}()" for name in ["KeyError", "ValueError", "SystemExit", "asyncio.CancelledError"]]
    relays = [
        "{}",
        "try: {}\nfinally: raise",
        "try: {}\nexcept: raise",
        "try: {}\nfinally:\n try: pass\n finally: raise",
        "try: {}\nexcept:\n try: pass\n finally: raise",
        "try: {}\nexcept:\n try: return\n finally: raise",
        "try: raise KeyError()\nexcept KeyError:\n try: {}\n finally: raise",
    ]
    handlers = ["KeyError", "Exception", "BaseException", "(Exception, GeneratorExit)"]
    for source, relay, handler in product(sources + ["yield", "yield from [1]"], relays, handlers):
        body = relay.format(source).replace("\n", "\n  ")
        job = f"def job():\n f = open('data')\n try:\n  {body}\n except {handler}: pass\n f.close()"
        yield Case(f"import asyncio\n{job}\nfor _ in job() or []: break")


@kind
def failing_steps():
    """Takes a step that fails for some inputs, under a handler that does or doesn't close the file."""
    steps = {
        "TypeError": ["x > 0", "0 <= x < 9", "x < x", "x + 1", "-x", "len(x)", "1 in x", "[*x]", "{**x}", "f'{x:d}'"],
        "AttributeError": ["x.real", "x.real = 1", "x.strip()"],
        "ValueError": ["int(x or 0)", "str(b'\\xff' * bool(x), 'utf8')", "f'{x or 0:d}'"],
        "OSError": ["missing.replace('other')", "missing.rename('other')"],
        "KeyError": ["table[x]", "del table[x]"],
        "ZeroDivisionError": ["1 / bool(x)", "1 % bool(x)"],
    }
    for name in steps:
        for step, handler, ending in product(steps[name], [name, "Exception"], ["return", "pass"]):
            job = f"f = open('data')\n try: {step}\n except {handler}: {ending}\n except Exception: pass\n f.close()"
            source = f"import pathlib\ndef job(missing, table):\n {job}\njob(pathlib.Path('missing'), {{}})"
            yield Case(source, [None, 1, "a"])


@kind
def unfinished_setup():
    """Closes two things in a `finally`, though a failure may have come before either was made."""
    starts = ["pass", "f = g = None", "f = g = io.StringIO()"]
    closes = ["{0}.close()", "if {0}: {0}.close()", "try: {0}.close()\n except Exception: pass"]
    for start, other, order, close in product(starts, ["open('data')", "io.BytesIO(bytes(1))"], ["fg", "gf"], closes):
        cleanup = "".join(f"\n {close.format(name)}" for name in order)
        yield Case(f"import io\n{start}\ntry:\n f = open('data')\n 1 / x\n g = {other}\nfinally:{cleanup}", [0, 1])


@kind
def roundabout_closes():
    """Takes a file by a roundabout way to {end}, which does or doesn't close it."""
    ways = [
        "names = {}; names[f] = 1\nfor g in names: g.{end}",
        "names = {}; names[f, 1] = 1\nfor g, _ in names: g.{end}",
        "names = collections.Counter(); names[f] += 1\nfor g in names: g.{end}",
        "names = {f: 1}\nfor g in names: g.{end}",
        "pair = (f,)\ndef finish():\n for g in pair: g.{end}\n[finish][0]()",
        "class A:\n def hook(self, g): pass\n def run(self): self.hook(open('data'))\n"
        "class B:\n def hook(self, g): g.{end}\nclass C(B, A): pass\nf.close(); C().run()",
        "g, _ = f, (f := None)\ng.{end}",
        "def finish(g, _): g.{end}\nfinish(f, f := None)",
        "h = io.TextIOWrapper(f, encoding='utf8'); h.{end}",
        "h = io.TextIOWrapper(encoding='utf8', buffer=f); h.{end}",
        "h = io.BufferedReader(buffer_size=9, raw=f); h.{end}",
        "f.close(); h = open(mode='r', file=os.open('data', 0)); h.{end}",
        "f.close(); h = gzip.GzipFile('data', fileobj=None); h.{end}",
        "f.close(); h = gzip.GzipFile(filename='data', fileobj=x); h.{end}",
        "with ExitStack() as stack:\n stack = ExitStack(); stack.enter_context(f); stack.{end}",
        "if other:\n with closing(other) as g:\n  if g: f.{end}\nelse: f.close()",
        "if other:\n with ExitStack() as stack:\n  if stack.enter_context(closing(other)): f.{end}\nelse: f.close()",
    ]
    for method in ["take", "write", "format", "find", "decode"]:
        ways.append(f"class Sink:\n def {method}(self, g): g.{{end}}\nfor sink in [Sink()]: sink.{method}(f)")
    start = "import collections, gzip, io, os\nfrom contextlib import ExitStack, closing\nother = (_ for _ in [])"
    for way, end in product(ways, ["close()", "__doc__"]):
        body = way.replace("{end}", end).replace("\n", "\n ")
        yield Case(f"{start}\nf = open('data', 'rb')\ntry:\n {body}\nexcept Exception: f and f.close()", may_be_unexamined=True)


@kind
def timeouts():
    """Waits for a process, with or without a timeout of x, and then deals with it in each way."""
    calls = ["", "timeout=None", "None, None", "timeout=0", "None, 0", "timeout=x", "*given", "**options"]
    endings = [
        "finally: pass",
        "except TimeoutExpired: pass",
        "except TimeoutExpired: p.kill()",
        "except TimeoutExpired: p.kill(); p.wait()",
        "except TimeoutExpired: p.kill(); p.communicate(timeout=0)",
        "except TimeoutError: p.kill(); p.communicate()",
        "except TimeoutExpired: p.kill(); p.communicate()",
        "except TimeoutExpired: p.kill()\np.communicate()",
        "except subprocess.TimeoutExpired: p.terminate(); p.communicate(); raise",
        "except subprocess.SubprocessError: p.communicate()",
        "except OSError: pass\nexcept Exception: p.kill(); p.communicate()",
        "except CalledProcessError: pass\nexcept TimeoutExpired: stop(p)",
        "finally: p.kill(); p.communicate()",
    ]
    start = "import subprocess\nfrom subprocess import *\ndef stop(q): q.kill(); q.communicate()"
    start += "\ngiven, options = [None, x], {'timeout': x}\np = Popen('true', stdout=PIPE)"
    for call, ending in product(calls, endings):
        source = f"{start}\ntry: p.communicate({call})\n{ending}"
        may_fail_first = call == "*given" and "except Exception" in ending
        yield Case(source, [None, 0], may_be_unexamined=may_fail_first or "if it leaks")


@kind
def failing_closes():
    """Closes something that fails if x is true, before or after f, under a handler that may skip f."""
    closes = ["out.close()", "box.out.close()", "os.close(fd)", "shut(out)", "relay(out)", "relay(out, f)"]
    bodies = ["{}", "{}; f.close(); return", "f.close(); {}"]
    handlers = ["OSError", "IOError", "BrokenPipeError", "(KeyError, OSError)", "os.error", "Exception", ""]
    blocks = [f"try: {{}}\n except {handler}: {ending}" for handler, ending in product(handlers, ["return", "pass"])]
    blocks += ["try: {}\n except OSError: raise", "with contextlib.suppress(OSError): {}; f.close()\n return"]
    start = [
        "import contextlib, os, types\nfrom inputs import spare",
        "class Pipe:\n def close(self):\n  if x: raise BrokenPipeError()",
        "def shut(g): g.close()\ndef relay(g, other=None): shut(g)",
        "def job(out, box, fd):\n f = open('data')",
    ]
    for close, body, block in product(closes, bodies, blocks):
        if "os.close" in close and "BrokenPipeError" in block:
            continue  # A bad descriptor gives another error.
        end = " f.close()\njob(Pipe(), types.SimpleNamespace(out=Pipe()), -1 if x else spare)"
        yield Case("\n".join([*start, " " + block.format(body.format(close)), end]), [0, 1])


@kind
def changed_arguments():
    """Tests a collection before and after a helper has had it, and loses the file if the answers differ."""
    steps = {
        "[1]": "append(1) extend([1]) insert(0,1) pop() remove(1) clear() __setitem__(slice(9),[]) sort() count(1) copy()",
        "{1: 1}": "update(a=1) setdefault(2) pop(1) popitem() clear() __delitem__(1) get(1) keys()",
        "{1}": "add(1) discard(1) difference_update({1}) intersection_update({2}) symmetric_difference_update({1}) union({2})",
    }
    bodies = [(made, f"c.{call}") for made in steps for call in steps[made].split()]
    bodies += [("{1: 1}", body) for body in ["c[1] = 1", "del c[1]", "c[1], n = 1, 1", "c |= {1: 1}", "n = c[1]"]]
    others = ["c[:] = []", "del c[:]", "c += [1]", "d = c; d.clear()", "c = c or []; c.clear()", "add = c.append; add(1)"]
    others += ["[c.append(n) for n in [1]]", "c = list(c); c.clear()", "d = []; d.append(c)", "other.append(1)"]
    others += ["list.clear(c)", "d, e = c, []; d.clear()", "d, e = c, []; e.clear()", "\n  for d in other, c: d.clear()"]
    bodies += [("[1]", body) for body in others]
    calls = ["change(rows, [])", "change(other=[], c=rows)", "Job.change(rows, [])", "change(rows, [], f)"]
    for (made, body), call in product(bodies, calls):
        lines = [
            f"def change(c, other, g=None): {body}\nclass Job:\n @classmethod\n def change(cls, c, other): {body}",
            "def job(rows):\n was_empty = not rows\n f = open('data')",
            f" try: {call}\n except Exception: pass",
            " if rows and was_empty or not (rows or was_empty): return\n f.close()",
            f"job({made} if x else type({made})())",
        ]
        # On the file's own route, any method that isn't known raises a doubt.
        is_doubtful = call.endswith("f)") and body.startswith(("c.sort", "c.copy", "c.get", "c.union"))
        yield Case("\n".join(lines), [0, 1], may_be_unexamined=is_doubtful or "if it leaks")


@kind
def tests_of_emptiness():
    """Opens a file under one way to ask whether a list is empty, and closes it under another."""
    tests = ["{}", "not {}", "len({})", "not len({})", "len({}) > 0", "len({}) == 0", "0 != len({})", "len({}) >= 1"]
    tests += ["1 > len({})", "len({}) <= 0", "size > 0"]
    for value, first, second in product(["rows", "box.rows", "table.get(key)"], tests, tests):
        lines = [
            "import io, types\ndef job(rows, box, table, key, f):\n try:",
            f"  size = len({value})" if "size" in first + second else "",
            f"  if {first.format(value)}: f = open('data')",
            # A call's stored result isn't tied to a later call's.
            f"  size = len({value})" if "size" in second and "get" in value else "",
            f"  if {second.format(value)}: f.close()",
            " except Exception: f.close()",
            "job(x, types.SimpleNamespace(rows=x), {1: x}, 1, io.StringIO())",
        ]
        yield Case("\n".join(lines), [[], [1], [1, 2]], may_be_unexamined="if it's closed")


@kind
def named_handlers():
    """Gives a name to some classes of exception, in each way, and then catches by that name."""
    values = ["KeyError", "(KeyError,)", "(LookupError, OSError)", "(Exception,)", "(Own, ValueError)", "()"]
    values += ["BASE", "BASE + (KeyError,)", "(*BASE, Own)"]
    places = [("ERRORS = {}", "pass", ""), ("ERRORS: tuple = {}", "pass", ""), ("", "ERRORS = {}", ""), ("", "pass", "ERRORS = {}")]
    places += [("n, ERRORS = 1, {}", "pass", "")]
    blocks = ["try: raise {}()\n except ERRORS: pass", "with suppress(ERRORS): raise {}()"]
    for value, place, block, raised in product(values, places, blocks, ["KeyError", "ValueError", "Own"]):
        before, inside, after = (text.format(value) for text in place)
        block = block.replace("(ERRORS)", "(*ERRORS)") if inside and value != "KeyError" else block
        job = f"def job():\n {inside}\n f = open('data')\n {block.format(raised)}\n f.close()"
        yield Case(f"from contextlib import suppress\nclass Own(KeyError): pass\nBASE = (ValueError,)\n{before}\n{job}\n{after}\njob()")


@kind
def raised_by_helpers():
    """Has a helper raise an exception again, from each kind of place, and then offers that to a handler."""
    helpers = "def again(g=None): raise\ndef relay(): again()\ndef tidy():\n try: pass\n finally: raise"
    places = [
        "try: raise {name}()\nexcept {name}: {call}",
        "try: raise {name}()\nfinally: {call}",
        "try: raise OSError()\nexcept OSError:\n try: raise {name}()\n except {name}: {call}",
        "try: raise {name}()\nexcept {name}:\n try: raise OSError()\n except OSError: pass\n {call}",
        "try: raise {name}()\nexcept {name}:\n for _ in [1]:\n  try: raise OSError()\n  except OSError: break\n {call}",
    ]
    calls, names = ["again()", "again(f)", "relay()", "tidy()"], ["KeyError", "ValueError", "SystemExit"]
    for place, call, name, handler in product(places, calls, names, ["LookupError", "OSError", "Exception"]):
        body = place.format(name=name, call=call).replace("\n", "\n  ")
        yield Case(f"{helpers}\ndef job():\n f = open('data')\n try:\n  {body}\n except {handler}: pass\n f.close()\njob()")


@kind
def shared_globals():
    """One script keeps a file in a global, or loses it, and job.py closes that global or another."""
    owners = [
        "LOG = open('data')",
        "f = open('data'); LOG = f",
        "def start():\n global LOG\n LOG = open('data')\nstart()",
        "LOG = open('data'); LOG = OTHER",
        "LOG = open('data'); 1 / x",
        "f = open('data'); LOG = OTHER",
    ]
    users = [
        ("logs.py", "from logs import LOG as g\ng"),
        ("logs.py", "import logs\nlogs.LOG"),
        ("logs.py", "import logs as m\ngetattr(m, 'LOG')"),
        ("logs.py", "from logs import *\nLOG"),
        ("logs.py", "from . import logs\nlogs.LOG"),
        ("logs.py", "def get():\n from .logs import LOG\n return LOG\nget()"),
        ("logs.py", "from util import LOG\nLOG"),
        ("logs.py", "import util\nutil.logs.LOG"),
        ("__init__.py", "from . import LOG\nLOG"),
        ("logs.py", "from logs import *\nOTHER"),
        ("logs.py", "import logs\nfrom spare import LOG\nLOG"),
        ("logs.py", "import logs\nLOG = logs.OTHER\nLOG"),
    ]
    others = {"util.py": "import logs\nfrom logs import *", "spare.py": "import io\nLOG = io.StringIO()"}
    for owner, (home, user) in product(owners, users):
        module = f"import io\nfrom inputs import x\nOTHER = io.StringIO()\n{owner}"
        yield Case(f"{user}.close()", [0, 1], "if it's closed", {**others, home: module})
    yield Case("from logs import LOG", others={"logs.py": "with open('data') as LOG: pass"})


@kind
def many_calls():
    """Makes more calls than are checked, before or after one that may decide what happens to the file."""
    helpers = "def check(bad):\n if bad: raise ValueError()\ndef same(v): return v\ndef pair(v): return v, v\ndef die(): raise KeyError()"
    opening = "f = open('data')"
    bodies = [
        "{open}\n{many}\nf.close()",
        "{open}\n{many}",
        "{many}\n{open}",
        "{open}\n{many}\nif x: return\nf.close()",
        "{many}\n{open}\nif x: return\nf.close()",
        "{open}\n{many}\n1 / x\nf.close()",
        "{open}\n{many}\nif x: die()\nf.close()",
        "{open}\n{many}\nif same(False): return\nf.close()",
        "{open}\n{many}\nassert same(True)\nf.close()",
        "{open}\n{many}\na, b = pair(True)\nif b: f.close()",
        "{open}\nwhile same(False): pass\n{many}",
        "{open}\ntry: check(True)\nexcept ValueError: f.close()\n{many}",
        "{open}\ntry: check(x)\nexcept ValueError: pass\n{many}",
        "mine = same(True)\n{open}\n{many}\nif mine: f.close()",
        "try: check(True); mine = False\nexcept ValueError: mine = True\n{open}\n{many}\nif mine: f.close()",
        "try: check(False)\nexcept ValueError: {open}\n{many}",
        "if same(x): {open}\n{many}\nif x: f.close()",
        "{many}\n{open}\nf.close()",
    ]
    fillers = ["check(False)", "same(1)", "if same(False): n = 1", "if same(False): return", "a, b = pair(1)"]
    for body, filler in product(bodies, fillers):
        lines = body.format(open=opening, many="\n".join([filler] * 40)).replace("\n", "\n ")
        # A leak that's past 40 chances to return may depend on them.
        may_depend = "return" in filler and body.startswith("{many}")
        yield Case(f"{helpers}\ndef job(x):\n {lines}\njob(x)", [0, 1], may_depend or "if it's closed")


@kind
def added_handlers():
    """Adds a file handler in each way, from a function that's called once or many times."""
    names = {"'job'": True, "__name__": True, "": True, "name": False}
    add, named = "log.addHandler(logging.FileHandler('data'))", "h = logging.FileHandler('data'); log.addHandler(h)"
    plain = [add, named, f"{named}; log.removeHandler(h); h.close()", "attach(log)", f"if name == 'a': {add}"]
    guarded = [f"if not log.handlers: {add}", f"if not log.hasHandlers(): {named}", "if not log.handlers: attach(log)"]
    vague = [
        f"if len(log.handlers) == 0: {add}",
        f"if log.handlers: return\n {add}",
        f"for old in log.handlers[:]: log.removeHandler(old); old.close()\n {add}",
        f"log.handlers = []\n if not log.handlers: {add}",
        f"logging.getLogger(log.name).handlers.clear()\n if not log.handlers: {add}",
        f"if not logging.getLogger('other').handlers: {add}",
        f"if not log.handlers: {named}; log.removeHandler([h][0])",
    ]
    calls = {"setup('a')": True, "setup('a'); setup('b')": True, "list(map(setup, 'ab'))": False}
    calls |= {"def main(): setup('a')\nmain(); main()": True, "for name in 'ab': setup(name)": True}
    calls |= {"setup('a')\nfor name in 'bc': setup(name)": True, "def main(): setup('a')\nfor _ in 'ab': main()": True}
    for name, body, call in product(names, plain + guarded + vague, calls):
        if "name ==" in body and "for name" in call:
            continue  # What a string's items are isn't worked out.
        helper = f"def attach(log): {add}\n" * ("attach" in body)
        source = f"import logging\n{helper}def setup(name):\n log = logging.getLogger({name})\n {body}\n{call}"
        is_plain = calls[call] and (body in plain or body in guarded and names[name])
        written_out = call.count("setup(") * max(call.count("main()") - 1, 1)  # Each of these may add its own.
        yield Case(source, may_be_unexamined=not is_plain, may_stay_open=max(written_out, 1))


@kind
def cached_loggers():
    """Adds a handler in a loop, under a home-made guard that does or doesn't remember the logger."""
    start = [
        "import argparse, logging",
        "loggers, seen, names = {}, set(), []",
        "spare = {}",
        "state = argparse.Namespace(seen=set(), ready=False)",
        "other = argparse.Namespace(seen=set(), ready=False)",
        "class Logs: made = {}",
        "def is_new(name): return name not in seen",
        "def is_known(name, cache):\n if name in cache: return True\n return False",
        "def remember(name, cache): cache[name] = True",
        "def note(name): seen.add(name)",
    ]

    # Each test is true for a new logger. Some steps change that, and the rest only look as if they might.
    in_dict = ["loggers[name] = log", "loggers.setdefault(name, log)", "loggers.update({name: log})", "remember(name, loggers)"]
    in_dict = in_dict + ["cache = loggers; cache[name] = log", "loggers |= {name: log}"], ["spare[name] = log", "loggers.pop(name, 0)"]
    in_set = ["seen.add(name)", "note(name)", "seen = seen | {name}"], ["seen.discard(name)", "names.append(name)", "seen = set()"]
    on_log = ["log.ready = True", "setattr(log, 'ready', True)", "logging.getLogger(name).ready = True"]
    on_log = on_log, ["log.steady = True", "other.ready = True"]
    guards = {
        "name not in loggers": in_dict,
        "not loggers.get(name)": in_dict,
        "loggers.get(name) is None": in_dict,
        "not is_known(name, loggers)": in_dict,
        "name not in seen": in_set,
        "is_new(name)": in_set,
        "not names.count(name)": (["names.append(name)", "names += [name]", "names.insert(0, name)"], ["names.sort()"]),
        "not getattr(log, 'ready', False)": on_log,
        "not hasattr(log, 'ready')": on_log,
        "'ready' not in vars(log)": (on_log[0], ["other.ready = True"]),
        "name not in state.seen": (["state.seen.add(name)"], ["seen.add(name)", "other.seen.add(name)"]),
        "name not in Logs.made": (["Logs.made[name] = log"], ["spare[name] = log"]),
    }
    deciding = [
        "if {test}: {add}; {step}",
        "if {test}: {step}; {add}",
        "if not ({test}): return log\n {add}\n {step}",
        "if name and {test}: {add}\n {step}",
        "is_first = {test}\n if is_first: {add}; {step}",
        "is_first = False\n if {test}: is_first = True; {step}\n if is_first: {add}",
        "if not ({test}):\n  if name: return log\n {add}; {step}",
        "{add} if {test} else None\n {step}",
        "if {test}: attach(log); {step}",
    ]
    idle = ["if {test}: {step}\n {add}", "{add}\n if {test}: {step}", "if {test}: {add}\n else: {step}"]
    add = "log.addHandler(logging.FileHandler('data'))"
    for (test, (working, useless)), shape in product(guards.items(), deciding + idle):
        for step in working + useless:
            body = shape.format(test=test, add=add, step=step)
            helper = f"def attach(log): {add}\n" * ("attach" in body)
            get_log = f"def get_log(name):\n global loggers, seen, names\n log = logging.getLogger(name)\n {body}"
            source = "\n".join([*start, helper + get_log, ""])
            yield Case(source + "for _ in 'abc': get_log('job')", may_be_unexamined="if it's closed", may_stay_open=1)
            if shape == deciding[0] and step == working[0]:  # With no loop, a guard is no cause for doubt.
                yield Case(source + "get_log('job')", may_stay_open=1)


@kind
def set_up_calls():
    """Sets logging up while a handler or a file is open, or takes a step that looks like that and fails."""
    start = [
        "import argparse, logging, logging.handlers as extra, sys",
        "from logging import Formatter as Layout, INFO",
        "log, console, queue = logging.getLogger('job'), logging.StreamHandler(), extra.QueueHandler(None)",
        "box, other = argparse.Namespace(), argparse.Namespace(setLevel=int, setFormatter=int, addFilter=int, Filter=int)",
        "box.log, box.other, child = log, other, log.getChild('a')",
        "either = log",
        "if x: either = other",
        "def get(): return logging.getLogger()",
        "def tune(thing): thing.setLevel(logging.INFO)",
        "def upset(thing): thing.setLevel('a')",
    ]
    makers = ["logging.getLogger(__name__)", "logging.Formatter('%(message)s')", "Layout()", "logging.Filter('a')"]
    makers += ["logging.StreamHandler(sys.stdout)", "logging.StreamHandler().setFormatter(Layout())"]
    owners = ["log", "console", "queue", "child", "get()", "logging.root", "logging.getLogger()"]
    own = makers + [f"{owner}.setLevel(logging.DEBUG)" for owner in owners]
    own += ["console.setFormatter(None)", "log.addFilter(logging.Filter())", "log.setLevel(level=INFO)", "tune(console)"]
    failing = [f"other.{name}('a')" for name in ["setLevel", "setFormatter", "addFilter", "Filter"]]
    failing += ["either.setLevel('a' if x else 0)", "box.other.setLevel('a')", "upset(other)", "[other][0].setLevel('a')"]
    failing += ["log.setLevel(int('a'))", "Layout(int('a'))", "logging.FileHandler('no/data').close()", "console.setStream()"]
    failing += ["for each in log, other: each.setLevel('a' if each is other else 0)"]
    on_handler = ["h.setLevel(logging.ERROR)", "h.setFormatter(Layout())", "h.addFilter(None)", "tune(h)", "h.setLevel(int('a'))"]
    subjects = {
        ("h = open('data')", "h.close()"): ["h.setLevel(0)"],
        ("h = logging.FileHandler('data')", "log.addHandler(h); log.removeHandler(h); h.close()"): on_handler,
        ("h = other; h = extra.RotatingFileHandler('data')", "h.close()"): on_handler,
    }
    places = ["def job():\n {}\n {}\n {}\njob()", "try:\n {}\n {}\n {}\nexcept Exception: pass"]
    for (opening, closing), place in product(subjects, places):
        # Under a handler, looking up an attribute can fail.
        in_attribute = ["box.log.setLevel(0)"] * place.startswith("def")
        for step in own + in_attribute + failing + subjects[opening, closing]:
            yield Case("\n".join([*start, place.format(opening, step, closing)]), [0, 1])


@kind
def hidden_keepers():
    """Does something out of sight to an object or a collection, which may leave its file open."""
    start = [
        "class Log:",
        " def __init__(self): self.out = open('data')",
        " def close(self):",
        "  if self.out: self.out.close()",
        " {method}",
        "log = Log()",
        "try: {use}",
        "finally: log.close()",
    ]
    methods = ["def act(self): pass", "def act(self): self.out = None", "def act(self): self.out = open('data')"]
    methods += ["def act(self): self.close(); self.out = open('data')", "def act(self): setattr(self, 'out', None)"]
    uses = ["log.act()", "[log][0].act()", "[log.act][0]()", "getattr(log, 'act')()", "log.act(*[])", "Log.act(log)"]
    uses += ["(lambda: log.act())()", "list(map(Log.act, [log]))", "\n for each in log, : each.act()"]
    for method, use in product(methods, uses):
        yield Case("\n".join(start).format(method=method, use=use), may_be_unexamined=use != "log.act()" or "setattr" in method)

    changes = {
        "[open('data')]": "c.pop() c.clear() c.reverse() c.remove(c[0]) c.__delitem__(0) list.clear(c) c.copy().pop() len(c)",
        "{1: open('data')}": "c.popitem() c.pop(1) c.update({1:io.StringIO()}) c.setdefault(1) c.get(1) dict(c).clear()",
    }
    statements = ["del c[{0}]", "c[{0}] = io.StringIO()", "c[{0} + 0] = io.StringIO()", "d = c; d.clear()", "c = type(c)()"]
    for made, place in product(changes, ["{}", "change(c)", "[change][0](c)", "[other][0]()"]):
        is_list = made.startswith("[")
        for change in changes[made].split() + [text.format(0 if is_list else 1) for text in statements]:
            helpers = f"def change(c): {change}" if "change" in place else f"def other():\n global c\n {change}" * ("other" in place)
            closing = f"for f in c{'' if is_list else '.values()'}: f.close()"
            source = f"import io\n{helpers}\nc = {made}\ntry: {place.format(change)}\nfinally:\n {closing}"
            yield Case(source, may_be_unexamined=True)


def packed(write):
    """The bytes of an archive that `write` makes in a buffer."""
    buffer = io.BytesIO()
    write(buffer).close()
    return buffer.getvalue()


def silence(buffer):
    sound = wave.open(buffer, "w")
    sound.setparams((1, 1, 8000, 0, "NONE", ""))
    return sound


@kind
def unpacked_streams():
    """Gives each opener a path or a stream, got in each way, and does or doesn't close what it returns."""
    zipped, tarred = packed(lambda b: zipfile.ZipFile(b, "w")), packed(lambda b: tarfile.open(fileobj=b, mode="w:gz"))
    takes_either = {f"{name}(s)": b"" for name in "gzip.open bz2.open bz2.BZ2File lzma.open lzma.LZMAFile".split()}
    takes_either |= {"gzip.open(mode='r', filename=s)": b"", "zipfile.ZipFile(s)": zipped, "zipfile.PyZipFile(s)": zipped}
    takes_either |= {"wave.open(s, 'r')": packed(silence)}
    takes_stream = {"gzip.GzipFile('name', 'r', fileobj=s)": b"", "gzip.GzipFile(None, 'r', 9, s)": b""}
    takes_stream |= {"tarfile.open('name', 'r|gz', s)": tarred}
    streams = [
        "with open('data', 'rb') as s: {}",
        "with zipfile.ZipFile('zip') as z, z.open('data') as s: {}",
        "with tarfile.open('tar') as t: s = t.extractfile('data'); {}",
        "with tarfile.open('tar') as t, t.extractfile('data') as s: {}",
        "with urlopen(p.absolute().as_uri()) as s: {}",
        "with closing(urlopen(p.absolute().as_uri())) as s: {}",
        "with ExitStack() as stack: s = stack.enter_context(p.open('rb')); {}",
        "with p.open('rb') as raw: s = raw; {}",
        "with fetch(p) as s: {}",
        "with tempfile.SpooledTemporaryFile() as s: s.write(p.read_bytes()); s.seek(0); {}",
        "s = io.BufferedReader(given); {}",
        "s = given; given.seek(0); {}",
        "s = given; s.tell(); {}",
    ]
    paths = ["s = 'data'; {}", "s = str(p); {}", "with p.open('rb') as raw: s = raw.name; {}", "s = given; s.seek(0); s = 'data'; {}"]
    unknown = ["with nullcontext(given) as s: {}", "with nullcontext('data') as s: {}"]
    unknown += ["with ExitStack() as stack: s = stack.enter_context(nullcontext(given)); {}"]
    start = [
        "import bz2, gzip, io, lzma, pathlib, sys, tarfile, tempfile, wave, zipfile",
        "from contextlib import ExitStack, closing, nullcontext\nfrom urllib.request import urlopen",
        "with open('data', 'wb') as f: f.write({})",
        "with zipfile.ZipFile('zip', 'w') as z: z.write('data')\nwith tarfile.open('tar', 'w') as t: t.add('data')",
        "def fetch(p): return p.open('rb')",
        "def job(p, given):\n sys.frame = sys._getframe()\n {}",  # Or Python would collect the archive.
        "with open('data', 'rb') as f: job(pathlib.Path('data'), f)",
    ]
    uses = [*product(takes_either, streams + paths + unknown), *product(takes_stream, streams)]
    for (call, way), ending in product(uses, ["", ".close()"]):
        body = way.format(f"h = {call}; h{ending}")
        source = "\n".join(start).format((takes_either | takes_stream)[call], body)
        is_unsure = way in unknown or (way in paths and "PyZipFile" in call)
        yield Case(source, may_be_unexamined=is_unsure and not ending)


@kind
def split_classes():
    """Puts a class, and one that overrides its method, in one script or in several."""
    gives = ["return open('data')", "return io.StringIO()"]
    takes = ["f.close()", "f.seekable()"]
    jobs = [("hook(self)", "self.hook().read()", gives), ("hook(self)", "with self.hook() as f: f.read()", gives)]
    jobs += [(f"{name}(self, f)", f"self.{name}(open('data'))", takes) for name in ["hook", "write"]]
    layouts = [
        {"job.py": "{base}\nclass Daily(Job):{hook}"},
        {"base.py": "{base}", "job.py": "from base import Job\nclass Daily(Job):{hook}"},
        {"base.py": "{base}", "daily.py": "import io, base\nclass Daily(base.Job):{hook}", "job.py": "from daily import *"},
        {"base.py": "{base}", "util.py": "from base import *\nclass Mid(Job): pass", "job.py": "import util\nclass Daily(util.Mid):{hook}"},
        {"base.py": "{base}", "mix.py": "import io\nclass Mix:{hook}", "job.py": "import base, mix\nclass Daily(mix.Mix, base.Job): pass"},
        {"base.py": "{base}\nclass Mix:{hook}", "job.py": "from base import *\nclass Daily(Mix, Job): pass"},
    ]
    for (header, call, bodies), layout in product(jobs, layouts):
        for inherited, overriding in product(bodies + ["raise NotImplementedError", None], bodies):
            own = f"\n def {header}: {inherited}" if inherited else ""
            parts = {"base": f"import io\nclass Job:{own}\n def run(self):\n  {call}", "hook": f"\n def {header}: {overriding}"}
            others = {name: text.format(**parts) for name, text in layout.items()}
            is_plain = bodies == gives and gives[0] not in (inherited, overriding)
            yield Case(f"import io\n{others.pop('job.py')}\nDaily().run()", may_be_unexamined=not is_plain, others=others)


@kind
def excluded_helpers():
    """Passes a file up through three excluded scripts, in and out of what holds it, to job.py, which drops it."""
    # Each defines get(), which puts {0} in something, and says how to take that out of {0} again.
    layers = [
        ("def get(): return {0}", "{0}"),
        ("def get():\n kept = {0}\n return 1, kept", "{0}[1]"),
        ("def get(): return [{0} for _ in 'a']", "{0}.pop()"),
        ("def get():\n kept = {{}}\n kept['a'] = {0}\n return kept", "list({0}.values())[0]"),
        ("def add(kept): kept.append({0})\ndef get():\n kept = []\n add(kept)\n return kept", "{0}[0]"),
        ("class get:\n def __init__(self): self.kept = {0}", "{0}.kept"),
        ("class Box:\n def fill(self): self.kept = {0}\ndef get():\n box = Box()\n box.fill()\n return box", "{0}.kept"),
        ("import types\ndef get(): return types.SimpleNamespace(kept={0})", "{0}.kept"),
    ]
    endings = ["return inner.get()", "return {}", "with {} as f: return f.name", "f = {}; name = repr(f); f.close(); return name"]
    for (first, out_of_first), (second, out_of_second), ending in product(layers, layers, endings):
        file = out_of_first.format(out_of_second.format("inner.get()"))
        others = {
            "vendor/low.py": first.format("open('data', 'a')"),
            "vendor/mid.py": "from vendor import low as inner\n" + second.format("inner.get()"),
            "vendor/top.py": f"from vendor import mid as inner\ndef make():\n {ending.format(file)}",
        }
        yield Case("from vendor.top import make\nmake()", may_be_unexamined="if it leaks", others=others)


@kind
def changed_conditions():
    """Tests something before and after a step that may change it under another name, and loses the file if it did."""
    start = [
        "import contextlib, signal, threading",
        "class Job:",
        " def __init__(self): self.rows, self.done, self.state, self.other = [], False, {{'done': False}}, []",
        " def get_rows(self): return self.rows",
        " @property",
        " def is_over(self): return self.done",
        " def act(each, *_): {change}",
        " def __enter__(self): pass",
        " def __exit__(self, *_): self.act()",
        "def fill(rows): rows.append(1)",
        "def act_on(jobs):\n for j in jobs: j.act()",
        "def export(job, jobs):\n {setup}\n if {test}: return\n {step}\n f = open('data')\n if {test}: return\n f.close()",
        "job = Job()\nexport(job, [job])",
    ]
    fills = ["each.rows.append(1)", "each.rows += [1]", "each.rows[:] = [1]", "fill(each.rows)", "r = each.rows; r.insert(0, 1)"]
    sets = ["each.done = True", "each.done += 1", "setattr(each, 'done', 1)", "each.done, _ = 1, 1", "each.__dict__.update(done=1)"]
    keys = ["each.state['done'] = 1", "each.state.update(done=1)"]
    tests = {("rows = job.rows", "rows"): fills, ("rows = job.get_rows()", "len(rows) > 0"): fills, ("pass", "job.rows"): fills}
    tests |= {("pass", "job.done"): sets, ("pass", "job.is_over == 1"): sets, ("state = job.state", "state.get('done')"): keys}
    steps = ["pass", "jobs[0].act()", "act_on(jobs)", "for each in jobs: {}", "list(map(Job.act, jobs))", "with jobs[0]: pass"]
    steps += ["t = threading.Thread(target=act_on, args=[jobs]); t.start(); t.join()"]
    steps = [("", step) for step in steps] + [("; signal.signal(signal.SIGTERM, job.act)", "signal.raise_signal(signal.SIGTERM)")]
    for (setup, test), (before, step) in product(tests, steps):
        for change in tests[setup, test] + ["each.other.append(1)", "each.spare = True"]:
            parts = {"change": change, "setup": setup + before, "test": test, "step": step.format(change)}
            yield Case("\n".join(start).format(**parts), may_be_unexamined="if it leaks")


@kind
def guarded_opens():
    """Opens a file in a loop whenever a key is missing from a collection, which may then get it and keep it."""
    adding = {
        "set()": ["{0}.add({1})", "{0}.update([{1}])", "{0} |= {{{1}}}"],
        "[]": ["{0}.append({1})", "{0}.insert(0, {1})", "{0} += [{1}]"],
        "{}": ["{0}[{1}] = 1", "{0}.setdefault({1}, 1)", "{0}.update({{{1}: 1}})"],
    }
    removing = {"set()": "{0}.discard({1})", "[]": "{0}.pop()", "{}": "del {0}[{1}]"}
    shapes = ["if {key} not in {seen}: {step}; {open}", "if {key} in {seen}: continue\n   {open}; {step}"]
    for made, seen, key, shape in product(adding, ["seen", "box.seen"], ["'x'", "name", "row"], shapes):
        add = adding[made][0]
        steps = adding[made] + [f"{add}; {after}" for after in [removing[made], "{0}.clear()", "{0} = type({0})()"]]
        for step, is_closed_first in product(steps + [add.replace("{1}", "'other'")], [False, True]):
            opening = "f and f.close(); " * is_closed_first + "f = open('data')"
            body = shape.format(key=key, seen=seen, step=step.format(seen, key), open=opening)
            job = f"f, seen, box.seen = None, {made}, {made}\n try:\n  for row in 'abc':\n   {body}\n finally:\n  if f: f.close()"
            source = f"import types\ndef job(box, name):\n {job}\njob(types.SimpleNamespace(), 'x')"
            yield Case(source, may_be_unexamined=False if is_closed_first else "if it's closed")
