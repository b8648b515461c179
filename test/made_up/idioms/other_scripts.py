"""Files, classes and globals that are shared between scripts."""
from itertools import product

from .cases import Case, kind


@kind
def passed_between_scripts():
    """One script has something that opens a file, another passes that on, and job.py calls it."""
    suppliers = [
        "def get(p): return open(p)",
        "get = lambda p: open(p)",
        "def inner(p): return open(p)\nget = inner",
        "def start():\n global get\n def get(p): return open(p)\nstart()",
        "class Store:\n def read(self, p): return open(p)\nget = Store().read",
        "get = open",
        "import gzip\nget = gzip.open",
        "from sqlite3 import connect as get",
        "def get(p): return p",
    ]
    relays = [
        ("from base import get", "get"),
        ("from base import *", "get"),
        ("from base import get as fetch", "fetch"),
        ("import base\nfetch = base.get", "fetch"),
        ("import base as other", "other.get"),
        ("import sqlite3", "sqlite3.connect"),
    ]
    users = [
        ("util.py", "import util\nh = util.{name}('data')"),
        ("util.py", "from util import *\nh = {name}('data')"),
        ("util.py", "from util import {first}\nh = {name}('data')"),
        ("csv.py", "from .csv import {first}\nh = {name}('data')"),
        ("__init__.py", "from . import {first}\nh = {name}('data')"),
    ]
    for supplier, (relay, name), (home, user) in product(suppliers, relays, users):
        source = user.format(name=name, first=name.split(".")[0])
        is_harmless = supplier == suppliers[-1] and "sqlite3" not in relay
        yield Case(source, may_be_unexamined=not is_harmless, others={"base.py": supplier, home: relay})


@kind
def shared_globals():
    """One script keeps a file in a global, or loses it, and job.py closes that global or another."""
    owners = [
        "LOG = open('data')",
        "f = open('data'); LOG = f",
        "def start():\n global LOG\n LOG = open('data')\nstart()",
        "LOG = open('data'); LOG = OTHER",
        "LOG = open('data'); 1 / x",
        "f = open('data'); LOG = OTHER",
    ]
    users = [
        ("logs.py", "from logs import LOG as g\ng"),
        ("logs.py", "import logs\nlogs.LOG"),
        ("logs.py", "import logs as m\ngetattr(m, 'LOG')"),
        ("logs.py", "from logs import *\nLOG"),
        ("logs.py", "from . import logs\nlogs.LOG"),
        ("logs.py", "def get():\n from .logs import LOG\n return LOG\nget()"),
        ("logs.py", "from util import LOG\nLOG"),
        ("logs.py", "import util\nutil.logs.LOG"),
        ("__init__.py", "from . import LOG\nLOG"),
        ("logs.py", "from logs import *\nOTHER"),
        ("logs.py", "import logs\nfrom spare import LOG\nLOG"),
        ("logs.py", "import logs\nLOG = logs.OTHER\nLOG"),
    ]
    others = {"util.py": "import logs\nfrom logs import *", "spare.py": "import io\nLOG = io.StringIO()"}
    for owner, (home, user) in product(owners, users):
        module = f"import io\nfrom inputs import x\nOTHER = io.StringIO()\n{owner}"
        yield Case(f"{user}.close()", [0, 1], "if it's closed", {**others, home: module})
    yield Case("from logs import LOG", others={"logs.py": "with open('data') as LOG: pass"})


@kind
def split_classes():
    """Puts a class, and one that overrides its method, in one script or in several."""
    gives = ["return open('data')", "return io.StringIO()"]
    takes = ["f.close()", "f.seekable()"]
    jobs = [("hook(self)", "self.hook().read()", gives), ("hook(self)", "with self.hook() as f: f.read()", gives)]
    jobs += [(f"{name}(self, f)", f"self.{name}(open('data'))", takes) for name in ["hook", "write"]]
    layouts = [
        {"job.py": "{base}\nclass Daily(Job):{hook}"},
        {"base.py": "{base}", "job.py": "from base import Job\nclass Daily(Job):{hook}"},
        {"base.py": "{base}", "daily.py": "import io, base\nclass Daily(base.Job):{hook}", "job.py": "from daily import *"},
        {"base.py": "{base}", "util.py": "from base import *\nclass Mid(Job): pass", "job.py": "import util\nclass Daily(util.Mid):{hook}"},
        {"base.py": "{base}", "mix.py": "import io\nclass Mix:{hook}", "job.py": "import base, mix\nclass Daily(mix.Mix, base.Job): pass"},
        {"base.py": "{base}\nclass Mix:{hook}", "job.py": "from base import *\nclass Daily(Mix, Job): pass"},
    ]
    for (header, call, bodies), layout in product(jobs, layouts):
        for inherited, overriding in product(bodies + ["raise NotImplementedError", None], bodies):
            own = f"\n def {header}: {inherited}" if inherited else ""
            parts = {"base": f"import io\nclass Job:{own}\n def run(self):\n  {call}", "hook": f"\n def {header}: {overriding}"}
            others = {name: text.format(**parts) for name, text in layout.items()}
            is_plain = bodies == gives and gives[0] not in (inherited, overriding)
            yield Case(f"import io\n{others.pop('job.py')}\nDaily().run()", may_be_unexamined=not is_plain, others=others)


@kind
def excluded_helpers():
    """Passes a file up through three excluded scripts, in and out of what holds it, to job.py, which drops it."""
    # Each defines get(), which puts {0} in something, and says how to take that out of {0} again.
    layers = [
        ("def get(): return {0}", "{0}"),
        ("def get():\n kept = {0}\n return 1, kept", "{0}[1]"),
        ("def get(): return [{0} for _ in 'a']", "{0}.pop()"),
        ("def get():\n kept = {{}}\n kept['a'] = {0}\n return kept", "list({0}.values())[0]"),
        ("def add(kept): kept.append({0})\ndef get():\n kept = []\n add(kept)\n return kept", "{0}[0]"),
        ("class get:\n def __init__(self): self.kept = {0}", "{0}.kept"),
        ("class Box:\n def fill(self): self.kept = {0}\ndef get():\n box = Box()\n box.fill()\n return box", "{0}.kept"),
        ("import types\ndef get(): return types.SimpleNamespace(kept={0})", "{0}.kept"),
    ]
    endings = ["return inner.get()", "return {}", "with {} as f: return f.name", "f = {}; name = repr(f); f.close(); return name"]
    for (first, out_of_first), (second, out_of_second), ending in product(layers, layers, endings):
        file = out_of_first.format(out_of_second.format("inner.get()"))
        others = {
            "vendor/low.py": first.format("open('data', 'a')"),
            "vendor/mid.py": "from vendor import low as inner\n" + second.format("inner.get()"),
            "vendor/top.py": f"from vendor import mid as inner\ndef make():\n {ending.format(file)}",
        }
        yield Case("from vendor.top import make\nmake()", may_be_unexamined="if it leaks", others=others)
