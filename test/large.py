#!/usr/bin/env python3
"""Runs the built program, $PROGRAM, on scripts that are large or deep in each way that costs it most."""
import collections
import os

import program

Counts = collections.namedtuple("Counts", "likely exception unexamined", defaults=[0, 0, 0])
CLEAR = Counts()


def write(name, *parts):
    with open(name + ".py", "w") as file:
        file.write("".join(parts))


def expect(path, expected):
    found = Counts(*program.run(path).counts)
    assert found == expected, f"{path}: expected {expected}, got {found}"


def check(name, expected, *parts):
    write(name, *parts)
    expect(name + ".py", expected)


# Long scripts, and deep ones.
check("closed", CLEAR, *(f"with open('a') as f:\n    x{i} = f.read()\n    if x{i}: print(f)\n" for i in range(3000)))
check("functions", Counts(likely=3000), *(f"def f{i}(p):\n    f = open(p)\n    if p.x: return\n    f.close()\n" for i in range(3000)))
check("handles", Counts(likely=3000, unexamined=3000), "import sqlite3, subprocess as s\n", *(
    f"def f{i}(p, out=s.PIPE):\n    with sqlite3.connect(p) as db: s.Popen(p, stdout=out).wait()\n" for i in range(3000)
))
check("top_level", Counts(likely=200), *(f"f{i} = open('a')\nif x{i}: print(f{i}.read())\n" for i in range(200)))
check("relayed", Counts(likely=1), "def g0(): return open('a')\n", *(f"def g{i + 1}(): return g{i}()\n" for i in range(200)), "g200()\n")
check("elifs", Counts(likely=1), "f = open('a')\nif x == 0: f.close()\n", *(f"elif x == {i}: f.close()\n" for i in range(1, 900)))
check("deep", Counts(likely=1), "f = open('a')\nf", ".a()" * 495, "\n", "b + " * 990, "b\n", "1 if a else " * 990, "2\n")
check("too_deep", Counts(unexamined=1), "b + " * 1000, "b\n")
check("doubling", Counts(unexamined=1), "def g0(f): f.read()\n", *(f"def g{i + 1}(f): g{i}(f); g{i}(f)\n" for i in range(40)), "with open('a') as f: g40(f)\n")

# More calls than are checked against their arguments.
CHECK = "def check(bad):\n    if bad: raise ValueError()\n    return bad\n"
check("unchecked", Counts(exception=2, unexamined=4), CHECK, *(
    f"def job{i}(p):\n    f = open(p)\n" + f"    {call}\n" * 1000 + f"    {ending}\n"
    for i, call in enumerate(["check(False)", "if check(False): return"])
    for ending in ["f.close()", "f.read(); f.close()"]
))

# Many scripts of one name.
for i in range(300):
    os.makedirs(f"folders/{i}")
    write(f"folders/{i}/logs", "LOG = open('a')\n")
    write(f"folders/{i}/night", "import logs\n", "logs.LOG.close()\n" * (i % 2))
expect("folders", Counts(likely=150, unexamined=150))

# Objects and collections.
REPORT = "class R{0}:\n def __init__(self, p): self.f = open(p)\n def close(self): self.f.close()\n"
check("classes", Counts(likely=3000), *(f"{REPORT.format(i)}def f{i}(p):\n r = R{i}(p)\n if p.x: return\n r.close()\n" for i in range(3000)))
check("objects", CLEAR, "from contextlib import closing\n", REPORT.format(""), "with closing(R('a')) as r: r.f.read()\n" * 300)
check("lazy", CLEAR, "class L:\n f = None\n def say(self):\n  if not self.f: self.f = open('a')\n", "log = L()\ntry:\n", " log.say()\n" * 100, "finally:\n if log.f: log.f.close()\n")
check("collections", Counts(exception=3000), "def finish(files):\n for f in files: f.close()\n", *(
    f"def f{i}(ps):\n files = []\n for p in ps: files.append(open(p))\n finish(files)\n" for i in range(3000)
))
check("one_list", CLEAR, "files = []\ntry:\n", " files.append(open('a'))\n" * 300, "finally:\n for f in files: f.close()\n")

# Loggers.
check("loggers", Counts(likely=100), "import logging\n", *(
    f"def f{i}(p):\n logging.getLogger('{i}').addHandler(logging.FileHandler(p))\n" + "for _ in x: " * (i % 2) + f"f{i}('a')\n" for i in range(200)
))
check("log_files", CLEAR, "import logging\ndef setup(p): logging.getLogger(p).addHandler(logging.FileHandler(p))\n", "setup('a')\n" * 200)
check("set_up", CLEAR, "import logging\n", *(
    f"class C{i}:\n def __init__(self): self.log = logging.getLogger(); self.log.setLevel(0)\n" for i in range(3000)
))
check("cached", Counts(unexamined=100), "import logging\n", *(
    f"c{i} = set()\ndef f{i}(p):\n if p in c{i}: return\n logging.getLogger(p).addHandler(logging.FileHandler(p))\n c{i}.add(p)\n"
    for i in range(100)
), "for p in x:\n", *(f" f{i}(p)\n" for i in range(100)))

# Streams, and conditions that change.
check("streams", CLEAR, "import gzip\n", *(f"def f{i}(z):\n with z.open('a') as m: return gzip.open(m).read()\n" for i in range(3000)))
check("changers", Counts(unexamined=3000), "import signal\n", *(
    f"class C{i}:\n def add(self, x): self.rows.append(x)\n def stop{i}(self, *_): self.on{i} = False\n def run(self, other):\n"
    f"  signal.signal(2, self.stop{i}); other.add(self.rows)\n  if self.on{i}: f = open('a')\n  if self.on{i}: f.close()\n"
    for i in range(3000)
))
check("keys", Counts(unexamined=3000), *(
    f"def f{i}(ps):\n seen, f = set(), None\n try:\n  for p in ps:\n   if 'x' not in seen: seen.add('x'); f = open(p)\n finally:\n  if f: f.close()\n"
    for i in range(3000)
))

# Each is a right way to close many files in one `finally`.
check("cleanups", CLEAR, *(
    "def job(a):\n" + "".join(line.format(i) for line in lines for i in range(20 if "{0}" in line else 1))
    for start, opening, close in [
        ("f{0} = None", "if a.x{0}: f{0} = open('a')", "if f{0}: f{0}.close()"),
        ("f{0} = a.blank", "if a.x{0}: f{0} = open('a')", "f{0}.close()"),
        ("f{0} = None", "f{0} = open('a')", "f{0}.close()"),
        ("pass", "f{0} = open('a') if a.x{0} else a.blank", "f{0}.close()"),
    ]
    for lines in [[f" {start}\n", " try:\n", f"  {opening}\n", " finally:\n", f"  {close}\n"]]
))
