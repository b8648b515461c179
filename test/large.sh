#!/bin/sh
# Runs the built program, $PROGRAM, on scripts that are large or deep in each way that costs it most.
set -eu

python3 - <<'PYTHON'
import os

def write(name, *parts):
    with open(name + ".py", "w") as file:
        file.write("".join(parts))

write("closed", *(f"with open('a') as f:\n    x{i} = f.read()\n    if x{i}: print(f)\n" for i in range(3000)))
write("functions", *(f"def f{i}(p):\n    f = open(p)\n    if p.x: return\n    f.close()\n" for i in range(3000)))
write("handles", "import sqlite3, subprocess as s\n", *(
    f"def f{i}(p, out=s.PIPE):\n    with sqlite3.connect(p) as db: s.Popen(p, stdout=out).wait()\n" for i in range(3000)
))
write("top_level", *(f"f{i} = open('a')\nif x{i}: print(f{i}.read())\n" for i in range(200)))
write("relayed", "def g0(): return open('a')\n", *(f"def g{i + 1}(): return g{i}()\n" for i in range(200)), "g200()\n")
write("elifs", "f = open('a')\nif x == 0: f.close()\n", *(f"elif x == {i}: f.close()\n" for i in range(1, 900)))
write("deep", "f = open('a')\nf", ".a()" * 495, "\n", "b + " * 990, "b\n", "1 if a else " * 990, "2\n")
write("too_deep", "b + " * 1000, "b\n")
write("doubling", "def g0(f): f.read()\n", *(f"def g{i + 1}(f): g{i}(f); g{i}(f)\n" for i in range(40)), "with open('a') as f: g40(f)\n")

CHECK = "def check(bad):\n    if bad: raise ValueError()\n    return bad\n"
write("unchecked", CHECK, *(
    f"def job{i}(p):\n    f = open(p)\n" + f"    {call}\n" * 1000 + f"    {ending}\n"
    for i, call in enumerate(["check(False)", "if check(False): return"])
    for ending in ["f.close()", "f.read(); f.close()"]
))

for i in range(300):
    os.makedirs(f"folders/{i}")
    write(f"folders/{i}/logs", "LOG = open('a')\n")
    write(f"folders/{i}/night", "import logs\n", "logs.LOG.close()\n" * (i % 2))

REPORT = "class R{0}:\n def __init__(self, p): self.f = open(p)\n def close(self): self.f.close()\n"
write("classes", *(f"{REPORT.format(i)}def f{i}(p):\n r = R{i}(p)\n if p.x: return\n r.close()\n" for i in range(3000)))
write("objects", "from contextlib import closing\n", REPORT.format(""), "with closing(R('a')) as r: r.f.read()\n" * 300)
write("lazy", "class L:\n f = None\n def say(self):\n  if not self.f: self.f = open('a')\n", "log = L()\ntry:\n", " log.say()\n" * 100, "finally:\n if log.f: log.f.close()\n")
write("collections", "def finish(files):\n for f in files: f.close()\n", *(
    f"def f{i}(ps):\n files = []\n for p in ps: files.append(open(p))\n finish(files)\n" for i in range(3000)
))
write("one_list", "files = []\ntry:\n", " files.append(open('a'))\n" * 300, "finally:\n for f in files: f.close()\n")
write("loggers", "import logging\n", *(
    f"def f{i}(p):\n logging.getLogger('{i}').addHandler(logging.FileHandler(p))\n" + "for _ in x: " * (i % 2) + f"f{i}('a')\n" for i in range(200)
))
write("log_files", "import logging\ndef setup(p): logging.getLogger(p).addHandler(logging.FileHandler(p))\n", "setup('a')\n" * 200)
write("set_up", "import logging\n", *(
    f"class C{i}:\n def __init__(self): self.log = logging.getLogger(); self.log.setLevel(0)\n" for i in range(3000)
))
write("cached", "import logging\n", *(
    f"c{i} = set()\ndef f{i}(p):\n if p in c{i}: return\n logging.getLogger(p).addHandler(logging.FileHandler(p))\n c{i}.add(p)\n"
    for i in range(100)
), "for p in x:\n", *(f" f{i}(p)\n" for i in range(100)))
write("streams", "import gzip\n", *(f"def f{i}(z):\n with z.open('a') as m: return gzip.open(m).read()\n" for i in range(3000)))
write("changers", "import signal\n", *(
    f"class C{i}:\n def add(self, x): self.rows.append(x)\n def stop{i}(self, *_): self.on{i} = False\n def run(self, other):\n"
    f"  signal.signal(2, self.stop{i}); other.add(self.rows)\n  if self.on{i}: f = open('a')\n  if self.on{i}: f.close()\n"
    for i in range(3000)
))
write("keys", *(
    f"def f{i}(ps):\n seen, f = set(), None\n try:\n  for p in ps:\n   if 'x' not in seen: seen.add('x'); f = open(p)\n finally:\n  if f: f.close()\n"
    for i in range(3000)
))

# Each is a right way to close many files in one `finally`.
write("cleanups", *(
    "def job(a):\n" + "".join(line.format(i) for line in lines for i in range(20 if "{0}" in line else 1))
    for start, opening, close in [
        ("f{0} = None", "if a.x{0}: f{0} = open('a')", "if f{0}: f{0}.close()"),
        ("f{0} = a.blank", "if a.x{0}: f{0} = open('a')", "f{0}.close()"),
        ("f{0} = None", "f{0} = open('a')", "f{0}.close()"),
        ("pass", "f{0} = open('a') if a.x{0} else a.blank", "f{0}.close()"),
    ]
    for lines in [[f" {start}\n", " try:\n", f"  {opening}\n", " finally:\n", f"  {close}\n"]]
))
PYTHON

# The counts are of likely leaks, leaks that need an exception, and what's unexamined.
expect_counts() {
  if [ -d "$1" ]; then path=$1; else path=$1.py; fi
  found=$("$PROGRAM" "$path" | tail -n 1 | sed 's/.*: //; s/[^0-9 ]//g' | xargs)
  [ "$found" = "$2" ] || { echo "$1: expected $2, got $found"; exit 1; }
}

expect_counts closed "0 0 0"
expect_counts functions "3000 0 0"
expect_counts handles "3000 0 3000"
expect_counts top_level "200 0 0"
expect_counts relayed "1 0 0"
expect_counts elifs "1 0 0"
expect_counts deep "1 0 0"
expect_counts too_deep "0 0 1"
expect_counts doubling "0 0 1"
expect_counts cleanups "0 0 0"
expect_counts unchecked "0 2 4"
expect_counts folders "150 0 150"
expect_counts classes "3000 0 0"
expect_counts objects "0 0 0"
expect_counts lazy "0 0 0"
expect_counts collections "0 3000 0"
expect_counts one_list "0 0 0"
expect_counts loggers "100 0 0"
expect_counts log_files "0 0 0"
expect_counts set_up "0 0 0"
expect_counts cached "0 0 100"
expect_counts streams "0 0 0"
expect_counts changers "0 0 3000"
expect_counts keys "0 0 3000"
