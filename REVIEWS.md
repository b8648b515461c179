# Reviews

## 2027-01-07, at 5536b9b
Tried about 300 small scripts and folders whose answers were known, on aliases, conditions, objects, loggers and calls between scripts. Ran Python's library and many installed packages, with no panic. Tried `--exclude` with nested and overlapping paths, links, pipes, names that aren't UTF-8 and bad command lines, and also odd encodings, a full disk and large scripts. The scripts in bugs 1 to 4 were also run in Python, to see whether a file stayed open.

### Bugs, worst first

**1. A leak gets the all-clear if a condition changes between two tests of it.**

```python
class Job:
    def __init__(self):
        self.errors = []
    def validate(self):
        self.errors.append("no rows")

def export(job, path):
    errors = job.errors
    if errors:
        return
    job.validate()
    f = open(path, "w")
    if errors:
        return
    f.close()

export(Job(), "out.txt")
```

- Right answer: a leak at line 12, or unexamined. Python warns of the unclosed file. NOTES.md has rule 2, and says "If a condition may have changed between two tests, in those ways or another, a route that relies on that is unexamined."
- What it did: no finding, and exit 0.

It does the same for each of these, and both really leak. The second does when it's sent SIGTERM.

```python
class Job:
    done = False
def run_all(jobs):
    for j in jobs:
        j.done = True
def export(jobs, path):
    for job in jobs:
        if job.done:
            continue
        run_all(jobs)
        f = open(path, "w")
        if job.done:
            continue
        f.close()
export([Job()], "out.txt")
```

```python
import signal, time
class Worker:
    def __init__(self):
        self.running = True
        signal.signal(signal.SIGTERM, self.stop)
    def stop(self, *args):
        self.running = False
    def run(self, path):
        while self.running:
            f = open(path, "a")
            try:
                time.sleep(1)
            finally:
                if self.running:
                    f.close()
Worker().run("log")
```

**2. With `--exclude vendor`, a script that drops a file from a helper in `vendor` can get the all-clear.** Run `--exclude vendor .` on these:

```python
# a.py
from vendor.logs import open_log
open_log("out.txt").write("x")

# vendor/logs.py
from vendor.base import raw
def open_log(p): return raw(p)

# vendor/base.py
def raw(p): return open(p, "a")
```

- Right answer: a finding at a.py:2. The file is returned to a.py, so it's a.py's to close (rules 2 and 3), and Python warns of it. README.md says "A script that drops a file from a helper in `vendor` is still listed."
- What it did: "Read 1 script", no finding, and exit 0. Without the option, the only finding is at vendor/logs.py:2. If a.py calls `raw` itself, it's listed.

It also exits 0 on these two, which really leak:
- a.py has `Log("out.txt").write("x")`, where `Log` is a class in `vendor` whose `__init__` has `self.f = open(p, "a")`, and whose `close()` closes that.
- a.py has `open_all(["out.txt"])`, where `vendor` has `def open_all(ps): return [open(p, "a") for p in ps]`.

**3. Reading an archive from a stream that's closed on every route is called a likely leak.**

```python
import gzip, zipfile
def load(path):
    with zipfile.ZipFile(path) as z:
        with z.open("a.gz") as member:
            return gzip.open(member).read()
```

- Right answer: no leak (rule 1). Given an open stream, `gzip.open` opens no file, and no descriptor is left after a real run. The program agrees if `member` comes from `with open(path, "rb")`, and exits 0.
- What it did: the likely leak "a.py:5: this file is dropped without being closed", and exit 1.

It does the same for `gzip.open(r)` under `with urllib.request.urlopen(u) as r`, for `gzip.open(t.extractfile(name))` under `with tarfile.open(p) as t`, for `gzip.open(raw)` under `with p.open("rb") as raw` where `p` is a parameter, and for `zipfile.ZipFile(t)` under `with tempfile.SpooledTemporaryFile() as t`.

**4. A file that's been made `sys.stdout` is still taken not to be `sys.stdout`, so its leak gets the all-clear.**

```python
import sys
def report(path):
    out = open(path, "w") if path else sys.stdout
    saved, sys.stdout = sys.stdout, out
    try:
        print("hello")
    finally:
        if out is not sys.stdout:
            out.close()
        sys.stdout = saved
report("out.txt")
```

- Right answer: a leak at line 3, or unexamined (rule 2). The `close()` never runs, and Python warns of the unclosed file.
- What it did: no finding, and exit 0.

### Gaps for the owner to decide
README.md or NOTES.md names or allows each of these, and each could hurt.
- **An excluded helper that can't be parsed.** With `--exclude old`, a script that drops the file from a Python 2 helper in `old` gets exit 0.
- **A method that's reached through a third script.** storage.py has a class `Store` whose `writer()` returns an open file, app.py has `store = Store()`, and a.py has `from app import store` and `store.writer(p).write("x")`. That really leaks, and gets exit 0 with all three given. So does a helper that's called by way of `importlib.import_module("util")` or `getattr(util, "get")`.
- **A library call that empties an argument.** In `while queue:`, with `heapq.heappop(queue)`, an open, `if not queue: break` and then the close, the last file really leaks. It gets exit 0 if `queue` is a parameter.
- **Third-party handles.** `psycopg2.connect()` and `requests.Session()`, dropped in a loop, get exit 0.
- **A loop over a fixed tuple of loggers.** `for name in ("a", "b"): logging.getLogger(name).addHandler(logging.FileHandler(name))` is a likely leak, though each logger gets one handler.
- **A name that excludes everything.** A folder whose scripts are all excluded gives "Read 0 scripts" and exit 0, so a nightly check would pass without judging anything.

### Smaller things
- A link that leads outside the folder puts advice about package.stet on standard error, even if it's excluded.
- If there's both a util.py and an excluded old/util.py with the same helper, the finding for `import util` beside the first names old/util.py.
- `logging.FileHandler(p, delay=True)` that's dropped unused is a likely leak, though it has opened nothing.
- Time grows with the square of a script's size if it leaks. 600 leaks through a helper in 2,400 lines took 41 s. One leak after a literal table of 40,000 tuples took 8 s, and a folder with a table of 200,000 took 3.5 minutes.

## 2027-01-07, at f9c1a96
This looked where the review above didn't, and the code is the same. Tried about 200 small scripts and folders, on classes that are split across scripts, descriptors, `closefd` and `detach`, closes of the wrong kind, constants and comparisons, generators and async code. Each was also run in Python. Ran over 15,000 random scripts with classes, collections, loggers and `match`, with no panic. Also tried folders of up to 5,000 scripts, and scripts that are too deep to parse.

### Bugs, worst first

**1. A base class that drops a file from a subclass in another script gets the all-clear.** Give it the folder that holds both:

```python
# base.py
class Job:
    def source(self):
        raise NotImplementedError
    def run(self):
        return self.source().read()

# a.py
from base import Job
class Daily(Job):
    def source(self):
        return open("in.txt")
Daily().run()
```

- Right answer: a leak or unexamined at the `self.source()` call (rules 2 and 3). Python warns of the unclosed file. README.md lists as unexamined "a call that may get a file from another script", and that's the answer if both classes are in one script.
- What it did: "Read 2 scripts", no finding, and exit 0. It's the same if `source` is an `abstractmethod`, or if `Job` doesn't define it.

An override in another script also gives these two wrong answers, though NOTES.md says that calls of overridden methods aren't followed. In each, `Job.run` has `self.finish(open("out.txt", "w"))`.
- `Job.finish` closes the file, and `Daily.finish` only flushes it. That really leaks, and gets exit 0.
- `Job.finish` is `pass`, and `Daily.finish` closes the file. Nothing leaks, and it's a likely leak.

**2. A folder whose scripts use `import *` takes gigabytes of memory.** Make jobs/common.py with `x = 1`, and scripts jobs/j0.py, jobs/j1.py and so on that each have `from jobs.common import *`. Give one in ten a second line with a name of its own, such as `def get7(p): return open(p)`. Run it on `jobs`.

| Scripts | Time | Peak memory |
|-|-|-|
| 250 | 0.5 s | 0.2 GB |
| 500 | 2.7 s | 1.3 GB |
| 1,000 | 18 s | 10 GB |
| 2,000 | killed after 31 s | not measured |

- Right answer: exit 0 within seconds. With `from jobs.common import x`, the 2,000 take 0.4 s.
- What it did: for 2,000, it died by SIGKILL on a machine with 24 GB, presumably for want of memory.

**3. A close that can never work counts as closing the file.**

```python
import os, tempfile
def save(data):
    fd, path = tempfile.mkstemp()
    try:
        os.write(fd, data)
    finally:
        try:
            fd.close()
        except Exception:
            pass
for i in range(50): save(b"x")
```

- Right answer: a leak at line 3, or unexamined (rules 2 and 7). A descriptor is an integer with no `close`, so a real run leaves all 50 open, and prints no error. README.md lets a failing `close()` count, but here none ever runs.
- What it did: no finding, and exit 0.

It does the same for `os.close(f)` on a file from `open`, and for `with logging.FileHandler(p):`, which NOTES.md's rule 15 is there to avoid. Both raise a TypeError and really leak.

**4. A file that's closed on every route is a likely leak if its tests compare with bytes.**

```python
import gzip, bz2
def read(path, magic):
    if magic == b"\x1f\x8b":
        f = gzip.open(path)
    elif magic == b"BZ":
        f = bz2.open(path)
    else:
        return None
    try:
        return f.read()
    finally:
        if magic in (b"\x1f\x8b", b"BZ"):
            f.close()
```

- Right answer: no leak (rules 1 and 4). The tests are of one value, against the same literals. With strings in place of the bytes, it exits 0.
- What it did: likely leaks at lines 4 and 6, by trails that can't happen, and exit 1.

It does the same with an `Enum`, for an open under `out is Out.FILE` and a close under `out is not Out.SCREEN`.

**5. A `with` that leaves its descriptor open gets the all-clear.**

```python
import os
def read(path, own=False):
    fd = os.open(path, os.O_RDONLY)
    with open(fd, closefd=own) as f:
        return f.read()
for i in range(50): read("in.txt")
```

- Right answer: a leak at line 3, or unexamined (rule 2). A real run leaves all 50 open.
- What it did: no finding, and exit 0. It's the same for `io.FileIO(fd, "r", False)`, and for `s.detach()` under `with socket.socket() as s`, which also leaves 50 open.

**6. `a > b` is taken to be true whenever `a <= b` is false, which isn't so of sets.**

```python
def export(wanted, found, path):
    if wanted <= found:
        return
    f = open(path, "w")
    if wanted > found:
        f.close()
export({"a"}, {"b"}, "out.txt")
```

- Right answer: a leak at line 4, or unexamined (rule 2). Python warns of the unclosed file.
- What it did: no finding, and exit 0. It's the same for a NaN that passes neither `x > 0` nor `x <= 0`.

### Gaps for the owner to decide
README.md or NOTES.md names or allows the first five. Each of these gets exit 0, and could hurt.
- **A method of an object that's passed to another script.** job.py has `def run(src): return src.stream().read()`, and a.py passes it an object whose `stream()` returns an open file. That really leaks.
- **A canceled task.** An open, an `await` under `except Exception: f.close(); raise`, and then a close really leaks when `asyncio.wait_for` times out, since `CancelledError` isn't an `Exception`.
- **A script that's imported.** `log = open(p, "w")` with its only close under `if __name__ == "__main__":` really leaks when another given script imports it.
- **A handler in the caller.** `row.name` or `f"{v:d}"` between an open and its close really leaks if the caller catches the error, as a loop that skips bad rows does.
- **Scripts that aren't recognized.** In a folder that has another script, `app.wsgi` and files whose #! line is `uv run --script` or `pypy3` are skipped without a word.
- **A generator that's kept unfinished.** With `with open(p) as f: yield from f` in `rows`, a script that reads one line from each of 50 `rows(p)` and keeps them in a list still has them open when it ends.

### Smaller things
- A helper that returns a file isn't noticed in a script of your own that's named like a known module, such as yaml.py or csv.py. Its caller in another script gets exit 0.
- A method that's replaced on one object, as by `self.finish = finish` in `__init__`, is still taken to be the class's. So is one that's called on a parameter whose annotation names a class, when another class is passed. If the class's own closes the file, a real leak gets exit 0.
- `if f.name != "<stdout>": f.close()` is a likely leak, though `if f is not sys.stdout` isn't.
- For an object with no `__enter__`, the fix says to "use a `with` or a `finally`", and the `with` raises a TypeError.
- Variables that each choose between two attributes of the one before, as in `p1 = p0.a if x else p0.b` after `p0 = os`, take over 50 s for a chain of 25.
