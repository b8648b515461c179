# Reviews

## 2027-01-07, at 5536b9b
Tried about 300 small scripts and folders whose answers were known, on aliases, conditions, objects, loggers and calls between scripts. Ran Python's library and many installed packages, with no panic. Tried `--exclude` with nested and overlapping paths, links, pipes, names that aren't UTF-8 and bad command lines, and also odd encodings, a full disk and large scripts. The scripts in bugs 1 to 4 were also run in Python, to see whether a file stayed open.

### Bugs, worst first

**1. A leak gets the all-clear if a condition changes between two tests of it.**

```python
class Job:
    def __init__(self):
        self.errors = []
    def validate(self):
        self.errors.append("no rows")

def export(job, path):
    errors = job.errors
    if errors:
        return
    job.validate()
    f = open(path, "w")
    if errors:
        return
    f.close()

export(Job(), "out.txt")
```

- Right answer: a leak at line 12, or unexamined. Python warns of the unclosed file. NOTES.md has rule 2, and says "If a condition may have changed between two tests, in those ways or another, a route that relies on that is unexamined."
- What it did: no finding, and exit 0.

It does the same for each of these, and both really leak. The second does when it's sent SIGTERM.

```python
class Job:
    done = False
def run_all(jobs):
    for j in jobs:
        j.done = True
def export(jobs, path):
    for job in jobs:
        if job.done:
            continue
        run_all(jobs)
        f = open(path, "w")
        if job.done:
            continue
        f.close()
export([Job()], "out.txt")
```

```python
import signal, time
class Worker:
    def __init__(self):
        self.running = True
        signal.signal(signal.SIGTERM, self.stop)
    def stop(self, *args):
        self.running = False
    def run(self, path):
        while self.running:
            f = open(path, "a")
            try:
                time.sleep(1)
            finally:
                if self.running:
                    f.close()
Worker().run("log")
```

**2. With `--exclude vendor`, a script that drops a file from a helper in `vendor` can get the all-clear.** Run `--exclude vendor .` on these:

```python
# a.py
from vendor.logs import open_log
open_log("out.txt").write("x")

# vendor/logs.py
from vendor.base import raw
def open_log(p): return raw(p)

# vendor/base.py
def raw(p): return open(p, "a")
```

- Right answer: a finding at a.py:2. The file is returned to a.py, so it's a.py's to close (rules 2 and 3), and Python warns of it. README.md says "A script that drops a file from a helper in `vendor` is still listed."
- What it did: "Read 1 script", no finding, and exit 0. Without the option, the only finding is at vendor/logs.py:2. If a.py calls `raw` itself, it's listed.

It also exits 0 on these two, which really leak:
- a.py has `Log("out.txt").write("x")`, where `Log` is a class in `vendor` whose `__init__` has `self.f = open(p, "a")`, and whose `close()` closes that.
- a.py has `open_all(["out.txt"])`, where `vendor` has `def open_all(ps): return [open(p, "a") for p in ps]`.

**3. Reading an archive from a stream that's closed on every route is called a likely leak.**

```python
import gzip, zipfile
def load(path):
    with zipfile.ZipFile(path) as z:
        with z.open("a.gz") as member:
            return gzip.open(member).read()
```

- Right answer: no leak (rule 1). Given an open stream, `gzip.open` opens no file, and no descriptor is left after a real run. The program agrees if `member` comes from `with open(path, "rb")`, and exits 0.
- What it did: the likely leak "a.py:5: this file is dropped without being closed", and exit 1.

It does the same for `gzip.open(r)` under `with urllib.request.urlopen(u) as r`, for `gzip.open(t.extractfile(name))` under `with tarfile.open(p) as t`, for `gzip.open(raw)` under `with p.open("rb") as raw` where `p` is a parameter, and for `zipfile.ZipFile(t)` under `with tempfile.SpooledTemporaryFile() as t`.

**4. A file that's been made `sys.stdout` is still taken not to be `sys.stdout`, so its leak gets the all-clear.**

```python
import sys
def report(path):
    out = open(path, "w") if path else sys.stdout
    saved, sys.stdout = sys.stdout, out
    try:
        print("hello")
    finally:
        if out is not sys.stdout:
            out.close()
        sys.stdout = saved
report("out.txt")
```

- Right answer: a leak at line 3, or unexamined (rule 2). The `close()` never runs, and Python warns of the unclosed file.
- What it did: no finding, and exit 0.

### Gaps for the owner to decide
README.md or NOTES.md names or allows each of these, and each could hurt.
- **An excluded helper that can't be parsed.** With `--exclude old`, a script that drops the file from a Python 2 helper in `old` gets exit 0.
- **A method that's reached through a third script.** storage.py has a class `Store` whose `writer()` returns an open file, app.py has `store = Store()`, and a.py has `from app import store` and `store.writer(p).write("x")`. That really leaks, and gets exit 0 with all three given. So does a helper that's called by way of `importlib.import_module("util")` or `getattr(util, "get")`.
- **A library call that empties an argument.** In `while queue:`, with `heapq.heappop(queue)`, an open, `if not queue: break` and then the close, the last file really leaks. It gets exit 0 if `queue` is a parameter.
- **Third-party handles.** `psycopg2.connect()` and `requests.Session()`, dropped in a loop, get exit 0.
- **A loop over a fixed tuple of loggers.** `for name in ("a", "b"): logging.getLogger(name).addHandler(logging.FileHandler(name))` is a likely leak, though each logger gets one handler.
- **A name that excludes everything.** A folder whose scripts are all excluded gives "Read 0 scripts" and exit 0, so a nightly check would pass without judging anything.

### Smaller things
- A link that leads outside the folder puts advice about package.stet on standard error, even if it's excluded.
- If there's both a util.py and an excluded old/util.py with the same helper, the finding for `import util` beside the first names old/util.py.
- `logging.FileHandler(p, delay=True)` that's dropped unused is a likely leak, though it has opened nothing.
- Time grows with the square of a script's size if it leaks. 600 leaks through a helper in 2,400 lines took 41 s. One leak after a literal table of 40,000 tuples took 8 s, and a folder with a table of 200,000 took 3.5 minutes.
