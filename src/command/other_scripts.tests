// Findings that depend on more than one script.
import /src/main { run }

with main

test "a call of another script's function that returns a file is listed" {
  files = [
    ("util.py", "def get(p): return open(p)\nclass Store:\n def fetch(self): return open(self.p)"),
    ("user.py", "import util\nutil.get('a')\nutil.store.fetch()\n\{}.get('a')\nutil.get('b')"),
    ("stranger.py", "import requests\nrequests.get('a')\nstore.fetch()"),
  ]
  expect run("util.py user.py stranger.py", files) == 3
  expect Stdout.out == """
    UNEXAMINED
    user.py:2: this may be get() of util.py, which can return an open file, but the call isn't followed (also on 5)
    user.py:3: this may be fetch() of util.py, which can return an open file, but the call isn't followed

    Read 3 scripts: 0 likely leaks, 0 that need an exception, 2 unexamined.

    """
}

test "a call of an opener that another script passes on is listed, under any name" {
  (util, name) = each(
    ("from base import get", "get"),
    ("from base import *", "get"),
    ("from base import get as fetch", "fetch"),
    ("fetch = lambda p: open(p)", "fetch"),
    ("def inner(p): return open(p)\nfetch = inner", "fetch"),
    ("from sqlite3 import connect", "connect"),
    ("import sqlite3", "sqlite3.connect"),
  )
  files = [
    ("base.py", "def get(p): return open(p)"),
    ("util.py", util),
    ("user.py", "import util\nutil.{name}('a')"),
  ]
  expect run("base.py util.py user.py", files) == 3
  expect Stdout.out.starts_with("UNEXAMINED\nuser.py:2: ")
}

test "a relative import is of the scripts beside it, and not of the standard library" {
  (home, module) = each(("__init__.py", "."), ("csv.py", ".csv"))
  files = [(home, "def get(p): return open(p)"), ("user.py", "from {module} import get\nget('a')")]
  expect run("{home} user.py", files) == 3
}

test "a supplier is passed on by one import * after another" {
  common = """
    def open_log(p):
        return open(p, "a")
    """
  tools = """
    from jobs.common import *
    """
  j1 = """
    from jobs.tools import *
    open_log("out.txt").write("x")
    """
  j2 = """
    from jobs.common import *
    def get2(p):
        return open(p)
    """
  files = [
    ("jobs/common.py", common),
    ("jobs/tools.py", tools),
    ("jobs/j1.py", j1),
    ("jobs/j2.py", j2),
  ]
  expect run("jobs", files) == 3
  expect Stdout.out == """
    UNEXAMINED
    jobs/j1.py:2: this may be open_log() of jobs/common.py, which can return an open file, but the call isn't followed

    Read 4 scripts: 0 likely leaks, 0 that need an exception, 1 unexamined.

    """
}

test "a PIPE may come from another of the scripts" {
  files = [
    ("util.py", "from subprocess import Popen\ndef run(cmd, **how): Popen(cmd, **how).wait()"),
    ("user.py", "import subprocess, util\nutil.run('ls', stdout=subprocess.PIPE)"),
  ]
  expect run(each("util.py user.py", "user.py util.py"), files) == 3
  expect Stdout.out.contains("util.py:2: can't tell whether this process's pipes are closed")
}

test "a global's file is unexamined if another script imports it" {
  files = [
    ("jobs/logs.py", "LOG = open(\"job.log\", \"a\")\n"),
    ("jobs/night.py", "from logs import LOG\nLOG.close()\n"),
  ]
  expect run("jobs", files) == 3
  expect Stdout.out == """
    UNEXAMINED
    jobs/logs.py:1: can't tell whether this is closed: another script uses LOG

    Read 2 scripts: 0 likely leaks, 0 that need an exception, 1 unexamined.

    """
}

test "an import is of the script that its name and its folder point to" {
  user = each(
    ("a/night.py", "import logs\nlogs.LOG.close()"),
    ("a/deep/night.py", "from ..logs import LOG"),
    ("b/night.py", "import a.logs\na.logs.LOG.close()"),
    ("b/night.py", "from a import LOG"),
  )
  log = "LOG = open('log')"
  files = [("a/__init__.py", "from .logs import *"), ("a/logs.py", log), ("b/logs.py", log), user]
  expect run(each("a b", "b a"), files) == 1
  expect Stdout.out.starts_with("LIKELY LEAKS\n\nb/logs.py:1: ")
  expect Stdout.out.contains("UNEXAMINED\na/logs.py:1: ")
}

test "a shared global that's opened on first use is listed once" {
  logs = "LOG = None\ndef start():\n global LOG\n if LOG is None: LOG = open('a')\nstart()\nstart()"
  expect run("logs.py night.py", [("logs.py", logs), ("night.py", "from logs import LOG")]) == 3
  expect Stdout.out.starts_with(
    "UNEXAMINED\nlogs.py:5: can't tell whether this is closed: another script uses LOG\n\n"
  )
}

test "a script's import of itself isn't another's" {
  expect run("logs.py ./logs.py", [("logs.py", "import logs\nLOG = open('a')\nlogs.LOG")]) == 1
}

test "a class that another script uses isn't followed" {
  (user, its_finding) = each(
    ("from a import Report", ""),
    (
      "import a\na.Report('b')",
      "b.py:2: this may be Report() of a.py, which can return an open file, but the call isn't followed\n",
    ),
  )
  files = [
    ("a.py", "class Report:\n def __init__(self, p): self.out = open(p)\nReport('a').out.close()"),
    ("b.py", user),
  ]
  expect run("a.py b.py", files) == 3
  expect Stdout.out.starts_with(
    "UNEXAMINED\na.py:2: can't tell whether this is closed: on line 2, it's stored in the attribute .out\n{its_finding}\n"
  )
}

test "a function that adds a handler may be called again by another script" {
  logs =
    "import logging\ndef setup(): logging.getLogger().addHandler(logging.FileHandler('a'))\nsetup()"
  files = [("logs.py", logs), ("night.py", "import logs\nlogs.setup()")]
  expect run("logs.py", files) == 0
  expect run("logs.py night.py", files) == 3
  expect Stdout.out.contains("UNEXAMINED\nlogs.py:2: ")
}

test "a base class that drops a file from a subclass in another script is listed" {
  base = """
    class Job:
        def source(self):
            raise NotImplementedError
        def run(self):
            return self.source().read()
    """
  daily = """
    from base import Job
    class Daily(Job):
        def source(self):
            return open("in.txt")
    Daily().run()
    """
  files = [("jobs/base.py", base), ("jobs/daily.py", daily)]
  expect run("jobs", files) == 3
  expect Stdout.out == """
    UNEXAMINED
    jobs/base.py:5: this may be source() of jobs/daily.py, which can return an open file, but the call isn't followed

    Read 2 scripts: 0 likely leaks, 0 that need an exception, 1 unexamined.

    """
}

test "an override in another script may close a file, or not" {
  base = """
    class Careful:
        def finish(self, f):
            f.close()
        def run(self):
            self.finish(open("out.txt", "w"))
    class Bare:
        def wrap_up(self, f):
            pass
        def go(self):
            self.wrap_up(open("out.txt", "w"))
    """
  daily = """
    from base import Bare, Careful
    class Sloppy(Careful):
        def finish(self, f):
            f.flush()
    class Tidy(Bare):
        def wrap_up(self, f):
            f.close()
    Sloppy().run()
    Tidy().go()
    """
  files = [("jobs/base.py", base), ("jobs/daily.py", daily)]
  expect run("jobs", files) == 3
  expect Stdout.out == """
    UNEXAMINED
    jobs/base.py:5: can't tell whether this is closed: on line 5, it's passed to self.finish(), which may close or keep it
    jobs/base.py:10: can't tell whether this is closed: on line 10, it's passed to self.wrap_up(), which may close or keep it

    Read 2 scripts: 0 likely leaks, 0 that need an exception, 2 unexamined.

    """
}
