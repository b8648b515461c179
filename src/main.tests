import file_details
import system { FakeDisk, FakeEnv, FakeLog, FakeStdout }
import ./report/report { Rank }

with Env = FakeEnv.new(),
  Fs, Disk, FileInfo, FileControl = FakeDisk.new(),
  Log = FakeLog.new(),
  Stdout, Console = FakeStdout.new()

fn run(arguments: Str, files: [(Str, Str)]) -> u8 {
  for (path, text) in files { Fs.files[path] = copy text.bytes }
  Env.arguments = arguments.words().map(word => "{word}")
  main()
}

test "a clean folder gets one line" {
  expect run("jobs jobs/a.py", [("jobs/a.py", "pass"), ("jobs/notes.txt", "not Python")]) == 0
  expect Stdout.out == "Read 1 script: 0 likely leaks, 0 that need an exception, 0 unexamined.\n"
}

test "what can't be parsed or read is listed" {
  files = [
    ("jobs/old/a.py", "pass\nx = = 1"),
    ("jobs/nightly", "#!/usr/bin/env python3\n)"),
    ("jobs/backup", "#!/bin/sh\n)"),
    ("jobs/.git/hook.py", ")"),
    ("docs/notes.txt", ""),
  ]
  expect run("jobs/ docs gone.py", files) == 3
  expect Stdout.out == """
    UNEXAMINED
    docs: there are no Python scripts in it
    gone.py: it can't be read: no such file or folder
    jobs/nightly:2: Python 3 can't parse it: unmatched ')'
    jobs/old/a.py:2: Python 3 can't parse it: invalid syntax

    Read 2 scripts: 0 likely leaks, 0 that need an exception, 4 unexamined.

    """
}

test "a report that can't be printed gives no all-clear" {
  Stdout.write_unbuffered.answer_next(:torn(1))
  expect run("a.py", [("a.py", "pass")]) == 2
}

test "a path is required" { expect run("", []) == 2 }

test "a call of another script's function that returns a file is listed" {
  files = [
    ("util.py", "def get(p): return open(p)\nclass Store:\n def fetch(self): return open(self.p)"),
    ("user.py", "import util\nutil.get('a')\nutil.store.fetch()\n\{}.get('a')\nutil.get('b')"),
    ("stranger.py", "import requests\nrequests.get('a')\nstore.fetch()"),
  ]
  expect run("util.py user.py stranger.py", files) == 3
  expect Stdout.out == """
    UNEXAMINED
    user.py:2: this may be get() of util.py, which can return an open file, but the call isn't followed (also on 5)
    user.py:3: this may be fetch() of util.py, which can return an open file, but the call isn't followed

    Read 3 scripts: 0 likely leaks, 0 that need an exception, 2 unexamined.

    """
}

const nightly: [u8] = embed "../examples/nightly.py"
const readme: [u8] = embed "../README.md"

test "the example prints what the README shows" {
  expect run("examples", [("examples/nightly.py", nightly.utf8_lossy())]) == 1
  expect readme.contains(Stdout.out)
}

test "a connection's own with doesn't close it" {
  source = """
    import sqlite3
    def save(path, row):
        with sqlite3.connect(path) as db:
            db.execute("insert into t values (?)", row)
        return True
    """
  expect run("save.py", [("save.py", source)]) == 1
  expect Stdout.out == """
    LIKELY LEAKS

    save.py:3: this file is still open when save() ends
          3  opens the file  | with sqlite3.connect(path) as db:
          5  returns         | return True
        Fix: wrap it in `with contextlib.closing(...)`, since a connection's own `with` doesn't close it.

    Read 1 script: 1 likely leak, 0 that need an exception, 0 unexamined.

    """
}

test "a connection that's closed, or in memory, gets the all-clear" {
  source = """
    import sqlite3
    from contextlib import closing
    def one(path):
        with closing(sqlite3.connect(path)) as db:
            db.execute("vacuum")
    def two(path):
        db = sqlite3.connect(path)
        try:
            with db:
                db.execute("delete from t")
        finally:
            db.close()
    def three():
        db = sqlite3.connect(":memory:")
        db.execute("select 1")
    """
  expect run("safe.py", [("safe.py", source)]) == 0
  expect Stdout.out == "Read 1 script: 0 likely leaks, 0 that need an exception, 0 unexamined.\n"
}

test "a connection that a helper returns is its caller's to close" {
  source = """
    from sqlite3 import connect
    def get_db(path):
        return connect(path)
    def purge(path):
        db = get_db(path)
        db.execute("delete from t")
        db.close()
    """
  expect run("purge.py", [("purge.py", source)]) == 1
  expect Stdout.out == """
    LEAKS THAT NEED AN EXCEPTION

    purge.py:5: the file from get_db() is still open when an exception leaves purge()
          5  calls a helper           | db = get_db(path)
          3  opens the file           | return connect(path)
          3  returns                  | return connect(path)
          6  fails with an exception  | db.execute("delete from t")
        Fix: wrap it in `with contextlib.closing(...)`, since a connection's own `with` doesn't close it.

    Read 1 script: 0 likely leaks, 1 that needs an exception, 0 unexamined.

    """
}

test "a process's pipes are unexamined, short of a with or communicate()" {
  source = """
    import subprocess
    def waits(cmd):
        p = subprocess.Popen(cmd, stdout=subprocess.PIPE)
        text = p.stdout.read()
        p.wait()
        return text
    def talks(cmd):
        p = subprocess.Popen(cmd, stdout=subprocess.PIPE)
        return p.communicate()
    def managed(cmd):
        with subprocess.Popen(cmd, stdout=subprocess.PIPE) as p:
            return p.stdout.read()
    def plain(cmd):
        subprocess.Popen(cmd).wait()
    """
  expect run("pipes.py", [("pipes.py", source)]) == 3
  expect Stdout.out == """
    UNEXAMINED
    pipes.py:3: can't tell whether this process's pipes are closed

    Read 1 script: 0 likely leaks, 0 that need an exception, 1 unexamined.

    """
}

test "a PIPE may come from another of the scripts" {
  files = [
    ("util.py", "from subprocess import Popen\ndef run(cmd, **how): Popen(cmd, **how).wait()"),
    ("user.py", "import subprocess, util\nutil.run('ls', stdout=subprocess.PIPE)"),
  ]
  expect run(each("util.py user.py", "user.py util.py"), files) == 3
  expect Stdout.out.contains("util.py:2: can't tell whether this process's pipes are closed")
}

test "argparse.FileType is unexamined" {
  source = """
    import argparse
    parser = argparse.ArgumentParser()
    parser.add_argument("source", type=argparse.FileType("r"))
    print(parser.parse_args().source.read())
    """
  expect run("args.py", [("args.py", source)]) == 3
  expect Stdout.out == """
    UNEXAMINED
    args.py:3: the files that argparse.FileType opens aren't followed

    Read 1 script: 0 likely leaks, 0 that need an exception, 1 unexamined.

    """
}

test "scandir, fileinput and mbox are unexamined, unless they're closed" {
  source = """
    import fileinput, mailbox, os
    def first(folder):
        entries = os.scandir(folder)
        print(next(entries))
    def safe(folder):
        with os.scandir(folder) as entries:
            print(next(entries))
    def size(path):
        box = mailbox.mbox(path)
        print(len(box))
    def head(path):
        lines = fileinput.input(path)
        print(next(lines))
    """
  expect run("others.py", [("others.py", source)]) == 3
  expect Stdout.out == """
    UNEXAMINED
    others.py:3: can't tell whether this is closed: on line 3, it isn't known whether what's opened is a file
    others.py:9: can't tell whether this is closed: on line 9, it isn't known whether what's opened is a file
    others.py:12: can't tell whether this is closed: on line 12, it isn't known whether what's opened is a file

    Read 1 script: 0 likely leaks, 0 that need an exception, 3 unexamined.

    """
}

test "a call of an opener that another script passes on is listed, under any name" {
  (util, name) = each(
    ("from base import get", "get"),
    ("from base import *", "get"),
    ("from base import get as fetch", "fetch"),
    ("fetch = lambda p: open(p)", "fetch"),
    ("def inner(p): return open(p)\nfetch = inner", "fetch"),
    ("from sqlite3 import connect", "connect"),
    ("import sqlite3", "sqlite3.connect"),
  )
  files = [
    ("base.py", "def get(p): return open(p)"),
    ("util.py", util),
    ("user.py", "import util\nutil.{name}('a')"),
  ]
  expect run("base.py util.py user.py", files) == 3
  expect Stdout.out.starts_with("UNEXAMINED\nuser.py:2: ")
}

test "a relative import is of the scripts beside it, and not of the standard library" {
  (home, module) = each(("__init__.py", "."), ("csv.py", ".csv"))
  files = [(home, "def get(p): return open(p)"), ("user.py", "from {module} import get\nget('a')")]
  expect run("{home} user.py", files) == 3
}

test "a communicate() that times out leaves the pipes open" {
  source = """
    import subprocess
    def gives_up(cmd):
        p = subprocess.Popen(cmd, stdout=subprocess.PIPE)
        try:
            return p.communicate(timeout=5)
        except subprocess.TimeoutExpired:
            return None
    def kills(cmd):
        p = subprocess.Popen(cmd, stdout=subprocess.PIPE)
        try:
            return p.communicate(timeout=5)
        except subprocess.TimeoutExpired:
            p.kill()
            return p.communicate()
    def managed(cmd):
        with subprocess.Popen(cmd, stdout=subprocess.PIPE) as p:
            return p.communicate(timeout=5)
    def patient(cmd):
        p = subprocess.Popen(cmd, stdout=subprocess.PIPE)
        return p.communicate(timeout=None)
    """
  expect run("slow.py", [("slow.py", source)]) == 3
  expect Stdout.out == """
    UNEXAMINED
    slow.py:3: can't tell whether this process's pipes are closed

    Read 1 script: 0 likely leaks, 0 that need an exception, 1 unexamined.

    """
}

test "a close() can fail if a handler is waiting, and its own file counts as closed" {
  source = """
    def finish(out, path):
        f = open(path)
        try:
            out.close()
        except OSError:
            return False
        f.close()
        return True
    def touch(path):
        f = open(path, "w")
        try:
            f.close()
        except OSError:
            return False
        return True
    """
  expect run("finish.py", [("finish.py", source)]) == 1
  expect Stdout.out == """
    LEAKS THAT NEED AN EXCEPTION

    finish.py:2: this file is still open when finish() ends
          2  opens the file           | f = open(path)
          4  fails with an exception  | out.close()
          5  catches the exception    | except OSError:
          6  returns early            | return False
        Fix: open it in a `with` statement, which closes it on every route.

    Read 1 script: 0 likely leaks, 1 that needs an exception, 0 unexamined.

    """
}

test "a helper that fills its parameter may change a test of it" {
  source = """
    def fill(rows):
        rows.append(1)
    def load(path, rows):
        if rows:
            return
        f = open(path)
        try:
            fill(rows)
        except Exception:
            f.close()
            raise
        if rows:
            return
        f.close()
    """
  expect run("fill.py", [("fill.py", source)]) == 3
  expect Stdout.out == """
    UNEXAMINED
    fill.py:6: can't tell whether this is closed: on line 12, it's not known whether the route can go this way, given an earlier test

    Read 1 script: 0 likely leaks, 0 that need an exception, 1 unexamined.

    """
}

test "a test of whether len(x) is 0 agrees with a test of x" {
  source = """
    def right(rows):
        if len(rows) > 0:
            f = open("out.txt", "w")
        if rows:
            f.close()
    def wrong(rows):
        if len(rows) > 0:
            f = open("out.txt", "w")
            if rows:
                return
            f.close()
    """
  expect run("rows.py", [("rows.py", source)]) == 1
  expect Stdout.out == """
    LIKELY LEAKS

    rows.py:8: this file is still open when wrong() ends
          8  opens the file     | f = open("out.txt", "w")
          9  takes this branch  | if rows:
         10  returns early      | return
        Fix: open it in a `with` statement, which closes it on every route.

    UNEXAMINED
    rows.py:3: can't tell whether this is closed: on line 4, it's not known whether the route can go this way, given an earlier test

    Read 1 script: 1 likely leak, 0 that need an exception, 1 unexamined.

    """
}

test "a handler may name its classes by a constant" {
  source = """
    ERRORS = (Exception,)
    BAD_INPUT = (KeyError, ValueError)
    def read(path):
        f = open(path)
        try:
            f.read()
        except ERRORS:
            pass
        f.close()
    def check(path, bad):
        f = open(path)
        try:
            if bad:
                raise ValueError
        except BAD_INPUT:
            pass
        f.close()
    """
  expect run("errors.py", [("errors.py", source)]) == 0
  expect Stdout.out == """
    Read 1 script: 0 likely leaks, 0 that need an exception, 0 unexamined.

    """
}

test "a script that's named in several spellings is reported once" {
  files = [("jobs/a.py", "def load(path):\n    f = open(path)\n    return 1\n")]
  expect run("jobs/a.py ./jobs/a.py jobs//a.py jobs", files) == 1
  expect Stdout.out == """
    LIKELY LEAKS

    jobs/a.py:2: this file is still open when load() ends
          2  opens the file  | f = open(path)
          3  returns         | return 1
        Fix: open it in a `with` statement, which closes it on every route.

    Read 1 script: 1 likely leak, 0 that need an exception, 0 unexamined.

    """
}

// Each flag adds a `./` or a slash to the path.
fn spelled(path: Str, extras: [Bool; 4]) -> Text {
  start = if extras[0] {
    if extras[1] { ".//" } else { "./" }
  } else {
    ""
  }

  slash = "/{if extras[2] { "/" } else { "" }}{if extras[3] { "./" } else { "" }}"
  start + path.replace("/", slash)
}

test "naming a path again, in any such spelling, changes nothing" (
  first: [Bool; 4],
  again: [Bool; 4],
) {
  files = [("jobs/old/a.py", "open('a')"), ("jobs/old/b.py", ")"), ("jobs/docs/notes.txt", "")]
  (path, repeated) = each(
    ("jobs/old/a.py", "jobs/old/a.py"),
    ("jobs/old", "jobs/old/b.py"),
    ("jobs", "jobs/old/"),
    ("jobs/gone.py", "jobs/gone.py"),
    ("jobs/docs", "jobs/docs/"),
  )
  code = run(spelled(path, first), files)
  once = copy Stdout.out
  expect run("{spelled(path, first)} {spelled(repeated, again)}", files) == code
  expect Stdout.out == once + once
}

test "a global's file is unexamined if another script imports it" {
  files = [
    ("jobs/logs.py", "LOG = open(\"job.log\", \"a\")\n"),
    ("jobs/night.py", "from logs import LOG\nLOG.close()\n"),
  ]
  expect run("jobs", files) == 3
  expect Stdout.out == """
    UNEXAMINED
    jobs/logs.py:1: can't tell whether this is closed: another script uses LOG

    Read 2 scripts: 0 likely leaks, 0 that need an exception, 1 unexamined.

    """
}

test "an import is of the script that its name and its folder point to" {
  user = each(
    ("a/night.py", "import logs\nlogs.LOG.close()"),
    ("a/deep/night.py", "from ..logs import LOG"),
    ("b/night.py", "import a.logs\na.logs.LOG.close()"),
    ("b/night.py", "from a import LOG"),
  )
  log = "LOG = open('log')"
  files = [("a/__init__.py", "from .logs import *"), ("a/logs.py", log), ("b/logs.py", log), user]
  expect run(each("a b", "b a"), files) == 1
  expect Stdout.out.starts_with("LIKELY LEAKS\n\nb/logs.py:1: ")
  expect Stdout.out.contains("UNEXAMINED\na/logs.py:1: ")
}

test "a shared global that's opened on first use is listed once" {
  logs = "LOG = None\ndef start():\n global LOG\n if LOG is None: LOG = open('a')\nstart()\nstart()"
  expect run("logs.py night.py", [("logs.py", logs), ("night.py", "from logs import LOG")]) == 3
  expect Stdout.out.starts_with(
    "UNEXAMINED\nlogs.py:5: can't tell whether this is closed: another script uses LOG\n\n"
  )
}

test "a script's import of itself isn't another's" {
  expect run("logs.py ./logs.py", [("logs.py", "import logs\nLOG = open('a')\nlogs.LOG")]) == 1
}

test "whoever makes an object must close the file that it keeps" {
  source = """
    class Report:
        def __init__(self, path):
            self.out = open(path, "w")
        def close(self):
            self.out.close()
    def save(path, rows):
        report = Report(path)
        if not rows:
            return
        report.close()
    """
  expect run("report.py", [("report.py", source)]) == 1
  expect Stdout.out == """
    LIKELY LEAKS

    report.py:7: the file from Report() is still open when save() ends
          7  calls a helper     | report = Report(path)
          3  opens the file     | self.out = open(path, "w")
          3  keeps the file     | self.out = open(path, "w")
          3  reaches the end    | self.out = open(path, "w")
          8  takes this branch  | if not rows:
          9  returns early      | return
        Fix: Report() leaves the closing to its caller, so use a `with` or a `finally` here.

    Read 1 script: 1 likely leak, 0 that need an exception, 0 unexamined.

    """
}

test "a class that another script uses isn't followed" {
  (user, its_finding) = each(
    ("from a import Report", ""),
    (
      "import a\na.Report('b')",
      "b.py:2: this may be Report() of a.py, which can return an open file, but the call isn't followed\n",
    ),
  )
  files = [
    ("a.py", "class Report:\n def __init__(self, p): self.out = open(p)\nReport('a').out.close()"),
    ("b.py", user),
  ]
  expect run("a.py b.py", files) == 3
  expect Stdout.out.starts_with(
    "UNEXAMINED\na.py:2: can't tell whether this is closed: on line 2, it's stored in the attribute .out\n{its_finding}\n"
  )
}

test "a list's files are lost if an exception comes before its closing loop" {
  source = """
    def touch(paths):
        files = []
        for path in paths:
            files.append(open(path, "a"))
        for f in files:
            f.close()
    """
  expect run("touch.py", [("touch.py", source)]) == 1
  expect Stdout.out == """
    LEAKS THAT NEED AN EXCEPTION

    touch.py:4: this file is still open when an exception leaves touch()
          4  opens the file           | files.append(open(path, "a"))
          4  keeps the file           | files.append(open(path, "a"))
          3  fails with an exception  | for path in paths:
        Fix: close every file in files in a `finally`.

    Read 1 script: 0 likely leaks, 1 that needs an exception, 0 unexamined.

    """
}

test "what objects, collections and timeouts put out of sight is unexamined" {
  source = """
    import asyncio, base, uploader
    class Sink(base.Sink):
        def __init__(self, path):
            self.out = open(path, "w")
    def drain(path):
        sink = Sink(path)
    def collect(path, files):
        files.append(open(path))
    def send(path):
        files = [open(path)]
        uploader.send(files)
    async def ask(cmd):
        p = await asyncio.create_subprocess_exec(cmd, stdout=asyncio.subprocess.PIPE)
        return await asyncio.wait_for(p.communicate(), 5)
    """
  expect run("beyond.py", [("beyond.py", source)]) == 3
  expect Stdout.out == """
    UNEXAMINED
    beyond.py:4: can't tell whether this is closed: on line 4, it's stored in the attribute .out
    beyond.py:8: can't tell whether this is closed: on line 8, it's passed to files.append(), which may close or keep it
    beyond.py:10: can't tell whether this is closed: on line 11, it's passed to uploader.send(), which may close or keep it
    beyond.py:13: can't tell whether this process's pipes are closed

    Read 1 script: 0 likely leaks, 0 that need an exception, 4 unexamined.

    """
}

test "losing a dict loses its files" {
  source = """
    def split(rows):
        outs = \{}
        for key, text in rows:
            if key not in outs:
                outs[key] = open(key, "w")
            outs[key].write(text)
        return len(outs)
    """
  expect run("split.py", [("split.py", source)]) == 1
  expect Stdout.out == """
    LIKELY LEAKS

    split.py:5: this file is still open when split() ends
          5  opens the file     | outs[key] = open(key, "w")
          5  keeps the file     | outs[key] = open(key, "w")
          3  finishes the loop  | for key, text in rows:
          7  returns            | return len(outs)
        Fix: close every file in outs in a `finally`.

    Read 1 script: 1 likely leak, 0 that need an exception, 0 unexamined.

    """
}

test "an object or a dict that's closed on every route gets the all-clear" {
  source = """
    from contextlib import closing
    class Report:
        def __init__(self, path):
            self.out = open(path, "w")
        def add(self, text):
            self.out.write(text)
        def close(self):
            self.out.close()
        def __enter__(self):
            return self
        def __exit__(self, *exc):
            self.close()
    def one(path):
        with Report(path) as report:
            report.add("a")
    def two(path):
        with closing(Report(path)) as report:
            report.add("b")
    def three(path):
        report = Report(path)
        try:
            report.add("c")
        finally:
            report.out.close()
    def split(rows):
        outs = \{}
        try:
            for key, text in rows:
                if key not in outs:
                    outs[key] = open(key, "w")
                outs[key].write(text)
        finally:
            for f in outs.values():
                f.close()
    """
  expect run("careful.py", [("careful.py", source)]) == 0
  expect Stdout.out == """
    Read 1 script: 0 likely leaks, 0 that need an exception, 0 unexamined.

    """
}

test "a handler that's added again and again piles up" {
  source = """
    import logging, sys
    def get_log(name):
        log = logging.getLogger("job")
        log.addHandler(logging.FileHandler(name))
        return log
    for name in sys.argv:
        get_log(name)
    """
  expect run("logs.py", [("logs.py", source)]) == 1
  expect Stdout.out == """
    LIKELY LEAKS

    logs.py:7: the file from get_log() is still open when line 4 adds another handler
          7  calls a helper             | get_log(name)
          4  opens the file             | log.addHandler(logging.FileHandler(name))
          4  keeps the file             | log.addHandler(logging.FileHandler(name))
          5  returns                    | return log
          6  goes round the loop again  | for name in sys.argv:
          7  calls a helper             | get_log(name)
          4  adds another handler       | log.addHandler(logging.FileHandler(name))
        Fix: add the handler just once, or remove and close it after use.

    Read 1 script: 1 likely leak, 0 that need an exception, 0 unexamined.

    """
}

test "a function that adds a handler may be called again by another script" {
  logs =
    "import logging\ndef setup(): logging.getLogger().addHandler(logging.FileHandler('a'))\nsetup()"
  files = [("logs.py", logs), ("night.py", "import logs\nlogs.setup()")]
  expect run("logs.py", files) == 0
  expect run("logs.py night.py", files) == 3
  expect Stdout.out.contains("UNEXAMINED\nlogs.py:2: ")
}

test "a handler that's added once, guarded, or removed and closed gets the all-clear" {
  source = """
    import logging, sys
    def setup():
        logging.getLogger().addHandler(logging.FileHandler("all.log"))
    def get_log():
        log = logging.getLogger("job")
        if not log.handlers:
            log.addHandler(logging.FileHandler("job.log"))
        return log
    def work(name):
        log = logging.getLogger("work")
        handler = logging.FileHandler(name + ".log")
        log.addHandler(handler)
        try:
            log.warning("started")
        finally:
            log.removeHandler(handler)
            handler.close()
    setup()
    for name in sys.argv:
        get_log().warning(name)
        work(name)
    """
  expect run("quiet.py", [("quiet.py", source)]) == 0
  expect Stdout.out == """
    Read 1 script: 0 likely leaks, 0 that need an exception, 0 unexamined.

    """
}

test "the fix for a handler is a logger or a finally" {
  source = """
    import logging
    def run(name):
        log = logging.getLogger("job")
        handler = logging.FileHandler(name)
        log.addHandler(handler)
        log.removeHandler(handler)
        return name
    """
  expect run("removed.py", [("removed.py", source)]) == 1
  expect Stdout.out == """
    LIKELY LEAKS

    removed.py:4: this file is still open when run() ends
          4  opens the file  | handler = logging.FileHandler(name)
          5  keeps the file  | log.addHandler(handler)
          7  returns         | return name
        Fix: give the handler to a logger straight away, or close it in a `finally`.

    Read 1 script: 1 likely leak, 0 that need an exception, 0 unexamined.

    """
}

test "a handler may be set up before it's added" {
  source = """
    import logging, sys
    def get_audit():
        log = logging.getLogger("audit")
        if not log.handlers:
            handler = logging.FileHandler("audit.log")
            handler.setFormatter(logging.Formatter("%(message)s"))
            log.addHandler(handler)
        return log
    to_file = logging.FileHandler("job.log")
    to_file.setLevel(logging.DEBUG)
    to_file.addFilter(logging.Filter("job"))
    console = logging.StreamHandler()
    console.setLevel(logging.ERROR)
    layout = logging.Formatter("%(asctime)s %(message)s")
    to_file.setFormatter(layout)
    console.setFormatter(layout)
    job = logging.getLogger("job")
    job.setLevel(logging.DEBUG)
    job.addHandler(to_file)
    job.addHandler(console)
    for name in sys.argv:
        get_audit().info(name)
    """
  expect run("usual.py", [("usual.py", source)]) == 0
  expect Stdout.out == """
    Read 1 script: 0 likely leaks, 0 that need an exception, 0 unexamined.

    """
}

test "a call in a set-up call's arguments can still fail" {
  source = """
    import logging, settings
    def setup():
        handler = logging.FileHandler("job.log")
        handler.setLevel(settings.read_level())
        logging.getLogger().addHandler(handler)
    setup()
    """
  expect run("level.py", [("level.py", source)]) == 1
  expect Stdout.out == """
    LEAKS THAT NEED AN EXCEPTION

    level.py:3: this file is still open when an exception leaves setup()
          3  opens the file           | handler = logging.FileHandler("job.log")
          4  fails with an exception  | handler.setLevel(settings.read_level())
        Fix: give the handler to a logger straight away, or close it in a `finally`.

    Read 1 script: 0 likely leaks, 1 that needs an exception, 0 unexamined.

    """
}

test "calls that are written out separately each add their handler once" {
  source = """
    import logging, sys
    def setup(name, path):
        log = logging.getLogger(name)
        log.addHandler(logging.FileHandler(path))
        return log
    def main():
        audit = setup("audit", "audit.log")
        for name in sys.argv:
            audit.info(name)
        errors = setup("errors", "errors.log")
        errors.warning("done")
    main()
    """
  expect run("two.py", [("two.py", source)]) == 0
  expect Stdout.out == """
    Read 1 script: 0 likely leaks, 0 that need an exception, 0 unexamined.

    """
}

test "only the call that's in a loop piles handlers up" {
  source = """
    import logging, sys
    def setup(name, path):
        log = logging.getLogger(name)
        log.addHandler(logging.FileHandler(path))
        return log
    audit = setup("audit", "audit.log")
    for name in sys.argv:
        setup(name, name + ".log")
    """
  expect run("mixed.py", [("mixed.py", source)]) == 1
  expect Stdout.out == """
    LIKELY LEAKS

    mixed.py:8: the file from setup() is still open when line 4 adds another handler
          8  calls a helper             | setup(name, name + ".log")
          4  opens the file             | log.addHandler(logging.FileHandler(path))
          4  keeps the file             | log.addHandler(logging.FileHandler(path))
          5  returns                    | return log
          7  goes round the loop again  | for name in sys.argv:
          8  calls a helper             | setup(name, name + ".log")
          4  adds another handler       | log.addHandler(logging.FileHandler(path))
        Fix: add the handler just once, or remove and close it after use.

    Read 1 script: 1 likely leak, 0 that need an exception, 0 unexamined.

    """
}

test "a handler that's added under a test of a cache is unexamined" {
  source = """
    import logging, sys
    loggers = \{}
    def get_log(name):
        if name in loggers:
            return loggers[name]
        log = logging.getLogger(name)
        log.addHandler(logging.FileHandler(name + ".log"))
        loggers[name] = log
        return log
    def get_audit():
        log = logging.getLogger("audit")
        if not getattr(log, "ready", False):
            log.addHandler(logging.FileHandler("audit.log"))
            log.ready = True
        return log
    for path in sys.argv:
        get_log("job").info(path)
    for path in sys.argv:
        get_audit().info(path)
    """
  expect run("cached.py", [("cached.py", source)]) == 3
  expect Stdout.out == """
    UNEXAMINED
    cached.py:17: can't tell whether this is closed: on line 4, it's not known whether the route can go this way, given an earlier test
    cached.py:19: can't tell whether this is closed: on line 12, it's not known whether the route can go this way, given an earlier test

    Read 1 script: 0 likely leaks, 0 that need an exception, 2 unexamined.

    """
}

test "a test of a set that isn't added to doesn't excuse a handler" {
  source = """
    import logging, sys
    SKIP = \{"tmp"}
    done = set()
    log = logging.getLogger("job")
    for name in sys.argv:
        if name not in SKIP:
            log.addHandler(logging.FileHandler(name + ".log"))
            done.add(name)
    """
  expect run("unguarded.py", [("unguarded.py", source)]) == 1
  expect Stdout.out == """
    LIKELY LEAKS

    unguarded.py:7: this file is still open when line 7 adds another handler
          7  opens the file             | log.addHandler(logging.FileHandler(name + ".log"))
          7  keeps the file             | log.addHandler(logging.FileHandler(name + ".log"))
          5  goes round the loop again  | for name in sys.argv:
          6  takes this branch          | if name not in SKIP:
          7  adds another handler       | log.addHandler(logging.FileHandler(name + ".log"))
        Fix: add the handler just once, or remove and close it after use.

    Read 1 script: 1 likely leak, 0 that need an exception, 0 unexamined.

    """
}

const leaky = "f = open(\"data.txt\")\n"
const tidy = "with open(\"data.txt\") as f:\n    print(f.read())\n"
const python_2 = "print \"hello\"\n"

// The report's first section, if each of the scripts is `leaky`.
fn leaks_in(paths: [Str]) -> Text {
  "LIKELY LEAKS\n\n"
    + paths
      .map(path => """
        {path}:1: this file is still open when the script ends
              1  opens the file   | f = open("data.txt")
              1  reaches the end  | f = open("data.txt")
            Fix: open it in a `with` statement, which closes it on every route.


        """)
      .join("")
}

test "what's in an excluded folder isn't reported or counted" {
  files = [
    ("jobs/run.py", tidy),
    ("jobs/vendor/lib.py", leaky),
    ("jobs/vendor/deep/ancient.py", python_2),
  ]
  expect run(each("--exclude vendor jobs", "jobs --exclude=vendor"), files) == 0
  expect Stdout.out == "Read 1 script: 0 likely leaks, 0 that need an exception, 0 unexamined.\n"
}

test "several names may be excluded, at any depth" {
  files = [
    ("jobs/run.py", leaky),
    ("jobs/scratch.py", leaky),
    ("jobs/sales/scratch.py", python_2),
    ("jobs/sales/old/first.py", leaky),
    ("jobs/sales/total.py", tidy),
  ]
  expect run("--exclude old jobs --exclude scratch.py", files) == 1
  expect Stdout.out
    == leaks_in(["jobs/run.py"])
      + "Read 2 scripts: 1 likely leak, 0 that need an exception, 0 unexamined.\n"
}

test "an excluded name is compared exactly" {
  files = [
    ("jobs/old.py", leaky),
    ("jobs/older/a.py", leaky),
    ("jobs/tmp/b.py", leaky),
    ("jobs/old/c.py", leaky),
  ]
  expect run("--exclude old --exclude Tmp --exclude *.py jobs", files) == 1
  expect Stdout.out
    == leaks_in(["jobs/old.py", "jobs/older/a.py", "jobs/tmp/b.py"])
      + "Read 3 scripts: 3 likely leaks, 0 that need an exception, 0 unexamined.\n"
}

test "a path that's given is never excluded itself" {
  files = [
    ("jobs/run.py", leaky),
    ("jobs/vendor/lib.py", leaky),
    ("jobs/vendor/vendor/inner.py", leaky),
  ]
  expect run("--exclude vendor {each("jobs/vendor", "--exclude lib.py jobs/vendor/lib.py")}", files)
    == 1
  expect Stdout.out
    == leaks_in(["jobs/vendor/lib.py"])
      + "Read 1 script: 1 likely leak, 0 that need an exception, 0 unexamined.\n"
}

test "a script that one path excludes and another doesn't is reported once" {
  files = [("jobs/run.py", tidy), ("jobs/vendor/lib.py", leaky), ("jobs/vendor/other.py", leaky)]
  paths = each("jobs jobs/vendor/lib.py", "jobs/vendor/lib.py jobs", "jobs ./jobs//vendor/lib.py")
  expect run("--exclude vendor {paths}", files) == 1
  expect Stdout.out
    == leaks_in(["jobs/vendor/lib.py"])
      + "Read 2 scripts: 1 likely leak, 0 that need an exception, 0 unexamined.\n"
}

test "a name that's missing or empty, or has a slash, is refused" {
  Fs.files["jobs/run.py"] = copy tidy.bytes
  Fs.files["jobs/vendor/lib.py"] = copy leaky.bytes
  Env.arguments = each(
    ["--exclude", "jobs/vendor", "jobs"],
    ["--exclude", "old", "--exclude", "vendor/", "jobs"],
    ["--exclude", "", "jobs"],
    ["--exclude=", "jobs"],
    ["jobs", "--exclude"],
    ["--exclude", "--exclude", "old", "jobs"],
  )
  expect main() == 2
  expect Stdout.out == ""
  expect Log.lines[0].contains("--exclude")
}

test "a folder whose scripts are all excluded isn't said to have none" {
  expect run("--exclude old jobs", [("jobs/old/a.py", leaky)]) == 0
  expect Stdout.out == "Read 0 scripts: 0 likely leaks, 0 that need an exception, 0 unexamined.\n"
}

test "what can't be read is only listed if some path doesn't exclude it" {
  for path in ["jobs/run.py", "jobs/old/a.py", "jobs/scratch.py"] {
    Fs.files[path] = copy tidy.bytes
  }

  file_details.chmod("jobs/old", 0)
  file_details.chmod("jobs/scratch.py", 0)
  expect run("--exclude old --exclude scratch.py jobs", []) == 0
  Stdout.out.clear()
  paths = each("jobs jobs/old jobs/scratch.py", "jobs/old jobs/scratch.py jobs")
  expect run("--exclude old --exclude scratch.py {paths}", []) == 3
  expect Stdout.out == """
    UNEXAMINED
    jobs/old: it can't be read: access is denied
    jobs/scratch.py: it can't be read: access is denied

    Read 1 script: 0 likely leaks, 0 that need an exception, 2 unexamined.

    """
}

test "dropping a file from an excluded helper is still listed" {
  files = [
    ("jobs/vendor/util.py", "def get(p): return open(p)\nget('a')"),
    ("jobs/run.py", "from vendor import util\nutil.get('a')"),
  ]
  expect run("--exclude vendor jobs", files) == 3
  expect Stdout.out == """
    UNEXAMINED
    jobs/run.py:2: this may be get() of jobs/vendor/util.py, which can return an open file, but the call isn't followed

    Read 1 script: 0 likely leaks, 0 that need an exception, 1 unexamined.

    """
}

test "an excluded script that drops a helper's file gets no finding" {
  files = [
    ("jobs/util.py", "def get(p): return open(p)"),
    ("jobs/scratch.py", "import util\nutil.get('a')"),
  ]
  expect run("--exclude scratch.py jobs", files) == 0
}

test "a global that an excluded script closes isn't called a leak" {
  files = [
    ("jobs/logs.py", "LOG = open('a')"),
    ("jobs/scratch.py", "from logs import LOG\nLOG.close()"),
  ]
  expect run("--exclude scratch.py jobs", files) == 3
  expect Stdout.out.starts_with("UNEXAMINED\njobs/logs.py:1: ")
}

test "a PIPE may come from an excluded script" {
  files = [
    ("jobs/util.py", "from subprocess import Popen\ndef run(cmd, **how): Popen(cmd, **how).wait()"),
    ("jobs/old/user.py", "import subprocess, util\nutil.run('ls', stdout=subprocess.PIPE)"),
  ]
  expect run("--exclude old jobs", files) == 3
  expect Stdout.out.starts_with("UNEXAMINED\njobs/util.py:2: ")
}

type Folder = jobs | old | older | vendor
type Module = util | scratch

table Content   | source: Str {
  clean         | "pass"
  unparsable    | "print 'hello'"
  global        | "LOG = open('a')"
  closes_global | "from util import LOG\nLOG.close()"
  fragile       | "f = open('a')\nf.read()\nf.close()"
  helper        | "def get(p): return open(p)"
  drops_helper  | "import util\nutil.get('a')"
}

// The user also names the script, or a folder above it, if `given` says how many names to keep.
data Drawn { folders: Folders, module: Module, content: Content, given: Depth? }

type Folders = List<Folder> where it.size <= 3
type Depth = Int where 1 <= it <= 5
type Tree = List<Drawn> where it.size <= 6

fn Drawn.names(self) -> List<Text> {
  "jobs/{@folders.map(folder => "{folder.name}/").join("")}{@module.name}.py".split('/')
    .map(name => "{name}")
}

// The ticket's rule, on the paths as they're written.
fn is_reported(script: Str, paths: [Text], excluded: [Text]) -> Bool {
  paths.any(
    path => path == script
      or (script.starts_with("{path}/")
        and not excluded.any(name => "{script[path.size..]}/".contains("/{name}/")))
  )
}

// The first line of each finding, with the heading that it's under.
fn listed(output: Str) -> List<(Text, Rank)> {
  var rank = Rank.likely, findings = List<(Text, Rank)>()
  for line in output.lines() {
    rank = Rank.all.first_where(each => each.heading == line) else rank
    if line.starts_with("jobs/") { findings.push((line, rank)) }
  }

  findings
}

test "excluding takes the excluded scripts' findings out of the report, and changes no other" (
  tree: Tree,
  is_named: [Bool; 5],
  is_top_last: Bool,
) {
  files = Map.of(tree, drawn => (drawn.names().join("/"), drawn.content.source))
  for path, source in files { Fs.files[path] = copy source.bytes }
  var paths = tree.filter_map(drawn => drawn.names().first_items(try drawn.given).join("/"))
  paths.insert(if is_top_last { paths.size } else { 0 }, "jobs")
  var excluded = List<Text>()
  for index, name in ["jobs", "old", "vendor", "util.py", "scratch.py"] {
    if is_named[index] { excluded.push(name) }
  }

  _ = run(paths.join(" "), [("jobs/main.py", "pass")])
  expected = listed(Stdout.out.utf8_lossy())
    .filter(((line, _)) => is_reported(line.cut(':').0, paths, excluded))
  script_count = 1 + files.count((path, _) => is_reported(path, paths, excluded))
  Stdout.out.clear()
  code = run("{excluded.map(name => "--exclude {name} ").join("")}{paths.join(" ")}", [])
  expect listed(Stdout.out.utf8_lossy()) == expected
  expect Stdout.out.contains("Read {script_count} script")
  has_leak = expected.any(((_, rank)) => rank != :unexamined)
  expect code == if has_leak { 1 } else if expected.is_empty() { 0 } else { 3 }
}

test "a supplier is passed on by one import * after another" {
  common = """
    def open_log(p):
        return open(p, "a")
    """
  tools = """
    from jobs.common import *
    """
  j1 = """
    from jobs.tools import *
    open_log("out.txt").write("x")
    """
  j2 = """
    from jobs.common import *
    def get2(p):
        return open(p)
    """
  files = [
    ("jobs/common.py", common),
    ("jobs/tools.py", tools),
    ("jobs/j1.py", j1),
    ("jobs/j2.py", j2),
  ]
  expect run("jobs", files) == 3
  expect Stdout.out == """
    UNEXAMINED
    jobs/j1.py:2: this may be open_log() of jobs/common.py, which can return an open file, but the call isn't followed

    Read 4 scripts: 0 likely leaks, 0 that need an exception, 1 unexamined.

    """
}

test "a base class that drops a file from a subclass in another script is listed" {
  base = """
    class Job:
        def source(self):
            raise NotImplementedError
        def run(self):
            return self.source().read()
    """
  daily = """
    from base import Job
    class Daily(Job):
        def source(self):
            return open("in.txt")
    Daily().run()
    """
  files = [("jobs/base.py", base), ("jobs/daily.py", daily)]
  expect run("jobs", files) == 3
  expect Stdout.out == """
    UNEXAMINED
    jobs/base.py:5: this may be source() of jobs/daily.py, which can return an open file, but the call isn't followed

    Read 2 scripts: 0 likely leaks, 0 that need an exception, 1 unexamined.

    """
}

test "an override in another script may close a file, or not" {
  base = """
    class Careful:
        def finish(self, f):
            f.close()
        def run(self):
            self.finish(open("out.txt", "w"))
    class Bare:
        def wrap_up(self, f):
            pass
        def go(self):
            self.wrap_up(open("out.txt", "w"))
    """
  daily = """
    from base import Bare, Careful
    class Sloppy(Careful):
        def finish(self, f):
            f.flush()
    class Tidy(Bare):
        def wrap_up(self, f):
            f.close()
    Sloppy().run()
    Tidy().go()
    """
  files = [("jobs/base.py", base), ("jobs/daily.py", daily)]
  expect run("jobs", files) == 3
  expect Stdout.out == """
    UNEXAMINED
    jobs/base.py:5: can't tell whether this is closed: on line 5, it's passed to self.finish(), which may close or keep it
    jobs/base.py:10: can't tell whether this is closed: on line 10, it's passed to self.wrap_up(), which may close or keep it

    Read 2 scripts: 0 likely leaks, 0 that need an exception, 2 unexamined.

    """
}

test "dropping a file that an excluded helper passes on is listed" {
  mine = """
    from vendor.logs import first_line, open_log
    open_log("out.txt").write("x")
    print(first_line("out.txt"))
    """
  logs = """
    from vendor.base import raw
    def open_log(p):
        return raw(p)
    def first_line(p):
        with open(p) as f:
            return f.readline()
    """
  base = """
    def raw(p):
        return open(p, "a")
    """
  files = [("jobs/run.py", mine), ("jobs/vendor/logs.py", logs), ("jobs/vendor/base.py", base)]
  expect run("--exclude vendor jobs", files) == 3
  expect Stdout.out == """
    UNEXAMINED
    jobs/run.py:2: this may be open_log() of jobs/vendor/logs.py, which can return an open file, but the call isn't followed

    Read 1 script: 0 likely leaks, 0 that need an exception, 1 unexamined.

    """
}

test "so is dropping an excluded script's object or list that holds a file" {
  mine = """
    from vendor.logs import Log, open_all
    Log("out.txt")
    open_all(["out.txt"])
    """
  logs = """
    class Log:
        def __init__(self, p):
            self.f = open(p, "a")
        def close(self):
            self.f.close()
    def open_all(ps):
        return [open(p, "a") for p in ps]
    """
  files = [("jobs/run.py", mine), ("jobs/vendor/logs.py", logs)]
  expect run("--exclude vendor jobs", files) == 3
  expect Stdout.out == """
    UNEXAMINED
    jobs/run.py:2: this may be Log() of jobs/vendor/logs.py, which can return an open file, but the call isn't followed
    jobs/run.py:3: this may be open_all() of jobs/vendor/logs.py, which can return an open file, but the call isn't followed

    Read 1 script: 0 likely leaks, 0 that need an exception, 2 unexamined.

    """
}

test "a condition that's changed through another name is a doubt" {
  changed = """
    class Job:
        done = False
        def __init__(self):
            self.errors = []
            self.dry = False
        def validate(self):
            self.errors.append("no rows")
    def run_all(jobs):
        for j in jobs:
            j.done = True
    def export(job, path):
        errors = job.errors
        if errors:
            return
        job.validate()
        f = open(path, "w")
        if errors:
            return
        f.close()
    def mark(job, path):
        if job.done:
            return
        run_all([job])
        f = open(path, "w")
        if job.done:
            return
        f.close()
    def steady(job, path):
        if job.dry:
            return
        run_all([job])
        f = open(path, "w")
        if job.dry:
            return
        f.close()
    export(Job(), "a.txt")
    mark(Job(), "b.txt")
    steady(Job(), "c.txt")
    """
  files = [("changed.py", changed)]
  expect run("changed.py", files) == 3
  expect Stdout.out == """
    UNEXAMINED
    changed.py:16: can't tell whether this is closed: on line 17, it's not known whether the route can go this way, given an earlier test
    changed.py:24: can't tell whether this is closed: on line 25, it's not known whether the route can go this way, given an earlier test

    Read 1 script: 0 likely leaks, 0 that need an exception, 2 unexamined.

    """
}
