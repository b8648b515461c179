// Descriptors, connections, processes and the library's other handles and managers.
import /src/main { run }

with main

test "a connection's own with doesn't close it" {
  source = """
    import sqlite3
    def save(path, row):
        with sqlite3.connect(path) as db:
            db.execute("insert into t values (?)", row)
        return True
    """
  expect run("save.py", [("save.py", source)]) == 1
  expect Stdout.out == """
    LIKELY LEAKS

    save.py:3: this file is still open when save() ends
          3  opens the file  | with sqlite3.connect(path) as db:
          5  returns         | return True
        Fix: wrap it in `with contextlib.closing(...)`, since a connection's own `with` doesn't close it.

    Read 1 script: 1 likely leak, 0 that need an exception, 0 unexamined.

    """
}

test "a connection that's closed, or in memory, gets the all-clear" {
  source = """
    import sqlite3
    from contextlib import closing
    def one(path):
        with closing(sqlite3.connect(path)) as db:
            db.execute("vacuum")
    def two(path):
        db = sqlite3.connect(path)
        try:
            with db:
                db.execute("delete from t")
        finally:
            db.close()
    def three():
        db = sqlite3.connect(":memory:")
        db.execute("select 1")
    """
  expect run("safe.py", [("safe.py", source)]) == 0
  expect Stdout.out == "Read 1 script: 0 likely leaks, 0 that need an exception, 0 unexamined.\n"
}

test "a connection that a helper returns is its caller's to close" {
  source = """
    from sqlite3 import connect
    def get_db(path):
        return connect(path)
    def purge(path):
        db = get_db(path)
        db.execute("delete from t")
        db.close()
    """
  expect run("purge.py", [("purge.py", source)]) == 1
  expect Stdout.out == """
    LEAKS THAT NEED AN EXCEPTION

    purge.py:5: the file from get_db() is still open when an exception leaves purge()
          5  calls a helper           | db = get_db(path)
          3  opens the file           | return connect(path)
          3  returns                  | return connect(path)
          6  fails with an exception  | db.execute("delete from t")
        Fix: wrap it in `with contextlib.closing(...)`, since a connection's own `with` doesn't close it.

    Read 1 script: 0 likely leaks, 1 that needs an exception, 0 unexamined.

    """
}

test "a process's pipes are unexamined, short of a with or communicate()" {
  source = """
    import subprocess
    def waits(cmd):
        p = subprocess.Popen(cmd, stdout=subprocess.PIPE)
        text = p.stdout.read()
        p.wait()
        return text
    def talks(cmd):
        p = subprocess.Popen(cmd, stdout=subprocess.PIPE)
        return p.communicate()
    def managed(cmd):
        with subprocess.Popen(cmd, stdout=subprocess.PIPE) as p:
            return p.stdout.read()
    def plain(cmd):
        subprocess.Popen(cmd).wait()
    """
  expect run("pipes.py", [("pipes.py", source)]) == 3
  expect Stdout.out == """
    UNEXAMINED
    pipes.py:3: can't tell whether this process's pipes are closed

    Read 1 script: 0 likely leaks, 0 that need an exception, 1 unexamined.

    """
}

test "a communicate() that times out leaves the pipes open" {
  source = """
    import subprocess
    def gives_up(cmd):
        p = subprocess.Popen(cmd, stdout=subprocess.PIPE)
        try:
            return p.communicate(timeout=5)
        except subprocess.TimeoutExpired:
            return None
    def kills(cmd):
        p = subprocess.Popen(cmd, stdout=subprocess.PIPE)
        try:
            return p.communicate(timeout=5)
        except subprocess.TimeoutExpired:
            p.kill()
            return p.communicate()
    def managed(cmd):
        with subprocess.Popen(cmd, stdout=subprocess.PIPE) as p:
            return p.communicate(timeout=5)
    def patient(cmd):
        p = subprocess.Popen(cmd, stdout=subprocess.PIPE)
        return p.communicate(timeout=None)
    """
  expect run("slow.py", [("slow.py", source)]) == 3
  expect Stdout.out == """
    UNEXAMINED
    slow.py:3: can't tell whether this process's pipes are closed

    Read 1 script: 0 likely leaks, 0 that need an exception, 1 unexamined.

    """
}

test "argparse.FileType is unexamined" {
  source = """
    import argparse
    parser = argparse.ArgumentParser()
    parser.add_argument("source", type=argparse.FileType("r"))
    print(parser.parse_args().source.read())
    """
  expect run("args.py", [("args.py", source)]) == 3
  expect Stdout.out == """
    UNEXAMINED
    args.py:3: the files that argparse.FileType opens aren't followed

    Read 1 script: 0 likely leaks, 0 that need an exception, 1 unexamined.

    """
}

test "scandir, fileinput and mbox are unexamined, unless they're closed" {
  source = """
    import fileinput, mailbox, os
    def first(folder):
        entries = os.scandir(folder)
        print(next(entries))
    def safe(folder):
        with os.scandir(folder) as entries:
            print(next(entries))
    def size(path):
        box = mailbox.mbox(path)
        print(len(box))
    def head(path):
        lines = fileinput.input(path)
        print(next(lines))
    """
  expect run("others.py", [("others.py", source)]) == 3
  expect Stdout.out == """
    UNEXAMINED
    others.py:3: can't tell whether this is closed: on line 3, it isn't known whether what's opened is a file
    others.py:9: can't tell whether this is closed: on line 9, it isn't known whether what's opened is a file
    others.py:12: can't tell whether this is closed: on line 12, it isn't known whether what's opened is a file

    Read 1 script: 0 likely leaks, 0 that need an exception, 3 unexamined.

    """
}

test "mkstemp's descriptor is a leak unless a file takes it over" {
  source = """
    import os, tempfile
    def scratch():
        fd, path = tempfile.mkstemp()
        return path
    def save(text):
        fd, path = tempfile.mkstemp()
        with os.fdopen(fd, "w") as f:
            f.write(text)
        return path
    """
  files = [("temp.py", source)]
  expect run("temp.py", files) == 1
  expect Stdout.out == """
    LIKELY LEAKS

    temp.py:3: this file is still open when scratch() ends
          3  opens the file  | fd, path = tempfile.mkstemp()
          4  returns         | return path
        Fix: call os.close in a `finally`, or hand the descriptor to `with os.fdopen(...)`.

    Read 1 script: 1 likely leak, 0 that need an exception, 0 unexamined.

    """
}

test "an ExitStack, a guarded close, a context manager and os._exit() get the all-clear" {
  source = """
    import os, sys
    from contextlib import ExitStack, contextmanager
    def merge(paths):
        with ExitStack() as stack:
            for path in paths:
                print(stack.enter_context(open(path)).read())
    def show(path):
        out = open(path, "w") if path else sys.stdout
        try:
            out.write("done")
        finally:
            if out is not sys.stdout:
                out.close()
    @contextmanager
    def reading(path):
        f = open(path)
        try:
            yield f
        finally:
            f.close()
    def halt(path):
        f = open(path)
        os._exit(1)
    """
  files = [("careful.py", source)]
  expect run("careful.py", files) == 0
  expect Stdout.out == """
    Read 1 script: 0 likely leaks, 0 that need an exception, 0 unexamined.

    """
}
