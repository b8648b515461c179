// Branches, and conditions that are tested twice.
import /src/main { run }

with main

test "a helper that fills its parameter may change a test of it" {
  source = """
    def fill(rows):
        rows.append(1)
    def load(path, rows):
        if rows:
            return
        f = open(path)
        try:
            fill(rows)
        except Exception:
            f.close()
            raise
        if rows:
            return
        f.close()
    """
  expect run("fill.py", [("fill.py", source)]) == 3
  expect Stdout.out == """
    UNEXAMINED
    fill.py:6: can't tell whether this is closed: on line 12, it's not known whether the route can go this way, given an earlier test

    Read 1 script: 0 likely leaks, 0 that need an exception, 1 unexamined.

    """
}

test "a test of whether len(x) is 0 agrees with a test of x" {
  source = """
    def right(rows):
        if len(rows) > 0:
            f = open("out.txt", "w")
        if rows:
            f.close()
    def wrong(rows):
        if len(rows) > 0:
            f = open("out.txt", "w")
            if rows:
                return
            f.close()
    """
  expect run("rows.py", [("rows.py", source)]) == 1
  expect Stdout.out == """
    LIKELY LEAKS

    rows.py:8: this file is still open when wrong() ends
          8  opens the file     | f = open("out.txt", "w")
          9  takes this branch  | if rows:
         10  returns early      | return
        Fix: open it in a `with` statement, which closes it on every route.

    UNEXAMINED
    rows.py:3: can't tell whether this is closed: on line 4, it's not known whether the route can go this way, given an earlier test

    Read 1 script: 1 likely leak, 0 that need an exception, 1 unexamined.

    """
}

test "a condition that's changed through another name is a doubt" {
  changed = """
    class Job:
        done = False
        def __init__(self):
            self.errors = []
            self.dry = False
        def validate(self):
            self.errors.append("no rows")
    def run_all(jobs):
        for j in jobs:
            j.done = True
    def export(job, path):
        errors = job.errors
        if errors:
            return
        job.validate()
        f = open(path, "w")
        if errors:
            return
        f.close()
    def mark(job, path):
        if job.done:
            return
        run_all([job])
        f = open(path, "w")
        if job.done:
            return
        f.close()
    def steady(job, path):
        if job.dry:
            return
        run_all([job])
        f = open(path, "w")
        if job.dry:
            return
        f.close()
    export(Job(), "a.txt")
    mark(Job(), "b.txt")
    steady(Job(), "c.txt")
    """
  files = [("changed.py", changed)]
  expect run("changed.py", files) == 3
  expect Stdout.out == """
    UNEXAMINED
    changed.py:16: can't tell whether this is closed: on line 17, it's not known whether the route can go this way, given an earlier test
    changed.py:24: can't tell whether this is closed: on line 25, it's not known whether the route can go this way, given an earlier test

    Read 1 script: 0 likely leaks, 0 that need an exception, 2 unexamined.

    """
}

test "a trail goes through the cases of a match" {
  source = """
    def switch(first, second, mode):
        f = open(first)
        match mode:
            case "keep":
                f.close()
            case _:
                f = second
    """
  files = [("modes.py", source)]
  expect run("modes.py", files) == 1
  expect Stdout.out == """
    LIKELY LEAKS

    modes.py:2: this file is still open when f is replaced on line 7
          2  opens the file              | f = open(first)
          4  skips this branch           | case "keep":
          6  takes this branch           | case _:
          7  f lets go of the open file  | f = second
        Fix: close f before line 7, or open it in a `with` statement.

    Read 1 script: 1 likely leak, 0 that need an exception, 0 unexamined.

    """
}

test "a second helper that fills an argument is a doubt, and so is an unknown stream" {
  source = """
    import gzip, store
    def fill(rows):
        rows.append(1)
    def relay(rows):
        fill(rows)
    def export(rows, path):
        if rows:
            return
        relay(rows)
        f = open(path, "w")
        if rows:
            return
        f.close()
    def unpack(key):
        with store.fetch(key) as thing:
            return gzip.open(thing).read()
    """
  files = [("doubts.py", source)]
  expect run("doubts.py", files) == 3
  expect Stdout.out == """
    UNEXAMINED
    doubts.py:10: can't tell whether this is closed: on line 11, it's not known whether the route can go this way, given an earlier test
    doubts.py:16: can't tell whether this is closed: on line 16, it only opens a file if it's given a path, and not a stream

    Read 1 script: 0 likely leaks, 0 that need an exception, 2 unexamined.

    """
}
