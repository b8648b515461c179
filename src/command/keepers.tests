// Files that are kept in objects and collections.
import /src/main { run }

with main

test "whoever makes an object must close the file that it keeps" {
  source = """
    class Report:
        def __init__(self, path):
            self.out = open(path, "w")
        def close(self):
            self.out.close()
    def save(path, rows):
        report = Report(path)
        if not rows:
            return
        report.close()
    """
  expect run("report.py", [("report.py", source)]) == 1
  expect Stdout.out == """
    LIKELY LEAKS

    report.py:7: the file from Report() is still open when save() ends
          7  calls a helper     | report = Report(path)
          3  opens the file     | self.out = open(path, "w")
          3  keeps the file     | self.out = open(path, "w")
          3  reaches the end    | self.out = open(path, "w")
          8  takes this branch  | if not rows:
          9  returns early      | return
        Fix: Report() leaves the closing to its caller, so use a `with` or a `finally` here.

    Read 1 script: 1 likely leak, 0 that need an exception, 0 unexamined.

    """
}

test "a list's files are lost if an exception comes before its closing loop" {
  source = """
    def touch(paths):
        files = []
        for path in paths:
            files.append(open(path, "a"))
        for f in files:
            f.close()
    """
  expect run("touch.py", [("touch.py", source)]) == 1
  expect Stdout.out == """
    LEAKS THAT NEED AN EXCEPTION

    touch.py:4: this file is still open when an exception leaves touch()
          4  opens the file           | files.append(open(path, "a"))
          4  keeps the file           | files.append(open(path, "a"))
          3  fails with an exception  | for path in paths:
        Fix: close every file in files in a `finally`.

    Read 1 script: 0 likely leaks, 1 that needs an exception, 0 unexamined.

    """
}

test "losing a dict loses its files" {
  source = """
    def split(rows):
        outs = \{}
        for key, text in rows:
            if key not in outs:
                outs[key] = open(key, "w")
            outs[key].write(text)
        return len(outs)
    """
  expect run("split.py", [("split.py", source)]) == 1
  expect Stdout.out == """
    LIKELY LEAKS

    split.py:5: this file is still open when split() ends
          5  opens the file     | outs[key] = open(key, "w")
          5  keeps the file     | outs[key] = open(key, "w")
          3  finishes the loop  | for key, text in rows:
          7  returns            | return len(outs)
        Fix: close every file in outs in a `finally`.

    Read 1 script: 1 likely leak, 0 that need an exception, 0 unexamined.

    """
}

test "an object or a dict that's closed on every route gets the all-clear" {
  source = """
    from contextlib import closing
    class Report:
        def __init__(self, path):
            self.out = open(path, "w")
        def add(self, text):
            self.out.write(text)
        def close(self):
            self.out.close()
        def __enter__(self):
            return self
        def __exit__(self, *exc):
            self.close()
    def one(path):
        with Report(path) as report:
            report.add("a")
    def two(path):
        with closing(Report(path)) as report:
            report.add("b")
    def three(path):
        report = Report(path)
        try:
            report.add("c")
        finally:
            report.out.close()
    def split(rows):
        outs = \{}
        try:
            for key, text in rows:
                if key not in outs:
                    outs[key] = open(key, "w")
                outs[key].write(text)
        finally:
            for f in outs.values():
                f.close()
    """
  expect run("careful.py", [("careful.py", source)]) == 0
  expect Stdout.out == """
    Read 1 script: 0 likely leaks, 0 that need an exception, 0 unexamined.

    """
}

test "what objects, collections and timeouts put out of sight is unexamined" {
  source = """
    import asyncio, base, uploader
    class Sink(base.Sink):
        def __init__(self, path):
            self.out = open(path, "w")
    def drain(path):
        sink = Sink(path)
    def collect(path, files):
        files.append(open(path))
    def send(path):
        files = [open(path)]
        uploader.send(files)
    async def ask(cmd):
        p = await asyncio.create_subprocess_exec(cmd, stdout=asyncio.subprocess.PIPE)
        return await asyncio.wait_for(p.communicate(), 5)
    """
  expect run("beyond.py", [("beyond.py", source)]) == 3
  expect Stdout.out == """
    UNEXAMINED
    beyond.py:4: can't tell whether this is closed: on line 4, it's stored in the attribute .out
    beyond.py:8: can't tell whether this is closed: on line 8, it's passed to files.append(), which may close or keep it
    beyond.py:10: can't tell whether this is closed: on line 11, it's passed to uploader.send(), which may close or keep it
    beyond.py:13: can't tell whether this process's pipes are closed

    Read 1 script: 0 likely leaks, 0 that need an exception, 4 unexamined.

    """
}
