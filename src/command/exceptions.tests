// What can fail, and which handler catches it.
import /src/main { run }

with main

test "a close() can fail if a handler is waiting, and its own file counts as closed" {
  source = """
    def finish(out, path):
        f = open(path)
        try:
            out.close()
        except OSError:
            return False
        f.close()
        return True
    def touch(path):
        f = open(path, "w")
        try:
            f.close()
        except OSError:
            return False
        return True
    """
  expect run("finish.py", [("finish.py", source)]) == 1
  expect Stdout.out == """
    LEAKS THAT NEED AN EXCEPTION

    finish.py:2: this file is still open when finish() ends
          2  opens the file           | f = open(path)
          4  fails with an exception  | out.close()
          5  catches the exception    | except OSError:
          6  returns early            | return False
        Fix: open it in a `with` statement, which closes it on every route.

    Read 1 script: 0 likely leaks, 1 that needs an exception, 0 unexamined.

    """
}

test "a handler may name its classes by a constant" {
  source = """
    ERRORS = (Exception,)
    BAD_INPUT = (KeyError, ValueError)
    def read(path):
        f = open(path)
        try:
            f.read()
        except ERRORS:
            pass
        f.close()
    def check(path, bad):
        f = open(path)
        try:
            if bad:
                raise ValueError
        except BAD_INPUT:
            pass
        f.close()
    """
  expect run("errors.py", [("errors.py", source)]) == 0
  expect Stdout.out == """
    Read 1 script: 0 likely leaks, 0 that need an exception, 0 unexamined.

    """
}

test "a sys.exit() and a failure before a return each need an exception" {
  source = """
    import sys
    def check(path, bad):
        f = open(path)
        if bad:
            sys.exit(1)
        f.close()
    def start(path):
        f = open(path)
        f.readline()
        return f
    """
  files = [("stops.py", source)]
  expect run("stops.py", files) == 1
  expect Stdout.out == """
    LEAKS THAT NEED AN EXCEPTION

    stops.py:3: this file is still open when an exception leaves check()
          3  opens the file     | f = open(path)
          4  takes this branch  | if bad:
          5  exits              | sys.exit(1)
        Fix: open it in a `with` statement, which closes it on every route.

    stops.py:8: this file is still open when an exception leaves start()
          8  opens the file           | f = open(path)
          9  fails with an exception  | f.readline()
        Fix: close it in an `except` that raises again, since the caller never gets it.

    Read 1 script: 0 likely leaks, 2 that need an exception, 0 unexamined.

    """
}
