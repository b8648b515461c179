import /src/cases/marks { findings_in }

// The report on a script, without its heading and summary.
fn explained(source: Str) -> Text {
  lines = report.render(findings_in(source), 1).lines()
  lines[1..lines.size - 2].join("\n").trim()
}

test "the trail gives each turn between the open and the loss" {
  source = """
    def load(path, strict):
        if not path:
            return None
        f = open(path)
        if strict:
            f.close()
        elif not f.readline():
            return None
        f.close()
    """
  expect explained(source) == """
    job.py:4: this file is still open when load() ends
          4  opens the file     | f = open(path)
          5  skips this branch  | if strict:
          7  takes this branch  | elif not f.readline():
          8  returns early      | return None
        Fix: open it in a `with` statement, which closes it on every route.
    """
}

test "a file that's replaced" {
  expect explained("f = open(a)\nfor name in names:\n\tf = name\nf.close()") == """
    job.py:1: this file is still open when f is replaced on line 3
          1  opens the file              | f = open(a)
          2  enters the loop             | for name in names:
          3  f lets go of the open file  | f = name
        Fix: close f before line 3, or open it in a `with` statement.
    """
}

test "a file that's never named" {
  expect explained("text = open(name).read()") == """
    job.py:1: this file is dropped without being closed
          1  opens the file       | text = open(name).read()
          1  drops the open file  | text = open(name).read()
        Fix: give it a name in a `with` statement, and use it inside that block.
    """
}

test "what's unexamined says where it went out of sight" {
  expect explained("f = open(name)\npool.adopt(f)")
    == "job.py:1: can't tell whether this is closed: on line 2, it's passed to pool.adopt(), which may close or keep it"
}

test "an exception's trail goes through handlers and cleanups" {
  source = """
    f = open(name)
    try:
        rows = f.read()
    except KeyError:
        f.close()
    finally:
        done = True
    f.close()
    """
  expect explained(source) == """
    job.py:1: this file is still open when an exception leaves the script
          1  opens the file           | f = open(name)
          3  fails with an exception  | rows = f.read()
          4  doesn't catch it         | except KeyError:
          7  runs the finally block   | done = True
        Fix: open it in a `with` statement, which closes it on every route.
    """
}

test "a trail goes into the helper that opens the file" {
  source = """
    def get(name):
        f = open(name)
        f.readline()
        return f
    log = get(name)
    """
  expect explained(source) == """
    job.py:5: the file from get() is still open when the script ends
          5  calls a helper   | log = get(name)
          2  opens the file   | f = open(name)
          4  returns          | return f
          5  reaches the end  | log = get(name)
        Fix: get() leaves the closing to its caller, so use a `with` or a `finally` here.

    LEAKS THAT NEED AN EXCEPTION

    job.py:2: this file is still open when an exception leaves get()
          2  opens the file           | f = open(name)
          3  fails with an exception  | f.readline()
        Fix: close it in an `except` that raises again, since the caller never gets it.
    """
}

test "a trail leaves out a helper that has nothing to do with the leak" {
  expect explained("def pause(n):\n if n: return\nf = open(name)\npause(1)\nx = 1") == """
    job.py:3: this file is still open when the script ends
          3  opens the file   | f = open(name)
          5  reaches the end  | x = 1
        Fix: open it in a `with` statement, which closes it on every route.
    """
}

test "however a handler is lost, its fix is a logger or a finally" {
  class = each(
    "FileHandler",
    "handlers.RotatingFileHandler",
    "handlers.TimedRotatingFileHandler",
    "handlers.WatchedFileHandler",
  )
  use = each(
    "h = NEW",
    "NEW",
    "h = NEW\nh = None",
    "h = NEW\nwork()\nlog.addHandler(h)",
    "h = NEW\nlog.addHandler(h)\nlog.removeHandler(h)",
    "def make(): return NEW\nh = make()",
    "def make():\n h = NEW\n work()\n return h",
    "def make(p):\n h = NEW\n if p: return h",
    "class Job:\n def __init__(self): self.h = NEW\njob = Job()",
    "handlers = [NEW]",
    "handlers = \{'a': NEW}",
  )
  source = "import logging.handlers\nlog = logging.getLogger()\n"
    + use.replace("NEW", "logging.{class}('a')")
  expect findings_in(source).map(finding => finding.fix)
    == ["give the handler to a logger straight away, or close it in a `finally`."]
}
