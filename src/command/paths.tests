// Which files are scripts, and when two paths are one script.
import /src/main { run }

with main

test "what can't be parsed or read is listed" {
  files = [
    ("jobs/old/a.py", "pass\nx = = 1"),
    ("jobs/nightly", "#!/usr/bin/env python3\n)"),
    ("jobs/backup", "#!/bin/sh\n)"),
    ("jobs/.git/hook.py", ")"),
    ("docs/notes.txt", ""),
  ]
  expect run("jobs/ docs gone.py", files) == 3
  expect Stdout.out == """
    UNEXAMINED
    docs: there are no Python scripts in it
    gone.py: it can't be read: no such file or folder
    jobs/nightly:2: Python 3 can't parse it: unmatched ')'
    jobs/old/a.py:2: Python 3 can't parse it: invalid syntax

    Read 2 scripts: 0 likely leaks, 0 that need an exception, 4 unexamined.

    """
}

test "a script that's named in several spellings is reported once" {
  files = [("jobs/a.py", "def load(path):\n    f = open(path)\n    return 1\n")]
  expect run("jobs/a.py ./jobs/a.py jobs//a.py jobs", files) == 1
  expect Stdout.out == """
    LIKELY LEAKS

    jobs/a.py:2: this file is still open when load() ends
          2  opens the file  | f = open(path)
          3  returns         | return 1
        Fix: open it in a `with` statement, which closes it on every route.

    Read 1 script: 1 likely leak, 0 that need an exception, 0 unexamined.

    """
}

// Each flag adds a `./` or a slash to the path.
fn spelled(path: Str, extras: [Bool; 4]) -> Text {
  start = if extras[0] {
    if extras[1] { ".//" } else { "./" }
  } else {
    ""
  }

  slash = "/{if extras[2] { "/" } else { "" }}{if extras[3] { "./" } else { "" }}"
  start + path.replace("/", slash)
}

test "naming a path again, in any such spelling, changes nothing" (
  first: [Bool; 4],
  again: [Bool; 4],
) {
  files = [("jobs/old/a.py", "open('a')"), ("jobs/old/b.py", ")"), ("jobs/docs/notes.txt", "")]
  (path, repeated) = each(
    ("jobs/old/a.py", "jobs/old/a.py"),
    ("jobs/old", "jobs/old/b.py"),
    ("jobs", "jobs/old/"),
    ("jobs/gone.py", "jobs/gone.py"),
    ("jobs/docs", "jobs/docs/"),
  )
  code = run(spelled(path, first), files)
  once = copy Stdout.out
  expect run("{spelled(path, first)} {spelled(repeated, again)}", files) == code
  expect Stdout.out == once + once
}

test "a script is known by its #! line, and is reported beside what can't be read" {
  files = [
    ("jobs/nightly", "#!/usr/bin/env python3\ntext = open(\"in.txt\").read()\n"),
    ("jobs/backup", "#!/bin/sh\nopen in.txt\n"),
    ("jobs/.git/hook.py", "open(\"in.txt\")\n"),
    ("jobs/old.py", "x = 1\ny = = 2\n"),
  ]
  expect run("jobs gone.py", files) == 1
  expect Stdout.out == """
    LIKELY LEAKS

    jobs/nightly:2: this file is dropped without being closed
          2  opens the file       | text = open("in.txt").read()
          2  drops the open file  | text = open("in.txt").read()
        Fix: give it a name in a `with` statement, and use it inside that block.

    UNEXAMINED
    gone.py: it can't be read: no such file or folder
    jobs/old.py:2: Python 3 can't parse it: invalid syntax

    Read 2 scripts: 1 likely leak, 0 that need an exception, 2 unexamined.

    """
}
