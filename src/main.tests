import system { FakeDisk, FakeEnv, FakeLog, FakeStdout }

with Env = FakeEnv.new(),
  Fs, Disk, FileInfo, FileControl = FakeDisk.new(),
  Log = FakeLog.new(),
  Stdout, Console = FakeStdout.new()

fn run(arguments: Str, files: [(Str, Str)]) -> u8 {
  for (path, text) in files { Fs.files[path] = copy text.bytes }
  Env.arguments = arguments.words().map(word => "{word}")
  main()
}

test "a clean folder gets one line" {
  expect run("jobs jobs/a.py", [("jobs/a.py", "pass"), ("jobs/notes.txt", "not Python")]) == 0
  expect Stdout.out == "Read 1 script: 0 likely leaks, 0 that need an exception, 0 unexamined.\n"
}

test "what can't be parsed or read is listed" {
  files = [
    ("jobs/old/a.py", "pass\nx = = 1"),
    ("jobs/nightly", "#!/usr/bin/env python3\n)"),
    ("jobs/backup", "#!/bin/sh\n)"),
    ("jobs/.git/hook.py", ")"),
    ("docs/notes.txt", ""),
  ]
  expect run("jobs/ docs gone.py", files) == 3
  expect Stdout.out == """
    UNEXAMINED
    docs: there are no Python scripts in it
    gone.py: it can't be read: no such file or folder
    jobs/nightly:2: Python 3 can't parse it: unmatched ')'
    jobs/old/a.py:2: Python 3 can't parse it: invalid syntax

    Read 2 scripts: 0 likely leaks, 0 that need an exception, 4 unexamined.

    """
}

test "a path is required" { expect run("", []) == 2 }

test "a call of another script's function that returns a file is listed" {
  files = [
    ("util.py", "def get(p): return open(p)\nclass Store:\n def fetch(self): return open(self.p)"),
    ("user.py", "import util\nutil.get('a')\nutil.store.fetch()\n\{}.get('a')\nutil.get('b')"),
    ("stranger.py", "import requests\nrequests.get('a')\nstore.fetch()"),
  ]
  expect run("util.py user.py stranger.py", files) == 3
  expect Stdout.out == """
    UNEXAMINED
    user.py:2: this may be get() of util.py, which can return an open file, but the call isn't followed (also on 5)
    user.py:3: this may be fetch() of util.py, which can return an open file, but the call isn't followed

    Read 3 scripts: 0 likely leaks, 0 that need an exception, 2 unexamined.

    """
}

const nightly: [u8] = embed "../examples/nightly.py"
const readme: [u8] = embed "../README.md"

test "the example prints what the README shows" {
  expect run("examples", [("examples/nightly.py", nightly.utf8_lossy())]) == 1
  expect readme.contains(Stdout.out)
}
