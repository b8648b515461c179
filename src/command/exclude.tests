// What `--exclude` leaves out, and what it mustn't.
import file_details
import /src/main { run, run_with }
import /src/report/report { Rank }

with main

const leaky = "f = open(\"data.txt\")\n"
const tidy = "with open(\"data.txt\") as f:\n    print(f.read())\n"
const python_2 = "print \"hello\"\n"

// The report's first section, if each of the scripts is `leaky`.
fn leaks_in(paths: [Str]) -> Text {
  "LIKELY LEAKS\n\n"
    + paths
      .map(path => """
        {path}:1: this file is still open when the script ends
              1  opens the file   | f = open("data.txt")
              1  reaches the end  | f = open("data.txt")
            Fix: open it in a `with` statement, which closes it on every route.


        """)
      .join("")
}

test "what's in an excluded folder isn't reported or counted" {
  files = [
    ("jobs/run.py", tidy),
    ("jobs/vendor/lib.py", leaky),
    ("jobs/vendor/deep/ancient.py", python_2),
  ]
  expect run(each("--exclude vendor jobs", "jobs --exclude=vendor"), files) == 0
  expect Stdout.out == "Read 1 script: 0 likely leaks, 0 that need an exception, 0 unexamined.\n"
}

test "several names may be excluded, at any depth" {
  files = [
    ("jobs/run.py", leaky),
    ("jobs/scratch.py", leaky),
    ("jobs/sales/scratch.py", python_2),
    ("jobs/sales/old/first.py", leaky),
    ("jobs/sales/total.py", tidy),
  ]
  expect run("--exclude old jobs --exclude scratch.py", files) == 1
  expect Stdout.out
    == leaks_in(["jobs/run.py"])
      + "Read 2 scripts: 1 likely leak, 0 that need an exception, 0 unexamined.\n"
}

test "an excluded name is compared exactly" {
  files = [
    ("jobs/old.py", leaky),
    ("jobs/older/a.py", leaky),
    ("jobs/tmp/b.py", leaky),
    ("jobs/old/c.py", leaky),
  ]
  expect run("--exclude old --exclude Tmp --exclude *.py jobs", files) == 1
  expect Stdout.out
    == leaks_in(["jobs/old.py", "jobs/older/a.py", "jobs/tmp/b.py"])
      + "Read 3 scripts: 3 likely leaks, 0 that need an exception, 0 unexamined.\n"
}

test "a path that's given is never excluded itself" {
  files = [
    ("jobs/run.py", leaky),
    ("jobs/vendor/lib.py", leaky),
    ("jobs/vendor/vendor/inner.py", leaky),
  ]
  expect run("--exclude vendor {each("jobs/vendor", "--exclude lib.py jobs/vendor/lib.py")}", files)
    == 1
  expect Stdout.out
    == leaks_in(["jobs/vendor/lib.py"])
      + "Read 1 script: 1 likely leak, 0 that need an exception, 0 unexamined.\n"
}

test "a script that one path excludes and another doesn't is reported once" {
  files = [("jobs/run.py", tidy), ("jobs/vendor/lib.py", leaky), ("jobs/vendor/other.py", leaky)]
  paths = each("jobs jobs/vendor/lib.py", "jobs/vendor/lib.py jobs", "jobs ./jobs//vendor/lib.py")
  expect run("--exclude vendor {paths}", files) == 1
  expect Stdout.out
    == leaks_in(["jobs/vendor/lib.py"])
      + "Read 2 scripts: 1 likely leak, 0 that need an exception, 0 unexamined.\n"
}

test "a name that's missing or empty, or has a slash, is refused" {
  Fs.files["jobs/run.py"] = copy tidy.bytes
  Fs.files["jobs/vendor/lib.py"] = copy leaky.bytes
  arguments: List<Text> = each(
    ["--exclude", "jobs/vendor", "jobs"],
    ["--exclude", "old", "--exclude", "vendor/", "jobs"],
    ["--exclude", "", "jobs"],
    ["--exclude=", "jobs"],
    ["jobs", "--exclude"],
    ["--exclude", "--exclude", "old", "jobs"],
  )
  expect run_with(arguments) == 2
  expect Stdout.out == ""
  expect Log.lines[0].contains("--exclude")
}

test "a folder whose scripts are all excluded isn't said to have none" {
  expect run("--exclude old jobs", [("jobs/old/a.py", leaky)]) == 0
  expect Stdout.out == "Read 0 scripts: 0 likely leaks, 0 that need an exception, 0 unexamined.\n"
}

test "what can't be read is only listed if some path doesn't exclude it" {
  for path in ["jobs/run.py", "jobs/old/a.py", "jobs/scratch.py"] {
    Fs.files[path] = copy tidy.bytes
  }

  file_details.chmod("jobs/old", 0)
  file_details.chmod("jobs/scratch.py", 0)
  expect run("--exclude old --exclude scratch.py jobs", []) == 0
  Stdout.out.clear()
  paths = each("jobs jobs/old jobs/scratch.py", "jobs/old jobs/scratch.py jobs")
  expect run("--exclude old --exclude scratch.py {paths}", []) == 3
  expect Stdout.out == """
    UNEXAMINED
    jobs/old: it can't be read: access is denied
    jobs/scratch.py: it can't be read: access is denied

    Read 1 script: 0 likely leaks, 0 that need an exception, 2 unexamined.

    """
}

test "dropping a file from an excluded helper is still listed" {
  files = [
    ("jobs/vendor/util.py", "def get(p): return open(p)\nget('a')"),
    ("jobs/run.py", "from vendor import util\nutil.get('a')"),
  ]
  expect run("--exclude vendor jobs", files) == 3
  expect Stdout.out == """
    UNEXAMINED
    jobs/run.py:2: this may be get() of jobs/vendor/util.py, which can return an open file, but the call isn't followed

    Read 1 script: 0 likely leaks, 0 that need an exception, 1 unexamined.

    """
}

test "dropping a file that an excluded helper passes on is listed" {
  mine = """
    from vendor.logs import first_line, open_log
    open_log("out.txt").write("x")
    print(first_line("out.txt"))
    """
  logs = """
    from vendor.base import raw
    def open_log(p):
        return raw(p)
    def first_line(p):
        with open(p) as f:
            return f.readline()
    """
  base = """
    def raw(p):
        return open(p, "a")
    """
  files = [("jobs/run.py", mine), ("jobs/vendor/logs.py", logs), ("jobs/vendor/base.py", base)]
  expect run("--exclude vendor jobs", files) == 3
  expect Stdout.out == """
    UNEXAMINED
    jobs/run.py:2: this may be open_log() of jobs/vendor/logs.py, which can return an open file, but the call isn't followed

    Read 1 script: 0 likely leaks, 0 that need an exception, 1 unexamined.

    """
}

test "dropping an excluded script's object or list that holds a file is listed" {
  mine = """
    from vendor.logs import Log, open_all
    Log("out.txt")
    open_all(["out.txt"])
    """
  logs = """
    class Log:
        def __init__(self, p):
            self.f = open(p, "a")
        def close(self):
            self.f.close()
    def open_all(ps):
        return [open(p, "a") for p in ps]
    """
  files = [("jobs/run.py", mine), ("jobs/vendor/logs.py", logs)]
  expect run("--exclude vendor jobs", files) == 3
  expect Stdout.out == """
    UNEXAMINED
    jobs/run.py:2: this may be Log() of jobs/vendor/logs.py, which can return an open file, but the call isn't followed
    jobs/run.py:3: this may be open_all() of jobs/vendor/logs.py, which can return an open file, but the call isn't followed

    Read 1 script: 0 likely leaks, 0 that need an exception, 2 unexamined.

    """
}

test "an excluded script that drops a helper's file gets no finding" {
  files = [
    ("jobs/util.py", "def get(p): return open(p)"),
    ("jobs/scratch.py", "import util\nutil.get('a')"),
  ]
  expect run("--exclude scratch.py jobs", files) == 0
}

test "a global that an excluded script closes isn't called a leak" {
  files = [
    ("jobs/logs.py", "LOG = open('a')"),
    ("jobs/scratch.py", "from logs import LOG\nLOG.close()"),
  ]
  expect run("--exclude scratch.py jobs", files) == 3
  expect Stdout.out.starts_with("UNEXAMINED\njobs/logs.py:1: ")
}

test "a PIPE may come from an excluded script" {
  files = [
    ("jobs/util.py", "from subprocess import Popen\ndef run(cmd, **how): Popen(cmd, **how).wait()"),
    ("jobs/old/user.py", "import subprocess, util\nutil.run('ls', stdout=subprocess.PIPE)"),
  ]
  expect run("--exclude old jobs", files) == 3
  expect Stdout.out.starts_with("UNEXAMINED\njobs/util.py:2: ")
}

type Folder = jobs | old | older | vendor
type Module = util | scratch

table Content   | source: Str {
  clean         | "pass"
  unparsable    | "print 'hello'"
  global        | "LOG = open('a')"
  closes_global | "from util import LOG\nLOG.close()"
  fragile       | "f = open('a')\nf.read()\nf.close()"
  helper        | "def get(p): return open(p)"
  drops_helper  | "import util\nutil.get('a')"
}

// The user also names the script, or a folder above it, if `given` says how many names to keep.
data Drawn { folders: Folders, module: Module, content: Content, given: Depth? }

type Folders = List<Folder> where it.size <= 3
type Depth = Int where 1 <= it <= 5
type Tree = List<Drawn> where it.size <= 6

fn Drawn.names(self) -> List<Text> {
  "jobs/{@folders.map(folder => "{folder.name}/").join("")}{@module.name}.py".split('/')
    .map(name => "{name}")
}

// A script is reported if it's one of the paths, or is below one with no excluded name on the way.
// This goes by the paths as they're written, and shares nothing with exclusions.stet.
fn is_reported(script: Str, paths: [Text], excluded: [Text]) -> Bool {
  paths.any(
    path => path == script
      or (script.starts_with("{path}/")
        and not excluded.any(name => "{script[path.size..]}/".contains("/{name}/")))
  )
}

// The first line of each finding, with the heading that it's under.
fn listed(output: Str) -> List<(Text, Rank)> {
  var rank = Rank.likely, findings = List<(Text, Rank)>()
  for line in output.lines() {
    rank = Rank.all.first_where(each => each.heading == line) else rank
    if line.starts_with("jobs/") { findings.push((line, rank)) }
  }

  findings
}

test "excluding takes the excluded scripts' findings out of the report, and changes no other" (
  tree: Tree,
  is_named: [Bool; 5],
  is_top_last: Bool,
) {
  files = Map.of(tree, drawn => (drawn.names().join("/"), drawn.content.source))
  for path, source in files { Fs.files[path] = copy source.bytes }
  var paths = tree.filter_map(drawn => drawn.names().first_items(try drawn.given).join("/"))
  paths.insert(if is_top_last { paths.size } else { 0 }, "jobs")
  var excluded = List<Text>()
  for index, name in ["jobs", "old", "vendor", "util.py", "scratch.py"] {
    if is_named[index] { excluded.push(name) }
  }

  _ = run(paths.join(" "), [("jobs/main.py", "pass")])
  expected = listed(Stdout.out.utf8_lossy())
    .filter(((line, _)) => is_reported(line.cut(':').0, paths, excluded))
  script_count = 1 + files.count((path, _) => is_reported(path, paths, excluded))
  Stdout.out.clear()
  code = run("{excluded.map(name => "--exclude {name} ").join("")}{paths.join(" ")}", [])
  expect listed(Stdout.out.utf8_lossy()) == expected
  expect Stdout.out.contains("Read {script_count} script")
  has_leak = expected.any(((_, rank)) => rank != :unexamined)
  expect code == if has_leak { 1 } else if expected.is_empty() { 0 } else { 3 }
}

test "making an excluded script's object that holds a file is listed, even in a with" {
  logs = """
    class Log:
        def __init__(self, path):
            self.f = open(path, "a")
        def __enter__(self):
            return self
        def __exit__(self, *details):
            self.f.close()
    """
  mine = """
    from vendor.logs import Log
    with Log("a.txt"):
        pass
    with Log("b.txt"):
        pass
    """
  files = [("jobs/vendor/logs.py", logs), ("jobs/run.py", mine)]
  expect run("--exclude vendor jobs", files) == 3
  expect Stdout.out == """
    UNEXAMINED
    jobs/run.py:2: this may be Log() of jobs/vendor/logs.py, which can return an open file, but the call isn't followed (also on 4)

    Read 1 script: 0 likely leaks, 0 that need an exception, 1 unexamined.

    """
}

test "an excluded class whose later method opens a file only counts where that's named" {
  store = """
    class Store:
        def start(self):
            self.f = open("store.txt")
        def size(self):
            return 0
    """
  files = [
    ("jobs/vendor/store.py", store),
    ("jobs/idle.py", "from vendor.store import Store\nstore = Store()\nstore.size()\n"),
    ("jobs/busy.py", "from vendor.store import Store\nstore = Store()\nstore.start()\n"),
  ]
  expect run("--exclude vendor jobs", files) == 3
  expect Stdout.out == """
    UNEXAMINED
    jobs/busy.py:2: this may be Store() of jobs/vendor/store.py, which can return an open file, but the call isn't followed

    Read 2 scripts: 0 likely leaks, 0 that need an exception, 1 unexamined.

    """
}
