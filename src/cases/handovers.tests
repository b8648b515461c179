// What a call into another script may give. A finding there is left out, as --exclude leaves it.
import /src/survey { Survey }

const base = """
  import sqlite3
  def raw(p): return open(p, "a")
  def connect(p): return sqlite3.connect(p)
  class Log:
      def __init__(self, p):
          self.name = p
          self.f = open(p, "a")
  """

// The lines of mine that have a finding, if it imports everything from a script with this text.
fn listed(vendor: Str, mine: Str = "get('a')") -> List<Int> {
  var survey = Survey()
  survey.examine("mine.py", "from logs import *\n{mine}")
  survey.examine(
    "logs.py",
    "import contextlib, io, json, logging, os, tempfile, unknown\nimport base\n{vendor}",
  )
  survey.examine("base.py", base)
  findings = survey.findings_so_far().filter(finding => finding.path == "mine.py")
  expect findings.all(finding => finding.rank == :unexamined)
  findings.map(finding => finding.line)
}

test "a helper may give a file, or what holds one" {
  body = each(
    "return base.raw(p)",
    "f = base.raw(p)\n f.write('start')\n return f",
    "f = base.raw(p)\n if p: return f\n f.close()",
    "f = base.raw(p)\n try: return unknown.Reader(f)\n except OSError: f.close(); raise",
    "db = base.connect(p)\n with db: db.execute('vacuum')\n return db",
    "return io.TextIOWrapper(base.raw(p))",
    "return p, base.raw(p)",
    "return base.Log(p)",
    "return base.Log(p).f",
    "return [open(p)]",
    "return list(map(open, p))",
    "return dict(zip(p, [base.raw(each) for each in p]))",
    "found = \{}\n found.setdefault(p, []).append(open(p))\n return found",
    "for each in p: yield open(each)",
    "f = base.raw(p)\n return lambda: f.close()",
    "p.append(open('a'))",
  )
  expect listed("def get(p):\n {body}") == [2]
}

test "a helper that gives nothing with a file in it is silent" {
  body = each(
    "with base.raw(p) as f: return f.readline()",
    "with base.raw(p) as f: return unknown.parse(f)",
    "with contextlib.closing(base.connect(p)) as db: return unknown.query(db)",
    "f = base.raw(p)\n try: return unknown.parse(f)\n finally: f.close()",
    "f = base.raw(p)\n rows = unknown.parse(f)\n f.close()\n return rows",
    "return base.raw(p).read()",
    "return list(base.raw(p))",
    "return json.load(base.raw(p))",
    "return base.Log(p).name",
    "return [open(each).read() for each in p]",
    "return len([open(p)])",
    "fd, path = tempfile.mkstemp()\n unknown.keep(fd)\n return path",
    "with tempfile.NamedTemporaryFile(delete=False) as f: f.write(p)\n return f",
    "log = logging.getLogger()\n log.addHandler(logging.FileHandler(p))\n return log",
    "return LOG\nLOG = open('a')",
    "return get(p)",
  )
  expect listed("def get(p):\n {body}") == []
}

test "an object has what its __init__ or a base's stores" {
  class = each(
    "class get:\n def __init__(self, p): self.f = base.raw(p)",
    "class get:\n def __init__(self, p): self.start(p)\n def start(self, p): self.f = open(p)",
    "class get:\n def __init__(self, p):\n  self.all = []\n  self.all.append(open(p))",
    "class get(base.Log): pass",
    "class get(unknown.Reader):\n def __init__(self, p): super().__init__(open(p))",
    "class get(unknown.Job):\n def set_up(self): self.f = open(self.p)",
  )
  expect listed(class) == [2]
}

test "an object holds no file if its __init__ closes it, or only keeps what was read" {
  body = each(
    "with open(p) as f: self.text = f.read()",
    "self.f = open(p); self.text = self.f.read(); self.f.close()",
    "self.text = base.raw(p).read()",
  )
  expect listed("class get:\n def __init__(self, p):\n  {body}") == []
}

test "a file that a later method opens only counts if the script may call that" {
  lazy = "class Lazy:\n def start(self): self.f = open('a')\n def stop(self): pass"
  expect listed(lazy, "log = Lazy()\nlog.start()") == [2]
  expect listed(lazy, "log = Lazy()\nlog.stop()") == []
  expect listed("{lazy}\ndef get(p):\n log = Lazy()\n log.start()\n return log") == [2]
}

test "a method may pass a file on" {
  store = "class Store:\n def writer(self, p): return base.raw(p)\n def size(self): return 0"
  expect listed(store, "store = Store()\nstore.size()\nstore.writer('a')") == [4]
}

test "a script's own call isn't listed beside the open that it already lists" {
  var survey = Survey()
  survey.examine("a.py", "class A:\n def every(self): return [open('a')]\nthing.every()")
  expect survey.findings_so_far().map(finding => finding.line) == [2]
}

test "what a dict's or a file's method returns isn't taken for a holder's" {
  store = "class Store:\n def get(self, p): return [open(p)]\ndef fetch(p): return Store().get(p)"
  expect listed(store, "\{}.get('a')\nfetch('a')\nStore().get('a')") == [3, 4]
}
