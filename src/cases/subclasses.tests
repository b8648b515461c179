import ./marks { check_together }

const dropping = """
  class Job:
      def source(self): raise NotImplementedError
      def run(self):
          return self.source().read()  # unexamined
  """

const opening = " def source(self): return open('in')"

test "a subclass is found however it names its base" {
  (imports, base) = each(
    ("import base", "base.Job"),
    ("from base import Job as Base", "Base"),
    ("from base import *", "Job"),
    ("from . import base", "base.Job[int]"),
    ("from util import Job", "Job"),
    ("from util import *", "Alias"),
    ("from util import Middle", "Middle"),
  )
  check_together([
    ("base.py", dropping),
    ("util.py", "from base import *\nimport base\nAlias = base.Job\nclass Middle(Job): pass"),
    ("daily.py", "{imports}\nclass Daily({base}):\n{opening}"),
  ])
}

test "a base needn't define the method that its subclass supplies" {
  check_together([
    ("base.py", "class Job:\n def run(self): self.source().read()  # unexamined"),
    ("daily.py", "from base import Job\nclass Daily(Job):\n{opening}"),
  ])
}

test "a class that's mixed in counts as a subclass does" {
  check_together([
    ("base.py", dropping),
    ("files.py", "class FromFile:\n{opening}"),
    ("daily.py", "import base, files\nclass Daily(files.FromFile, base.Job): pass"),
  ])
}

test "a method is still followed unless a class that comes before its own has that name" {
  base = """
    class Job:
        def finish(self, f): f.close()
        def run(self): self.finish(open("out"))
    class Spare:
        def finish(self, f): pass
        def run(self): self.finish(open("out"))  # likely
    """
  other = each(
    "import base\nclass Other:\n def finish(self, f): pass",
    "from elsewhere import Job\nclass Other(Job):\n def finish(self, f): pass",
    "from base import Job\nclass Other(Job):\n def start(self, f): pass",
    "from base import Job\nclass Late:\n def finish(self, f): pass\nclass Other(Job, Late): pass",
  )
  check_together([("base.py", base), ("other.py", other)])
}

test "a subclass's supplier isn't a stranger's, or a sibling's" {
  check_together([
    ("base.py", "class Job: pass"),
    ("daily.py", "from base import Job\nclass Daily(Job):\n{opening}"),
    ("weekly.py", "from base import Job\nclass Weekly(Job):\n def run(self): self.source().read()"),
    ("stranger.py", "class Job:\n def run(self, other): self.source(); other.source()"),
    ("runner.py", "from base import Job\ndef run(job): job.source().read()  # unexamined"),
  ])
}

test "a supplier is inherited through a script in between" {
  check_together([
    ("base.py", "class Job:\n{opening}"),
    ("middle.py", "import base\nclass Middle(base.Job): pass"),
    (
      "daily.py",
      "import middle\nclass Daily(middle.Middle):\n def run(self): self.source()  # unexamined",
    ),
  ])
}

test "a subclass's write may close a file, though another write only borrows it" {
  check_together([
    ("base.py", "class Job:\n def run(self): self.write(open('in'))  # unexamined"),
    ("daily.py", "from base import Job\nclass Daily(Job):\n def write(self, f): f.close()"),
  ])
}

test "classes that seem to inherit from each other are still matched" {
  check_together([
    ("base.py", "from daily import Daily\n{dropping.replace("Job:", "Job(Daily):")}"),
    ("daily.py", "from base import Job\nclass Daily(Job):\n{opening}"),
  ])
}

test "importing a subclass's folder doesn't bring its base's suppliers" {
  check_together([
    ("base.py", "class Job:\n{opening}"),
    ("jobs/daily.py", "import base\nclass Daily(base.Job): pass"),
    ("runner.py", "import jobs.other\njobs.other.settings.source()"),
  ])
}

test "a condition may be changed by a class's kin in another script" {
  exporting = """
     def export(self):
      errors = self.errors
      if errors or not self.running or self.dry: return
      self.validate()
      f = open('out')  # unexamined
      if not errors: f.close()
     def work(self):
      if self.running: f = open('out')  # unexamined
      if self.running: f.close()
     def steady(self):
      if self.dry: f = open('out')
      if self.dry: f.close()
    """
  changing = """
     def start(self): signal.signal(signal.SIGTERM, self.stop)
     def stop(self, *args): self.running = False
     def validate(self): self.errors.append('no rows')
     def rehearse(self): self.dry = True
    """
  (in_base, in_subclass) = each((exporting, changing), (changing, exporting))
  check_together([
    ("base.py", "import signal\nclass Job:\n{in_base}"),
    ("daily.py", "import signal, base\nclass Daily(base.Job):\n{in_subclass}"),
  ])
}
