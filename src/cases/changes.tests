import ./marks { check }

const job = """
  class Job:
      def __init__(self, errors):
          self.errors = errors
          self.done = self.dry = False
      def validate(self): self.errors.append("no rows")
      def describe(self): return len(self.errors)
      @property
      def is_over(self): return self.done
  def mark(jobs):
      for each in jobs: each.done = True
  def run_all(jobs): mark(jobs)
  def fill(rows): rows.append(1)
  def relay(rows): fill(rows)
  def clear_all(lists):
      for each in lists: each.clear()
  def set_keys(jobs):
      for each in jobs: each["done"] = True
  def make_one():
      made = Job([])
      made.done = True
      return made
  def load():
      rows = []
      return rows
  def renew(job):
      rows = []
      job.errors = rows
      return rows
  def errors_of(job):
      rows = job.errors
      return rows
  """

// The file is lost if the step changes the answer to the test.
fn check_between(start: Str, condition: Str, step: Str, mark: Str) {
  check("""
    {job}
    def export(job, jobs, path):
        {start}
        if {condition}: return
        {step}
        f = open(path)  {mark}
        if {condition}: return
        f.close()
    """)
}

test "a condition that's changed under another name is a doubt" {
  (start, condition, step) = each(
    ("errors = job.errors", "errors", "job.validate()"),
    ("errors = job.errors", "len(errors) > 2", "jobs[0].validate()"),
    ("errors = []; made = Job(errors)", "errors", "made.validate()"),
    ("errors = job.errors", "errors", "relay(jobs[0].errors)"),
    ("errors = job.errors", "not errors", "clear_all([errors])"),
    ("errors = errors_of(job)", "errors", "errors_of(job).append(1)"),
    ("errors = renew(job)", "errors", "job.validate()"),
    ("errors = renew(job)", "job.errors", "errors.append(1)"),
    ("pass", "job.errors", "jobs[0].validate()"),
    ("pass", "job.done", "run_all(jobs)"),
    ("pass", "job.is_over", "run_all(jobs)"),
    ("pass", "job.done == 1", "for each in jobs: each.done = True"),
    ("pass", "job.done", "setattr(jobs[0], 'done', True)"),
    ("pass", "job.get('done')", "set_keys(jobs)"),
  )
  check_between(start, condition, step, "# unexamined")
}

test "a condition that nothing between the tests can change is trusted" {
  (start, condition, step) = each(
    ("pass", "job.dry", "run_all(jobs)"),
    ("pass", "job.done", "jobs[0].validate()"),
    ("run_all(jobs)", "job.done", "pass"),
    ("pass", "job.done", "make_one()"),
    ("pass", "job.done", "jobs[0].done = job.done"),
    ("done = job.done", "done", "run_all(jobs)"),
    ("errors = job.errors", "errors", "job.describe()"),
    ("errors = list(job.errors)", "errors", "job.validate()"),
    ("errors = job.errors; fill(errors)", "errors", "fill(jobs)"),
    ("pass", "jobs", "set_keys(jobs)"),
    ("wanted = set(jobs); seen = set()", "wanted", "seen.add(1)"),
    ("old = load(); new = load()", "old", "new.append(1)"),
    ("words = path.split(); job.errors = job.name.split()", "words", "job.validate()"),
  )
  check_between(start, condition, step, "")
}

test "a change that may not happen never makes a leak" {
  check("""
    {job}
    def export(job, jobs, path):
        was_done = job.done
        run_all(jobs)
        if job.done:
            f = open(path)  # unexamined
        if was_done: f.close()
    """)
}

test "a signal handler or a thread may change a condition at any time" {
  start = each(
    "signal.signal(signal.SIGTERM, self.stop)",
    "signal.signal(signal.SIGTERM, lambda *_: self.stop())",
    "threading.Timer(9, self.stop).start()",
    "threading.Thread(target=self.work).start()",
  )
  check("""
    import signal, threading
    class Worker:
        def __init__(self):
            self.running = self.verbose = True
            {start}
        def stop(self, *args):
            self.running = False
        def work(self):
            while self.running:
                f = open("log")  # unexamined
                if self.running: f.close()
            if self.verbose: g = open("log")
            if self.verbose: g.close()
    """)
}

test "whatever runs while a generator or a coroutine waits may change a condition" {
  (keyword, wait) = each(("def", "yield"), ("async def", "await pause()"))
  check("""
    def stop(job): job.done = True
    {keyword} export(job, path):
        if job.done: return
        {wait}
        f = open(path)  # unexamined
        if not job.done: f.close()
    """)
}

test "an object that's followed is only changed under its own names" {
  check("""
    class Log:
        def __init__(self):
            self.is_open = True
            self.f = open("log")
        def close(self):
            if self.is_open: self.f.close()
            self.is_open = False
    def both():
        first = Log()
        try:
            second = Log()
            second.close()
        finally:
            first.close()
    """)
}

// The file is opened each time that the key isn't there, and only the last one is closed.
fn check_guarded(key: Str, step: Str, mark: Str) {
  check("""
    def export(self, rows, path, name):
        seen, f = set(), None
        try:
            for row in rows:
                if {key} not in seen:
                    {step}
                    f = open(path, "w")  {mark}
                f.write(row)
        finally:
            if f: f.close()
    """)
}

test "a key that has been added is probably there the next time" {
  (key, step) = each(
    ("'x'", "seen.add('x')"),
    ("'x'", "seen.add('x'); seen.add('y'); seen.discard('y')"),
    ("name", "seen.add(name)"),
    ("self.kind", "seen.add(self.kind)"),
  )
  check_guarded(key, step, "# unexamined")
}

test "a key that varies, or doesn't stay, is still a leak" {
  (key, step) = each(
    ("row", "seen.add(row)"),
    ("row.kind", "seen.add(row.kind)"),
    ("self.kind", "seen.add(self.kind); self.kind = row"),
    ("'x'", "seen.add('y')"),
    ("'x'", "seen.add('x'); seen.discard('x')"),
    ("'x'", "seen.add('x'); seen.clear()"),
    ("'x'", "seen.add('x'); seen = set()"),
  )
  check_guarded(key, step, "# likely")
}

test "a helper may test a key, or add it" {
  (condition, step) = each(("is_first('x')", "pass"), ("'x' not in seen", "note('x')"))
  check("""
    seen = set()
    def note(key): seen.add(key)
    def is_first(key):
        if key in seen: return False
        note(key)
        return True
    def export(rows, path):
        f = None
        try:
            for row in rows:
                if {condition}:
                    {step}
                    f = open(path, "w")  # unexamined
        finally:
            if f: f.close()
    """)
}
