import ./marks { check, findings_in }

const setup = """
  import logging
  def setup(p):
      handler = logging.FileHandler(p)
      log.addHandler(handler)

  log = logging.getLogger("job")

  """

test "a handler is a leak if its addHandler runs again through the same calls" {
  check(setup + "setup('a')\nwork()")
  check(setup + "setup('a')\nsetup('b')")
  check(setup + "setup('a'); setup('a')")
  check(setup + "try: setup('a'); work()\nexcept OSError: setup('b')")
  check(setup + "def main():\n for p in paths: setup(p)  # likely")
  check(
    setup
      + "for p in paths:\n try: setup(p); work(); break  # needs_exception\n except OSError: pass"
  )
  check(setup + "for p in paths:\n setup(p)\n break\nsetup('b')")
}

test "a call in a loop's test is the same call in every round" {
  check(
    setup + """
      def attempt(): setup('a'); return True
      is_first = True
      while attempt() and is_first: is_first = False  # likely
      """
  )
}

test "one handler may be given to a helper by many calls" {
  calls = List.filled_by(20, number => "if wanted{number}: attach(getLogger('{number}'), h)")
  check("""
    from logging import FileHandler, getLogger
    def attach(log, handler): log.addHandler(handler)
    h = FileHandler("a")
    attach(getLogger(), h)
    {calls.join("\n")}
    """)
}

test "one handler may be added many times, and two may be added in two places" {
  check("""
    import logging
    log = logging.getLogger()
    log.addHandler(logging.FileHandler("a"))
    handler = logging.FileHandler("b")
    for _ in range(3): log.addHandler(handler)
    """)
}

test "a handler that's removed is a file like any other" {
  check("""
    import logging
    def careless(p):
        log = logging.getLogger(p)
        handler = logging.FileHandler(p)  # likely
        log.addHandler(handler)
        log.removeHandler(handler)

    def careful(log, p):
        handler = logging.FileHandler(p)
        log.addHandler(handler)
        log.removeHandler(handler)
        handler.close()
    """)
}

test "handlers that pile up are no leak if they're all closed" {
  (closing, mark) = each(("for h in handlers: h.close()", ""), ("pass", "# likely"))
  check("""
    import logging
    log, handlers = logging.getLogger(), []
    try:
        for p in paths:
            handler = logging.FileHandler(p)  {mark}
            handlers.append(handler)
            log.addHandler(handler)
    finally:
        {closing}
    """)
}

test "a handler is unexamined if its function is never called, or is called out of sight" {
  rest = each(
    "",
    "def main(): setup('a')",
    "def main(): setup('a'); setup('b')",
    "setup('a'); pool.map(setup, paths)",
    "class Job:\n def run(self): setup('a')\nJob().run()",
  )
  expect findings_in(setup + rest).map(finding => "{finding.line}: {finding.message}") == [
    "3: can't tell whether this is closed: on line 4, it's passed to log.addHandler(), which may close or keep it",
  ]
}

test "a handler that's shown to leak is a leak, though it's also added out of sight" {
  check(setup + "pool.map(setup, paths)\nfor p in paths: setup(p)  # likely")
}

test "only a file handler on a logger from getLogger is followed" {
  check("""
    import logging.handlers
    logging.getLogger().addHandler(logging.handlers.SysLogHandler())  # unexamined
    app.logger.addHandler(logging.FileHandler("a"))  # unexamined
    """)
}

fn guarded(name: Str, guard: Str, mark: Str = "", before: Str = "pass") -> Text {
  """
    import logging.handlers
    def get_log(name):
        log = logging.getLogger({name})
        {before}
        if {guard}:
            log.addHandler(logging.handlers.RotatingFileHandler(name))  {mark}
        return log

    for name in names: get_log(name).info(name)
    """
}

test "a guard has a handler added once, if its logger's name is fixed" {
  guard = each("not log.handlers", "not log.hasHandlers()")
  check(guarded(each("'job'", "__name__", "", "None", "name='job'"), guard))
  check(guarded(each("name", "'job.' + name"), guard, "# unexamined"))
}

test "a use of a logger's handlers that isn't a guard leaves its handler unexamined" {
  (guard, before) = each(
    ("len(log.handlers) == 0", "pass"),
    ("name", "if log.hasHandlers(): return log"),
    ("not log.handlers", "log.handlers.clear()"),
    ("not logging.getLogger('other').handlers", "pass"),
  )
  check(guarded("'job'", guard, "# unexamined", before))
}

test "a guard doesn't help if any logger's handlers may have been taken away" {
  before = each("logging.getLogger(name).handlers.clear()", "logging.basicConfig(force=True)")
  expect findings_in(guarded("''", "not log.handlers", before: before)).map(finding => finding.rank)
    == [:unexamined]
}

test "a loop under a guard still piles handlers up, and two guards don't disturb each other" {
  check("""
    import logging
    def setup():
        a = logging.getLogger("a")
        b = logging.getLogger("b")
        if not a.handlers: a.addHandler(logging.FileHandler("a"))
        if not b.handlers: b.addHandler(logging.FileHandler("b"))

    log = logging.getLogger("c")
    if not log.handlers:
        for p in paths:
            setup()
            log.addHandler(logging.FileHandler(p))  # likely
    """)
}

test "a set-up method only can't fail on what's known to be logging's own" {
  check("""
    from logging import *
    class Job:
        shared = getLogger("all")
        def __init__(self, log): self.log = log
        def get(self): return self.log

    def known(p, verbose, root=getLogger()):
        job = Job(getLogger("job"))
        console = StreamHandler() if verbose else None
        f = open(p)
        job.log.setLevel(10)
        job.get().addFilter(Filter())
        root.setLevel(10)
        Job.shared.setLevel(10)
        if console: console.setFormatter(Formatter())
        f.close()

    def unknown(p, log):
        f = open(p)  # needs_exception
        log.setLevel(10)
        f.close()

    class Own(StreamHandler): pass
    def derived(p):
        handler = Own()
        f = open(p)  # needs_exception
        handler.setLevel(10)
        f.close()
    """)
}

table Place | header: Str            | is_loop: Bool {
  straight  | "if True:"             | false
  branch    | "if input():"          | false
  managed   | "with lock:"           | false
  for_loop  | "for p in paths:"      | true
  fixed     | "for p in ('a', 'b'):" | true
  waiting   | "while more():"        | true
}

// Each line of a function calls the one before it, and may do that in a comprehension.
data Calling { place: Place, is_comprehension: Bool }
type Callings = List<Calling> where 1 <= it.size <= 3

fn caller(name: Str, callee: Str, callings: Callings) -> Text {
  lines = callings.map(calling => {
    call = if calling.is_comprehension { "[{callee}(p) for p in paths]" } else { "{callee}(p)" }
    mark = if calling.place.is_loop or calling.is_comprehension { "# likely" } else { "" }
    " {calling.place.header} {call}  {mark}\n"
  })

  "def {name}(p):\n" + lines.join("")
}

test "a call piles handlers up exactly if it's in a loop" (inner: Callings, outer: Callings) {
  set_time_limit(120s)
  check(setup + caller("inner", "setup", inner) + caller("outer", "inner", outer) + "outer('a')")
}
