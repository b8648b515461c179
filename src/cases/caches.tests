import ./marks { check, findings_in }

// ADD stands for an addHandler.
fn script(source: Str) -> Text {
  "import logging; log = logging.getLogger('job'); seen = set(); loggers = \{}\n"
    + source.replace("ADD", "log.addHandler(logging.FileHandler('a'))")
}

fn doubts(source: Str) -> List<Text> {
  findings_in(script(source))
    .map(finding => finding.message.trim_prefix("can't tell whether this is closed: "))
}

fn doubt_on(line: Int) -> Text {
  "on line {line}, it's not known whether the route can go this way, given an earlier test"
}

test "the doubt names the test, though the lookup or the change is elsewhere" {
  expect doubts("""
    def get_log(name):
        found = loggers.get(name)
        if found is None:
            loggers[name] = log
            ADD
    for name in names: get_log(name)
    """)
    == [doubt_on(4)]
  expect doubts("""
    def setup(): ADD
    for name in names:
        if not name: continue
        if name in seen: continue
        setup()
        seen.add(name)
    """)
    == [doubt_on(5)]
}

test "a guard may be written in any way" {
  body = each(
    "try: return loggers[name]\n except KeyError: pass\n ADD; loggers[name] = log",
    "for other in seen:\n  if other == name: break\n else: ADD; seen.add(name)",
    "while name not in seen: seen.add(name); ADD",
    "if name in seen: raise ValueError()\n ADD; seen.add(name)",
    "if len(seen) < size: ADD; seen.add(name)",
    "if name not in loggers.get(kind, ()): ADD; loggers.setdefault(kind, set()).add(name)",
    "if not getattr(log, name, False): ADD; setattr(log, name, True)",
    "if not hasattr(get_log, 'done'): ADD; get_log.done = True",
    "if not os.environ.get(name): ADD; os.environ[name] = 'yes'",
    "if name not in made: ADD; made.append(name)",
  )
  source = "import os\ndef get_log(name, made=[]):\n {body}\nfor name in names: get_log(name)"
  ranks = findings_in(script(source)).map(finding => finding.rank)
  expect not ranks.is_empty() and ranks.all(rank => rank == :unexamined)
}

test "a cache may be an object's" {
  check(script("""
    class Logs:
        def __init__(self): self.made = \{}
        def get(self, name):
            if not self.has(name):
                ADD  # unexamined
                self.made[name] = log
        def has(self, name): return name in self.made
    logs = Logs()
    for name in names: logs.get(name)  # unexamined
    """))
}

test "a test doesn't excuse a handler unless it looks at a cache that's added to" {
  body = each(
    "if count < limit: ADD; count += 1",
    "if name != last: ADD; last = name",
    "if is_wanted(name): ADD; seen.add(name)",
    "if is_first: ADD; seen.add(name)",
    "if name in known: ADD",
    "if force or name in loggers: ADD",
    "if session.is_active: ADD; session.add(name)",
    "if not getattr(audit, 'ready', False): ADD; log.ready = True",
    "own = set()\n if name not in own: ADD; own.add(name)",
    "own = set()\n if name not in own: own.add(name); ADD",
    "ADD; seen.add(name)\n if len(seen) > limit: break",
  )
  source = """
    audit = logging.getLogger('audit'); count, last, known = start(), None, set()
    known.add('a'); is_first = 'a' not in seen
    for name in names:
     {body}
    """
  expect findings_in(script(source)).map(finding => finding.rank) == [:likely]
}

test "a route that misses the change, or the look, is still a leak" {
  (test, step, rank) = each(
    ("name not in seen", "if input(): seen.add(name)", "likely"),
    ("input() or name not in seen", "seen.add(name)", "likely"),
    ("name not in seen", "try: work(); seen.add(name)\n  except OSError: pass", "needs_exception"),
  )
  check(script("for name in names:\n if {test}:\n  ADD  # {rank} unexamined\n  {step}"))
}

test "a round that adds nothing doesn't use the excuse up" {
  check(script("""
    for name in names:
        if name not in seen and is_wanted(name):
            try: ADD  # unexamined
            except OSError: continue
            seen.add(name)
    """))
}

test "a guard only excuses the call that it decides" {
  check(script("""
    def setup(name):
        if name: ADD
    for name in names:
        if name not in seen:
            setup(name)  # unexamined
            seen.add(name)
        setup(name)  # likely
    """))
}

test "a loop under a guard still piles handlers up" {
  check(script("""
    def get_log(name):
        if name in seen: return
        seen.add(name)
        for path in paths: ADD  # likely
    get_log('a')
    """))
}

test "a guard doesn't excuse a file, or a handler that's lost" {
  check(script("""
    def load(names):
        for name in names:
            if name not in seen:
                seen.add(name)
                f = open(name)  # likely
    def run(names):
        for name in names:
            if name not in seen:
                seen.add(name)
                handler = logging.FileHandler(name)  # likely
                log.addHandler(handler)
                log.removeHandler(handler)
    """))
}

test "a guard that's known to hold is still silent" {
  check(script("log.ready = False\nfor name in names:\n if not log.ready: ADD; log.ready = True"))
}
