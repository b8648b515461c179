import ./marks { check, findings_in }

test "a helper that's given a file may close it, or not" {
  check("""
    def finish(f, really=True, *others):
        if really:
            f.close()

    def ignore(f):
        return 1

    def closed(p):
        finish(open(p))
        finish(really=1, f=open(p))

    def told_not_to(p):
        finish(open(p), False)  # likely

    def ignored(p):
        f = open(p)  # likely
        ignore(f)

    def among_others(p):
        finish(None, False, open(p))  # unexamined

    def spread(p):
        finish(*[], open(p))  # unexamined
    """)
}

test "a helper's conditions are tied to its caller's" {
  check("""
    def close_output(f, options):
        if options.output:
            f.close()

    def try_close(f, p):
        if p: return False
        f.close()
        return True

    def main(args):
        f = open(args.output) if args.output else None
        close_output(f, args)

    def asks(p):
        f = open(p)
        if not try_close(f, p):
            f.close()
    """)
}

test "a helper can only end in the ways that its body can" {
  check("""
    import sys
    def quiet(): return 1
    def die(): sys.exit(1)
    def refuse(): relay()
    def relay(): raise KeyError()
    def reads(f):
        f.read()
        f.close()

    def safe(p):
        f = open(p)
        quiet()
        try:
            refuse()
        except LookupError:
            f.close()

    def dies(p):
        f = open(p)  # needs_exception
        if p: die()
        else: f.close()

    def fails_inside(p):
        reads(open(p))  # needs_exception
    """)
}

test "a call whose body doesn't simply run isn't followed" {
  check("""
    def rows(f):
        yield 1
        f.close()

    @cached
    def wrapped(f): f.close()

    async def later(f): f.close()

    def again(f, n):
        if n: again(f, n - 1)
        else: f.close()

    async def main(p):
        rows(open(p))  # unexamined
        wrapped(open(p))  # unexamined
        later(open(p))  # unexamined
        await later(open(p))
        again(open(p), 3)  # unexamined
    """)
}

test "a method is followed if there's no doubt which it is" {
  check("""
    class Job:
        def finish(self, f): f.close()
        def skip(self, f): pass
        def hook(self, f): pass

        @staticmethod
        def shut(f): f.close()

        def run(self, p):
            self.finish(open(p))
            self.shut(open(p))
            Job.shut(open(p))
            Job().finish(open(p))
            self.skip(open(p))  # likely
            self.hook(open(p))  # unexamined

    class Special(Job):
        def hook(self, f): f.close()
    """)
}

test "a returned file is the caller's to close" {
  check("""
    import sys
    def get(p):
        return open(p)

    def relay(p):
        f = get(p)
        return f

    def same(f): return f
    quick = lambda p: open(p)

    def careful(p):
        with relay(p) as f:
            f.read()
        same(get(p)).close()

    def careless(p):
        f = relay(p)  # likely
        quick(p)  # likely

    def unlucky(p):
        f = get(p)  # needs_exception
        f.read()
        f.close()
    """)
}

test "a helper is only blamed for the routes that don't return its file" {
  check("""
    def checked(p):
        f = open(p)  # needs_exception
        f.readline()
        return f

    def sometimes(p):
        f = open(p)  # likely
        if p: return None
        return f

    def main(p):
        checked(p).close()
        f = sometimes(p)
        if f: f.close()
    """)
}

test "what a helper returns with its file is known to the caller" {
  check("""
    import sys
    def output(p):
        if p == "-":
            return sys.stdout, False
        return open(p, "w"), True

    def by_flag(p):
        f, is_mine = output(p)
        if is_mine: f.close()

    def by_name(p):
        f = output(p)[0]
        if p != "-": f.close()

    def backwards(p):
        f, is_mine = output(p)  # likely
        if not is_mine: f.close()
    """)
}

test "a file that's returned to a caller that isn't followed is unexamined" {
  check("""
    def get(p): return open(p)
    files = map(get, paths)  # unexamined
    files = map(lambda p: open(p), paths)  # unexamined

    @route
    def download(p): return open(p)  # unexamined

    def retry(p, n):
        if n: return retry(p, n - 1)  # unexamined
        return open(p)
    """)
}

test "a file that's returned by a method whose caller isn't known is unexamined" {
  check("""
    class Store:
        def fetch(self): return open(self.p)
        def __enter__(self): return open(self.p)  # unexamined

    def main(store):
        store.fetch()  # unexamined
    """)
}

test "what's known of a tuple's item survives the return" {
  check("""
    WANTED = pick()
    def get(p):
        kind = guess()
        if kind == WANTED:
            return kind, open(p)
        return kind, None

    def main(p):
        kind, f = get(p)
        if kind == WANTED: f.close()
    """)
}

test "a helper that's entered may change what its caller has tested" {
  check("""
    def finish(f, job):
        job.is_done = compute
    def main(p, job, other):
        if job.is_done: return
        f = open(p)  # likely
        if other:
            finish(f, job)
        if not job.is_done: f.close()
    """)
}

test "a helper isn't said to raise if it can't with these arguments" {
  check("""
    def validate(row, strict=False):
        if strict: complain(row)
    def complain(row): raise ValueError(row)

    def lenient(p):
        f = open(p)
        validate(p)
        f.close()

    def strict(p):
        f = open(p)  # needs_exception
        validate(p, strict=True)
        f.close()
    """)
}

test "a helper isn't said to return, or to give an answer, if it can't with these arguments" {
  check("""
    def is_dash(p): return p == "-"
    def complain(fatal):
        if fatal: exit(1)

    def asks(p):
        if not is_dash(p):
            f = open(p)
        if p != "-":
            f.close()

    def gives_up(p):
        f = open(p)  # needs_exception
        if p: complain(fatal=True)
        else: f.close()
    """)
}

test "a helper that returns nothing returns None" {
  ending = each("return", "pass", "return None")
  check("""
    from sqlite3 import connect
    def nothing(): {ending}
    def closed(p):
        f = {each("open", "connect")}(p)
        if nothing(): work()
        f.close()
    """)
}

test "a call is only taken to fill its argument if it's seen to, at any depth" {
  (callee, mark) = each(("elsewhere", ""), ("relay", "# unexamined"), ("inside", ""))
  check("""
    def fill(rows): rows.append(1)
    def relay(rows): fill(rows)
    def inside(rows): rows[0].append(1)
    def load(p, rows):
        if rows: return
        f = open(p)  {mark}
        try: {callee}(rows)
        except Exception: pass
        if rows: return
        f.close()
    """)
}

test "a call that's past the 32 that are checked isn't said to fail" {
  calls = "    check(False)\n".repeat(40)
  check(
    "def check(bad):\n    if bad: raise ValueError()\ndef job(p):\n    f = open(p)  # unexamined\n{calls}    f.close()"
  )
}

test "a leak that's there however the unchecked calls end has a trail that doesn't blame them" {
  (before, after) = each(("", ""), ("if ", ": return"))
  calls = List.filled_by(40, n => "    {before}check(False, {n}){after}\n").join("")
  start =
    "def check(bad, n):\n    if bad: raise ValueError()\ndef job(p):\n    f = open(p)\n{calls}"
  expect findings_in(start).map(finding => finding.rank) == [:likely]

  [leak, doubt] =
    findings_in("{start}    f.read()\n    f.close()") else panic("there are two findings")
  expect leak.rank == :needs_exception and leak.trail.last()?.source == "f.read()"
  expect doubt.message
    == "can't tell whether this is closed: on line 37, it depends on how a helper's call ends, and there are too many to check them all"
}
