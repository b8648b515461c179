import ./marks { check, findings_in }

test "a test of the file itself has one answer while it's open" {
  check("""
    import sys
    def not_none(p):
        f = None
        try:
            f = open(p)
            work()
        finally:
            if f is not None and not f.closed:
                f.close()

    def standard(p):
        f = open(p) if p else sys.stdin
        if f not in (sys.stdin, sys.stdout):
            f.close()

    def another(p, default):
        f = p and open(p) or default
        if f is not default:
            f.close()

    def by_type(p):
        f = open(p)
        if hasattr(f, "close") and not isinstance(f, str):
            f.close()

    def backwards(p):
        f = open(p)  # likely
        if not f:
            f.close()

    def untold(p, kind):
        f = open(p)  # unexamined
        if isinstance(f, kind):
            f.close()
    """)
}

test "a route never takes one condition both ways" {
  check("""
    import sys
    def twice(p):
        if p != "-":
            f = open(p)
        if not p == "-":
            f.close()

    def flag(p):
        is_mine = False
        if p:
            f = open(p)
            is_mine = True
        if is_mine:
            f.close()

    def stored(p):
        f = open(p) if p else sys.stdin
        is_mine = f is not sys.stdin
        is_mine and f.close()

    def copied(p, size):
        same = size
        if 10 <= size:
            f = open(p)
        if same > 5:
            f.close()

    def wider(p, size):
        if size > 5:
            f = open(p)  # likely
        if size > 10:
            f.close()

    def only_a_fraction(p, size):
        if size > 0:
            f = open(p)  # unexamined
        if size >= 1:
            f.close()

    def changed(p, wanted):
        if wanted:
            f = open(p)  # likely
        wanted = other
        if wanted:
            f.close()

    def forever(p):
        f = open(p)
        while True:
            if p:
                f.close()
                break
    """)
}

test "the first and last times round a loop are known from the rest" {
  check("""
    def counted(p):
        f = None
        count = 0
        for _ in range(9):
            if count == 0:
                f = open(p)
            count += 1
        f.close()

    def numbered(p):
        for i in range(9):
            if i == 0:
                f = open(p)
        f.close()

    def last(p):
        f = open(p)
        for i in range(3):
            if i >= 2:
                f.close()

    def at_least_once(p):
        f = open(p)
        for _ in [1, 2]:
            f.close()
    """)
}

test "unrelated conditions don't multiply" {
  tests = List.filled_by(40, n => "if flag{n}: x = {n}\n").join("")
  flags = List.filled_by(40, n => "flag{n}").join(", ")
  check("from options import {flags}\nif flag7: f = open(p)\n{tests}{tests}if flag7: f.close()")
}

test "a search that gets too large is unexamined" {
  tests = List.filled_by(12, n => "if flag{n}: g{n} = f\n").join("")
  findings = findings_in("f = open(p)\n{tests}f.close()", limit: 100)
  expect findings.map(finding => finding.message)
    == ["there are too many routes from here to follow them all"]
}

test "an expression that's tested twice has one value" {
  check("""
    import sys
    def option(args):
        out = args.output
        if args.output and len(sys.argv) > 1:
            f = open(out)
        if out and len(sys.argv) >= 1:
            if len(sys.argv) > 1: f.close()

    def two_variables(a, b):
        if a != b:
            f = open(a)
        if a == b:
            return
        f.close()

    def remembered(self, p):
        self.is_mine = p.endswith(".txt")
        if p.endswith(".txt"):
            f = open(p)
        if self.is_mine:
            f.close()

    def different(args):
        if args.output:
            f = open(args.output)  # likely
        if args.verbose:
            f.close()

    def another_object(args, other):
        if args.output:
            f = open(args.output)  # likely
        args = other
        if args.output:
            f.close()
    """)
}

test "a condition that may have changed is a doubt" {
  check("""
    import os
    def on_disk(p):
        if os.path.exists(p):
            f = open(p)  # unexamined
        try:
            if os.path.exists(p): f.close()
        except Exception:
            f.close()

    def filled(rows, p):
        if rows: return
        same = rows
        same.append(1)
        f = open(p)  # unexamined
        if not rows: f.close()

    def method(self, p):
        if self.is_done: return
        self.run()
        f = open(p)  # unexamined
        if not self.is_done: f.close()

    stop = False
    def on_signal():
        global stop
        stop = True

    log = open("log")  # unexamined
    if not stop: log.close()

    def reads(p):
        f = open(p)  # likely
        if not f.readline(): return f
        if not f.readline(): return
        f.close()
    """)
}

test "a match takes one case, and may take none" {
  check("""
    def covered(p, mode):
        f = open(p)
        match mode:
            case 1 | None if p: f.close()
            case [first, *rest]: f.close()
            case _: f.close()

    def uncovered(p, mode):
        f = open(p)  # likely
        match mode:
            case 1: f.close()

    def tied(p, mode):
        match mode:
            case "a" | "b" as chosen: f = open(p)
        if mode in ("a", "b"): f.close()

    def captured(p):
        match open(p):
            case f: f.close()
    """)
}

test "a condition is known however it's put" {
  check("""
    def mirrored(p, a, b):
        if a > b: f = open(p)
        if a <= b: return
        if b < a: f.close()

    def reversed_sides(p, a, b):
        if a == b: f = open(p)
        if b == a: f.close()

    def setting(p, config):
        if config.get("out"): f = open(p)
        if config.get("out"): f.close()

    def literal(p):
        rows = []
        f = open(p)
        if rows is not None: f.close()
    """)
}

test "what's learned in a comprehension doesn't pile up" {
  check("""
    def main(p, rows):
        is_mine = True
        kept = [row for row in rows if (is_mine := is_mine and True)]
        f = open(p)
        if is_mine: f.close()
    """)
}

test "a value that has been compared with a number is a number" {
  check("""
    def zero(p, size):
        if size: return
        f = open(p)
        if size > 0 or size == 0: f.close()
    """)
}

test "a comprehension goes round at least once if its items are written out" {
  check("""
    def closed(p):
        f = open(p)
        [f.close() for _ in [1]]

    def may_be_empty(p, count):
        f = open(p)  # likely
        [f.close() for _ in range(count)]
    """)
}

test "a test of the file is only answered if every such file would agree" {
  check("""
    import io, os, shelve
    def either_class(p):
        f = open(p)  # unexamined
        if isinstance(f, (str, io.IOBase)): return
        f.close()

    def by_type(p):
        f = open(p)  # unexamined
        if type(f) != str: f.close()

    def by_truth(p):
        f = open(p)
        if bool(f): f.close()

    def descriptor(p):
        fd = os.open(p, 0)  # unexamined
        if hasattr(fd, "close"): fd.close()

    def empty_shelf(p):
        db = shelve.open(p)  # likely
        if db: db.close()

    def wrapper(p):
        raw = open(p, "rb")  # unexamined
        text = io.TextIOWrapper(raw)
        if text is not raw: text.close()
    """)
}

test "a test that's written twice isn't taken both ways, whatever is in it" {
  test_of = each(
    "options.get(key) is not None",
    "options.get(key) in (1, 2)",
    "options.get(key) == p",
    "options.get(key).is_wanted",
    "key in [p, options]",
    "any(each for each in options)",
  )
  check("""
    def twice(p, options, key):
        if {test_of}:
            f = open(p)  # unexamined
        try:
            if {test_of}: f.close()
        except Exception:
            f.close()
    """)
}

test "a pattern that's written twice isn't taken both ways" {
  check("""
    from settings import Mode
    def by_value(p, mode):
        match mode:
            case Mode.FILE: f = open(p)
        if mode == Mode.FILE: f.close()

    def by_class(p):
        match p:
            case str(): f = open(p)  # unexamined
        match p:
            case str(): f.close()
    """)
}

test "len(x) says nothing more of x than whether it's empty" {
  check("""
    import shelve
    def several(p, rows):
        if rows: f = open(p)  # likely
        if len(rows) > 1: f.close()

    def another(p, rows, others):
        if len(rows) > 0: f = open(p)  # likely
        if others: f.close()

    def replaced(p, rows, others):
        if len(rows) > 0: f = open(p)  # likely
        rows = others
        if rows: f.close()

    def emptied(p, rows):
        if len(rows) == 0: return
        rows.clear()
        f = open(p)  # unexamined
        if rows: f.close()

    def same_test(p, rows):
        if len(rows) > 0: f = open(p)
        if len(rows) > 0: f.close()

    def empty_shelf(p):
        db = shelve.open(p)  # likely
        if len(db) > 0: db.close()
    """)
}
