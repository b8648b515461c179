import ./marks { check, findings_in }

test "only close() and closing() close a connection" {
  check("""
    import sqlite3
    from contextlib import closing
    def twice(p):
        with sqlite3.connect(p) as db:  # likely
            with db: pass

    def by_hand(p):
        db = sqlite3.connect(p).__enter__()  # likely
        db.__exit__(None, None, None)

    def afterward(p):
        with sqlite3.connect(p) as db:  # needs_exception
            db.execute("vacuum")
        db.close()

    def wrapped_first(p):
        manager, _ = closing(sqlite3.connect(p)), p
        with manager as db, db:
            db.execute("vacuum")

    def wrapper_unused(p):
        db = sqlite3.connect(p)  # likely
        manager = closing(db)
        with db: pass
    """)
}

test "a connection is still one after it has been through a helper" {
  check("""
    import sqlite3
    from contextlib import closing
    def bare(p): return sqlite3.connect(p)
    def wrapped(p): return closing(bare(p))
    def either(p, is_text): return open(p) if is_text else bare(p)
    def use(manager):
        with manager: work()

    def callers(p):
        with bare(p): pass  # likely
        with wrapped(p): work()
        with either(p, True): work()
        with either(p, False): pass  # likely
        use(bare(p))  # likely
        use(wrapped(p))
    """)
}

test "no ExitStack closes a connection that's entered on it" {
  check("""
    import sqlite3
    from contextlib import ExitStack, closing
    def entered(p):
        with ExitStack() as stack:
            db = stack.enter_context(sqlite3.connect(p))  # likely

    def borrowed(stack, p):
        db = stack.enter_context(sqlite3.connect(p))  # likely

    def wrapped(p):
        with ExitStack() as stack:
            stack.enter_context(closing(sqlite3.connect(p))).execute("vacuum")

    def closed(p):
        with ExitStack() as stack:
            db = stack.enter_context(sqlite3.connect(p))
        db.close()
    """)
}

test "only the literal :memory: opens nothing" {
  check("""
    from sqlite3 import *
    connect(":memory:")
    connect(timeout=1, database=":memory:")
    connect(isolation_level=":memory:", database=p)  # likely
    connect(":memory:" if is_test else p)  # likely
    connect("memory")  # likely
    """)
}

test "the condition for a connection is remembered" {
  check("""
    import sqlite3
    def optional(args):
        if args.db: db = sqlite3.connect(args.db)
        if args.db: db.close()
    """)
}

test "a connection has one fix, however it's lost" {
  loss = each("connect(p)", "db = connect(p)", "db = connect(p)\ndb = None", "db = get()")
  expect findings_in("from sqlite3 import connect\ndef get(): return connect(p)\n{loss}")
      .filter_map(finding => finding.fix)
    == [
      "wrap it in `with contextlib.closing(...)`, since a connection's own `with` doesn't close it.",
    ]
}

test "a connection that may be closed through its cursor isn't called a leak" {
  ending =
    each("rows.connection.close()", "db = rows.connection", "with closing(rows.connection): pass")
  check("""
    import sqlite3
    from contextlib import closing
    rows = sqlite3.connect(p).{each("cursor()", "execute(query)")}  # unexamined
    {ending}
    """)
}

test "a cursor hides no leak if the script never closes a connection through one" {
  check("""
    import sqlite3
    class Job:
        def stop(self): self.connection.close()

    def query(args):
        rows = sqlite3.connect(args.connection).cursor()  # likely
        rows.connection.commit()
        rows.close()
        return rows
    """)
}
