import ./marks { check }

test "a test of the file itself has one answer while it's open" {
  check("""
    import sys
    def not_none(p):
        f = None
        try:
            f = open(p)
            work()
        finally:
            if f is not None and not f.closed:
                f.close()

    def standard(p):
        f = open(p) if p else sys.stdin
        if f not in (sys.stdin, sys.stdout):
            f.close()

    def another(p, default):
        f = p and open(p) or default
        if f is not default:
            f.close()

    def by_type(p):
        f = open(p)
        if hasattr(f, "close") and not isinstance(f, str):
            f.close()

    def backwards(p):
        f = open(p)  # likely
        if not f:
            f.close()

    def untold(p, kind):
        f = open(p)  # unexamined
        if isinstance(f, kind):
            f.close()
    """)
}
