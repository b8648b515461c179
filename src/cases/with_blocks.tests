import ./marks { check }

test "a with block closes its files on every way out" {
  check("""
    import io
    from contextlib import closing
    def several(paths):
        for p in paths:
            with open(p) as f, open(p + ".out", "w") as out:
                if f.read(): continue
                if work(): break
                f = None
                return out.write("")

    def opened_first(p):
        f = open(p)
        with f:
            work()

    def wrapped(p):
        with closing(io.TextIOWrapper(open(p, "rb"))):
            work()

    def too_late(p):
        f = open(p)  # needs_exception
        work()
        with f:
            pass

    def another(p, lock):
        with lock:
            f = open(p)  # likely
    """)
}

test "an ExitStack closes what it's given, unless it's emptied" {
  check("""
    from contextlib import ExitStack
    def all_of(paths):
        with ExitStack() as stack:
            files = [stack.enter_context(open(p)) for p in paths]

    def emptied(p):
        with ExitStack() as stack:
            stack.enter_context(open(p))  # unexamined
            stack.pop_all()

    def borrowed(stack, p):
        stack.enter_context(open(p))  # unexamined
    """)
}

test "a manager can swallow an exception" {
  check("""
    from contextlib import suppress
    class Quiet:
        def __exit__(self, *details): return True

    def safe(p):
        f = open(p)
        with suppress(Exception):
            work()
        f.close()

    def skips_the_close(p):
        f = open(p)  # needs_exception
        with suppress(Exception):
            work()
            f.close()

    def own(p):
        with Quiet():
            f = open(p)  # unexamined
            work()
            f.close()
    """)
}

test "a context manager only lends what it yields" {
  check("""
    from contextlib import contextmanager
    @contextmanager
    def careful(p):
        f = open(p)
        try:
            yield f
        finally:
            f.close()

    @contextmanager
    def careless(p):
        f = open(p)  # needs_exception
        yield f
        f.close()
    """)
}

test "making a suppress or an ExitStack can't fail, and nor can naming a built-in exception" {
  check("""
    from contextlib import ExitStack, suppress
    def closed(p):
        f = open(p)
        try:
            with {each("suppress(KeyError)", "ExitStack()")}:
                f.close()
        except Exception:
            pass
    """)
}

test "a file that an ExitStack gives back is still known to be a file" {
  check("""
    from contextlib import ExitStack
    def closed(p):
        with ExitStack() as stack:
            first = stack.enter_context(open(p))
            if first is None:
                first = open(p)
    """)
}

test "a helper may empty the ExitStack that it's given" {
  check("""
    from contextlib import ExitStack
    def detach(stack): return stack.pop_all()
    def emptied(p):
        with ExitStack() as stack:
            stack.enter_context(open(p))  # unexamined
            detach({each("stack", "stack=stack")})

    def kept(p):
        with ExitStack() as stack:
            stack.enter_context(open(p))
    """)
}

test "closing() gives back what it was given" {
  check("""
    from contextlib import ExitStack, closing
    def stacked(p, given):
        with ExitStack() as stack:
            if given and stack.enter_context(closing(given)) is None: open(p)

    def plain(p, given):
        with closing(given) as same:
            if given and same is None: open(p)
    """)
}
