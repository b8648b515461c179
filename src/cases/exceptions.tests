import ./marks { check }

test "a step that can fail between the open and the close is a leak" {
  check("""
    def read(p):
        f = open(p)  # needs_exception
        text = f.read()
        f.close()

    def harmless(self, p):
        f = open(p)
        count = self.count + 1
        f.close()

    def two(a, b):
        first = open(a)  # needs_exception
        second = open(b)
        try:
            work()
        finally:
            first.close()
            second.close()

    def quits(p, bad):
        f = open(p)  # needs_exception
        if bad:
            exit(1)
        f.close()

    def fallback(a):
        try:
            work()
        except OSError:
            f = open(a)  # needs_exception
    """)
}

test "finally runs on every way out, and then carries on the same way" {
  check("""
    def every_way(paths):
        for p in paths:
            f = open(p)
            try:
                try:
                    if a(): continue
                    if b(): break
                    if c(): return
                finally:
                    tidy()
            finally:
                f.close()

    def ways_stay_apart(p, quick):
        f = open(p)
        try:
            if quick:
                f.close()
                return
        finally:
            count = 1
        f.close()

    def overruled(p):
        try:
            return open(p)  # likely
        finally:
            return None
    """)
}

test "a handler only catches its own kind" {
  check("""
    import sys
    class Bad(KeyError): pass

    def broad(p):
        f = open(p)
        try:
            work()
        except Exception:
            f.close()
            raise
        return f

    def narrow(p):
        f = open(p)  # needs_exception
        try:
            work()
        except ValueError:
            pass
        f.close()

    def by_ancestor(p, bad):
        f = open(p)
        try:
            try:
                if bad: raise Bad("no")
            except (OSError, ValueError):
                return
        except LookupError:
            pass
        f.close()

    def exit_is_no_error(p):
        f = open(p)  # needs_exception
        try:
            sys.exit(1)
        except Exception:
            f.close()

    def unknown_family(p):
        f = open(p)  # unexamined
        try:
            raise sys.Odd()
        except OSError:
            f.close()
    """)
}

test "a handler shows that its author expects even a lookup to fail" {
  check("""
    def expects(self, p):
        f = open(p)  # needs_exception
        try:
            count = self.count
        except AttributeError:
            return
        f.close()

    def recovers(self, p):
        f = open(p)
        try:
            count = self.count
        except AttributeError:
            count = 0
        try:
            f.close()
        except OSError:
            pass
    """)
}

test "a file that's opened where no route was found isn't passed in silence" {
  check("""
    def interrupted(p):
        try:
            pass
        except KeyboardInterrupt:
            f = open(p)  # unexamined

    def old_python(p):
        f = open(p)  # needs_exception
        try:
            unicode
        except NameError:
            return
        f.close()
    """)
}

test "a step that seldom fails doesn't fail with just anything" {
  check("""
    import os
    def counts(self, p):
        try:
            f = open(p)
            self.count = self.count + 1
            f.close()
        except OSError:
            pass

    def stores(self, p):
        try:
            self.f = open(p)  # unexamined
        except Exception:
            pass

    def bookkeeping(names, p):
        f = open(p)
        names.append(os.path.join("logs", p))
        seen = set()
        f.close()
    """)
}
