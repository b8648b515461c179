import ./marks { check, findings_in }

test "a step that can fail between the open and the close is a leak" {
  check("""
    def read(p):
        f = open(p)  # needs_exception
        text = f.read()
        f.close()

    def harmless(self, p):
        f = open(p)
        count = self.count + 1
        f.close()

    def two(a, b):
        first = open(a)  # needs_exception
        second = open(b)
        try:
            work()
        finally:
            first.close()
            second.close()

    def quits(p, bad):
        f = open(p)  # needs_exception
        if bad:
            exit(1)
        f.close()

    def fallback(a):
        try:
            work()
        except OSError:
            f = open(a)  # needs_exception
    """)
}

test "finally runs on every way out, and then carries on the same way" {
  check("""
    def every_way(paths):
        for p in paths:
            f = open(p)
            try:
                try:
                    if a(): continue
                    if b(): break
                    if c(): return
                finally:
                    tidy()
            finally:
                f.close()

    def ways_stay_apart(p, quick):
        f = open(p)
        try:
            if quick:
                f.close()
                return
        finally:
            count = 1
        f.close()

    def overruled(p):
        try:
            return open(p)  # likely
        finally:
            return None
    """)
}

test "a handler only catches its own kind" {
  check("""
    import sys
    class Bad(KeyError): pass

    def broad(p):
        f = open(p)
        try:
            work()
        except Exception:
            f.close()
            raise
        return f

    def narrow(p):
        f = open(p)  # needs_exception
        try:
            work()
        except ValueError:
            pass
        f.close()

    def by_ancestor(p, bad):
        f = open(p)
        try:
            try:
                if bad: raise Bad("no")
            except (OSError, ValueError):
                return
        except LookupError:
            pass
        f.close()

    def exit_is_no_error(p):
        f = open(p)  # needs_exception
        try:
            sys.exit(1)
        except Exception:
            f.close()

    def unknown_family(p):
        f = open(p)  # unexamined
        try:
            raise sys.Odd()
        except OSError:
            f.close()
    """)
}

test "a handler shows that its author expects even a lookup to fail" {
  check("""
    def expects(self, p):
        f = open(p)  # needs_exception
        try:
            count = self.count
        except AttributeError:
            return
        f.close()

    def recovers(self, p):
        f = open(p)
        try:
            count = self.count
        except AttributeError:
            count = 0
        try:
            f.close()
        except OSError:
            pass
    """)
}

test "a file that's opened where no route was found isn't passed in silence" {
  check("""
    def interrupted(p):
        try:
            pass
        except KeyboardInterrupt:
            f = open(p)  # unexamined

    def old_python(p):
        f = open(p)  # needs_exception
        try:
            unicode
        except NameError:
            return
        f.close()
    """)
}

test "a step that seldom fails doesn't fail with just anything" {
  check("""
    import os
    def counts(self, p):
        try:
            f = open(p)
            self.count = self.count + 1
            f.close()
        except OSError:
            pass

    def stores(self, p):
        try:
            self.f = open(p)  # unexamined
        except Exception:
            pass

    def bookkeeping(names, p):
        f = open(p)
        names.append(os.path.join("logs", p))
        seen = set()
        f.close()
    """)
}

test "an exception gives every handler the same answer" {
  check("""
    def missed_then_caught(p):
        f = open(p)
        try:
            try:
                work()
            except ValueError:
                pass
        except ValueError:
            return
        except Exception:
            pass
        f.close()

    def by_ancestor(p):
        f = open(p)
        try: work()
        except LookupError: pass
        except KeyError: return
        except Exception: pass
        f.close()

    def by_descendant(p):
        f = open(p)  # needs_exception
        try: work()
        except KeyError: pass
        except LookupError: return
        except Exception: pass
        f.close()

    def skips_bad_values():
        try: work()
        except ValueError: pass

    def through_a_helper(p):
        f = open(p)
        try: skips_bad_values()
        except ValueError: return
        except Exception: pass
        f.close()
    """)
}

test "an exception that's raised again is still of the kind that was caught" {
  again = each("raise", "raise error", "raise error from None")
  check("""
    def caught_again(p):
        f = open(p)
        try:
            try: work()
            except KeyError as error: {again}
            except Exception: pass
        except LookupError:
            pass
        f.close()

    def wider(p):
        f = open(p)  # needs_exception
        try:
            try: work()
            except LookupError as error: {again}
            except Exception: pass
        except KeyError:
            pass
        f.close()

    def only_if_both(p):
        f = open(p)  # unexamined
        try:
            try: work()
            except OSError as error: {again}
            except Exception: pass
        except ValueError:
            return
        except OSError:
            pass
        f.close()
    """)
}

test "a handler's variable may be given another exception" {
  check("""
    def replaced(p, other):
        f = open(p)  # needs_exception
        try:
            try: work()
            except KeyError as error:
                error = other
                raise error
            except Exception: pass
        except KeyError:
            pass
        f.close()
    """)
}

test "classes from elsewhere are told apart by name, and those in variables aren't" {
  check("""
    import requests
    def same(p):
        f = open(p)
        try: work()
        except requests.Timeout: pass
        except requests.Timeout: return
        except Exception: pass
        f.close()

    def different(p):
        f = open(p)  # needs_exception
        try: work()
        except requests.Timeout: pass
        except requests.HTTPError: return
        except Exception: pass
        f.close()

    def given(p, errors):
        f = open(p)  # needs_exception
        try: work()
        except errors: return
        except Exception: pass
        f.close()

    def given_twice(p, errors):
        f = open(p)  # unexamined
        try: work()
        except errors: pass
        except errors: return
        except Exception: pass
        f.close()
    """)
}

test "a bare raise in a finally raises what's passing through it" {
  check("""
    def caught(p):
        f = open(p)
        try:
            try: raise KeyError()
            finally: raise
        except KeyError:
            f.close()

    def missed(p):
        f = open(p)  # needs_exception
        try:
            try: raise KeyError()
            except KeyError:
                try: raise ValueError()
                finally: raise
        except KeyError:
            f.close()
    """)
}

test "except Exception doesn't catch the end of a generator or a task" {
  check("""
    import asyncio
    def rows(p):
        f = open(p)  # needs_exception
        try: {each("yield 1", "yield from p", "raise asyncio.CancelledError()")}
        except Exception: pass
        f.close()
    """)
}

test "a step can fail in the way that its handler is waiting for" {
  (step, class) = each(
    ("x > 0", "TypeError"),
    ("x.replace(p)", "OSError"),
    ("str(x, 'utf8')", "UnicodeDecodeError"),
  )
  check("""
    def gives_up(p, x):
        f = open(p)  # needs_exception
        try: {step}
        except {class}: return
        f.close()
    """)
}

test "a finally stops at the close of something that was never opened" {
  check("""
    def both(a, b):
        {each("pass", "first = second = None")}
        try:
            first = open(a)  # needs_exception
            second = open(b)
        finally:
            second.close()
            first.close()
    """)
}

test "optional files that a finally closes don't multiply" {
  names = List.filled_by(16, n => "f{n}")
  opens = names.map(name => " if wanted.{name}: {name} = open(p)\n").join("")
  closes = names.map(name => " if {name}: {name}.close()\n").join("")
  source = "{names.join(" = ")} = None\ntry:\n{opens}finally:\n{closes}"
  expect findings_in(source, limit: 100).is_empty()
}

test "a close() doesn't fail in a finally, or with no handler that's waiting for it" {
  close = each("out.close()", "shut(out)", "shut(out, f)")
  check("""
    def shut(out, other=None): out.close()
    def no_handler(p, out):
        f = open(p)
        {close}
        f.close()

    def other_handler(p, out):
        f = open(p)
        try: {close}
        except (KeyError, KeyboardInterrupt): return
        f.close()

    def in_finally(p, out):
        f = open(p)
        try:
            try: work()
            finally:
                {close}
                f.close()
        except OSError:
            pass

    def after_finally(p, out):
        try: work()
        finally: pass
        f = open(p)  # needs_exception
        try: {close}
        except OSError: return
        f.close()

    def by_with(p, out):
        f = open(p)
        try:
            with out: pass
        except OSError: return
        f.close()
    """)
}

test "a name isn't taken for its classes unless it's bound just once, to what a handler takes" {
  binding = each(
    "ERRORS = (Exception,); ERRORS = (KeyError,)",
    "ERRORS = (Exception,); del ERRORS",
    "ERRORS = (Exception,)\ndef relax():\n global ERRORS\n ERRORS = ()",
    "ERRORS = [Exception]",
    "INNER = (Exception,); ERRORS = (INNER,)",
    "ERRORS = OTHER; OTHER = ERRORS",
    "ERRORS = (*ERRORS, KeyError)",
    "from settings import ERRORS",
  )
  check("""
    {binding}
    def read(p):
        f = open(p)  # needs_exception
        try: f.read()
        except ERRORS: pass
        f.close()
    """)
}

test "a helper's bare raise raises what its caller is handling" {
  check("""
    def again(): raise
    def caught(p):
        f = open(p)
        try:
            try: work()
            except KeyError: again()
            except Exception: pass
        except KeyError:
            pass
        f.close()

    def missed(p):
        f = open(p)  # needs_exception
        try: work()
        except KeyError: again()
        except Exception: pass
        f.close()

    def for_any_caller(p):
        f = open(p)  # needs_exception
        try: raise
        except KeyError: f.close()
    """)
}
