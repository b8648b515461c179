import ./marks { check }

test "a global is followed into the functions that close it" {
  check("""
    log = open("a")  # needs_exception
    other = open("b")  # likely
    def close_log(): log.close()
    def stop(): close_log()
    def write(): other.write("x")
    stop()
    """)
}

test "a file that a helper leaves in a global is its caller's" {
  check("""
    def start():
        global log
        log = open("a")

    start()  # likely
    try:
        start()
    finally:
        log.close()
    """)
}

test "a file that's opened when it's first needed is reported once" {
  check("""
    log = None
    def write(text):
        global log
        if log is None:
            log = open("a")
        log.write(text)

    write("a")  # likely
    write("b")
    """)
}

test "a file that's opened when first needed is a likely leak if it's one from any call" {
  check("""
    log = None
    def write(text):
        global log
        if log is None:
            log = open("a")

    try:
        work()
    except ValueError:
        write("failed")
    write("done")  # likely
    """)
}

test "a closure is followed if it's called" {
  check("""
    def main(p):
        def finish(): f.close()
        f = open(p)
        finish()
    """)
}

test "a file that a callback can reach is unexamined" {
  check("""
    import atexit
    log = open("a")  # unexamined
    atexit.register(lambda: log.close())

    def maker(p):
        f = open(p)  # unexamined
        def finish(): f.close()
        return finish

    def only_writes(p):
        f = open(p)  # likely
        return lambda text: f.write(text)

    def never_called_here():
        global out
        out = open("b")  # unexamined

    class Config:
        source = open("c")  # unexamined
    """)
}

test "a declaration that the ast module accepts but Python wouldn't is unexamined" {
  check("""
    def lost():
        nonlocal x
        for x in range(3): pass  # unexamined

    class Late:
        def method(self):
            y = 1  # unexamined
            global self, y
    """)
}

test "a later test of a global doesn't wipe out what an earlier one showed" {
  check("""
    def stop():
        global log
        log = None

    stop()
    log = "none"
    if log is None: pass
    f = open("a")  # unexamined
    if log: f.close()
    """)
}
