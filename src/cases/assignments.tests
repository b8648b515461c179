import ./marks { check }

test "a file is followed through branches and loops" {
  check("""
    def early(p, skip):
        f = open(p)  # likely
        if skip:
            return
        f.close()

    def both(p, skip):
        f = open(p)
        if skip:
            f.close()
            return
        f.close()

    def only_the_last(paths):
        f = open("first")
        f.close()
        for p in paths:
            f = open(p)  # likely
        f.close()

    def skipped(paths):
        for p in paths:
            f = open(p)  # likely
            if p:
                continue
            f.close()
    """)
}

test "a file is followed through other names" {
  check("""
    import io
    def alias(p):
        f = g = open(p)
        h = g
        f = g = None
        h.close()

    def wrapped(p):
        (raw := open(p, "rb"))
        raw.buffer.close()

    def replaced(p):
        f = open(p)  # likely
        f = open(p)
        f.close()

    def deleted(p):
        f = open(p)  # likely
        del f

    def either(a, b):
        f = open(a) if a else open(b)
        f.close()
    """)
}

test "a file that nothing keeps is lost" {
  check("""
    import json
    text = open("a").read()  # likely
    data = json.load(open("b"))  # likely
    lines = [line for line in open("c")]  # likely
    log = open("d", "w")  # likely
    print("done", file=log)
    """)
}

test "a returned file isn't the function's to close" {
  check("""
    def get(p):
        f = open(p)
        return f
    """)
}

test "a file that goes out of sight is unexamined, unless it's closed anyway" {
  check("""
    def stored(self, files, p):
        self.f = open(p)  # unexamined
        files[p] = open(p)  # unexamined
        files.append(open(p))  # unexamined
        files += [open(p)]  # unexamined
        register(open(p).close)  # unexamined
        yield open(p)  # unexamined

    def closed(self, p):
        self.f = f = open(p)
        f.close()

    def hidden(code, p):
        f = open(p)  # unexamined
        exec(code)  # unexamined
    """)
}

test "an opener is known by what it is, and not by how it's spelled" {
  check("""
    import gzip as gz, webbrowser, sys
    from pathlib import Path
    from tempfile import NamedTemporaryFile as Temporary
    gz.open("a")  # likely
    Temporary()  # likely
    Path("a").open()  # likely
    webbrowser.open("a")
    open(sys.stdout.fileno(), "w")
    door.open()  # unexamined
    files = map(open, paths)  # unexamined

    def shadowed(open):
        open("a")

    def annotated(p: Path):
        p.open()  # likely

    def chosen(p):
        opener = gz.open if p else open
        opener(p)  # likely

    def maybe(p, other):
        opener = open if p else other
        opener(p)  # unexamined
    """)
}

test "a close without parentheses closes nothing" { check("f = open(p)  # likely\nf.close") }

test "a built-in that may hand a file back, or find it by name, is a doubt" {
  check("""
    import gzip, io, socket
    def roundabout(p, name):
        dict(f=open(p))["f"].close()  # unexamined
        next(rows, open(p)).close()  # unexamined
        io.IOBase.close(open(p))  # unexamined
        getattr(gzip, name)(p)  # unexamined
        socket.create_connection(p)  # unexamined

    def by_name(p):
        f = open(p)  # unexamined
        if "f" in locals(): f.close()
    """)
}

test "open is still the built-in until the script has bound that name" {
  check("""
    f = open("prices.csv")  # unexamined
    for day, open, close in f:
        print(day, open)
    """)
  check("""
    plain = open
    def open(p): return plain(p, encoding="utf8")  # unexamined
    open("a").read()
    """)
  check("""
    class Door:
        sign = open("a").read()  # unexamined
        def open(self): pass
        push = open
    """)
}

test "a file that may be closed out of sight is no leak" {
  check("""
    class Sink:
        def write(self, f): f.close()

    def as_key(names, p):
        names[open(p)] = p  # unexamined

    def by_method(sink, p):
        sink.write(open(p))  # unexamined

    def by_closure(p):
        def finish():
            for each in pair: each.close()
        pair = (open(p),)  # unexamined
        return finish

    def only_lent(p):
        f = open(p)  # likely
        return lambda text: print(text, file=f)

    class Job:
        def hook(self, f): pass
        def run(self, p): self.hook(open(p))  # unexamined
    class Closer:
        def hook(self, f): f.close()
    class Mixed(Closer, Job): pass
    """)
}

test "a variable that's given a new value no longer stands for its old one" {
  check("""
    from contextlib import ExitStack
    def in_passing(p):
        f = open(p)
        kept, _ = f, (f := None)
        kept.close()

    def another_stack(p):
        with ExitStack() as stack:
            stack = ExitStack()
            stack.enter_context(open(p))  # unexamined
    """)
}
