import ./marks { check }

const report = """
  class Report:
      def __init__(self, p): self.file = open(p)
      def add(self, text): self.file.write(text)
      def close(self): self.file.close()
      def drop(self): pass

  """

test "an object is closed by a method that closes its file, or through its attribute" {
  check(
    report + """
      def by_method(p): Report(p).close()
      def by_attribute(p):
          r = other = Report(p)
          f = other.file
          r = other = None
          f.close()

      def never(p):
          r = Report(p)  # likely
          r.drop()

      def unlucky(p):
          r = Report(p)  # needs_exception
          r.add("a")
          r.close()

      def careful(p):
          r = None
          try:
              r = Report(p)
              r.add("a")
          finally:
              if r: r.close()

      def returned(p): return Report(p), p
      """
  )
}

test "closing one object doesn't close another" {
  check(
    report + """
      def both(p):
          a = Report(p)
          try: b = Report(p)  # likely
          finally: a.close()
          a.file.close()
      """
  )
}

test "replacing an attribute's open file loses it, and so does an exception that leaves __init__" {
  check("""
    class Pair:
        def __init__(self, p):
            self.first = open(p)  # needs_exception
            self.second = open(p)
        def close(self):
            try: self.first.close()
            except Exception: pass
            self.second.close()
        def forget(self): self.first = None

    def closed(p): Pair(p).close()
    def replaced(p):
        pair = Pair(p)  # likely
        {each("pair.forget()", "pair.first = None", "del pair.first")}
        pair.close()
    """)
}

test "an object keeps a file that it's given" {
  check("""
    class Reader:
        def __init__(self, f): self.f = f
        def close(self): self.f.close()

    Reader(open(p)).close()
    Reader(open(p))  # likely
    with open(p) as f: Reader(f)
    """)
}

test "an object's flags are known" {
  (default, start) = each(("closed = False", "pass"), ("pass", "self.closed = False"))
  check("""
    class Once:
        {default}
        def __init__(self, p):
            {start}
            self.out = open(p)
        def close(self):
            if not self.closed: self.out.close()
            self.closed = True

    Once(p).close()
    def wrong(p):
        once = Once(p)  # likely
        once.closed = True
        once.close()
    """)
}

test "an object that goes out of sight is unexamined, unless it's closed anyway" {
  use = each(
    "send(r)",
    "send(r.close)",
    "box.item = r",
    "rows.append(r)",
    "send(r.file)",
    "r.drop(*p)",
  )
  check(
    report + """
      def lost(p):
          r = Report(p)  # unexamined
          {use}

      def closed(p):
          r = Report(p)
          try: {use}
          finally: r.close()
      """
  )
}

test "closing an object isn't enough if the script may let go of its file out of sight" {
  check(
    report + """
      def forget(*reports): reports[0].file = None
      r = Report(p)  # unexamined
      try: forget(r)
      finally:
          if r.file: r.close()
      """
  )
}

test "an object's class is known wherever it goes" {
  check(
    report + """
      class Other:
          def __init__(self, p): self.file = open(p)
          def close(self): pass
          def drop(self): self.file.close()

      def make(p): return Report(p), 1
      def finish(thing): thing.close()

      def closed(p):
          r, _ = make(p)
          finish(r)
          finish(open(p))

      def dropped(p):
          r = make(p)[0]  # likely
          r.drop()

      def wrong_method(p):
          finish(Other(p))  # likely
      """
  )
}

test "a with runs __enter__ and __exit__, and a closing() runs close()" {
  check("""
    from contextlib import closing
    class Tidy:
        def __init__(self, p): self.out = open(p)
        def __enter__(self): return self.out
        def __exit__(self, *details): self.out.close()
        def close(self): pass

    class Slack:
        def __init__(self, p): self.out = open(p)
        def __enter__(self): return self
        def __exit__(self, kind, error, traceback):
            if kind is None: self.close()
        def close(self): self.out.close()

    def job(p):
        with Tidy(p) as f: f.read()
        with closing(Slack(p)) as slack: work()
        with Slack(p): pass
        with Slack(p): work()  # needs_exception
        with closing(Tidy(p)): pass  # likely
    """)
}

test "an async with runs __aexit__" {
  check("""
    class Out:
        def __init__(self, p): self.out = open(p)
        async def __aenter__(self): return self
        async def __aexit__(self, *details): await self.close()
        async def close(self): self.out.close()

    async def job(p):
        async with Out(p) as out: work()
        out = Out(p)  # unexamined
        out.close()
    """)
}

const lazy = """
  class Log:
      def __init__(self): self.out = None
      def open(self, p): self.out = open(p)
      def write(self, text):
          if self.out is None: self.out = open("log")
          self.out.write(text)
      def close(self):
          if self.out: self.out.close()

  """

test "a file that a later method opens is for the object's maker to close, under any name" {
  check(
    lazy + """
      def make(): return Log()
      def start(log, p): log.open(p)
      def careful(p):
          log = {each("Log()", "make()")}
          same = log
          try:
              start(log, p)
              log.write("a")
          finally: same.close()

      def careless(p):
          a = make()
          b = make()
          a.write("a")  # likely
          a.write("again")
          b.write("b")  # likely

      def twice(p):
          log = Log()
          try:
              log.open(p)  # likely
              start(log, p)
          finally: log.close()
      """
  )
}

test "a file that __enter__ opens is for the object's maker to close" {
  check("""
    class Out:
        def __enter__(self):
            self.f = open("a")
            return {each("self", "self.f")}
        def __exit__(self, *details): self.f.close()

    class Slack:
        def __enter__(self): self.f = open("a")
        def __exit__(self, *details): pass

    with Out() as out: send(out)
    with Slack(): pass  # likely
    """)
}

test "a method that opens a file is unexamined if it may be called out of sight" {
  check("""
    class Log:
        def start(self): self.out = open("a")  # unexamined
        def close(self): self.out.close()

    def job(rows):
        log = Log()
        {each("send(log)", "send(log.start)", "for each in log, 1: each.start()", "rows[0] = log")}
    """)
}

test "an __init__ may leave the opening to another method" {
  check("""
    class Log:
        def __init__(self, p):
            self.start(p)  # needs_exception
            work()
        def start(self, p): self.out = open(p)
        def rotate(self, p):
            self.out.close()
            self.start(p)

    def job(p):
        log = Log(p)
        try: log.rotate(p)
        finally: log.out.close()
    """)
}

test "a helper may have objects of several classes open a file" {
  check(
    lazy + """
      class Other:
          def open(self, p): self.out = open(p)
          def close(self): pass

      def start(thing, p): thing.open(p)
      def job(p):
          thing = Log() if p else Other()
          start(thing, p)  # likely
          thing.close()
          thing = Log() if p else Other()
          thing.open(p)  # likely
          thing.close()
      """
  )
}

test "an object that was closed under another name opens its file again" {
  check("""
    from contextlib import closing
    class Log:
        def __init__(self): self.out = None
        def start(self):
            if self.out is None: self.out = open("a")
        def close(self):
            out, self.out = self.out, None
            if out: out.close()

    def managed():
        with closing(Log()) as log: log.start()
        log.start()  # likely

    def stop(): LOG.close()
    LOG = Log()
    LOG.start()
    stop()
    LOG.start()  # likely
    """)
}

test "a helper that's lent a keeper by one caller may get something else from another" {
  check("""
    class Sink:
        def __init__(self, p): self.out = open(p)
        def take(self, f): f.close()

    def send(sink, p): sink.take(open(p))
    def scan(rows, p):
        f = open(p)
        for row in rows: pass
        f.close()

    def job(p, other):
        sink = Sink(p)
        files = [sink.out]
        try:
            send(sink, p)
            send(other, p)  # unexamined
            scan(files, p)
            scan(other, p)  # needs_exception
        finally: sink.out.close()
    """)
}
