import ./marks { check }

test "a collection holds its files until a loop closes them all" {
  (made, closing) = each(
    ("[open(p)]", "for f in files: f.close()"),
    ("[1, open(p)]", "for _, f in enumerate(reversed(files)): f.close()"),
    ("[os.open(p, 0)]", "for f in files: os.close(f)"),
    ("[open(p)]", "[f.close() for f in files]"),
    ("\{p: open(p)}", "for f in list(files.values()): f.close()"),
    ("\{'a': open(p), 'b': 1}", "for key, f in files.items(): f.close()"),
  )
  check("""
    import os
    def closed(p):
        files = {made}
        {closing}

    def never(p):
        files = {made}  # likely

    def replaced(p):
        files = {made}  # likely
        files = []
        {closing}

    def unlucky(p):
        files = {made}  # needs_exception
        work()
        {closing}
    """)
}

test "closing one collection doesn't close another, and doesn't fail" {
  check("""
    def finish(files):
        for f in files: f.close()

    def both(paths):
        ins, outs = [], list()
        try:
            for p in paths:
                ins.append(open(p))
                outs.append(open(p))
        finally:
            finish(ins)
            finish(outs)

    def one(p):
        ins = []
        outs = []
        f = open(p)
        ins.append(f)
        outs.append(f)
        try: outs.append(open(p))  # likely
        finally: finish(ins)
    """)
}

test "a collection is known by the names that it had before it was filled" {
  check("""
    def add(files, p): files.append(open(p))
    def job(p):
        files = []
        same = files
        try:
            add(files, p)
            add(same, p)
        finally:
            for f in same: f.close()

    def careless(p):
        files = []
        add(files, p)  # likely
    """)
}

test "a returned collection is its caller's, and a global one is like a global's file" {
  check("""
    LOGS = []
    def open_all(paths):
        files = [open(p) for p in paths]  # needs_exception
        return files

    def log(p): LOGS.append(open(p))
    def careful(paths):
        for f in open_all(paths): f.close()

    def careless(paths):
        open_all(paths)  # likely

    log("a")  # likely
    log("b")
    """)
  check("""
    LOGS = []
    def stop():
        for f in LOGS: f.close()

    def main():
        try: LOGS.append(open("a"))
        finally: stop()
    """)
}

test "a collection that may have lost items is unexamined, though the rest are closed" {
  check("""
    def job(p):
        files = [open(p)]  # unexamined
        try: {each("send(files)", "files.pop()", "del files[0]", "box.files = files", "send(files.clear)")}
        finally:
            for f in files: f.close()
    """)
}

test "a collection is unexamined if a waiting handler may cut its closing loop short" {
  check("""
    def job(p):
        files = [open(p)]  # unexamined
        try:
            for f in files: f.close()
        except OSError: pass
    """)
}

test "a collection that isn't in a variable of its own is unexamined" {
  check("""
    def job(self, p, given):
        self.files = [open(p)]  # unexamined
        nested = [[open(p)]]  # unexamined
        given.append(open(p))  # unexamined
        for f in given: f.close()
        return [open(p)]  # unexamined
    """)
}

test "a length, an in, and reading or writing an item only borrow" {
  use = each(
    "print(len(files), files)",
    "n = p in files",
    "files[0].write(p)",
    "print(p, file=files[n])",
    "n = [f.tell() for f in files]",
    "write_all(files)",
  )
  check("""
    def write_all(files):
        for f in files: f.write("a")

    def never(p, n):
        files = [open(p)]  # likely
        {use}

    def careful(p, n):
        files = [open(p)]
        try: {use}
        finally:
            for f in files: f.close()
    """)
}

test "a collection that has the file isn't empty" {
  check("""
    def job(p):
        files = []
        f = open(p)
        files.append(f)
        if {each("files", "len(files) > 0", "files is not None", "f in files")}:
            for g in files: g.close()
    """)
}

test "an item that's closed, passed on or returned by itself is unexamined" {
  check("""
    def job(p):
        files = [open(p)]  # unexamined
        {each("files[0].close()", "send(files[-1])", "return files[0]", "f, = files; f.close()")}
    """)
}

test "setting an item that may hold an open file is unexamined, unless key not in guards it" {
  (store, mark) = each(
    ("if key not in outs: outs[key] = open(key)", ""),
    ("if not row.key in outs: outs[row.key] = open(key)", ""),
    ("if key in outs: continue\n            outs[key] = f = open(key)", ""),
    ("outs[key] = open(key)", "# unexamined"),
    ("if key in outs: outs[key] = open(key)", "# unexamined"),
    ("if key not in seen: outs[key] = open(key)", "# unexamined"),
    ("if row not in outs: outs[key] = open(key)", "# unexamined"),
    ("if key not in outs: key = row; outs[key] = open(key)", "# unexamined"),
    ("if key not in outs: outs[key] = open(key); outs[key] = None", "# unexamined"),
  )
  check("""
    def split(rows, seen):
        outs = \{}
        try:
            for key, row in rows:
                {store}  {mark}
        finally:
            for f in outs.values(): f.close()
    """)
}

test "different constants are different keys" {
  check("""
    outs = dict()
    try:
        outs["a"] = open("a")
        outs["b"] = open("b")  # unexamined
        outs["b"] = open("c")
    finally:
        for f in outs.values(): f.close()
    """)
}

test "a key may come twice in a comprehension" {
  check("""
    def quiet(p):
        try: return open(p)
        except Exception: return None

    def never(paths):
        outs = \{p: open(p) for p in paths}  # likely

    def twice():
        outs = \{p: quiet(p) for p in ("a", "a")}  # unexamined
        for f in outs.values(): f.close()
    """)
}

test "a route can't show a leak by slipping past a close of some items" {
  ending = each(
    "for p in paths: outs[p].close()",
    "for p in paths: finish(outs, p)",
    "for p in paths: outs.pop(p).close()",
    "while outs: outs.popitem()[1].close()",
    "if last in outs: outs[last].close()",
    "f = outs.get('last')\n    if f: f.close()",
    "for p, f in outs.items():\n        if p != last: f.close()",
    "[outs[p].close() for p in paths]",
  )
  check("""
    def finish(outs, p): outs[p].close()
    def job(paths, last):
      outs = \{}
      try:
        for p in paths:
            if p not in outs: outs[p] = open(p)  # unexamined
      finally:
        {ending}
    """)
}

test "a leak is shown if it comes before a close of some items, or is of another collection" {
  check("""
    def early(p, skip):
        files = [open(p)]  # likely unexamined
        if skip: return
        files[0].close()

    def other(p, paths):
        ins, outs = [], []
        try:
            ins.append(open(p))  # unexamined
            outs.append(open(p))  # likely
        finally:
            for n in paths: ins[n].close()
    """)
}

test "the closing loop of a list that never gets a file doesn't fail" {
  check("""
    def job(p):
        spare, files = [], [open(p)]
        for f in spare: f.close()
        for f in files: f.close()
    """)
}

test "a collection's length doesn't fail, even for a handler that's waiting" {
  check("""
    def job(p):
        spare, files = [], [open(p)]
        try:
            if len(spare) > 0 or len(files) > 9: spare.append(0)
        except TypeError: return
        for f in spare: f.close()
        for f in files: f.close()
    """)
}
