"""Tests that decide whether a file is opened or closed, and what may change them."""
from itertools import product

from .cases import Case, kind


@kind
def tests_of_the_file():
    """Closes each kind of handle by a test of the handle itself."""
    handles = [
        ("h = raw = open('data')", "h.close()"),
        ("raw = open('data', 'rb'); h = io.TextIOWrapper(raw)", "h.close()"),
        ("raw = open('data'); h = contextlib.closing(raw)", "raw.close()"),
        ("h = raw = os.open('data', 0)", "os.close(h)"),
        ("h = raw = sqlite3.connect('data')", "h.close()"),
        ("h = raw = shelve.open('shelf')", "h.close()"),
        ("h = raw = dbm.open('table', 'c')", "h.close()"),
        ("h = raw = tarfile.open('tar', 'w')", "h.close()"),
        ("h = raw = logging.FileHandler('data')", "h.close()"),
    ]
    plain = ["h", "bool(h)", "h is None", "h == sys.stdin", "isinstance(h, str)", "isinstance(h, (str, os.PathLike))"]
    others = ["h is raw", "type(h) is str", "callable(h)", "isinstance(h, (str, int))", "isinstance(h, str | io.IOBase)"]
    others += [f"hasattr(h, '{name}')" for name in ["close", "read", "write", "name"]]
    for (opening, close), test, sense in product(handles, plain + others, ["", "not"]):
        source = f"import contextlib, dbm, io, logging, os, shelve, sqlite3, sys, tarfile\n{opening}\nif {sense} {test}: {close}"
        yield Case(source, [0, 1], may_be_unexamined=test in others)


@kind
def repeated_tests():
    """Opens a file under one test, and closes it under the same one or its opposite."""
    values = ["x", "x.real", "abs(x)", "round(x)", "round(x).real", "divmod(x, 5)[1]", "sum([x])", "sum(n for n in [x])", "(x or 0)"]
    tests = ["{}", "{} == 1", "1 > {}", "{} in (1, 5)", "{} == box.one", "{} < box.one", "{} in [box.one, 5]", "{} in {{box.one}}"]
    headers = [f"if {test.format(value)}:" for value, test in product(values, tests)]
    choices = [(header, "else:") for header in headers]
    patterns = [("x", "box.one"), ("x", "box.one | 5"), ("x", "int(1)"), ("x", "int(real=1)"), ("row", "[1]"), ("row", "[1, *rest]")]
    choices += [(f"match {subject}:\n  case {pattern}:", " case _:") for subject, pattern in patterns]
    for (header, otherwise), (first, second) in product(choices, [("f.close()", "pass"), ("pass", "f.close()")]):
        lines = [
            "import io, types\nbox, row, f = types.SimpleNamespace(one=1), [x], io.StringIO()\ntry:",
            f" {header} f = open('data')",
            f" {header} {first}\n {otherwise} {second}",
            "except Exception: f.close()",
        ]
        yield Case("\n".join(lines), [0, 1, 2], may_be_unexamined=second == "pass")


@kind
def tests_of_emptiness():
    """Opens a file under one way to ask whether a list is empty, and closes it under another."""
    tests = ["{}", "not {}", "len({})", "not len({})", "len({}) > 0", "len({}) == 0", "0 != len({})", "len({}) >= 1"]
    tests += ["1 > len({})", "len({}) <= 0", "size > 0"]
    for value, first, second in product(["rows", "box.rows", "table.get(key)"], tests, tests):
        lines = [
            "import io, types\ndef job(rows, box, table, key, f):\n try:",
            f"  size = len({value})" if "size" in first + second else "",
            f"  if {first.format(value)}: f = open('data')",
            # A call's stored result isn't tied to a later call's.
            f"  size = len({value})" if "size" in second and "get" in value else "",
            f"  if {second.format(value)}: f.close()",
            " except Exception: f.close()",
            "job(x, types.SimpleNamespace(rows=x), {1: x}, 1, io.StringIO())",
        ]
        yield Case("\n".join(lines), [[], [1], [1, 2]], may_be_unexamined="if it's closed")


@kind
def changed_arguments():
    """Tests a collection before and after a helper has had it, and loses the file if the answers differ."""
    steps = {
        "[1]": "append(1) extend([1]) insert(0,1) pop() remove(1) clear() __setitem__(slice(9),[]) sort() count(1) copy()",
        "{1: 1}": "update(a=1) setdefault(2) pop(1) popitem() clear() __delitem__(1) get(1) keys()",
        "{1}": "add(1) discard(1) difference_update({1}) intersection_update({2}) symmetric_difference_update({1}) union({2})",
    }
    bodies = [(made, f"c.{call}") for made in steps for call in steps[made].split()]
    bodies += [("{1: 1}", body) for body in ["c[1] = 1", "del c[1]", "c[1], n = 1, 1", "c |= {1: 1}", "n = c[1]"]]
    others = ["c[:] = []", "del c[:]", "c += [1]", "d = c; d.clear()", "c = c or []; c.clear()", "add = c.append; add(1)"]
    others += ["[c.append(n) for n in [1]]", "c = list(c); c.clear()", "d = []; d.append(c)", "other.append(1)"]
    others += ["list.clear(c)", "d, e = c, []; d.clear()", "d, e = c, []; e.clear()", "\n  for d in other, c: d.clear()"]
    bodies += [("[1]", body) for body in others]
    calls = ["change(rows, [])", "change(other=[], c=rows)", "Job.change(rows, [])", "change(rows, [], f)"]
    for (made, body), call in product(bodies, calls):
        lines = [
            f"def change(c, other, g=None): {body}\nclass Job:\n @classmethod\n def change(cls, c, other): {body}",
            "def job(rows):\n was_empty = not rows\n f = open('data')",
            f" try: {call}\n except Exception: pass",
            " if rows and was_empty or not (rows or was_empty): return\n f.close()",
            f"job({made} if x else type({made})())",
        ]
        # On the file's own route, any method that isn't known raises a doubt.
        is_doubtful = call.endswith("f)") and body.startswith(("c.sort", "c.copy", "c.get", "c.union"))
        yield Case("\n".join(lines), [0, 1], may_be_unexamined=is_doubtful or "if it leaks")


@kind
def changed_conditions():
    """Tests something before and after a step that may change it under another name, and loses the file if it did."""
    start = [
        "import contextlib, signal, threading",
        "class Job:",
        " def __init__(self): self.rows, self.done, self.state, self.other = [], False, {{'done': False}}, []",
        " def get_rows(self): return self.rows",
        " @property",
        " def is_over(self): return self.done",
        " def act(each, *_): {change}",
        " def __enter__(self): pass",
        " def __exit__(self, *_): self.act()",
        "def fill(rows): rows.append(1)",
        "def act_on(jobs):\n for j in jobs: j.act()",
        "def export(job, jobs):\n {setup}\n if {test}: return\n {step}\n f = open('data')\n if {test}: return\n f.close()",
        "job = Job()\nexport(job, [job])",
    ]
    fills = ["each.rows.append(1)", "each.rows += [1]", "each.rows[:] = [1]", "fill(each.rows)", "r = each.rows; r.insert(0, 1)"]
    sets = ["each.done = True", "each.done += 1", "setattr(each, 'done', 1)", "each.done, _ = 1, 1", "each.__dict__.update(done=1)"]
    keys = ["each.state['done'] = 1", "each.state.update(done=1)"]
    tests = {("rows = job.rows", "rows"): fills, ("rows = job.get_rows()", "len(rows) > 0"): fills, ("pass", "job.rows"): fills}
    tests |= {("pass", "job.done"): sets, ("pass", "job.is_over == 1"): sets, ("state = job.state", "state.get('done')"): keys}
    steps = ["pass", "jobs[0].act()", "act_on(jobs)", "for each in jobs: {}", "list(map(Job.act, jobs))", "with jobs[0]: pass"]
    steps += ["t = threading.Thread(target=act_on, args=[jobs]); t.start(); t.join()"]
    steps = [("", step) for step in steps] + [("; signal.signal(signal.SIGTERM, job.act)", "signal.raise_signal(signal.SIGTERM)")]
    for (setup, test), (before, step) in product(tests, steps):
        for change in tests[setup, test] + ["each.other.append(1)", "each.spare = True"]:
            parts = {"change": change, "setup": setup + before, "test": test, "step": step.format(change)}
            yield Case("\n".join(start).format(**parts), may_be_unexamined="if it leaks")


@kind
def guarded_opens():
    """Opens a file in a loop whenever a key is missing from a collection, which may then get it and keep it."""
    adding = {
        "set()": ["{0}.add({1})", "{0}.update([{1}])", "{0} |= {{{1}}}"],
        "[]": ["{0}.append({1})", "{0}.insert(0, {1})", "{0} += [{1}]"],
        "{}": ["{0}[{1}] = 1", "{0}.setdefault({1}, 1)", "{0}.update({{{1}: 1}})"],
    }
    removing = {"set()": "{0}.discard({1})", "[]": "{0}.pop()", "{}": "del {0}[{1}]"}
    shapes = ["if {key} not in {seen}: {step}; {open}", "if {key} in {seen}: continue\n   {open}; {step}"]
    for made, seen, key, shape in product(adding, ["seen", "box.seen"], ["'x'", "name", "row"], shapes):
        add = adding[made][0]
        steps = adding[made] + [f"{add}; {after}" for after in [removing[made], "{0}.clear()", "{0} = type({0})()"]]
        for step, is_closed_first in product(steps + [add.replace("{1}", "'other'")], [False, True]):
            opening = "f and f.close(); " * is_closed_first + "f = open('data')"
            body = shape.format(key=key, seen=seen, step=step.format(seen, key), open=opening)
            job = f"f, seen, box.seen = None, {made}, {made}\n try:\n  for row in 'abc':\n   {body}\n finally:\n  if f: f.close()"
            source = f"import types\ndef job(box, name):\n {job}\njob(types.SimpleNamespace(), 'x')"
            yield Case(source, may_be_unexamined=False if is_closed_first else "if it's closed")
