"""A logger's file handlers."""
from itertools import product

from .cases import Case, kind


@kind
def added_handlers():
    """Adds a file handler in each way, from a function that's called once or many times."""
    names = {"'job'": True, "__name__": True, "": True, "name": False}
    add, named = "log.addHandler(logging.FileHandler('data'))", "h = logging.FileHandler('data'); log.addHandler(h)"
    plain = [add, named, f"{named}; log.removeHandler(h); h.close()", "attach(log)", f"if name == 'a': {add}"]
    guarded = [f"if not log.handlers: {add}", f"if not log.hasHandlers(): {named}", "if not log.handlers: attach(log)"]
    vague = [
        f"if len(log.handlers) == 0: {add}",
        f"if log.handlers: return\n {add}",
        f"for old in log.handlers[:]: log.removeHandler(old); old.close()\n {add}",
        f"log.handlers = []\n if not log.handlers: {add}",
        f"logging.getLogger(log.name).handlers.clear()\n if not log.handlers: {add}",
        f"if not logging.getLogger('other').handlers: {add}",
        f"if not log.handlers: {named}; log.removeHandler([h][0])",
    ]
    calls = {"setup('a')": True, "setup('a'); setup('b')": True, "list(map(setup, 'ab'))": False}
    calls |= {"def main(): setup('a')\nmain(); main()": True, "for name in 'ab': setup(name)": True}
    calls |= {"setup('a')\nfor name in 'bc': setup(name)": True, "def main(): setup('a')\nfor _ in 'ab': main()": True}
    for name, body, call in product(names, plain + guarded + vague, calls):
        if "name ==" in body and "for name" in call:
            continue  # What a string's items are isn't worked out.
        helper = f"def attach(log): {add}\n" * ("attach" in body)
        source = f"import logging\n{helper}def setup(name):\n log = logging.getLogger({name})\n {body}\n{call}"
        is_plain = calls[call] and (body in plain or body in guarded and names[name])
        written_out = call.count("setup(") * max(call.count("main()") - 1, 1)  # Each of these may add its own.
        yield Case(source, may_be_unexamined=not is_plain, may_stay_open=max(written_out, 1))


@kind
def cached_loggers():
    """Adds a handler in a loop, under a home-made guard that does or doesn't remember the logger."""
    start = [
        "import argparse, logging",
        "loggers, seen, names = {}, set(), []",
        "spare = {}",
        "state = argparse.Namespace(seen=set(), ready=False)",
        "other = argparse.Namespace(seen=set(), ready=False)",
        "class Logs: made = {}",
        "def is_new(name): return name not in seen",
        "def is_known(name, cache):\n if name in cache: return True\n return False",
        "def remember(name, cache): cache[name] = True",
        "def note(name): seen.add(name)",
    ]

    # Each test is true for a new logger. Some steps change that, and the rest only look as if they might.
    in_dict = ["loggers[name] = log", "loggers.setdefault(name, log)", "loggers.update({name: log})", "remember(name, loggers)"]
    in_dict = in_dict + ["cache = loggers; cache[name] = log", "loggers |= {name: log}"], ["spare[name] = log", "loggers.pop(name, 0)"]
    in_set = ["seen.add(name)", "note(name)", "seen = seen | {name}"], ["seen.discard(name)", "names.append(name)", "seen = set()"]
    on_log = ["log.ready = True", "setattr(log, 'ready', True)", "logging.getLogger(name).ready = True"]
    on_log = on_log, ["log.steady = True", "other.ready = True"]
    guards = {
        "name not in loggers": in_dict,
        "not loggers.get(name)": in_dict,
        "loggers.get(name) is None": in_dict,
        "not is_known(name, loggers)": in_dict,
        "name not in seen": in_set,
        "is_new(name)": in_set,
        "not names.count(name)": (["names.append(name)", "names += [name]", "names.insert(0, name)"], ["names.sort()"]),
        "not getattr(log, 'ready', False)": on_log,
        "not hasattr(log, 'ready')": on_log,
        "'ready' not in vars(log)": (on_log[0], ["other.ready = True"]),
        "name not in state.seen": (["state.seen.add(name)"], ["seen.add(name)", "other.seen.add(name)"]),
        "name not in Logs.made": (["Logs.made[name] = log"], ["spare[name] = log"]),
    }
    deciding = [
        "if {test}: {add}; {step}",
        "if {test}: {step}; {add}",
        "if not ({test}): return log\n {add}\n {step}",
        "if name and {test}: {add}\n {step}",
        "is_first = {test}\n if is_first: {add}; {step}",
        "is_first = False\n if {test}: is_first = True; {step}\n if is_first: {add}",
        "if not ({test}):\n  if name: return log\n {add}; {step}",
        "{add} if {test} else None\n {step}",
        "if {test}: attach(log); {step}",
    ]
    idle = ["if {test}: {step}\n {add}", "{add}\n if {test}: {step}", "if {test}: {add}\n else: {step}"]
    add = "log.addHandler(logging.FileHandler('data'))"
    for (test, (working, useless)), shape in product(guards.items(), deciding + idle):
        for step in working + useless:
            body = shape.format(test=test, add=add, step=step)
            helper = f"def attach(log): {add}\n" * ("attach" in body)
            get_log = f"def get_log(name):\n global loggers, seen, names\n log = logging.getLogger(name)\n {body}"
            source = "\n".join([*start, helper + get_log, ""])
            yield Case(source + "for _ in 'abc': get_log('job')", may_be_unexamined="if it's closed", may_stay_open=1)
            if shape == deciding[0] and step == working[0]:  # With no loop, a guard is no cause for doubt.
                yield Case(source + "get_log('job')", may_stay_open=1)


@kind
def set_up_calls():
    """Sets logging up while a handler or a file is open, or takes a step that looks like that and fails."""
    start = [
        "import argparse, logging, logging.handlers as extra, sys",
        "from logging import Formatter as Layout, INFO",
        "log, console, queue = logging.getLogger('job'), logging.StreamHandler(), extra.QueueHandler(None)",
        "box, other = argparse.Namespace(), argparse.Namespace(setLevel=int, setFormatter=int, addFilter=int, Filter=int)",
        "box.log, box.other, child = log, other, log.getChild('a')",
        "either = log",
        "if x: either = other",
        "def get(): return logging.getLogger()",
        "def tune(thing): thing.setLevel(logging.INFO)",
        "def upset(thing): thing.setLevel('a')",
    ]
    makers = ["logging.getLogger(__name__)", "logging.Formatter('%(message)s')", "Layout()", "logging.Filter('a')"]
    makers += ["logging.StreamHandler(sys.stdout)", "logging.StreamHandler().setFormatter(Layout())"]
    owners = ["log", "console", "queue", "child", "get()", "logging.root", "logging.getLogger()"]
    own = makers + [f"{owner}.setLevel(logging.DEBUG)" for owner in owners]
    own += ["console.setFormatter(None)", "log.addFilter(logging.Filter())", "log.setLevel(level=INFO)", "tune(console)"]
    failing = [f"other.{name}('a')" for name in ["setLevel", "setFormatter", "addFilter", "Filter"]]
    failing += ["either.setLevel('a' if x else 0)", "box.other.setLevel('a')", "upset(other)", "[other][0].setLevel('a')"]
    failing += ["log.setLevel(int('a'))", "Layout(int('a'))", "logging.FileHandler('no/data').close()", "console.setStream()"]
    failing += ["for each in log, other: each.setLevel('a' if each is other else 0)"]
    on_handler = ["h.setLevel(logging.ERROR)", "h.setFormatter(Layout())", "h.addFilter(None)", "tune(h)", "h.setLevel(int('a'))"]
    subjects = {
        ("h = open('data')", "h.close()"): ["h.setLevel(0)"],
        ("h = logging.FileHandler('data')", "log.addHandler(h); log.removeHandler(h); h.close()"): on_handler,
        ("h = other; h = extra.RotatingFileHandler('data')", "h.close()"): on_handler,
    }
    places = ["def job():\n {}\n {}\n {}\njob()", "try:\n {}\n {}\n {}\nexcept Exception: pass"]
    for (opening, closing), place in product(subjects, places):
        # Under a handler, looking up an attribute can fail.
        in_attribute = ["box.log.setLevel(0)"] * place.startswith("def")
        for step in own + in_attribute + failing + subjects[opening, closing]:
            yield Case("\n".join([*start, place.format(opening, step, closing)]), [0, 1])
