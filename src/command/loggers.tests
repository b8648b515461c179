// A logger's file handlers.
import /src/main { run }

with main

test "a handler that's added again and again piles up" {
  source = """
    import logging, sys
    def get_log(name):
        log = logging.getLogger("job")
        log.addHandler(logging.FileHandler(name))
        return log
    for name in sys.argv:
        get_log(name)
    """
  expect run("logs.py", [("logs.py", source)]) == 1
  expect Stdout.out == """
    LIKELY LEAKS

    logs.py:7: the file from get_log() is still open when line 4 adds another handler
          7  calls a helper             | get_log(name)
          4  opens the file             | log.addHandler(logging.FileHandler(name))
          4  keeps the file             | log.addHandler(logging.FileHandler(name))
          5  returns                    | return log
          6  goes round the loop again  | for name in sys.argv:
          7  calls a helper             | get_log(name)
          4  adds another handler       | log.addHandler(logging.FileHandler(name))
        Fix: add the handler just once, or remove and close it after use.

    Read 1 script: 1 likely leak, 0 that need an exception, 0 unexamined.

    """
}

test "a handler that's added once, guarded, or removed and closed gets the all-clear" {
  source = """
    import logging, sys
    def setup():
        logging.getLogger().addHandler(logging.FileHandler("all.log"))
    def get_log():
        log = logging.getLogger("job")
        if not log.handlers:
            log.addHandler(logging.FileHandler("job.log"))
        return log
    def work(name):
        log = logging.getLogger("work")
        handler = logging.FileHandler(name + ".log")
        log.addHandler(handler)
        try:
            log.warning("started")
        finally:
            log.removeHandler(handler)
            handler.close()
    setup()
    for name in sys.argv:
        get_log().warning(name)
        work(name)
    """
  expect run("quiet.py", [("quiet.py", source)]) == 0
  expect Stdout.out == """
    Read 1 script: 0 likely leaks, 0 that need an exception, 0 unexamined.

    """
}

test "the fix for a handler is a logger or a finally" {
  source = """
    import logging
    def run(name):
        log = logging.getLogger("job")
        handler = logging.FileHandler(name)
        log.addHandler(handler)
        log.removeHandler(handler)
        return name
    """
  expect run("removed.py", [("removed.py", source)]) == 1
  expect Stdout.out == """
    LIKELY LEAKS

    removed.py:4: this file is still open when run() ends
          4  opens the file  | handler = logging.FileHandler(name)
          5  keeps the file  | log.addHandler(handler)
          7  returns         | return name
        Fix: give the handler to a logger straight away, or close it in a `finally`.

    Read 1 script: 1 likely leak, 0 that need an exception, 0 unexamined.

    """
}

test "a handler may be set up before it's added" {
  source = """
    import logging, sys
    def get_audit():
        log = logging.getLogger("audit")
        if not log.handlers:
            handler = logging.FileHandler("audit.log")
            handler.setFormatter(logging.Formatter("%(message)s"))
            log.addHandler(handler)
        return log
    to_file = logging.FileHandler("job.log")
    to_file.setLevel(logging.DEBUG)
    to_file.addFilter(logging.Filter("job"))
    console = logging.StreamHandler()
    console.setLevel(logging.ERROR)
    layout = logging.Formatter("%(asctime)s %(message)s")
    to_file.setFormatter(layout)
    console.setFormatter(layout)
    job = logging.getLogger("job")
    job.setLevel(logging.DEBUG)
    job.addHandler(to_file)
    job.addHandler(console)
    for name in sys.argv:
        get_audit().info(name)
    """
  expect run("usual.py", [("usual.py", source)]) == 0
  expect Stdout.out == """
    Read 1 script: 0 likely leaks, 0 that need an exception, 0 unexamined.

    """
}

test "a call in a set-up call's arguments can still fail" {
  source = """
    import logging, settings
    def setup():
        handler = logging.FileHandler("job.log")
        handler.setLevel(settings.read_level())
        logging.getLogger().addHandler(handler)
    setup()
    """
  expect run("level.py", [("level.py", source)]) == 1
  expect Stdout.out == """
    LEAKS THAT NEED AN EXCEPTION

    level.py:3: this file is still open when an exception leaves setup()
          3  opens the file           | handler = logging.FileHandler("job.log")
          4  fails with an exception  | handler.setLevel(settings.read_level())
        Fix: give the handler to a logger straight away, or close it in a `finally`.

    Read 1 script: 0 likely leaks, 1 that needs an exception, 0 unexamined.

    """
}

test "calls that are written out separately each add their handler once" {
  source = """
    import logging, sys
    def setup(name, path):
        log = logging.getLogger(name)
        log.addHandler(logging.FileHandler(path))
        return log
    def main():
        audit = setup("audit", "audit.log")
        for name in sys.argv:
            audit.info(name)
        errors = setup("errors", "errors.log")
        errors.warning("done")
    main()
    """
  expect run("two.py", [("two.py", source)]) == 0
  expect Stdout.out == """
    Read 1 script: 0 likely leaks, 0 that need an exception, 0 unexamined.

    """
}

test "only the call that's in a loop piles handlers up" {
  source = """
    import logging, sys
    def setup(name, path):
        log = logging.getLogger(name)
        log.addHandler(logging.FileHandler(path))
        return log
    audit = setup("audit", "audit.log")
    for name in sys.argv:
        setup(name, name + ".log")
    """
  expect run("mixed.py", [("mixed.py", source)]) == 1
  expect Stdout.out == """
    LIKELY LEAKS

    mixed.py:8: the file from setup() is still open when line 4 adds another handler
          8  calls a helper             | setup(name, name + ".log")
          4  opens the file             | log.addHandler(logging.FileHandler(path))
          4  keeps the file             | log.addHandler(logging.FileHandler(path))
          5  returns                    | return log
          7  goes round the loop again  | for name in sys.argv:
          8  calls a helper             | setup(name, name + ".log")
          4  adds another handler       | log.addHandler(logging.FileHandler(path))
        Fix: add the handler just once, or remove and close it after use.

    Read 1 script: 1 likely leak, 0 that need an exception, 0 unexamined.

    """
}

test "a handler that's added under a test of a cache is unexamined" {
  source = """
    import logging, sys
    loggers = \{}
    def get_log(name):
        if name in loggers:
            return loggers[name]
        log = logging.getLogger(name)
        log.addHandler(logging.FileHandler(name + ".log"))
        loggers[name] = log
        return log
    def get_audit():
        log = logging.getLogger("audit")
        if not getattr(log, "ready", False):
            log.addHandler(logging.FileHandler("audit.log"))
            log.ready = True
        return log
    for path in sys.argv:
        get_log("job").info(path)
    for path in sys.argv:
        get_audit().info(path)
    """
  expect run("cached.py", [("cached.py", source)]) == 3
  expect Stdout.out == """
    UNEXAMINED
    cached.py:17: can't tell whether this is closed: on line 4, it's not known whether the route can go this way, given an earlier test
    cached.py:19: can't tell whether this is closed: on line 12, it's not known whether the route can go this way, given an earlier test

    Read 1 script: 0 likely leaks, 0 that need an exception, 2 unexamined.

    """
}

test "a test of a set that isn't added to doesn't excuse a handler" {
  source = """
    import logging, sys
    SKIP = \{"tmp"}
    done = set()
    log = logging.getLogger("job")
    for name in sys.argv:
        if name not in SKIP:
            log.addHandler(logging.FileHandler(name + ".log"))
            done.add(name)
    """
  expect run("unguarded.py", [("unguarded.py", source)]) == 1
  expect Stdout.out == """
    LIKELY LEAKS

    unguarded.py:7: this file is still open when line 7 adds another handler
          7  opens the file             | log.addHandler(logging.FileHandler(name + ".log"))
          7  keeps the file             | log.addHandler(logging.FileHandler(name + ".log"))
          5  goes round the loop again  | for name in sys.argv:
          6  takes this branch          | if name not in SKIP:
          7  adds another handler       | log.addHandler(logging.FileHandler(name + ".log"))
        Fix: add the handler just once, or remove and close it after use.

    Read 1 script: 1 likely leak, 0 that need an exception, 0 unexamined.

    """
}
