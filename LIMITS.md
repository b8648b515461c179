# Limits
This is the fine print of [README.md](README.md). The first four sections say where the program can be wrong or slow, and the rest say exactly what it follows and what it assumes.

## What an all-clear doesn't cover
It can't judge code that it isn't given, and it misreads a few things that it is. So a script can get exit 0, and still leave a handle open through any of these, or through those under "Calls into other scripts" and "What it takes for granted":
- **A third-party call that it doesn't know,** such as `psycopg2.connect()` or `requests.Session()`. A call that isn't listed in src/python/library.stet or src/python/library/, and isn't named `open`, is taken to open nothing.
- **A helper in a script that you didn't give it.** A script that drops `helpers.open_log()` is flagged if you give the folder that holds both, and passes if you give it alone. The same goes for a `PIPE` that comes from such a script. So give it the whole folder.
- **Whatever you exclude.** That includes a helper in an excluded script that can't be read or parsed, and a `PIPE` that your script passes to an excluded script's `Popen`.
- **A call that it can't put a name to:** one on a module that's chosen at run time or passed around, or a method of an object whose class it doesn't know, such as `loop.create_server()`, or a `path.open` that's passed on and called later.
- **A subclass whose base it can't name.** A base has to be a top-level class of a given script, reached by imports or by plain assignments such as `Alias = base.Job`. One that a call returns, or that's inside a class of another script, isn't recognized.
- **An asyncio `communicate()` that's canceled** by `asyncio.timeout`, or as a task. Only its own timeout is known, and that of an `asyncio.wait_for` that it's given to.
- **A script that isn't recognized.** In a folder, a script is a file that ends in .py or .pyw, or whose #! line mentions python. So `app.wsgi` is skipped without a word, and so is a file whose #! line is `uv run --script` or `pypy3`. Name such a file yourself to have it read.
- **A script of yours that's named like a module that it knows,** such as yaml.py or csv.py. A file that its helper returns isn't noticed in the script that calls it, unless that has a relative import.
- **A method or a helper that's reached in a roundabout way.** That includes a method of an object that a third script made, as after `from app import store`, a method of an object that you pass to another script, and a helper that's called by way of `importlib.import_module("util")` or `getattr(util, "get")`.
- **A method that's replaced on one object,** as by `self.finish = finish`. It's still taken to be the class's. So is a method of a parameter whose annotation names a class, even when another class is passed. If the class's own method closes the file, a real leak is missed.
- **A file that's been made `sys.stdout`.** It's still taken not to be `sys.stdout`, so a close under `if out is not sys.stdout` counts, though it never runs.
- **A close that can't work.** `fd.close()` on a descriptor, `os.close(f)` on a file and `with logging.FileHandler(p):` all count as closing, though each only raises an exception.
- **`closefd` in a variable, or given by position.** `open(fd, closefd=own)` and `io.FileIO(fd, "r", False)` are taken to close the descriptor. Only `closefd=False` is known not to.
- **`detach()`.** A socket that's detached inside its `with` counts as closed, though its descriptor stays open.
- **The ordering of sets or NaN.** `a > b` is taken to be true whenever `a <= b` is false, which isn't so of those.
- **Attributes named `Load`, `Store` and `Del`.** In a condition, those of one object are taken for the same attribute.
- **A generator that's kept unfinished.** If it yields inside a `with`, its file counts as closed, though it stays open for as long as the generator is kept.
- **A canceled task.** An `await` is only taken to raise an `Exception`, and `CancelledError` isn't one. So a close under `except Exception` counts, though a timeout would skip it.
- **A handler in the caller.** A step that seldom fails, such as `row.name` or `f"{v:d}"`, is only taken to fail if its own function has a handler waiting. It can really leak if the caller catches the error, as a loop that skips bad rows does.
- **A close under `if __name__ == "__main__":`.** It counts even if another of the given scripts imports this one.
- **A name that excludes everything.** A folder whose scripts are all excluded gives "Read 0 scripts" and exit 0, so a nightly check would pass without judging anything.

## Leaks that aren't real
These are reported as likely leaks, though nothing stays open. "What it takes for granted" has some others.
- **Tests against bytes or an Enum's members** aren't tied to one another. So an open under `magic == b"BZ"` with a close under `magic in (b"\x1f\x8b", b"BZ")` is reported, by a trail that can't happen. So is an open under `out is Out.FILE` with a close under `out is not Out.SCREEN`.
- **A close under `if f.name != "<stdout>"`** is taken to be one that may be skipped. Write `if f is not sys.stdout`, which is understood.
- **`logging.FileHandler(p, delay=True)`** is taken to open its file at once, so it's reported even if it's dropped unused.
- **A loop over a fixed tuple of loggers' names** is taken to pile handlers up, though each logger gets one.

## Noise and rough edges
- **Matching by name can leave many harmless calls unexamined in a large package,** since a function or a method that shares its name with one that may give a file can be listed too.
- If two scripts have the same name and the same helper, a finding may name the wrong one, such as an excluded old/util.py in place of the util.py beside the caller.
- The fix for an object says to "use a `with` or a `finally`" even if its class has no `__enter__`. Only the `finally` works then.
- A link that leads outside the folder puts advice about package.stet on standard error, even if it's excluded.

## Inputs that are slow
Most scripts take a few milliseconds. These don't, and the times are only a rough guide.
- **A long script that leaks.** The time grows at least with the square of its size. 600 leaks through a helper, in 2,400 lines at the top level, take from 40 seconds to several minutes.
- **A leak after a large literal table.** With 40,000 tuples that takes 10 seconds, and with 200,000 over three minutes.
- **Variables that each choose between two attributes of the one before,** as in `p1 = p0.a if x else p0.b` after `p0 = os`. Each one multiplies the time, and a chain of 20 to 25 takes a minute or more.
- **Long chains of changes.** 3,000 methods that each set their own attribute and call the next take 6 seconds, and several hundred megabytes. 3,000 aliases of a list that are each filled take minutes.
- **Many streams at the top level.** 200 blocks of `with z.open(…)` that each unpack their stream take 6 to 10 seconds.

## What it follows
- **Files** from `open`, `Path.open`, gzip and its kin, zipfile, tarfile, tempfile and logging's file handlers, and descriptors from `os.open`, `os.pipe` and `mkstemp`. The list is in src/python/library.stet.
- **sqlite3 connections,** as files, apart from `":memory:"`. `close()` and `contextlib.closing` close one. Its own `with` doesn't, and nor does entering it on an `ExitStack`.
- **Other handles** from the standard library, which are unexamined unless they're closed on every route: sockets, `os.scandir`, fileinput, mailboxes, mmap, `iterparse`, selectors, event loops, network clients and servers, and multiprocessing's pools, pipes and queues.
- **A `Popen` that's given `PIPE`,** which is unexamined unless every route uses it in a `with` or calls its `communicate()`. One that times out doesn't count. A file that's given to a `Popen` is still the script's to close.
- **Through** variables, tuples, wrappers such as `closing`, loops, `match`, `try`, `with`, `ExitStack`, globals, closures, and the functions and methods of the same script. A returned file is its caller's to close.
- **Streams that are unpacked.** `gzip.open`, `ZipFile`, `wave.open` and their kin open no file if they're given a stream: any of the handles above, such as what an `.open()` or `urlopen` returns, a process's pipe, an `io` wrapper, what `extractfile` returns, or a value whose `seek` or `tell` has been called earlier on the route. The stream itself still has to be closed. What a `with` on anything else gives may be a stream or a path, so that archive is unexamined unless it's closed. So is one that's given an attribute or a global which was a stream, and may have been replaced.
- **Subclasses in other scripts.** A method isn't followed if a subclass in any of the given scripts overrides it, or a class that's mixed in before its own does. A method that can return a file is matched by name in every script that has a class above, below or mixed in with its own, and on anything but `self` in the scripts that take something from one of those. Both are unexamined, as they are within one script.
- **Conditions** are remembered, so `if path: f = open(path)` followed by `if path: f.close()` is no leak.
- **A condition that's changed under another name** between two tests leaves the file unexamined, if its close relies on the two agreeing. The change is setting an attribute or a string key, or filling or emptying a collection, on anything that may be the same object. It may be made in place, by the script's functions at any depth of calls, by a `with`'s methods, or by anything at a `yield` or an `await`. A function that's passed on, as a signal handler is, may make its changes at any time. If the script uses threads, so may all the others while that one runs.
- **A condition that hasn't changed can be doubted too.** A test of `self.path` is doubted across nearly any call of a method of `self`, even one that does nothing, and across a call that's given `self`, unless that's a library's call which is known to leave it alone, such as `print`. So is a test of a global that any function changes, whether or not that function is called in between.
- **A key that's been added** to a set, a list or a dict is probably still there. So a file that a loop opens under `if key not in seen`, which then adds that key, is unexamined if it could only be lost by opening it again. It's a leak if the key varies, or its own function removes it. The key has to be a constant, a variable, or made from those by lookups and arithmetic, and the test has to be `in` or `not in`.
- **Objects** of a class in the same script, whose method stores a file in `self.name`. Whoever makes one must close it: by a method that closes the attribute, by `obj.name.close()`, or by a `with` or `closing` that runs such a method.
- **Lists and dicts** that are made in a variable, and get files by a literal, a comprehension, `append` or setting an item. A loop that does nothing but close each file closes them all.
- **A logger's file handler,** which is a leak if a route reaches the same `addHandler` again through the same calls while it's open, as a loop does. One that's added just once is silent, since logging closes it at exit. Calls that are written out separately each add theirs once.

A file that's stored in any other way, or passed to code that isn't followed, is listed as unexamined, unless it's then closed anyway. So is a script that can't be read or parsed, an `exec`, an `argparse.FileType`, a call that may get a file from another script, a file that's left in a global which another of the given scripts imports or reaches through its module, and a file with too many routes to try.

## Calls into other scripts
A call into another script isn't followed. It's unexamined if it may give you a file that it opened, whether or not you close that, and whether or not the other script is excluded. The file may come through any number of scripts, and be:
- returned or yielded, by itself or in a tuple, a collection, an object, a closure that may close it, or whatever an unknown function or a class makes of it
- put in one of your arguments
- stored by the class's `__init__`, a method that this calls, or a base's. If another method stores it, the class only counts if it has a base, or your script names that method.

A call is silent if it only gives what was read from a file, or the file is plainly closed first, by a `with`, a `finally` or a later statement. These aren't seen, so with the helper excluded they can get exit 0:
- A file that the helper loses itself, as in `return csv.writer(open(p, "w"))`, or that was open before the call, as a global's is.
- A file that's taken back out of an object by one of its methods, out of what an unknown function made, or from more than three levels in. The object itself still counts.
- A method that passes a file on, or gives what holds one, if it's named like a dict's, a string's or a file's, such as `get` or `write`, and isn't called on `self`, its class, or an object that's just been made. A helper that returns such a method's result only counts for those objects, whatever the method's name.
- A helper that's reached other than by importing it, its module or a script that imports it, or through `functools.partial`.

## Where a kept file is unexamined
- **A class** that the script never makes one of, that another script uses, or that has a base other than `object`, a subclass, a decorator, a metaclass or `__del__`. So is one that has `__new__`, `__getattr__`, `__getattribute__`, `__setattr__` or `__delattr__`, is inside another class, is passed around, is called with `*` or `**`, or is reached by `type(self)(…)` or `.__init__`.
- **An object** that's put in a collection, an attribute or an `ExitStack`, that's passed to code that isn't followed, or whose file is reached by a property or a generator. A file that anything but the object's own method stores in it is unexamined too.
- **A collection** that isn't made in a variable, as in `return [open(p)]`, or that's in an attribute or another collection, or comes from an unknown caller. So is one that's yielded or passed to code that isn't followed, even if it's closed afterwards, since it may have been emptied.
- **Some of a collection's items** being removed or closed, or an item being set that may hold an open file, unless `key not in` guards that. A closing loop's body has to be just `f.close()` or `os.close(f)`. It may go through `values()`, `items()`, `list`, `tuple`, `reversed`, `sorted` or `enumerate`, or be a list comprehension.
- **A handler** whose function is never called or has callers that aren't followed, as the methods of most classes do, unless it's closed or shown to leak. For it to count as added once, `if not log.handlers` or `if not log.hasHandlers()` has to be around the `addHandler`, on the same logger, whose name is a literal, `__name__` or missing. Any other use of those two is unexamined, such as an early `if log.handlers: return`, and so is a handler that `logging.shutdown`, `dictConfig`, `fileConfig` or `basicConfig(force=…)` may have closed.
- **A handler that's added again under a home-made guard,** such as `if name in loggers: return loggers[name]` or `if not getattr(log, "ready", False)`, since the names may really differ. Between the two additions, a test that decides whether the `addHandler` runs has to look at a dict, set, list or attribute, and the script has to add to that or set it, in either order. A route that misses one of those is still a leak.
  - The test may be around the `addHandler` or a call that leads to it, or come earlier and skip it by a `return`, `continue`, `break`, `raise` or exit. It may look by way of a variable or a helper. A `try` that begins with a lookup counts as a test.
  - Keys aren't told apart, so setting any item counts. Removing one doesn't, and nor does a collection that's made afresh in the variable that's tested. Attributes are told apart by name, and by their object only if the two plainly come from different imports or calls.
  - With a dozen such tests, on things that may each be changed or not, there are too many routes to try.

## What it takes for granted
- Conditions on different values are independent. If only arithmetic or outside knowledge ties the test before an open to the test before its close, the trail may be one that never happens. A call's stored result isn't tied to a later call's, so `v = d.get(k)`, an open under `if v` and a close under `if d.get(k)` may be reported. `len(x)` is only tied to `x` by a test of whether it's 0, and a route that needs those two to disagree is unexamined.
- Inside a function, a global may have any value, since settings get changed. A list's size, a fixed loop's length and a float's value aren't worked out. So a trail may need a list that's never filled to have items, or a third round of `range(2)`.
- Any other value that an archive is given is a path. That includes a parameter, even if it's been read or every caller gives a stream, and the result of a call that isn't known, unless it's used in a `with`.
- A `@contextmanager` must close the file that it yields. It's a leak even if the `with` block closes it.
- A file that's open at `os._exit()` or `os.abort()` is no leak.
- A call doesn't fill or empty its argument, unless the caller made that as a list, a dict or a set, or one of the script's functions does it. One that has `rows += more` isn't seen to, and nor is a library's, such as `heapq.heappop`.
- Only the script's own code changes a condition under another name, and the methods and callbacks of the scripts that have its classes' bases or subclasses. Attributes, string keys and functions are matched by name, so a change to another object's can raise a doubt too. These aren't seen: what `__init__` does to its own object, an item under a key that isn't written out, two parameters that are given one value, and a method that only Python or a library calls, apart from a `with`'s and a thread's `run`.
- Only 32 calls on the way to a leak are checked against their arguments, beside those that have to do with the file. A route that depends on how another one ends is unexamined, but an attribute that it sets isn't known.
- A generator expression runs where it's written, and an annotation isn't run.
- Nearly any call, lookup by key, division, import or loop step can raise. An attribute lookup, a `del`, a `<`, a `%` or other arithmetic only can if a handler is waiting for it. Entering or leaving a `with` can't. Ctrl-C isn't considered.
- A `close()` can only fail if a handler is waiting for it, in the function that has the file or a helper that it calls, and its own file still counts as closed. A handler around the call of that function doesn't make it fail. In a `finally`, it only fails on a variable that's unbound or was plainly set to None.
- A call that isn't followed can return, and can raise any kind of `Exception`. So can a `raise` whose exception isn't plain to see. A handler for an imported class isn't covered by an earlier one with another name. `except ERRORS` is only worked out if the script binds that name just once, as in `ERRORS = (KeyError, OSError)`, and `except self.ERRORS` isn't.
- A `Popen`'s `stdout=out` or `**options` is only taken to be a pipe if one of the given scripts has a `PIPE` that could have got there.
- A loop's steps over a followed collection, its `len` and storing in it don't fail. Nor do `addHandler` and `removeHandler`. A handler that's closed counts as closed, though logging may open it again if it wasn't removed.
- Calls of a helper that are written out separately never pile handlers up, even with the same arguments. A loop always can, even over a fixed tuple of different names, and so can a comprehension.
- logging's `getLogger`, `Formatter`, `Filter` and `StreamHandler` don't fail, even with a bad argument. Nor do `setLevel`, `setFormatter` and `addFilter`, on the handler that's being followed, or on anything that the script only ever gives one of logging's own loggers or handlers. That's traced through variables, attributes by name, and helpers' arguments and results. On an item of a collection, a tuple that a call returned, an import, a subclass, or a parameter that's given nothing in the script, they can still fail. So can any other call, also in their arguments, and making a file handler.
- A guard that's a plain variable, as in `if name != last`, or a cache that only code which isn't followed adds to, doesn't excuse a handler. So that may be reported as added twice.
- An imported context manager lets exceptions through, apart from `suppress` and test helpers.

## Leaving things out of the report
    tmp/open-file-finder --exclude vendor --exclude scratch.py jobs

`--exclude NAME` may be given several times, before or after the paths. Whatever has that name, at any depth below a folder that you give, is excluded, and so is everything inside it. It gets no finding, not even that it can't be read or parsed, and it doesn't count in the last line or the exit code.
- NAME is the whole name of a file or a folder. Case matters, and `*` is an ordinary character. It needn't match anything, but one that's missing or empty, or has a `/` in it, is a bad command line.
- A path that you give is never excluded itself, so `--exclude vendor jobs/vendor` reports on that folder, apart from any `vendor` below it. A script that one path excludes and another doesn't is reported and counted once.
- Excluded scripts are still read, so the others get the same findings as before, and the run takes as long. A script that calls a helper or a class in `vendor` is still listed if that may give it a file, as "Calls into other scripts" says.

## Which files are read
Give it any scripts or folders. `a.py` and `./a.py` are one script, but a link to it, its absolute path or a path through `..` counts as another.

In a folder, .git, .hg, .svn and `__pycache__` are skipped. A link to a folder, a link that leads outside, and a folder with no scripts are unexamined. So is a script in Python 2, or with syntax that's newer than 3.11.
