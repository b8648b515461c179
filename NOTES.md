# Notes

## Open questions about the spec
There are none.

## Rules that must always hold
A "file" in these rules is also a sqlite3 connection, a logger's file handler, or a file that an object or a collection keeps.

1. A file that's closed on every route is never reported as a leak. Nor is a handler that's added once and left on its logger, with nothing that can fail between its open and its `addHandler`.
2. Silence can be trusted: a file that may stay open is reported or listed as unexamined, and so is whatever couldn't be parsed or followed. That includes a handler that may pile up, a process's pipe, a file from `argparse.FileType` and the standard library's other handles. Moving a subclass to another given script, or excluding a helper, never turns my script's leak into an all-clear. README.md and LIMITS.md say what an all-clear doesn't cover.
3. A file that's returned is the caller's to close. The helper isn't blamed, and a caller that drops it is.
4. A trail is a route that the script can take, from the open to where the file is lost.
5. Likely leaks come before those that need an exception. A leak needs one if its route has one anywhere, even before the open or caught in a helper. A `raise` and a `sys.exit()` count.
6. My scripts are never run or changed, and a tree from the parser isn't used until its node kinds and depth are checked.
7. A file that the script never closes is a leak, though CPython may close it. That includes `open(p).read()`, and a file that's still open when the script ends, apart from rule 1's handler.
8. Closing one object or collection never counts as closing a file that only another holds.
9. The fix for a handler never tells me to use it in a `with`.
10. No finding is listed for an excluded script, link or folder, and only those are let off the rules above. Every other script has the same findings with `--exclude` as without.

## Other rules
These are the ones that SPEC.md, README.md and LIMITS.md don't give.

### Findings
- Each place that opens a file, or gets one from a helper, is reported as a leak at most once, by its shortest route with the fewest exceptions. It may be listed as unexamined as well, for another route. A global that's opened on first use is reported once, and not at every call that could be the first. That goes for any calls whose leak is a global's file that's opened at the same place and lost at the same place. A call from which it's a likely leak is preferred.
- Each function is examined as if it could be called with any arguments. `__name__` is taken to be `"__main__"`.
- Calls of generators, decorated functions and overridden or inherited methods aren't followed, and nor are recursive calls or those with `*` or `**`.
- A file that's lost however the calls past the 32 that are checked end is still a leak.

### Opening and closing
- In a script or a class that has its own `open`, a use of that name is unexamined unless it has plainly been bound by then.
- A method such as `write` or `format` only borrows a file that it's given, unless one of the script's classes has a method of that name, or uses one that it gets from a class in another script.
- What an `ExitStack` is given is unexamined if its `with` calls `pop_all()`, replaces the stack's variable, or passes the stack on in a script that has a `pop_all()` anywhere.
- An archive that's given both a path and a `fileobj` that may be None, by keyword or by position, is unexamined, unless it's closed. A known stream is taken not to be None there, even one from `extractfile`. A `seek` or `tell` only shows a value to be a stream on the routes where that call returns. `enter_context` counts as a `with`.
- A sqlite3 connection only opens nothing if `":memory:"` is written in the call itself, and not for a variable that holds it, or a `file:` URI. Passing on the sqlite3 module itself, to a helper, an attribute or a collection, is unexamined.
- Cursors aren't followed. In a script that closes some `x.connection`, or assigns it to a name, a connection that isn't seen to be closed after it gets a cursor is unexamined.
- Closing a `Popen`'s pipes one by one leaves it unexamined, and so does a route that can raise before `communicate()`. One that a helper returns is its caller's. asyncio's subprocesses have the same rules.
- A `communicate()` can time out unless its timeout is missing or known to be None, so one with `*` or `**` can. So can one that's given to `asyncio.wait_for` with a timeout. That leaves the process unexamined, unless a `with` or a later `communicate()` without a timeout covers the route. After a timeout, the process's `kill()` and `terminate()` are taken not to fail, but any other call still can.
- A handle that's treated as a socket is closed by its own methods, such as an SMTP client's `quit()`, an IMAP client's `logout()` but not its `close()`, or a `fileinput.close()` in the same function. Reading it to the end doesn't count. Nor does `if box: box.close()`, since an empty mailbox is false.
- A method named `accept`, `makefile`, `dup`, `wrap_socket` or `Pool` is taken to give a handle if the script imports socket, ssl or multiprocessing, whichever has it.

### Conditions
- An open file is true, apart from an empty shelf or dbm, and isn't a path. A route that rests on any other test of its class, on a method that it may lack, or on whether it's its own wrapper is unexamined.
- A test with a call, a collection or a pattern in it will probably agree with itself, so a route that needs two answers from it is unexamined. That's not so of a read, or of a call in a loop's test.
- One of the script's functions fills or empties its argument if it does so itself, or through any number of helpers: by a list's, dict's or set's method, by setting or deleting an item, or as in `rows += [1]`.

### Exceptions
- An exception gives every handler the same answer, also after a bare `raise`, in the handler or a helper that it calls, or a `raise` of the handler's own variable. A route that needs it to be of two unrelated classes at once is unexamined.
- A name that the script binds just once, by assigning it a class or a tuple of classes, counts as if that were written in the handler, or in `suppress()`.
- `os.close()` fails as a `close()` does. A handler is waiting for one if it can catch an OSError, ValueError, RuntimeError, BufferError, AttributeError, NameError or a class that isn't built in. A loop that closes a collection's files is then unexamined.

### Objects and collections
- Replacing an object's attribute loses its file, and so does an exception that leaves `__init__`, which is reported at the open there. A file that a later method opens is reported at the call of that method. If no such call is made, it's silent, unless an object may go out of sight.
- An object that goes out of sight and is then closed anyway is clean, unless the script may replace its attribute without closing it.
- A statement that may close or remove only some of a collection's items leaves every route through its start unexamined, even one that skips that part. Two keys are only known to differ if they're string or integer constants. A literal's or a comprehension's key that may repeat is only listed if there's no leak.

### Loggers
- A handler is only followed on a logger from `getLogger`.
- Handlers that pile up, but are all closed later on every route, are silent.
- A handler's leak has the fix "give the handler to a logger straight away, or close it in a `finally`", wherever it's kept, unless it piles up.
- logging's set-up calls don't fail whatever file is open, and nor does the lookup of a level such as `logging.DEBUG`.

### Other scripts
- A call between scripts is also matched through a script that imports or renames an opener. Naming a class that may give a file as a base counts as a call of it, and is listed on that line. Making an object of such a class is listed even in a `with`.
- A call that only gives what holds a file isn't listed in the script that defines it, which has a finding where the file came from.
- If another given script imports a global by name, or uses it through its module or after an `import *`, a file that it still holds at its script's end is unexamined. One that's lost in any other way is a leak, also if an exception or `sys.exit()` ends the script. Modules are matched by name, and one in the user's own folder or above it hides others of that name.

### Paths
- Paths that differ only by `./` parts or repeated slashes are one script. It's reported under the first spelling met, even if that path excludes it and another doesn't. One that can't be read is listed once too.
- A link is excluded by its own name and place, and not by where it leads.
- A NAME that looks like an option has to be joined to `--exclude`, as in `--exclude=-old`. Otherwise it counts as missing.
