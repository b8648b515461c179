#!/usr/bin/env python3
"""Checks the all-clear of the built program, $PROGRAM, against the real standard library.

It writes a script for each call, each way to import it and each way to treat its result. It runs
the script, and asks the system whether a descriptor was left open. The program has to give the
all-clear exactly when none was. It then goes through the library's classes, in case one that can
be closed has been overlooked.
"""
import gc
import importlib
import inspect
import itertools
import os
import pkgutil
import re
import sys
import warnings

import program

# A call, and the method that really closes its result.
CALLS = [
    ("io.open('data')", "close"),
    ("gzip.open('data')", "close"),
    ("tempfile.TemporaryFile()", "close"),
    ("sqlite3.connect('db')", "close"),
    ("sqlite3.Connection('db')", "close"),
    ("sqlite3.dbapi2.connect('db')", "close"),
    ("sqlite3.connect(':memory:')", "close"),
    ("subprocess.Popen('true', stdout=PIPE)", "communicate"),
    ("subprocess.Popen('true', -1, None, PIPE)", "communicate"),
    ("subprocess.Popen('true', stderr=-1)", "communicate"),
    ("subprocess.Popen('true', **dict(stderr=PIPE))", "communicate"),
    ("subprocess.Popen('true', -1, stdout=DEVNULL)", "wait"),
    ("os.scandir('.')", "close"),
    ("mailbox.mbox('box')", "close"),
    ("mailbox.MMDF('box')", "close"),
    ("mailbox.Babyl('box')", "close"),
    ("mailbox.Maildir('mail')", "close"),
    ("mmap.mmap(DESCRIPTOR, 0)", "close"),
    ("mmap.mmap(-1, 10)", "close"),
    ("select.epoll()", "close"),
    ("selectors.DefaultSelector()", "close"),
    ("socket.socket()", "close"),
    ("socket.create_server(('127.0.0.1', 0))", "close"),
    ("socketserver.TCPServer(('127.0.0.1', 0), None)", "server_close"),
    ("asyncio.new_event_loop()", "close"),
    ("multiprocessing.SimpleQueue()", "close"),
    ("importlib.resources.open_text('json', 'tool.py')", "close"),
    ("zipfile.PyZipFile('zip', 'w')", "close"),
]

IMPORTS = [
    ("import {module}", "{module}.{name}"),
    ("import {module} as other", "other.{name}"),
    ("from {module} import {name} as other", "other"),
    ("from {module} import *", "{name}"),
    ("import {module}\nother = {module}.{name}", "other"),
]

# The method that a use needs, and the use. Each keeps the result in h, so Python can't collect it.
USES = [
    ("{close}", "h = {call}"),
    ("{close}", "h = {call}\nh.{close}()"),
    ("{close}", "h = {call}\nif h: h.{close}()"),
    ("{close}", "h = {call}\ntry: print(end='')\nfinally: h.{close}()"),
    ("{close}", "def get(): return {call}\nh = get()"),
    ("{close}", "def get(): return {call}\ndef end(it): it.{close}()\nh = get()\nend(h)"),
    ("wait", "h = {call}\nh.wait()"),
    ("close", "with closing({call}) as h: pass"),
    ("close", "with ExitStack() as stack: h = stack.enter_context(closing({call}))"),
    ("__exit__", "with {call} as h: pass"),
    ("__exit__", "def get(): return {call}\nwith get() as h: pass"),
    ("__exit__", "with ExitStack() as stack: h = stack.enter_context({call})"),
]

PRELUDE = "from contextlib import ExitStack, closing\nfrom subprocess import DEVNULL, PIPE\n"

# Importing these does something, or needs a screen.
NOT_IMPORTED = r"(.*\.)?(_.*|tests?)|antigravity|this|idlelib|tkinter|turtle.*|lib2to3|distutils"

# Classes that can be closed, but that a script's call of them gives no handle of its own.
HOLD_NOTHING = [
    # They're in memory, or open a file only for a moment.
    r"io\.(Bytes|String)IO|mailbox\.(Maildir|MH)|selectors\.(Poll|Select)Selector",
    r"(collections|contextlib|email|html|types|typing|xml|multiprocessing\.dummy)\..*",
    r"logging\.(handlers\.)?(|Null|SMTP|NTEventLog|HTTP|Buffering|Memory|Queue)Handler",
    r"xmlrpc\.client\.(ExpatParser|Unmarshaller|GzipDecodedResponse)",
    # They're given something that's already open.
    r"io\.(Buffered.*|TextIOWrapper)|chunk\.Chunk|shelve\.(BsdDb)?Shelf|logging\.StreamHandler",
    r"sqlite3\.(Blob|Cursor)|socket\.SocketIO|tarfile\.ExFileObject|zipfile\.ZipExtFile",
    r"http\.client\.HTTPResponse|multiprocessing\.connection\.Connection|urllib\.(error|response)\..*",
    r"asynchat\..*|asyncore\.dispatcher.*|smtpd\.SMTPChannel|wsgiref\..*(Handler|Wrapper)",
    # They're abstract, or are only made by the library, or get a handle from a later call.
    r"io\.\w*IOBase|mailbox\.Mailbox|selectors\.BaseSelector|socketserver\.(BaseServer|\w+MixIn)",
    r"asyncio\.\w+\..*|asyncio\.(Abstract.*|Base.*|Server|StreamWriter|.*Transport|.*Watcher)",
    r"multiprocessing\.(.*Process|popen_.*|queues\..*|managers\..*Proxy|connection\.\w+Listener)",
    r"ssl\.SSLSocket|urllib\.request\..*|xmlrpc\.client\.\w*Transport|zipfile\.(CompleteDirs|FastLookup)",
]


def run(source):
    """Returns whether the script left a descriptor open, and what it kept in h."""
    gc.collect()
    with open("data", "r+") as data:
        scope, before = {"DESCRIPTOR": data.fileno()}, len(os.listdir("/dev/fd"))
        exec(source, scope)
        return len(os.listdir("/dev/fd")) > before, scope["h"]


def scripts_that_run():
    for written, close in CALLS:
        module, name, arguments = re.fullmatch(r"([\w.]+)\.(\w+)(\(.*)", written).groups()
        methods = dir(run(f"{PRELUDE}import {module}\nh = {written}\nh.{close}()")[1])
        for (header, callee), (needed, use) in itertools.product(IMPORTS, USES):
            if needed.format(close=close) not in methods:
                continue
            call = callee.format(module=module, name=name) + arguments
            source = f"{PRELUDE}{header}\n{use}\n".format(module=module, name=name, call=call, close=close)
            is_open, result = run(source)
            if is_open:
                getattr(result, close)()
            yield source, is_open


def library_modules(names):
    for name in names:
        if re.fullmatch(NOT_IMPORTED, name):
            continue
        try:
            module = importlib.import_module(name)
        except ImportError:  # It's for another system.
            continue
        yield module
        inner = pkgutil.iter_modules(getattr(module, "__path__", []), name + ".")
        yield from library_modules(found.name for found in inner)


def scripts_that_drop_an_object():
    for module in library_modules(sorted(sys.stdlib_module_names)):
        for name, value in list(vars(module).items()):
            full_name = f"{module.__name__}.{name}"
            if (
                inspect.isclass(value)
                and not name.startswith("_")
                and (value.__module__ == module.__name__ or name in getattr(module, "__all__", []))
                and any(hasattr(value, method) for method in ["close", "server_close", "fileno"])
                and not re.fullmatch("|".join(HOLD_NOTHING), full_name)
            ):
                yield f"import {module.__name__}\n{full_name}(place)\n", True


def main():
    warnings.simplefilter("ignore")
    os.makedirs("handles/made")
    os.chdir("handles")
    with open("data", "w") as file:
        file.write("data\n")

    cases = [*scripts_that_run(), *scripts_that_drop_an_object()]
    for number, (source, _) in enumerate(cases):
        with open(f"made/{number}.py", "w") as file:
            file.write(source)

    flagged = {finding.path for finding in program.run("made", exit_codes=[1]).findings}
    wrong = [case for number, case in enumerate(cases) if (f"made/{number}.py" in flagged) != case[1]]
    for source, is_open in wrong:
        print("A false all-clear:" if is_open else "A false alarm:", source, sep="\n")

    print(f"{len(cases)} scripts, {sum(is_open for _, is_open in cases)} leave a handle open, {len(wrong)} wrong")
    return 1 if wrong else 0


sys.exit(main())
