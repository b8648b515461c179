import ./marks { check }

test "argparse.FileType is listed under any name, and only where it's used" {
  check("""
    import argparse as ap
    from argparse import *
    from argparse import FileType as Opened
    Other = ap.FileType
    FileType("r")  # unexamined
    Opened("w")  # unexamined
    with Other("r")(p): pass  # unexamined
    getattr(ap, "FileType")  # unexamined
    class Lazy(ap.FileType): pass  # unexamined
    def shadowed(FileType): FileType("r")
    """)
}

test "a handle is known after an import *, or by getattr" {
  check("""
    import os
    from os import *
    from fileinput import *
    from socket import *
    scandir(p)  # unexamined
    input(p)  # unexamined
    FileInput(p)  # unexamined
    socket()  # unexamined
    getattr(os, "scandir")(p)  # unexamined
    """)
}

test "fileinput.close() closes the latest fileinput.input()" {
  check("""
    import fileinput
    def closed(p):
        try:
            for line in fileinput.input(p): work()
        finally:
            fileinput.close()

    def another(p):
        lines = fileinput.FileInput(p)  # unexamined
        fileinput.close()
    """)
}

test "an empty mailbox is false, though it's open" {
  check("""
    from mailbox import mbox
    first = mbox(p)  # unexamined
    if first: first.close()
    second = mbox(p)
    if second is not None: second.close()
    """)
}

test "scandir only borrows a descriptor" {
  check("import os\nfd = os.open(p, 0)  # likely\nwith os.scandir(fd): pass")
}

test "each kind of handle is closed in its own way" {
  (call, closer, other) = each(
    ("smtplib.SMTP", "quit", "noop"),
    ("imaplib.IMAP4", "logout", "close"),
    ("http.server.HTTPServer", "server_close", "shutdown"),
    ("socket.create_server", "close", "shutdown"),
    ("multiprocessing.Pool", "terminate", "join"),
    ("concurrent.futures.ProcessPoolExecutor", "shutdown", "submit"),
    ("winreg.OpenKey", "Close", "Detach"),
  )
  check("""
    import {call.cut('.').0}
    {call}(p).{closer}()
    {call}(p).{other}()  # unexamined
    with {call}(p): work()
    """)
}

test "a handle may come in a pair, or be a descriptor" {
  check("""
    import os, pty, socket
    a, b = socket.socketpair()
    with a, b: work()
    c, d = socket.socketpair()  # unexamined
    c.close()
    pid, fd = pty.fork()
    os.close(fd)
    os.close(os.memfd_create(p))
    os.memfd_create(p)  # unexamined
    """)
}

test "a handle may be awaited" {
  check("""
    import asyncio
    async def careful(p):
        reader, writer = await asyncio.open_connection(p)
        writer.close()
        child = await asyncio.create_subprocess_exec(p, stdout=asyncio.subprocess.PIPE)
        await child.communicate()
        await asyncio.create_subprocess_exec(p)

    async def careless(p):
        reader, writer = await asyncio.open_connection(p)  # unexamined
        await asyncio.create_subprocess_shell(p, asyncio.subprocess.PIPE)  # unexamined
    """)
}

test "a reader that's given an open file opens nothing, and a map doesn't close its file" {
  check("""
    import mmap
    from xml.etree.ElementTree import iterparse
    next(iterparse(p))  # unexamined
    with open(p) as f: next(iterparse(f))
    with mmap.mmap(open(p).fileno(), 0): pass  # likely
    """)
}

test "a method gives a handle, in a script that imports its module" {
  check("def on_close(event): event.accept()")
  check("""
    import multiprocessing, socket
    def serve(server, visitor):
        client, address = server.accept()
        with client: client.makefile().read()  # unexamined
        server.accept()  # unexamined
        tree.accept(visitor)
        multiprocessing.get_context("spawn").Pool()  # unexamined
    """)
}

test "a module may be imported by a call, or passed on as a database driver" {
  check("""
    import importlib, sqlite3
    lite = importlib.import_module("sqlite3")
    same = sqlite3
    lite.connect(p)  # likely
    same.connect(p).close()
    __import__("os").scandir(p)  # unexamined
    def load(driver=sqlite3): driver.connect(p)  # unexamined
    load(sqlite3)  # unexamined
    job.driver = sqlite3  # unexamined
    if sqlite3 is not None and sqlite3: print(sqlite3.version)
    """)
}
