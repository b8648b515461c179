import ./marks { check }

test "argparse.FileType is listed under any name, and only where it's used" {
  check("""
    import argparse as ap
    from argparse import *
    from argparse import FileType as Opened
    Other = ap.FileType
    FileType("r")  # unexamined
    Opened("w")  # unexamined
    with Other("r")(p): pass  # unexamined
    getattr(ap, "FileType")  # unexamined
    class Lazy(ap.FileType): pass  # unexamined
    def shadowed(FileType): FileType("r")
    """)
}

test "a handle is known after an import *, or by getattr" {
  check("""
    import os
    from os import *
    from fileinput import *
    from socket import *
    scandir(p)  # unexamined
    input(p)  # unexamined
    FileInput(p)  # unexamined
    socket()  # unexamined
    getattr(os, "scandir")(p)  # unexamined
    """)
}

test "fileinput.close() closes the latest fileinput.input()" {
  check("""
    import fileinput
    def closed(p):
        try:
            for line in fileinput.input(p): work()
        finally:
            fileinput.close()

    def another(p):
        lines = fileinput.FileInput(p)  # unexamined
        fileinput.close()
    """)
}

test "an empty mailbox is false, though it's open" {
  check("""
    from mailbox import mbox
    first = mbox(p)  # unexamined
    if first: first.close()
    second = mbox(p)
    if second is not None: second.close()
    """)
}

test "scandir only borrows a descriptor" {
  check("import os\nfd = os.open(p, 0)  # likely\nwith os.scandir(fd): pass")
}
