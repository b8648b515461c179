import ./marks { check }

test "argparse.FileType is listed under any name, and only where it's used" {
  check("""
    import argparse as ap
    from argparse import *
    from argparse import FileType as Opened
    Other = ap.FileType
    FileType("r")  # unexamined
    Opened("w")  # unexamined
    with Other("r")(p): pass  # unexamined
    getattr(ap, "FileType")  # unexamined
    class Lazy(ap.FileType): pass  # unexamined
    def shadowed(FileType): FileType("r")
    """)
}
