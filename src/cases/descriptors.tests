import ./marks { check }

test "a file is followed through a tuple" {
  check("""
    import sys
    def swapped(p, other):
        f, other = other, open(p)
        f, other = other, f
        f.close()

    def wrong_one(p, other):
        f, other = other, open(p)  # likely
        f.close()

    def with_a_flag(p):
        pair = (open(p), True) if p else (sys.stdin, False)
        f, is_mine = pair
        if pair[1] and is_mine:
            pair[0].close()

    def returned(p):
        return p, open(p)

    def looped(p, other):
        f = open(p)  # unexamined
        for each in (f, other):
            each.close()

    def nested(p, other):
        pairs = ((open(p), 1), other)  # unexamined
    """)
}

test "a descriptor is closed by os.close, or by the file that takes it over" {
  check("""
    import os, tempfile
    def name_only():
        return tempfile.mkstemp()[1]  # likely

    def closed():
        fd, path = tempfile.mkstemp()
        if fd >= 0:
            os.close(fd)

    def taken_over():
        fd, path = tempfile.mkstemp()
        with os.fdopen(fd, "w") as f:
            f.write("x")

    def reported_once(p):
        fd = os.open(p, 0)  # likely
        f = open(fd)

    def not_taken_over(p):
        fd = os.open(p, 0)  # likely
        with open(fd, closefd=False):
            pass

    def half():
        reader, writer = os.pipe()  # likely
        os.close(reader)
    """)
}

test "an archive that's given an open file opens nothing, and doesn't close it" {
  check("""
    import gzip, io, zipfile
    zipfile.ZipFile(io.BytesIO(data))
    with open("a") as f:
        gzip.open(f).read()
    with gzip.open(open("b")):  # likely
        pass
    """)
}

test "a descriptor's number isn't known" {
  check("""
    import os
    def unless_standard(p, highest):
        fd = os.open(p, 0)  # unexamined
        if fd > highest:
            os.close(fd)
    """)
}

test "taking a tuple apart can't fail if it's known to have the right size" {
  check("""
    def bounds(): return 1, 2
    def fits(p):
        f = open(p)
        low, high = bounds()
        high = bounds()[1]
        f.close()

    def too_short(p):
        f = open(p)  # needs_exception
        {each("low, middle, high = bounds()", "high = bounds()[2]")}
        f.close()

    def not_known(p, pair):
        f = open(p)  # needs_exception
        low, high = pair
        f.close()
    """)
}

test "what's known of an item isn't lost when it's taken straight from a call" {
  check("""
    import os, tempfile
    def reported_once():
        fd = tempfile.mkstemp()[0]  # likely
        f = os.fdopen(fd)

    def settings(): return "out", True
    def closed(p):
        f = open(p)
        if settings()[1]: f.close()
    """)
}

test "an argument is known by its keyword and its value, and not by where it's written" {
  check("""
    import io, tarfile
    io.TextIOWrapper(encoding="utf8", buffer=open("a", "rb")).close()
    tarfile.open("a", fileobj=None)  # likely
    def either(p, given):
        tarfile.open(p, fileobj=given)  # unexamined
        tarfile.open(fileobj=given)
    """)
}
