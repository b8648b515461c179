import ./marks { check, findings_in }

test "unpacking a stream opens no file" {
  check("""
    import gzip, tarfile, tempfile, urllib.request, wave, zipfile
    def from_zip(path):
        with zipfile.ZipFile(path) as z:
            with z.open("a.gz") as member:
                return gzip.open(member).read()
    def from_web(url):
        with urllib.request.urlopen(url) as reply:
            return gzip.open(reply).read()
    def from_tar(path, name):
        with tarfile.open(path) as t:
            return gzip.open(t.extractfile(name)).read()
    def from_path(p):
        with p.open("rb") as raw:
            return gzip.open(raw).read()
    def from_bytes(data):
        with tempfile.SpooledTemporaryFile() as t:
            t.write(data)
            return zipfile.ZipFile(t).namelist()
    def rate(f):
        f.seek(0)
        w = wave.open(f, "r")
        return w.getframerate()
    """)
}

test "a stream that's left open is its own leak" {
  check("""
    import gzip, urllib.request
    def by_name(path):
        rows = gzip.open(path)  # likely
    def by_stream(path):
        raw = open(path, "rb")  # likely
        rows = gzip.open(raw)
    def from_web(url):
        reply = urllib.request.urlopen(url)  # unexamined
        rows = gzip.open(reply)
    """)
}

test "a parameter is a path until its seek or tell has been called" {
  check("""
    import wave
    def told(f):
        start = f.tell()
        same = f
        wave.open(same)

    def too_late(f):
        wave.open(f)  # likely
        f.seek(0)

    def sometimes(f):
        if hasattr(f, "seek"): f.seek(0)
        wave.open(f)  # likely

    def failed(f):
        try: f.seek(0)
        except AttributeError: pass
        wave.open(f)  # needs_exception

    def replaced(f, path):
        f.seek(0)
        f = path
        wave.open(f)  # likely

    def its_name(f):
        f.seek(0)
        wave.open(f.name)  # likely

    def attribute(self):
        self.f.seek(0)
        wave.open(self.f)  # unexamined
    """)
}

test "what a with on something unknown gives may be a stream or a path" {
  source = """
    import gzip, pathlib, store
    def dropped(key):
        with store.fetch(key) as thing:
            gzip.open(thing).read()  # unexamined

    def closed(key):
        with store.fetch(key) as thing, gzip.open(thing) as rows:
            rows.read()

    def unpacked(key):
        with store.fetch(key) as (thing, size):
            gzip.open(thing).read()  # unexamined

    def other_file(key, path):
        with store.fetch(key) as thing:
            gzip.open(thing).close()
            gzip.open(path)  # likely
            open(thing)  # likely

    def path(name):
        with pathlib.Path(name) as p:
            gzip.open(p)  # likely

    def get(p): return open(p, "rb")
    def from_helper(p):
        with get(p) as raw:
            gzip.open(raw).read()
    """
  check(source)
  expect findings_in(source)[0].message
    == "can't tell whether this is closed: on line 4, it only opens a file if it's given a path, and not a stream"
}

test "a handle that isn't known to be a file may still be false" {
  check("""
    def probe(device, p):
        with device.open() as reply:
            f = open(p)  # likely
            if reply: f.close()
    """)
}

test "a process's pipe is a stream" {
  check("""
    import gzip, subprocess
    def unpacked(command):
        with subprocess.Popen(command, stdout=subprocess.PIPE) as process:
            return gzip.open(process.stdout).read()

    def option(args):
        gzip.open(args.stdout)  # likely
    """)
}
