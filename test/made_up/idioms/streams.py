"""A process's pipes, and archives that are given a stream."""
import io
import tarfile
import wave
import zipfile
from itertools import product

from .cases import Case, kind


@kind
def timeouts():
    """Waits for a process, with or without a timeout of x, and then deals with it in each way."""
    calls = ["", "timeout=None", "None, None", "timeout=0", "None, 0", "timeout=x", "*given", "**options"]
    endings = [
        "finally: pass",
        "except TimeoutExpired: pass",
        "except TimeoutExpired: p.kill()",
        "except TimeoutExpired: p.kill(); p.wait()",
        "except TimeoutExpired: p.kill(); p.communicate(timeout=0)",
        "except TimeoutError: p.kill(); p.communicate()",
        "except TimeoutExpired: p.kill(); p.communicate()",
        "except TimeoutExpired: p.kill()\np.communicate()",
        "except subprocess.TimeoutExpired: p.terminate(); p.communicate(); raise",
        "except subprocess.SubprocessError: p.communicate()",
        "except OSError: pass\nexcept Exception: p.kill(); p.communicate()",
        "except CalledProcessError: pass\nexcept TimeoutExpired: stop(p)",
        "finally: p.kill(); p.communicate()",
    ]
    start = "import subprocess\nfrom subprocess import *\ndef stop(q): q.kill(); q.communicate()"
    start += "\ngiven, options = [None, x], {'timeout': x}\np = Popen('true', stdout=PIPE)"
    for call, ending in product(calls, endings):
        source = f"{start}\ntry: p.communicate({call})\n{ending}"
        may_fail_first = call == "*given" and "except Exception" in ending
        yield Case(source, [None, 0], may_be_unexamined=may_fail_first or "if it leaks")


def packed(write):
    """The bytes of an archive that `write` makes in a buffer."""
    buffer = io.BytesIO()
    write(buffer).close()
    return buffer.getvalue()


def silence(buffer):
    sound = wave.open(buffer, "w")
    sound.setparams((1, 1, 8000, 0, "NONE", ""))
    return sound


@kind
def unpacked_streams():
    """Gives each opener a path or a stream, got in each way, and does or doesn't close what it returns."""
    zipped, tarred = packed(lambda b: zipfile.ZipFile(b, "w")), packed(lambda b: tarfile.open(fileobj=b, mode="w:gz"))
    takes_either = {f"{name}(s)": b"" for name in "gzip.open bz2.open bz2.BZ2File lzma.open lzma.LZMAFile".split()}
    takes_either |= {"gzip.open(mode='r', filename=s)": b"", "zipfile.ZipFile(s)": zipped, "zipfile.PyZipFile(s)": zipped}
    takes_either |= {"wave.open(s, 'r')": packed(silence)}
    takes_stream = {"gzip.GzipFile('name', 'r', fileobj=s)": b"", "gzip.GzipFile(None, 'r', 9, s)": b""}
    takes_stream |= {"tarfile.open('name', 'r|gz', s)": tarred}
    streams = [
        "with open('data', 'rb') as s: {}",
        "with zipfile.ZipFile('zip') as z, z.open('data') as s: {}",
        "with tarfile.open('tar') as t: s = t.extractfile('data'); {}",
        "with tarfile.open('tar') as t, t.extractfile('data') as s: {}",
        "with urlopen(p.absolute().as_uri()) as s: {}",
        "with closing(urlopen(p.absolute().as_uri())) as s: {}",
        "with ExitStack() as stack: s = stack.enter_context(p.open('rb')); {}",
        "with p.open('rb') as raw: s = raw; {}",
        "with fetch(p) as s: {}",
        "with tempfile.SpooledTemporaryFile() as s: s.write(p.read_bytes()); s.seek(0); {}",
        "s = io.BufferedReader(given); {}",
        "s = given; given.seek(0); {}",
        "s = given; s.tell(); {}",
    ]
    paths = ["s = 'data'; {}", "s = str(p); {}", "with p.open('rb') as raw: s = raw.name; {}", "s = given; s.seek(0); s = 'data'; {}"]
    unknown = ["with nullcontext(given) as s: {}", "with nullcontext('data') as s: {}"]
    unknown += ["with ExitStack() as stack: s = stack.enter_context(nullcontext(given)); {}"]
    start = [
        "import bz2, gzip, io, lzma, pathlib, sys, tarfile, tempfile, wave, zipfile",
        "from contextlib import ExitStack, closing, nullcontext\nfrom urllib.request import urlopen",
        "with open('data', 'wb') as f: f.write({})",
        "with zipfile.ZipFile('zip', 'w') as z: z.write('data')\nwith tarfile.open('tar', 'w') as t: t.add('data')",
        "def fetch(p): return p.open('rb')",
        "def job(p, given):\n sys.frame = sys._getframe()\n {}",  # Or Python would collect the archive.
        "with open('data', 'rb') as f: job(pathlib.Path('data'), f)",
    ]
    uses = [*product(takes_either, streams + paths + unknown), *product(takes_stream, streams)]
    for (call, way), ending in product(uses, ["", ".close()"]):
        body = way.format(f"h = {call}; h{ending}")
        source = "\n".join(start).format((takes_either | takes_stream)[call], body)
        is_unsure = way in unknown or (way in paths and "PyZipFile" in call)
        yield Case(source, may_be_unexamined=is_unsure and not ending)
