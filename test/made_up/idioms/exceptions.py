"""Steps that fail, and the handlers that catch them."""
from itertools import product

from .cases import Case, kind


@kind
def kinds_of_exception():
    """Raises each exception, passes it on in each way, and then offers it to a handler."""
    sources = [f"raise {name}()" for name in ["KeyError", "ValueError", "SystemExit", "asyncio.CancelledError"]]
    relays = [
        "{}",
        "try: {}\nfinally: raise",
        "try: {}\nexcept: raise",
        "try: {}\nfinally:\n try: pass\n finally: raise",
        "try: {}\nexcept:\n try: pass\n finally: raise",
        "try: {}\nexcept:\n try: return\n finally: raise",
        "try: raise KeyError()\nexcept KeyError:\n try: {}\n finally: raise",
    ]
    handlers = ["KeyError", "Exception", "BaseException", "(Exception, GeneratorExit)"]
    for source, relay, handler in product(sources + ["yield", "yield from [1]"], relays, handlers):
        body = relay.format(source).replace("\n", "\n  ")
        job = f"def job():\n f = open('data')\n try:\n  {body}\n except {handler}: pass\n f.close()"
        yield Case(f"import asyncio\n{job}\nfor _ in job() or []: break")


@kind
def failing_steps():
    """Takes a step that fails for some inputs, under a handler that does or doesn't close the file."""
    steps = {
        "TypeError": ["x > 0", "0 <= x < 9", "x < x", "x + 1", "-x", "len(x)", "1 in x", "[*x]", "{**x}", "f'{x:d}'"],
        "AttributeError": ["x.real", "x.real = 1", "x.strip()"],
        "ValueError": ["int(x or 0)", "str(b'\\xff' * bool(x), 'utf8')", "f'{x or 0:d}'"],
        "OSError": ["missing.replace('other')", "missing.rename('other')"],
        "KeyError": ["table[x]", "del table[x]"],
        "ZeroDivisionError": ["1 / bool(x)", "1 % bool(x)"],
    }
    for name in steps:
        for step, handler, ending in product(steps[name], [name, "Exception"], ["return", "pass"]):
            job = f"f = open('data')\n try: {step}\n except {handler}: {ending}\n except Exception: pass\n f.close()"
            source = f"import pathlib\ndef job(missing, table):\n {job}\njob(pathlib.Path('missing'), {{}})"
            yield Case(source, [None, 1, "a"])


@kind
def unfinished_setup():
    """Closes two things in a `finally`, though a failure may have come before either was made."""
    starts = ["pass", "f = g = None", "f = g = io.StringIO()"]
    closes = ["{0}.close()", "if {0}: {0}.close()", "try: {0}.close()\n except Exception: pass"]
    for start, other, order, close in product(starts, ["open('data')", "io.BytesIO(bytes(1))"], ["fg", "gf"], closes):
        cleanup = "".join(f"\n {close.format(name)}" for name in order)
        yield Case(f"import io\n{start}\ntry:\n f = open('data')\n 1 / x\n g = {other}\nfinally:{cleanup}", [0, 1])


@kind
def failing_closes():
    """Closes something that fails if x is true, before or after f, under a handler that may skip f."""
    closes = ["out.close()", "box.out.close()", "os.close(fd)", "shut(out)", "relay(out)", "relay(out, f)"]
    bodies = ["{}", "{}; f.close(); return", "f.close(); {}"]
    handlers = ["OSError", "IOError", "BrokenPipeError", "(KeyError, OSError)", "os.error", "Exception", ""]
    blocks = [f"try: {{}}\n except {handler}: {ending}" for handler, ending in product(handlers, ["return", "pass"])]
    blocks += ["try: {}\n except OSError: raise", "with contextlib.suppress(OSError): {}; f.close()\n return"]
    start = [
        "import contextlib, os, types\nfrom inputs import spare",
        "class Pipe:\n def close(self):\n  if x: raise BrokenPipeError()",
        "def shut(g): g.close()\ndef relay(g, other=None): shut(g)",
        "def job(out, box, fd):\n f = open('data')",
    ]
    for close, body, block in product(closes, bodies, blocks):
        if "os.close" in close and "BrokenPipeError" in block:
            continue  # A bad descriptor gives another error.
        end = " f.close()\njob(Pipe(), types.SimpleNamespace(out=Pipe()), -1 if x else spare)"
        yield Case("\n".join([*start, " " + block.format(body.format(close)), end]), [0, 1])


@kind
def named_handlers():
    """Gives a name to some classes of exception, in each way, and then catches by that name."""
    values = ["KeyError", "(KeyError,)", "(LookupError, OSError)", "(Exception,)", "(Own, ValueError)", "()"]
    values += ["BASE", "BASE + (KeyError,)", "(*BASE, Own)"]
    places = [("ERRORS = {}", "pass", ""), ("ERRORS: tuple = {}", "pass", ""), ("", "ERRORS = {}", ""), ("", "pass", "ERRORS = {}")]
    places += [("n, ERRORS = 1, {}", "pass", "")]
    blocks = ["try: raise {}()\n except ERRORS: pass", "with suppress(ERRORS): raise {}()"]
    for value, place, block, raised in product(values, places, blocks, ["KeyError", "ValueError", "Own"]):
        before, inside, after = (text.format(value) for text in place)
        block = block.replace("(ERRORS)", "(*ERRORS)") if inside and value != "KeyError" else block
        job = f"def job():\n {inside}\n f = open('data')\n {block.format(raised)}\n f.close()"
        yield Case(f"from contextlib import suppress\nclass Own(KeyError): pass\nBASE = (ValueError,)\n{before}\n{job}\n{after}\njob()")


@kind
def raised_by_helpers():
    """Has a helper raise an exception again, from each kind of place, and then offers that to a handler."""
    helpers = "def again(g=None): raise\ndef relay(): again()\ndef tidy():\n try: pass\n finally: raise"
    places = [
        "try: raise {name}()\nexcept {name}: {call}",
        "try: raise {name}()\nfinally: {call}",
        "try: raise OSError()\nexcept OSError:\n try: raise {name}()\n except {name}: {call}",
        "try: raise {name}()\nexcept {name}:\n try: raise OSError()\n except OSError: pass\n {call}",
        "try: raise {name}()\nexcept {name}:\n for _ in [1]:\n  try: raise OSError()\n  except OSError: break\n {call}",
    ]
    calls, names = ["again()", "again(f)", "relay()", "tidy()"], ["KeyError", "ValueError", "SystemExit"]
    for place, call, name, handler in product(places, calls, names, ["LookupError", "OSError", "Exception"]):
        body = place.format(name=name, call=call).replace("\n", "\n  ")
        yield Case(f"{helpers}\ndef job():\n f = open('data')\n try:\n  {body}\n except {handler}: pass\n f.close()\njob()")
