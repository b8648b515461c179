"""Puts scripts together for real_idioms.py, from every mix of their parts. None says what should be found."""
import collections
from itertools import product

# The script is run with x as each of the inputs. `others` has the scripts beside it.
Case = collections.namedtuple("Case", "source inputs may_be_unexamined others", defaults=[[None], False, {}])

KINDS = {}


def kind(cases):
    KINDS[cases.__name__] = cases
    return cases


@kind
def rebound_open():
    """Gives the name `open` another meaning, before or after it's used."""
    bindings = [
        "pass",
        "open = str",
        "open: int",
        "open, high = str, 2",
        "def open(p): pass",
        "class open(str): pass",
        "from os.path import basename as open",
        "for open in [str] * x: pass",
        "if x: open = str",
        "if x: from os.path import basename as open",
        "open = str; del open",
        "try: 1 / x\nexcept Exception as open: pass",
    ]
    places = [
        "{binding}\n{use}",
        "{use}\n{binding}",
        "def load(): {use}\nload()\n{binding}",
        "{binding}\ndef load(): {use}\nload()",
        "class Job:\n {use}\n {indented}",
        "class Job:\n {indented}\n {use}",
    ]
    for binding, place, use in product(bindings, places, ["open('data')", "open('data').close()"]):
        source = place.format(binding=binding, indented=binding.replace("\n", "\n "), use=use)
        yield Case(source, [0, 1], may_be_unexamined=binding != "pass")
