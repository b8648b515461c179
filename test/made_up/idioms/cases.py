"""What an idiom's case is, and the list of their kinds."""
import collections

# The script is run with x as each of the inputs. `others` has the scripts beside it.
# `may_be_unexamined` is True, False, "if it leaks" or "if it's closed".
# `may_stay_open` is how many descriptors can be left to logging.
Case = collections.namedtuple("Case", "source inputs may_be_unexamined others may_stay_open", defaults=[[None], False, {}, 0])

KINDS = {}


def kind(cases):
    KINDS[cases.__name__] = cases
    return cases
