# How the code is laid out
A script goes through the folders of src/ in the order below. main.stet is the command, analysis.stet takes one script through the stages, and survey.stet joins the scripts and says when one is analyzed again.

| Folder | Its job |
|-|-|
| files/ | finds the scripts, and drops what `--exclude` names |
| syntax/ | turns a script into a tree, and checks that tree |
| trace/ | reads the tree, to find what each name and value may be on any route |
| graph/ | builds the graph of the script's possible steps |
| search/ | searches the graph for a route that loses a file |
| matching/ | matches the scripts with one another |
| report/ | puts the findings into words |

python/ is no stage. It has what the stages know of Python: its library (library.stet and library/), its values (facts.stet) and its exceptions (thrown.stet).

## Inside each stage
- **syntax/.** parser.py flattens Python's tree, and tree.stet checks it against kinds.stet.
- **trace/.** names.stet and meanings.stet say what each name is. values.stet, classes.stet and loggers.stet choose the objects, collections and loggers to follow. origins.stet traces a value back to where it came from, and deciders.stet and caches.stet find the home-made guards around a handler. changes.stet and aliases.stet find what each step may change under another name, and fills.stet which parameters a function may fill.
- **graph/.** graph.stet says what a graph is, and flow/ builds one. Its `ScriptFacts` has what trace/ found, and its `Position` says where it's building. terms.stet has the formulas by which an expression that's written twice is known to be the same. sharing.stet then marks the outer variables that each function can reach, custody.stet the objects and collections that it may be lent, and raids.stet where a collection may lose some items.
- **search/.** route.stet and route/ say what one edge does to one file and to what keeps it. holders.stet has the variables that hold it, and knowledge.stet what the route's conditions have shown. search.stet proposes a route that loses the file, refine.stet replays that, and sites.stet has it done for every open. repeats.stet drops what two verdicts both say. summaries.stet works out how each helper can end, and unchecked.stet finds where a route depends on a call that wasn't checked.
- **matching/.** imports.stet finds which scripts use which, and families.stet which classes inherit from which. borders.stet sums up what a script offers and what it mentions (mentions.stet), and exchange.stet matches those between the scripts that can reach one another (doors.stet). handovers.stet and closings.stet trace what each call may give, into the steps of holdings.stet.
- **report/.** explain.stet words one finding, and report.stet orders them all.

## Four walks that ask where a value may go
None of them follows a route. They answer different questions, and err in different directions on purpose, so they can't be one.

| Walk | Its question | Its places | How it finds a callee | What it does with the unknown |
|-|-|-|-|-|
| trace/values.stet | May this be a file, an object, a collection or a logger? | `Cell` | by meaning, or by the receiver's class | It leaves it out. The value then isn't followed, and a route that meets it raises a doubt. |
| trace/origins.stet | Which expressions can this value have come from? | the same `Cell` | the same way | It lists it as an end of the trace, so a caller can tell that a value is always a logger. |
| trace/aliases.stet, for changes.stet | Which other names may this collection have? | `Alias`, which also has string keys and arguments | by name | It links whatever has the same name, since a missed change would hide a leak. |
| matching/handovers.stet | May this function give another script a file, and inside what? | `Waypoint`, which also has what's stored in a value | by meaning, and by name in other scripts | It takes an unknown function to keep a file that it's given. |

Which one to extend depends on what went wrong:
- For an object, a collection or a logger that should be followed and isn't, extend values.stet.
- For a logger's set-up call that's said to fail, or a home-made guard that's missed, extend origins.stet.
- For a condition that's trusted though something changed it, extend changes.stet, or aliases.stet if it had another name.
- For a call into another script that's silent or listed when it shouldn't be, extend handovers.stet.

## Where the tests are
README.md says what they show.

| Place | What goes there |
|-|-|
| x.tests, beside x.stet | tests of that one module |
| src/cases/ | scripts whose comments mark the lines that must have a finding, by subject. marks.tests checks those marks |
| src/command/ | runs of the whole command, with the report's exact words, by subject. main.tests has their `run` |
| test/ | scripts that run the built program. The Python ones all do that through program.py |
| test/made_up/ | what writes the scripts for those, and runs them in Python |

- made_up/writers.py writes the scripts for against_python.py. They have branches, loops, helpers, connections, nested handlers, comparisons, `match`, returned tuples, descriptors, `ExitStack`, globals, and files that are stored, passed on or opened indirectly. made_up/keepers.py writes those for against_keepers.py.
- made_up/idioms/ has the parts for real_idioms.py, in a file for each subject:
  - closing.py rebinds `open`, closes a file by a roundabout way, makes 40 calls of a helper, and hides an object or a collection.
  - conditions.py tests the handle, repeats a test, tests a length, fills an argument, changes a condition under another name, and guards an open by a key.
  - exceptions.py raises and fails in various ways, lets a `close()` fail, and names a handler's classes.
  - loggers.py adds a logger's handler, sets one up, and caches its logger.
  - other_scripts.py passes openers between scripts, shares a global, splits a class and its override between scripts, and passes a file up through excluded scripts.
  - streams.py lets a process time out, and unpacks each kind of stream.

The spec functions, the plain search in shortcuts.tests, the plain matching in exchange.tests and the runs in Python are written apart from the code that they check. Keep them apart, however alike they look, or one slip would change both.
