// What the script's last line stands for.
fn last_line(source: Str) -> List<Meaning> {
  root = tree.parse(source).root
  names = Names(root)
  last = root.children.last() else panic("the script is empty")
  Meanings(names).of(names, last.child("value"))
}

expect last_line("open") == [:external("open")]
expect last_line("import gzip as gz\ngz.open") == [:external("gzip.open")]
expect last_line("from os import *\nopen") == [:external("os.open")]
expect last_line("from tkinter import *\nopen") == [:external("open")]
expect last_line("def open(p): pass\nopen") is [:function(_)]
expect last_line("for open in x: pass\nopen") == [:unknown, :external("open")]
expect last_line("a = b\nb = a\nb") == [:unknown]
expect last_line("try: import bz2\nexcept ImportError: bz2 = None\nbz2") == [:external("bz2")]

expect last_line("import gzip\nread = gzip.open if zipped else open\nread")
  == [:external("gzip.open"), :external("open")]

expect last_line("from pathlib import Path\np = Path(a).resolve().parent / b\np.open")
  == [:external("pathlib.Path.open")]
