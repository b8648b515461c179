// What the expression on the script's last line may be.
fn sorts(source: Str) -> List<Text> {
  names = Names(tree.parse(source).root)
  last = names.units[0].node.children.last() else panic("the script ends with an expression")
  Values(names, Meanings(names)).of(names, last.child("value")).map(sort => match sort {
    :file => "file"
    :collection(_, _) => "collection"
    :logger(:fixed(name)) => "logger {name}"
    :logger(:computed(_)) => "logger"
    :object(class) => names.units[class].name()
  })
}

expect sorts("f = g = open(p)\ng") == ["file"]
expect sorts("def get(p): return 1, open(p)\nn, f = get(p)\nf") == ["file"]
expect sorts("def same(a, b): return b\nsame(open(p), 1)").is_empty()
expect sorts("def same(a, b): return b\nsame(1, b=open(p))") == ["file"]

test "an object is known through helpers, methods and a with, in any order" {
  classes = """
    def main(): return use(make())
    def use(a):
        with a as b: return b.partner()
    def make(): return A.create()
    class A:
        @classmethod
        def create(cls): return cls()
        def __enter__(self): return self
        def partner(self): return B(open(p))
    class B:
        def __init__(self, f): self.f = f
    """
  expect sorts("{classes}\nmain()") == ["class B"]
  expect sorts("{classes}\nmain().f") == ["file"]
}

expect sorts("def make():\n files = []\n return files\nmake()") == ["collection"]
expect sorts("def make(): return []\nmake()").is_empty()

expect sorts("from logging import getLogger\njob.log = getLogger(name='a')\njob.log")
  == ["logger a"]
