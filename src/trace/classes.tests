fn shape_of(header: Str, rest: Str, used: [Text] = []) -> Shape? {
  source = "{header}\n def __init__(self, p): self.out = open(p)\n{rest}"
  names = Names(tree.parse(source).root)
  meanings = Meanings(names)
  followed(names, meanings, Values(names, meanings), Set.of(used)).values().first()
}

test "a plain class that's made is followed" {
  rest = each(
    "R(p)",
    " count = 0\nR(p); R.count += 1",
    " @classmethod\n def make(cls): return cls(p)",
    "def f(r: R) -> R: return isinstance(R(p), R), R.limit, type(r).__name__",
  )
  expect shape_of(each("class R:", "class R(object):"), rest)?.kept == Set.of(["out"])
}

test "a class isn't followed if it may be made, changed or closed out of sight" {
  (header, rest) = each(
    ("class R:", ""),
    ("class R(Base):", "R(p)"),
    ("class R(metaclass=M):", "R(p)"),
    ("@final\nclass R:", "R(p)"),
    ("class R:", "R(p)\nclass S(R): pass"),
    ("class R:", " def __del__(self): pass\nR(p)"),
    ("class R:", " def __getattr__(self, name): pass\nR(p)"),
    ("class R:", " def again(self): type(self)(p)\nR(p)"),
    ("class R:", "R(p).__init__(p)"),
    ("class R:", "R(p); R(*given)"),
    ("class R:", "R(p); map(R, paths)"),
    ("class R:", "R(p); R.close = None"),
  )
  expect shape_of(header, rest) is none
}

expect shape_of("class R:", "R(p)", used: ["R"]) is none

test "a class is quiet if a library's calls of it only use its file" {
  (body, is_quiet) = each(
    ("self.out.write(self.name)", true),
    ("self.out.close()", false),
    ("finish(self.out)", false),
    ("finish(self)", false),
    ("self.write()", false),
  )
  expect shape_of("class R:", " def write(self): {body}\nR(p)")?.is_quiet == is_quiet
}

expect shape_of("class R:", " def drop(self): self.out = None\nR(p)")?.is_fragile == true

expect shape_of("class R:", " def end(self): self.out.close(); self.out = None\nR(p)")?.is_fragile
  == false
