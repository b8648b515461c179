fn uses_of_x(node: Node) -> List<Node> {
  if node.kind == :identifier and node.words == ["x", "Load"] { return [node] }
  node.children.flat_map(child => uses_of_x(child))
}

// For each time that x is read, the unit whose variable it is.
fn owners(source: Str) -> List<Text> {
  root = tree.parse(source).root
  names = Names(root)
  uses_of_x(root)
    .map(node => names.slot(node, "x").map(slot => names.units[slot.owner].name()) else "built-in")
}

expect owners("x") == ["built-in"]
expect owners("x = 1\ndef f():\n x") == ["the script"]
expect owners("x = 1\ndef f():\n x\n x = 2") == ["f()"]
expect owners("def f():\n global x\n x = 2\nx") == ["the script"]
expect owners("def f():\n def g():\n  nonlocal x\n  x = x\n x = 1") == ["f()"]
expect owners("x = 1\ndef f(x=x): x") == ["the script", "f()"]
expect owners("x = 1\nclass A:\n x = 2\n x\n def m(self): x") == ["class A", "the script"]
expect owners("x = 1\ndef f(): [x for x in x]; x") == ["f()", "the script", "the script"]
expect owners("def f(): [(x := y) for y in z]; x") == ["f()"]
expect owners("def f():\n try: pass\n except E as x: x") == ["f()"]

test "an import binds its full name" {
  names =
    Names(tree.parse("import os.path, a.b as c\nfrom io import open as o\nfrom m import *").root)
  expect names.variables.map(variable => variable.name) == ["os", "c", "o"]
  expect names.variables.flat_map(variable => variable.sources)
    == [:imported("os"), :imported("a.b"), :imported("io.open")]
  expect names.star_imports == ["m"]
}

test "a variable knows if another unit changes it" {
  names = Names(tree.parse("x = y = z = 1\ndef f():\n global x\n x = y\n z.rows.append(y)").root)
  expect names.variables.map(variable => variable.is_changed_elsewhere)
    == [true, false, true, false]
}
