fn find(node: Node, word: Str) -> Node? {
  if node.word() == word {
    node
  } else {
    node.children.filter_map(child => find(child, word)).first()
  }
}

// The lines of the tests that decide whether `goal` is reached.
fn deciding(source: Str) -> List<Int> {
  root = tree.parse(source).root
  names = Names(root)
  goal = find(root, "goal") else panic("each script has one")
  Deciders(names, Meanings(names)).tests_of(goal).map(test => test.line).sorted()
}

expect deciding("if a: pass\nif b: goal()\nif c: pass") == [2]
expect deciding("if a: pass\nelif b: pass\nelse: goal()") == [1, 2]
expect deciding("while a:\n b and goal()") == [1, 2]
expect deciding("goal() or a").is_empty()
expect deciding("if goal(): pass").is_empty()
expect deciding("[goal() for a in b if a]") == [1]
expect deciding("match a:\n case 1 if b: goal()") == [1, 2]
expect deciding("if a:\n def f(): goal()").is_empty()

test "a test decides what a jump under it would skip" {
  jump = each("return", "raise A()", "exit()", "break", "continue")
  expect deciding("def f():\n for a in b:\n  if c:\n   if d: {jump}\n  goal()\n  if e: {jump}")
    == [3, 4]
}

expect deciding("assert a\ngoal()") == [1]
expect deciding("for a in b:\n if c: break\ngoal()").is_empty()
expect deciding("for a in b:\n if c: break\nelse: goal()") == [2]
expect deciding("def f():\n for a in b:\n  if c: return\n goal()") == [3]
expect deciding("def f():\n if a:\n  if b: return\n else: goal()") == [2]
expect deciding("def f():\n try:\n  if a: return\n finally: goal()").is_empty()

expect deciding("def f():\n try: return a[b]\n except KeyError: pass\n goal()") == [2]
expect deciding("try: a.b\nexcept AttributeError: goal()") == [1]
expect deciding("try: a[b]\nexcept KeyError: pass\ngoal()").is_empty()
