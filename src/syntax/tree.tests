fn raw(kind: Str, depth: Int, field: Str = "body") -> RawNode {
  RawNode { kind, field, depth, line: 1, last_line: 1, words: [] }
}

test "a script becomes a tree, with its lines" {
  script = parse("import os\r\nif ready:\r\n    go(1)\r\n")
  expect script.lines == ["import os", "if ready:", "    go(1)"]
  expect script.root.children.map(node => node.kind) == [:import_stmt, :if_stmt]

  branch = script.root.children[1]
  expect branch.line == 2 and branch.last_line == 3 and branch.child("test").word() == "ready"
  expect branch.all("orelse").is_empty()
}

test "a script's own encoding is used" {
  script = parse(concat(["# coding: latin-1\nx = '", [0xa3], "'\n"]))
  expect script.lines[1] == "x = '£'"
}

test "odd constants cross from Python" {
  script = parse("x = '\\ud800', 0x{"f".repeat(5000)}, b'\\xff', 1.5, ...")
  expect script.root.children[0].child("value").children.size == 5
}

test "what Python refuses is refused" {
  expect parse("x = 1\nprint 'hello'\n") fails :rejected(parser.Rejection { line: 2, .. })
  expect parse([0]) fails :rejected(_)
  expect parse([0xff, 0xfe]) fails :rejected(_)
  expect parse("x = 1{" + 1".repeat(100_000)}") fails :rejected(_)
}

test "the depth is limited" {
  // The module, the assignment and the first 1 take three levels.
  expect parse("x = 1{" + 1".repeat(997)}").root.height == 1000
  expect parse("x = 1{" + 1".repeat(998)}") fails :too_deep(1)
}

test "a tree that Python shouldn't return is refused" {
  expect build([raw("Module", 0), raw("Goto", 1)]) fails :unknown_kind("Goto", 1)
  expect build([raw("Module", 0), raw("If", 1)]) fails :malformed(_)
  expect build([raw("Module", 0), raw("Pass", 1), raw("Pass", 3)]) fails :malformed(_)
  expect build([raw("Module", 0), raw("Module", 0)]) fails :malformed(_)
  expect build([raw("Pass", 0)]) fails :malformed(_)
  expect build([]) fails :malformed(_)
}

test "a parser that breaks is reported" {
  Parser.parse.answer_next(:malformed)
  expect parse("pass") fails :parser_failed(_)
}

fn count(node: Node) -> Int { 1 + node.children.sum(child => count(child)) }

test "any nodes are refused or all kept" (depths: List<Int>) {
  nodes = [raw("Module", 0)] + depths.map(depth => raw("Pass", depth))
  root = build(nodes) catch _ { return }
  expect count(root) == nodes.size
}

test "only a string constant has a string" {
  values = parse("'a'\nb'a'\n1\nstr\nx.str").root.children.map(line => line.child("value"))
  expect values.map(value => value.string()) == ["a", none, none, none, none]
}
