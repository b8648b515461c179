fn add_routes(graph: Graph, at: Point, taken: [EdgeId], edit routes: Set<Text>) {
  for id in graph.exits[at] {
    if taken.has(id) { continue }
    edge = graph.edges[id]
    if edge.action is not :leave {
      add_routes(graph, edge.to, taken + [id], edit routes)
    } else {
      events = taken.filter_map(
        step => graph.edges[step].event.map(e => "{graph.edges[step].line}:{e.name}")
      )
      routes.add(events.join(" "))
    }
  }
}

// The events on each route through the script's last unit that takes no edge twice.
fn routes(source: Str) -> List<Text> {
  graph = build(Names(tree.parse(source).root))
  var found = Set<Text>()
  add_routes(graph, graph.bodies[graph.bodies.size - 1].entry, [], edit found)
  found.keys().sorted()
}

expect routes("") == ["1:reaches_end"]

expect routes("x = a if b else c")
  == ["1:skips_branch 1:reaches_end", "1:takes_branch 1:reaches_end"]

expect routes("def f():\n if a:\n  return\n return 1")
  == ["2:skips_branch 4:returns", "2:takes_branch 3:returns_early"]

test "break skips a loop's else, and continue doesn't" {
  loop_with = each("for x in xs", "while a")
  expect routes("{loop_with}:\n break\nelse:\n if b: pass")
    .has("1:enters_loop 2:breaks 4:reaches_end")
  expect routes("{loop_with}:\n continue\nelse:\n if b: pass")
    .has("1:enters_loop 2:continues 1:ends_loop 4:takes_branch 4:reaches_end")
}

expect build(Names(tree.parse("break").root)).gaps
  == [Gap { line: 1, why: "this break is outside any loop" }]
