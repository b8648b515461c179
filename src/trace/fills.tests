import /src/syntax/tree

// The names of the parameters that a function with this body fills.
fn filled_in(body: Str) -> List<Text> {
  names = Names(tree.parse("class Job:\n def run(self, a, b): {body}").root)
  filled_parameters(names).map(slot => names.variables[slot.number].name).sorted()
}

test "a parameter is filled under any plain name, until it's replaced" {
  expect filled_in("c = a or b; c.clear()") == ["a", "b"]
  expect filled_in("self[0] = a") == ["self"]
  expect filled_in("a = list(a); a.clear()") == []
}

test "filling an item of a parameter is left to changes.stet" {
  expect filled_in(each("a[0].clear()", "[c.clear() for c in a]")) == []
}
