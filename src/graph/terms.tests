fn attribute(name: Str, of: Term) -> Term { Frozen.of(:attribute(name, of)) }

test "a term contains what it's worked out from, and nothing else" {
  (rows, first) = (attribute("rows", input()), Frozen.of(Expression.item(0, input())))
  added = Frozen.of(Expression.added_key(first, attribute("seen", rows)))
  for part in [added, rows, first, input()] { expect contains(added, part) }
  for other in [attribute("seen", input()), attribute("row", input()), attribute("rows", first)] {
    expect not contains(added, other)
  }
}
