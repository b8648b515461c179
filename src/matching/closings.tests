// How each assignment that's closed is closed, from the last to the first.
fn closings_in(source: Str) -> List<Closing> { closed_targets(tree.parse(source).root).values() }

expect closings_in("f = get()\nf.read()\nf.close()") == [:by_close]
expect closings_in("self.f = get()\nif self.f: self.f.close()") == [:by_close]
expect closings_in("fd = get()\nos.close(fd)") == [:by_close]
expect closings_in("f = get()\nwith closing(f): return") == [:by_close]
expect closings_in("f = get()\nwith f: return") == [:by_with]
expect closings_in("f = get()\ntry: return\nfinally: f.close()") == [:by_close]
expect closings_in("try:\n f = get()\n return\nfinally: f.close()") == [:by_close]
expect closings_in("if x: f = get()\nf.close()") == [:by_close]
expect closings_in("f = get()\nf = get()\nf.close()") == [:by_close]

test "a close that may be missed doesn't count" {
  source = each(
    "f.close()\nf = get()",
    "f = get()\nif x: f.close()",
    "f = get()\nif x: return f\nf.close()",
    "f = get()\ntry: pass\nexcept E: f.close()",
    "if x: f = get()\nelse: f.close()",
    "for x in xs: f = get()\nf.close()",
    "def inner(): f = get()\nf.close()",
    "a.f = get()\nb.f.close()",
  )
  expect closings_in(source).is_empty()
}
