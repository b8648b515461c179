// Where the value in each slot may be copied to, whichever route is taken.
import ./graph { Graph }
import ./names { Slot }

pub type Copies { targets: Map<Slot, List<Slot>> = Map() }

// With `counts_parts`, a part of a value counts, and so does a formula that it's in. With
// `counts_tuples`, so does a tuple that it's in, and what a `with` makes of it.
pub fn Copies.new(graph: Graph, counts_parts: Bool = false, counts_tuples: Bool = false) -> Copies {
  var copies = Copies {}
  for edge in graph.edges {
    match edge.action {
      :recall(to, formula, _) if counts_parts => for from in formula.inputs { copies.add(from, to) }
      :pack(tuple, items) if counts_tuples => for item in items { copies.add(item, tuple) }
      :take_item(to, from, _) | :wrap(to, from) if counts_tuples => copies.add(from, to)
      :assign(to, from) => copies.add(from, to)
      :enter(call) => {
        copies.add(graph.body(call.callee).result, call.result)
        for given in call.bindings { copies.add(given.argument, given.parameter) }
      }
      else => {}
    }
  }

  copies
}

fn Copies.add(edit self, from: Slot, to: Slot) { @targets.get_or_insert(from, []).push(to) }

// The slots that the values in these may get to.
pub fn Copies.reached_by(self, sources: [Slot]) -> Set<Slot> {
  var waiting = copy sources, found = Set<Slot>()
  while waiting.pop() is some(slot) {
    if found.add(slot) { waiting.extend(@targets.get(slot) else continue) }
  }

  found
}
