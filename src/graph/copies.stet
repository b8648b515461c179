// Where the value in each slot may be copied to, whichever route is taken.
import /src/trace/names { Slot }
import ./graph { Graph }

pub type Copies { targets: Map<Slot, List<(Slot, Packing)>> = Map() }

// Whether a copy puts the value in a tuple, or takes it out of one.
type Packing = whole | into_tuple(Int) | out_of_tuple(Int)

// A slot, or an item of the tuple in it.
pub data Spot { slot: Slot, item: Int? = none }

// With `counts_parts`, a part of a value counts, and so does a formula that it's in. With
// `counts_tuples`, so does a tuple that it's in, and what a `with` gets from its closing().
pub fn Copies.new(graph: Graph, counts_parts: Bool = false, counts_tuples: Bool = false) -> Copies {
  var copies = Copies {}, managers = List<Slot>()
  for edge in graph.edges {
    match edge.action {
      :recall(to, formula, _) if counts_parts => for from in formula.inputs { copies.add(from, to) }
      :pack(tuple, items) if counts_tuples => for index, item in items {
        copies.add(item, tuple, :into_tuple(index))
      }
      :take_item(to, from, index) if counts_tuples => copies.add(from, to, :out_of_tuple(index))
      :manage(slot) if counts_tuples => managers.push(slot)
      :assign(to, from) => copies.add(from, to)
      :enter(call) => {
        copies.add(graph.body(call.callee).result, call.result)
        for given in call.bindings { copies.add(given.argument, given.parameter) }
      }
      else => {}
    }
  }

  managed = copies.reached_by(managers)
  if managed.is_empty() { return copies }
  for edge in graph.edges {
    if edge.action is :wrap(to, from) and managed.has(from) { copies.add(from, to) }
  }

  copies
}

fn Copies.add(edit self, from: Slot, to: Slot, packing: Packing = :whole) {
  @targets.get_or_insert(from, []).push((to, packing))
}

// The slots that the values in these may get to.
pub fn Copies.reached_by(self, sources: [Slot]) -> Set<Slot> {
  Set.of(@spots_reached_by(sources, _ => false).map(spot => spot.slot))
}

pub fn Copies.spots_reached_by(self, sources: [Slot], is_barred: fn(Slot) -> Bool) -> Set<Spot> {
  var waiting = sources.map(slot => Spot { slot }), found = Set<Spot>()
  while waiting.pop() is some(spot) {
    if is_barred(spot.slot) or not found.add(spot) { continue }
    for (slot, packing) in @targets.get(spot.slot) else continue {
      match packing {
        :whole => waiting.push(Spot { slot, item: spot.item })
        :into_tuple(index) => if spot.item is none { waiting.push(Spot { slot, item: index }) }
        :out_of_tuple(index) => if spot.item == index { waiting.push(Spot { slot }) }
      }
    }
  }

  found
}
