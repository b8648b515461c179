// A raid closes, removes or passes on some of a collection's files. Which ones isn't worked out, so
// a route mustn't show a leak by slipping past it, as by skipping
// `for p in paths: outs[p].close()`. This finds the statements at whose start the doubt has to be
// raised.
import /src/trace/names { Slot, UnitId }
import ./copies { Copies }
import ./graph { Action, EdgeId, Graph, Stretch }

// The edges that matter to a raid, by their slot or their callee.
data Uses {
  takes: Map<Slot, List<Slot>> = Map(),  // the slots that get an item of this one
  of_collection: Map<Slot, List<EdgeId>> = Map(),
  of_item: Map<Slot, List<EdgeId>> = Map(),
  calls: Map<UnitId, List<EdgeId>> = Map(),
}

pub fn mark(edit graph: Graph) {
  if graph.stretches.is_empty() { return }
  (uses, copies) = (uses_in(graph), Copies(graph, counts_tuples: true))
  var raids = Map<(EdgeId, EdgeId), EdgeId>()
  for made: EdgeId, edge in graph.edges {
    :keeping(:make(slot, :list | :dict)) = edge.action else continue
    holders = copies.reached_by([slot]).keys()
    items = copies.reached_by(listed(uses.takes, holders)).keys()
    found = listed(uses.of_collection, holders) + listed(uses.of_item, items)
    for (lookout, raid) in lookouts(graph, uses, found, Set.of(holders + items)) {
      _ = raids.get_or_insert((lookout, made), raid)
    }
  }

  graph.raids = raids
}

fn uses_in(graph: Graph) -> Uses {
  var uses = Uses {}
  for id: EdgeId, edge in graph.edges {
    match edge.action {
      :take_item(to, from, _) | :keeping(:fetch(to, from, :item(_)) | :next_item(to, from, _)) =>
        uses.takes.get_or_insert(from, []).push(to)
      :escape(slot, _) => {
        uses.of_collection.get_or_insert(slot, []).push(id)
        uses.of_item.get_or_insert(slot, []).push(id)
      }
      :keeping(:use_member(slot, _, _)) => uses.of_collection.get_or_insert(slot, []).push(id)
      :close(slot, _) => uses.of_item.get_or_insert(slot, []).push(id)
      :enter(call) => uses.calls.get_or_insert(call.callee, []).push(id)
      else => {}
    }
  }

  uses
}

fn listed<T: Copy>(lists: Map<Slot, List<T>>, slots: [Slot]) -> List<T> {
  slots.flat_map(slot => lists.get(slot) else [])
}

// Each edge that has to raise a doubt, with the raid that it's about. The slots may hold the
// collection or an item of it.
fn lookouts(graph: Graph, uses: Uses, raids: [EdgeId], slots: Set<Slot>) -> List<(EdgeId, EdgeId)> {
  var waiting = raids.reversed().map(raid => (raid, raid)), found = List<(EdgeId, EdgeId)>()
  var seen = Set<UnitId>()
  while waiting.pop() is some((id, raid)) {
    for stretch in stretches_around(graph, Int(id)) {
      head = graph.edges[stretch.first..stretch.head_end else stretch.end else stretch.first]
      is_in_head = Int(id) < stretch.first + head.size
      if stretch.is_loop or is_in_head or head.any(edge => reads(edge.action, slots)) {
        found.append(stretch.lookouts.map(lookout => (lookout, raid)))
      }
    }

    // A call of a helper that raids it is a raid too.
    if not seen.add(graph.edges[id].unit) { continue }
    for call in uses.calls.get(graph.edges[id].unit) else continue {
      if slots.any(slot => graph.call_at(call).involves(graph, slot)) { waiting.push((call, raid)) }
    }
  }

  found
}

fn stretches_around(graph: Graph, edge: Int) -> List<Stretch> {
  var found = List<Stretch>()
  var at = Size.of(graph.stretches.partition_point(stretch => stretch.first <= edge) - 1)
    .map(index => Int(index))
  while at is some(index) {
    stretch = graph.stretches[index]
    if stretch.end is some(end) and edge < end { found.push(stretch) }
    at = stretch.parent
  }

  found
}

fn reads(action: Action, slots: Set<Slot>) -> Bool {
  match action {
    :assume(slot, _) | :is_other_than_file(slot) | :take_item(_, slot, _) => slots.has(slot)
    :keeping(:borrow(slot) | :find(slot, _, _) | :fetch(_, slot, _)) => slots.has(slot)
    :enter(call) => call.bindings.any(binding => slots.has(binding.argument))
    else => false
  }
}
