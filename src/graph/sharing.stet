// Works out which variables a function can reach outside itself: globals, and those of the
// functions around it.
import /src/trace/names { Names, Slot, UnitId }
import ./copies { Copies }
import ./custody
import ./graph { Action, Edge, Graph }
import ./raids

pub fn mark(edit graph: Graph, names: Names) {
  custody.find_keepers(edit graph, names)
  var callers = Map<UnitId, Set<UnitId>>(), waiting = List<(UnitId, Slot)>()
  (tuples, keepers) = (may_hold_tuples(graph), Set.of(graph.keepers.keys()))
  for edge in graph.edges {
    if edge.action is :enter(call) { callers.get_or_insert(call.callee, Set()).add(edge.unit) }
    for slot in touched(graph, edge.action, tuples, keepers) {
      if slot.owner == edge.unit { continue }
      waiting.push((edge.unit, slot))
      if keepers.has(slot) and not leaves_items(graph, edge, slot) { graph.emptiable.add(slot) }
    }
  }

  // What a function touches, its callers touch too.
  while waiting.pop() is some((unit, slot)) {
    edit touches = graph.bodies[Int(unit)].touches
    if slot.owner == unit or touches.has(slot) { continue }
    touches.add(slot)
    for caller in callers.get(unit) else continue { waiting.push((caller, slot)) }
  }

  used_indirectly = Set.of(graph.indirect_uses.map(use => use.unit))
  for id: UnitId, unit in names.units {
    parent = unit.parent else continue
    is_method = names.units[parent].node.kind == :class_def
    if callers.has(id) and not used_indirectly.has(id) and not is_method { continue }

    graph.bodies[Int(id)].has_unseen_callers = true
    for slot in graph.bodies[Int(id)].touches { graph.exposed[slot] = id }
  }

  // A class's variables outlive its body, as attributes.
  for variable in names.variables {
    owner = variable.slot.owner
    if names.units[owner].node.kind == :class_def {
      graph.exposed[variable.slot] = owner
      graph.emptiable.add(variable.slot)
    }
  }

  custody.mark(edit graph, names)
  raids.mark(edit graph)
}

// The slots whose file the action may close, pass on or replace. Reading or writing to it isn't
// that.
fn touched(graph: Graph, action: Action, tuples: Set<Slot>, keepers: Set<Slot>) -> List<Slot> {
  match action {
    :close(slot, _) | :escape(slot, _) | :fresh(slot) | :take_item(_, slot, _) => [slot]
    :assign(to, from) | :wrap(to, from) => [to, from]
    :spill(slot) if tuples.has(slot) or keepers.has(slot) => [slot]
    :keeping(:keep(store)) => [store.keeper].filter(slot => keepers.has(slot)) + [store.value]
    :keeping(
      :replace(slot, _, _)
        | :fetch(_, slot, _)
        | :unpack(slot)
        | :set_item(slot, _, _)
        | :use_member(slot, _, _)
        | :expose(slot, _)
    ) if keepers.has(slot) => [slot]
    :logging(:add(addition)) => [addition.mark, addition.handler]
    :logging(:remove(handler, _)) => [handler]
    :logging(:unsettle(_)) if graph.any_logger is some(mark) => [mark]
    :logging(:use_caches(_)) if graph.any_cache is some(mark) => [mark]
    :pack(_, items) => items
    :enter(call) => call.bindings.map(binding => binding.argument)
    else => []
  }
}

// Whether the slot only holds collections, and the edge takes nothing out of them. A loop's own
// hold on one doesn't.
fn leaves_items(graph: Graph, edge: Edge, slot: Slot) -> Bool {
  is_collection = graph.keepers.get(slot)?.all(((kind, _)) => kind is :list | :dict) == true
  is_collection and match edge.action {
    :keeping(:keep(store)) => store.keeper == slot
    :keeping(:fetch(_, _, _)) => true
    :assign(to, from) => from == slot
      and graph.exits[edge.to].all(
        next => graph.edges[next].action is :keeping(:borrow(held)) and held == to
      )
    else => false
  }
}

fn may_hold_tuples(graph: Graph) -> Set<Slot> {
  tuples = graph.edges.filter_map(edge => if edge.action is :pack(tuple, _) { tuple } else { none })
  Copies(graph).reached_by(tuples)
}
