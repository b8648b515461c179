// Works out which keepers each function may be lent, and whether all its callers are followed.
import /src/python/library
import /src/trace/names { Names, Slot, UnitId }
import ./copies { Copies }
import ./graph { Action, Graph, IndirectUse, KeeperKind, Loan, Method }

// The kinds of keeper that each slot may hold, by itself or in a tuple.
pub fn find_keepers(edit graph: Graph, names: Names) {
  var sources = Map<KeeperKind, List<Slot>>()
  for edge in graph.edges {
    if edge.action is :keeping(:make(slot, kind)) { sources.get_or_insert(kind, []).push(slot) }
  }

  if sources.is_empty() { return }
  var selves = Map<Slot, KeeperKind>()
  for variable in names.variables {
    if names.class_with_self(variable.slot) is some(class) and graph.classes.has(class) {
      sources.get_or_insert(:object(class), []).push(variable.slot)
      selves[variable.slot] = :object(class)
    }
  }

  copies = Copies(graph, counts_tuples: true)
  for kind, slots in sources {
    // A call is only dispatched to the method of its receiver's own class.
    spots = copies.spots_reached_by(slots, slot => selves.get(slot) is some(own) and own != kind)
    for spot in spots {
      graph.keepers.get_or_insert(spot.slot, []).push_unique((kind, spot.item is not none))
    }
  }
}

// It needs to know what each function touches.
pub fn mark(edit graph: Graph, names: Names) {
  if graph.keepers.is_empty() and not graph.has_loggers() { return }
  mark_lent(edit graph, names)

  called = Set.of(graph.passed_calls.map(passed => passed.call.callee))
  hidden = hidden_units(graph, names)
  escaped = escaped_classes(graph, names, hidden)
  for id: UnitId, unit in names.units {
    parent = unit.parent else continue
    is_own_method = graph.classes.has(parent)
    is_escaped = escaped.has(parent) and not graph.is_constructor(names, id)
    if is_escaped and library.is_with_method(unit.node.word()) {
      graph.indirect_uses.push(IndirectUse { unit: id, line: unit.node.line })
    }

    is_balanced = called.has(id) and is_undone_by_exit(names, id, parent)
    is_hidden = hidden.has(id) or (is_escaped and not is_balanced)
    edit body = graph.bodies[Int(id)]
    body.may_be_repeated = is_hidden or not called.has(id)

    // A method that's never called opens nothing for the objects that the script makes.
    body.has_unseen_lenders = is_hidden or not (called.has(id) or is_own_method)
  }
}

// A parameter or an outer variable is lent a keeper of each kind that it may hold.
fn mark_lent(edit graph: Graph, names: Names) {
  var inputs = graph.bodies.map(body => body.touches.keys())
  for variable in names.variables {
    if variable.sources.any(source => source is :parameter(_) | :receiver(_)) {
      inputs[Int(variable.slot.owner)].push(variable.slot)
    }
  }

  for number, slots in inputs {
    for slot in slots {
      for (kind, is_in_tuple) in graph.keepers.get(slot) else continue {
        is_certain = Int(slot.owner) != number or names.class_with_self(slot) is not none
        if not is_in_tuple {
          graph.bodies[number].lent.push(Loan { slot, kind, is_certain })
        }
      }
    }
  }
}

// Those that may be called out of sight, even if no followed object goes there.
fn hidden_units(graph: Graph, names: Names) -> Set<UnitId> {
  mentioned = Set.of(graph.mentions.flat_map(mention => mention.names))
  var hidden = Set.of(graph.indirect_uses.map(use => use.unit)).union(graph.exported)
  for id: UnitId, unit in names.units {
    parent = unit.parent else continue
    if names.units[parent].node.kind != :class_def { continue }
    needs_no_object = unit.node.optional("decorator_list") is not none
    if not graph.classes.has(parent) or (needs_no_object and mentioned.has(unit.node.word())) {
      hidden.add(id)
    }
  }

  hidden
}

// The classes of which an object may get to code that isn't followed, which may call any method.
fn escaped_classes(graph: Graph, names: Names, hidden: Set<UnitId>) -> Set<UnitId> {
  var escaped = Set<UnitId>()
  for edge in graph.edges {
    for slot in operands(edge.action) {
      for (kind, is_in_tuple) in graph.keepers.get(slot) else continue {
        if kind is :object(class) and lets_out(graph, edge.action, class, is_in_tuple) {
          escaped.add(class)
        }
      }
    }
  }

  for slot, kinds in graph.keepers {
    owner = names.units[slot.owner]
    is_result = slot == graph.body(slot.owner).result
    for (kind, _) in kinds {
      :object(class) = kind else continue
      is_other_method =
        owner.parent is some(parent) and parent != class and graph.classes.has(parent)
      if owner.node.kind == :class_def
          or (is_result and (hidden.has(slot.owner) or is_other_method)) {
        escaped.add(class)
      }
    }
  }

  escaped
}

// The slots whose keeper the action may put out of sight.
fn operands(action: Action) -> List<Slot> {
  match action {
    :escape(slot, _) | :export(slot) | :spill(slot) | :take_item(_, slot, _) => [slot]
    :keeping(:expose(slot, _) | :borrow(slot) | :use_member(slot, _, _)) => [slot]
    :keeping(:fail_to_keep(store)) => [store.value]
    :pack(_, items) => items
    else => []
  }
}

fn lets_out(graph: Graph, action: Action, class: UnitId, is_in_tuple: Bool) -> Bool {
  shape = graph.shape(class)
  match action {
    :pack(_, _) => is_in_tuple
    :spill(_) | :keeping(:borrow(_)) => is_in_tuple or not shape.is_quiet
    :take_item(_, _, _) => not is_in_tuple and not shape.is_quiet
    :keeping(:use_member(_, name, dispatched)) => {
      used: List<Text> = if name == library.with_exit { [name, "close"] } else { [name] }
      used.any(each => shape.is_used_by(each) and not dispatched.has(Method { class, name: each }))
    }
    else => true
  }
}

// A `with` that's out of sight runs the same __enter__ and __exit__ as one that's followed.
fn is_undone_by_exit(names: Names, unit: UnitId, class: UnitId) -> Bool {
  name = names.units[unit].node.word()
  name is "__enter__" | "__aenter__"
    and names.method(class, name.replace("enter", "exit")) is some(exit)
    and names.units[exit].node.has_word("close")
}
