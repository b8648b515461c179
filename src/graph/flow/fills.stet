part of flow

// Finds the parameters that their own function's body may fill or empty.
fn Builder.find_filled_parameters(edit self, node: Node) {
  if filled_by(node) is some(collection) { @filled.extend(@parameters_behind(collection)) }
  for child in node.children { @find_filled_parameters(child) }
}

// The collection that this may fill or empty. A method counts wherever it's named.
fn filled_by(node: Node) -> Node? {
  match node.kind {
    :attribute if library.is_mutator(node.word()) => node.child("value")
    :call
      if filled_by(node.child("func")) is some(class) and class.word() is "list" | "dict" | "set" =>
        node.optional("args")
    :subscript if node.word() != "Load" => node.child("value")
    :aug_assign if makes_collection(node.child("value")) => node.child("target")
    else => none
  }
}

// The parameters whose argument this expression may be, under any name.
fn Builder.parameters_behind(self, expression: Node) -> List<Slot> {
  var found = List<Slot>(), seen = Set<Slot>(), waiting: List<Node> = [expression]
  while waiting.pop() is some(node) {
    if node.kind is :bool_op | :if_exp {
      waiting.append(node.children.filter(child => child.field != "test"))
    }

    slot = @names.variable_of(node) else continue
    is_new = seen.add(slot)
    for source in @names.variables[slot.number].sources {
      match source {
        :assigned(value) | :item(value) => if is_new { waiting.push(value) }
        // Once it has been assigned to, as in `rows = list(rows)`, it's no longer the argument.
        :parameter(_) | :receiver(_) => if not @names.is_surely_bound(node, slot) {
          found.push(slot)
        }
        else => {}
      }
    }
  }

  found
}
