// Finds the parameters whose argument a function may fill or empty.
//
// Two callers share the walk, and take it different distances on purpose. `filled_parameters` keeps
// to plain variables in the function's own body, and counts `self`, because the graph applies its
// answer to one argument of one followed call. changes.stet also goes through items, loops and
// further calls, because its answer is for every other name that the collection may have.
import /src/python/library
import /src/syntax/tree { Node }
import ./names { Names, Slot }
import ./values { makes_collection }

// An expression that may be the collection. If it `is_item`, one of its items may be.
pub data Lead { node: Node, is_item: Bool = false }

// It's `is_item` if it's one of the argument's items that's filled or emptied.
pub data Filled { parameter: Slot, is_item: Bool }

// The parameters that their own function's body may fill or empty.
pub fn filled_parameters(names: Names) -> Set<Slot> {
  var found = Set<Slot>()
  visit(names, names.units[0].node, edit found)
  found
}

fn visit(names: Names, node: Node, edit found: Set<Slot>) {
  if filled_by(node) is some(collection) {
    for filled in parameters_behind(names, Lead { node: collection }, Map(), plain_choices) {
      found.add(filled.parameter)
    }
  }

  for child in node.children { visit(names, child, edit found) }
}

fn plain_choices(lead: Lead) -> List<Lead> {
  if lead.node.kind is not :bool_op | :if_exp { return [] }
  lead.node.choices().map(node => Lead { node })
}

// The collection that this may fill or empty. A method counts wherever it's named.
fn filled_by(node: Node) -> Node? {
  match node.kind {
    :attribute if library.is_mutator(node.word()) => node.child("value")
    :call
      if filled_by(node.child("func")) is some(class)
        and library.is_built_in_collection(class.word()) => node.optional("args")
    :subscript if node.word() != "Load" => node.child("value")
    :aug_assign if makes_collection(node.child("value")) => node.child("target")
    else => none
  }
}

// The parameters whose argument the start may be, under any name. A variable leads to what it's
// assigned, and to the items of what it's `looped` over. `further` is called for every lead, and
// gives any others that it leads to.
pub fn parameters_behind(
  names: Names,
  start: Lead,
  looped: Map<Slot, List<Node>>,
  further: fn(Lead) -> List<Lead>,
) -> List<Filled> {
  var found = List<Filled>(), seen = Set<(Slot, Bool)>(), waiting: List<Lead> = [start]
  while waiting.pop() is some(lead) {
    waiting.append(further(lead))
    slot = names.variable_of(lead.node) else continue
    is_first = seen.add((slot, lead.is_item))
    if is_first and not lead.is_item {
      for node in looped.get(slot) else [] { waiting.push(Lead { node, is_item: true }) }
    }

    for source in names.variables[slot.number].sources {
      match source {
        :assigned(node) | :item(node) => if is_first { waiting.push(Lead { ..lead, node }) }
        // Once it has been assigned to, as in `rows = list(rows)`, it's no longer the argument.
        :parameter(_) | :receiver(_) if not names.is_surely_bound(lead.node, slot) =>
          found.push(Filled { parameter: slot, is_item: lead.is_item })
        else => {}
      }
    }
  }

  found
}
