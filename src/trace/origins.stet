// Traces an expression's value back to where it may have come from, whichever route is taken. It's
// only built for a script that imports logging.
//
// Where values.stet finds what a value may be, this finds all that it can be, so it also says where
// it lost track. DESIGN.md compares it with the three other walks.
import /src/syntax/tree { Node }
import ./meanings { Meanings }
import ./names { Names, Slot, UnitId }
import ./values { Cell, Values }

pub type Origins {
  by_cell: Map<Cell, List<Node>> = Map(),   // arguments, defaults, and what's returned or stored
  callees: Map<Int, List<UnitId>> = Map(),  // by the call's node
}

// The cells that a value may have passed through, and the expressions that it can't be traced past.
pub data Trace { cells: Set<Cell> = Set(), ends: List<Node> = [] }

type OriginsBuilder {
  names: read Names,
  meanings: read Meanings,
  values: read Values,
  origins: Origins = Origins {},
}

pub fn Origins.new(names: Names, meanings: Meanings, values: Values) -> Origins {
  var builder = OriginsBuilder { names, meanings, values }
  if names.imported_words().has("logging") {
    for id: UnitId, unit in names.units { builder.visit_unit(id, unit.node) }
  }

  builder.origins
}

pub fn Origins.trace(self, names: Names, expression: Node) -> Trace {
  var trace = Trace {}, waiting: List<Node> = [expression]
  while waiting.pop() is some(node) {
    choices = node.choices()
    if not choices.is_empty() {
      waiting.append(choices)
      continue
    }

    cells = @cells_in(names, node)
    if cells.is_empty() and node.words != ["None"] { trace.ends.push(node) }
    for cell in cells {
      if not trace.cells.add(cell) { continue }
      (given, is_all) = @given_to(names, cell)
      waiting.append(given)
      if not is_all { trace.ends.push(node) }
    }
  }

  trace
}

// The script's functions that a call may run. A class's is its __init__.
pub fn Origins.callees_of(self, call: Node) -> [UnitId] { @callees.get(call.id) else [] }

pub fn Origins.given(self, cell: Cell) -> [Node] { @by_cell.get(cell) else [] }

// The cells that this expression itself reads.
pub fn Origins.cells_in(self, names: Names, node: Node) -> List<Cell> {
  match node.kind {
    :identifier => if names.slot(node, node.word()) is some(slot) { [:variable(slot)] } else { [] }
    :attribute => [:attribute(node.word())]
    :call => @callees_of(node)
      .filter(unit => names.units[unit].node.word() != "__init__")
      .map(unit => Cell.result(unit))
    else => []
  }
}

// The expressions that the script gives the cell, and whether those account for its value.
fn Origins.given_to(self, names: Names, cell: Cell) -> (List<Node>, Bool) {
  var given = copy @given(cell)
  var is_all = cell is :variable(_) or not given.is_empty()
  :variable(slot) = cell else return (given, is_all)
  for source in names.variables[slot.number].sources {
    match source {
      :assigned(value) | :item(value) => given.push(value)
      :parameter(_) => if not @by_cell.has(cell) { is_all = false }
      :deleted => {}
      :imported(_) | :defined(_) | :receiver(_) | :other => is_all = false
    }
  }

  (given, is_all)
}

fn OriginsBuilder.give(edit self, cell: Cell, value: Node) {
  @origins.by_cell.get_or_insert(cell, []).push(value)
}

fn OriginsBuilder.visit_unit(edit self, unit: UnitId, node: Node) {
  if node.kind == :lambda { @give(:result(unit), node.child("body")) }
  for (parameter, default) in @names.units[unit].defaults() {
    @give(:variable(@names.slot(parameter, parameter.word()) else continue), default)
  }

  for child in node.children { @visit(child, unit) }
}

fn OriginsBuilder.visit(edit self, node: Node, unit: UnitId) {
  match node.kind {
    _ if node.kind.is_definition() => return
    :return_stmt => for value in node.children { @give(:result(unit), value) }
    :assign | :ann_assign => if node.optional("value") is some(value) {
      for target in node.all("targets") + node.all("target") { @store(target, value, unit) }
    }
    :call => @visit_call(node)
    else => {}
  }

  for child in node.children { @visit(child, unit) }
}

// A class's variables are reached as attributes.
fn OriginsBuilder.store(edit self, target: Node, value: Node, unit: UnitId) {
  is_in_class = @names.units[unit].node.kind == :class_def
  if target.kind == :attribute or (is_in_class and target.kind == :identifier) {
    @give(:attribute(target.word()), value)
  } else if target.kind is :tuple | :list {
    is_paired = value.kind is :tuple | :list and value.children.size == target.children.size
    for index, item in target.children {
      @store(item, if is_paired { value.children[index] } else { target }, unit)
    }
  }
}

fn OriginsBuilder.visit_call(edit self, call: Node) {
  callee = call.child("func")
  var reached = @meanings.of(@names, callee).filter_map(meaning => match meaning {
    :function(unit) => (unit, 0)
    :method(unit) => (unit, 1)
    :class(class) => (try @names.method(class, "__init__"), 1)
    else => none
  })

  if reached.is_empty() and callee.kind == :attribute {
    for sort in @values.of(@names, callee.child("value")) {
      if sort is :object(class) and @names.method(class, callee.word()) is some(unit) {
        reached.push((unit, 1))
      }
    }
  }

  for (unit, first) in reached {
    @origins.callees.get_or_insert(call.id, []).push(unit)
    @bind(call, unit, first)
  }
}

// The call's first argument goes to the parameter at `first`.
fn OriginsBuilder.bind(edit self, call: Node, unit: UnitId, first: Int) {
  for (slot, value) in @names.arguments_for(call, unit, first) { @give(:variable(slot), value) }
}
