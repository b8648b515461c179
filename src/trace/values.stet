// What each expression may be, whichever route is taken, as far as keeping files goes. This only
// chooses what's worth following. A route that meets something that was missed here raises a doubt.
//
// It goes forward, from where a value is made. DESIGN.md compares it with the three other walks.
import /src/python/library
import /src/syntax/tree { Node }
import ./meanings { Meanings }
import ./names { Names, Slot, UnitId }

// A tuple has the sorts of its items.
pub type Sort =
  | file
  | object(class: UnitId)
  | collection(made_at: Int, is_dict: Bool)
  | logger(LoggerName)

// The root logger's name is empty.
pub type LoggerName = fixed(Text) | computed(at: Int)

// Somewhere that a value can be. Attributes are only told apart by name. origins.stet uses these
// too, apart from `node`, since it keeps the expression itself.
pub type Cell = variable(Slot) | result(UnitId) | attribute(Text) | node(id: Int)

pub type Values {
  sorts: Map<Cell, Set<Sort>> = Map(),
  stores: List<Store> = [],
  insertions: List<Insertion> = [],
  collections: Map<Int, Text> = Map(),
  closed: List<Cell> = [],  // what a loop that closes something may go over
}

// An assignment to an attribute.
data Store { target: Node, value: List<Cell> }

data Insertion { collection: List<Cell>, value: List<Cell> }

type Solver {
  names: read Names,
  meanings: read Meanings,
  imported: Set<Text>,
  values: Values = Values {},
  flows: Map<Cell, List<Cell>> = Map(),
  calls: Map<Cell, List<(Text, Node)>> = Map(),  // the methods that are called on each cell
  waiting: List<(Cell, Sort)> = [],
}

pub fn Values.new(names: Names, meanings: Meanings) -> Values {
  var solver = Solver { names, meanings, imported: names.imported_words() }
  for variable in names.variables {
    if names.class_with_self(variable.slot) is some(class) {
      solver.add(:variable(variable.slot), :object(class))
    }

    if names.units[variable.slot.owner].node.kind == :class_def { continue }
    for source in variable.sources {
      if source is :assigned(value) | :item(value) { solver.note_collection(value, variable.name) }
    }
  }

  solver.visit(names.units[0].node, UnitId.at(names.units, 0))
  while solver.waiting.pop() is some((cell, sort)) { solver.spread(cell, sort) }
  solver.values
}

pub fn Values.of(self, names: Names, node: Node) -> List<Sort> { @in_cells(cells_of(names, node)) }

pub fn Values.loggers_in(self, names: Names, node: Node) -> List<LoggerName> {
  @of(names, node).filter_map(sort => if sort is :logger(name) { name } else { none })
}

pub fn Values.has_files(self) -> Bool { @sorts.any((_, sorts) => sorts.has(:file)) }

// The targets that may be given a file.
pub fn Values.file_targets(self) -> List<Node> {
  @stores.filter(store => @in_cells(store.value).has(:file)).map(store => store.target)
}

// The lists and dicts that are made in a variable and may be given a file, with that variable.
pub fn Values.file_collections(self) -> Map<Int, Text> {
  var found = Set<Int>()
  for insertion in @insertions {
    if not @in_cells(insertion.value).has(:file) { continue }
    for sort in @in_cells(insertion.collection) {
      if sort is :collection(id, _) { found.add(id) }
    }
  }

  // One that's closed beside them counts too, or a step of its loop could fail.
  if not found.is_empty() {
    for sort in @in_cells(@closed) {
      if sort is :collection(id, _) { found.add(id) }
    }
  }

  Map.of(found.keys(), id => (id, @collections.get(id) else panic("it was noted")))
}

fn Values.in_cells(self, cells: [Cell]) -> List<Sort> {
  Set.of(cells.flat_map(cell => @sorts.get(cell)?.keys() else [])).keys()
}

fn cells_of(names: Names, node: Node) -> List<Cell> {
  match node.kind {
    :identifier => if names.slot(node, node.word()) is some(slot) { [:variable(slot)] } else { [] }
    :attribute if library.is_inner_file(node.word()) =>
      cells_of(names, node.child("value")) + [:attribute(node.word())]
    :attribute => [:attribute(node.word())]
    :named_expr | :await => cells_of(names, node.child("value"))
    :subscript if node.child("slice").words is ["int", _] => cells_of(names, node.child("value"))
    :tuple | :bool_op | :if_exp =>
      node.children.filter(child => child.field != "test").flat_map(child => cells_of(names, child))
    :call | :list | :dict | :list_comp | :dict_comp => [:node(node.id)]
    else => []
  }
}

fn Solver.note_collection(edit self, node: Node, variable: Str) {
  is_empty_call = node.children is [callee]
    and node.kind == :call
    and @meanings.external_name(@names, callee) is some("list" | "dict")
  if node.kind is not :list | :dict | :list_comp | :dict_comp and not is_empty_call { return }
  @values.collections[node.id] = variable
  @add(:node(node.id), :collection(node.id, makes_dict(node)))
  for item in node.children {
    if item.field is "elts" | "elt" | "values" | "value" { @insert(node, cells_of(@names, item)) }
  }
}

fn Solver.note_closed(edit self, node: Node) {
  @values.closed.append(cells_of(@names, node))
  for child in node.children { @note_closed(child) }
}

pub fn makes_collection(node: Node) -> Bool {
  node.kind is :list | :dict | :set | :list_comp | :dict_comp | :set_comp
    or (node.kind == :call and library.is_collection_class(node.child("func").word()))
}

pub fn makes_dict(collection: Node) -> Bool {
  collection.kind is :dict | :dict_comp or collection.optional("func")?.word() == "dict"
}

fn Solver.insert(edit self, collection: Node, value: [Cell]) {
  @values.insertions.push(Insertion { collection: cells_of(@names, collection), value: copy value })
}

fn Solver.visit(edit self, node: Node, unit: UnitId) {
  match node.kind {
    :assign | :ann_assign | :named_expr => if node.optional("value") is some(value) {
      for target in node.children {
        if target.field is "targets" | "target" { @assign(target, cells_of(@names, value)) }
      }
    }
    :with_item => if node.optional("optional_vars") is some(target) {
      manager = node.child("context_expr")
      @assign(target, cells_of(@names, manager) + [:node(node.id)])
      for name in ["__enter__", "__aenter__"] { @call_method(manager, name, node) }
    }
    :return_stmt => for value in node.children { @connect(cells_of(@names, value), :result(unit)) }
    :lambda => @connect(cells_of(@names, node.child("body")), :result(@names.unit_of(node)))
    :call => @visit_call(node)
    :for_stmt
      if node.all("body") is [only] and only.kind == :expression and only.has_word("close") =>
        @note_closed(node.child("iter"))
    :list_comp if node.child("elt").has_word("close") => @note_closed(node.child("generators"))
    else => {}
  }

  inner = @names.unit_inside(node, unit)
  for child in node.children { @visit(child, inner) }
}

fn Solver.assign(edit self, target: Node, value: [Cell]) {
  match target.kind {
    :identifier => for cell in cells_of(@names, target) { @connect(value, cell) }
    :tuple | :list => for item in target.children { @assign(item, value) }
    :attribute => {
      @connect(value, :attribute(target.word()))
      @values.stores.push(Store { target, value: copy value })
    }
    :subscript => @insert(target.child("value"), value)
    else => {}
  }
}

fn Solver.visit_call(edit self, call: Node) {
  callee = call.child("func")
  for meaning in @meanings.of(@names, callee) {
    match meaning {
      :function(unit) => @call(call, unit, 0)
      :method(unit) => @call(call, unit, 1)
      :external("logging.getLogger") => @add(:node(call.id), :logger(logger_name(@names, call)))
      :external(name) => match library.behavior(name) {
        some(:opens(_)) => @add(:node(call.id), :file)
        some(:wraps | :manages) => for given in call.children {
          value = if given.kind == :keyword { given.child("value") } else { given }
          if given.field != "func" { @connect(cells_of(@names, value), :node(call.id)) }
        }
        else => {}
      }
      else => {}
    }
  }

  if @meanings.class_named(@names, callee) is some(class) {
    @add(:node(call.id), :object(class))
    if @names.method(class, "__init__") is some(unit) { @call(call, unit, 1) }
  }

  if callee.kind != :attribute { return }
  (object, name) = (callee.child("value"), callee.word())
  @call_method(object, name, call)
  if name == "append" and call.all("args") is [item] { @insert(object, cells_of(@names, item)) }
  if library.role_of(name) == :gives_same_file {
    @connect(cells_of(@names, object), :node(call.id))
  }

  if name == "open" or library.method_opener(name, call.all("args").size, @imported) is not none {
    @add(:node(call.id), :file)
  }
}

fn logger_name(names: Names, call: Node) -> LoggerName {
  given =
    call.optional("args") else call.optional("keywords")?.child("value") else return :fixed("")
  match (given.kind, given.words) {
    (:constant, ["None"] | ["str", "root"]) => :fixed("")
    (:constant, ["str", name]) => :fixed(name)
    (:identifier, ["__name__", _]) if names.slot(given, "__name__") is none => :fixed("__main__")
    else => :computed(call.id)
  }
}

fn Solver.call_method(edit self, object: Node, name: Str, call: Node) {
  for cell in cells_of(@names, object) { @calls.get_or_insert(cell, []).push((name, call)) }
}

// The call's first argument goes to the parameter at `first`.
fn Solver.call(edit self, call: Node, unit: UnitId, first: Int) {
  @connect([:result(unit)], :node(call.id))
  for (slot, value) in @names.arguments_for(call, unit, first) {
    @connect(cells_of(@names, value), :variable(slot))
  }
}

fn Solver.connect(edit self, sources: [Cell], to: Cell) {
  for from in sources { @flows.get_or_insert(from, []).push(to) }
  for sort in @values.in_cells(sources) { @add(to, sort) }
}

fn Solver.add(edit self, cell: Cell, sort: Sort) {
  // What's in an attribute keeps no file that's followed.
  if cell is :attribute(_) and sort is :object(_) | :collection(_, _) { return }
  if @values.sorts.get_or_insert(cell, Set()).add(sort) { @waiting.push((cell, sort)) }
}

fn Solver.spread(edit self, cell: Cell, sort: Sort) {
  for to in copy (@flows.get(cell) else []) { @add(to, sort) }
  :object(class) = sort else return
  for (name, call) in copy (@calls.get(cell) else []) {
    unit = @names.method(class, name) else continue
    @call(
      call,
      unit,
      if names.is_decorated_as(@names.units[unit].node, "staticmethod") { 0 } else { 1 },
    )
  }
}
