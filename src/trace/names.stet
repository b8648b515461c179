// Python's scoping rules: which variable each name refers to, and what gets bound to it.
import /src/python/library
import /src/syntax/tree { Node }

// A body of code that runs as a unit: the script's top level, a def, a lambda or a class body.
pub type UnitId = index of Names.units
pub data Unit { node: Node, parent: UnitId?, is_generator: Bool = false }

// A place that holds a value. A variable's number is its position in `Names.variables`, and the
// numbers after those are for temporary values.
pub data Slot { number: Int, owner: UnitId }

pub type Source =
  | imported(Text)   // a full name, such as "os.path"
  | defined(UnitId)  // by def or class
  | assigned(Node)
  | item(Node)  // of a tuple or a list that's written out, by a `for` or an unpacking
  | parameter(Node)
  | receiver(class: UnitId)  // a method's self
  | deleted                  // by `del`, or at the end of a handler
  | other

pub data Variable {
  name: Text,
  slot: Slot,
  sources: List<Source> = [],
  // by another unit, in place or through `global` or `nonlocal`
  is_changed_elsewhere: Bool = false,
  is_assigned_in_passing: Bool = false,  // by a `:=`
}

type ScopeId = index of Names.scopes

type Scope {
  unit: UnitId,
  parent: ScopeId?,
  is_comprehension: Bool = false,  // It has its own variables, but runs as part of its unit.
  variables: Map<Text, Slot> = Map(),
  globals: Set<Text> = Set(),
  nonlocals: Set<Text> = Set(),
}

type Binding { scope: ScopeId, name: Text, source: Source }

// The methods that an object of one of the script's classes may get from another class, going by
// all the scripts.
pub data Kin { elsewhere: Set<(UnitId, Text)> = Set() }

pub type Names {
  pub readonly units: List<Unit> = [],
  pub readonly variables: List<Variable> = [],
  pub readonly star_imports: List<Text> = [],
  scopes: List<Scope> = [],
  scope_by_node: Map<Int, ScopeId> = Map(),
  unit_by_node: Map<Int, UnitId> = Map(),
  members: Map<Text, List<Slot>> = Map(),  // every class's variables, by name
  mixins: Set<Text> = Set(),               // the names of bases that come before another
  kin: Kin,
  items_by_target: Map<Int, List<Node>> = Map(),
  nonlocal_bindings: List<Binding> = [],
  changed_in_place: List<(ScopeId, Text)> = [],
}

pub fn Names.new(root: Node, take kin: Kin = Kin {}) -> Names {
  var names = Names { kin }
  top = names.add_unit(root, none)
  for child in root.children { names.visit(child, top) }

  // The variable that a `nonlocal` refers to may be bound later in the text.
  for binding in replace(edit names.nonlocal_bindings, []) {
    slot = names.look_up(binding.scope, binding.name) else continue
    names.variables[slot.number].sources.push(binding.source)
    names.variables[slot.number].is_changed_elsewhere = true
  }

  for (scope, name) in replace(edit names.changed_in_place, []) {
    slot = names.look_up(scope, name) else continue
    if slot.owner != names.scopes[scope].unit {
      names.variables[slot.number].is_changed_elsewhere = true
    }
  }

  names
}

// The variable that `name` means at this node. It's none for a built-in.
pub fn Names.slot(self, node: Node, name: Str) -> Slot? {
  @look_up(@scope_by_node.get(node.id) else panic("every node with a name was visited"), name)
}

// The variable that the node names, if it's an identifier and not a built-in.
pub fn Names.variable_of(self, node: Node) -> Slot? {
  if node.kind == :identifier { @slot(node, node.word()) } else { none }
}

// Whether the variable plainly has a value at this use: an earlier statement of an enclosing block
// gives it one, or an enclosing `for` does.
pub fn Names.is_surely_bound(self, use: Node, slot: Slot) -> Bool {
  if @variables[slot.number].sources.any(source => source is :deleted) { return false }

  var parent = @units[slot.owner].node
  while parent.children.find_last_where(child => child.id <= use.id) is some(index) {
    field = parent.children[index].field
    is_bound = parent.children[..index].any(earlier => {
      (earlier.field == field or (earlier.field == "target" and field == "body"))
        and binds(earlier, @variables[slot.number].name)
    })

    if is_bound { return true }
    parent = parent.children[index]
  }

  false
}

fn binds(node: Node, name: Str) -> Bool {
  match node.kind {
    :identifier => node.words == [name, "Store"]
    _ if node.kind.is_definition() => node.word() == name
    :import_stmt | :import_from => node.children.any(alias => bound_name(alias) == name)
    :assign | :tuple | :list => node.children.any(child => binds(child, name))
    else => false
  }
}

pub fn Names.unit_of(self, definition: Node) -> UnitId {
  @unit_by_node.get(definition.id) else panic("every definition was visited")
}

// The unit that a walk is in once it goes into this node, from the `outer` one.
pub fn Names.unit_inside(self, node: Node, outer: UnitId) -> UnitId {
  if node.kind.is_definition() { @unit_of(node) } else { outer }
}

// The variable that a class's body gives this name, unless another class may override it: one that
// has a base, and so may be its subclass, one that's mixed in before another, or one of its kin.
pub fn Names.member(self, class: UnitId, name: Str) -> Slot? {
  slots = try @members.get(name)
  if @kin.elsewhere.has((class, name)) { return none }
  is_overridden = slots.any(slot => {
    other = @units[slot.owner].node
    slot.owner != class and (other.optional("bases") is not none or @mixins.has(other.word()))
  })

  if is_overridden { none } else { slots.first_where(slot => slot.owner == class) }
}

// The function that a class's own body defines by this name, if it binds the name to nothing else.
pub fn Names.method(self, class: UnitId, name: Str) -> UnitId? {
  slot = try (try @members.get(name)).first_where(slot => slot.owner == class)
  [:defined(unit)] = @variables[slot.number].sources else return none
  if @units[unit].node.kind == :class_def { none } else { unit }
}

// The class whose method has this variable as its `self`.
pub fn Names.class_with_self(self, slot: Slot) -> UnitId? {
  [:receiver(class)] = @variables[slot.number].sources else return none
  if is_decorated_as(@units[slot.owner].node, "classmethod") { none } else { class }
}

pub fn Names.has_member(self, name: Str) -> Bool {
  @members.has(name) or @kin.elsewhere.any(((_, other)) => other == name)
}

// Each part of each name that's imported.
pub fn Names.imported_words(self) -> Set<Text> {
  var imported = @star_imports
  for variable in @variables {
    for source in variable.sources {
      if source is :imported(name) { imported.push(name) }
    }
  }

  Set.of(imported.flat_map(name => name.split('.').map(part => "{part}")))
}

pub fn Unit.name(self) -> Text {
  match @node.kind {
    :module => "the script"
    :lambda => "the lambda"
    :class_def => "class {@node.word()}"
    else => "{@node.word()}()"
  }
}

pub fn Unit.positional_parameters(self) -> List<Node> {
  @node.child("args").all("posonlyargs") + @node.child("args").all("args")
}

// Each parameter that has a default value, with that value.
pub fn Unit.defaults(self) -> List<(Node, Node)> {
  signature = @node.optional("args") else return []
  positional = signature.all("defaults")
  parameters = @positional_parameters().last_items(positional.size) + signature.all("kwonlyargs")
  given = positional + signature.all("kw_defaults")
  List
    .filled_by(given.size, index => (parameters[index], given[index]))
    .filter(((_, default)) => default.kind != :missing)
}

// The parameter that gets an argument. It's none if that goes to *args or **options.
pub fn Unit.parameter_for(self, position: Int, keyword: Text?) -> Node? {
  name = keyword else return @positional_parameters().get(position)
  signature = @node.child("args")
  (signature.all("args") + signature.all("kwonlyargs")).first_where(each => each.word() == name)
}

// Each parameter that a call gives an argument, with that argument. The first goes to the parameter
// at `first`.
pub fn Names.arguments_for(self, call: Node, unit: UnitId, first: Int) -> List<(Slot, Node)> {
  var found = List<(Slot, Node)>()
  for index, given in call.all("args") + call.all("keywords") {
    keyword: Text? = if given.kind == :keyword { given.word() } else { none }
    parameter = @units[unit].parameter_for(first + index, keyword) else continue
    slot = @slot(parameter, parameter.word()) else continue
    found.push((slot, if given.kind == :keyword { given.child("value") } else { given }))
  }

  found
}

fn Names.look_up(self, start: ScopeId, name: Str) -> Slot? {
  var id = start
  loop {
    scope = @scopes[id]
    if scope.globals.has(name) { return @scopes[0].variables.get(name) }

    // The functions in a class don't see its variables.
    is_hidden =
      id != start and not scope.is_comprehension and @units[scope.unit].node.kind == :class_def
    if not is_hidden and scope.variables.get(name) is some(slot) { return slot }
    id = try scope.parent
  }
}

fn Names.add_unit(edit self, node: Node, parent: ScopeId?) -> ScopeId {
  @units.push(Unit { node, parent: parent.map(id => @scopes[id].unit) })
  unit = UnitId.at(@units, @units.size - 1)
  @unit_by_node[node.id] = unit
  @add_scope(Scope { unit, parent })
}

fn Names.add_scope(edit self, take scope: Scope) -> ScopeId {
  @scopes.push(scope)
  ScopeId.at(@scopes, @scopes.size - 1)
}

fn Names.bind(edit self, scope: ScopeId, name: Str, take source: Source) {
  if @scopes[scope].nonlocals.has(name) {
    return @nonlocal_bindings.push(Binding { scope, name, source })
  }

  home = if @scopes[scope].globals.has(name) { ScopeId.at(@scopes, 0) } else { scope }
  fresh = Slot { number: @variables.size, owner: @scopes[home].unit }
  slot = @scopes[home].variables.get_or_insert(name, fresh)
  if slot == fresh {
    @variables.push(Variable { name, slot })
    if @units[slot.owner].node.kind == :class_def { @members.get_or_insert(name, []).push(slot) }
  }

  @variables[slot.number].sources.push(source)
  if home != scope { @variables[slot.number].is_changed_elsewhere = true }
}

fn Names.visit(edit self, node: Node, scope: ScopeId) {
  @scope_by_node[node.id] = scope
  @pair_items(node)
  match node.kind {
    _ if node.kind.is_definition() => return @visit_definition(node, scope)
    :list_comp | :set_comp | :dict_comp | :generator_exp => return @visit_comprehension(node, scope)
    :assign | :ann_assign | :named_expr => return @visit_assignment(node, scope)
    :import_stmt | :import_from => return @visit_import(node, scope)
    :yield | :yield_from => @units[@scopes[scope].unit].is_generator = true
    :global => @scopes[scope].globals.extend(node.words)
    :nonlocal => @scopes[scope].nonlocals.extend(node.words)
    :parameter => @bind(scope, node.word(), :parameter(node))
    :identifier if node.words.last() == "Del" => @bind(scope, node.word(), :deleted)
    :identifier if @items_by_target.has(node.id) => {
      for item in @items_by_target.swap_remove(node.id) else [] {
        @bind(scope, node.word(), :item(item))
      }
    }
    :identifier => if node.words.last() != "Load" { @bind(scope, node.word(), :other) }
    :attribute | :subscript => if node.words.last() != "Load" or library.is_mutator(node.word()) {
      var root = node
      while root.kind is :attribute | :subscript { root = root.child("value") }
      if root.kind == :identifier { @changed_in_place.push((scope, root.word())) }
    }
    :except_handler => for name in node.words { @bind(scope, name, :deleted) }
    :match_as | :match_star | :match_mapping => {
      for name in node.words { @bind(scope, name, :other) }
    }
    else => {}
  }

  for child in node.children { @visit(child, scope) }
}

// Notes what each target gets in `for x in a, b` or `x, y = a, b`.
fn Names.pair_items(edit self, node: Node) {
  if node.kind is not :for_stmt | :comprehension | :assign { return }
  items = written_items(node.optional("iter") else node.child("value")) else return
  if node.optional("target") is some(target) { @items_by_target[target.id] = items }
  for target in node.all("targets") {
    parts = written_items(target) else continue
    if parts.size != items.size { continue }
    for index, part in parts { @items_by_target[part.id] = [items[index]] }
  }
}

fn written_items(node: Node) -> List<Node>? {
  is_plain = not node.children.is_empty() and node.children.all(item => item.kind != :starred)
  if node.kind is :tuple | :list and is_plain { node.children } else { none }
}

fn Names.visit_definition(edit self, node: Node, outer: ScopeId) {
  inner = @add_unit(node, outer)
  if node.kind != :lambda { @bind(outer, node.word(), :defined(@unit_of(node))) }
  bases = node.all("bases")
  for index in 1..bases.size { @mixins.add(bases[index - 1].word()) }

  for child in node.children {
    if child.kind == :arguments {
      // Default values are worked out where the function is defined.
      for part in child.children {
        @visit(part, if part.kind == :parameter { inner } else { outer })
      }
    } else {
      @visit(child, if child.field == "body" { inner } else { outer })
    }
  }

  class = @scopes[outer].unit
  if @units[class].node.kind == :class_def and receiver_of(node) is some(first) {
    edit sources = @variables[(@slot(first, first.word()) else return).number].sources
    sources.retain(source => source is not :parameter(_))
    sources.push(:receiver(class))
  }
}

fn receiver_of(method: Node) -> Node? {
  if not method.kind.is_function() or is_decorated_as(method, "staticmethod") { return none }

  method.child("args").optional("posonlyargs") else method.child("args").optional("args")
}

pub fn is_decorated_as(definition: Node, name: Str) -> Bool {
  definition.all("decorator_list").any(decorator => decorator.word() == name)
}

fn Names.visit_comprehension(edit self, node: Node, outer: ScopeId) {
  inner = @add_scope(Scope { unit: @scopes[outer].unit, parent: outer, is_comprehension: true })
  first = node.child("generators")
  for part in first.children {
    @visit(part, if part.field == "iter" { outer } else { inner })
  }

  for child in node.children {
    if child.id != first.id { @visit(child, inner) }
  }
}

fn Names.visit_assignment(edit self, node: Node, scope: ScopeId) {
  // A `:=` in a comprehension binds outside it.
  var home = scope
  while @scopes[home].is_comprehension and @scopes[home].parent is some(parent) { home = parent }

  value = node.optional("value")
  for child in node.children {
    if child.kind == :identifier and child.words.last() == "Store" and value is some(assigned) {
      @scope_by_node[child.id] = home
      @bind(home, child.word(), :assigned(assigned))
      if node.kind == :named_expr and @look_up(home, child.word()) is some(slot) {
        @variables[slot.number].is_assigned_in_passing = true
      }
    } else {
      @visit(child, scope)
    }
  }
}

fn Names.visit_import(edit self, node: Node, scope: ScopeId) {
  for alias in node.children {
    @scope_by_node[alias.id] = scope
    if alias.word() == "*" {
      @star_imports.push(node.word())
    } else if node.kind == :import_from {
      @bind(scope, bound_name(alias), :imported("{node.word()}.{alias.word()}"))
    } else {
      module = if alias.words.size == 2 { alias.word() } else { bound_name(alias) }
      @bind(scope, bound_name(alias), :imported(module))
    }
  }
}

// `import a.b` binds a, and `import a.b as c` binds c.
pub fn bound_name(alias: Node) -> Str { (alias.words.last() else "").cut('.').0 }
