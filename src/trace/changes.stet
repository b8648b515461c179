// Works out what each step may change under names other than those that it's written with.
import /src/graph/graph { Member, Upset }
import /src/python/library
import /src/syntax/tree { Node }
import ./aliases { Aliases, Alias, reached }
import ./fills { Filled, Lead }
import ./meanings { Meanings }
import ./names { Names, Slot, UnitId, is_decorated_as }
import ./values { Values, makes_collection }

pub data Changes {
  at_node: Map<Int, List<Frozen<Upset>>> = Map(),       // a store, a call or a `with`'s item
  meanwhile: Map<UnitId, List<Frozen<Upset>>> = Map(),  // at any time while the unit runs
  while_waiting: List<Frozen<Upset>> = [],              // at a `yield` or an `await`
  effects: Effects = Map(),
}

// What a step does to a value that may have other names.
pub type Change = set(Member) | filled(Alias)

// The members that each of some scripts' methods may change, which matters to their classes' kin.
pub type Effects = Map<Text, Set<Change>>

// Those of the functions that are passed on are listed under this, which is no method's name.
const passed_on = ""

// A node, and the name of the function that it's in.
data Step { id: Int, function: Text, unit: UnitId }

// Functions are only told apart by name, and an __init__ has its class's.
type ChangeFinder {
  names: read Names,
  meanings: read Meanings,
  values: read Values,
  units: Map<Text, List<UnitId>> = Map(),
  aliases: Aliases = Aliases(),
  looped: Map<Slot, List<Node>> = Map(),    // what each variable goes over
  shown: Set<Slot> = Set(),                 // the variables whose value may get another name
  reads: Map<Member, Set<Member>> = Map(),  // the properties that read each
  sets: List<(Step, Member, Node)> = [],    // with the object
  fills: List<(Step, Node)> = [],
  arguments: Map<Alias, List<(Step, Node)>> = Map(),
  calls: List<(Step, Text)> = [],
  callbacks: Set<Text>,
}

pub fn Changes.new(names: Names, meanings: Meanings, values: Values, of_kin: Effects) -> Changes {
  has_files = values.has_files()
  if not has_files and not names.units.any(unit => unit.node.kind == :class_def) {
    return Changes {}
  }

  var finder = ChangeFinder { names, meanings, values, callbacks: Set.of(["{passed_on}"]) }
  for method, _ in of_kin { finder.units[method] = [] }
  for id: UnitId, _ in names.units { finder.units.get_or_insert(name_of(names, id), []).push(id) }
  for id: UnitId, unit in names.units {
    finder.link_parameters(id)
    for child in unit.node.all("body") { finder.visit(child, unit.node, id) }
  }

  direct = finder.direct_changes()
  totals = finder.totals(direct, of_kin)
  var changes = if has_files { finder.upsets(direct, totals) } else { Changes {} }
  changes.effects = finder.effects(totals)
  changes
}

fn name_of(names: Names, id: UnitId) -> Text {
  unit = names.units[id]
  match unit.node.kind {
    :module | :lambda | :class_def => "{Int(id)}"
    _ if unit.node.word() == "__init__" and unit.parent is some(class) =>
      names.units[class].node.word()
    else => unit.node.word()
  }
}

fn ChangeFinder.link_parameters(edit self, unit: UnitId) {
  signature = @names.units[unit].node.optional("args") else return
  (name, first) = (name_of(@names, unit), if @is_method(unit) { -1 } else { 0 })
  for index, parameter in @names.units[unit].positional_parameters() {
    slot = @slot_of_parameter(parameter) else continue
    @aliases.link(:argument(name, first + index), :variable(slot))
  }

  for parameter in signature.all("args") + signature.all("kwonlyargs") {
    slot = @slot_of_parameter(parameter) else continue
    @aliases.link(:keyword(name, parameter.word()), :variable(slot))
  }
}

fn ChangeFinder.is_method(self, unit: UnitId) -> Bool {
  @names.units[unit].parameter_for(0, none) is some(first)
    and @slot_of_parameter(first) is some(slot)
    and @is_receiver(slot)
}

fn ChangeFinder.is_receiver(self, parameter: Slot) -> Bool {
  @names.variables[parameter.number].sources.any(source => source is :receiver(_))
}

fn ChangeFinder.visit(edit self, node: Node, parent: Node, unit: UnitId) {
  is_read = node.words.last() == "Load"
  match node.kind {
    :identifier | :attribute if is_read => @note_read(node, parent, unit)
    :attribute | :subscript if not is_read => @note_store(node, parent, unit)
    :assign | :ann_assign | :named_expr => if node.optional("value") is some(value) {
      for target in node.all("targets") + node.all("target") { @give(target, value, unit) }
    }
    :aug_assign if node.child("value").kind != :constant => {
      target = node.child("target")
      if target.kind != :identifier or makes_collection(node.child("value")) {
        @fills.push((@step(node, unit), target))
      }
    }
    :for_stmt | :comprehension => if @names.variable_of(node.child("target")) is some(slot) {
      @looped.get_or_insert(slot, []).push(node.child("iter"))
    }
    :return_stmt => for value in node.children {
      @aliases.give(@names, :result(name_of(@names, unit)), value)
      if @is_property(unit) {
        @aliases.give(@names, :member(:attribute(name_of(@names, unit))), value)
      }
    }
    :with_item => for name in library.with_methods.words() { @note_call(node, name, unit) }
    :call => @visit_call(node, unit)
    :lambda => @callbacks.add(name_of(@names, @names.unit_of(node)))
    else => {}
  }

  for child in node.children {
    if not node.kind.is_definition() or child.field != "body" { @visit(child, node, unit) }
  }
}

fn ChangeFinder.step(self, node: Node, unit: UnitId) -> Step {
  Step { id: node.id, function: name_of(@names, unit), unit }
}

fn ChangeFinder.is_property(self, unit: UnitId) -> Bool {
  is_decorated_as(@names.units[unit].node, "property")
}

// A class's variables are reached as attributes.
fn ChangeFinder.give(edit self, target: Node, value: Node, unit: UnitId) {
  if target.kind == :tuple
      and value.kind == :tuple
      and target.children.size == value.children.size {
    for index, item in target.children { @give(item, value.children[index], unit) }
  } else if target.kind == :identifier and @names.units[unit].node.kind == :class_def {
    @aliases.give(@names, :member(:attribute(target.word())), value)
  } else if aliases.alias_of(@names, target) is some(alias) {
    @aliases.give(@names, alias, value)
  }
}

fn ChangeFinder.note_read(edit self, node: Node, parent: Node, unit: UnitId) {
  if @names.variable_of(node) is some(slot) and parent.kind is not :attribute | :return_stmt {
    @shown.add(slot)
  }

  if node.kind == :attribute and @is_property(unit) {
    @reads.get_or_insert(:attribute(node.word()), Set()).add(:attribute(name_of(@names, unit)))
  }

  if node.field != "func" and parent.kind != :attribute {
    for name in @functions_named(node) {
      is_run_now = (@units.get(name) else []).any(
        other => @is_property(other) or @names.units[other].node.word() == "__init__"
      )
      if not is_run_now { @callbacks.add(name) }
    }
  }
}

fn ChangeFinder.note_store(edit self, target: Node, parent: Node, unit: UnitId) {
  (step, object, member) = (@step(target, unit), target.child("value"), aliases.member_of(target))

  // `a.name = b.name` leaves b's as it was.
  is_copy = parent.kind == :assign and aliases.member_of(parent.child("value")) == member
  if member is some(named) and not is_copy { @sets.push((step, named, object)) }
  if target.kind == :attribute {
    @note_call(target, target.word(), unit)  // It may have a setter.
  } else {
    @fills.push((step, object))
  }
}

fn ChangeFinder.note_call(edit self, node: Node, name: Str, unit: UnitId) {
  if @units.has(name) { @calls.push((@step(node, unit), name)) }
}

// The script's own that this may stand for.
fn ChangeFinder.functions_named(self, node: Node) -> List<Text> {
  @meanings.of(@names, node).filter_map(meaning => match meaning {
    :function(unit) | :method(unit) => name_of(@names, unit)
    :class(class) => @names.units[class].node.word()
    :unknown
      if node.kind == :attribute
        and @units.has(node.word())
        and @values.of(@names, node.child("value")) != [:file] => node.word()
    else => none
  })
}

fn ChangeFinder.visit_call(edit self, call: Node, unit: UnitId) {
  (callee, step) = (call.child("func"), @step(call, unit))
  is_unbound = @meanings.of(@names, callee) is [:function(called)] and @is_method(called)
  for name in @functions_named(callee) {
    @note_call(call, name, unit)
    for index, given in call.all("args") + call.all("keywords") {
      (alias, value) = if given.kind == :keyword {
        (Alias.keyword(name, given.word()), given.child("value"))
      } else {
        (Alias.argument(name, if is_unbound { index - 1 } else { index }), given)
      }

      @aliases.give(@names, alias, value)
      @arguments.get_or_insert(alias, []).push((step, value))
    }
  }

  if library.sets_attribute(callee.word()) and call.optional("args") is some(object) {
    @sets.push((step, aliases.member_of(call) else :any_attribute, object))
  }

  if callee.kind != :attribute { return }
  if not library.is_mutator(callee.word()) and not library.adds_items(callee.word()) { return }
  object = callee.child("value")
  @fills.push((step, object))
  keys = call.all("keywords").map(keyword => Member.key(keyword.word()))
    + call.all("args")
      .flat_map(given => given.all("keys"))
      .filter_map(key => key.string().map(text => Member.key(text)))
  for member in keys + [aliases.member_of(call)].filter_map(each => each) {
    @sets.push((step, member, object))
  }
}

fn ChangeFinder.slot_of_parameter(self, parameter: Node) -> Slot? {
  @names.slot(parameter, parameter.word())
}

// Whether the object is still being made, so that nothing else can have tested it.
fn ChangeFinder.is_new(self, object: Node, unit: UnitId) -> Bool {
  slot = @names.variable_of(object) else return false
  if slot.owner != unit or Int(unit) == 0 { return false }
  @names.variables[slot.number].sources.all(source => match source {
    :receiver(_) => @names.units[unit].node.word() == "__init__"
    :assigned(value) => not @shown.has(slot)
      and (makes_collection(value) or library.is_class_name(value.optional("func")?.word() else ""))
    else => false
  })
}

// What's changed by filling the start, as its own function knows that, and the parameters that it
// may be. A method's `self` is left out, since it's taken for an object and not a collection.
fn ChangeFinder.behind(self, start: Lead, unit: UnitId) -> (List<Change>, List<Filled>) {
  var changes = List<Change>()
  parameters = fills.parameters_behind(@names, start, @looped, lead => {
    node = lead.node
    if node.kind == :attribute and @is_new(node.child("value"), unit) { return [] }
    if node.word() == "__dict__" { changes.push(:set(:any_attribute)) }
    if not lead.is_item and aliases.alias_of(@names, node) is some(alias) {
      changes.push(:filled(alias))
    }

    leads_from(lead)
  })

  (changes, parameters.filter(filled => not @is_receiver(filled.parameter)))
}

fn leads_from(lead: Lead) -> List<Lead> {
  match (lead.node.kind, lead.is_item) {
    (:subscript, false) => [Lead { node: lead.node.child("value"), is_item: true }]
    (:tuple | :list | :set, true) => lead.node.all("elts").map(node => Lead { node })
    else => lead.node.choices().map(node => Lead { ..lead, node })
  }
}

// What each step changes itself. Filling a parameter is put down to each call, by its argument.
fn ChangeFinder.direct_changes(self) -> List<(Step, Change)> {
  var found = @sets
    .filter(((step, _, object)) => not @is_new(object, step.unit))
    .map(((step, member, _)) => (step, Change.set(member)))
  var waiting = @fills.map(((step, node)) => (step, Lead { node })), seen = Set<(Alias, Bool)>()
  while waiting.pop() is some((step, lead)) {
    (changes, parameters) = @behind(lead, step.unit)
    found.extend(changes.map(change => (step, change)))
    for filled in parameters {
      for alias in @aliases.sources_of(:variable(filled.parameter)) {
        if not seen.add((alias, filled.is_item)) { continue }
        for (call, argument) in @arguments.get(alias) else continue {
          waiting.push((call, Lead { node: argument, is_item: filled.is_item }))
        }
      }
    }
  }

  found
}

fn ChangeFinder.upset_by(self, change: Change) -> Upset {
  var upset = Upset {}, members = List<Member>()
  match change {
    :set(member) => members.push(member)
    :filled(start) => for alias in @aliases.sharing(start, slot => name_of(@names, slot.owner)) {
      match alias {
        :variable(slot) => upset.slots.add(slot)
        :member(member) => members.push(member)
        else => {}
      }
    }
  }

  while members.pop() is some(member) {
    if upset.members.add(member) { members.extend((@reads.get(member) else continue).keys()) }
  }

  upset
}

// What each function changes for its callers, itself or by its calls.
fn ChangeFinder.totals(self, direct: [(Step, Change)], of_kin: Effects) -> Map<Text, Set<Change>> {
  var own = copy of_kin, callers = Map<Text, List<Text>>(), totals = Map<Text, Set<Change>>()
  for (step, change) in direct {
    is_local =
      change is :filled(:variable(slot)) and slot.owner == step.unit and Int(step.unit) != 0
    if not is_local { own.get_or_insert(step.function, Set()).add(change) }
  }

  for (step, name) in @calls { callers.get_or_insert(name, []).push(step.function) }
  for function, made in own {
    for caller in reached(callers, [function]) { totals.get_or_insert(caller, Set()).add_all(made) }
  }

  totals
}

fn ChangeFinder.effects(self, totals: Map<Text, Set<Change>>) -> Effects {
  var effects = Effects()
  for function, made in totals {
    for change in made {
      if change is :filled(:variable(_) | :result(_)) { continue }
      if @names.has_member(function) { effects.get_or_insert(function, Set()).add(change) }
      if @callbacks.has(function) { effects.get_or_insert(passed_on, Set()).add(change) }
    }
  }

  effects
}

fn ChangeFinder.upsets(self, direct: [(Step, Change)], totals: Map<Text, Set<Change>>) -> Changes {
  var changes = Changes {}, known = Map<Change, Frozen<Upset>>()
  for (step, change) in direct {
    upset = known.get_or_insert_by(change, () => Frozen.of(@upset_by(change)))
    changes.at_node.get_or_insert(step.id, []).push(upset)
  }

  var by_function = Map<Text, Frozen<Upset>>(), everything = Upset {}
  for function, made in totals {
    var upset = Upset {}
    for change in made {
      upset.add_all(known.get_or_insert_by(change, () => Frozen.of(@upset_by(change))))
    }

    everything.add_all(upset)
    by_function[function] = Frozen.of(upset)
  }

  for (step, name) in @calls {
    changes.at_node.get_or_insert(step.id, []).push(by_function.get(name) else continue)
  }

  if not totals.is_empty() { changes.while_waiting = [Frozen.of(everything)] }
  @add_meanwhile(edit changes, by_function)
  changes
}

// A function that's passed on may run at any time, as a signal handler does, unless it's the one
// that's running. If it's run in a thread, then so may everything else.
fn ChangeFinder.add_meanwhile(self, edit changes: Changes, by_function: Map<Text, Frozen<Upset>>) {
  var callees = Map<Text, List<Text>>()
  for (step, name) in @calls { callees.get_or_insert(step.function, []).push(name) }

  has_threads = library.has_threads(@names.imported_words())
  starts = if has_threads { @callbacks.keys() + ["run"] } else { @callbacks.keys() }
  threaded = if has_threads { reached(callees, starts) } else { Set<Text>() }
  handlers = starts.filter_map(name => (try by_function.get(name), reached(callees, [name])))
  var of_all = Upset {}, enclosed = Set<Text>()
  for (upset, inside) in handlers {
    of_all.add_all(upset)
    enclosed.add_all(inside)
  }

  outside = if handlers.is_empty() { List<Frozen<Upset>>() } else { [Frozen.of(of_all)] }
  for id: UnitId, _ in @names.units {
    name = name_of(@names, id)
    upsets = if threaded.has(name) {
      copy changes.while_waiting
    } else if enclosed.has(name) {
      handlers.filter(((_, inside)) => not inside.has(name)).map(((upset, _)) => upset)
    } else {
      copy outside
    }

    if not upsets.is_empty() { changes.meanwhile[id] = upsets }
  }
}
