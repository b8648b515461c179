// Finds the home-made guards that may have a handler added just once: where a test that decides an
// addHandler looks at a collection or an attribute, and where the script changes that.
import /src/python/library
import /src/syntax/tree { Node }
import ./deciders { Deciders }
import ./loggers { Loggers }
import ./meanings { Meanings }
import ./names { Names, Slot, UnitId }
import ./origins { Origins }
import ./values { Cell, Values }

// A place where a collection or an attribute is read for such a test. It's known by its node.
pub data Look { node: Int }

pub type Use =
  | looks
  | changes  // What it looks at is added to, or set.
  | renews   // Its variable gets another collection.

pub type Caches {
  pub readonly uses: Map<Int, List<(Look, Use)>> = Map(),  // by node

  // By the node of a call that leads to an addHandler: each look, with the line of its test.
  pub readonly guards: Map<Int, Map<Look, Int>> = Map(),
}

// An attribute's name is none if it isn't known.
type Cache = collection(Cell) | attribute(Text?)

// A node that reads or changes a cache. If that's in an attribute, `owner` comes before the dot.
data Access { node: Node, cache: Cache, owner: Node? }

type GuardFinder {
  names: read Names,
  meanings: read Meanings,
  values: read Values,
  origins: read Origins,
  loggers: read Loggers,
  deciders: Deciders,
  additions: List<(Node, UnitId)> = [],
  calls: Map<UnitId, List<(Node, UnitId)>> = Map(),  // of each unit, with the unit that makes each
  assigned: Map<Slot, List<Node>> = Map(),           // what each variable's value is taken from
  changes: Map<Cache, List<Access>> = Map(),
  renewals: Map<Slot, List<Node>> = Map(),
  looks: Map<Int, List<Look>> = Map(),  // by the test's node
  caches: Caches = Caches {},
}

pub fn Caches.new(
  names: Names,
  meanings: Meanings,
  values: Values,
  origins: Origins,
  loggers: Loggers,
) -> Caches {
  if loggers.is_empty() { return Caches {} }
  var finder = GuardFinder {
    names,
    meanings,
    values,
    origins,
    loggers,
    deciders: Deciders(names, meanings),
  }

  finder.visit(names.units[0].node, UnitId.at(names.units, 0))

  var waiting = copy finder.additions, reached = Set<UnitId>()
  while waiting.pop() is some((call, unit)) {
    finder.find_guards(call)
    if reached.add(unit) { waiting.extend(finder.calls.get(unit) else []) }
  }

  finder.caches
}

fn GuardFinder.visit(edit self, node: Node, unit: UnitId) {
  match node.kind {
    :call => @visit_call(node, unit)
    :attribute if node.words.last() == "Store" =>
      @note(Access { node, cache: :attribute(node.word()), owner: node.child("value") })
    :subscript if node.words.last() == "Store" => @note_growth(node, node.child("value"))
    :assign | :ann_assign | :aug_assign | :named_expr | :for_stmt
      | :comprehension => if (node.optional("value") else node.optional("iter")) is some(value) {
        for target in node.all("targets") + node.all("target") {
          @note_assigned(target, value)
          if target.kind == :identifier and value.field == "value" { @note_new_value(node, target) }
        }
      }
    else => {}
  }

  inner = @names.unit_inside(node, unit)
  for child in node.children { @visit(child, inner) }
}

fn GuardFinder.visit_call(edit self, call: Node, unit: UnitId) {
  callee = call.child("func")
  if @loggers.follows(callee) { @additions.push((call, unit)) }
  for called in @origins.callees_of(call) { @calls.get_or_insert(called, []).push((call, unit)) }

  if callee.kind == :attribute and library.adds_items(callee.word()) {
    @note_growth(call, callee.child("value"))
  } else if @meanings.external_name(@names, callee) == "setattr"
      and call.all("args") is [owner, name, _] {
    @note(Access { node: call, cache: :attribute(name.string()), owner })
  }
}

fn GuardFinder.note_assigned(edit self, target: Node, value: Node) {
  if target.kind is :tuple | :list | :starred {
    for item in target.children { @note_assigned(item, value) }
  } else if @names.variable_of(target) is some(slot) {
    @assigned.get_or_insert(slot, []).push(value)
  }
}

// `seen |= {name}` and `seen = seen | {name}` add to a collection, and `seen = set()` renews one.
fn GuardFinder.note_new_value(edit self, statement: Node, target: Node) {
  value = statement.child("value")
  is_grown = if statement.kind == :aug_assign {
    statement.word() is "Add" | "BitOr"
  } else {
    (value.word() is "Add" | "BitOr"
        or value.kind is :list | :dict | :set
        or value.optional("func")?.word() == "union")
      and value.has_word(target.word())
  }

  if is_grown {
    ends = @origins.trace(@names, target).ends
    if (ends + [value]).any(values.makes_collection) { @note_growth(target, target) }
  } else if values.makes_collection(value) and @names.variable_of(target) is some(slot) {
    @renewals.get_or_insert(slot, []).push(target)
  }
}

// What's added to an item of a collection is added to that collection too.
fn GuardFinder.note_growth(edit self, node: Node, collection: Node) {
  var waiting: List<Node> = [collection], seen = Set<Int>()
  while waiting.pop() is some(next) {
    if not seen.add(next.id) { continue }
    if @attribute_access(next) is some(access) { @note(Access { ..access, node }) }
    trace = @origins.trace(@names, next)
    for cell in trace.cells {
      @note(Access { node, cache: :collection(cell), owner: owner_of(next) })
    }

    waiting.append(trace.ends.filter_map(container_of))
  }
}

fn GuardFinder.note(edit self, change: Access) {
  @changes.get_or_insert(change.cache, []).push(change)
}

fn GuardFinder.find_guards(edit self, call: Node) {
  var guards = Map<Look, Int>()
  for test in @deciders.tests_of(call).sorted_by(each => each.id) {
    if not @looks.has(test.id) { @looks[test.id] = @looks_for(test) }
    for look in @looks.get(test.id) else panic("they were just found") {
      _ = guards.get_or_insert(look, test.line)
    }
  }

  if not guards.is_empty() { @caches.guards[call.id] = guards }
}

// A test also looks at whatever decides the variables and the helpers' results that it uses.
fn GuardFinder.looks_for(edit self, test: Node) -> List<Look> {
  var looks = List<Look>(), waiting: List<Node> = [test], seen = Set<Int>(), cells = Set<Cell>()
  while waiting.pop() is some(node) {
    if not seen.add(node.id) { continue }
    for access in @reads_in(node) {
      if @watch(access) { looks.push(Look { node: access.node.id }) }
    }

    waiting.extend(node.children)
    for cell in @origins.cells_in(@names, node) {
      if cell is :attribute(_) or not cells.add(cell) { continue }
      given = @origins.given(cell)
      chosen = if cell is :variable(slot) { @assigned.get(slot) else [] } else { given }
      waiting.append(given + chosen + chosen.flat_map(value => @deciders.tests_of(value)))
    }
  }

  looks
}

fn GuardFinder.reads_in(self, node: Node) -> List<Access> {
  var reads = List<Access>()
  if @attribute_access(node) is some(access) { reads.push(access) }
  if node.kind is :identifier | :attribute and node.field != "func" {
    for cell in @origins.trace(@names, node).cells {
      reads.push(Access { node, cache: :collection(cell), owner: owner_of(node) })
    }
  }

  reads
}

// A call such as `getattr(log, "ready")` reads the attribute when it works out its first argument.
fn GuardFinder.attribute_access(self, node: Node) -> Access? {
  if owner_of(node) is some(owner) {
    name: Text? = if node.word() == "__dict__" { none } else { node.word() }
    return Access { node, cache: :attribute(name), owner }
  }

  function = try @meanings.external_name(@names, try node.optional("func"))
  if not library.looks_at_attributes(function) { return none }
  owner = try node.optional("args")
  name = if node.all("args") is [_, given, ..] { given.string() } else { none }
  Access { node: owner, cache: :attribute(name), owner }
}

// Notes the uses of what's read, unless the script never changes it. Returns whether it does.
fn GuardFinder.watch(edit self, reading: Access) -> Bool {
  alike: List<Cache> = match reading.cache {
    :collection(_) => [reading.cache]
    :attribute(some(_)) => [reading.cache, :attribute(none)]
    :attribute(none) => @changes.keys().filter(cache => cache is :attribute(_))
  }

  changes = alike
    .flat_map(cache => @changes.get(cache) else [])
    .filter(change => @may_share_owner(reading, change))
  if changes.is_empty() { return false }

  look = Look { node: reading.node.id }
  @add_use(reading.node, look, :looks)
  for change in changes { @add_use(change.node, look, :changes) }
  if reading.owner is none and @names.variable_of(reading.node) is some(slot) {
    for target in copy (@renewals.get(slot) else []) { @add_use(target, look, :renews) }
  }

  true
}

fn GuardFinder.add_use(edit self, node: Node, look: Look, use: Use) {
  @caches.uses.get_or_insert(node.id, []).push_unique((look, use))
}

fn GuardFinder.may_share_owner(self, reading: Access, change: Access) -> Bool {
  (some(one), some(other)) = (reading.owner, change.owner) else return true
  others = @origins.trace(@names, other).ends
  @origins.trace(@names, one).ends.any(end => others.any(each => @may_be_same(end, each)))
}

// Two values are only told apart if each is an import, a function or what a call made.
fn GuardFinder.may_be_same(self, one: Node, other: Node) -> Bool {
  if one.id == other.id or not @is_distinct(one) or not @is_distinct(other) { return true }
  if @values.loggers_in(@names, one) is [:fixed(name)]
      and @values.loggers_in(@names, other) is [:fixed(other_name)] {
    return name == other_name
  }

  (some(maker), some(other_maker)) = (one.optional("func"), other.optional("func"))
    else return @meanings.of(@names, one) == @meanings.of(@names, other)

  // A class makes a new object each time, but a function may not.
  maker.word() == other_maker.word() and maker.word().get(0) is not some('A'..='Z')
}

fn GuardFinder.is_distinct(self, end: Node) -> Bool {
  if end.kind == :call { return container_of(end) is none }
  end.kind == :identifier and @meanings.of(@names, end) is [:external(_) | :function(_)]
}

fn owner_of(node: Node) -> Node? {
  if node.kind == :attribute { node.child("value") } else { none }
}

// The collection that this takes an item from.
fn container_of(node: Node) -> Node? {
  if node.kind == :subscript { return node.child("value") }
  callee = try node.optional("func")
  if library.looks_up_item(callee.word()) { owner_of(callee) } else { none }
}
