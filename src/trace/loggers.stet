// Picks the calls of addHandler that are followed, and the tests that guard them.
import /src/syntax/tree { Node }
import ./names { Names }
import ./values { LoggerName, Values }

// An `if not log.handlers` or an `if not log.hasHandlers()`.
pub data Guard { logger: Text?, asks_parents: Bool, may_be_undone: Bool }

// A call as it's written in the script. The graph has some twice, such as one in a loop's test.
pub data Written { node: Int, is_in_loop: Bool }

pub type Loggers {
  looped: Set<Int> = Set(),         // the nodes that are part of a loop
  followed: Set<Int> = Set(),       // by the node of `log.addHandler`
  guards: Map<Int, Guard> = Map(),  // by the node of the `if`
  unsettling: Set<Int> = Set(),     // the uses of `.handlers` on a logger that may be any
}

type Census {
  names: read Names,
  values: read Values,
  loggers: Loggers = Loggers {},
  additions: List<(Node, List<LoggerName>)> = [],
  inspected: Set<LoggerName> = Set(),  // Their handlers are used in a way that isn't followed.
  removed_from: Set<Text?> = Set(),
  enclosing: List<Guard> = [],
}

pub fn Loggers.new(names: Names, values: Values) -> Loggers {
  root = names.units[0].node
  if not root.has_word("addHandler") { return Loggers {} }
  var census = Census { names, values }
  census.visit(root)

  var loggers = census.loggers
  loggers.find_loops(root, is_in_loop: false)
  for (callee, possible) in census.additions {
    if not possible.any(name => census.inspected.has(name)) { loggers.followed.add(callee.id) }
  }

  for _, edit guard in loggers.guards {
    guard.may_be_undone = census.removed_from.has(none) or census.removed_from.has(guard.logger)
  }

  loggers
}

pub fn Loggers.is_empty(self) -> Bool { @followed.is_empty() }

// `callee` is a call's `log.addHandler`.
pub fn Loggers.follows(self, callee: Node) -> Bool { @followed.has(callee.id) }

pub fn Loggers.guard_at(self, statement: Node) -> Guard? { @guards.get(statement.id) }

pub fn Loggers.is_unsettling(self, attribute: Node) -> Bool { @unsettling.has(attribute.id) }

pub fn Loggers.written(self, call: Node) -> Written {
  Written { node: call.id, is_in_loop: @looped.has(call.id) }
}

fn Loggers.find_loops(edit self, node: Node, is_in_loop: Bool) {
  if is_in_loop { @looped.add(node.id) }
  is_loop = node.kind.is_loop() or node.optional("generators") is not none
  for child in node.children { @find_loops(child, is_in_loop or is_loop) }
}

// The one name that a logger may have, if that's known.
pub fn fixed_name(possible: [LoggerName]) -> Text? {
  if possible is [:fixed(name)] { name } else { none }
}

fn Census.visit(edit self, node: Node) {
  if guarding_attribute(node) is some(attribute) {
    possible = @values.loggers_in(@names, attribute.child("value"))
    if not possible.is_empty() { return @visit_guard(node, attribute, possible) }
  }

  if node.kind == :attribute { @note(node) }
  for child in node.children { @visit(child) }
}

fn Census.note(edit self, attribute: Node) {
  if attribute.word() is not "addHandler" | "removeHandler" | "handlers" | "hasHandlers" { return }
  possible = @values.loggers_in(@names, attribute.child("value"))
  name = fixed_name(possible)
  match attribute.word() {
    // Under a guard on another logger, it's not known how often it runs.
    "addHandler" => if not possible.is_empty()
        and @enclosing.all(guard => name is not none and guard.logger == name) {
      @additions.push((attribute, possible))
    }
    "removeHandler" => @removed_from.add(name)
    else => {
      @inspected.extend(possible)
      if name is none or attribute.word() == "hasHandlers" { @loggers.unsettling.add(attribute.id) }
    }
  }
}

fn Census.visit_guard(edit self, statement: Node, attribute: Node, possible: [LoggerName]) {
  guard = Guard {
    logger: fixed_name(possible),
    asks_parents: attribute.word() == "hasHandlers",
    may_be_undone: false,
  }

  @loggers.guards[statement.id] = guard
  if guard.logger is none { @inspected.extend(possible) }
  @visit(attribute.child("value"))
  @enclosing.push(guard)
  for child in statement.all("body") { @visit(child) }
  _ = @enclosing.pop()
  for child in statement.all("orelse") { @visit(child) }
}

// The `x.handlers` or `x.hasHandlers` of a guard.
fn guarding_attribute(statement: Node) -> Node? {
  if statement.kind != :if_stmt or statement.child("test").words != ["Not"] { return none }
  asked = try statement.child("test").optional("operand")
  (attribute, name) = if asked.kind == :call {
    (asked.child("func"), "hasHandlers")
  } else {
    (asked, "handlers")
  }

  if attribute.kind == :attribute and attribute.word() == name { attribute } else { none }
}
