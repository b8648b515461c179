// Finds the assignments whose value is plainly closed afterwards, without following any route.
import /src/syntax/tree { Node }

// How the value is closed. A `with` doesn't close a connection.
pub type Closing = by_close | by_with

// Those that are still to come, by the name that's closed, such as `f` or `self.out`.
data Ahead { always: Map<Text, Closing> = Map(), unless_left: Map<Text, Closing> = Map() }

// They're listed by the target's node.
pub fn closed_targets(root: Node) -> Map<Int, Closing> {
  var found = Map<Int, Closing>()
  _ = visit(root, Ahead {}, edit found)
  found
}

// Goes from the last child to the first. Returns whether the node may jump past what follows it.
fn visit(node: Node, after: Ahead, edit found: Map<Int, Closing>) -> Bool {
  is_definition = node.kind.is_definition()
  var start = if is_definition or node.kind.is_loop() { Ahead {} } else { copy after }
  for statement in node.all("finalbody") { note_closes(statement, edit start.always) }

  var ahead = Ahead {}, field = "", may_jump = false
  for _, child in reverse node.children {
    if child.field is not "body" | "orelse" | "finalbody" | "handlers" | "cases" { continue }
    if child.field != field or child.field is "handlers" | "cases" {
      (ahead, field) = (copy start, child.field)
    }

    for target in child.all("targets") + child.all("target") {
      name = dotted(target) else continue
      closing = ahead.unless_left.swap_remove(name) else ahead.always.get(name) else continue
      found[target.id] = closing
    }

    if visit(child, ahead, edit found) {
      may_jump = true
      ahead.unless_left.clear()
    }

    note_closes(child, edit ahead.unless_left)
  }

  not is_definition and (may_jump or node.kind is :return_stmt | :break_stmt | :continue_stmt)
}

// Adds what the statement closes, however it ends.
fn note_closes(statement: Node, edit closed: Map<Text, Closing>) {
  match statement.kind {
    :expression => if closed_by(statement.child("value")) is some(name) { closed[name] = :by_close }
    :with_stmt | :async_with => for item in statement.all("items") {
      manager = item.child("context_expr")
      if closed_by(manager) is some(name) { closed[name] = :by_close }
      if dotted(manager) is some(name) { _ = closed.get_or_insert(name, :by_with) }
    }
    :try_stmt => for inner in statement.all("finalbody") { note_closes(inner, edit closed) }
    :if_stmt => for inner in statement.all("body") {
      name = closed_by(inner.optional("value") else continue) else continue
      if statement.child("test").has_word(name.cut_last('.').1 else name) {
        closed[name] = :by_close
      }
    }
    else => {}
  }
}

// The name in `name.close()`, `os.close(name)` or `closing(name)`.
fn closed_by(call: Node) -> Text? {
  callee = try call.optional("func")
  if callee.word() is not "close" | "closing" { return none }
  dotted(call.optional("args") else try callee.optional("value"))
}

fn dotted(node: Node) -> Text? {
  match node.kind {
    :identifier => node.word()
    :attribute => "{try dotted(node.child("value"))}.{node.word()}"
    else => none
  }
}
