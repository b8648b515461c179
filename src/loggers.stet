// Picks the calls of addHandler that are followed.
import ./names { Names }
import ./tree { Node }
import ./values { LoggerName, Values }

pub type Loggers {
  additions: List<(Node, List<LoggerName>)> = [],
  inspected: Set<LoggerName> = Set(),  // Their handlers are used in a way that isn't followed.
  followed: Set<Int> = Set(),
}

pub fn Loggers.new(names: Names, values: Values) -> Loggers {
  var loggers = Loggers {}
  if not names.units[0].node.has_word("addHandler") { return loggers }
  loggers.visit(names, values, names.units[0].node)
  for (callee, possible) in loggers.additions {
    if not possible.any(name => loggers.inspected.has(name)) { loggers.followed.add(callee.id) }
  }

  loggers
}

pub fn Loggers.is_empty(self) -> Bool { @followed.is_empty() }

// `callee` is a call's `log.addHandler`.
pub fn Loggers.follows(self, callee: Node) -> Bool { @followed.has(callee.id) }

// The one name that a logger may have, if that's known.
pub fn fixed_name(possible: [LoggerName]) -> Text? {
  if possible is [:fixed(name)] { name } else { none }
}

fn Loggers.visit(edit self, names: Names, values: Values, node: Node) {
  if node.kind == :attribute and node.word() is "addHandler" | "handlers" | "hasHandlers" {
    possible = values.loggers_in(names, node.child("value"))
    if node.word() != "addHandler" {
      @inspected.extend(possible)
    } else if not possible.is_empty() {
      @additions.push((node, possible))
    }
  }

  for child in node.children { @visit(names, values, child) }
}
