// A script's border is what's kept of it for exchange.stet: what it offers to the others, and what
// it may call of theirs.
import /src/graph/graph { EdgeId, Graph }
import /src/python/library { Opener }
import /src/search/search { Verdict }
import /src/trace/meanings { Meaning, Meanings }
import /src/trace/names { Names, UnitId }
import ./handovers
import ./holdings { Holdings }
import ./mentions { Mention }

pub data Border {
  path: Text,
  suppliers: List<Supplier> = [],  // those that a route shows to hand on a file
  holdings: Holdings = Holdings {},
  relays: List<Relay> = [],
  mentions: List<Mention> = [],
  imported: Set<Text> = Set(),  // each part of each imported name, and "" for a relative one
}

// A function, a method or a class that may give its caller an open file.
pub data Supplier { name: Text, class: UnitId? }

// A top-level name for something imported, which others can import in turn. Both names are `*` for
// an `import *`.
pub data Relay { name: Text, original: Text }

// The `handing` units are those that a route shows to give a file away.
pub fn of_script(
  path: Str,
  names: Names,
  graph: Graph,
  handing: Set<UnitId>,
  unclosed: Map<Int, Opener>,
) -> Border {
  meanings = Meanings(names)
  var suppliers = List<Supplier>(), relays = List<Relay>()
  if not names.star_imports.is_empty() { relays.push(Relay { name: "*", original: "*" }) }
  for (supplier, meaning) in offered(names, meanings) {
    match meaning {
      :function(unit) | :method(unit) => if handing.has(unit)
          and not graph.is_constructor(names, unit) {
        suppliers.push(supplier)
      }
      :external(name) if library.is_listed_opener(name) => suppliers.push(supplier)
      :external(name) if supplier.class is none =>
        relays.push(Relay { name: supplier.name, original: name.cut_last('.').1 else name })
      else => {}
    }
  }

  Border {
    path,
    suppliers,
    holdings: handovers.trace(names, meanings, unclosed),
    relays,
    mentions: graph.mentions,
    imported: names.imported_words(),
  }
}

// Each name by which another script may call something, with what that may be.
pub fn offered(names: Names, meanings: Meanings) -> List<(Supplier, Meaning)> {
  var found = List<(Supplier, Meaning)>()
  for variable in names.variables {
    owner = variable.slot.owner
    if names.units[owner].node.kind is not :module | :class_def { continue }
    supplier = Supplier { name: variable.name, class: if Int(owner) == 0 { none } else { owner } }
    for meaning in meanings.of_variable(variable.slot) { found.push((supplier, meaning)) }
  }

  found
}

// The calls, by node, that open something which may outlive its function or go out of sight.
pub fn unclosed_opens(graph: Graph, verdicts: Map<EdgeId, Verdict>) -> Map<Int, Opener> {
  var found = Map<Int, Opener>()
  for site, node in graph.opening_calls {
    verdict = verdicts.get(site) else panic("every open is examined")
    may_get_out = verdict.is_handed_on or verdict.unsure is not none or not verdict.is_complete
    if may_get_out and graph.edges[site].action is :open(_, opener) { found[node] = opener }
  }

  found
}
