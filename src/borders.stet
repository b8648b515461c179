// A file that's returned is its caller's to close, but calls are only followed within a script, and
// only to methods whose class is plain to see. This finds the other likely callers, by name.
import ./report { Finding }

// A name that a script uses without its definition being known, such as `get` and `base.get`.
pub data Mention { names: List<Text>, is_imported: Bool, line: Int }

// A function or method that can return an open file.
pub data Supplier { name: Text, is_method: Bool }

// A top-level name for something imported, which others can import in turn. Both names are `*` for
// an `import *`.
pub data Relay { name: Text, original: Text }

pub data Border {
  path: Text,
  suppliers: List<Supplier> = [],
  relays: List<Relay> = [],
  mentions: List<Mention> = [],
  imported: Set<Text> = Set(),  // each part of each imported name, and "" for a relative one
}

pub fn unfollowed_callers(borders: [Frozen<Border>]) -> List<Finding> {
  homes = homes_of_suppliers(borders)
  borders.flat_map(border => border.suspects(homes))
}

// The scripts that each supplier can be had from: its own, and any that pass it on.
fn homes_of_suppliers(borders: [Frozen<Border>]) -> Map<Supplier, List<Text>> {
  var waiting = Deque<(Supplier, Text)>(), relays = Map<Text, List<(Relay, Frozen<Border>)>>()
  for border in borders {
    for supplier in border.suppliers { waiting.push_back((supplier, border.path)) }
    for relay in border.relays {
      relays.get_or_insert(relay.original, []).push((relay, border))
    }
  }

  var homes = Map<Supplier, List<Text>>(), seen = Set<(Supplier, Text)>()
  while waiting.pop_front() is some((supplier, home)) {
    if seen.has((supplier, home)) { continue }
    seen.add((supplier, home))
    homes.get_or_insert(supplier, []).push(home)
    if supplier.is_method { continue }

    (first, _) = supplier.name.cut('.')
    for original in [first, "*", module_name(home)] {
      for (relay, border) in relays.get(original) else continue {
        if not border.can_reach(home) { continue }
        name = relay.name_for(supplier.name) else continue
        waiting.push_back((Supplier { name, is_method: false }, border.path))
      }
    }
  }

  homes
}

// A relay of the supplier's whole module gives it a name such as `base.get`.
fn Relay.name_for(self, supplier: Str) -> Text? {
  if @name == "*" { return supplier }
  (first, rest) = supplier.cut('.')
  if first == @original { return "{@name}{supplier.trim_prefix(first)}" }
  if rest is none { "{@name}.{supplier}" } else { none }
}

fn module_name(path: Str) -> Str {
  stem = path.trim_suffix(".py").trim_suffix("/__init__")
  stem.cut_last('/').1 else stem
}

// There's one finding for each name, since a common one such as `get` may match many lines.
fn Border.suspects(self, homes: Map<Supplier, List<Text>>) -> List<Finding> {
  var lines_by_supplier = Map<(Text, Text), Set<Int>>()
  for mention in @mentions {
    for name in mention.names {
      paths = homes.get(Supplier { name, is_method: not mention.is_imported }) else continue
      home = paths.first_where(path => @can_reach(path)) else continue
      lines_by_supplier.get_or_insert((name, home), Set()).add(mention.line)
      break
    }
  }

  lines_by_supplier.map(((name, home), found) => {
    lines = found.keys().sorted()
    others = if lines.size == 1 {
      ""
    } else {
      " (also on {lines[1..].map(line => "{line}").join(", ")})"
    }

    why =
      "this may be {name}() of {home}, which can return an open file, but the call isn't followed"
    report.unexamined(@path, lines[0], why + others)
  })
}

// Importing a folder counts, since a package may pass on its modules' names. The name of
// the current folder isn't known.
fn Border.can_reach(self, path: Str) -> Bool {
  is_own_package = path.strip_suffix("__init__.py") is some(folder)
    and (folder.is_empty() or (@imported.has("") and @path.starts_with(folder)))
  path == @path
    or is_own_package
    or path.trim_suffix(".py").split('/').any(part => not part.is_empty() and @imported.has(part))
}
