// A file that's returned is its caller's to close, but calls are only followed within a script, and
// only to methods whose class is plain to see. This finds the other likely callers, by name.
import ./report { Finding }

// A name that a script uses without its definition being known.
pub data Mention { name: Text, is_imported: Bool, line: Int }

// A function or method that can return an open file.
pub data Supplier { name: Text, is_method: Bool }

pub data Border {
  path: Text,
  suppliers: List<Supplier> = [],
  mentions: List<Mention> = [],
  imported: Set<Text> = Set(),  // each part of each imported name
}

pub fn unfollowed_callers(borders: [Frozen<Border>]) -> List<Finding> {
  var homes = Map<Supplier, List<Text>>()
  for border in borders {
    for supplier in border.suppliers { homes.get_or_insert(supplier, []).push(border.path) }
  }

  borders.flat_map(border => border.suspects(homes))
}

// There's one finding for each name, since a common one such as `get` may match many lines.
fn Border.suspects(self, homes: Map<Supplier, List<Text>>) -> List<Finding> {
  var lines_by_supplier = Map<(Text, Text), Set<Int>>()
  for mention in @mentions {
    paths =
      homes.get(Supplier { name: mention.name, is_method: not mention.is_imported }) else continue
    home = paths.first_where(path => @can_reach(path)) else continue
    lines_by_supplier.get_or_insert((mention.name, home), Set()).add(mention.line)
  }

  lines_by_supplier.map(((name, home), found) => {
    lines = found.keys().sorted()
    others = if lines.size == 1 {
      ""
    } else {
      " (also on {lines[1..].map(line => "{line}").join(", ")})"
    }

    why =
      "this may be {name}() of {home}, which can return an open file, but the call isn't followed"
    report.unexamined(@path, lines[0], why + others)
  })
}

// Importing a folder counts, since a package may pass on its modules' names.
fn Border.can_reach(self, path: Str) -> Bool {
  path == @path or path.trim_suffix(".py").split('/').any(part => @imported.has(part))
}
