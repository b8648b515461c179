// A file that's returned is its caller's to close, but calls are only followed within a script, and
// only to methods whose class is plain to see. This finds the other likely callers, by name.
import ./report { Finding }

// A name that a script uses without its definition being known.
pub data Mention { name: Text, is_imported: Bool, line: Int }

// A function or method that can return an open file.
pub data Supplier { name: Text, is_method: Bool }

pub data Border {
  path: Text,
  suppliers: List<Supplier> = [],
  mentions: List<Mention> = [],
  imported: Set<Text> = Set(),  // each part of each imported name
}

pub fn unfollowed_callers(borders: [Border]) -> List<Finding> {
  var homes = Map<Supplier, List<Text>>(), findings = Set<Finding>()
  for border in borders {
    for supplier in border.suppliers { homes.get_or_insert(supplier, []).push(border.path) }
  }

  for border in borders {
    for mention in border.mentions {
      paths =
        homes.get(Supplier { name: mention.name, is_method: not mention.is_imported }) else continue
      home = paths.first_where(path => border.can_reach(path)) else continue
      why = "this may be {mention.name}() of {home}, which can return an open file, but the call isn't followed"
      findings.add(report.unexamined(border.path, mention.line, why))
    }
  }

  findings.keys()
}

// Importing a folder counts, since a package may pass on its modules' names.
fn Border.can_reach(self, path: Str) -> Bool {
  path == @path or path.trim_suffix(".py").split('/').any(part => @imported.has(part))
}
