// Works out which of a script's globals the other scripts use. Where Python looks for modules isn't
// known, so they're matched by name.
import /src/files/scripts { Parts, parts_of }
import /src/syntax/tree { Node }
import /src/trace/meanings { Meanings }
import /src/trace/names { Names }

// Something that's taken from a module.
pub data Use { module: Text, name: Text }

pub data Importer { path: Parts, uses: Set<Use>, star_imports: List<Text> }

pub fn Importer.new(path: Str, names: Names, meanings: Meanings) -> Importer {
  var importer = Importer { path: parts_of(path), uses: Set(), star_imports: names.star_imports }
  for variable in names.variables {
    for source in variable.sources {
      if source is :imported(full_name) { importer.add_use(full_name) }
    }
  }

  importer.visit(names, meanings, names.units[0].node)
  importer
}

fn Importer.add_use(edit self, full_name: Str) {
  (module, some(name)) = full_name.cut_last('.') else return
  @uses.add(Use { module, name })
}

fn Importer.visit(edit self, names: Names, meanings: Meanings, node: Node) {
  if object_and_name(node) is some((object, name)) {
    for meaning in meanings.of(names, object) {
      if meaning is :external(module) { @add_use("{module}.{name}") }
    }
  }

  // Any global may have come from an `import *`.
  for module in names.star_imports {
    is_global = node.kind == :identifier
      and (names.slot(node, node.word()) is not some(slot) or Int(slot.owner) == 0)
    if is_global { @add_use("{module}.{node.word()}") }
  }

  for child in node.children { @visit(names, meanings, child) }
}

// The object and the name in `a.b` or `getattr(a, "b")`.
fn object_and_name(node: Node) -> (Node, Text)? {
  if node.kind == :attribute { return (node.child("value"), node.word()) }
  if node.kind != :call or node.child("func").word() != "getattr" { return none }
  [object, given, ..] = node.all("args") else return none
  if given.words is ["str", name] { (object, name) } else { none }
}

// The scripts, by the names that they can be imported under.
pub type Modules {
  importers: [Frozen<Importer>],
  by_name: Map<Text, List<Int>> = Map(),
  by_parts: Map<Parts, List<Int>> = Map(),
  starred: List<List<Int>> = [],
}

pub fn Modules.new(importers: [Frozen<Importer>]) -> Modules {
  var modules = Modules { importers }
  for index, importer in importers {
    module = importer.module() else continue
    modules.by_name.get_or_insert(module.last() else "", []).push(index)
    modules.by_parts.get_or_insert(module, []).push(index)
  }

  for user, importer in importers {
    starred = importer.star_imports.flat_map(module => modules.homes(user, module))
    modules.starred.push(starred)
  }

  modules
}

// The scripts that one has an `import *` of.
pub fn Modules.starred_by(self, user: Int) -> [Int] { @starred[user] }

// For each script, those that it takes something from.
pub fn Modules.imports(self) -> List<Set<Int>> {
  List.filled_by(@importers.size, user => {
    modules = Set.of(@importers[user].uses.map(use => use.module))
    Set.of(modules.keys().flat_map(module => @homes(user, module)) + @starred[user])
  })
}

// For each script, those of the wanted names that another script takes from it.
pub fn Modules.used_names(self, wanted: Set<Text>) -> List<Set<Text>> {
  var used = List.filled(@importers.size, Set<Text>())
  for user, importer in @importers {
    for use in importer.uses {
      if not wanted.has(use.name) { continue }

      // A module passes on whatever it gets from an `import *`.
      var seen = Set.of([user]), waiting = @homes(user, use.module)
      while waiting.pop() is some(index) {
        if not seen.add(index) { continue }
        used[index].add(use.name)
        waiting.extend(@starred[index])
      }
    }
  }

  used
}

// Its path as a module's name. That's empty for the current folder's package, whose name isn't
// known.
fn Importer.module(self) -> Parts? {
  var parts = @path
  file = try parts.pop()
  name = try file.strip_suffix(".py")
  if name != "__init__" { parts.push(name) }
  parts
}

// The scripts that the user's module may be. Any that it would find from its own folder, or one
// above that, hide the rest.
pub fn Modules.homes(self, user: Int, dotted: Str) -> List<Int> {
  (path, module) = (@importers[user].path, dotted.trim_chars("."))

  // `from . import` names one of the user's own packages.
  if module.is_empty() {
    return List
      .filled_by(path.size + 1, size => copy (@by_parts.get(path[..size]) else []))
      .join([])
  }

  written = module.split('.').map(part => "{part}")
  named = @by_name.get(written[written.size - 1]) else @by_name.get("") else return []
  fitting = named.filter(index => {
    parts = @module_at(index)
    parts.ends_with(written) or written.ends_with(parts)
  })

  // One module may be reached through another, as in `util.logs`.
  if fitting.is_empty() and @by_name.has(written[0]) { return named }

  near = fitting.filter(index => {
    parts = @module_at(index)
    parts.size <= written.size or path.starts_with(parts[..parts.size - written.size])
  })

  if near.is_empty() { fitting } else { near }
}

fn Modules.module_at(self, index: Int) -> Parts {
  @importers[index].module() else panic("only a module is listed by name")
}
