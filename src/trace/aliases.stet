// Which variables and members may be the same collection, whichever route is taken.
// changes.stet adds the links, and asks about them.
//
// A link that's missed here hides a change, so it matches more loosely than values.stet does, and
// goes both ways. DESIGN.md compares it with the three other walks.
import /src/graph/graph { Member }
import /src/python/library
import /src/syntax/tree { Node }
import ./names { Names, Slot }

// A name that a collection may go by. Members and functions are only told apart by name.
pub type Alias =
  | variable(Slot)
  | member(Member)
  | result(function: Text)
  | argument(function: Text, position: Int)  // A method's object is at -1.
  | keyword(function: Text, name: Text)

pub type Aliases {
  sources: Map<Alias, List<Alias>> = Map(),
  targets: Map<Alias, List<Alias>> = Map(),
}

pub fn Aliases.new() -> Aliases { Aliases {} }

// The alias may be given the expression's value.
pub fn Aliases.give(edit self, names: Names, to: Alias, value: Node) {
  for choice in value.choices() { @give(names, to, choice) }
  if alias_of(names, value) is some(from) { @link(from, to) }
}

pub fn Aliases.link(edit self, from: Alias, to: Alias) {
  @sources.get_or_insert(to, []).push(from)
  @targets.get_or_insert(from, []).push(to)
}

pub fn Aliases.sources_of(self, alias: Alias) -> List<Alias> { copy (@sources.get(alias) else []) }

// The aliases that may have the value that this one has. For a variable, the caller has to ask
// about its sources too, since only it can tell which of them count.
pub fn Aliases.sharing(self, alias: Alias, function_of: fn(Slot) -> Text) -> Set<Alias> {
  if alias is :variable(_) { return reached(@targets, [alias]) }

  // Two calls of a function only give one value if that's kept outside its own variables.
  earlier = reached(@sources, [alias])
  origins = earlier.keys().flat_map(origin => match origin {
    :variable(slot) if earlier.has(:result(function_of(slot))) =>
      (@targets.get(origin) else []).filter(target => not earlier.has(target))
    :variable(_) | :member(_) => [origin]
    else => []
  })

  reached(@targets, origins)
}

// The starts, and all that any number of steps lead to.
pub fn reached<T: Key + Copy + Owned>(steps: Map<T, List<T>>, starts: [T]) -> Set<T> {
  var found = Set<T>(), waiting = copy starts
  while waiting.pop() is some(from) {
    if found.add(from) { waiting.extend(steps.get(from) else continue) }
  }

  found
}

pub fn alias_of(names: Names, node: Node) -> Alias? {
  if member_of(node) is some(member) { return :member(member) }
  match node.kind {
    :identifier => :variable(try names.slot(node, node.word()))
    :call => :result(node.child("func").word())
    else => none
  }
}

// What's named in `a.b`, `a["b"]`, `a.get("b")`, `getattr(a, "b")` and the like.
pub fn member_of(node: Node) -> Member? {
  match (node.kind, node.optional("func")?.word()) {
    (:attribute, _) => :attribute(node.word())
    (:subscript, _) => :key(try node.child("slice").string())
    (_, some(method)) if library.takes_key(method) => :key(try node.optional("args")?.string())
    (_, some(function)) if library.names_attribute(function) =>
      :attribute(try node.all("args").get(1)?.string())
    else => none
  }
}
