// What an expression may stand for, whichever route is taken. This is how `gz.open`, or a variable
// that's only ever `open`, is known to open a file.
import /src/python/library
import /src/python/thrown
import /src/syntax/tree { Node }
import ./names { Names, Slot, Source, UnitId, is_decorated_as }

pub type Meaning =
  | external(Text)  // a built-in or an import, by its full name
  | function(UnitId)
  | method(UnitId)  // It has been given its first argument.
  | class(UnitId)
  | instance(class: UnitId)
  | path
  | unknown

pub type Meanings { by_variable: List<List<Meaning>> }

pub fn Meanings.new(names: Names) -> Meanings {
  var meanings = Meanings { by_variable: List.filled(names.variables.size, [Meaning.unknown]) }

  // Imports and definitions go first, since a function can use one that's further down.
  for is_derived in [false, true] {
    for number, variable in names.variables {
      if variable.sources.any(source => source is :assigned(_) | :parameter(_)) != is_derived {
        continue
      }

      found = variable.sources.flat_map(source => meanings.of_source(names, source))
      meanings.by_variable[number] = distinct(found)
    }
  }

  meanings
}

// None is left out, as in `except ImportError: gzip = None`, since it can't be called.
pub fn Meanings.of(self, names: Names, node: Node) -> List<Meaning> {
  match node.kind {
    :identifier => {
      slot = names.slot(node, node.word()) else return [unbound(names, node.word())]
      bound = @by_variable[slot.number]
      if hidden_opener(names, node, slot) is some(opener) {
        distinct(bound + [opener])
      } else {
        bound
      }
    }
    :attribute =>
      distinct(@of(names, node.child("value")).map(base => @member(names, base, node.word())))
    :if_exp => distinct(@of(names, node.child("body")) + @of(names, node.child("orelse")))
    :lambda => [:function(names.unit_of(node))]
    :call => distinct(
      @of(names, node.child("func")).map(callee => imported_by(node, callee) else result_of(callee))
    )
    :bin_op if node.word() == "Div" and @of(names, node.child("left")) == [:path] => [:path]
    :constant if node.word() == "None" => []
    else => [:unknown]
  }
}

pub fn Meanings.of_variable(self, slot: Slot) -> [Meaning] { @by_variable[slot.number] }

// The full name of the one built-in or import that this can be.
pub fn Meanings.external_name(self, names: Names, node: Node) -> Text? {
  if @of(names, node) is [:external(name)] { name } else { none }
}

// The script's class that this name stands for, as a class method's `cls` does.
pub fn Meanings.class_named(self, names: Names, node: Node) -> UnitId? {
  slot = try names.variable_of(node)
  match @by_variable[slot.number] {
    [:class(class)] => class
    [:instance(class)]
      if names.variables[slot.number].sources is [:receiver(_)]
        and names.class_with_self(slot) is none => class
    else => none
  }
}

fn Meanings.of_source(self, names: Names, source: Source) -> List<Meaning> {
  match source {
    :imported(name) => [:external(name)]
    :defined(unit) if names.units[unit].node.kind == :class_def => [:class(unit)]
    :defined(unit) => [:function(unit)]
    :assigned(value) => @of(names, value)
    :parameter(node) => {
      annotation = node.optional("annotation") else return [:unknown]
      @of(names, annotation).map(result_of)
    }
    :receiver(class) => [:instance(class)]
    :item(_) | :deleted | :other => [:unknown]
  }
}

// A name that nothing binds is a built-in, unless an `import *` is known to supply it.
fn unbound(names: Names, name: Str) -> Meaning {
  for module in reverse names.star_imports {
    full_name = "{module}.{name}"
    is_supplied = library.is_listed_opener(full_name)
      or library.is_set_up_function(full_name)
      or library.number_named(full_name) is not none
      or thrown.timeout.lineage.has(full_name)
      or library.behavior(full_name) is not some(:opens(:unsure)) | some(:borrows) | none
    if is_supplied { return :external(full_name) }
  }

  :external(name)
}

// Until a script or a class has bound a name such as `open`, it means what it did before. Python 3
// has no `file`.
fn hidden_opener(names: Names, identifier: Node, slot: Slot) -> Meaning? {
  if names.units[slot.owner].node.kind is not :module | :class_def { return none }
  earlier = unbound(names, identifier.word())
  is_opener = earlier is :external(name) and name != "file" and library.is_listed_opener(name)
  if is_opener and not names.is_surely_bound(identifier, slot) { earlier } else { none }
}

fn Meanings.member(self, names: Names, base: Meaning, name: Str) -> Meaning {
  match base {
    :class(class) | :instance(class) => {
      slot = names.member(class, name) else return :unknown
      [:function(unit)] = @by_variable[slot.number] else return :unknown
      method = names.units[unit].node
      is_bound = if base is :class(_) {
        is_decorated_as(method, "classmethod")
      } else {
        not is_decorated_as(method, "staticmethod")
      }

      if is_bound { :method(unit) } else { :function(unit) }
    }
    :external(module) => :external("{module}.{name}")
    :path if name == "open" => :external("pathlib.Path.open")
    :path if library.is_path_member(name) => :path
    else => :unknown
  }
}

fn imported_by(call: Node, callee: Meaning) -> Meaning? {
  if callee is not :external("__import__" | "importlib.import_module") { return none }
  given = try call.optional("args")
  if given.kind == :constant
      and given.words is ["str", module]
      and library.is_known_by_call(module) {
    :external(module)
  } else {
    none
  }
}

fn result_of(callee: Meaning) -> Meaning {
  match callee {
    :external(name) if library.behavior(name) == :makes_path => :path
    :path => :path
    :class(class) => :instance(class)
    else => :unknown
  }
}

fn distinct(meanings: [Meaning]) -> List<Meaning> { Set.of(meanings).keys() }
