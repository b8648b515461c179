// Picks the classes whose objects are followed: those that keep a file, and hide nothing.
import /src/python/library
import /src/syntax/tree { Node }
import ./meanings { Meanings }
import ./names { Names, Slot, UnitId }
import ./values { Values }

// What a route needs to know of such a class.
pub data Shape {
  kept: Set<Text> = Set(),  // the attributes in which a method may store a file
  active: Set<Text> = Set(),  // the members that get hold of the object, as a method does
  defaults: List<(Text, Node)> = [],  // the members that are given a value just once
  is_fragile: Bool = false,  // Code that's given the object may lose its file.
  is_quiet: Bool = true,  // A library or an operator that's given it only borrows its file.
}

// Whether looking up this name gets hold of the object, as a bound method or `__dict__` does.
pub fn Shape.is_used_by(self, name: Str) -> Bool {
  @active.has(name) or (is_implicit(name) and name != "__class__")
}

// With any of these, an object or its attributes may not be what they seem.
const hooks = "__del__ __new__ __getattr__ __getattribute__ __setattr__ __delattr__"

type Census {
  names: read Names,
  meanings: read Meanings,
  values: read Values,
  made: Set<UnitId> = Set(),
  barred: Set<UnitId> = Set(),   // An object of theirs may be made out of sight.
  dropped: Set<Text> = Set(),    // the attributes that may be replaced without being closed
  changed: Set<Text> = Set(),    // the members that are assigned through their class
  has_reflection: Bool = false,  // Any attribute may be.
}

// Other scripts use the `used_globals`.
pub fn followed(
  names: Names,
  meanings: Meanings,
  values: Values,
  used_globals: Set<Text>,
) -> Map<UnitId, Shape> {
  var shapes = Map<UnitId, Shape>()
  for target in values.file_targets() {
    class = owner_of(names, target) else continue
    shapes.get_or_insert(class, Shape {}).kept.add(target.word())
  }

  if shapes.is_empty() { return shapes }
  var census = Census { names, meanings, values }
  census.visit(names.units[0].node, names.units[0].node)
  for variable in names.variables {
    edit shape = shapes.get(variable.slot.owner) else continue
    if census.is_active(variable.slot) { shape.active.add(variable.name) }
    if variable.sources is [:assigned(value)] and not census.changed.has(variable.name) {
      shape.defaults.push((variable.name, value))
    }
  }

  for class, edit shape in shapes {
    shape.kept = shape.kept.difference(shape.active)
    shape.is_fragile = census.has_reflection or shape.kept.has_any(census.dropped)
    shape.is_quiet = is_quiet(names, class, shape)
  }

  shapes.retain((class, shape) => {
    census.made.has(class)
      and not census.barred.has(class)
      and not used_globals.has(names.units[class].node.word())
      and census.is_plain(class, shape)
  })

  shapes
}

// The class whose method has this `self.name`.
pub fn owner_of(names: Names, attribute: Node) -> UnitId? {
  object = attribute.child("value")
  names.class_with_self(try names.variable_of(object))
}

// One of Python's special methods, apart from a `with`'s, whose calls a route follows.
fn is_implicit(name: Str) -> Bool {
  name.starts_with("__") and name.ends_with("__") and not library.is_with_method(name)
}

fn Census.is_plain(self, class: UnitId, shape: Shape) -> Bool {
  unit = @names.units[class]
  has_plain_start = not shape.active.has("__init__")
    or (@names.method(class, "__init__") is some(start)
      and @names.units[start].node.kind == :function_def
      and @names.units[start].node.optional("decorator_list") is none
      and @names.units[start].parameter_for(0, none) is some(first)
      and @names.slot(first, first.word()) is some(slot)
      and @names.class_with_self(slot) == class)

  has_plain_start
    and unit.parent is some(parent)
    and @names.units[parent].node.kind != :class_def
    and unit.node.children.all(
      child => child.field == "body"
        or (child.field == "bases" and @meanings.external_name(@names, child) == "object")
    )
    and not hooks.words().any(hook => shape.active.has(hook))
}

fn Census.is_active(self, member: Slot) -> Bool {
  @meanings.of_variable(member).any(meaning => meaning is :function(_) | :instance(_))
    or @names.variables[member.number].sources.any(
      source => source is :assigned(value)
        and value.optional("func") is some(callee)
        and library.makes_property(callee.word())
    )
}

fn Census.visit(edit self, node: Node, function: Node) {
  for child in node.children {
    if child.field is "annotation" | "returns" { continue }
    @note_use(child, node)
    if child.kind == :attribute and child.words.last() != "Load" and may_drop_files(function) {
      @dropped.add(child.word())
    }

    if child.kind is :identifier | :attribute and library.is_reflection(child.word()) {
      @has_reflection = true
    }

    @visit(child, if child.kind.is_function() { child } else { function })
  }
}

fn Census.note_use(edit self, node: Node, parent: Node) {
  is_looked_into = parent.kind == :attribute and parent.words.last() == "Load"
  if @names.variable_of(node) is some(slot) {
    class = @meanings.class_named(@names, node)
    if class is some(made) and node.field == "func" and not parent.is_spread() {
      @made.add(made)
    } else if class is some(owner)
        and parent.kind == :attribute
        and not is_looked_into
        and @names.has_member(parent.word())
        and @names.method(owner, parent.word()) is none {
      @changed.add(parent.word())
    } else if not (is_looked_into and parent.word() != "__init__")
        and parent.optional("func")?.word() != "isinstance" {
      if class is some(named) { @barred.add(named) }
      for meaning in @meanings.of_variable(slot) {
        if meaning is :class(possible) { @barred.add(possible) }
      }
    }
  }

  // `type(self)(path)` makes another, and `self.__init__(path)` starts this one again.
  object = match node.kind {
    :attribute if node.word() == "__init__" => node.child("value")
    :attribute if node.word() == "__class__" and not is_looked_into => node.child("value")
    :call if node.child("func").word() == "type" and not is_looked_into =>
      node.optional("args") else return
    else => return
  }

  for sort in @values.of(@names, object) {
    if sort is :object(class) { @barred.add(class) }
  }
}

// Whether it's to be feared that an attribute which this sets has an open file.
fn may_drop_files(function: Node) -> Bool {
  function.word() is not "__init__" | "__enter__" | "__aenter__"
    and (function.kind == :module or not function.has_word("close"))
}

fn is_quiet(names: Names, class: UnitId, shape: Shape) -> Bool {
  shape.active.all(name => {
    may_be_called = library.is_file_method(name) or (is_implicit(name) and name != "__init__")
    not may_be_called
      or (names.method(class, name) is some(unit)
        and only_borrows(names, names.units[unit].node, shape))
  })
}

// Whether the code calls no method of `self`, doesn't pass it on, and only uses its files.
fn only_borrows(names: Names, node: Node, shape: Shape) -> Bool {
  if node.kind == :identifier {
    return names.slot(node, node.word()) is not some(slot) or names.class_with_self(slot) is none
  }

  if node.kind == :attribute {
    if owner_of(names, node) is not none {
      return not shape.kept.has(node.word()) and not shape.active.has(node.word())
    }

    inner = node.child("value")
    if inner.kind == :attribute
        and owner_of(names, inner) is not none
        and shape.kept.has(inner.word()) {
      return not library.is_closing_method(node.word())
    }
  }

  node.children.all(child => only_borrows(names, child, shape))
}
