// Works out which classes inherit from which, across the scripts.
import /src/python/library
import /src/syntax/tree { Node }
import /src/trace/meanings { Meaning, Meanings }
import /src/trace/names { Kin, Names, UnitId }
import ./imports { Modules }

// What's kept of a script's classes.
pub data Outline {
  classes: Map<UnitId, Class> = Map(),
  globals: Map<Text, List<Meaning>> = Map(),  // those that may stand for a class
}

pub data Class {
  bases: List<Meaning>,
  members: Set<Text> = Set(),
  relied_on: Set<Text> = Set(),  // the methods whose calls the script takes to be known
}

pub fn Outline.new(names: Names, meanings: Meanings) -> Outline {
  var outline = Outline {}
  for id: UnitId, unit in names.units {
    if unit.node.kind != :class_def { continue }

    // `Job[int]` is a Job.
    bases = unit.node.all("bases").flat_map(
      base => meanings.of(names, if base.kind == :subscript { base.child("value") } else { base })
    )
    outline.classes[id] = Class { bases }
  }

  for variable in names.variables {
    if edit outline.classes.get(variable.slot.owner) is some(class) {
      class.members.add(variable.name)
    } else if Int(variable.slot.owner) == 0 {
      possible =
        meanings.of_variable(variable.slot).filter(meaning => meaning is :class(_) | :external(_))
      if not possible.is_empty() { outline.globals[variable.name] = possible }
    }
  }

  if not outline.classes.is_empty() { outline.visit(names, meanings, names.units[0].node) }
  outline
}

fn Outline.visit(edit self, names: Names, meanings: Meanings, node: Node) {
  if node.kind == :attribute {
    name = node.word()
    for meaning in meanings.of(names, node.child("value")) {
      :class(owner) | :instance(owner) = meaning else continue
      is_known = names.member(owner, name) is not none or library.method_behavior(name) is not none
      edit class = @classes.get(owner) else panic("every class is listed")
      if is_known { class.relied_on.add(name) }
    }
  }

  for child in node.children { @visit(names, meanings, child) }
}

pub data ClassId { script: Int, unit: UnitId }

// A lineage is a class and all that it inherits from, in the order in which Python looks in them.
// Only those that cross from one script to another are kept.
pub type Families { lineages: List<List<ClassId>> = [], by_class: Map<ClassId, List<Int>> = Map() }

pub fn Families.new(outlines: [Frozen<Outline>], modules: Modules) -> Families {
  var bases = Map<ClassId, List<ClassId>>()
  exported = Set.of(outlines.flat_map(outline => outline.globals.keys()))
  for script, outline in outlines {
    for unit, class in outline.classes {
      bases[ClassId { script, unit }] =
        class.bases.flat_map(base => classes_meant(outlines, modules, exported, script, base))
    }
  }

  // A class's lineage is part of its subclass's, so those with no subclass cover the rest. That
  // leaves any that seem to inherit from each other.
  inherited = Set.of(bases.values().join([]))
  var families = Families {}, covered = Set<ClassId>()
  for id in bases.keys().sorted_by(id => inherited.has(id)) {
    if covered.has(id) { continue }
    lineage = lineage_of(id, bases)
    if not inherited.has(id) { covered.extend(lineage) }
    if lineage.all(other => other.script == id.script) { continue }
    for other in lineage {
      families.by_class.get_or_insert(other, []).push(families.lineages.size)
    }

    families.lineages.push(lineage)
  }

  families
}

// The classes that a base may be, through any imports and other names.
fn classes_meant(
  outlines: [Frozen<Outline>],
  modules: Modules,
  exported: Set<Text>,
  user: Int,
  base: Meaning,
) -> List<ClassId> {
  var found = List<ClassId>(), seen = Set<(Int, Meaning)>()
  var waiting: List<(Int, Meaning)> = [(user, base)]
  while waiting.pop() is some((script, meaning)) {
    if meaning is :class(unit) { found.push(ClassId { script, unit }) }
    :external(full_name) = meaning else continue
    (module, last) = full_name.cut_last('.')
    name = last else full_name
    if not exported.has(name) or not seen.add((script, meaning)) { continue }

    // A name that nothing binds may come from an `import *`.
    homes = if last is none {
      copy modules.starred_by(script)
    } else {
      modules.homes(script, module)
    }

    for home in homes {
      for next in outlines[home].globals.get(name) else [Meaning.external(name)] {
        waiting.push((home, next))
      }
    }
  }

  found
}

// Each class comes before its bases, and those are in the order that they're written.
fn lineage_of(start: ClassId, bases: Map<ClassId, List<ClassId>>) -> List<ClassId> {
  var finished = List<ClassId>(), seen = Set<ClassId>()
  var waiting: List<(ClassId, Bool)> = [(start, false)]
  while waiting.pop() is some((id, is_finished)) {
    if is_finished {
      finished.push(id)
    } else if seen.add(id) {
      waiting.push((id, true))
      for base in bases.get(id) else panic("every class is listed") { waiting.push((base, false)) }
    }
  }

  finished.reversed()
}

// For each script, what the classes that it shares a lineage with mean for its own.
pub fn Families.kin(self, outlines: [Frozen<Outline>]) -> List<Kin> {
  var kin = List.filled(outlines.size, Kin {})
  for lineage in @lineages {
    var first_owners = Map<Text, ClassId>()
    for id in lineage {
      for name in class_at(outlines, id).members { _ = first_owners.get_or_insert(name, id) }
    }

    for id in lineage {
      class = class_at(outlines, id)
      for name in class.relied_on {
        if first_owners.get(name) is some(owner) and owner != id {
          kin[id.script].elsewhere.add((id.unit, name))
        }
      }
    }
  }

  kin
}

fn class_at(outlines: [Frozen<Outline>], id: ClassId) -> read Class {
  outlines[id.script].classes.get(id.unit) else panic("every class is listed")
}

// Those that share a lineage with any of this one's classes.
pub fn Families.relatives(self, script: Int, outline: Outline) -> List<Int> {
  ids = outline.classes.keys().map(unit => ClassId { script, unit })
  Set.of(ids.flat_map(id => @scripts_sharing(id).keys())).keys().filter(other => other != script)
}

// The scripts with a class whose objects may have this one's methods.
pub fn Families.scripts_sharing(self, id: ClassId) -> Set<Int> {
  numbers = @by_class.get(id) else return Set()
  Set.of(numbers.flat_map(number => @lineages[number].map(other => other.script)))
}
