// A file that's returned is its caller's to close, but calls are only followed within a script, and
// only to methods whose class is plain to see. This finds the other likely callers, by name.
import ./doors { Door, Doors }
import ./families { ClassId, Families }
import ./names { Names, UnitId }
import ./report { Finding }
import ./tree { Node }

// A name that a script uses without its definition being known, such as `get` and `base.get`.
pub data Mention { names: List<Text>, access: Access, line: Int }

pub type Access = imported | on_self | on_other

pub fn access_to(names: Names, attribute: Node) -> Access {
  object = attribute.child("value")
  is_self = object.kind == :identifier
    and names.slot(object, object.word()) is some(slot)
    and names.variables[slot.number].sources is [:receiver(_)]
  if is_self { :on_self } else { :on_other }
}

// A function or method that can return an open file.
pub data Supplier { name: Text, class: UnitId? }

// A top-level name for something imported, which others can import in turn. Both names are `*` for
// an `import *`.
pub data Relay { name: Text, original: Text }

pub data Border {
  path: Text,
  suppliers: List<Supplier> = [],
  relays: List<Relay> = [],
  mentions: List<Mention> = [],
  imported: Set<Text> = Set(),  // each part of each imported name, and "" for a relative one
}

// What a supplier is called, by one way of getting at it.
data Label { name: Text, access: Access = :imported }

// A script that a supplier can be had from: its own, or one that passes it on. The nearest come
// first in `order`.
data Home { script: Int, order: Int }

// A supplier has come to a script, and is the first of its name behind these doors.
data Arrival { label: Label, script: Int, doors: List<Door> }

// Passes the suppliers on from script to script. Each goes through a door just once, however many
// scripts are behind it.
type Exchange {
  borders: [Frozen<Border>],
  doors: Doors,
  wanted: Set<Text>,
  relays: Map<Text, List<(Int, Text)>> = Map(),  // each script and new name, by the original
  has_star: List<Bool> = [],
  homes: Map<Label, Map<Door, Home>> = Map(),
  waiting: Deque<Arrival> = Deque(),
  arrival_count: Int = 0,
}

// `imports` has the scripts that each one takes something from.
pub fn unfollowed_callers(
  borders: [Frozen<Border>],
  imports: [Set<Int>],
  families: Families,
) -> List<Finding> {
  var exchange = Exchange(borders, Doors(borders, imports))
  for script, border in borders {
    for supplier in border.suppliers {
      if supplier.class is none {
        exchange.offer(supplier.name, script)
      } else {
        exchange.offer_method(supplier.name, script)
      }
    }
  }

  for script, border in borders {
    for supplier in border.suppliers {
      sharers = families.scripts_sharing(ClassId { script, unit: supplier.class else continue })
      exchange.offer_to_kin(supplier.name, script, sharers)
    }
  }

  while exchange.waiting.pop_front() is some(arrival) { exchange.pass_on(arrival) }
  List.filled_by(borders.size, script => exchange.suspects(script)).join([])
}

fn Exchange.new(borders: [Frozen<Border>], take doors: Doors) -> Exchange {
  var exchange = Exchange { borders, doors, wanted: wanted_names(borders) }
  for script, border in borders {
    exchange.has_star.push(border.relays.any(relay => relay.name == "*"))
    for relay in border.relays {
      exchange.relays.get_or_insert(relay.original, []).push((script, relay.name))
    }
  }

  exchange
}

// The imported names that are mentioned, and those that they may have had before a relay.
fn wanted_names(borders: [Frozen<Border>]) -> Set<Text> {
  var originals = Map<Text, Set<Text>>(), mentioned = Set<Text>()
  for border in borders {
    for relay in border.relays {
      originals.get_or_insert(relay.name, Set()).add(relay.original)
    }

    for mention in border.mentions {
      if mention.access == :imported { mentioned.extend(mention.names) }
    }
  }

  var wanted = Set<Text>(), waiting = mentioned.keys()
  while waiting.pop() is some(name) {
    if not wanted.add(name) { continue }
    for original in originals.get(name.cut('.').0) else continue {
      waiting.push(renamed(name, original))
    }
  }

  wanted
}

// Replaces the first part of a name such as `get` or `base.get`.
fn renamed(name: Str, first: Str) -> Text { "{first}{name[name.cut('.').0.size..]}" }

fn Exchange.offer(edit self, name: Str, script: Int) {
  if @wanted.has(name) { @arrive(Label { name }, script, @doors.all_into(script)) }
}

fn Exchange.offer_method(edit self, name: Str, script: Int) {
  for access in [Access.on_self, :on_other] {
    @arrive(Label { name, access }, script, @doors.all_into(script))
  }
}

// A method can be had in the scripts of its class's kin, and in those that import from one. But a
// subclass's `self` isn't its sibling.
fn Exchange.offer_to_kin(edit self, name: Str, script: Int, sharers: Set<Int>) {
  for other in sharers {
    @arrive(Label { name, access: :on_self }, script, [@doors.own(other)])
    @arrive(
      Label { name, access: :on_other },
      script,
      [@doors.own(other)] + @doors.of_importers(other),
    )
  }
}

fn Exchange.arrive(edit self, label: Label, script: Int, doors: [Door]) {
  edit homes = @homes.get_or_insert_by(label, () => Map())
  new = doors.filter(door => not homes.has(door))
  for door in new { homes[door] = Home { script, order: @arrival_count } }
  @arrival_count += 1
  if not new.is_empty() or @relays.has(module_name(@borders[script].path)) {
    @waiting.push_back(Arrival { label, script, doors: new })
  }
}

fn Exchange.pass_on(edit self, arrival: Arrival) {
  Arrival { label, script: home, doors } = arrival
  if label.access != :imported { return }

  (first, rest) = label.name.cut('.')
  for (script, name) in @relays_through(doors, first) { @offer(renamed(label.name, name), script) }

  // A script that has it by an `import *` has no use for its own door.
  for script in @doors.users(doors) {
    if @has_star[script] { @arrive(label, script, copy @doors.into(script)) }
  }

  // A relay of the supplier's whole module gives it a name such as `base.get`.
  module = module_name(@borders[home].path)
  if rest is not none or module == first { return }
  for (script, name) in @relays_through(@doors.all_into(home), module) {
    @offer("{name}.{first}", script)
  }
}

fn Exchange.relays_through(self, doors: [Door], original: Str) -> List<(Int, Text)> {
  if doors.is_empty() { return [] }
  (@relays.get(original) else return []).filter(
    ((script, _)) => doors.any(door => @doors.used_by(script).has(door))
  )
}

fn module_name(path: Str) -> Str {
  stem = path.trim_suffix(".py").trim_suffix("/__init__")
  stem.cut_last('/').1 else stem
}

fn Exchange.nearest_home(self, label: Label, user: Int) -> Int? {
  homes = try @homes.get(label)
  @doors.used_by(user).filter_map(door => homes.get(door)).min_by(home => home.order)?.script
}

// There's one finding for each name, since a common one such as `get` may match many lines.
fn Exchange.suspects(self, script: Int) -> List<Finding> {
  var lines_by_supplier = Map<(Text, Int), Set<Int>>()
  for mention in @borders[script].mentions {
    for name in mention.names {
      home = @nearest_home(Label { name, access: mention.access }, script) else continue
      lines_by_supplier.get_or_insert((name, home), Set()).add(mention.line)
      break
    }
  }

  lines_by_supplier.map(((name, home), found) => {
    lines = found.keys().sorted()
    others = if lines.size == 1 {
      ""
    } else {
      " (also on {lines[1..].map(line => "{line}").join(", ")})"
    }

    path = @borders[home].path
    why =
      "this may be {name}() of {path}, which can return an open file, but the call isn't followed"
    report.unexamined(@borders[script].path, lines[0], why + others)
  })
}
