// A file that's returned is its caller's to close, but calls are only followed within a script, and
// only to methods whose class is plain to see. This finds the other likely callers, by name.
import ./doors { Door, Doors }
import ./report { Finding }

// A name that a script uses without its definition being known, such as `get` and `base.get`.
pub data Mention { names: List<Text>, is_imported: Bool, line: Int }

// A function or method that can return an open file.
pub data Supplier { name: Text, is_method: Bool }

// A top-level name for something imported, which others can import in turn. Both names are `*` for
// an `import *`.
pub data Relay { name: Text, original: Text }

pub data Border {
  path: Text,
  suppliers: List<Supplier> = [],
  relays: List<Relay> = [],
  mentions: List<Mention> = [],
  imported: Set<Text> = Set(),  // each part of each imported name, and "" for a relative one
}

// A script that a supplier can be had from: its own, or one that passes it on. The nearest come
// first in `order`.
data Home { script: Int, order: Int }

// A supplier has come to a script, and is the first of its name behind these doors.
data Arrival { supplier: Supplier, script: Int, doors: List<Door> }

// Passes the suppliers on from script to script. Each goes through a door just once, however many
// scripts are behind it.
type Exchange {
  borders: [Frozen<Border>],
  doors: Doors,
  wanted: Set<Text>,
  relays: Map<Text, List<(Int, Text)>> = Map(),  // each script and new name, by the original
  has_star: List<Bool> = [],
  homes: Map<Supplier, Map<Door, Home>> = Map(),
  waiting: Deque<Arrival> = Deque(),
  arrival_count: Int = 0,
}

pub fn unfollowed_callers(borders: [Frozen<Border>]) -> List<Finding> {
  var exchange = Exchange(borders)
  for script, border in borders {
    for supplier in border.suppliers { exchange.offer(supplier, script) }
  }

  while exchange.waiting.pop_front() is some(arrival) { exchange.pass_on(arrival) }
  List.filled_by(borders.size, script => exchange.suspects(script)).join([])
}

fn Exchange.new(borders: [Frozen<Border>]) -> Exchange {
  var exchange = Exchange { borders, doors: Doors(borders), wanted: wanted_names(borders) }
  for script, border in borders {
    exchange.has_star.push(border.relays.any(relay => relay.name == "*"))
    for relay in border.relays {
      exchange.relays.get_or_insert(relay.original, []).push((script, relay.name))
    }
  }

  exchange
}

// The imported names that are mentioned, and those that they may have had before a relay.
fn wanted_names(borders: [Frozen<Border>]) -> Set<Text> {
  var originals = Map<Text, Set<Text>>(), mentioned = Set<Text>()
  for border in borders {
    for relay in border.relays {
      originals.get_or_insert(relay.name, Set()).add(relay.original)
    }

    for mention in border.mentions {
      if mention.is_imported { mentioned.extend(mention.names) }
    }
  }

  var wanted = Set<Text>(), waiting = mentioned.keys()
  while waiting.pop() is some(name) {
    if not wanted.add(name) { continue }
    for original in originals.get(name.cut('.').0) else continue {
      waiting.push(renamed(name, original))
    }
  }

  wanted
}

// Replaces the first part of a name such as `get` or `base.get`.
fn renamed(name: Str, first: Str) -> Text { "{first}{name[name.cut('.').0.size..]}" }

fn Exchange.offer(edit self, supplier: Supplier, script: Int) {
  if supplier.is_method or @wanted.has(supplier.name) {
    @arrive(supplier, script, [@doors.own(script)] + @doors.into(script))
  }
}

fn Exchange.arrive(edit self, supplier: Supplier, script: Int, doors: [Door]) {
  edit homes = @homes.get_or_insert_by(supplier, () => Map())
  new = doors.filter(door => not homes.has(door))
  for door in new { homes[door] = Home { script, order: @arrival_count } }
  @arrival_count += 1
  if not new.is_empty() or @relays.has(module_name(@borders[script].path)) {
    @waiting.push_back(Arrival { supplier, script, doors: new })
  }
}

fn Exchange.pass_on(edit self, arrival: Arrival) {
  Arrival { supplier, script: home, doors } = arrival
  if supplier.is_method { return }

  (first, rest) = supplier.name.cut('.')
  for (script, name) in @relays_through(doors, first) {
    @offer(Supplier { name: renamed(supplier.name, name), is_method: false }, script)
  }

  // A script that has it by an `import *` has no use for its own door.
  for script in @doors.users(doors) {
    if @has_star[script] { @arrive(supplier, script, copy @doors.into(script)) }
  }

  // A relay of the supplier's whole module gives it a name such as `base.get`.
  module = module_name(@borders[home].path)
  if rest is not none or module == first { return }
  for (script, name) in @relays_through([@doors.own(home)] + @doors.into(home), module) {
    @offer(Supplier { name: "{name}.{first}", is_method: false }, script)
  }
}

fn Exchange.relays_through(self, doors: [Door], original: Str) -> List<(Int, Text)> {
  if doors.is_empty() { return [] }
  (@relays.get(original) else return []).filter(
    ((script, _)) => doors.any(door => @doors.used_by(script).has(door))
  )
}

fn module_name(path: Str) -> Str {
  stem = path.trim_suffix(".py").trim_suffix("/__init__")
  stem.cut_last('/').1 else stem
}

fn Exchange.nearest_home(self, supplier: Supplier, user: Int) -> Int? {
  homes = try @homes.get(supplier)
  @doors.used_by(user).filter_map(door => homes.get(door)).min_by(home => home.order)?.script
}

// There's one finding for each name, since a common one such as `get` may match many lines.
fn Exchange.suspects(self, script: Int) -> List<Finding> {
  var lines_by_supplier = Map<(Text, Int), Set<Int>>()
  for mention in @borders[script].mentions {
    for name in mention.names {
      home =
        @nearest_home(Supplier { name, is_method: not mention.is_imported }, script) else continue
      lines_by_supplier.get_or_insert((name, home), Set()).add(mention.line)
      break
    }
  }

  lines_by_supplier.map(((name, home), found) => {
    lines = found.keys().sorted()
    others = if lines.size == 1 {
      ""
    } else {
      " (also on {lines[1..].map(line => "{line}").join(", ")})"
    }

    path = @borders[home].path
    why =
      "this may be {name}() of {path}, which can return an open file, but the call isn't followed"
    report.unexamined(@borders[script].path, lines[0], why + others)
  })
}
