// A file that's returned is its caller's to close, but calls are only followed within a script, and
// only to methods whose class is plain to see. This finds the other likely callers, by name.
import /src/report/report { Finding }
import ./borders { Border, Supplier }
import ./doors { Door, Doors }
import ./families { ClassId, Families }
import ./holdings { Form }
import ./mentions { Access, Label }

// A script that a supplier can be had from: its own, or one that passes it on. The nearest come
// first in `order`.
data Home { script: Int, order: Int }

// A supplier has come to a script, and is the first of its name and form behind these doors. The
// form is that of what it gives, and is none for one of a border's own `suppliers`.
data Arrival { label: Label, form: Form?, script: Int, doors: List<Door> }

// Passes the suppliers on from script to script. Each goes through a door just once, however many
// scripts are behind it.
type Exchange {
  borders: [Frozen<Border>],
  doors: Doors,
  families: read Families,
  wanted: Set<Text>,
  relays: Map<Text, List<(Int, Text)>> = Map(),  // each script and new name, by the original
  has_star: List<Bool> = [],
  callers: Map<Label, List<(Int, Int)>> = Map(),  // each script, and its input
  known: List<Set<(Int, Form)>> = [],             // of each script's holdings
  homes: Map<Label, Map<Form?, Map<Door, Home>>> = Map(),
  waiting: Deque<Arrival> = Deque(),
  arrival_count: Int = 0,
}

// `imports` has the scripts that each one takes something from.
pub fn unfollowed_callers(
  borders: [Frozen<Border>],
  imports: [Set<Int>],
  families: Families,
) -> List<Finding> {
  var exchange = Exchange(borders, Doors(borders, imports), families)
  for script, border in borders {
    for supplier in border.suppliers { exchange.offer_supplier(supplier, none, script) }
  }

  for script, border in borders {
    for supplier in border.suppliers { exchange.offer_to_kin(supplier, none, script) }
  }

  // A finding names one of those if it can, so they go first.
  exchange.finish()
  for script, border in borders {
    for (value, form) in border.holdings.opened { exchange.spread(script, value, form) }
  }

  exchange.finish()
  List.filled_by(borders.size, script => exchange.suspects(script)).join([])
}

fn Exchange.new(borders: [Frozen<Border>], take doors: Doors, families: Families) -> Exchange {
  var exchange = Exchange { borders, doors, families, wanted: wanted_names(borders) }
  for script, border in borders {
    exchange.has_star.push(border.relays.any(relay => relay.name == "*"))
    exchange.known.push(Set())
    for label, input in border.holdings.inputs {
      exchange.callers.get_or_insert(label, []).push((script, input))
    }

    for relay in border.relays {
      exchange.relays.get_or_insert(relay.original, []).push((script, relay.name))
    }
  }

  exchange
}

// The imported names that are mentioned, and those that they may have had before a relay.
fn wanted_names(borders: [Frozen<Border>]) -> Set<Text> {
  var originals = Map<Text, Set<Text>>(), mentioned = Set<Text>()
  for border in borders {
    for relay in border.relays {
      originals.get_or_insert(relay.name, Set()).add(relay.original)
    }

    for mention in border.mentions {
      if mention.access == :imported { mentioned.extend(mention.names) }
    }
  }

  var wanted = Set<Text>(), waiting = mentioned.keys()
  while waiting.pop() is some(name) {
    if not wanted.add(name) { continue }
    for original in originals.get(name.cut('.').0) else continue {
      waiting.push(renamed(name, original))
    }
  }

  wanted
}

// Replaces the first part of a name such as `get` or `base.get`.
fn renamed(name: Str, first: Str) -> Text { "{first}{name[name.cut('.').0.size..]}" }

fn Exchange.spread(edit self, script: Int, value: Int, form: Form) {
  for (supplier, given) in @borders[script].holdings.spread(value, form, edit @known[script]) {
    @offer_supplier(supplier, given, script)
    @offer_to_kin(supplier, given, script)
  }
}

fn Exchange.offer_supplier(edit self, supplier: Supplier, form: Form?, script: Int) {
  if supplier.class is none { return @offer(supplier.name, form, script) }
  for label in @labels_of(supplier, script) { @offer_as(label, form, script) }
}

fn Exchange.offer(edit self, name: Str, form: Form?, script: Int) {
  if @wanted.has(name) { @offer_as(Label { name }, form, script) }
}

fn Exchange.offer_as(edit self, label: Label, form: Form?, script: Int) {
  @arrive(label, form, script, [@doors.own(script)] + @doors_into(script, label, form))
}

// A method can be had in the scripts of its class's kin, and in those that import from one. But a
// subclass's `self` isn't its sibling.
fn Exchange.offer_to_kin(edit self, supplier: Supplier, form: Form?, script: Int) {
  sharers = @families.scripts_sharing(ClassId { script, unit: supplier.class else return })
  for label in @labels_of(supplier, script) {
    for other in sharers {
      others = if label.access == :on_self { List<Door>() } else { @doors.of_importers(other) }
      @arrive(label, form, script, [@doors.own(other)] + others)
    }
  }
}

// Only a method that a route shows to hand on a file is matched on a vague object.
fn Exchange.labels_of(self, method: Supplier, script: Int) -> List<Label> {
  var accesses: List<Access> = [:on_self, :on_made, :on_other]
  if @borders[script].suppliers.has(method) { accesses.push(:vague) }
  accesses.map(access => Label { name: method.name, access })
}

// One wrong match of a holding would make more suppliers, and they more. So it takes a real import,
// where the name of a folder is otherwise enough.
fn Exchange.doors_into(self, script: Int, label: Label, form: Form?) -> List<Door> {
  match (form, label.access) {
    (some(_), :imported) => @doors.of_importers(script)
    (some(_), :on_self) => []
    else => copy @doors.into(script)
  }
}

fn Exchange.arrive(edit self, label: Label, form: Form?, script: Int, doors: [Door]) {
  edit homes = @homes.get_or_insert_by(label, () => Map()).get_or_insert_by(form, () => Map())
  new = doors.filter(door => not homes.has(door))
  for door in new { homes[door] = Home { script, order: @arrival_count } }
  @arrival_count += 1
  if not new.is_empty() or @relays.has(module_name(@borders[script].path)) {
    @waiting.push_back(Arrival { label, form, script, doors: new })
  }
}

fn Exchange.finish(edit self) {
  while @waiting.pop_front() is some(arrival) {
    if arrival.label.access == :imported { @pass_on(arrival) }
    form = arrival.form else continue
    if arrival.doors.is_empty() { continue }
    callers = (@callers.get(arrival.label) else continue).filter(
      ((script, _)) => @doors.are_used_by(arrival.doors, script)
    )
    for (script, input) in callers { @spread(script, input, form) }
  }
}

fn Exchange.pass_on(edit self, arrival: Arrival) {
  Arrival { label, form, script: home, doors } = arrival
  (first, rest) = label.name.cut('.')
  for (script, name) in @relays_through(doors, first) {
    @offer(renamed(label.name, name), form, script)
  }

  // A script that has it by an `import *` has no use for its own door.
  for script in @doors.users(doors) {
    if @has_star[script] {
      @arrive(label, form, script, @doors_into(script, label, form))
    }
  }

  // A relay of the supplier's whole module gives it a name such as `base.get`.
  module = module_name(@borders[home].path)
  if rest is not none or module == first { return }
  for (script, name) in @relays_through(
    [@doors.own(home)] + @doors_into(home, label, form),
    module,
  ) {
    @offer("{name}.{first}", form, script)
  }
}

fn Exchange.relays_through(self, doors: [Door], original: Str) -> List<(Int, Text)> {
  if doors.is_empty() { return [] }
  (@relays.get(original) else return []).filter(((script, _)) => @doors.are_used_by(doors, script))
}

fn module_name(path: Str) -> Str {
  stem = path.trim_suffix(".py").trim_suffix("/__init__")
  stem.cut_last('/').1 else stem
}

// A script's own holdings tell it nothing new, since it has a finding where the file came from. The
// `methods` are those that it mentions.
fn Exchange.nearest_home(self, label: Label, user: Int, methods: Set<Text>) -> Int? {
  var found = List<Home>()
  for form, homes in try @homes.get(label) {
    if form is some(:later(method)) and not methods.has(method) { continue }
    reached = @doors.used_by(user).filter_map(door => homes.get(door))
    found.extend(reached.filter(home => form is none or home.script != user))
  }

  found.min_by(home => home.order)?.script
}

// There's one finding for each name, since a common one such as `get` may match many lines.
fn Exchange.suspects(self, script: Int) -> List<Finding> {
  var methods = Set<Text>(), lines_by_supplier = Map<(Text, Int), Set<Int>>()
  for mention in @borders[script].mentions {
    if mention.access != :imported { methods.add(mention.names[0]) }
  }

  for mention in @borders[script].mentions {
    for label in mention.labels() {
      home = @nearest_home(label, script, methods) else continue
      lines_by_supplier.get_or_insert((label.name, home), Set()).add(mention.line)
      break
    }
  }

  lines_by_supplier.map(((name, home), found) => {
    lines = found.keys().sorted()
    others = if lines.size == 1 {
      ""
    } else {
      " (also on {lines[1..].map(line => "{line}").join(", ")})"
    }

    path = @borders[home].path
    why =
      "this may be {name}() of {path}, which can return an open file, but the call isn't followed"
    report.unexamined(@borders[script].path, lines[0], why + others)
  })
}
