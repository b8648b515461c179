// Works out which of a function's own tests decide whether each part of it runs.
import /src/python/library
import /src/syntax/tree { Node }
import ./meanings { Meanings }
import ./names { Names }

type RegionId = index of Deciders.regions

// Code that only runs if its tests go its way, and those of the regions that it follows.
data Region { tests: List<Node> = [], follows: List<RegionId> = [] }

pub type Deciders { regions: List<Region> = [], by_node: Map<Int, RegionId> = Map() }

// A statement that skips what comes after it.
data Exit { from: RegionId, stays_in_loop: Bool }

type Walker {
  names: read Names,
  meanings: read Meanings,
  deciders: Deciders = Deciders {},
  exits: List<Exit> = [],
}

pub fn Deciders.new(names: Names, meanings: Meanings) -> Deciders {
  var walker = Walker { names, meanings }
  top = walker.region(Region {})
  for unit in names.units {
    walker.visit_all(unit.node, unit.node.all("body"), top)
    walker.exits.clear()
  }

  walker.deciders
}

// Those that come before the node, and may have it skipped.
pub fn Deciders.tests_of(self, node: Node) -> List<Node> {
  var tests = List<Node>(), seen = Set<RegionId>()
  var waiting: List<RegionId> = [@by_node.get(node.id) else return []]
  while waiting.pop() is some(id) {
    if not seen.add(id) { continue }
    tests.extend(@regions[id].tests)
    waiting.extend(@regions[id].follows)
  }

  tests
}

fn Walker.region(edit self, take region: Region) -> RegionId {
  @deciders.regions.push(region)
  RegionId.at(@deciders.regions, @deciders.regions.size - 1)
}

fn Walker.visit(edit self, node: Node, within: RegionId) {
  @deciders.by_node[node.id] = within
  if node.kind.is_definition() { return }
  first_exit = @exits.size
  tests = tests_in(node)
  inner = if tests.is_empty() { within } else { @region(Region { tests, follows: [within] }) }
  for head in node.all("test") + node.all("subject") { @visit(head, within) }
  @visit_all(node, node.children.filter(child => child.field is not "test" | "subject"), inner)

  if node.kind.is_loop() {
    outer = @exits.split_off(first_exit).filter(exit => not exit.stays_in_loop)
    @exits.append(outer)
  } else if node.kind is :break_stmt | :continue_stmt {
    @exits.push(Exit { from: within, stays_in_loop: true })
  } else if node.kind is :return_stmt | :raise | :assert or @ends_script(node) {
    @exits.push(Exit { from: inner, stays_in_loop: false })
  }
}

fn Walker.visit_all(edit self, parent: Node, children: [Node], start: RegionId) {
  var current = start
  for index, child in children {
    is_new_block = index > 0 and children[index - 1].field != child.field
    if is_new_block and (parent.kind == :if_stmt or child.field == "finalbody") { current = start }

    first_exit = @exits.size
    @visit(child, current)
    exits = @exits[first_exit..].map(exit => exit.from)
    tests: List<Node> = if parent.kind == :bool_op { [child] } else { [] }
    if not exits.is_empty() or not tests.is_empty() {
      current = @region(Region { tests, follows: [current] + exits })
    }
  }
}

// The tests that choose among the node's own parts.
fn tests_in(node: Node) -> List<Node> {
  match node.kind {
    :if_stmt | :if_exp | :while_stmt | :assert => node.all("test")
    :match_stmt => node.all("subject") + node.all("cases").flat_map(case => case.all("guard"))
    // A `try` that begins with a lookup, as in `return loggers[name]`, asks whether it's there.
    :try_stmt
      if node.optional("handlers") is not none
        and node.optional("body")?.optional("value") is some(lookup)
        and lookup.kind is :subscript | :attribute => [lookup]
    else => node.all("generators").flat_map(generator => generator.all("ifs"))
  }
}

fn Walker.ends_script(self, node: Node) -> Bool {
  node.kind == :call
    and @meanings.external_name(@names, node.child("func")) is some(name)
    and library.behavior(name) is some(:exits | :halts)
}
