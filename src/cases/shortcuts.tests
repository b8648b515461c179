// A site is settled by a shortcut if it can be, and otherwise by a search that remembers as little
// as it can. This sets both beside a plain search, which remembers every slot and enters every
// call.
import /src/graph/flow/flow
import /src/graph/graph { EdgeId, Graph }
import /src/graph/sharing
import /src/search/route { Focus }
import /src/search/search { Verdict }
import /src/search/sites
import /src/search/summaries
import /src/syntax/tree
import /src/trace/names { Names, Slot, UnitId }

const limit = 2000

pub fn check_shortcuts(source: Str) {
  names = Names(tree.parse(source).root)
  var graph = flow.build(names)
  sharing.mark(edit graph, names)
  summaries.connect_calls(edit graph, limit)
  for site, verdict in sites.examine_all(edit graph, limit) {
    forgetful = Focus { unit: graph.edges[site].unit, site, remembered: :only(Set()) }
    plain = plain_verdict(graph, thorough(graph, names, forgetful))
    if search.is_surely_closed(graph, site, limit) {
      expect is_closed(search.run(graph, forgetful, limit)) and is_closed(plain)
    }

    if verdict.is_complete and plain.is_complete {
      expect (verdict.leak is none) == (plain.leak is none)
      expect verdict.unsure is not none or plain.unsure is none or verdict.leak is not none
      expect verdict.is_handed_on or not plain.is_handed_on
      expect verdict.is_recursive or not plain.is_recursive
    }
  }
}

// After any doubt, a route lets `f is g` be true. One that came before the open is no sign that the
// file has another name, so the shortcuts are right not to see such a route.
fn plain_verdict(graph: Graph, focus: Focus) -> Verdict {
  verdict = search.run(graph, focus, limit)
  unsure = verdict.unsure else return verdict
  opened = unsure.edges.find_where(id => graph.edges[id].action is :open(_, _))
    else panic("a lost file was opened")
  is_idle = unsure.edges[..opened].any(id => id == unsure.doubt)
    and unsure.edges[opened..].any(id => graph.edges[id].action is :compare(_, _, true))
  if is_idle { Verdict { ..verdict, unsure: none } } else { verdict }
}

fn is_closed(verdict: Verdict) -> Bool {
  verdict.leak is none
    and verdict.unsure is none
    and not verdict.is_handed_on
    and not verdict.is_recursive
}

fn thorough(graph: Graph, names: Names, focus: Focus) -> Focus {
  var slots = Set<Slot>(), entered = List<EdgeId>()
  for owner: UnitId, _ in names.units {
    // There are fewer temporaries than edges.
    for number in 0..names.variables.size + graph.edges.size { slots.add(Slot { number, owner }) }
  }

  for id: EdgeId, edge in graph.edges {
    if edge.action is :enter(_) { entered.push(id) }
  }

  Focus { ..focus, remembered: :only(slots), entered }
}

table Simple    | text: Str {
  opens         | "f = open(p)"
  opens_other   | "g = open(p)"
  opens_global  | "log = open(p)"
  closes        | "if f: f.close()"
  closes_other  | "if g is not f: g.close()"
  closes_global | "log.close()"
  swaps         | "f, g = g, f"
  flags         | "flag = not flag"
  works         | "work()"
  passes_on     | "keep(f)"
  calls         | "f = helper(g, flag)"
  returns       | "return f"
  raises        | "raise KeyError()"
  raises_again  | "raise"
}

table Compound | first: Str           | second: Str {
  branch       | "if flag:"           | "else:"
  repeat       | "while more():"      | "else:"
  handler      | "try:"               | "except KeyError:"
  cleanup      | "try:"               | "finally:"
  manager      | "with open(p) as f:" | "with g:"
}

type Block = List<Simple> where it.size <= 2
type Inner = simple(Simple) | compound(Compound, Block, Block)
type InnerBlock = List<Inner> where it.size <= 2
type Statement = simple(Simple) | compound(Compound, InnerBlock, InnerBlock)
type Body = List<Statement> where it.size <= 4

fn indented(lines: [Text]) -> List<Text> { (lines + ["pass"]).map(line => " {line}") }

fn compound_lines(compound: Compound, first: [Text], second: [Text]) -> List<Text> {
  ["{compound.first}"] + indented(first) + ["{compound.second}"] + indented(second)
}

fn inner_lines(block: InnerBlock) -> List<Text> {
  block.flat_map(inner => match inner {
    :simple(simple) => ["{simple.text}"]
    :compound(compound, first, second) =>
      compound_lines(compound, first.map(each => "{each.text}"), second.map(each => "{each.text}"))
  })
}

fn function(name: Str, body: Body) -> List<Text> {
  lines = body.flat_map(statement => match statement {
    :simple(simple) => ["{simple.text}"]
    :compound(compound, first, second) =>
      compound_lines(compound, inner_lines(first), inner_lines(second))
  })

  ["def {name}(f, flag):", " global log", " g = None"] + indented(lines)
}

test "the shortcuts agree with a plain search" (helper: Body, main: Body) {
  check_shortcuts(
    (function("helper", helper) + function("main", main) + ["main(None, True)"]).join("\n")
  )
}

test "a doubt before the open doesn't count against the shortcut" {
  check_shortcuts("""
    def main(p, other, size):
        if 0 < size < 1: pass
        f = open(p)
        if f is not other: f.close()
    """)
}
