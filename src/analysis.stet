// Examines one script, from its bytes to its findings.
import ./explain { Explainer }
import ./flow/flow
import ./graph { EdgeId, Gap, Graph }
import ./names { Names }
import ./report { Finding }
import ./search { Route }
import ./sharing
import ./sites
import ./summaries
import ./tree

// The most states in which a search may come to one point. Routes can multiply without end.
const state_limit = 2000

pub fn examine(path: Str, source: [u8], limit: Int = state_limit) -> List<Finding> {
  script = tree.parse(source) catch e { return [report.unexamined(path, e.line(), e.message())] }
  names = Names(script.root)
  var graph = flow.build(names)
  sharing.mark(edit graph, names)
  summaries.connect_calls(edit graph, limit)
  var verdicts = sites.examine_all(edit graph, limit)

  explainer = Explainer { path, lines: script.lines, names, graph }
  var findings = gaps(names, graph).map(gap => report.unexamined(path, gap.line, gap.why))
  var reported = Set<(EdgeId, EdgeId)>()
  for site, edit verdict in verdicts {
    // A global that's opened on first use would otherwise be reported at every call that could be
    // first.
    if verdict.leak is some(leak) and opening_of_shared(graph, leak) is some(opening) {
      ends = (opening, leak.edges[leak.edges.size - 1])
      if reported.has(ends) { verdict.leak = none }
      reported.add(ends)
    }

    findings.append(explainer.findings(site, verdict))
  }

  // Some code, such as a loop's test, is in the graph twice.
  Set.of(findings).keys()
}

fn gaps(names: Names, graph: Graph) -> List<Gap> {
  handing = Set.of(graph.handing_sites.map(site => graph.edges[site].unit))
  graph.gaps + graph.indirect_uses.filter(use => handing.has(use.unit)).map(use => Gap {
    line: use.line,
    why: "{names.units[use.unit].name()} can return an open file, to a caller that isn't followed",
  })
}

// The edge that opens the route's file, if the same statement assigns it to an outer variable.
fn opening_of_shared(graph: Graph, route: Route) -> EdgeId? {
  at = try route.edges.find_where(id => graph.edges[id].action is :open(_, _))
  for id in route.edges[at..] {
    edge = graph.edges[id]
    if edge.action is :drop_temporaries(_) { break }
    if edge.action is :assign(to, _) and to.owner != edge.unit { return route.edges[at] }
  }

  none
}
