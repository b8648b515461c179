// Examines one script, from its bytes to its findings.
import ./explain { Explainer }
import ./flow/flow
import ./graph { Gap, Graph }
import ./names { Names }
import ./report { Finding }
import ./sites
import ./summaries
import ./tree

// The most states in which a search may come to one point. Routes can multiply without end.
const state_limit = 2000

pub fn examine(path: Str, source: [u8], limit: Int = state_limit) -> List<Finding> {
  script = tree.parse(source) catch e { return [report.unexamined(path, e.line(), e.message())] }
  names = Names(script.root)
  var graph = flow.build(names)
  summaries.connect_calls(edit graph, limit)
  verdicts = sites.examine_all(edit graph, limit)

  explainer = Explainer { path, lines: script.lines, names, graph }
  var findings = gaps(names, graph).map(gap => report.unexamined(path, gap.line, gap.why))
  for site, verdict in verdicts { findings.append(explainer.findings(site, verdict)) }

  // Some code, such as a loop's test, is in the graph twice.
  Set.of(findings).keys()
}

fn gaps(names: Names, graph: Graph) -> List<Gap> {
  handing = Set.of(graph.handing_sites.map(site => graph.edges[site].unit))
  graph.gaps + graph.indirect_uses.filter(use => handing.has(use.unit)).map(use => Gap {
    line: use.line,
    why: "{names.units[use.unit].name()} can return an open file, to a caller that isn't followed",
  })
}
