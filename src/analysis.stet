// Examines one script, from its bytes to its findings.
import ./explain { Explainer }
import ./flow/flow
import ./graph { EdgeId }
import ./names { Names }
import ./report { Finding }
import ./search
import ./tree

pub fn examine(path: Str, source: [u8]) -> List<Finding> {
  script = tree.parse(source) catch e { return [report.unexamined(path, e.line(), e.message())] }
  names = Names(script.root)
  graph = flow.build(names)
  explainer = Explainer { path, lines: script.lines, names, graph }

  var findings = Set.of(graph.gaps).map(gap => report.unexamined(path, gap.line, gap.why))
  for site: EdgeId, edge in graph.edges {
    if edge.action is not :open(_, _) { continue }
    verdict = search.examine(graph, site)
    for found in [verdict.leak, verdict.unsure] {
      findings.push(explainer.finding(edge.line, found else continue))
    }
  }

  findings
}
