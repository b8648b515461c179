// Examines one script, from its bytes to its findings.
import ./explain { Explainer }
import ./flow/flow
import ./graph { EdgeId }
import ./names { Names }
import ./refine
import ./report { Finding }
import ./summaries
import ./tree

// The most states in which a search may come to one point. Routes can multiply without end.
const state_limit = 2000

pub fn examine(path: Str, source: [u8], limit: Int = state_limit) -> List<Finding> {
  script = tree.parse(source) catch e { return [report.unexamined(path, e.line(), e.message())] }
  names = Names(script.root)
  var graph = flow.build(names)
  summaries.connect_calls(edit graph, limit)
  explainer = Explainer { path, lines: script.lines, names, graph }

  var findings = Set.of(graph.gaps).map(gap => report.unexamined(path, gap.line, gap.why))
  for site: EdgeId, edge in graph.edges {
    if edge.action is not :open(_, _) { continue }
    verdict = refine.examine(graph, site, limit)
    if not verdict.is_complete {
      findings.push(
        report.unexamined(path, edge.line, "there are too many routes from here to follow them all")
      )
    }

    for found in [verdict.leak, verdict.unsure] {
      findings.push(explainer.finding(edge.line, found else continue))
    }
  }

  findings
}
