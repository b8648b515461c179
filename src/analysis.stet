// Examines one script, from its bytes to its findings.
import ./flow/flow
import ./graph { EdgeId }
import ./names { Names }
import ./report { Finding }
import ./search
import ./tree

pub fn examine(path: Str, source: [u8]) -> List<Finding> {
  script = tree.parse(source) catch e { return [report.unexamined(path, e.line(), e.message())] }
  names = Names(script.root)
  graph = flow.build(names)

  var findings = Set.of(graph.gaps).map(gap => report.unexamined(path, gap.line, gap.why))
  for site: EdgeId, edge in graph.edges {
    if edge.action is not :open(_, _) { continue }
    verdict = search.examine(graph, site)
    if verdict.leak is not none {
      findings.push(Finding {
        rank: :likely,
        path,
        line: edge.line,
        message: "a file is left open",
      })
    }

    if verdict.unsure is not none {
      findings.push(report.unexamined(path, edge.line, "a file can't be followed"))
    }
  }

  findings
}
