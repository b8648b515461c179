// Analyzes one script, from its names to its findings. survey.stet joins the scripts.
import ./graph/flow/flow { Outside }
import ./graph/graph { Gap, Graph }
import ./graph/sharing
import ./matching/borders { Border }
import ./report/explain { Explainer }
import ./report/report { Finding }
import ./search/repeats
import ./search/sites
import ./search/summaries
import ./trace/changes { Effects }
import ./trace/names { Names, UnitId }

// It holds no tree or graph, since one is kept for every script.
pub data Analysis {
  findings: List<Finding>,

  // What the script may mean to the others.
  border: Frozen<Border>,
  effects: Frozen<Effects> = Frozen.of(Effects()),
  has_loose_pipe: Bool = false,

  // Which of their doings may change these findings.
  has_opens: Bool = false,            // If so, the effects of its classes' kin may.
  needs_no_loose_pipe: Bool = false,  // A PIPE from one of them would.
  may_depend_on_users: Bool = false,  // Their use of its globals may.
}

// A search may use `limit` states beyond its allowance.
pub fn analyze(path: Str, lines: [Text], names: Names, outside: Outside, limit: Int) -> Analysis {
  var graph = flow.build(names, outside)
  sharing.mark(edit graph, names)
  summaries.connect_calls(edit graph, limit)
  var verdicts = sites.examine_all(edit graph, limit)
  unclosed = borders.unclosed_opens(graph, verdicts)  // A repeat is still unclosed.
  repeats.drop(graph, edit verdicts)

  handing = Set.of(verdicts.filter_map((site, verdict) => if verdict.is_given_away {
    graph.edges[site].unit
  } else {
    none
  }))

  explainer = Explainer { path, lines, names, graph }
  var findings = gaps(names, graph, handing).map(gap => report.unexamined(path, gap.line, gap.why))
  for site, verdict in verdicts { findings.append(explainer.findings(site, verdict)) }

  leaks_at_top =
    verdicts.any((site, verdict) => verdict.leak is not none and Int(graph.edges[site].unit) == 0)
  Analysis {
    findings: Set.of(findings).keys(),  // Some code, such as a loop's test, is in the graph twice.
    border: Frozen.of(borders.of_script(path, names, graph, handing, unclosed)),
    effects: Frozen.of(graph.effects),
    has_loose_pipe: graph.has_loose_pipe,
    has_opens: not verdicts.is_empty(),
    needs_no_loose_pipe: graph.needs_no_loose_pipe,
    may_depend_on_users: not graph.keepers.is_empty() or graph.has_loggers() or leaks_at_top,
  }
}

fn gaps(names: Names, graph: Graph, handing: Set<UnitId>) -> List<Gap> {
  graph.gaps + graph.indirect_uses.filter(use => handing.has(use.unit)).map(use => Gap {
    line: use.line,
    why: "{names.units[use.unit].name()} can return an open file, to a caller that isn't followed",
  })
}
