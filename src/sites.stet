// Examines every site in a script. A site is an edge that opens a file, or a call of a helper that
// has been found to hand one on.
import ./graph { EdgeId, Graph }
import ./names { UnitId }
import ./refine
import ./search { Verdict }

pub fn examine_all(edit graph: Graph, limit: Int) -> Map<EdgeId, Verdict> {
  var calls = Map<UnitId, List<EdgeId>>(), waiting = Set<EdgeId>()
  for id: EdgeId, edge in graph.edges {
    match edge.action {
      :open(_, _) => waiting.add(id)
      :enter(call) => calls.get_or_insert(call.callee, []).push(id)
      else => {}
    }
  }

  var verdicts = Map<EdgeId, Verdict>()
  while not waiting.is_empty() {
    for site in replace(edit waiting, Set()) {
      verdict = refine.examine(graph, site, limit)
      if verdict.is_handed_on and not graph.handing_sites.has(site) {
        graph.handing_sites.add(site)
        waiting.extend(callers(graph, calls, site))
      }

      verdicts[site] = verdict
    }
  }

  verdicts
}

// The calls that can now hand on one more file: those of the site's unit, and of any unit that
// passes on what that one hands it.
fn callers(graph: Graph, calls: Map<UnitId, List<EdgeId>>, site: EdgeId) -> List<EdgeId> {
  var found = Set<EdgeId>(), waiting: List<EdgeId> = [site]
  while waiting.pop() is some(next) {
    for call in calls.get(graph.edges[next].unit) else continue {
      if not found.has(call) and graph.handing_sites.has(call) { waiting.push(call) }
      found.add(call)
    }
  }

  found.keys()
}
