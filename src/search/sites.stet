// Examines every site in a script. A site is an edge that opens a file, or a call of a helper that
// has been found to hand one on.
import /src/graph/graph { EdgeId, Graph }
import /src/trace/names { UnitId }
import ./refine
import ./search { Verdict }

pub fn examine_all(edit graph: Graph, limit: Int) -> Map<EdgeId, Verdict> {
  // Every open is examined.
  claim graph.edges == (old graph).edges
  claim every id: EdgeId, edge in graph.edges {
    if edge.action is :open(_, _) { result.has(id) }
  }

  // So is every call of a helper that hands on a file.
  claim every site, verdict in result {
    if verdict.is_handed_on { graph.handing_sites.has(site) }
  }

  claim every site in graph.handing_sites {
    (old graph).handing_sites.has(site) or every id: EdgeId, edge in graph.edges {
      if edge.action is :enter(call) and graph.edges.get(Int(site))?.unit == call.callee {
        result.has(id)
      }
    }
  }

  var calls = Map<UnitId, List<EdgeId>>(), waiting = Set<EdgeId>()
  for id: EdgeId, edge in graph.edges {
    invariant every other: EdgeId, earlier in graph.edges {
      if Int(other) < Int(id) {
        (if earlier.action is :open(_, _) { waiting.has(other) })
          and (if earlier.action is :enter(call) { is_listed(calls, call.callee, other) })
      }
    }

    match edge.action {
      :open(_, _) => waiting.add(id)
      :enter(call) => calls.get_or_insert(call.callee, []).push(id)
      else => {}
    }
  }

  spec opens = waiting
  var verdicts = Map<EdgeId, Verdict>()
  while not waiting.is_empty() {
    invariant every id: EdgeId {
      if opens.has(id) or is_handed_a_file(graph, (old graph).handing_sites, calls, id) {
        verdicts.has(id) or waiting.has(id)
      }
    }

    invariant every site, verdict in verdicts {
      if verdict.is_handed_on { graph.handing_sites.has(site) }
    }

    round = replace(edit waiting, Set()).keys()
    for index, site in round {
      invariant every id: EdgeId {
        if opens.has(id) or is_handed_a_file(graph, (old graph).handing_sites, calls, id) {
          verdicts.has(id) or waiting.has(id) or round[index..].has(id)
        }
      }

      invariant every other, verdict in verdicts {
        if verdict.is_handed_on { graph.handing_sites.has(other) }
      }

      verdict = refine.examine(graph, site, limit)
      if verdict.is_handed_on and not graph.handing_sites.has(site) {
        graph.handing_sites.add(site)
        waiting.extend(callers(graph, calls, site))
      }

      verdicts[site] = verdict
    }
  }

  verdicts
}

spec fn is_listed(calls: Map<UnitId, List<EdgeId>>, unit: UnitId, id: EdgeId) -> Bool {
  calls.get(unit) is some(ids) and ids.has(id)
}

spec fn is_handed_a_file(
  graph: Graph,
  known: Set<EdgeId>,
  calls: Map<UnitId, List<EdgeId>>,
  id: EdgeId,
) -> Bool {
  any site in graph.handing_sites {
    not known.has(site)
      and Int(site) < graph.edges.size
      and is_listed(calls, graph.edges[Int(site)].unit, id)
  }
}

// The calls that can now hand on one more file: those of the site's unit, and of any unit that
// passes on what that one hands it.
fn callers(graph: Graph, calls: Map<UnitId, List<EdgeId>>, site: EdgeId) -> List<EdgeId> {
  claim every id: EdgeId {
    if is_listed(calls, graph.edges[site].unit, id) { result.has(id) }
  }

  var found = Set<EdgeId>(), waiting: List<EdgeId> = [site]
  while waiting.pop() is some(next) {
    invariant waiting.has(site) or every id: EdgeId {
      if is_listed(calls, graph.edges[site].unit, id) { found.has(id) }
    }

    direct = calls.get(graph.edges[next].unit) else continue
    for index, call in direct {
      invariant every id in direct[..index] { found.has(id) }
      invariant next == site or waiting.has(site) or every id: EdgeId {
        if is_listed(calls, graph.edges[site].unit, id) { found.has(id) }
      }

      if not found.has(call) and graph.handing_sites.has(call) { waiting.push(call) }
      found.add(call)
    }
  }

  found.keys()
}
