// Works out how each helper can end, so that a route can pass over a call of it.
import /src/graph/graph { Edge, Event, Graph, PassedCall }
import /src/python/thrown { Thrown }
import /src/trace/names { UnitId }
import ./route { Focus }
import ./search

type Ending = returns | raises(Thrown)

// Adds an edge for each ending to each call. That can give the caller new endings in turn.
pub fn connect_calls(edit graph: Graph, limit: Int) {
  var calls = Map<UnitId, List<PassedCall>>(), connected = Set<(UnitId, Ending)>()
  for passed in graph.passed_calls { calls.get_or_insert(passed.call.callee, []).push(passed) }

  var waiting = Set.of(calls.keys())
  while not waiting.is_empty() {
    for unit in replace(edit waiting, Set()) {
      for ending in endings(graph, unit, limit) {
        if connected.has((unit, ending)) { continue }
        connected.add((unit, ending))
        for passed in calls.get(unit) else panic("only a unit that's called waits") {
          _ = graph.add(edge_for(passed, ending))
          if calls.has(passed.unit) { waiting.add(passed.unit) }
        }
      }
    }
  }
}

fn edge_for(passed: PassedCall, ending: Ending) -> Edge {
  returning = Edge {
    from: passed.at,
    to: passed.call.after,
    unit: passed.unit,
    line: passed.line,
    action: :fresh(passed.call.result),
    event: none,
  }

  :raises(raised) = ending else return returning
  exception = if raised is :failed_close(_) {
    Thrown.failed_close(passed.call.setting)
  } else {
    raised
  }

  Edge { ..returning, to: passed.call.landing, action: :raise(exception), event: Event.may_raise }
}

fn endings(graph: Graph, unit: UnitId, limit: Int) -> Set<Ending> {
  focus = Focus { unit, site: none, remembered: :only(Set()) }
  states = search.explore(graph, focus, search.start_of(graph, focus), limit)
    else return Set.of([Ending.returns, :raises(:any)])

  var found = Set<Ending>()
  for state in states {
    if graph.exits[state.at].any(id => graph.edges[id].action is :leave) {
      found.add(if state.rising is some(raised) { :raises(copy raised.thrown) } else { :returns })
    }
  }

  found
}
