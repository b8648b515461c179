// Looks for the shortest route on which the file from one site is lost.
import ./graph { EdgeId, Graph }
import ./route { State }

// With a doubt, the route doesn't show a leak, but only that one can't be ruled out.
pub data Route { edges: List<EdgeId>, doubt: EdgeId? }

pub data Verdict { leak: Route? = none, unsure: Route? = none }

// How the search first came to a state.
type Arrival { edge: EdgeId, previous: Int? }

pub fn examine(graph: Graph, site: EdgeId) -> Verdict {
  var verdict = Verdict {}, seen = Set<route.Key>(), arrivals = List<Arrival>()
  var waiting = Deque<(State, Int?)>()
  waiting.push_back((State { at: graph.body(graph.edges[site].unit).entry }, none))

  while waiting.pop_front() is some((state, previous)) {
    for edge in graph.exits[state.at] {
      var next = state
      match next.step(graph, site, edge) {
        :stops | :handed_on => {}
        :lost => {
          edit first = if next.doubt is none { verdict.leak } else { verdict.unsure }
          if first is none {
            first = Route { edges: edges_to(arrivals, previous) + [edge], doubt: next.doubt }
          }
        }
        :goes_on => if not seen.has(next.key()) {
          seen.add(next.key())
          arrivals.push(Arrival { edge, previous })
          waiting.push_back((next, arrivals.size - 1))
        }
      }
    }
  }

  verdict
}

fn edges_to(arrivals: [Arrival], last: Int?) -> List<EdgeId> {
  var edges = List<EdgeId>(), at = last
  while at is some(index) {
    edges.push(arrivals[index].edge)
    at = arrivals[index].previous
  }

  edges.reversed()
}
