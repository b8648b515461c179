// Looks for a route on which the file from one site is lost. It prefers the fewest exceptions, and
// then the fewest steps.
import ./graph { EdgeId, Graph, Point }
import ./route { Focus, State }

// With a doubt, the route doesn't show a leak, but only that one can't be ruled out.
pub data Route { edges: List<EdgeId>, doubt: EdgeId?, is_raising: Bool, entered: List<EdgeId> }

pub data Verdict {
  leak: Route? = none,
  unsure: Route? = none,
  is_reached: Bool = false,
  is_handed_on: Bool = false,
  is_recursive: Bool = false,
  is_complete: Bool = true,
}

// How the search first came to a state.
type Arrival { edge: EdgeId, previous: Int? }

// It gives up once it has been at one point in more than `limit` different states.
pub fn run(graph: Graph, focus: Focus, limit: Int) -> Verdict {
  var verdict = Verdict {}, seen = Set<route.Key>(), arrivals = List<Arrival>()
  var visits = Map<Point, Int>()

  // The states in `later` need one more exception than those in `waiting`.
  var waiting = Deque<(State, Int?)>(), later = Deque<(State, Int?)>()
  waiting.push_back((State.at_start(graph, focus), none))

  loop {
    if waiting.is_empty() { swap(edit waiting, edit later) }
    (state, previous) = waiting.pop_front() else return verdict
    key = state.key()
    if seen.has(key) { continue }
    seen.add(key)
    visits.increment(state.at)
    if visits.get(state.at) is some(count) and count > limit {
      return Verdict { ..verdict, is_complete: false }
    }

    for edge in graph.exits[state.at] {
      if focus.site == edge { verdict.is_reached = true }
      var next = state
      match next.step(graph, focus, edge) {
        :stops => {}
        :handed_on => verdict.is_handed_on = true
        :recurses => verdict.is_recursive = true
        :lost => {
          edit first = if next.doubt is none { verdict.leak } else { verdict.unsure }
          if first is none {
            first = Route {
              edges: edges_to(arrivals, previous) + [edge],
              doubt: next.doubt,
              is_raising: next.rising is not none,
              entered: focus.entered,
            }
          }
        }
        :goes_on => {
          arrivals.push(Arrival { edge, previous })
          edit queue = if graph.edges[edge].action is :raise(_) { later } else { waiting }
          queue.push_back((next, arrivals.size - 1))
        }
      }
    }
  }
}

fn edges_to(arrivals: [Arrival], last: Int?) -> List<EdgeId> {
  var edges = List<EdgeId>(), at = last
  while at is some(index) {
    edges.push(arrivals[index].edge)
    at = arrivals[index].previous
  }

  edges.reversed()
}
