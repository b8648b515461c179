// Looks for a route on which the file from one site is lost. It prefers the fewest exceptions, and
// then the fewest steps.
import ./graph { EdgeId, Graph }
import ./route { Focus, State }

// With a doubt, the route doesn't show a leak, but only that one can't be ruled out.
pub data Route { edges: List<EdgeId>, doubt: EdgeId?, is_raising: Bool, entered: List<EdgeId> }

pub data Verdict {
  leak: Route? = none,
  unsure: Route? = none,
  is_reached: Bool = false,
  is_handed_on: Bool = false,
  is_recursive: Bool = false,
  is_complete: Bool = true,
}

// How the search first came to a state.
type Arrival { edge: EdgeId, previous: Int? }

// Routes can multiply without end, so a search gives up after this many states. `limit` is what it
// may use beyond an allowance for the script's size.
fn max_states(graph: Graph, limit: Int) -> Int { limit + 10 * graph.edges.size }

pub fn run(graph: Graph, focus: Focus, limit: Int) -> Verdict {
  var verdict = Verdict {}, seen = Set<route.Key>(), arrivals = List<Arrival>()

  // The states in `later` need one more exception than those in `waiting`.
  var waiting = Deque<(State, Int?)>(), later = Deque<(State, Int?)>()
  waiting.push_back((State.at_start(graph, focus), none))

  loop {
    if waiting.is_empty() { swap(edit waiting, edit later) }
    (state, previous) = waiting.pop_front() else return verdict
    key = state.key()
    if seen.has(key) { continue }
    seen.add(key)
    if seen.size > max_states(graph, limit) { return Verdict { ..verdict, is_complete: false } }

    for edge in graph.exits[state.at] {
      if focus.site == edge { verdict.is_reached = true }
      var next = state
      match next.step(graph, focus, edge) {
        :stops => {}
        :handed_on => verdict.is_handed_on = true
        :recurses => verdict.is_recursive = true
        :lost => {
          edit first = if next.doubt is none { verdict.leak } else { verdict.unsure }
          if first is none {
            first = Route {
              edges: edges_to(arrivals, previous) + [edge],
              doubt: next.doubt,
              is_raising: next.rising is not none,
              entered: focus.entered,
            }
          }
        }
        :goes_on => {
          arrivals.push(Arrival { edge, previous })
          edit queue = if graph.edges[edge].action is :raise(_) { later } else { waiting }
          queue.push_back((next, arrivals.size - 1))
        }
      }
    }
  }
}

fn edges_to(arrivals: [Arrival], last: Int?) -> List<EdgeId> {
  var edges = List<EdgeId>(), at = last
  while at is some(index) {
    edges.push(arrivals[index].edge)
    at = arrivals[index].previous
  }

  edges.reversed()
}

// Whether the file is closed on every route onward from its site, whatever came before. Most are,
// and this spares a search of everything that leads there.
pub fn is_surely_closed(graph: Graph, site: EdgeId, limit: Int) -> Bool {
  edge = graph.edges[site]
  focus = Focus { unit: edge.unit, site, remembered: :only(Set()) }
  var start = State { at: edge.from }
  start.step(graph, focus, site) == :goes_on
    and explore(graph, focus, start, limit, (state, id) => {
      if state.lacks_history(graph.edges[id].action) { return false }
      var next = state
      next.step(graph, focus, id) is :goes_on | :stops
    })
}

// Offers each edge that leads on from each state that can be reached. Returns false if `is_fine`
// did, or if there were too many states.
pub fn explore(
  graph: Graph,
  focus: Focus,
  take start: State,
  limit: Int,
  is_fine: fn(State, EdgeId) -> Bool,
) -> Bool {
  var seen = Set<route.Key>(), waiting: List<State> = [start]
  while waiting.pop() is some(state) {
    for id in graph.exits[state.at] {
      if not is_fine(state, id) { return false }
      var next = state
      if next.step(graph, focus, id) != :goes_on or seen.has(next.key()) { continue }
      seen.add(next.key())
      if seen.size > max_states(graph, limit) { return false }
      waiting.push(next)
    }
  }

  true
}
