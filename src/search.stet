// Looks for a route on which the file from one site is lost. It prefers the fewest exceptions, and
// then the fewest steps.
import ./graph { EdgeId, Graph }
import ./route { Focus, Key, State }

// With a doubt, the route doesn't show a leak, but only that one can't be ruled out.
pub data Route { edges: List<EdgeId>, doubt: EdgeId?, is_raising: Bool, entered: List<EdgeId> }

pub data Verdict {
  leak: Route? = none,
  unsure: Route? = none,
  is_reached: Bool = false,
  is_handed_on: Bool = false,
  is_recursive: Bool = false,
  is_complete: Bool = true,
}

// How the search first came to a state.
type Arrival { edge: EdgeId, is_doubted: Bool, previous: Int? }

// Routes can multiply without end, so a search gives up after this many states. `limit` is what it
// may use beyond an allowance for the script's size.
fn max_states(graph: Graph, limit: Int) -> Int { limit + 10 * graph.edges.size }

pub fn run(graph: Graph, focus: Focus, limit: Int) -> Verdict {
  var verdict = Verdict {}, seen = Set<Key>(), arrivals = List<Arrival>()

  // The states in `later` need one more exception than those in `waiting`.
  var waiting = Deque<(Key, Int?)>(), later = Deque<(Key, Int?)>()
  waiting.push_back((start_of(graph, focus), none))

  loop {
    if waiting.is_empty() { swap(edit waiting, edit later) }
    (state, previous) = waiting.pop_front() else return verdict
    if seen.has(state) { continue }
    seen.add(state)
    if seen.size > max_states(graph, limit) { return Verdict { ..verdict, is_complete: false } }

    for edge in graph.exits[state.at] {
      if focus.site == edge { verdict.is_reached = true }
      match state.after(graph, focus, edge) {
        :stops => {}
        :needs_history => panic("this route began at the start of its unit")
        :handed_on => verdict.is_handed_on = true
        :recurses => verdict.is_recursive = true
        :lost(is_doubted, is_raising) => {
          edit first = if is_doubted { verdict.unsure } else { verdict.leak }
          if first is none {
            steps = arrivals_to(arrivals, previous) + [Arrival { edge, is_doubted, previous }]
            first = Route {
              edges: steps.map(step => step.edge),
              doubt: steps.first_where(step => step.is_doubted)?.edge,
              is_raising,
              entered: focus.entered,
            }
          }
        }
        :goes_on(next) => {
          arrivals.push(Arrival { edge, is_doubted: next.is_doubted, previous })
          edit queue = if graph.edges[edge].action is :raise(_) { later } else { waiting }
          queue.push_back((next, arrivals.size - 1))
        }
      }
    }
  }
}

pub fn start_of(graph: Graph, focus: Focus) -> Key { State.at_start(graph, focus).key() }

fn arrivals_to(arrivals: [Arrival], last: Int?) -> List<Arrival> {
  var found = List<Arrival>(), at = last
  while at is some(index) {
    found.push(arrivals[index])
    at = arrivals[index].previous
  }

  found.reversed()
}

// Whether the file is closed on every route onward from its site, whatever came before. Most are,
// and this spares a search of everything that leads there.
pub fn is_surely_closed(graph: Graph, site: EdgeId, limit: Int) -> Bool {
  edge = graph.edges[site]
  focus = Focus { unit: edge.unit, site, remembered: :only(Set()) }
  State { at: edge.from }.key().after(graph, focus, site) is :goes_on(opened)
    and explore(graph, focus, opened, limit) is not none
}

// Each state that can be reached. It's none if a route may end with the file open, or if there are
// too many.
pub fn explore(graph: Graph, focus: Focus, take start: Key, limit: Int) -> Set<Key>? {
  var seen = Set.of([start]), waiting: List<Key> = [start]
  while waiting.pop() is some(state) {
    for id in graph.exits[state.at] {
      match state.after(graph, focus, id) {
        :stops => {}
        :goes_on(next) => if not seen.has(next) {
          seen.add(next)
          waiting.push(next)
        }
        else => return none
      }
    }

    if seen.size > max_states(graph, limit) { return none }
  }

  seen
}
