// Looks for a route on which the file from one site is lost. It prefers the fewest exceptions, and
// then the fewest steps.
part proofs/search

import /src/graph/graph { EdgeId, Graph }
import ./route { Focus, Key, Move, State }

// With a doubt, the route doesn't show a leak, but only that one can't be ruled out.
pub data Route {
  edges: List<EdgeId>,
  doubt: EdgeId?,
  is_raising: Bool,
  entered: List<EdgeId>,
  guesses: Set<EdgeId>,
}

pub data Verdict {
  leak: Route? = none,
  unsure: Route? = none,
  is_reached: Bool = false,
  is_handed_on: Bool = false,
  is_given_away: Bool = false,  // It's handed on, and not just put in something that was lent.
  is_recursive: Bool = false,
  is_complete: Bool = true,
}

// How the search first came to a state.
type Arrival { edge: EdgeId, is_doubted: Bool, previous: Int? }

// Routes can multiply without end, so a search gives up after this many states. `limit` is what it
// may use beyond an allowance for the script's size.
pub fn max_states(graph: Graph, limit: Int) -> Int { limit + 10 * graph.edges.size }

// Whether the verdict owns up to how every route from this state ends, however long it is.
pub spec fn Verdict.covers(self, graph: Graph, focus: Focus, start: Key) -> Bool {
  every edges: List<EdgeId> { @admits(walk(graph, focus, start, edges)) }
}

pub spec fn Verdict.admits(self, move: Move) -> Bool {
  match move {
    :goes_on(_) | :stops => true
    :lost(is_doubted, _) => if is_doubted { @unsure is not none } else { @leak is not none }
    :handed_on(_) => @is_handed_on
    :recurses => @is_recursive
    :needs_history => false
  }
}

// What the last of these edges does. It stops if they aren't a route from the start.
pub spec fn walk(graph: Graph, focus: Focus, start: Key, edges: [EdgeId]) -> Move {
  last = edges.last() else return :goes_on(start)
  :goes_on(state) = walk(graph, focus, start, edges[..edges.size - 1]) else return :stops
  if exits_of(graph, state).has(last) { move_of(graph, focus, state, last) } else { :stops }
}

spec fn exits_of(graph: Graph, state: Key) -> [EdgeId] {
  if Int(state.at) < graph.exits.size { graph.exits[Int(state.at)] } else { [] }
}

spec fn move_of(graph: Graph, focus: Focus, state: Key, id: EdgeId) -> Move {
  opaque
  move_if_any(graph, focus, state, id) else :stops
}

// To a proof, this is none if the step would panic. A search that reached it would panic too.
fn move_if_any(graph: Graph, focus: Focus, state: Key, id: EdgeId) -> Move? {
  state.after(graph, focus, id)
}

pub fn run(graph: Graph, focus: Focus, limit: Int) -> Verdict {
  // A search that finishes has missed no route.
  claim if result.is_complete { result.covers(graph, focus, start_of(graph, focus)) }

  var verdict = Verdict {}, seen = Set<Key>(), arrivals = List<Arrival>()

  // The states in `later` need one more exception than those in `waiting`.
  var waiting = Deque<(Key, Int?)>(), later = Deque<(Key, Int?)>()
  waiting.push_back((start_of(graph, focus), none))
  spec start = start_of(graph, focus)
  spec var found: [Key] = [start]

  loop {
    invariant found.has(start)
    invariant every key in found {
      seen.has(key) or is_queued(key, waiting) or is_queued(key, later)
    }

    invariant every key in seen {
      is_explored(graph, focus, key, exits_of(graph, key), found, verdict)
    }

    if waiting.is_empty() { swap(edit waiting, edit later) }
    (state, previous) = waiting.pop_front() else {
      proof covers_all(graph, focus, start, found, verdict)
      return verdict
    }

    if seen.has(state) { continue }
    seen.add(state)
    if seen.size > max_states(graph, limit) { return Verdict { ..verdict, is_complete: false } }

    for index, edge in graph.exits[state.at] {
      invariant found.has(start)
      invariant every key in found {
        seen.has(key) or is_queued(key, waiting) or is_queued(key, later)
      }

      invariant every key in seen {
        key == state or is_explored(graph, focus, key, exits_of(graph, key), found, verdict)
      }

      invariant is_explored(graph, focus, state, exits_of(graph, state)[..index], found, verdict)

      if focus.site == edge { verdict.is_reached = true }
      match state.after(graph, focus, edge) {
        :stops => {}
        :needs_history => panic("this route began at the start of its unit")
        :handed_on(is_lent) => {
          verdict.is_handed_on = true
          if not is_lent { verdict.is_given_away = true }
        }
        :recurses => verdict.is_recursive = true
        :lost(is_doubted, is_raising) => {
          edit first = if is_doubted { verdict.unsure } else { verdict.leak }
          if first is none {
            steps = arrivals_to(arrivals, previous) + [Arrival { edge, is_doubted, previous }]
            first = Route {
              edges: steps.map(step => step.edge),
              doubt: steps.first_where(step => step.is_doubted)?.edge,
              is_raising,
              entered: focus.entered,
              guesses: focus.guesses,
            }
          }
        }
        :goes_on(next) => {
          spec found = found + [next]
          arrivals.push(Arrival { edge, is_doubted: next.is_doubted, previous })
          edit queue = if graph.edges[edge].action is :raise(_) { later } else { waiting }
          queue.push_back((next, arrivals.size - 1))
        }
      }
    }
  }
}

pub fn start_of(graph: Graph, focus: Focus) -> Key { State.at_start(graph, focus).key() }

fn arrivals_to(arrivals: [Arrival], last: Int?) -> List<Arrival> {
  var found = List<Arrival>(), at = last
  while at is some(index) {
    found.push(arrivals[index])
    at = arrivals[index].previous
  }

  found.reversed()
}

// Whether the file is closed on every route onward from its site, whatever came before. Most are,
// and this spares a search of everything that leads there.
pub fn is_surely_closed(graph: Graph, site: EdgeId, limit: Int) -> Bool {
  claim if result { is_closed_onward(graph, site) }

  focus = blank_focus(graph, site)
  blank_state(graph, site).after(graph, focus, site) is :goes_on(opened)
    and explore(graph, focus, opened, limit) is not none
}

// No route on from the site loses its file or hands it on, when nothing is known of the way there.
pub spec fn is_closed_onward(graph: Graph, site: EdgeId) -> Bool {
  focus = blank_focus(graph, site)
  move_of(graph, focus, blank_state(graph, site), site) is :goes_on(opened)
    and Verdict {}.covers(graph, focus, opened)
}

fn blank_focus(graph: Graph, site: EdgeId) -> Focus {
  Focus { unit: graph.edges[site].unit, site, remembered: :only(Set()) }
}

fn blank_state(graph: Graph, site: EdgeId) -> Key { State { at: graph.edges[site].from }.key() }

// Each state that can be reached. It's none if a route may end with the file open, or if there are
// too many.
pub fn explore(graph: Graph, focus: Focus, start: Key, limit: Int) -> Set<Key>? {
  claim if result is not none { Verdict {}.covers(graph, focus, start) }

  var seen = Set.of([start]), waiting: List<Key> = [start]
  while waiting.pop() is some(state) {
    invariant seen.has(start)
    invariant every key in seen {
      waiting.has(key)
        or is_explored(graph, focus, key, exits_of(graph, key), seen.keys(), Verdict {})
    }

    for index, id in graph.exits[state.at] {
      invariant seen.has(start)
      invariant every key in seen {
        key == state
          or waiting.has(key)
          or is_explored(graph, focus, key, exits_of(graph, key), seen.keys(), Verdict {})
      }

      invariant is_explored(
        graph,
        focus,
        state,
        exits_of(graph, state)[..index],
        seen.keys(),
        Verdict {},
      )

      match state.after(graph, focus, id) {
        :stops => {}
        :goes_on(next) => if not seen.has(next) {
          seen.add(next)
          waiting.push(next)
        }
        else => return none
      }
    }

    if seen.size > max_states(graph, limit) { return none }
  }

  proof covers_all(graph, focus, start, seen.keys(), Verdict {})
  seen
}
