// Decides what can be said of one site. Remembering every condition would make a search take
// exponential time, so it starts by remembering none. Each route that it proposes is then replayed
// with all of them. If that shows a contradiction, the search runs again, remembering the slots
// that were to blame.
import ./graph { EdgeId, Graph }
import ./names { Slot }
import ./route { Focus, State }
import ./search { Route, Verdict }

pub fn examine(graph: Graph, site: EdgeId, limit: Int) -> Verdict {
  claim if result.leak is some(leak) { replay(graph, site, leak.edges) == :loses(doubt: none) }

  var remembered = Set<Slot>()
  loop {
    var verdict = search.run(graph, Focus { site, remembered: :only(copy remembered) }, limit)
    count = remembered.size
    if verdict.unsure is some(unsure) and replay(graph, site, unsure.edges) is :blocked(edge) {
      remembered.add_all(blamed(graph, unsure.edges, edge))
      verdict = Verdict { ..verdict, unsure: none, is_complete: false }
    }

    if verdict.leak is some(leak) {
      match replay(graph, site, leak.edges) {
        :loses(none) => {}
        :loses(some(edge)) | :blocked(edge) => {
          remembered.add_all(blamed(graph, leak.edges, edge))
          verdict = Verdict { ..verdict, leak: none, is_complete: false }
        }
      }
    }

    if remembered.size == count { return verdict }
  }
}

type Replay = loses(doubt: EdgeId?) | blocked(EdgeId)

// Walks a route from the start of its unit, remembering everything.
fn replay(graph: Graph, site: EdgeId, edges: [EdgeId]) -> Replay {
  focus = Focus { site, remembered: :everything }
  var state = State.at_start(graph, site)
  for id in edges {
    if graph.edges[id].from != state.at { return :blocked(id) }
    match state.step(graph, focus, id) {
      :goes_on => {}
      :lost => return :loses(state.doubt)
      :stops | :handed_on => return :blocked(id)
    }
  }

  panic("a route ends where its file is lost")
}

// The slots through which a value reaches the failed test, anywhere on the route.
fn blamed(graph: Graph, edges: [EdgeId], failed: EdgeId) -> Set<Slot> {
  :assume(tested, _) = graph.edges[failed].action else return Set()
  var slots = Set.of([tested])
  loop {
    count = slots.size
    for id in reverse edges {
      if graph.edges[id].action is :assign(to, from) and (slots.has(to) or slots.has(from)) {
        slots.extend([to, from])
      }
    }

    if slots.size == count { return slots }
  }
}
