// Decides what can be said of one site. Remembering every condition would make a search take
// exponential time, so it starts by remembering none. Each route that it proposes is then replayed
// with all of them. If that shows a contradiction, the search runs again, remembering the slots
// that were to blame.
import /src/graph/graph { Action, EdgeId, Graph }
import /src/graph/terms { Term }
import /src/trace/names { Slot }
import ./route { Focus, State }
import ./search { Route, Verdict }
import ./unchecked

// Past this many, a call that the file isn't involved in is left unchecked.
const max_entered = 32

pub fn examine(graph: Graph, site: EdgeId, limit: Int) -> Verdict {
  claim if result.leak is some(leak) { replay(graph, site, leak) == :loses(doubt: none) }

  // Unless it gives up, it keeps quiet about no route on which the file is lost or handed on.
  claim if result.is_complete {
    search.is_closed_onward(graph, site) or any focus: Focus {
      focus.site == site
        and focus.unit == graph.edges[site].unit
        and result.covers(graph, focus, search.start_of(graph, focus))
    }
  }

  if search.is_surely_closed(graph, site, limit) { return Verdict { is_reached: true } }

  var remembered = Set<Slot>(), entered = List<EdgeId>(), guesses = Set<EdgeId>()
  var allowed = max_entered
  loop {
    focus = Focus {
      unit: graph.edges[site].unit,
      site,
      remembered: :only(copy remembered),
      entered: copy entered,
      guesses: copy guesses,
    }

    var verdict = search.run(graph, focus, limit)
    count = remembered.size + entered.size + guesses.size

    // A site that the conditions rule out is safe. Only one that's cut off in the graph is suspect.
    if count > 0 or graph.dispatched.has(site) { verdict.is_reached = true }
    if verdict.unsure is some(unsure) and unsure.doubt is some(doubt) {
      for entering in calls_that_hide_keepers(graph, unsure)
          + calls_that_hide_streams(graph, unsure) {
        if not entered.has(entering) {
          entered.push(entering)
          allowed += 1
        }
      }

      match replay(graph, site, unsure) {
        :loses(some(_)) => {}
        :loses(none) => remembered.add_all(blamed(graph, unsure.edges, doubt))
        :blocked(edge) => {
          remembered.add_all(blamed(graph, unsure.edges, edge))
          verdict = Verdict { ..verdict, unsure: none, is_complete: false }
        }
      }
    }

    if verdict.leak is some(leak) {
      match replay(graph, site, leak) {
        :loses(none) if entered.size < allowed =>
          enter_passed_calls(graph, leak, edit entered, allowed)
        :loses(none) => {
          tested = tested_after_open(graph, leak.edges).union(remembered)
          guesses.add_all(unchecked.guesses_to_doubt(graph, focus, leak, tested, limit))
        }
        :loses(some(edge)) | :blocked(edge) => {
          remembered.add_all(blamed(graph, leak.edges, edge))
          verdict = Verdict { ..verdict, leak: none, is_complete: false }
        }
      }
    }

    if remembered.size + entered.size + guesses.size == count { return verdict }
  }
}

// A route may pass over a call in a way that the helper can't go with these arguments, so the next
// search goes into it. The latest calls matter most.
fn enter_passed_calls(graph: Graph, proposed: Route, edit entered: List<EdgeId>, allowed: Int) {
  for id in reverse proposed.edges {
    if entered.size == allowed { return }
    if graph.edges[id].action is :pass_over(entering) { entered.push_unique(entering) }
  }
}

// A call that's passed over may make a keeper, or give one another name. If the route then has use
// for a keeper, the next search goes into all such calls.
fn calls_that_hide_keepers(graph: Graph, proposed: Route) -> List<EdgeId> {
  last_use = proposed.edges.find_last_where(
    id => graph.edges[id].action
      is :keeping(:fail_to_keep(_) | :use_member(_, _, [_, ..]) | :is_other_than_keeper(_))
  ) else return []

  proposed.edges[..last_use].filter_map(id => {
    :pass_over(entering) = graph.edges[id].action else return none
    call = graph.call_at(entering)
    slots = [call.result]
      + call.bindings.map(binding => binding.argument)
      + graph.body(call.callee).touches.keys()
    if slots.any(slot => graph.keepers.has(slot)) { entering } else { none }
  })
}

// One may also return the stream that an archive is given.
fn calls_that_hide_streams(graph: Graph, proposed: Route) -> List<EdgeId> {
  given = proposed.edges.filter_map(id => if graph.edges[id].action is :needs_path(slot, _) {
    slot
  } else {
    none
  })

  if given.is_empty() { return [] }

  sources = sources_of(graph, proposed.edges, given)
  proposed.edges.filter_map(id => {
    :pass_over(entering) = graph.edges[id].action else return none
    if sources.has(graph.call_at(entering).result) { entering } else { none }
  })
}

type Replay = loses(doubt: EdgeId?) | blocked(EdgeId)

// Walks a route from the start of its unit, remembering everything.
fn replay(graph: Graph, site: EdgeId, proposed: Route) -> Replay {
  focus = Focus {
    unit: graph.edges[site].unit,
    site,
    remembered: :everything,
    entered: proposed.entered,
    guesses: proposed.guesses,
  }

  var state = State.at_start(graph, focus), doubt: EdgeId? = none
  for id in proposed.edges {
    if graph.edges[id].from != state.at { return :blocked(id) }
    outcome = state.step(graph, focus, id)
    if state.is_doubted { doubt = doubt else id }
    match outcome {
      :goes_on => {}
      :lost => return :loses(doubt)
      :stops | :handed_on(_) | :recurses => return :blocked(id)
    }
  }

  panic("a route ends where its file is lost")
}

// The slots through which a value may reach the failed test, in the units that the route visits.
// Other routes count too, since one of them may change the value under another name.
fn blamed(graph: Graph, edges: [EdgeId], failed: EdgeId) -> Set<Slot> {
  if graph.edges[failed].action is :matches(_, _, _) { return held_exceptions(graph, edges) }

  :assume(tested, _) | :needs_path(tested, _) = graph.edges[failed].action else return Set()
  sources_of(graph, edges, [tested])
}

fn tested_after_open(graph: Graph, edges: [EdgeId]) -> Set<Slot> {
  var tested = List<Slot>()
  for id in reverse edges {
    if graph.edges[id].action is :open(_, _) { break }
    if graph.edges[id].action is :assume(slot, _) { tested.push(slot) }
  }

  sources_of(graph, edges, tested)
}

fn sources_of(graph: Graph, edges: [EdgeId], tested: [Slot]) -> Set<Slot> {
  units = Set.of(edges.map(id => graph.edges[id].unit))
  var slots = Set.of(tested), met = Set<Term>()
  loop {
    count = slots.size + met.size
    for unit in units {
      for edge in reverse graph.edges_of(unit) { spread_blame(edge.action, edit slots, edit met) }
    }

    for id in edges {
      :enter(call) = graph.edges[id].action else continue
      spread_blame(:assign(call.result, graph.body(call.callee).result), edit slots, edit met)
      for binding in call.bindings {
        spread_blame(:assign(binding.parameter, binding.argument), edit slots, edit met)
      }
    }

    if slots.size + met.size == count { return slots }
  }
}

// The slots in which an exception waits while the route offers it to a handler.
fn held_exceptions(graph: Graph, edges: [EdgeId]) -> Set<Slot> {
  Set.of(edges.filter_map(id => if graph.edges[id].action is :matches(held, _, _) {
    held
  } else {
    none
  }))
}

// `met` has the terms of the formulas that are to blame so far. A length always counts, since a
// test of it is one of the value too.
fn spread_blame(action: Action, edit slots: Set<Slot>, edit met: Set<Term>) {
  match action {
    :assign(to, from) | :wrap(to, from) => if slots.has(to) or slots.has(from) {
      slots.extend([to, from])
    }
    :recall(slot, formula, _) | :record(formula, slot) => {
      if slots.has(slot) {
        slots.extend(formula.inputs)
        met.add(formula.term)
      } else if met.has(formula.term) or formula.is_length() {
        // An added key may be the same constant, and not the same variable.
        needed = if formula.is_added_key() {
          formula.inputs.last_items(1)
        } else {
          formula.inputs[..]
        }

        if needed.all(input => slots.has(input)) { slots.add(slot) }
      }
    }
    else => {}
  }
}
