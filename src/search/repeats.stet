// Drops what one site's verdict says, where another's already says it.
import /src/graph/graph { EdgeId, Graph }
import /src/trace/names { Slot }
import ./search { Route, Verdict }

pub fn drop(graph: Graph, edit verdicts: Map<EdgeId, Verdict>) {
  drop_repeats(graph, edit verdicts)
  drop_idle_doubts(graph, edit verdicts)
}

// A global that's opened on first use is reported once, and not at every call that may be first. A
// call from which it's a likely leak is preferred.
fn drop_repeats(graph: Graph, edit verdicts: Map<EdgeId, Verdict>) {
  var chosen = Map<Ends, (EdgeId, Bool)>(), exported = Set<Ends>()
  for site, edit verdict in verdicts {
    if verdict.unsure is some(unsure) and shared_ends(graph, site, unsure) is some(ends) {
      is_exported = unsure.doubt is some(doubt) and graph.edges[doubt].action is :export(_)
      if chosen.has(ends) or exported.has(ends) { verdict.unsure = none }
      if is_exported { exported.add(ends) }
    }

    leak = verdict.leak else continue
    ends = shared_ends(graph, site, leak) else continue
    is_likely = not leak.edges.any(id => graph.edges[id].action is :raise(_))
    edit best = chosen.get_or_insert(ends, (site, is_likely))
    if is_likely and not best.1 { best = (site, true) }
  }

  for site, edit verdict in verdicts {
    if verdict.leak is some(leak)
        and shared_ends(graph, site, leak) is some(ends)
        and chosen.get(ends)?.0 != site {
      verdict.leak = none
    }
  }
}

// Some doubts are only worth a word if no leak is shown: that a key may come twice in a literal or
// a comprehension, and that a handler may pile up.
fn drop_idle_doubts(graph: Graph, edit verdicts: Map<EdgeId, Verdict>) {
  leaks = verdicts.filter_map((_, verdict) => verdict.leak)
  piling = Set.of(
    leaks
      .flat_map(leak => leak.edges)
      .filter_map(id => if graph.edges[id].action is :logging(:add_again(addition)) {
        addition.mark
      } else {
        none
      })
  )

  for _, edit verdict in verdicts {
    unsure = verdict.unsure else continue
    is_idle = match graph.edges[unsure.doubt else continue].action {
      :keeping(:set_item(_, _, true)) => verdict.leak is not none
      :logging(:add_again(_)) => false  // It's about this call, and a leak may be another's.
      :logging(_) => unsure.edges.any(
        id => graph.edges[id].action is :logging(:add(addition)) and piling.has(addition.mark)
      )
      else => false
    }

    if is_idle { verdict.unsure = none }
  }
}

data Ends { opening: EdgeId, loss: EdgeId, receiver: Slot? = none }

// The edges that open and lose the route's file, if it's opened straight into an outer variable, or
// into the object whose method the site calls.
fn shared_ends(graph: Graph, site: EdgeId, route: Route) -> Ends? {
  at = try route.edges.find_where(id => graph.edges[id].action is :open(_, _))
  ends = Ends { opening: route.edges[at], loss: route.edges[route.edges.size - 1] }
  for id in route.edges[at..] {
    edge = graph.edges[id]
    match edge.action {
      :drop_temporaries(_) => break
      :assign(to, _) if to.owner != edge.unit => return ends
      :keeping(:keep(store)) if store.keeper.owner != edge.unit => return ends
      :keeping(:keep(store)) if store.part is :attribute(_) => return Ends {
        ..ends,
        receiver: try receiver_at(graph, site),
      }
      else => {}
    }
  }

  none
}

fn receiver_at(graph: Graph, site: EdgeId) -> Slot? {
  :enter(call) = graph.edges[site].action else return none
  first = (try call.bindings.first()).argument
  if graph.keepers.get(first) is some([(:object(_), false), ..])
      and not graph.keepers.has(call.result) {
    first
  } else {
    none
  }
}
