part of search

spec fn is_queued(key: Key, queue: Deque<(Key, Int?)>) -> Bool {
  any entry in queue.items() { entry.0 == key }
}

// Whether each of these edges leads to a state that has been found, or ends as the verdict admits.
spec fn is_explored(
  graph: Graph,
  focus: Focus,
  key: Key,
  ids: [EdgeId],
  found: [Key],
  verdict: Verdict,
) -> Bool {
  every id in ids { is_known(move_of(graph, focus, key, id), found, verdict) }
}

spec fn is_known(move: Move, found: [Key], verdict: Verdict) -> Bool {
  if move is :goes_on(next) { found.has(next) } else { verdict.admits(move) }
}

// No route can leave a set of states that has been explored.
proof fn covers_all(graph: Graph, focus: Focus, start: Key, found: [Key], verdict: Verdict) {
  require found.has(start)
  require every key in found {
    is_explored(graph, focus, key, exits_of(graph, key), found, verdict)
  }

  claim verdict.covers(graph, focus, start)

  prove every edges: List<EdgeId> {
    is_known(walk(graph, focus, start, edges), found, verdict)
  } by {
    stays_known(graph, focus, start, found, verdict, edges)
  }
}

proof fn stays_known(
  graph: Graph,
  focus: Focus,
  start: Key,
  found: [Key],
  verdict: Verdict,
  edges: [EdgeId],
) {
  require found.has(start)
  require every key in found {
    is_explored(graph, focus, key, exits_of(graph, key), found, verdict)
  }

  claim is_known(walk(graph, focus, start, edges), found, verdict)

  if edges.size > 0 {
    stays_known(graph, focus, start, found, verdict, edges[..edges.size - 1])
  }
}
