part of route

// What has happened to the caches in a handler's guards, since the handler was added.
pub type CacheHistory =
  | watching(List<(Look, Use)>)  // the latest use of each that still matters, in order
  | excused(line: Int)  // The test on this line has looked at one, and the script has changed it.

// A guard may change its cache before it adds the handler, which is before the file is followed. So
// a change after the look counts too, and stands for the one that the earlier round made.
fn Attachment.note(edit self, graph: Graph, look: Look, use: Use) {
  line = @guards(graph).filter_map(guards => guards.get(look)).first() else return
  :watching(latest) = edit @history else return
  earlier = latest.first_where(((other, _)) => other == look)?.1
  match (earlier, use) {
    (some(:changes), :looks) | (some(:looks), :changes) => @history = :excused(line)
    (some(:renews), :looks) => {}  // The earlier round had another collection.
    else => {
      latest.retain(((other, _)) => other != look)
      latest.push((look, use))
      latest.sort_by(((other, _)) => other.node)
    }
  }
}

fn Attachment.guards(self, graph: Graph) -> List<read Map<Look, Int>> {
  (@chain else []).filter_map(call => graph.guards.get(call.node))
}

fn Attachment.is_watching(self, graph: Graph) -> Bool {
  @history is :watching(_) and not @guards(graph).is_empty()
}

// The line of the test that may keep this addHandler from running again.
pub fn State.excuse_for(self, graph: Graph, addition: Addition) -> Int? {
  if @added_by(graph, addition)?.history is some(:excused(line)) { line } else { none }
}
