// Puts a route into words: what happens to the file, the trail of lines, and a fix.
import /src/graph/graph { Edge, EdgeId, Graph, untold_test }
import /src/search/route { Focus, State }
import /src/search/search { Route, Verdict }
import /src/trace/names { Names, Slot, UnitId }
import ./report { Finding, Step }

pub data Explainer { path: Str, lines: [Text], names: read Names, graph: read Graph }

// How a route loses its file.
type Loss =
  | unit_ends
  | exception_escapes
  | replaced(variable: Text)
  | never_kept
  | piled_on(line: Int)

pub fn Explainer.findings(self, site: EdgeId, verdict: Verdict) -> List<Finding> {
  // Nothing is said of a site only if all is well there.
  claim result.is_empty()
    == (verdict.leak is none
      and verdict.unsure is none
      and verdict.is_complete
      and verdict.is_reached
      and not verdict.is_recursive)

  line = @graph.edges[site].line
  var findings =
    [verdict.leak, verdict.unsure].filter_map(found => found.map(route => @finding(site, route)))
  if not verdict.is_complete {
    findings.push(
      report.unexamined(@path, line, "there are too many routes from here to follow them all")
    )
  }

  if verdict.is_complete and not verdict.is_reached {
    findings.push(report.unexamined(@path, line, "no route to this line was found"))
  }

  if verdict.is_recursive {
    findings.push(
      report.unexamined(
        @path,
        line,
        "a file may come out of a recursive call, which isn't followed",
      )
    )
  }

  findings
}

fn Explainer.finding(self, site: EdgeId, route: Route) -> Finding {
  line = @graph.edges[site].line
  ids = @without_asides(route)
  edges = ids.map(id => @graph.edges[id])
  opened = edges.find_where(edge => edge.action is :open(_, _)) else panic("a lost file was opened")
  start = ids[..=opened].find_last_where(id => id == site) else panic("it was opened at its site")
  if edges[opened].action is :open(_, :process) {
    return report.unexamined(@path, line, "can't tell whether this process's pipes are closed")
  }

  if route.doubt is some(id) {
    cause = @cause_of(route, id)
    is_stored =
      @graph.edges[cause].action is :keeping(:keep(_) | :fail_to_keep(_)) | :logging(:add(_))
    source = if is_stored { @graph.edges[@site_before(route, cause) else site].line } else { line }
    is_kept = edges.any(edge => edge.action is :keeping(:keep(_)))
    edge = Edge { ..@graph.edges[cause], line: @line_of(site, route, cause) }
    return @doubted(source, edge, route.guesses.has(id), is_kept)
  }

  last = edges[edges.size - 1]
  again = edges.first_where(edge => edge.action is :logging(:add_again(_)))
  loss = if again is some(edge) { Loss.piled_on(edge.line) } else { @loss(last, route.is_raising) }

  // If the exception comes before the open, the trail has to begin there.
  raised = edges.find_last_where(edge => edge.action is :raise(_))
  var trail = edges[min(start, raised else start)..].filter_map(
    edge => edge.event.map(event => @step(edge.line, event.text))
  )
  match loss {
    :unit_ends | :exception_escapes | :piled_on(_) => {}
    :replaced(variable) => trail.push(@step(last.line, "{variable} lets go of the open file"))
    :never_kept => trail.push(@step(last.line, "drops the open file"))
  }

  // A handler that's in a collection has its own fix, unless it piles up.
  has_own_fix = edges[opened].action is :open(_, :log_handler) and again is none
  for_collection = if has_own_fix { none } else { @collection_fix(site, edges) }

  Finding {
    rank: if raised is none { :likely } else { :needs_exception },
    path: @path,
    line,
    message: "{@subject(edges[start])} {@fate(loss, last)}",
    trail,
    fix: for_collection else @fix(loss, edges[start], edges[opened], last),
  }
}

// The edge that a doubt is about, if that isn't the one that raised it.
fn Explainer.cause_of(self, route: Route, doubt: EdgeId) -> EdgeId {
  is_abandoned = @graph.edges[doubt].action is :logging(:abandon)
  for id in reverse route.edges {
    if @graph.raids.get((doubt, id)) is some(raid) { return raid }
    if is_abandoned and @graph.edges[id].action is :logging(:add(_)) { return id }
  }

  doubt
}

// A doubt about a handler that's added again is put down to the test that excuses it.
fn Explainer.line_of(self, site: EdgeId, route: Route, cause: EdgeId) -> Int {
  :logging(:add_again(addition)) = @graph.edges[cause].action else return @graph.edges[cause].line
  focus = Focus {
    unit: @graph.edges[site].unit,
    site,
    remembered: :only(Set()),
    entered: route.entered,
  }

  var state = State.at_start(@graph, focus)
  for id in route.edges {
    _ = state.step(@graph, focus, id)
    if state.is_piled_on { break }
  }

  state.excuse_for(@graph, addition) else panic("that's why it raised a doubt")
}

// Where the file came from, as seen by the function that takes this step. Many callers may share a
// doubt about a store, so it's listed there.
fn Explainer.site_before(self, route: Route, step: EdgeId) -> EdgeId? {
  var calls = List<EdgeId>(), source: EdgeId? = none, depth = 0
  for id in route.edges {
    if id == step and source is not none { return source }
    match @graph.edges[id].action {
      :enter(_) => calls.push(id)
      :open(_, _) => (source, depth) = (id, calls.size)
      :leave => if calls.pop() is some(left) and calls.size < depth {
        (source, depth) = (left, calls.size)
      }
      else => {}
    }
  }

  none
}

// Leaves out each call that was only entered to check it, unless something happened there.
fn Explainer.without_asides(self, route: Route) -> List<EdgeId> {
  var kept = List<EdgeId>(), starts = List<Int>(), latest_news = -1
  for id in route.edges {
    kept.push(id)
    match @graph.edges[id].action {
      :enter(_) => starts.push(kept.size - 1)
      :open(_, _) | :raise(_) | :keeping(:keep(_)) | :logging(:add(_) | :add_again(_)) =>
        latest_news = kept.size - 1
      :leave => if starts.pop() is some(start)
          and start > latest_news
          and route.entered.has(kept[start]) {
        kept.truncate(start)
        kept.push(id)
      }
      else => {}
    }
  }

  kept
}

fn Explainer.doubted(self, line: Int, edge: Edge, is_guess: Bool, is_kept: Bool) -> Finding {
  why = match edge.action {
    _ if is_guess =>
      "it depends on how a helper's call ends, and there are too many to check them all"
    :escape(_, why) | :doubt(why) | :keeping(:expose(_, why)) => why
    :keeping(:keep(store) | :fail_to_keep(store)) => store.why
    :keeping(:use_member(_, name, _)) => "the use of .{name} on what keeps it isn't followed"
    :close(_, _) | :keeping(:close_one(_)) =>
      "only some of the files that it's kept with may be closed"
    :spill(_) | :take_item(_, _, _) | :keeping(:borrow(_) | :unpack(_)) if is_kept =>
      "what keeps it is used in a way that isn't followed"
    :export(slot) => {
      name = @names.variables[slot.number].name
      return report.unexamined(
        @path,
        line,
        "can't tell whether this is closed: another script uses {name}",
      )
    }
    :open(_, _) => "it isn't known whether what's opened is a file"
    :needs_path(_, _) => "it only opens a file if it's given a path, and not a stream"
    :assume(_, _) | :logging(:add_again(_)) =>
      "it's not known whether the route can go this way, given an earlier test"
    :pack(_, _) | :spill(_) | :keeping(:borrow(_)) => "it's in a tuple that's used as a collection"
    :keeping(:set_item(_, _, _)) => "an item is set that may already hold it"
    :logging(:add(addition)) => addition.why
    :logging(:unsettle(why)) => why
    :logging(:pass_guard(_)) => "it isn't known whether the logger that's tested has it"
    :logging(:remove(_, _)) => "a handler is removed that may be this one"
    :leave => "it may be an item that outlives its collection"
    :compare(_, _, _) | :has_attribute(_, _, _) | :keeping(:find(_, _, _)) => untold_test
    :pass_over(_) => "it goes into a recursive call"
    :matches(_, _, _) => "the handler may or may not match the exception"
    :assign(to, _) => @exposure([to])
    :enter(call) => @exposure(call.bindings.map(binding => binding.parameter))
    else => panic("no other action raises a doubt")
  }

  report.unexamined(@path, line, "can't tell whether this is closed: on line {edge.line}, {why}")
}

fn Explainer.exposure(self, slots: [Slot]) -> Text {
  slot =
    slots.first_where(each => @graph.exposed.has(each)) else panic("that's why it raised a doubt")
  unit = @graph.exposed.get(slot) else panic("it was just found")
  name = @names.variables[slot.number].name
  if unit == slot.owner { return "it's stored in the attribute .{name}" }
  "it's kept in {name}, which {@name(unit)} can reach, and not every call of that is followed"
}

fn Explainer.loss(self, last: Edge, is_raising: Bool) -> Loss {
  match last.action {
    :leave => if is_raising { :exception_escapes } else { :unit_ends }
    :fresh(slot) | :constant(slot, _) | :assign(slot, _) | :wrap(slot, _) => @loss_from(slot)
    :keeping(:replace(_, _, name)) => :replaced(name)
    else => :never_kept
  }
}

fn Explainer.loss_from(self, slot: Slot) -> Loss {
  if @names.variables.get(slot.number) is some(variable) {
    :replaced(variable.name)
  } else {
    :never_kept
  }
}

fn Explainer.subject(self, site: Edge) -> Text {
  if site.action is :enter(call) { "the file from {@called(call.callee)}" } else { "this file" }
}

fn Explainer.fate(self, loss: Loss, last: Edge) -> Text {
  match loss {
    :unit_ends => "is still open when {@name(last.unit)} ends"
    :exception_escapes => "is still open when an exception leaves {@name(last.unit)}"
    :replaced(variable) => "is still open when {variable} is replaced on line {last.line}"
    :piled_on(line) => "is still open when line {line} adds another handler"
    :never_kept => "is dropped without being closed"
  }
}

fn Explainer.name(self, unit: UnitId) -> Text { @names.units[unit].name() }

// An __init__ is called by its class's name.
fn Explainer.called(self, unit: UnitId) -> Text {
  if @graph.is_constructor(@names, unit) and @names.units[unit].parent is some(class) {
    "{@names.units[class].node.word()}()"
  } else {
    @name(unit)
  }
}

// A `finally` would be wrong for a collection that's returned.
fn Explainer.collection_fix(self, site: EdgeId, edges: [Edge]) -> Text? {
  if @graph.handing_sites.has(site) { return none }
  for edge in reverse edges {
    :keeping(:keep(store)) = edge.action else continue
    if store.part is not :attribute(_) and edge.unit == @graph.edges[site].unit {
      return "close every file in {store.name} in a `finally`."
    }
  }

  none
}

fn Explainer.fix(self, loss: Loss, site: Edge, opening: Edge, last: Edge) -> Text {
  // A handler isn't a context manager, so a `with` on one raises a TypeError.
  claim if opening.action is :open(_, :log_handler) { not result.contains("with") }

  if opening.action is :open(_, :log_handler) and loss is not :piled_on(_) {
    return "give the handler to a logger straight away, or close it in a `finally`."
  }

  if opening.action is :open(_, :descriptor | :descriptor_and_path | :two_descriptors) {
    return "call os.close in a `finally`, or hand the descriptor to `with os.fdopen(...)`."
  }

  if opening.action is :open(_, :connection) {
    return "wrap it in `with contextlib.closing(...)`, since a connection's own `with` doesn't close it."
  }

  if site.action is :enter(call) and loss is not :piled_on(_) {
    return "{@called(call.callee)} leaves the closing to its caller, so use a `with` or a `finally` here."
  }

  match loss {
    :exception_escapes if @hands_on(site.unit) =>
      "close it in an `except` that raises again, since the caller never gets it."
    :unit_ends if @hands_on(site.unit) => "close it on this route, since the caller never gets it."
    :unit_ends | :exception_escapes =>
      "open it in a `with` statement, which closes it on every route."
    :replaced(variable) =>
      "close {variable} before line {last.line}, or open it in a `with` statement."
    :piled_on(_) => "add the handler just once, or remove and close it after use."
    :never_kept => "give it a name in a `with` statement, and use it inside that block."
  }
}

fn Explainer.hands_on(self, unit: UnitId) -> Bool {
  @graph.handing_sites.any(site => @graph.edges[site].unit == unit)
}

fn Explainer.step(self, line: Int, text: Str) -> Step {
  source = (@lines.get(line - 1) else "").trim().replace("\t", " ")
  shown = source.first_bytes(100)
  Step { line, text, source: if shown.size < source.size { "{shown}..." } else { source } }
}
