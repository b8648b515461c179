// Examines one script, from its bytes to its findings.
import ./graph/flow/flow { Outside }
import ./graph/graph { EdgeId, Gap, Graph }
import ./graph/sharing
import ./matching/borders { Border, Relay, Supplier }
import ./matching/families { Families, Outline }
import ./matching/handovers
import ./matching/imports { Importer, Modules }
import ./python/library { Opener }
import ./report/explain { Explainer }
import ./report/report { Finding }
import ./search/search { Route, Verdict }
import ./search/sites
import ./search/summaries
import ./syntax/tree
import ./trace/changes { Effects }
import ./trace/meanings { Meanings }
import ./trace/names { Kin, Names, Slot, UnitId }

// The states that a search may use beyond its allowance. That's under a second's work.
const state_limit = 200_000

// Collects what's found in each script, since some findings depend on several.
pub type Survey {
  findings: List<Finding> = [],
  scripts: List<Examined> = [],
  importers: List<Importer> = [],  // one for each script, in the same order
  outlines: List<Outline> = [],    // likewise
}

data Examined {
  alone: Reading,
  if_sent_pipe: Reading?,  // It's none if a PIPE from another script would change nothing.
  kept: Kept?,             // It's read again if another script's use of it may change the answer.
}

// A tree would take far more memory than its text.
data Kept { bytes: List<u8>, limit: Int, globals: List<Text> }

data Source { path: Text, lines: List<Text>, names: Names, limit: Int }

data Reading {
  findings: List<Finding>,
  border: Frozen<Border>,
  effects: Frozen<Effects> = Frozen.of(Effects()),
  has_opens: Bool = false,
  has_loose_pipe: Bool = false,
  needs_no_loose_pipe: Bool = false,
  may_depend_on_users: Bool = false,
}

pub fn Survey.new() -> Survey { Survey {} }

pub fn Survey.findings_so_far(self) -> List<Finding> {
  is_pipe_loose = @scripts.any(script => script.alone.has_loose_pipe)
  modules = Modules(@importers)
  families = Families(@outlines, modules)
  kin = families.kin(@outlines)

  var wanted = Set<Text>(), sensitive = Map<Int, (read Kept, Effects)>(), readings = List<Reading>()
  for index, script in @scripts {
    kept = script.kept else continue
    effects = @effects_of_kin(families, index)
    if script.alone.may_depend_on_users or kin[index] != Kin {} or not effects.is_empty() {
      wanted.extend(kept.globals)
      sensitive[index] = (kept, effects)
    }
  }

  used = modules.used_names(wanted)
  for index, script in @scripts {
    readings.push(
      if sensitive.get(index) is some((kept, effects))
          and (not used[index].is_empty() or kin[index] != Kin {} or not effects.is_empty()) {
        outside = Outside { has_loose_pipe: is_pipe_loose, used_globals: used[index], effects }
        kept.reading(script.alone.border.path, kin[index], outside)
      } else if is_pipe_loose and script.if_sent_pipe is some(reading) {
        reading
      } else {
        script.alone
      }
    )
  }

  @findings
    + readings.flat_map(reading => reading.findings)
    + borders.unfollowed_callers(
      readings.map(reading => reading.border),
      modules.imports(),
      families,
    )
}

// What they change only matters to a script that opens something.
fn Survey.effects_of_kin(self, families: Families, index: Int) -> Effects {
  var found = Effects()
  if not @scripts[index].alone.has_opens { return found }
  for other in families.relatives(index, @outlines[index]) {
    for method, made in @scripts[other].alone.effects {
      found.get_or_insert(method, Set()).add_all(made)
    }
  }

  found
}

pub fn Survey.pass_over(edit self, path: Str, line: Int, why: Str) {
  @findings.push(report.unexamined(path, line, why))
}

pub fn Survey.examine(edit self, path: Str, bytes: [u8], limit: Int = state_limit) {
  script = tree.parse(bytes) catch e { return @pass_over(path, e.line(), e.message()) }
  source = Source { path, lines: script.lines, names: Names(script.root), limit }
  alone = source.reading(Outside {})
  if_sent_pipe: Reading? = if alone.needs_no_loose_pipe {
    source.reading(Outside { has_loose_pipe: true })
  } else {
    none
  }

  meanings = Meanings(source.names)
  outline = Outline(source.names, meanings)
  may_depend_on_kin =
    outline.classes.any((_, class) => alone.has_opens or not class.relied_on.is_empty())
  kept: Kept? = if alone.may_depend_on_users or may_depend_on_kin {
    globals = source.names.variables.filter(variable => Int(variable.slot.owner) == 0)
    Kept { bytes, limit, globals: globals.map(variable => variable.name) }
  } else {
    none
  }

  @importers.push(Importer(path, source.names, meanings))
  @outlines.push(outline)
  @scripts.push(Examined { alone, if_sent_pipe, kept })
}

fn Kept.reading(self, path: Str, kin: Kin, outside: Outside) -> Reading {
  script = tree.parse(@bytes) catch e {
    findings = [report.unexamined(path, e.line(), e.message())]
    return Reading { findings, border: Frozen.of(Border { path }) }
  }

  source = Source { path, lines: script.lines, names: Names(script.root, kin), limit: @limit }
  source.reading(outside)
}

fn Source.reading(self, outside: Outside) -> Reading {
  Source { path, lines, names, limit } = self
  var graph = flow.build(names, outside)
  sharing.mark(edit graph, names)
  summaries.connect_calls(edit graph, limit)
  var verdicts = sites.examine_all(edit graph, limit)
  unclosed = unclosed_opens(graph, verdicts)
  drop_repeats(graph, edit verdicts)
  drop_idle_doubts(graph, edit verdicts)

  handing = Set.of(verdicts.filter_map((site, verdict) => if verdict.is_given_away {
    graph.edges[site].unit
  } else {
    none
  }))

  explainer = Explainer { path, lines, names, graph }
  var findings = gaps(names, graph, handing).map(gap => report.unexamined(path, gap.line, gap.why))

  for site, verdict in verdicts { findings.append(explainer.findings(site, verdict)) }

  Reading {
    findings: Set.of(findings).keys(),  // Some code, such as a loop's test, is in the graph twice.
    border: Frozen.of(border(path, names, graph, handing, unclosed)),
    effects: Frozen.of(graph.effects),
    has_opens: not verdicts.is_empty(),
    has_loose_pipe: graph.has_loose_pipe,
    needs_no_loose_pipe: graph.needs_no_loose_pipe,
    may_depend_on_users: not graph.keepers.is_empty()
      or graph.has_loggers()
      or verdicts.any(
        (site, verdict) => verdict.leak is not none and Int(graph.edges[site].unit) == 0
      ),
  }
}

fn border(
  path: Str,
  names: Names,
  graph: Graph,
  handing: Set<UnitId>,
  unclosed: Map<Int, Opener>,
) -> Border {
  meanings = Meanings(names)
  var suppliers = List<Supplier>(), relays = List<Relay>()
  if not names.star_imports.is_empty() { relays.push(Relay { name: "*", original: "*" }) }
  for (supplier, meaning) in borders.offered(names, meanings) {
    match meaning {
      :function(unit) | :method(unit) => if handing.has(unit)
          and not graph.is_constructor(names, unit) {
        suppliers.push(supplier)
      }
      :external(name) if library.is_listed_opener(name) => suppliers.push(supplier)
      :external(name) if supplier.class is none =>
        relays.push(Relay { name: supplier.name, original: name.cut_last('.').1 else name })
      else => {}
    }
  }

  Border {
    path,
    suppliers,
    holdings: handovers.trace(names, meanings, unclosed),
    relays,
    mentions: graph.mentions,
    imported: names.imported_words(),
  }
}

// The calls, by node, that open something which may outlive its function or go out of sight.
fn unclosed_opens(graph: Graph, verdicts: Map<EdgeId, Verdict>) -> Map<Int, Opener> {
  var found = Map<Int, Opener>()
  for site, node in graph.opening_calls {
    verdict = verdicts.get(site) else panic("every open is examined")
    may_get_out = verdict.is_handed_on or verdict.unsure is not none or not verdict.is_complete
    if may_get_out and graph.edges[site].action is :open(_, opener) { found[node] = opener }
  }

  found
}

fn gaps(names: Names, graph: Graph, handing: Set<UnitId>) -> List<Gap> {
  graph.gaps + graph.indirect_uses.filter(use => handing.has(use.unit)).map(use => Gap {
    line: use.line,
    why: "{names.units[use.unit].name()} can return an open file, to a caller that isn't followed",
  })
}

// A global that's opened on first use is reported once, and not at every call that may be first. A
// call from which it's a likely leak is preferred.
fn drop_repeats(graph: Graph, edit verdicts: Map<EdgeId, Verdict>) {
  var chosen = Map<Ends, (EdgeId, Bool)>(), exported = Set<Ends>()
  for site, edit verdict in verdicts {
    if verdict.unsure is some(unsure) and shared_ends(graph, site, unsure) is some(ends) {
      is_exported = unsure.doubt is some(doubt) and graph.edges[doubt].action is :export(_)
      if chosen.has(ends) or exported.has(ends) { verdict.unsure = none }
      if is_exported { exported.add(ends) }
    }

    leak = verdict.leak else continue
    ends = shared_ends(graph, site, leak) else continue
    is_likely = not leak.edges.any(id => graph.edges[id].action is :raise(_))
    edit best = chosen.get_or_insert(ends, (site, is_likely))
    if is_likely and not best.1 { best = (site, true) }
  }

  for site, edit verdict in verdicts {
    if verdict.leak is some(leak)
        and shared_ends(graph, site, leak) is some(ends)
        and chosen.get(ends)?.0 != site {
      verdict.leak = none
    }
  }
}

// Some doubts are only worth a word if no leak is shown: that a key may come twice in a literal or
// a comprehension, and that a handler may pile up.
fn drop_idle_doubts(graph: Graph, edit verdicts: Map<EdgeId, Verdict>) {
  leaks = verdicts.filter_map((_, verdict) => verdict.leak)
  piling = Set.of(
    leaks
      .flat_map(leak => leak.edges)
      .filter_map(id => if graph.edges[id].action is :logging(:add_again(addition)) {
        addition.mark
      } else {
        none
      })
  )

  for _, edit verdict in verdicts {
    unsure = verdict.unsure else continue
    is_idle = match graph.edges[unsure.doubt else continue].action {
      :keeping(:set_item(_, _, true)) => verdict.leak is not none
      :logging(:add_again(_)) => false  // It's about this call, and a leak may be another's.
      :logging(_) => unsure.edges.any(
        id => graph.edges[id].action is :logging(:add(addition)) and piling.has(addition.mark)
      )
      else => false
    }

    if is_idle { verdict.unsure = none }
  }
}

data Ends { opening: EdgeId, loss: EdgeId, receiver: Slot? = none }

// The edges that open and lose the route's file, if it's opened straight into an outer variable, or
// into the object whose method the site calls.
fn shared_ends(graph: Graph, site: EdgeId, route: Route) -> Ends? {
  at = try route.edges.find_where(id => graph.edges[id].action is :open(_, _))
  ends = Ends { opening: route.edges[at], loss: route.edges[route.edges.size - 1] }
  for id in route.edges[at..] {
    edge = graph.edges[id]
    match edge.action {
      :drop_temporaries(_) => break
      :assign(to, _) if to.owner != edge.unit => return ends
      :keeping(:keep(store)) if store.keeper.owner != edge.unit => return ends
      :keeping(:keep(store)) if store.part is :attribute(_) => return Ends {
        ..ends,
        receiver: try receiver_at(graph, site),
      }
      else => {}
    }
  }

  none
}

fn receiver_at(graph: Graph, site: EdgeId) -> Slot? {
  :enter(call) = graph.edges[site].action else return none
  first = (try call.bindings.first()).argument
  if graph.keepers.get(first) is some([(:object(_), false), ..])
      and not graph.keepers.has(call.result) {
    first
  } else {
    none
  }
}
