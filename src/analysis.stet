// Examines one script, from its bytes to its findings.
import ./graph/flow/flow { Outside }
import ./graph/graph { Gap, Graph }
import ./graph/sharing
import ./matching/borders { Border }
import ./matching/exchange
import ./matching/families { Families, Outline }
import ./matching/imports { Importer, Modules }
import ./report/explain { Explainer }
import ./report/report { Finding }
import ./search/repeats
import ./search/sites
import ./search/summaries
import ./syntax/tree
import ./trace/changes { Effects }
import ./trace/meanings { Meanings }
import ./trace/names { Kin, Names, UnitId }

// The states that a search may use beyond its allowance. That's under a second's work.
const state_limit = 200_000

// Collects what's found in each script, since some findings depend on several.
pub type Survey {
  findings: List<Finding> = [],
  scripts: List<Examined> = [],
  importers: List<Importer> = [],  // one for each script, in the same order
  outlines: List<Outline> = [],    // likewise
}

data Examined {
  alone: Reading,
  if_sent_pipe: Reading?,  // It's none if a PIPE from another script would change nothing.
  kept: Kept?,             // It's read again if another script's use of it may change the answer.
}

// A tree would take far more memory than its text.
data Kept { bytes: List<u8>, limit: Int, globals: List<Text> }

data Source { path: Text, lines: List<Text>, names: Names, limit: Int }

data Reading {
  findings: List<Finding>,
  border: Frozen<Border>,
  effects: Frozen<Effects> = Frozen.of(Effects()),
  has_opens: Bool = false,
  has_loose_pipe: Bool = false,
  needs_no_loose_pipe: Bool = false,
  may_depend_on_users: Bool = false,
}

pub fn Survey.new() -> Survey { Survey {} }

pub fn Survey.findings_so_far(self) -> List<Finding> {
  is_pipe_loose = @scripts.any(script => script.alone.has_loose_pipe)
  modules = Modules(@importers)
  families = Families(@outlines, modules)
  kin = families.kin(@outlines)

  var wanted = Set<Text>(), sensitive = Map<Int, (read Kept, Effects)>(), readings = List<Reading>()
  for index, script in @scripts {
    kept = script.kept else continue
    effects = @effects_of_kin(families, index)
    if script.alone.may_depend_on_users or kin[index] != Kin {} or not effects.is_empty() {
      wanted.extend(kept.globals)
      sensitive[index] = (kept, effects)
    }
  }

  used = modules.used_names(wanted)
  for index, script in @scripts {
    readings.push(
      if sensitive.get(index) is some((kept, effects))
          and (not used[index].is_empty() or kin[index] != Kin {} or not effects.is_empty()) {
        outside = Outside { has_loose_pipe: is_pipe_loose, used_globals: used[index], effects }
        kept.reading(script.alone.border.path, kin[index], outside)
      } else if is_pipe_loose and script.if_sent_pipe is some(reading) {
        reading
      } else {
        script.alone
      }
    )
  }

  @findings
    + readings.flat_map(reading => reading.findings)
    + exchange.unfollowed_callers(
      readings.map(reading => reading.border),
      modules.imports(),
      families,
    )
}

// What they change only matters to a script that opens something.
fn Survey.effects_of_kin(self, families: Families, index: Int) -> Effects {
  var found = Effects()
  if not @scripts[index].alone.has_opens { return found }
  for other in families.relatives(index, @outlines[index]) {
    for method, made in @scripts[other].alone.effects {
      found.get_or_insert(method, Set()).add_all(made)
    }
  }

  found
}

pub fn Survey.pass_over(edit self, path: Str, line: Int, why: Str) {
  @findings.push(report.unexamined(path, line, why))
}

pub fn Survey.examine(edit self, path: Str, bytes: [u8], limit: Int = state_limit) {
  script = tree.parse(bytes) catch e { return @pass_over(path, e.line(), e.message()) }
  source = Source { path, lines: script.lines, names: Names(script.root), limit }
  alone = source.reading(Outside {})
  if_sent_pipe: Reading? = if alone.needs_no_loose_pipe {
    source.reading(Outside { has_loose_pipe: true })
  } else {
    none
  }

  meanings = Meanings(source.names)
  outline = Outline(source.names, meanings)
  may_depend_on_kin =
    outline.classes.any((_, class) => alone.has_opens or not class.relied_on.is_empty())
  kept: Kept? = if alone.may_depend_on_users or may_depend_on_kin {
    globals = source.names.variables.filter(variable => Int(variable.slot.owner) == 0)
    Kept { bytes, limit, globals: globals.map(variable => variable.name) }
  } else {
    none
  }

  @importers.push(Importer(path, source.names, meanings))
  @outlines.push(outline)
  @scripts.push(Examined { alone, if_sent_pipe, kept })
}

fn Kept.reading(self, path: Str, kin: Kin, outside: Outside) -> Reading {
  script = tree.parse(@bytes) catch e {
    findings = [report.unexamined(path, e.line(), e.message())]
    return Reading { findings, border: Frozen.of(Border { path }) }
  }

  source = Source { path, lines: script.lines, names: Names(script.root, kin), limit: @limit }
  source.reading(outside)
}

fn Source.reading(self, outside: Outside) -> Reading {
  Source { path, lines, names, limit } = self
  var graph = flow.build(names, outside)
  sharing.mark(edit graph, names)
  summaries.connect_calls(edit graph, limit)
  var verdicts = sites.examine_all(edit graph, limit)
  unclosed = borders.unclosed_opens(graph, verdicts)
  repeats.drop(graph, edit verdicts)

  handing = Set.of(verdicts.filter_map((site, verdict) => if verdict.is_given_away {
    graph.edges[site].unit
  } else {
    none
  }))

  explainer = Explainer { path, lines, names, graph }
  var findings = gaps(names, graph, handing).map(gap => report.unexamined(path, gap.line, gap.why))

  for site, verdict in verdicts { findings.append(explainer.findings(site, verdict)) }

  Reading {
    findings: Set.of(findings).keys(),  // Some code, such as a loop's test, is in the graph twice.
    border: Frozen.of(borders.of_script(path, names, graph, handing, unclosed)),
    effects: Frozen.of(graph.effects),
    has_opens: not verdicts.is_empty(),
    has_loose_pipe: graph.has_loose_pipe,
    needs_no_loose_pipe: graph.needs_no_loose_pipe,
    may_depend_on_users: not graph.keepers.is_empty()
      or graph.has_loggers()
      or verdicts.any(
        (site, verdict) => verdict.leak is not none and Int(graph.edges[site].unit) == 0
      ),
  }
}

fn gaps(names: Names, graph: Graph, handing: Set<UnitId>) -> List<Gap> {
  graph.gaps + graph.indirect_uses.filter(use => handing.has(use.unit)).map(use => Gap {
    line: use.line,
    why: "{names.units[use.unit].name()} can return an open file, to a caller that isn't followed",
  })
}
