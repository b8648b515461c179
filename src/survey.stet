// Joins the scripts, since some findings depend on several.
//
// Each script is analyzed alone when it's met. The others can change that answer in three ways:
// - One has a loose PIPE, which may reach this one's Popen. That's a yes or a no, so the second
//   answer is worked out at once.
// - One has a class that's kin to one of this script's.
// - One uses a global of this script's, which holds a file, a class or a handler's function.
// The last two are only known at the end. So a script that they may affect has its text saved, and
// is parsed and analyzed again if they do.
import ./analysis { Analysis, analyze }
import ./graph/flow/flow { Outside }
import ./matching/borders { Border }
import ./matching/exchange
import ./matching/families { Families, Outline }
import ./matching/imports { Importer, Modules }
import ./report/report { Finding }
import ./syntax/tree
import ./trace/changes { Effects }
import ./trace/meanings { Meanings }
import ./trace/names { Kin, Names }

// The states that a search may use beyond its allowance. That's under a second's work.
const state_limit = 200_000

pub type Survey { passed_over: List<Finding> = [], entries: List<Entry> = [] }

// All that's kept of a script that could be parsed.
data Entry {
  importer: Frozen<Importer>,
  outline: Frozen<Outline>,
  alone: Analysis,
  with_loose_pipe: Analysis?,  // It's none if that would change nothing.
  saved: SavedText?,           // It's none if neither kin nor users could change anything.
}

// A tree would take far more memory than its text.
data SavedText { bytes: List<u8>, limit: Int, globals: List<Text> }

// What the classes of other scripts do to those of one: the methods that they may override, and
// what their own may change.
data Kinship { kin: Kin, effects: Effects }

fn Kinship.matters(self) -> Bool { @kin != Kin {} or not @effects.is_empty() }

pub fn Survey.new() -> Survey { Survey {} }

pub fn Survey.pass_over(edit self, path: Str, line: Int, why: Str) {
  @passed_over.push(report.unexamined(path, line, why))
}

pub fn Survey.examine(edit self, path: Str, bytes: [u8], limit: Int = state_limit) {
  script = tree.parse(bytes) catch e { return @pass_over(path, e.line(), e.message()) }
  names = Names(script.root)
  alone = analyze(path, script.lines, names, Outside {}, limit)
  with_loose_pipe: Analysis? = if alone.needs_no_loose_pipe {
    analyze(path, script.lines, names, Outside { has_loose_pipe: true }, limit)
  } else {
    none
  }

  meanings = Meanings(names)
  outline = Outline(names, meanings)
  may_depend_on_kin =
    outline.classes.any((_, class) => alone.has_opens or not class.relied_on.is_empty())
  saved: SavedText? = if alone.may_depend_on_users or may_depend_on_kin {
    globals = names.variables.filter(variable => Int(variable.slot.owner) == 0)
    SavedText { bytes, limit, globals: globals.map(variable => variable.name) }
  } else {
    none
  }

  importer = Frozen.of(Importer(path, names, meanings))
  @entries.push(Entry { importer, outline: Frozen.of(outline), alone, with_loose_pipe, saved })
}

pub fn Survey.findings_so_far(self) -> List<Finding> {
  (importers, outlines) =
    (@entries.map(entry => entry.importer), @entries.map(entry => entry.outline))
  modules = Modules(importers)
  families = Families(outlines, modules)
  analyses = @joint_analyses(modules, @kinships(families, families.kin(outlines)))
  @passed_over
    + analyses.flat_map(each => each.findings)
    + exchange.unfollowed_callers(analyses.map(each => each.border), modules.imports(), families)
}

// There's one for each script. What its kin change only matters to a script that opens something.
fn Survey.kinships(self, families: Families, kin: [Kin]) -> List<Kinship> {
  List.filled_by(@entries.size, index => {
    var effects = Effects()
    if @entries[index].alone.has_opens {
      for other in families.relatives(index, @entries[index].outline) {
        for method, made in @entries[other].alone.effects {
          effects.get_or_insert(method, Set()).add_all(made)
        }
      }
    }

    Kinship { kin: kin[index], effects }
  })
}

// Each script's analysis, given what the others do.
fn Survey.joint_analyses(self, modules: Modules, kinships: [Kinship]) -> List<Analysis> {
  has_loose_pipe = @entries.any(entry => entry.alone.has_loose_pipe)
  used = modules.used_names(@wanted_globals(kinships))
  List.filled_by(@entries.size, index => {
    (entry, kinship, used_globals) = (@entries[index], kinships[index], used[index])
    if entry.saved is some(saved) and entry.is_affected(kinship, not used_globals.is_empty()) {
      outside = Outside { has_loose_pipe, used_globals, effects: kinship.effects }
      return saved.analyze_again(entry.alone.border.path, kinship.kin, outside)
    }

    if has_loose_pipe and entry.with_loose_pipe is some(piped) { piped } else { entry.alone }
  })
}

// Whether the script has to be analyzed again.
fn Entry.is_affected(self, kinship: Kinship, is_used: Bool) -> Bool {
  kinship.matters() or (is_used and @alone.may_depend_on_users)
}

// Finding a name's users takes time, so it's only done for a script that they could affect.
fn Survey.wanted_globals(self, kinships: [Kinship]) -> Set<Text> {
  var wanted = Set<Text>()
  for index, entry in @entries {
    saved = entry.saved else continue
    if entry.is_affected(kinships[index], is_used: true) { wanted.extend(saved.globals) }
  }

  wanted
}

fn SavedText.analyze_again(self, path: Str, kin: Kin, outside: Outside) -> Analysis {
  script = tree.parse(@bytes) catch e {
    findings = [report.unexamined(path, e.line(), e.message())]
    return Analysis { findings, border: Frozen.of(Border { path }) }
  }

  analyze(path, script.lines, Names(script.root, kin), outside, @limit)
}
