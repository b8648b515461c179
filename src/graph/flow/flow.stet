// Builds a script's control flow graph from its tree.
part script_facts
part statements
part expressions
part conditions
part formulas
part tuples
part calls
part methods
part library_calls
part opens
part connections
part streams
part processes
part helpers
part keys
part exceptions
part unset
part managers
part patterns
part objects
part collections
part sweeps
part logging

import /src/graph/graph {
  Action, Addition, Binding, Body, Call, Disturbance, Edge, EdgeId, Event, Gap, Graph, IndirectUse,
  Jump, KeeperKind, Keeping, Member, Method, PassedCall, Point, Store, Stretch, Upset, untold_test,
}
import /src/graph/terms { Expression, Formula, Relation, Term }
import /src/matching/mentions
import /src/python/facts { Bound, Constant, Fact, Test }
import /src/python/library { Behavior, Opener }
import /src/python/thrown { Class, Setting }
import /src/syntax/tree { Node }
import /src/trace/aliases
import /src/trace/caches { Caches }
import /src/trace/changes { Changes, Effects }
import /src/trace/classes { Shape }
import /src/trace/fills
import /src/trace/loggers { Loggers }
import /src/trace/meanings { Meaning, Meanings }
import /src/trace/names { Names, Slot, UnitId }
import /src/trace/origins { Origins }
import /src/trace/values { Sort, Values, makes_collection }

// A statement that a jump has to take into account.
type Frame = loop_body(next: Point, after: Point) | handlers(landing: Point) | cleanup(Cleanup)

data Cleanup {
  landing: Point,  // for an exception
  entry: Point,
  pending: Slot,
  drop: Action,
  jumps: Set<Jump> = Set(),  // those that pass through it
}

// Where the builder is in the script, and what encloses that. Each unit starts with a new one.
data Position {
  unit: UnitId,
  exit: Point,
  unwind: Point,        // where an exception leaves the unit
  current_input: Slot,  // what the unit's latest fileinput.input() returned

  // The enclosing statements.
  frames: List<Frame> = [],
  handling: List<Slot> = [],        // what waits for each handler and `finally`
  caught: List<(Slot, Slot)> = [],  // each handler's variable, and its exception
  finally_depth: Int = 0,
  exit_stacks: List<Slot> = [],
  stretch: Int? = none,  // that of the innermost

  // The expression that's being worked out.
  is_in_loop_test: Bool = false,
  awaited: Int? = none,  // the node after the latest `await`
  aliased: List<Meaning> = [],  // what the variable that's being assigned is known to stand for
  worked_out: Map<Int, List<Argument>> = Map(),  // for each call that is being dispatched
  formulas: Map<Int, Formula?> = Map(),  // those of the current statement, by node
}

type Builder {
  script: read ScriptFacts,
  here: Position,
  at: Point,  // where the next edge starts

  // What has been built so far.
  graph: Graph,
  entries: List<Point> = [],  // for each unit
  next_slot: Int,
  constants: Map<Slot, Constant> = Map(),       // the temporaries that only ever hold one
  close_errors: Map<Slot, Slot> = Map(),        // for each variable that a `finally` closes
  logging_attributes: Map<Text, Bool> = Map(),  // whether each only holds a logger or a handler
}

pub fn build(names: Names, outside: Outside = Outside {}) -> Graph {
  script = ScriptFacts(names, outside)
  graph = Graph {
    exits: [[]],
    guards: script.caches.guards,
    effects: script.changes.effects,
    classes: script.classes,
    has_loose_pipe: outside.has_loose_pipe or script.has_loose_pipe(names.units[0].node),
  }

  (nowhere, top) = (Point.at(graph.exits, 0), UnitId.at(names.units, 0))
  here = Position {
    unit: top,
    exit: nowhere,
    unwind: nowhere,
    current_input: Slot { number: 0, owner: top },
  }

  var builder = Builder { script, here, at: nowhere, graph, next_slot: names.variables.size }
  if not script.loggers.is_empty() { builder.graph.any_logger = builder.temporary() }
  if not builder.graph.guards.is_empty() { builder.graph.any_cache = builder.temporary() }
  for _ in names.units { builder.entries.push(builder.point()) }
  for id: UnitId, unit in names.units { builder.add_body(id, unit.node) }

  builder.graph
}

fn Builder.add_body(edit self, unit: UnitId, node: Node) {
  (exit, unwind) = (@point(), @point())
  @here = Position { unit, exit, unwind, current_input: Slot { ..@temporary(), owner: unit } }
  @at = @entries[Int(unit)]
  result = @temporary()
  @graph.bodies.push(Body { entry: @at, result, first_edge: @graph.edges.size })

  if node.kind == :lambda {
    value = @value(node.child("body"))
    @emit(node.line, :assign(result, value), :returns)
  } else {
    if @made_by(unit) is some((object, class)) { @make_object(node.line, object, class) }
    @watch_closed_variables(node)
    @block(node, "body")
    if node.kind == :module { @export_globals(node.last_line) }
    @emit(node.last_line, :constant(result, :null), :reaches_end)
  }

  @go(@here.exit)
  @at = @here.unwind
  @join(@here.exit)
  if @made_by(unit) is some((object, _)) { @emit(node.last_line, :assign(result, object)) }
  if @graph.has_loggers() { @link(@point(), node.last_line, :logging(:abandon)) }
  @emit(node.last_line, :leave)
}

// An import that fails gives the other script nothing, so only the script's normal end does this.
fn Builder.export_globals(edit self, line: Int) {
  for variable in @script.names.variables {
    if variable.slot.owner == @here.unit and @script.used_globals.has(variable.name) {
      @emit(line, :export(variable.slot))
      for meaning in @script.meanings.of_variable(variable.slot) {
        if meaning is :function(unit) | :method(unit) { @graph.exported.add(unit) }
      }
    }
  }
}

fn Builder.point(edit self) -> Point {
  @graph.exits.push([])
  Point.at(@graph.exits, @graph.exits.size - 1)
}

fn Builder.temporary(edit self) -> Slot {
  @next_slot += 1
  Slot { number: @next_slot - 1, owner: @here.unit }
}

// The action that drops every temporary made after this call.
fn Builder.later_temporaries(self) -> Action {
  :drop_temporaries(Slot { number: @next_slot, owner: @here.unit })
}

// Adds an edge from the current point, and stays there.
fn Builder.link(edit self, to: Point, line: Int, take action: Action, event: Event? = none) {
  _ = @graph.add(Edge { from: @at, to, unit: @here.unit, line, action, event })
}

// Adds an edge from the current point, and moves along it.
fn Builder.emit(edit self, line: Int, take action: Action, event: Event? = none) {
  next = @point()
  @link(next, line, action, event)
  @at = next
}

// Nothing leads to the code that follows, until `at` is set.
fn Builder.go(edit self, to: Point) {
  @link(to, 0, :nothing)
  @at = @point()
}

// Moves to a point that other edges lead to as well.
fn Builder.join(edit self, to: Point) {
  @link(to, 0, :nothing)
  @at = to
}

fn Builder.jump(edit self, jump: Jump) {
  for index in reverse 0..@here.frames.size {
    match edit @here.frames[index] {
      :loop_body(next, after) => if jump != :returning {
        return @go(if jump == :continuing { next } else { after })
      }
      :handlers(_) => {}
      :cleanup(cleanup) => {
        cleanup.jumps.add(jump)
        (pending, entry) = (cleanup.pending, cleanup.entry)
        @emit(0, :defer(pending, jump))
        return @go(entry)
      }
    }
  }

  @go(@here.exit)
}

fn Builder.gap(edit self, line: Int, why: Str) { @graph.gaps.push(Gap { line, why }) }

fn Builder.variable(edit self, node: Node, name: Str) -> Slot {
  if @script.names.slot(node, name) is some(slot) { return slot }

  // The ast module accepts this, though Python's compiler doesn't.
  @gap(node.line, "{name} has a misplaced `global` or `nonlocal`")
  @temporary()
}

fn Builder.unknown(edit self, line: Int) -> Slot {
  slot = @temporary()
  @emit(line, :fresh(slot))
  slot
}
