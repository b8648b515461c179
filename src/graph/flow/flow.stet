// Builds a script's control flow graph from its tree.
part statements
part expressions
part conditions
part formulas
part tuples
part calls
part methods
part library_calls
part opens
part connections
part streams
part processes
part helpers
part keys
part exceptions
part unset
part managers
part patterns
part objects
part collections
part sweeps
part logging

import /src/graph/graph {
  Action, Addition, Binding, Body, Call, Disturbance, Edge, EdgeId, Event, Gap, Graph, IndirectUse,
  Jump, KeeperKind, Keeping, Member, Method, PassedCall, Point, Store, Stretch, Upset, untold_test,
}
import /src/graph/terms { Expression, Formula, Relation, Term }
import /src/matching/mentions
import /src/python/facts { Bound, Constant, Fact, Test }
import /src/python/library { Behavior, Opener }
import /src/python/thrown { Class, Setting }
import /src/syntax/tree { Node }
import /src/trace/aliases
import /src/trace/caches { Caches }
import /src/trace/changes { Changes, Effects }
import /src/trace/classes
import /src/trace/fills
import /src/trace/loggers { Loggers }
import /src/trace/meanings { Meaning, Meanings }
import /src/trace/names { Names, Slot, UnitId }
import /src/trace/origins { Origins }
import /src/trace/values { Values, makes_collection }

// A statement that a jump has to take into account.
type Frame = loop_body(next: Point, after: Point) | handlers(landing: Point) | cleanup(Cleanup)

data Cleanup {
  landing: Point,  // for an exception
  entry: Point,
  pending: Slot,
  drop: Action,
  jumps: Set<Jump> = Set(),  // those that pass through it
}

// What the other scripts do that matters to this one.
pub data Outside {
  has_loose_pipe: Bool = false,
  used_globals: Set<Text> = Set(),
  effects: Effects = Map(),
}

type Builder {
  names: read Names,
  outside: read Outside,
  meanings: Meanings,
  values: Values,
  origins: Origins,
  loggers: Loggers,
  caches: Caches,
  changes: Changes,
  collections: Map<Int, Text>,  // the variable in which each one that's followed is made
  imported: Set<Text>,
  has_files: Bool,
  graph: Graph,
  entries: List<Point> = [],  // for each unit
  next_slot: Int,
  unit: UnitId,
  at: Point,            // where the next edge starts
  current_input: Slot,  // what the unit's latest fileinput.input() returned
  exit: Point,
  unwind: Point,                    // where an exception leaves the unit
  handling: List<Slot> = [],        // what waits for each enclosing handler and `finally`
  caught: List<(Slot, Slot)> = [],  // each enclosing handler's variable, and its exception
  frames: List<Frame> = [],
  finally_depth: Int = 0,
  kept_names: Set<Text> = Set(),  // the attributes in which an object may keep a file
  worked_out: Map<Int, List<Argument>> = Map(),  // for each call that is being dispatched
  formulas: Map<Int, Formula?> = Map(),  // those of the current statement, by node
  stretch: Int? = none,  // that of the innermost statement
  constants: Map<Slot, Constant> = Map(),  // the temporaries that only ever hold one
  close_errors: Map<Slot, Slot> = Map(),  // for each variable that a `finally` closes
  filled: Set<Slot> = Set(),  // the parameters that their function may fill or empty
  waits: Map<Int, Node> = Map(),  // the asyncio.wait_for() that each call is given to
  logging_attributes: Map<Text, Bool> = Map(),  // whether each only holds a logger or a handler
  closes_through_cursors: Bool = false,
  is_in_loop_test: Bool = false,
  awaited: Int? = none,          // the node after the latest `await`
  exit_stacks: List<Slot> = [],  // those of the enclosing `with` statements
  aliased: List<Meaning> = [],   // what the variable that's being assigned is known to stand for
}

pub fn build(names: Names, outside: Outside = Outside {}) -> Graph {
  meanings = Meanings(names)
  values = Values(names, meanings)
  (origins, loggers) = (Origins(names, meanings, values), Loggers(names, values))
  caches = Caches(names, meanings, values, origins, loggers)
  changes = Changes(names, meanings, values, outside.effects)
  graph = Graph {
    exits: [[]],
    guards: caches.guards,
    effects: changes.effects,
    classes: classes.followed(names, meanings, values, outside.used_globals),
  }

  nowhere = Point.at(graph.exits, 0)
  top = UnitId.at(names.units, 0)
  var builder = Builder {
    names,
    outside,
    meanings,
    collections: values.file_collections(),
    has_files: values.has_files(),
    origins,
    loggers,
    caches,
    changes,
    values,
    imported: names.imported_words(),
    graph,
    next_slot: names.variables.size,
    unit: top,
    current_input: Slot { number: 0, owner: top },
    at: nowhere,
    exit: nowhere,
    unwind: nowhere,
  }

  root = names.units[top].node
  builder.closes_through_cursors = has_node(root, node => builder.may_close_through_cursor(node))
  builder.graph.has_loose_pipe = outside.has_loose_pipe or builder.has_loose_pipe(root)
  if not builder.loggers.is_empty() { builder.graph.any_logger = builder.temporary() }
  if not builder.graph.guards.is_empty() { builder.graph.any_cache = builder.temporary() }
  builder.filled = fills.filled_parameters(names)
  for _, shape in builder.graph.classes { builder.kept_names.add_all(shape.kept) }
  if builder.imported.has("asyncio") { builder.find_waits(root) }

  for _ in names.units { builder.entries.push(builder.point()) }
  for id: UnitId, unit in names.units { builder.add_body(id, unit.node) }

  builder.graph
}

fn Builder.add_body(edit self, unit: UnitId, node: Node) {
  @unit = unit
  @at = @entries[Int(unit)]
  @exit = @point()
  @unwind = @point()
  @current_input = @temporary()
  result = @temporary()
  @graph.bodies.push(Body { entry: @at, result, first_edge: @graph.edges.size })

  if node.kind == :lambda {
    value = @value(node.child("body"))
    @emit(node.line, :assign(result, value), :returns)
  } else {
    if @made_by(unit) is some((object, class)) { @make_object(node.line, object, class) }
    @watch_closed_variables(node)
    @block(node, "body")
    if node.kind == :module { @export_globals(node.last_line) }
    @emit(node.last_line, :constant(result, :null), :reaches_end)
  }

  @go(@exit)
  @at = @unwind
  @join(@exit)
  if @made_by(unit) is some((object, _)) { @emit(node.last_line, :assign(result, object)) }
  if @graph.has_loggers() { @link(@point(), node.last_line, :logging(:abandon)) }
  @emit(node.last_line, :leave)
}

// An import that fails gives the other script nothing, so only the script's normal end does this.
fn Builder.export_globals(edit self, line: Int) {
  for variable in @names.variables {
    if variable.slot.owner == @unit and @outside.used_globals.has(variable.name) {
      @emit(line, :export(variable.slot))
      for meaning in @meanings.of_variable(variable.slot) {
        if meaning is :function(unit) | :method(unit) { @graph.exported.add(unit) }
      }
    }
  }
}

fn Builder.point(edit self) -> Point {
  @graph.exits.push([])
  Point.at(@graph.exits, @graph.exits.size - 1)
}

fn Builder.temporary(edit self) -> Slot {
  @next_slot += 1
  Slot { number: @next_slot - 1, owner: @unit }
}

// The action that drops every temporary made after this call.
fn Builder.later_temporaries(self) -> Action {
  :drop_temporaries(Slot { number: @next_slot, owner: @unit })
}

// Adds an edge from the current point, and stays there.
fn Builder.link(edit self, to: Point, line: Int, take action: Action, event: Event? = none) {
  _ = @graph.add(Edge { from: @at, to, unit: @unit, line, action, event })
}

// Adds an edge from the current point, and moves along it.
fn Builder.emit(edit self, line: Int, take action: Action, event: Event? = none) {
  next = @point()
  @link(next, line, action, event)
  @at = next
}

// Nothing leads to the code that follows, until `at` is set.
fn Builder.go(edit self, to: Point) {
  @link(to, 0, :nothing)
  @at = @point()
}

// Moves to a point that other edges lead to as well.
fn Builder.join(edit self, to: Point) {
  @link(to, 0, :nothing)
  @at = to
}

fn Builder.jump(edit self, jump: Jump) {
  for index in reverse 0..@frames.size {
    match edit @frames[index] {
      :loop_body(next, after) => if jump != :returning {
        return @go(if jump == :continuing { next } else { after })
      }
      :handlers(_) => {}
      :cleanup(cleanup) => {
        cleanup.jumps.add(jump)
        (pending, entry) = (cleanup.pending, cleanup.entry)
        @emit(0, :defer(pending, jump))
        return @go(entry)
      }
    }
  }

  @go(@exit)
}

fn Builder.gap(edit self, line: Int, why: Str) { @graph.gaps.push(Gap { line, why }) }

fn Builder.variable(edit self, node: Node, name: Str) -> Slot {
  if @names.slot(node, name) is some(slot) { return slot }

  // The ast module accepts this, though Python's compiler doesn't.
  @gap(node.line, "{name} has a misplaced `global` or `nonlocal`")
  @temporary()
}

fn Builder.unknown(edit self, line: Int) -> Slot {
  slot = @temporary()
  @emit(line, :fresh(slot))
  slot
}
