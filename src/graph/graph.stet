// A script's control flow graph. Its points are moments between two actions, and its edges are the
// actions, so a route is a list of edges.
import /src/matching/mentions { Mention }
import /src/python/facts { Constant, Fact }
import /src/python/library { Opener }
import /src/python/thrown { Class, Setting, Thrown }
import /src/trace/caches { Look, Use }
import /src/trace/changes { Effects }
import /src/trace/classes { Shape }
import /src/trace/loggers { Guard, Written }
import /src/trace/names { Names, Slot, UnitId }
import ./terms { Formula, Term }

pub type Point = index of Graph.exits
pub type EdgeId = index of Graph.edges

pub data Graph {
  exits: List<List<EdgeId>> = [],
  edges: List<Edge> = [],
  bodies: List<Body> = [],  // one for each unit, in the same order
  passed_calls: List<PassedCall> = [],
  indirect_uses: List<IndirectUse> = [],
  exposed: Map<Slot, UnitId> = Map(),  // variables that a unit with unseen callers touches
  classes: Map<UnitId, Shape> = Map(),  // those whose objects are followed
  dispatched: Set<EdgeId> = Set(),  // the sites that are only reached with some kinds of receiver
  keepers: Map<Slot, List<(KeeperKind, Bool)>> = Map(),  // what each may hold, and if in a tuple
  exported: Set<UnitId> = Set(),  // the functions that another script uses
  emptiable: Set<Slot> = Set(),  // the exposed variables whose collection may lose items
  stretches: List<Stretch> = [],  // in order, and only if a collection is followed
  raids: Map<(EdgeId, EdgeId), EdgeId> = Map(),  // by the `look_ahead`, and the collection's `make`
  any_logger: Slot? = none,  // the mark of every `unsettle`, in a script whose loggers are followed
  any_cache: Slot? = none,  // that of every `use_caches`
  guards: Map<Int, Map<Look, Int>> = Map(),  // as in Caches
  mentions: List<Mention> = [],
  opening_calls: Map<EdgeId, Int> = Map(),  // the node of each `open`
  effects: Effects = Map(),
  gaps: List<Gap> = [],
  handing_sites: Set<EdgeId> = Set(),  // those whose file can outlive their unit, found so far

  // A PIPE is loose if it isn't given straight to subprocess, and so may turn up in any value.
  has_loose_pipe: Bool = false,
  needs_no_loose_pipe: Bool = false,  // A process is taken to have no pipe only for want of one.
}

pub data Body {
  entry: Point,
  result: Slot,
  first_edge: Int,
  touches: Set<Slot> = Set(),  // outer variables whose file it may close, pass on or replace
  has_unseen_callers: Bool = false,
  lent: List<Loan> = [],             // the parameters and outer variables that hold a keeper
  has_unseen_lenders: Bool = false,  // Those may come from a caller that isn't followed.
  may_be_repeated: Bool = false,     // The calls of it that are followed may not be the only ones.
}

// It's `is_certain` unless it's a parameter, which another caller may give something else.
pub data Loan { slot: Slot, kind: KeeperKind, is_certain: Bool }

// A call of one of the script's own functions. It goes on at `after`, or at `landing` if it raises.
pub data Call {
  written: Written,
  callee: UnitId,
  bindings: List<Binding>,
  filled: List<Slot>,  // the arguments that it may fill or empty
  result: Slot,
  after: Point,
  landing: Point,
  setting: Setting,
}

// Whether the call may close, pass on or replace what's in the slot.
pub fn Call.involves(self, graph: Graph, slot: Slot) -> Bool {
  graph.body(@callee).touches.has(slot) or @bindings.any(binding => binding.argument == slot)
}

pub data Binding { parameter: Slot, argument: Slot }

// Where a route stands that has passed over a call.
pub data PassedCall { entering: EdgeId, call: Call, at: Point, unit: UnitId, line: Int }

// A place from which a function may be called without being followed, as a callback is.
pub data IndirectUse { unit: UnitId, line: Int }

// The edges of one statement, by number. Those before `head_end` come before any inner statement.
pub data Stretch {
  first: Int,
  head_end: Int? = none,
  end: Int? = none,
  is_loop: Bool,
  parent: Int?,
  lookouts: List<EdgeId> = [],  // its `look_ahead` edges
}

// Something that the graph leaves out, and that the user has to be told of.
pub data Gap { line: Int, why: Text }

pub data Edge { from: Point, to: Point, unit: UnitId, line: Int, action: Action, event: Event? }

pub type Action =
  | nothing
  | fresh(Slot)  // The slot gets a value that nothing is known of.
  | constant(Slot, Constant)
  | increase(Slot)  // A positive number is added to it.
  | recall(Slot, Formula, is_volatile: Bool)
  | record(Formula, Slot)  // The formula now has the slot's value.
  | disturb(Slot, Disturbance)
  | upset(List<Frozen<Upset>>)
  | assign(to: Slot, from: Slot)
  | wrap(to: Slot, from: Slot)  // If `from` is a file, then closing `to` closes it.
  | manage(Slot)                // The slot's value is now inside a contextlib.closing.
  | pack(tuple: Slot, items: List<Slot>)
  | take_item(to: Slot, tuple: Slot, index: Int)
  | spill(Slot)  // If this is a tuple, its items go where they can't be followed.
  | drop_temporaries(first: Slot)
  | open(Slot, Opener)
  | mark_stream(Slot, Streamness)
  | needs_path(given: Slot, opened: Slot)  // Nothing was opened if what was given is a stream.
  | close(Slot, method: Text)  // Whether the method does close it depends on its opener.
  | time_out(Slot)  // The edge can only be taken if the slot holds the process that's followed.
  | escape(Slot, why: Text)  // The value goes where it can't be followed.
  | export(Slot)  // The script has ended, and another uses this global.
  | doubt(why: Text)  // Any file may be closed here.
  | assume(Slot, Fact)
  | compare(Slot, Slot, is_same: Bool)
  | has_attribute(Slot, name: Text, holds: Bool)
  | is_other_than_file(Slot)          // The edge can't be taken if the slot holds an open file.
  | is_other_than_tuple(Slot)         // Nor can this, if it holds a tuple with an open file in it.
  | is_other_than_overdue(Slot)       // Nor this, if it holds a process that has timed out.
  | outlasts_with(Slot, holds: Bool)  // whether it holds a file that a `with` would leave open
  | keeping(Keeping)
  | logging(Logging)
  | raise(Thrown)
  | hold(Slot)  // The exception stops rising, and waits in the slot.
  | matches(held: Slot, handled: List<Class>, is_caught: Bool)
  | pass_up(Slot)  // The unit's last handler hasn't matched.
  | reraise(Slot)
  | defer(Slot, Jump)  // The jump waits in the slot while a cleanup runs.
  | resume(Slot, Jump)
  | resume_raising(Slot)
  | enter(Call)
  | pass_over(entering: EdgeId)
  | leave  // The unit ends, and its slots are dropped.

// Whether a value is a stream, going by where it came from and how it has been used.
pub type Streamness = unknown | perhaps | surely

// What's done to a keeper, which is an object, a list or a dict that may hold a file.
pub type Keeping =
  | make(Slot, KeeperKind)
  | keep(Store)  // The edge can only be taken if this puts the file in a keeper.
  | fail_to_keep(Store)  // This is taken otherwise, and the value goes out of sight.
  | replace(Slot, Part, name: Text)  // The part is set or deleted, and so lets go of its file.
  | fetch(to: Slot, from: Slot, Part)  // This reads the part.
  | dispatch(Slot, name: Text, Method)  // The edge is for values on which the name is this method.
  | use_member(Slot, name: Text, dispatched: List<Method>)  // This one is for the rest.
  | expose(Slot, why: Text)  // If this is a keeper, it goes where it can't be followed.
  | is_other_than_keeper(Slot)
  | borrow(Slot)  // It's a `spill` that does nothing to a collection.
  | is_empty(Slot)  // The edge can't be taken if the slot holds a collection with the file in it.
  | next_item(to: Slot, from: Slot, KeeperKind)  // a step of a loop that gives the items
  | measure(length: Slot, Slot)  // A collection with the file in it has a length above 0.
  | find(list: Slot, value: Slot, is_found: Bool)  // one answer to `value in list`
  | lacks_key(Slot, key: Formula)  // The key is found not to be in the dict.
  | set_item(Slot, key: Formula?, is_written_out: Bool)  // It may replace the file's item.
  | unpack(Slot)  // The items get names that aren't followed.
  | look_ahead  // The statement that begins here may raid a collection.
  | close_one(Slot)  // A closing loop stops at a close that fails.
  | close_all(Slot, KeeperKind)  // It runs to its end.

pub type KeeperKind = object(class: UnitId) | list | dict

pub data Method { class: UnitId, name: Text }

// Where something is in a keeper.
pub type Part = attribute(Text) | item(key: Formula?)

// `name` is the keeper's, and `why` says what happens if it can't be followed.
pub data Store { keeper: Slot, part: Part, value: Slot, name: Text, why: Text }

// What's done to a logger. A logger's name is none if it isn't known.
pub type Logging =
  | add(Addition)        // The edge can only be taken if the handler is the file.
  | add_again(Addition)  // This one needs another handler, where the same calls added the file.
  | add_other(Addition)  // This is taken otherwise.
  | remove(handler: Slot, logger: Text?)
  // The edge can't be taken if the slot holds the file, as a handler.
  | is_other_than_handler(Slot)
  | pass_guard(Guard)  // The logger is found to have no handlers.
  | use_caches(List<(Look, Use)>)
  | unsettle(why: Text)  // Any handler may be removed or closed here.
  | abandon              // The unit ends, and a caller that isn't followed may run it again.

// A call of addHandler. Its `mark` is like a global that only this call uses.
pub data Addition { written: Written, mark: Slot, handler: Slot, logger: Text?, why: Text }

pub const untold_test = "it's tested in a way that isn't followed"

// A part of a value that's looked up by name.
pub type Member = attribute(Text) | key(Text) | any_attribute

// What may be changed under another name: these members of any value, and what's in the
// collections that these variables hold.
pub data Upset { members: Set<Member> = Set(), slots: Set<Slot> = Set() }

pub fn Upset.add_all(edit self, other: Upset) {
  @members.add_all(other.members)
  @slots.add_all(other.slots)
}

pub fn Upset.changes(self, member: Member) -> Bool {
  @members.has(member) or (member is :attribute(_) and @members.has(:any_attribute))
}

// What may have changed about a value.
pub type Disturbance =
  | part(Term)        // the formulas that contain this
  | added_keys(Term)  // those of them that say what was added, which are no longer even probable
  | contents          // all of its formulas, and whether it's empty
  | anything

pub type Jump = going_on | returning | breaking | continuing

// What a trail says of an edge.
pub table Event   | text: Str {
  opens           | "opens the file"
  keeps           | "keeps the file"
  adds_again      | "adds another handler"
  calls           | "calls a helper"
  takes_branch    | "takes this branch"
  skips_branch    | "skips this branch"
  enters_loop     | "enters the loop"
  repeats_loop    | "goes round the loop again"
  skips_loop      | "skips the loop"
  ends_loop       | "finishes the loop"
  breaks          | "breaks out of the loop"
  continues       | "skips the rest of the loop"
  returns_early   | "returns early"
  returns         | "returns"
  reaches_end     | "reaches the end"
  may_raise       | "fails with an exception"
  raises          | "raises an exception"
  fails_assertion | "fails the assertion"
  exits           | "exits"
  is_caught       | "catches the exception"
  misses_handler  | "doesn't catch it"
  runs_finally    | "runs the finally block"
}

pub fn Graph.body(self, unit: UnitId) -> read Body { @bodies[Int(unit)] }

pub fn Graph.has_loggers(self) -> Bool { @any_logger is not none }

pub fn Graph.shape(self, class: UnitId) -> read Shape {
  @classes.get(class) else panic("only a followed class's objects are keepers")
}

pub fn Graph.is_constructor(self, names: Names, unit: UnitId) -> Bool {
  names.units[unit].parent is some(class)
    and @classes.has(class)
    and names.method(class, "__init__") == unit
}

pub fn Graph.edges_of(self, unit: UnitId) -> [Edge] {
  @edges[@body(unit).first_edge..@bodies.get(Int(unit) + 1)?.first_edge else @edges.size]
}

pub fn Graph.add(edit self, take edge: Edge) -> EdgeId {
  from = edge.from
  @edges.push(edge)
  id = EdgeId.at(@edges, @edges.size - 1)
  @exits[from].push(id)
  id
}

pub fn Graph.call_at(self, entering: EdgeId) -> read Call {
  :enter(call) = @edges[entering].action else panic("this edge enters a call")
  call
}
