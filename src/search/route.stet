// Follows one file along one route. `State.step` is the only place that says what an edge does.
part route/caches
part route/keepers
part route/loggers

import /src/graph/graph {
  Action, Addition, Call, Disturbance, EdgeId, Graph, Jump, KeeperKind, Keeping, Logging, Method,
  Part, Point, Store,
}
import /src/graph/terms { Formula }
import /src/python/facts
import /src/python/library { Opener }
import /src/python/thrown { Answer, Raised, Setting }
import /src/trace/caches { Look, Use }
import /src/trace/classes { Shape }
import /src/trace/loggers { Guard, Written }
import /src/trace/names { Slot, UnitId }
import ./holders { Holders, Place }
import ./knowledge { Knowledge }

pub type Outcome =
  | goes_on
  | stops     // The edge can't be taken, or there's nothing more to learn after it.
  | lost      // The file is open, and nothing that's followed refers to it.
  | recurses  // A file may come out of this call, which can't be entered.
  // The file is now for the unit's caller to answer for. If it `is_lent`, that's by way of
  // something that the caller had already.
  | handed_on(is_lent: Bool)

// What waits while a handler or a cleanup runs.
pub type Pending = jump(Jump) | exception(Raised)

// Which file a route is about, and which slots' values it keeps track of.
pub data Focus {
  unit: UnitId,
  site: EdgeId?,
  remembered: Remembered,
  entered: List<EdgeId> = [],    // calls to go into, though the file isn't involved
  guesses: Set<EdgeId> = Set(),  // edges that raise a doubt, since they rest on an unchecked call
}

pub type Remembered = everything | only(Set<Slot>)

pub data State {
  at: Point,
  calls: List<EdgeId> = [],  // those that have been entered, outermost first
  opened: Opener? = none,
  is_overdue: Bool = false,  // What was opened is a process, and it has timed out.
  is_in_site: Bool = false,  // The route hasn't yet come back from the call that's its site.
  holders: Holders = Holders(),
  keepers: List<Keeper> = [],  // in order
  blame: Blame = :opener,
  attachments: List<Attachment> = [],
  is_piled_on: Bool = false,  // The addHandler that took the file has run again, by the same calls.
  rising: Raised? = none,
  pending: List<(Slot, Pending)> = [],
  known: Knowledge = Knowledge(),
  is_doubted: Bool = false,  // Something has happened after which a loss isn't certain.
}

// A state in a form that can be kept in a set.
pub data Key {
  at: Point,
  calls: List<EdgeId>,
  opened: Opener?,
  is_overdue: Bool,
  is_in_site: Bool,
  holders: Holders,
  kept: Frozen<Kept>?,
  rising: Raised?,
  pending: List<(Slot, Pending)>,
  known: knowledge.Key,
  is_doubted: Bool,
}

// Most routes have none of this, and a search spends its time on copying and hashing keys.
pub data Kept {
  keepers: List<Keeper>,
  blame: Blame,
  attachments: List<Attachment>,
  is_piled_on: Bool,
}

pub fn State.key(take self) -> Key {
  is_plain =
    @keepers.is_empty() and @blame == :opener and @attachments.is_empty() and not @is_piled_on
  kept: Frozen<Kept>? = if is_plain {
    none
  } else {
    Frozen.of(Kept {
      keepers: @keepers,
      blame: @blame,
      attachments: @attachments,
      is_piled_on: @is_piled_on,
    })
  }

  Key {
    at: @at,
    calls: @calls,
    opened: @opened,
    is_overdue: @is_overdue,
    is_in_site: @is_in_site,
    holders: @holders,
    kept,
    rising: @rising,
    pending: @pending,
    known: @known.key(),
    is_doubted: @is_doubted,
  }
}

fn Key.state(self) -> State {
  var state = State {
    at: @at,
    calls: @calls,
    opened: @opened,
    is_overdue: @is_overdue,
    is_in_site: @is_in_site,
    holders: @holders,
    rising: @rising,
    pending: @pending,
    known: @known.knowledge(),
    is_doubted: @is_doubted,
  }

  if @kept is some(kept) {
    (state.keepers, state.blame) = (kept.keepers, kept.blame)
    (state.attachments, state.is_piled_on) = (kept.attachments, kept.is_piled_on)
  }

  state
}

// An edge's Outcome, with what a search needs to know of the state after it.
pub type Move =
  | goes_on(Key)
  | stops
  | lost(is_doubted: Bool, is_raising: Bool)
  | recurses
  | handed_on(is_lent: Bool)
  | needs_history  // The route began in a handler or a cleanup, and how it got there matters.

// A search goes from key to key, so whatever it has learned of a key holds for every route to it.
pub fn Key.after(self, graph: Graph, focus: Focus, id: EdgeId) -> Move {
  var state = @state()
  if state.lacks_history(graph.edges[id].action) { return :needs_history }

  match state.step(graph, focus, id) {
    :goes_on => :goes_on(state.key())
    :stops => :stops
    :lost => :lost(state.is_doubted, state.rising is not none)
    :recurses => :recurses
    :handed_on(is_lent) => :handed_on(is_lent)
  }
}

pub fn State.at_start(graph: Graph, focus: Focus) -> State {
  body = graph.body(focus.unit)

  // A summary has no site, and has to hold whatever the unit is given.
  lent = if focus.site is none {
    []
  } else {
    body.lent.map(loan => Keeper {
      ..Keeper(loan.slot, loan.kind, :lent),
      is_certain: loan.is_certain,
    })
  }

  State { at: body.entry, keepers: lent }
}

pub fn State.step(edit self, graph: Graph, focus: Focus, id: EdgeId) -> Outcome {
  edge = graph.edges[id]
  @at = edge.to
  if focus.guesses.has(id) { @is_doubted = true }
  match @learn(edge.action, focus) {
    :fits => {}
    :doubtful => @is_doubted = true
    :contradicts => return :stops
  }

  if not @follow_keepers(graph, edge.action, id) { return :stops }
  @holders.follow(edge.action, id)
  match edge.action {
    :nothing | :increase(_) | :record(_, _) | :disturb(_, _) | :upset(_) | :mark_stream(_, _) => {}
    :fresh(_) | :constant(_, _) | :recall(_, _, _) | :wrap(_, _) | :manage(_) => {}
    :take_item(to, from, _) => @take_any_item(to, from)
    :pack(_, items) => if items.any(item => @is_tuple(item)) { @is_doubted = true }
    :assign(to, from) => @assign(focus, to, from)
    :spill(slot) => if @is_tuple(slot) { @is_doubted = true }
    :is_other_than_tuple(slot) => if @is_tuple(slot) { return :stops }
    :drop_temporaries(first) =>
      @drop_slots(focus, slot => slot.owner == first.owner and slot.number >= first.number)
    :open(slot, opener) => {
      if not @may_open(graph, focus, id) { return :stops }
      @opened = opener
      @holders.set(slot, [Place {}])
      if not opener.is_sure { @is_doubted = true }
    }
    :needs_path(given, opened) => if @is_file(opened) {
      match @known.streamness(given) {
        :surely => return :stops
        :perhaps => @is_doubted = true
        :unknown => {}
      }
    }
    :close(slot, method) => {
      if @is_closed_by(slot, method) { return :stops }
      if @holders.may_be_held_by(slot) { @is_doubted = true }
    }
    :time_out(slot) => {
      if not @is_file(slot) or @opener() != :process { return :stops }
      @is_overdue = true
    }
    :is_other_than_overdue(slot) => if @is_overdue and @is_file(slot) { return :stops }
    :escape(slot, _) | :export(slot) => if @holds(slot) { @is_doubted = true }
    :doubt(_) => if @is_open() { @is_doubted = true }
    :assume(slot, fact) => if @is_file(slot) and not @fits_file(fact) { return :stops }
    :compare(left, right, is_same) => match (@is_file(left), @is_file(right)) {
      (true, true) if @holders.places_in(left) != @holders.places_in(right) => @is_doubted = true
      (true, true) => if not is_same { return :stops }
      (false, false) => {}
      _ if @holders.may_be_held_by(left) or @holders.may_be_held_by(right) => @is_doubted = true
      // A file that has been out of sight may have come back under the other name.
      else => if is_same and not @is_doubted { return :stops }
    }
    :has_attribute(slot, name, holds) => if @holders.place_in(slot) is some(place) {
      if place.is_managed or not @opener().surely_has(name) {
        @is_doubted = true
      } else if not holds {
        return :stops
      }
    }
    :is_other_than_file(slot) => if @is_file(slot) { return :stops }
    :outlasts_with(slot, holds) => {
      outlasts = @is_file(slot) and not @is_closed_by(slot, library.with_exit)
      if outlasts != holds { return :stops }
    }
    :keeping(keeping) => if not @step_keeping(graph, focus, keeping, id) { return :stops }
    :logging(logging) => {
      outcome = @step_logging(graph, focus, logging)
      if outcome != :goes_on { return outcome }
    }
    :raise(:failed_close(setting)) if not @is_handler_waiting(graph, focus, setting) =>
      return :stops
    :raise(:current) if @being_handled() is some(raised) => @rising = raised.again()
    :raise(exception) => @rising = Raised { thrown: exception }
    :hold(slot) => @set_pending(slot, :exception(@rising.take() else Raised { thrown: :any }))
    :matches(held, handled, is_caught) => {
      answer = Answer { handled, is_caught }
      match @meet_handler(focus, held, answer) {
        :fits => {}
        :doubtful => @is_doubted = true
        :contradicts => return :stops
      }
    }
    :pass_up(held) => {
      match @exception_in(held).thrown {
        :expected => return :stops
        :failed_close(_) if not @is_handler_waiting(graph, focus, :plain) => return :stops
        else => @rising = @exception_in(held)
      }
    }
    :reraise(held) => {
      :exception(raised) = @pending_in(held) else return :stops
      @rising = raised.again()
    }
    :defer(slot, jump) => @set_pending(slot, :jump(jump))
    :resume(slot, jump) => if @pending_in(slot) != :jump(jump) { return :stops }
    :resume_raising(slot) => {
      :exception(exception) = @pending_in(slot) else return :stops
      @rising = exception
    }
    :enter(call) => {
      is_site = @may_open(graph, focus, id)
      if not @enters(graph, focus, id) {
        return if is_site { :recurses } else { :stops }
      }

      if is_site { @is_in_site = true }
      @calls.push(id)
      for binding in call.bindings { @assign(focus, binding.parameter, binding.argument) }
    }
    :pass_over(entering) => {
      if @enters(graph, focus, entering) { return :stops }
      if @is_involved_in(graph, graph.call_at(entering)) { @is_doubted = true }
      @disturb_filled(graph.call_at(entering))
      @lose_sight(graph, slot => graph.call_at(entering).involves(graph, slot))
      @disturb_keepers(slot => graph.call_at(entering).involves(graph, slot), :contents)
    }
    :leave if @calls.pop() is some(entering) => {
      call = graph.call_at(entering)
      @disturb_filled(call)
      if @rising is none { @assign(focus, call.result, graph.body(edge.unit).result) }
      @drop_slots(focus, slot => slot.owner == edge.unit)
      @at = if @rising is none { call.after } else { call.landing }
    }
    :leave => {
      if not @is_open() { return :stops }
      return @leave(graph, focus)
    }
  }

  @tidy_keepers(graph)
  if @is_open() and not @is_within(_ => true) and not @is_logged() { return @loss(graph, focus) }
  if @calls.is_empty() { @leave_site() }
  if @is_within(slot => graph.exposed.has(slot)) { @is_doubted = true }
  :goes_on
}

// The unit that the route began in has ended, and the file is open.
fn State.leave(edit self, graph: Graph, focus: Focus) -> Outcome {
  body = graph.body(focus.unit)
  if @rising is none and @is_returned_in(body.result) { return :handed_on(false) }
  is_kept = @is_surely_within(slot => slot.owner != focus.unit)
  if is_kept and not body.has_unseen_callers and @blame != :lender { return :handed_on(false) }
  if @is_logged() {
    return if Int(focus.unit) == 0 { :stops } else { :handed_on(true) }
  }

  // An item that outlives its collection may be the file.
  if @holders.any(slot => slot.owner != focus.unit or (slot == body.result and @rising is none)) {
    @is_doubted = true
  }

  @loss(graph, focus)
}

fn State.loss(self, graph: Graph, focus: Focus) -> Outcome {
  match @blame {
    // A file that a helper both opens and loses is reported with the helper's own site.
    :opener => if @is_in_site { :stops } else { :lost }
    :site => :lost
    :lender => if graph.body(focus.unit).has_unseen_lenders { :lost } else { :handed_on(true) }
  }
}

fn State.is_open(self) -> Bool { @opened is not none }

fn State.opener(self) -> Opener { @opened else panic("a file is opened before it's held") }

fn State.may_open(self, graph: Graph, focus: Focus, id: EdgeId) -> Bool {
  not @is_open() and if @is_in_site { graph.handing_sites.has(id) } else { focus.site == id }
}

fn State.enters(self, graph: Graph, focus: Focus, entering: EdgeId) -> Bool {
  call = graph.call_at(entering)
  (@may_open(graph, focus, entering) or @is_involved_in(graph, call) or focus.entered.has(entering))
    and not @is_running(graph, focus, call.callee)
}

fn State.is_involved_in(self, graph: Graph, call: Call) -> Bool {
  @is_within(slot => call.involves(graph, slot))
    or @attachments.any(
      attachment => attachment.chain is not none and call.involves(graph, attachment.mark)
    )
    or (not @attachments.is_empty()
      and graph.any_logger is some(mark)
      and call.involves(graph, mark))
    or (graph.any_cache is some(mark)
      and call.involves(graph, mark)
      and @attachments.any(attachment => attachment.is_watching(graph)))
}

// Whether one waits for a failed close(), here or around a call that the route is in. A summary has
// no site, and leaves that to each of its calls.
fn State.is_handler_waiting(self, graph: Graph, focus: Focus, here: Setting) -> Bool {
  settings = @calls.map(entering => graph.call_at(entering).setting) + [here]
  nearest = settings.last_where(setting => setting != :plain) else return focus.site is none
  nearest == :under_handler
}

// A unit has one set of slots, so a recursive call can't be entered.
fn State.is_running(self, graph: Graph, focus: Focus, unit: UnitId) -> Bool {
  unit == focus.unit or @calls.any(entering => graph.call_at(entering).callee == unit)
}

fn State.assign(edit self, focus: Focus, to: Slot, from: Slot) {
  @holders.assign(to, from)
  for edit keeper in @keepers { keeper.holders.assign(to, from) }
  if focus.remembers_all([to, from]) { return @known.assign(to, from) }

  // The value may now be changed through a slot that isn't watched.
  @known.disturb(from, :contents)
  @known.forget(to)
}

fn State.disturb_filled(edit self, call: Call) {
  for argument in call.filled { @known.disturb(argument, :contents) }
}

// Updates what's known of values other than the file.
fn State.learn(edit self, action: Action, focus: Focus) -> knowledge.Fit {
  match action {
    :fresh(slot) | :pack(slot, _) | :keeping(:make(slot, _)) => @known.forget(slot)
    :wrap(to, from) => if focus.remembers_all([to, from]) {
      if @is_managed_keeper(from) { @known.assign(to, from) } else { @known.wrap(to, from) }
    } else {
      @known.forget(to)
    }
    :constant(slot, constant) => if focus.remembers(slot) { @known.set_constant(slot, constant) }
    :open(slot, _) => if focus.remembers(slot) { @known.set_constant(slot, :stream) }
    :mark_stream(slot, streamness) => if focus.remembers(slot) {
      @known.mark_stream(slot, streamness)
    }
    :recall(slot, formula, is_volatile) => if focus.remembers(slot)
        and focus.remembers_all(formula.inputs) {
      @known.recall(slot, formula, is_volatile)
    } else {
      @known.forget(slot)
    }
    :record(formula, slot) => if focus.remembers(slot) and focus.remembers_all(formula.inputs) {
      @known.record(formula, slot)
    }
    :keeping(:measure(length, slot)) => if focus.remembers(length) and @is_keeper_of_file(slot) {
      @known.forget(length)
      _ = @known.assume(length, facts.Fact { test: :above(0), holds: true })
    }
    :disturb(slot, change) => {
      @known.disturb(slot, change)
      @disturb_keepers(other => other == slot, change)
    }
    :upset(upsets) => @known.upset(upsets, @keepers_in_sight())
    :increase(slot) => if focus.remembers(slot) { @known.increase(slot) }
    :assume(slot, fact) => if focus.remembers(slot)
        and not @is_file(slot)
        and not @is_keeper_of_file(slot) {
      return @known.assume(slot, fact)
    }
    else => {}
  }

  :fits
}

fn State.meet_handler(edit self, focus: Focus, held: Slot, take answer: Answer) -> knowledge.Fit {
  var raised = @exception_in(held)
  match thrown.catch_of(raised.thrown, answer.handled) {
    :always => if answer.is_caught { :fits } else { :contradicts }
    :not_ever => if answer.is_caught { :contradicts } else { :fits }
    :unsure => if @is_open() { :doubtful } else { :fits }
    :maybe => {
      if not focus.remembers(held) { return :fits }
      raised.answers.push_unique(answer)
      fit = thrown.fit_of(raised.answers)
      @set_pending(held, :exception(raised))
      fit
    }
  }
}

fn Focus.remembers(self, slot: Slot) -> Bool {
  match @remembered {
    :everything => true
    :only(slots) => slots.has(slot)
  }
}

fn Focus.remembers_all(self, slots: [Slot]) -> Bool { slots.all(slot => @remembers(slot)) }

// Whether one of these slots has the file, or a keeper that it's in.
fn State.is_within(self, is_wanted: fn(Slot) -> Bool) -> Bool {
  @holders.any(is_wanted)
    or @keepers.any(keeper => keeper.has_file() and keeper.holders.any(is_wanted))
}

fn State.is_surely_within(self, is_wanted: fn(Slot) -> Bool) -> Bool {
  @holders.is_sure_of(is_wanted)
    or @keepers.any(keeper => keeper.has_file() and keeper.holders.any(is_wanted))
}

fn State.holds(self, slot: Slot) -> Bool { @is_within(other => other == slot) }

fn State.is_file(self, slot: Slot) -> Bool { @holders.is_held_by(slot) }

fn State.fits_file(self, fact: facts.Fact) -> Bool {
  facts.fits_open_file(fact) or (@opener() is :collection | :shelf and fact.test == :is_true)
}

fn State.is_closed_by(self, slot: Slot, method: Str) -> Bool {
  place = @holders.place_in(slot) else return false
  @opener()
    .is_closed_by(if place.is_managed and method == library.with_exit { "close" } else { method })
}

fn State.is_tuple(self, slot: Slot) -> Bool {
  @holders.is_in_tuple(slot)
    or @keepers.any(keeper => keeper.has_file() and keeper.holders.is_in_tuple(slot))
}

fn State.drop_slots(edit self, focus: Focus, is_dropped: fn(Slot) -> Bool) {
  @holders.drop(is_dropped)
  for edit keeper in @keepers {
    keeper.holders.drop(is_dropped)
    keeper.forget_keys(key => key.inputs.any(is_dropped))
  }

  @pending.retain(((slot, _)) => not is_dropped(slot))

  // A dropped slot is written before it's next read, so this only helps a search's routes to merge.
  if focus.remembered is :only(_) { @known.keep(slot => not is_dropped(slot)) }
}

fn State.set_pending(edit self, slot: Slot, take pending: Pending) {
  @pending.retain(((other, _)) => other != slot)
  @pending.push((slot, pending))
}

// Whether the action needs to know how a handler or a cleanup was entered, and the route began in
// it.
fn State.lacks_history(self, action: Action) -> Bool {
  action is :reraise(slot) | :resume(slot, _) | :resume_raising(slot)
    and not @pending.any(((other, _)) => other == slot)
}

fn State.pending_in(self, slot: Slot) -> Pending {
  @pending.first_where(((other, _)) => other == slot)?.1 else panic("every way in sets it")
}

fn State.exception_in(self, slot: Slot) -> Raised {
  :exception(exception) = @pending_in(slot) else panic("only an exception leads to a handler")
  exception
}

// The innermost exception that's waiting, in any of the calls that the route is in.
fn State.being_handled(self) -> Raised? {
  for (_, pending) in reverse @pending {
    if pending is :exception(raised) { return raised }
  }

  none
}
