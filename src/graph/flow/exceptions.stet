part of flow

// Where an exception goes from here.
fn Builder.landing(self) -> Point {
  for frame in reverse @here.frames {
    if frame is :handlers(landing) | :cleanup(Cleanup { landing, .. }) { return landing }
  }

  @here.unwind
}

fn Builder.may_raise(edit self, line: Int) { @link(@landing(), line, :raise(:any), :may_raise) }

// For a step that fails too seldom to report, unless the script's author has a handler waiting.
fn Builder.may_raise_if_expected(edit self, line: Int) {
  if @has_handlers() { @link(@landing(), line, :raise(:expected), :may_raise) }
}

// The same, on the routes that can take `guard`.
fn Builder.may_raise_if_expected_past(edit self, line: Int, take guard: Action) {
  if not @has_handlers() { return }
  start = @at
  @emit(line, guard)
  @may_raise_if_expected(line)
  @at = start
}

// A file counts as closed even if its close() fails.
fn Builder.close(edit self, line: Int, file: Slot) {
  @emit(line, :close(file, "close"))
  @link(@landing(), line, :raise(:failed_close(@setting())), :may_raise)
}

fn Builder.setting(self) -> Setting {
  if @here.finally_depth > 0 { return :in_finally }
  if @has_handlers() { :under_handler } else { :plain }
}

// None can't be compared with a number.
fn Builder.may_raise_if_none(edit self, line: Int, value: Slot) {
  @may_raise_if_expected_past(line, :assume(value, Fact { test: :same(:null), holds: true }))
}

// A generator may be dropped while it waits, or have an exception thrown into it.
fn Builder.may_raise_at_yield(edit self, line: Int) {
  @wait(line)
  @may_raise(line)
  if @is_context_manager() { return }
  @link(@landing(), line, :raise(:named(thrown.external_class("GeneratorExit"))), :may_raise)
}

fn Builder.has_handlers(self) -> Bool { @here.frames.any(frame => frame is :handlers(_)) }

fn Builder.pass_up(edit self, line: Int, held: Slot) {
  @throw(line, if @has_handlers() { :resume_raising(held) } else { :pass_up(held) }, none)
}

fn Builder.throw(edit self, line: Int, take action: Action, event: Event?) {
  @link(@landing(), line, action, event)
  @at = @point()
}

fn Builder.throw_builtin(edit self, line: Int, class: Str, event: Event) {
  @throw(line, :raise(:named(thrown.external_class(class))), event)
}

fn Builder.raise_statement(edit self, node: Node) {
  raised = node.optional("exc") else return @bare_raise(node.line)
  if @caught_as(raised) is some(held) {
    if node.optional("cause") is some(cause) { _ = @value(cause) }
    return @throw(node.line, :reraise(held), :raises)
  }

  // Making the exception is taken not to fail, or its handler could never be relied on.
  class = @script.class_of(if raised.kind == :call { raised.child("func") } else { raised })
  if raised.kind == :call and not class.lineage.is_empty() {
    arguments = @arguments(raised)
    @pass_away(raised, arguments)
  } else {
    _ = @value(raised)
  }

  if node.optional("cause") is some(cause) { _ = @value(cause) }
  @throw(node.line, :raise(if class.lineage.is_empty() { :any } else { :named(class) }), :raises)
}

// It raises the innermost exception that's waiting. A `finally` has none if a jump led into it.
fn Builder.bare_raise(edit self, line: Int) {
  for held in @here.handling.reversed() {
    @link(@landing(), line, :reraise(held), :raises)
    has_none = @point()
    for jump in Jump.all { @link(has_none, line, :resume(held, jump)) }
    @at = has_none
  }

  @throw(line, :raise(:current), :raises)
}

// Where the exception waits that an enclosing handler has given this name.
fn Builder.caught_as(self, node: Node) -> Slot? {
  variable = try @script.names.variable_of(node)
  @here.caught.last_where(((named, _)) => named == variable)?.1
}

fn Builder.assert_statement(edit self, node: Node) {
  (holds, fails_here) = (@point(), @point())
  @branch(node.child("test"), holds, fails_here)
  @at = fails_here
  if node.optional("msg") is some(message) { _ = @value(message) }
  @throw_builtin(node.line, "AssertionError", :fails_assertion)
  @at = holds
}

fn Builder.try_statement(edit self, node: Node) {
  if node.kind == :try_star { @gap(node.line, "an `except*` is read as a plain `except`") }
  first = node.optional("finalbody") else return @try_except(node)

  @begin_cleanup()
  @try_except(node)
  cleanup = @end_cleanup(node.line)
  @emit(first.line, :nothing, :runs_finally)
  @here.handling.push(cleanup.pending)
  @here.finally_depth += 1
  @block(node, "finalbody")
  @here.finally_depth -= 1
  _ = @here.handling.pop()
  @resume_after(cleanup, node.line)
}

fn Builder.try_except(edit self, node: Node) {
  handlers = node.all("handlers")
  if handlers.is_empty() { return @block(node, "body") }

  (landing, after, held) = (@point(), @point(), @temporary())
  drop = @later_temporaries()
  @here.frames.push(:handlers(landing))
  @block(node, "body")
  _ = @here.frames.pop()
  @block(node, "orelse")
  @go(after)

  @at = landing
  @emit(node.line, :hold(held))
  @emit(node.line, drop)
  @here.handling.push(held)
  for handler in handlers {
    classes = handler.optional("type").map(given => @script.classes_of(given))
      else [thrown.external_class("BaseException")]
    next = @point()
    @link(next, handler.line, :matches(held, classes, false), :misses_handler)
    @emit(handler.line, :matches(held, classes, true), :is_caught)
    @handler_body(handler, held)
    @go(after)
    @at = next
  }

  _ = @here.handling.pop()
  @pass_up(node.line, held)
  @at = after
}

fn Builder.handler_body(edit self, handler: Node, held: Slot) {
  outer_count = @here.caught.size
  for name in handler.words {
    variable = @variable(handler, name)
    @emit(handler.line, :fresh(variable))
    is_replaced =
      has_node(handler, node => node.kind == :identifier and node.words == [name, "Store"])
    if not is_replaced { @here.caught.push((variable, held)) }
  }

  @block(handler, "body")
  @here.caught.truncate(outer_count)
}

// A cleanup, such as a `finally` block, is built once. Each way into it records what's to happen
// afterward, and only the matching way out can then be taken.
fn Builder.begin_cleanup(edit self) {
  (landing, entry, pending) = (@point(), @point(), @temporary())
  @here.frames.push(:cleanup(Cleanup { landing, entry, pending, drop: @later_temporaries() }))
}

fn Builder.end_cleanup(edit self, line: Int) -> Cleanup {
  some(:cleanup(cleanup)) = @here.frames.pop() else panic("frames are pushed and popped in pairs")
  @link(cleanup.entry, line, :defer(cleanup.pending, :going_on))
  @at = cleanup.landing
  @link(cleanup.entry, line, :hold(cleanup.pending))
  @at = cleanup.entry
  @emit(line, cleanup.drop)
  cleanup
}

fn Builder.resume_after(edit self, cleanup: Cleanup, line: Int) {
  end = @at
  @link(@landing(), line, :resume_raising(cleanup.pending))
  for jump in cleanup.jumps {
    @emit(line, :resume(cleanup.pending, jump))
    @jump(jump)
    @at = end
  }

  @emit(line, :resume(cleanup.pending, :going_on))
}

// What a handler for this catches. Python doesn't let its tuple hold another, except by a `*`.
fn ScriptFacts.classes_of(self, handled: Node) -> List<Class> {
  var classes = List<Class>(), seen = Set<Int>(), waiting: List<Node> = [handled]
  while waiting.pop() is some(next) {
    node = @written_out(next)
    if not seen.add(node.id) { continue }
    match node.kind {
      :starred => waiting.extend(node.children)
      :bin_op if node.word() == "Add" => waiting.extend(node.children)
      :tuple => for item in node.children {
        if item.kind == :starred {
          waiting.push(item)
        } else {
          classes.push(@class_of(@written_out(item)))
        }
      }
      else => classes.push(@class_of(node))
    }
  }

  classes
}

// A name that the script binds just once stands for what it was given.
fn ScriptFacts.written_out(self, expression: Node) -> Node {
  var node = expression, seen = Set<Slot>()
  while @names.variable_of(node) is some(slot) {
    [:assigned(value) | :item(value)] = @names.variables[slot.number].sources else break
    if not seen.add(slot) { break }
    node = value
  }

  node
}

// The lineage is empty if this isn't known to be a class.
fn ScriptFacts.class_of(self, node: Node) -> Class {
  var class = Class { lineage: [], is_complete: true }, waiting: List<Node> = [node]
  while waiting.pop() is some(next) {
    match @meanings_of(next) {
      [:external(name)] => {
        external = thrown.external_class(name)
        class.lineage.append(external.lineage)
        if not external.is_complete { class.is_complete = false }
      }
      [:class(unit)] => if not class.lineage.has("#{Int(unit)}") {
        class.lineage.push("#{Int(unit)}")
        waiting.append(@names.units[unit].node.all("bases"))
      }
      else => class.is_complete = false
    }
  }

  class
}
