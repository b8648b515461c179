part of flow

// What a context manager does with an exception from its block.
type Swallows = nothing | these(List<Class>) | perhaps

// Each item of a `with` is like a `try` whose `finally` calls the manager's __exit__.
fn Builder.with_statement(edit self, node: Node) {
  stack_count = @here.exit_stacks.size
  var entered = List<(Node, Operand, Swallows)>()
  is_async = node.kind == :async_with
  for item in node.all("items") {
    expression = item.child("context_expr")
    (value, manager) = (@value(expression), @temporary())
    @emit(expression.line, :assign(manager, value))
    operand = Operand { node: expression, value: manager }
    from_object: Slot? = if @script.classes_in(expression).is_empty() {
      @use_member(expression.line, manager, "__exit__")
      none
    } else {
      @enter_object(operand, is_async)
    }

    @note_changes(item)
    swallows = @script.swallowed_by(expression)
    if swallows is not :nothing { @here.frames.push(:handlers(@point())) }
    @begin_cleanup()
    entered.push((item, operand, swallows))

    target = item.optional("optional_vars") else continue
    given = from_object else @temporary()
    if from_object is none {
      @emit(expression.line, @script.entering(expression, given, manager))
    }

    @mark_entered(expression, given)
    @store(target, given)
    @mark_unpacked(expression, target)
    if @script.is_exit_stack(expression)
        and target.kind == :identifier
        and not is_replaced_in(node, target)
        and not @script.may_be_emptied(node, target) {
      @here.exit_stacks.push(@variable(target, target.word()))
    }
  }

  @block(node, "body")
  @here.exit_stacks.truncate(stack_count)

  for (item, manager, swallows) in reverse entered {
    cleanup = @end_cleanup(node.line)
    if @script.classes_in(manager.node).is_empty() {
      @emit(node.line, :close(manager.value, library.with_exit))
    } else {
      @exit_object(manager, is_async, cleanup.pending)
    }

    @note_changes(item)
    @resume_after(cleanup, node.line)
    if swallows is not :nothing { @swallow(node.line, swallows) }
  }
}

// What entering a manager returns. For a closing(), that's just what it was given.
fn ScriptFacts.entering(self, manager: Node?, to: Slot, from: Slot) -> Action {
  is_closing =
    manager?.optional("func") is some(callee) and @external_name(callee) == "contextlib.closing"
  if is_closing { :assign(to, from) } else { :wrap(to, from) }
}

fn Builder.swallow(edit self, line: Int, swallows: Swallows) {
  some(:handlers(landing)) = @here.frames.pop() else panic("frames are pushed and popped in pairs")
  (after, held) = (@point(), @temporary())
  @go(after)

  @at = landing
  @emit(line, :hold(held))
  if swallows is :these(classes) {
    @link(after, line, :matches(held, classes, true), :is_caught)
    @emit(line, :matches(held, classes, false), :misses_handler)
  } else {
    @emit(line, :doubt("the context manager may swallow an exception"))
    @link(after, line, :nothing, :is_caught)
  }

  @pass_up(line, held)
  @at = after
}

// An imported manager other than `suppress` is taken to let exceptions through.
fn ScriptFacts.swallowed_by(self, manager: Node) -> Swallows {
  if @classes_in(manager).any(class => @names.units[class].node.children.any(is_swallowing_exit)) {
    return :perhaps
  }

  if manager.kind != :call { return :nothing }
  callee = manager.child("func")
  if callee.word().starts_with("assertRaises") { return :perhaps }

  match @meanings_of(callee) {
    [:external("contextlib.suppress")] =>
      :these(manager.all("args").flat_map(given => @classes_of(given)))
    [:external("pytest.raises")] => :perhaps
    [:function(unit)] if has_node(@names.units[unit].node, node => node.kind == :except_handler) =>
      :perhaps
    [:class(unit)] if @names.units[unit].node.children.any(is_swallowing_exit) => :perhaps
    else => :nothing
  }
}

fn is_swallowing_exit(method: Node) -> Bool {
  method.word() is "__exit__" | "__aexit__"
    and has_node(
      method,
      node => node.kind == :return_stmt
        and node.children.any(value => value.word() is not "False" | "None"),
    )
}

fn ScriptFacts.is_exit_stack(self, manager: Node) -> Bool {
  manager.kind == :call
    and @external_name(manager.child("func")) is some(name)
    and library.is_exit_stack(name)
}

fn is_replaced_in(statement: Node, target: Node) -> Bool {
  has_node(
    statement,
    node => node.kind == :identifier and node.words == target.words and node.id != target.id,
  )
}

// A stack can be emptied in its own `with`, or by a function of the script that it's passed to.
fn ScriptFacts.may_be_emptied(self, statement: Node, stack: Node) -> Bool {
  is_passed_on = has_node(
    statement,
    node => node.kind is :call | :keyword
      and node.children.any(child => child.kind == :identifier and child.word() == stack.word()),
  )

  searched = if is_passed_on { @names.units[0].node } else { statement }
  searched.has_word("pop_all")
}

fn Builder.enter_context(edit self, node: Node, stack: Slot) -> Slot {
  (line, arguments) = (node.line, @arguments(node))
  manager = arguments.first()?.value else @unknown(line)
  @expose(line, manager, "it's given to an ExitStack")
  (start, result, after) = (@at, @temporary(), @point())

  // No stack closes what a `with` wouldn't, such as a connection. That just comes back.
  @emit(line, :outlasts_with(manager, true))
  @link(after, line, :assign(result, manager))
  @at = start
  @emit(line, :outlasts_with(manager, false))

  // An enclosing `with` is sure to close what its stack is given, so that counts as closing it.
  if @here.exit_stacks.has(stack) {
    @emit(line, :close(manager, library.with_exit))
  } else {
    @disturb(node.child("func").child("value"), stack, :contents)
    @pass_away(node, arguments)
  }

  @may_raise(line)
  entering = @script.entering(arguments.first()?.node, result, manager)
  @emit(line, if @here.exit_stacks.has(stack) { entering } else { :fresh(result) })
  if arguments.first() is some(given) { @mark_entered(given.node, result) }
  @join(after)
  result
}

// What such a function yields is only lent to a `with` block, and is still its own to close.
fn Builder.is_context_manager(self) -> Bool {
  @script.names.units[@here.unit].node.all("decorator_list").any(decorator => {
    @script.external_name(decorator) is some(name) and library.is_manager_decorator(name)
  })
}

fn has_node(root: Node, is_wanted: fn(Node) -> Bool) -> Bool {
  var waiting: List<Node> = [root]
  while waiting.pop() is some(node) {
    if is_wanted(node) { return true }
    waiting.extend(node.children)
  }

  false
}
