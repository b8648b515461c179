part of flow

// A call of a followed class is one of its __init__, which makes `self` and returns it.
fn Builder.construct(edit self, call: Node, class: UnitId) -> Slot {
  if @script.names.method(class, "__init__") is some(unit) {
    return @helper_call(call, Helper { unit, is_bound: true })
  }

  arguments = @arguments(call)
  object = @unknown_call(call, arguments)
  @make_object(call.line, object, class)
  object
}

// The `self` of a followed class's __init__, and that class.
fn Builder.made_by(self, unit: UnitId) -> (Slot, UnitId)? {
  if not @graph.is_constructor(@script.names, unit) { return none }
  first = try @script.names.units[unit].parameter_for(0, none)
  (try @script.names.slot(first, first.word()), try @script.names.units[unit].parent)
}

// It starts with its class's constants, such as `is_closed = False`.
fn Builder.make_object(edit self, line: Int, object: Slot, class: UnitId) {
  @keeping(line, :make(object, :object(class)))
  for (name, value) in copy @graph.shape(class).defaults {
    constant = @constant(line, @script.constant_of(value) else continue)
    @emit(line, :record(terms.of_attribute(object, name), constant))
  }
}

fn Builder.keeping(edit self, line: Int, take keeping: Keeping) { @emit(line, :keeping(keeping)) }

// The followed classes that the expression may be an object of.
fn ScriptFacts.classes_in(self, node: Node) -> List<UnitId> {
  if @classes.is_empty() { return [] }
  @sorts_of(node)
    .filter_map(sort => if sort is :object(class) and @classes.has(class) { class } else { none })
}

// Such a value's `.file` or `.closed` is an attribute like any other, and not a file's.
fn ScriptFacts.is_only_object(self, node: Node) -> Bool {
  not @classes_in(node).is_empty() and not @sorts_of(node).has(:file)
}

fn ScriptFacts.is_kept_attribute(self, attribute: Node) -> Bool {
  @kept_names.has(attribute.word())
}

// Call this for each lookup or call of an attribute that isn't followed.
fn Builder.use_member(edit self, line: Int, object: Slot, name: Str) {
  is_used = (not @script.classes.is_empty()
      and (@script.names.has_member(name) or name.ends_with("__")))
    or (not @script.collections.is_empty() and library.is_collection_member(name))
  if is_used { @keeping(line, :use_member(object, name, [])) }
}

fn Builder.expose(edit self, line: Int, value: Slot, why: Str) {
  if not @script.classes.is_empty() or not @script.collections.is_empty() {
    @keeping(line, :expose(value, why))
  }
}

fn Builder.store_attribute(edit self, target: Node, object: Slot, value: Slot) {
  (line, why) = (target.line, "it's stored in the attribute .{target.word()}")
  @use_member(line, object, target.word())
  if not @script.is_kept_attribute(target) {
    @emit(line, :escape(value, why))
    return @may_raise_if_expected(line)
  }

  @keeping(line, :replace(object, :attribute(target.word()), spelling(target)))
  is_own = classes.owner_of(@script.names, target) is some(class)
    and @script.classes.get(class)?.kept.has(target.word()) == true
  if is_own {
    @keep(line, Store {
      keeper: object,
      part: :attribute(target.word()),
      value,
      name: spelling(target.child("value")),
      why,
    })
  } else {
    @emit(line, :escape(value, why))
  }

  @may_raise_if_expected_past(line, :keeping(:is_other_than_keeper(object)))
}

// A trail only shows the store that takes its own file.
fn Builder.keep(edit self, line: Int, store: Store) {
  after = @point()
  @link(after, line, :keeping(:keep(store)), :keeps)
  @link(after, line, :keeping(:fail_to_keep(store)))
  @at = after
}

// The followed methods that this name may stand for on the expression's value.
fn ScriptFacts.methods_of(self, object: Node, name: Str, is_awaited: Bool) -> List<Method> {
  @classes_in(object).filter_map(class => {
    unit = try @names.method(class, name)
    is_plain =
      @runs_at_once(unit, is_awaited) and @names.units[unit].parameter_for(0, none) is not none
    if is_plain { Method { class, name } } else { none }
  })
}

fn Builder.methods_called_by(self, call: Node) -> List<Method> {
  callee = call.child("func")
  if callee.kind != :attribute or call.is_spread() { return [] }
  @script.methods_of(callee.child("value"), callee.word(), @here.awaited == call.id)
}

// A call whose receiver's class is only known on a route.
fn Builder.object_call(edit self, call: Node, object: Slot, methods: [Method]) -> Slot {
  (callee, arguments) = (call.child("func"), @arguments(call))
  (result, after, first) = (@temporary(), @point(), @graph.edges.size)
  receiver = Argument { keyword: none, node: callee.child("value"), value: object }
  @dispatch(call, callee.word(), methods, [receiver] + arguments, result, after)

  @here.worked_out[call.id] = arguments
  other = @call_by_name(call, object)
  _ = @here.worked_out.swap_remove(call.id)
  @emit(call.line, :assign(result, other))
  @join(after)
  @mark_dispatched(first)
  result
}

// Calls each method on the routes where it's the receiver's, and goes on with the other routes.
fn Builder.dispatch(
  edit self,
  node: Node,
  name: Str,
  methods: [Method],
  given: [Argument],
  result: Slot,
  after: Point,
) {
  (start, first, object) = (@at, @graph.edges.size, given[0].value)
  for method in methods {
    @keeping(node.line, :dispatch(object, name, method))
    @emit(node.line, :assume(object, Fact { test: :is_stream, holds: false }))
    unit = @script.names.method(method.class, method.name) else panic("methods_of found it")
    is_static = names.is_decorated_as(@script.names.units[unit].node, "staticmethod")
    var passed = copy given[if is_static { 1 } else { 0 }..]
    if library.is_with_method(name) {
      // Python itself gives these, so one that goes to *args takes nothing out of sight.
      wanted = if name == method.name { passed.size } else { 1 }
      passed.truncate(min(wanted, @script.names.units[unit].positional_parameters().size))
    }

    value = @invoke(node, unit, passed)
    @link(after, node.line, :assign(result, value))
    @at = start
  }

  @mark_dispatched(first)
  @keeping(node.line, :use_member(object, name, copy methods))
}

fn Builder.mark_dispatched(edit self, first: Int) {
  for number in first..@graph.edges.size {
    if @graph.edges[number].action is :enter(_) | :open(_, _) {
      @graph.dispatched.add(EdgeId.at(@graph.edges, number))
    }
  }
}

// What a `with` gets from a manager that may be a followed object.
fn Builder.enter_object(edit self, manager: Operand, is_async: Bool) -> Slot {
  (name, given, after) = (if is_async { "__aenter__" } else { "__enter__" }, @temporary(), @point())
  receiver = Argument { keyword: none, node: manager.node, value: manager.value }
  @dispatch(
    manager.node,
    name,
    @script.methods_of(manager.node, name, is_async),
    [receiver],
    given,
    after,
  )
  @emit(manager.node.line, :wrap(given, manager.value))
  @join(after)
  given
}

fn Builder.exit_object(edit self, manager: Operand, is_async: Bool, pending: Slot) {
  (node, name) = (manager.node, if is_async { "__aexit__" } else { library.with_exit })
  methods = @script.methods_of(node, name, is_async) + @script.methods_of(node, "close", false)
  receiver = Argument { keyword: none, node, value: manager.value }
  detail = Argument { ..receiver, value: @exception_detail(node.line, pending) }
  (result, after) = (@temporary(), @point())
  @here.finally_depth += 1
  @dispatch(node, name, methods, [receiver, detail, detail, detail], result, after)
  @here.finally_depth -= 1
  @emit(node.line, :close(manager.value, library.with_exit))
  @join(after)
}

// A value that's true if an exception led into this cleanup, and None if not.
fn Builder.exception_detail(edit self, line: Int, pending: Slot) -> Slot {
  (detail, calm, after) = (@temporary(), @point(), @point())
  for jump in Jump.all { @link(calm, line, :resume(pending, jump)) }
  @emit(line, :resume_raising(pending))
  @emit(line, :hold(pending))
  @emit(line, :fresh(detail))
  @link(after, line, :assume(detail, Fact { test: :is_true, holds: true }))
  @at = calm
  @link(after, line, :constant(detail, :null))
  @at = after
  detail
}
