part of flow

// A function of this script, about to be called.
data Helper { unit: UnitId, is_bound: Bool }

// The one function that this call can reach, if its body runs when it's called.
fn Builder.helper_of(self, call: Node) -> Helper? {
  helper = match @script.meanings_of(call.child("func")) {
    [:function(unit)] => Helper { unit, is_bound: false }
    [:method(unit)] => Helper { unit, is_bound: true }
    else => return none
  }

  if not call.is_spread() and @script.runs_at_once(helper.unit, @here.awaited == call.id) {
    helper
  } else {
    none
  }
}

fn ScriptFacts.runs_at_once(self, id: UnitId, is_awaited: Bool) -> Bool {
  unit = @names.units[id]
  is_started = unit.node.kind != :async_function_def or is_awaited
  is_started and not unit.is_generator and not is_decorated(unit.node)
}

// A decorator can replace a function with anything.
fn is_decorated(definition: Node) -> Bool {
  definition.all("decorator_list")
    .any(decorator => decorator.word() is not "staticmethod" | "classmethod")
}

fn Builder.helper_call(edit self, node: Node, helper: Helper) -> Slot {
  callee = node.child("func")
  var given = List<Argument>()
  if callee.kind == :attribute {
    receiver = Argument { keyword: none, node: callee.child("value"), value: @object_of(callee) }
    if helper.is_bound { given.push(receiver) }
  } else if helper.is_bound {
    given.push(Argument { keyword: none, node: callee, value: @unknown(node.line) })
  }

  given.append(@arguments(node))
  @invoke(node, helper.unit, given)
}

// A route goes into the helper if its file is involved, and otherwise passes over it. The edges
// that lead on from there are added once it's known how the helper can end.
fn Builder.invoke(edit self, node: Node, callee: UnitId, given: [Argument]) -> Slot {
  for argument in given { @check_driver(argument.node) }
  bindings = @bind(node, callee, given)
  filled = bindings.filter(pair => @script.filled.has(pair.parameter)).map(pair => pair.argument)
  call = Call {
    written: @script.loggers.written(node),
    callee,
    bindings,
    filled,
    result: @temporary(),
    after: @point(),
    landing: @landing(),
    setting: @setting(),
  }

  entry = @entries[Int(callee)]
  @link(entry, node.line, :enter(call), :calls)
  entering = EdgeId.at(@graph.edges, @graph.edges.size - 1)
  @emit(node.line, :pass_over(entering))
  for argument in given { @disturb_argument(argument) }
  @note_changes(node)
  @graph.passed_calls.push(PassedCall {
    entering,
    call,
    at: @at,
    unit: @here.unit,
    line: node.line,
  })

  @at = call.after
  call.result
}

// Gives every parameter a value. An argument that goes to *args or **options isn't followed.
fn Builder.bind(edit self, call: Node, unit: UnitId, given: [Argument]) -> List<Binding> {
  signature = @script.names.units[unit].node.child("args")
  var values = Map<Int, Slot>()  // by the parameter's node
  for index, argument in given {
    if @script.names.units[unit].parameter_for(index, argument.keyword) is some(found) {
      values[found.id] = argument.value
    } else {
      @pass_away(call, [argument])
    }
  }

  for (parameter, default) in @script.names.units[unit].defaults() {
    if not values.has(parameter.id) and @script.constant_of(default) is some(constant) {
      values[parameter.id] = @constant(call.line, constant)
    }
  }

  signature.children.filter(child => child.kind == :parameter).map(parameter => Binding {
    parameter: @variable(parameter, parameter.word()),
    argument: values.get(parameter.id) else @unknown(call.line),
  })
}
