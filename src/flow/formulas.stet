part of flow

// The value of an expression whose parts have been worked out. If the same expression was worked
// out earlier from the same variables, as `args.output` often is, it has the same value.
fn Builder.recalled(edit self, node: Node, is_volatile: Bool = false) -> Slot {
  formula = @formula_of(node, is_volatile) else return @unknown(node.line)
  @recall(node.line, formula, is_volatile)
}

fn Builder.recall(edit self, line: Int, take formula: Formula, is_volatile: Bool = false) -> Slot {
  slot = @temporary()
  @emit(line, :recall(slot, formula, is_volatile))
  slot
}

fn Builder.formula_of(self, node: Node, allows_any_call: Bool = false) -> Formula? {
  var formula = Formula { shape: "", inputs: [] }
  if @add_to_formula(edit formula, node, allows_any_call) { formula } else { none }
}

// Returns false if the expression can't be expected to give the same value twice.
fn Builder.add_to_formula(self, edit formula: Formula, node: Node, allows_any_call: Bool) -> Bool {
  match node.kind {
    :identifier => if @names.slot(node, node.word()) is some(slot) {
      formula.shape.add(graph.any_input)
      formula.inputs.push(slot)
      return true
    }
    :subscript if @index_of(node) is some(index) => {
      formula.shape.add(item_prefix(index))
      return @add_to_formula(edit formula, node.child("value"), allows_any_call)
    }
    :call => if not allows_any_call and not @is_computation(node) { return false }
    :constant | :attribute | :subscript | :slice | :bin_op | :unary_op | :compare | :tuple
      | :keyword => {}
    else => return false
  }

  words = if node.kind == :constant {
    node.words
  } else {
    node.words.filter(word => word is not "Load" | "Store" | "Del")
  }

  formula.shape.add("{node.kind.class} {words.join(" ")}(")
  for child in node.children {
    formula.shape.add(" {child.field}=")
    if not @add_to_formula(edit formula, child, allows_any_call) { return false }
  }

  formula.shape.add(")")
  true
}

fn Builder.is_computation(self, call: Node) -> Bool {
  callee = call.child("func")
  if @meanings.external_name(@names, callee) is some(name)
      and library.behavior(name) is some(behavior) {
    return behavior is :computes | :converts
  }

  callee.kind == :attribute and @method_behavior(call) is some(:computes | :converts)
}

// The result of comparing two values, in one standard form. `b != a` gives that of `a == b`, and
// `a >= b` that of `a < b`, so the caller has to negate those.
fn Builder.compared(edit self, operator: Str, left: Operand, right: Operand) -> Slot {
  (some(first), some(second)) =
    (@formula_of(left.node), @formula_of(right.node)) else return @unknown(left.node.line)

  is_swapped = operator is "Gt" | "LtE"
    or (operator is "Eq" | "NotEq" | "Is" | "IsNot" and sort_key(second) < sort_key(first))
  (a, b) = if is_swapped { (second, first) } else { (first, second) }
  name = if operator is "Lt" | "Gt" | "LtE" | "GtE" { "Lt" } else { operator.replace("Not", "") }
  @recall(left.node.line, Formula {
    shape: "{name} {a.shape} {b.shape}",
    inputs: a.inputs + b.inputs,
  })
}

fn sort_key(formula: Formula) -> (Text, List<Int>) {
  (formula.shape, formula.inputs.map(slot => slot.number))
}

// A call that's tested twice, as `os.path.exists(p)` may be, will probably agree with itself. So
// a route on which it doesn't is only a doubt. That's not so of a loop's test, or of a read.
fn Builder.test_call(edit self, call: Node, yes: Point, no: Point) {
  value = @value(call)
  name = call.child("func").word()
  if @is_in_loop_test or @is_computation(call) or library.takes_input(name) {
    return @fork(call.line, value, :is_true, yes, no)
  }

  earlier = @recalled(call, is_volatile: true)
  start = @at
  for (holds, end) in [(true, yes), (false, no)] {
    @at = start
    @emit(call.line, :assume(value, Fact { test: :is_true, holds }))
    @link(end, call.line, :assume(earlier, Fact { test: :is_true, holds }))
  }

  @at = @point()
}

// Records that an object may have been changed in place.
fn Builder.disturb(edit self, object: Node, value: Slot, change: Change) {
  @emit(object.line, :disturb(value, change))
  if object.kind == :identifier { return }
  formula = @formula_of(object) else return
  if formula.inputs.first() is some(root) {
    @emit(object.line, :disturb(root, :part(formula.shape)))
  }
}

// A function is taken not to empty or fill an argument, unless that was made as a collection.
fn Builder.disturb_argument(edit self, argument: Argument) {
  node = argument.node
  is_collection = node.kind == :identifier
    and @names.slot(node, node.word()) is some(slot)
    and @names.variables[slot.number].sources.any(
      source => source is :assigned(value) and makes_collection(value)
    )
  @disturb(node, argument.value, if is_collection { :contents } else { :part(graph.any_input) })
}

fn makes_collection(node: Node) -> Bool {
  node.kind is :list | :dict | :set | :list_comp | :dict_comp | :set_comp
    or (node.kind == :call
      and library.is_among(node.child("func").word(), "list dict set deque defaultdict"))
}

// Stores to an attribute or an item.
fn Builder.store_inside(edit self, target: Node, value: Slot) {
  object = target.child("value")
  holder = @value(object)
  if target.kind == :subscript {
    _ = @value(target.child("slice"))
    @disturb(object, holder, :contents)
  }

  place = if target.kind == :attribute { "the attribute .{target.word()}" } else { "a collection" }
  @emit(target.line, :escape(value, "it's stored in {place}"))
  @may_raise_if_expected(target.line)

  formula = @formula_of(target) else return
  if formula.inputs.first() is some(root) {
    @emit(target.line, :disturb(root, :part(formula.shape)))
  }

  @emit(target.line, :record(formula, value))
}
