part of flow

// The value of an expression whose parts have been worked out. If the same expression was worked
// out earlier from the same variables, as `args.output` often is, it has the same value.
fn Builder.recalled(edit self, node: Node) -> Slot {
  formula = @formula_of(node) else return @unknown(node.line)
  @recall(node.line, formula)
}

fn Builder.recall(edit self, line: Int, take formula: Formula, is_volatile: Bool = false) -> Slot {
  slot = @temporary()
  @emit(line, :recall(slot, formula, is_volatile))
  slot
}

fn Builder.formula_of(self, node: Node, is_volatile: Bool = false) -> Formula? {
  var formula = Formula { shape: "", inputs: [] }
  if @add_to_formula(edit formula, node, is_volatile) { formula } else { none }
}

// Returns false if the expression can't be expected to give the same value twice. A volatile
// formula will only probably do so, as `os.path.exists(p)` will. That's not so of a loop's test, or
// a read.
fn Builder.add_to_formula(self, edit formula: Formula, node: Node, is_volatile: Bool) -> Bool {
  match node.kind {
    :identifier => if @names.slot(node, node.word()) is some(slot) {
      formula.shape.add(graph.any_input)
      formula.inputs.push(slot)
      return true
    }
    :subscript if @index_of(node) is some(index) => {
      formula.shape.add(item_prefix(index))
      return @add_to_formula(edit formula, node.child("value"), is_volatile)
    }
    :call => if not @is_computation(node) {
      is_fresh = @is_in_loop_test or library.takes_input(node.child("func").word())
      if is_fresh or not is_volatile { return false }
    }
    // Each has variables of its own, so it's known by what it goes through.
    :list_comp | :set_comp | :dict_comp | :generator_exp if is_volatile => {
      formula.shape.add("each of ")
      return @add_to_formula(edit formula, node.child("generators").child("iter"), is_volatile)
    }
    :constant | :attribute | :subscript | :slice | :bin_op | :unary_op | :compare | :tuple
      | :keyword => {}
    :named_expr | :lambda | :await | :yield | :yield_from => return false
    else => if not is_volatile { return false }
  }

  words = if node.kind == :constant {
    node.words
  } else {
    node.words.filter(word => word is not "Load" | "Store" | "Del")
  }

  if aliases.member_of(node) is some(member) { formula.members.push(member) }
  formula.shape.add("{node.kind.class} {words.join(" ")}(")
  for child in node.children {
    formula.shape.add(" {child.field}=")
    if not @add_to_formula(edit formula, child, is_volatile) { return false }
  }

  formula.shape.add(")")
  true
}

// What `add_to_formula` makes of `object.name`.
fn attribute_formula(object: Slot, name: Str) -> Formula {
  Formula {
    shape: "Attribute {name}( value={graph.any_input})",
    inputs: [object],
    members: [:attribute(name)],
  }
}

fn Builder.is_computation(self, call: Node) -> Bool {
  callee = call.child("func")
  if @meanings.external_name(@names, callee) is some(name)
      and library.behavior(name) is some(behavior) {
    return behavior is :computes | :converts
  }

  callee.kind == :attribute and @method_behavior(call) is some(:computes | :converts)
}

// The result of comparing two values, in one standard form. `b != a` gives that of `a == b`, and
// `a >= b` that of `a < b`, so the caller has to negate those.
fn Builder.compared(edit self, operator: Str, left: Node, right: Node) -> Slot {
  is_volatile = @formula_of(left) is none or @formula_of(right) is none
  first = @formula_of(left, is_volatile) else return @unknown(left.line)
  second = @formula_of(right, is_volatile) else return @unknown(left.line)

  is_swapped = operator is "Gt" | "LtE"
    or (operator is "Eq" | "NotEq" | "Is" | "IsNot" and sort_key(second) < sort_key(first))
  (a, b) = if is_swapped { (second, first) } else { (first, second) }
  name = if operator is "Lt" | "Gt" | "LtE" | "GtE" { "Lt" } else { operator.replace("Not", "") }
  var members = a.members + b.members
  if name == "In" and left.string() is some(key) { members.push(:key(key)) }
  formula = Formula { shape: "{name} {a.shape} {b.shape}", inputs: a.inputs + b.inputs, members }
  @recall(left.line, formula, is_volatile)
}

fn sort_key(formula: Formula) -> (Text, List<Int>) {
  (formula.shape, formula.inputs.map(slot => slot.number))
}

// Forks by a test of an expression's value. A route on which a volatile one disagrees with itself
// is only a doubt.
fn Builder.test_value(edit self, operand: Operand, test: Test, yes: Point, no: Point) {
  line = operand.node.line
  earlier =
    @recalled_if_volatile(operand.node) else return @fork(line, operand.value, test, yes, no)
  start = @at
  for (holds, end) in [(true, yes), (false, no)] {
    @at = start
    @emit(line, :assume(operand.value, Fact { test, holds }))
    @link(end, line, :assume(earlier, Fact { test, holds }))
  }

  @at = @point()
}

fn Builder.recalled_if_volatile(edit self, node: Node) -> Slot? {
  if @formula_of(node) is not none { return none }
  @recall(node.line, try @formula_of(node, true), is_volatile: true)
}

// The value of `len(x)`, a test of which may say something of x.
fn Builder.length(edit self, call: Node, measured: Argument) -> Slot {
  is_kept = @may_be_collection(measured.node)
  if is_kept {
    @may_raise_if_expected_past(call.line, :keeping(:is_other_than_keeper(measured.value)))
  } else {
    @may_raise_if_expected(call.line)
  }

  subject = @recalled_if_volatile(measured.node) else measured.value
  length = @recalled(call)
  @emit(call.line, :record(Formula { shape: graph.length_shape, inputs: [subject] }, length))
  if is_kept {
    @keeping(call.line, :measure(length, measured.value))
    @emit(call.line, :assume(length, Fact { test: :same(:null), holds: false }))
  }

  length
}

// Records that an object may have been changed in place.
fn Builder.disturb(edit self, object: Node, value: Slot, change: Disturbance) {
  @emit(object.line, :disturb(value, change))
  if object.kind == :identifier { return }
  formula = @formula_of(object) else return
  if formula.inputs.first() is some(root) {
    @emit(object.line, :disturb(root, :part(formula.shape)))
  }
}

// Call this where a store, a call or a `with` may take effect.
fn Builder.note_changes(edit self, node: Node) {
  @upset(node.line, copy (@changes.at_node.get(node.id) else return))
}

fn Builder.upset(edit self, line: Int, take upsets: List<Frozen<Upset>>) {
  if not upsets.is_empty() { @emit(line, :upset(upsets)) }
}

// Any function may empty or fill an argument that was made as a collection.
fn Builder.disturb_argument(edit self, argument: Argument) {
  node = argument.node
  is_collection = @names.variable_of(node) is some(slot)
    and @names.variables[slot.number].sources.any(
      source => source is :assigned(value) and makes_collection(value)
    )
  @disturb(node, argument.value, if is_collection { :contents } else { :part(graph.any_input) })
}

// Stores to an attribute or an item.
fn Builder.store_inside(edit self, target: Node, value: Slot) {
  object = target.child("value")
  holder = @value(object)
  @note_changes(target)
  @note_keys_of_store(target)
  if target.kind == :attribute {
    @store_attribute(target, holder, value)
  } else {
    @escape(target.child("slice"), in_collection)
    @disturb(object, holder, :contents)
    @store_item(target, holder, value)
  }

  formula = @formula_of(target) else return
  if formula.inputs.first() is some(root) {
    @emit(target.line, :disturb(root, :part(formula.shape)))
  }

  @emit(target.line, :record(formula, value))
}

// Any other code may run here.
fn Builder.wait(edit self, line: Int) { @upset(line, copy @changes.while_waiting) }
