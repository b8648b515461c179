part of flow

// The value of an expression whose parts have been worked out. If the same expression was worked
// out earlier from the same variables, as `args.output` often is, it has the same value.
fn Builder.recalled(edit self, node: Node) -> Slot {
  formula = @formula_of(node) else return @unknown(node.line)
  @recall(node.line, formula)
}

fn Builder.recall(edit self, line: Int, take formula: Formula, is_volatile: Bool = false) -> Slot {
  slot = @temporary()
  @emit(line, :recall(slot, formula, is_volatile))
  slot
}

// It's none if the expression can't be expected to give the same value twice. A volatile formula
// will only probably do so, as `os.path.exists(p)` will. That's not so of a loop's test, or a read.
fn Builder.formula_of(edit self, node: Node, is_volatile: Bool = false) -> Formula? {
  if @script.names.variable_of(node) is some(slot) { return terms.of_variable(slot) }
  if is_volatile { return @new_formula(node, is_volatile) }

  // Each level of a deep expression asks about all that's below it, and has to share those terms.
  if @here.formulas.get(node.id) is some(known) { return known }
  formula = @new_formula(node, is_volatile)
  @here.formulas[node.id] = formula
  formula
}

fn Builder.new_formula(edit self, node: Node, is_volatile: Bool) -> Formula? {
  match node.kind {
    :subscript if @script.index_of(node) is some(index) => {
      whole = try @formula_of(node.child("value"), is_volatile)
      return Formula { ..whole, term: Frozen.of(:item(index, whole.term)) }
    }
    :call => if not @script.is_computation(node) {
      is_fresh = @here.is_in_loop_test or library.takes_input(node.child("func").word())
      if is_fresh or not is_volatile { return none }
    }
    // Each has variables of its own, so it's known by what it goes through.
    :list_comp | :set_comp | :dict_comp | :generator_exp if is_volatile => {
      items = try @formula_of(node.child("generators").child("iter"), is_volatile)
      return Formula { ..items, term: Frozen.of(:each(items.term)) }
    }
    :identifier | :constant | :attribute | :subscript | :slice | :bin_op | :unary_op | :compare
      | :tuple | :keyword => {}
    :named_expr | :lambda | :await | :yield | :yield_from => return none
    else => if not is_volatile { return none }
  }

  var children = List<(Text, Term)>(), inputs = List<Slot>(), members = List<Member>()
  if aliases.member_of(node) is some(member) { members.push(member) }
  for child in node.children {
    part = try @formula_of(child, is_volatile)
    children.push((child.field, part.term))
    inputs.extend(part.inputs)
    members.extend(part.members)
  }

  Formula { term: Frozen.of(expression_of(node, children)), inputs, members }
}

// A target is the same expression as a lookup of it, so the word that tells them apart is left out.
fn expression_of(node: Node, take children: List<(Text, Term)>) -> Expression {
  match (node.kind, node.words) {
    (:constant, ["str", text]) => :string(text)
    (:constant, ["int", digits]) => :integer(digits)
    (:constant, _) => :syntax(:constant, node.words, [])
    (:attribute, _) => :attribute(node.words.first_where(is_not_context) else "", children[0].1)
    else => :syntax(node.kind, node.words.filter(is_not_context), children)
  }
}

fn is_not_context(word: Text) -> Bool { word is not "Load" | "Store" | "Del" }

fn ScriptFacts.is_computation(self, call: Node) -> Bool {
  callee = call.child("func")
  if @external_name(callee) is some(name) and library.behavior(name) is some(behavior) {
    return behavior is :computes | :converts
  }

  callee.kind == :attribute and @method_behavior(call) is some(:computes | :converts)
}

// The result of comparing two values, in one standard form. `b != a` gives that of `a == b`, and
// `a >= b` that of `a < b`, so the caller has to negate those.
fn Builder.compared(edit self, operator: Str, left: Node, right: Node) -> Slot {
  is_volatile = @formula_of(left) is none or @formula_of(right) is none
  first = @formula_of(left, is_volatile) else return @unknown(left.line)
  second = @formula_of(right, is_volatile) else return @unknown(left.line)

  relation = relation_of(operator)
  is_swapped =
    operator is "Gt" | "LtE" or (relation is :equal | :same and sort_key(second) < sort_key(first))
  (a, b) = if is_swapped { (second, first) } else { (first, second) }
  var formula = terms.of_comparison(relation, a, b)
  if relation == :within and left.string() is some(key) { formula.members.push(:key(key)) }
  @recall(left.line, formula, is_volatile)
}

// A `case` is no operator of Python's, and is given as "Matches".
fn relation_of(operator: Str) -> Relation {
  match operator {
    "Lt" | "Gt" | "LtE" | "GtE" => :less
    "Eq" | "NotEq" => :equal
    "Is" | "IsNot" => :same
    "In" | "NotIn" => :within
    "Matches" => :matches
    else => panic("Python has no other comparisons")
  }
}

fn sort_key(formula: Formula) -> (Text, List<Int>) {
  (terms.sort_key(formula.term), formula.inputs.map(slot => slot.number))
}

// Forks by a test of an expression's value. A route on which a volatile one disagrees with itself
// is only a doubt.
fn Builder.test_value(edit self, operand: Operand, test: Test, yes: Point, no: Point) {
  line = operand.node.line
  earlier =
    @recalled_if_volatile(operand.node) else return @fork(line, operand.value, test, yes, no)
  start = @at
  for (holds, end) in [(true, yes), (false, no)] {
    @at = start
    @emit(line, :assume(operand.value, Fact { test, holds }))
    @link(end, line, :assume(earlier, Fact { test, holds }))
  }

  @at = @point()
}

fn Builder.recalled_if_volatile(edit self, node: Node) -> Slot? {
  if @formula_of(node) is not none { return none }
  @recall(node.line, try @formula_of(node, true), is_volatile: true)
}

// The value of `len(x)`, a test of which may say something of x.
fn Builder.length(edit self, call: Node, measured: Argument) -> Slot {
  is_kept = @script.may_be_collection(measured.node)
  if is_kept {
    @may_raise_if_expected_past(call.line, :keeping(:is_other_than_keeper(measured.value)))
  } else {
    @may_raise_if_expected(call.line)
  }

  subject = @recalled_if_volatile(measured.node) else measured.value
  length = @recalled(call)
  @emit(call.line, :record(terms.of_length(subject), length))
  if is_kept {
    @keeping(call.line, :measure(length, measured.value))
    @emit(call.line, :assume(length, Fact { test: :same(:null), holds: false }))
  }

  length
}

// Records that an object may have been changed in place.
fn Builder.disturb(edit self, object: Node, value: Slot, change: Disturbance) {
  @emit(object.line, :disturb(value, change))
  if object.kind == :identifier { return }
  formula = @formula_of(object) else return
  if formula.inputs.first() is some(root) {
    @emit(object.line, :disturb(root, :part(formula.term)))
  }
}

// Call this where a store, a call or a `with` may take effect.
fn Builder.note_changes(edit self, node: Node) {
  @upset(node.line, copy (@script.changes.at_node.get(node.id) else return))
}

fn Builder.upset(edit self, line: Int, take upsets: List<Frozen<Upset>>) {
  if not upsets.is_empty() { @emit(line, :upset(upsets)) }
}

// Any function may empty or fill an argument that was made as a collection.
fn Builder.disturb_argument(edit self, argument: Argument) {
  node = argument.node
  is_collection = @script.names.variable_of(node) is some(slot)
    and @script.names.variables[slot.number].sources.any(
      source => source is :assigned(value) and makes_collection(value)
    )
  @disturb(node, argument.value, if is_collection { :contents } else { :part(terms.input()) })
}

// Stores to an attribute or an item.
fn Builder.store_inside(edit self, target: Node, value: Slot) {
  object = target.child("value")
  holder = @value(object)
  @note_changes(target)
  @note_keys_of_store(target)
  if target.kind == :attribute {
    @store_attribute(target, holder, value)
  } else {
    @escape(target.child("slice"), in_collection)
    @disturb(object, holder, :contents)
    @store_item(target, holder, value)
  }

  formula = @formula_of(target) else return
  if formula.inputs.first() is some(root) {
    @emit(target.line, :disturb(root, :part(formula.term)))
  }

  @emit(target.line, :record(formula, value))
}

// Any other code may run here.
fn Builder.wait(edit self, line: Int) { @upset(line, copy @script.changes.while_waiting) }
