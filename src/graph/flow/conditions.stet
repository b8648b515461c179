part of flow

// Goes to `yes` or to `no`, by whether the expression is true. Each edge says what it assumes.
fn Builder.branch(edit self, node: Node, yes: Point, no: Point) {
  match node.kind {
    :unary_op if node.word() == "Not" => @branch(node.child("operand"), no, yes)
    :bool_op => {
      for operand in node.children {
        next = @point()
        if node.word() == "And" { @branch(operand, next, no) } else { @branch(operand, yes, next) }
        @at = next
      }

      @go(if node.word() == "And" { yes } else { no })
    }
    :compare => @comparisons(node, yes, no)
    :attribute if @script.is_condition(node) => {
      object = @object_of(node)
      @use_member(node.line, object, "closed")
      @link(yes, node.line, :is_other_than_file(object))
      @go(no)
    }
    :call if @script.is_type_test(node) => @type_test(node, yes, no)
    :call if @script.given_to_bool(node) is some(given) => @branch(given, yes, no)
    else => @test_value(@operand(node), :is_true, yes, no)
  }
}

fn Builder.fork(edit self, line: Int, slot: Slot, test: Test, yes: Point, no: Point) {
  for (holds, to) in [(true, yes), (false, no)] {
    fact = Fact { test, holds }
    is_ruled_out = @constants.get(slot) is some(constant)
      and facts.possibility([Fact { test: :same(constant), holds: true }, fact]) == :impossible
    if not is_ruled_out { @link(to, line, :assume(slot, fact)) }
  }

  @at = @point()
}

fn ScriptFacts.is_condition(self, node: Node) -> Bool {
  match node.kind {
    :compare => true
    :unary_op => node.word() == "Not"
    :attribute => node.word() == "closed" and not @is_only_object(node.child("value"))
    :call => @is_type_test(node) or @given_to_bool(node) is not none
    else => false
  }
}

// A condition that's stored, as in `is_mine = f is not sys.stdin`, is a branch too. That ties the
// variable to what was tested.
fn Builder.truth(edit self, node: Node) -> Slot {
  (yes, no, after, result) = (@point(), @point(), @point(), @temporary())
  @branch(node, yes, no)
  for (start, is_true) in [(yes, true), (no, false)] {
    @at = start
    @link(after, node.line, :constant(result, :boolean(is_true)))
  }

  @at = after
  result
}

data Operand { node: Node, value: Slot }

fn Builder.operand(edit self, node: Node) -> Operand { Operand { node, value: @value(node) } }

fn Builder.comparisons(edit self, node: Node, yes: Point, no: Point) {
  var left = @operand(node.child("left"))
  for index, other in node.all("comparators") {
    operator = node.words[index]
    next = @point()
    (holds, fails_here) = if operator is "NotEq" | "IsNot" | "NotIn" {
      (no, next)
    } else {
      (next, no)
    }

    if operator is "In" | "NotIn" and @script.constants_in(other) is some(constants) {
      @is_one_of(left, constants, holds, fails_here)
    } else {
      right = @operand(other)
      @comparison(operator, left, right, holds, fails_here)
      left = right
    }

    @at = next
  }

  @go(yes)
}

fn Builder.is_one_of(edit self, operand: Operand, constants: [Constant], yes: Point, no: Point) {
  for constant in constants {
    next = @point()
    @test_value(operand, :equals(constant), yes, next)
    @at = next
  }

  @go(no)
}

// A negative operator is treated as its positive, since the caller has swapped `yes` and `no`.
fn Builder.comparison(
  edit self,
  operator: Str,
  left: Operand,
  right: Operand,
  yes: Point,
  no: Point,
) {
  line = left.node.line
  for (subject, other, is_mirrored) in [(left, right, false), (right, left, true)] {
    constant = @script.constant_of(other.node) else continue
    (test, holds) = test_for(operator, constant, is_mirrored) else continue
    if test is :above(_) | :below(_) { @may_raise_if_none(line, subject.value) }
    return @test_value(subject, test, if holds { yes } else { no }, if holds { no } else { yes })
  }

  if operator is "In" | "NotIn" and @script.may_be_collection(right.node) {
    return @membership(left, right, yes, no)
  }

  if operator is not "Is" | "IsNot" | "Eq" | "NotEq" {
    @emit(line, :escape(left.value, untold_test))
    if operator is not "In" | "NotIn" { @emit(line, :escape(right.value, untold_test)) }
    @may_raise_if_expected(line)
    (if_true, if_false) = if operator is "LtE" | "GtE" { (no, yes) } else { (yes, no) }
    answer = @compared(operator, left.node, right.node)
    if operator is not "In" | "NotIn" { return @fork(line, answer, :is_true, if_true, if_false) }

    absent = @point()
    @fork(line, answer, :is_true, yes, absent)
    @at = absent
    @miss_added_key(left.node, right.node)
    return @go(no)
  }

  (same, different) = (@point(), @point())
  @fork(line, @compared(operator, left.node, right.node), :is_true, same, different)
  for (start, is_same, end) in [(same, true, yes), (different, false, no)] {
    @at = start
    @link(end, line, :compare(left.value, right.value, is_same))
  }

  @at = @point()
}

// The test that `value OPERATOR constant` makes, and the answer with which the comparison is true.
fn test_for(operator: Str, constant: Constant, is_mirrored: Bool) -> (Test, Bool)? {
  if operator is "Is" | "IsNot" { return (:same(constant), true) }
  if operator is "Eq" | "NotEq" { return (:equals(constant), true) }

  :number(bound) = constant else return none
  (less, more) = if is_mirrored {
    (Test.above(bound), Test.below(bound))
  } else {
    (Test.below(bound), Test.above(bound))
  }

  match operator {
    "Lt" => (less, true)
    "Gt" => (more, true)
    "LtE" => (more, false)
    "GtE" => (less, false)
    else => none
  }
}

fn ScriptFacts.is_type_test(self, call: Node) -> Bool {
  call.all("args").size == 2
    and @external_name(call.child("func")) is some("isinstance" | "hasattr")
}

// A file isn't a path, and may be known to have a method. Any other such test of it raises a doubt.
fn Builder.type_test(edit self, call: Node, yes: Point, no: Point) {
  [subject, wanted] = call.all("args") else panic("is_type_test counts them")
  value = @value(subject)
  (if_passed, if_failed) = if @script.constant_of(wanted) is some(:text(name)) {
    (Action.has_attribute(value, name, true), Action.has_attribute(value, name, false))
  } else if @script.names_path_classes(wanted) {
    (Action.is_other_than_file(value), Action.nothing)
  } else {
    (Action.escape(value, untold_test), Action.escape(value, untold_test))
  }

  (passes, fails_here) = (@point(), @point())
  @fork(call.line, @recalled(call), :is_true, passes, fails_here)
  for (start, action, end) in [(passes, if_passed, yes), (fails_here, if_failed, no)] {
    @at = start
    @link(end, call.line, action)
  }

  @at = @point()
}

fn ScriptFacts.names_path_classes(self, node: Node) -> Bool {
  if node.kind is :tuple | :bin_op { return node.children.all(item => @names_path_classes(item)) }
  @external_name(node) is some(name) and library.is_path_class(name)
}

// The x in `bool(x)`.
fn ScriptFacts.given_to_bool(self, call: Node) -> Node? {
  [given] = call.all("args") else return none
  if @external_name(call.child("func")) == "bool" { given } else { none }
}

fn ScriptFacts.constant_of(self, node: Node) -> Constant? {
  match node.kind {
    :constant | :match_singleton => match node.words {
      ["None"] => :null
      ["True"] => :boolean(true)
      ["False"] => :boolean(false)
      ["int", digits] => :number(try Bound.of(try digits.to_int()))
      ["str", text] => :text(text)
      else => none
    }
    :unary_op if node.word() == "USub" => {
      if @constant_of(node.child("operand")) is some(:number(number)) {
        :number(-number)
      } else {
        none
      }
    }
    :identifier | :attribute => {
      if @names.variable_of(node) is some(slot) {
        // A variable may not have been given its value yet.
        if @names.variables[slot.number].sources is not [:imported(_)] { return none }
      }

      name = try @external_name(node)
      if name == "__name__" { return :text("__main__") }
      if library.number_named(name) is some(number) { return :number(number) }
      if library.is_standard_stream(name) { :standard(name) } else { none }
    }
    else => none
  }
}

fn ScriptFacts.constants_in(self, node: Node) -> List<Constant>? {
  if node.kind is not :tuple | :list | :set { return none }
  constants = node.children.filter_map(item => @constant_of(item))
  if constants.size == node.children.size { constants } else { none }
}

fn Builder.constant(edit self, line: Int, take constant: Constant) -> Slot {
  slot = @temporary()
  @constants[slot] = constant
  @emit(line, :constant(slot, constant))
  slot
}
