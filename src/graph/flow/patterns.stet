part of flow

fn Builder.match_statement(edit self, node: Node) {
  (value, subject, after) = (@value(node.child("subject")), @temporary(), @point())
  @emit(node.line, :assign(subject, value))
  for case in node.all("cases") {
    pattern = case.child("pattern")
    (yes, no) = (@point(), @point())
    @pattern(pattern, Operand { node: node.child("subject"), value: subject }, yes, no)
    @at = yes
    if case.optional("guard") is some(guard) {
      passed = @point()
      @branch(guard, passed, no)
      @at = passed
    }

    @emit(pattern.line, :nothing, :takes_branch)
    @block(case, "body")
    @go(after)
    @at = no
    @emit(pattern.line, :nothing, :skips_branch)
  }

  @join(after)
}

fn Builder.pattern(edit self, node: Node, subject: Operand, yes: Point, no: Point) {
  if @script.constant_of(if node.kind == :match_value { node.child("value") } else { node })
      is some(constant) {
    test = if node.kind == :match_value { Test.equals(constant) } else { Test.same(constant) }
    return @test_value(subject, test, yes, no)
  }

  match node.kind {
    :match_value => @comparison("Eq", subject, @operand(node.child("value")), yes, no)
    :match_or => {
      for choice in node.children {
        next = @point()
        @pattern(choice, subject, yes, next)
        @at = next
      }

      @go(no)
    }
    :match_as => {
      if node.optional("pattern") is some(inner) {
        matched = @point()
        @pattern(inner, subject, matched, no)
        @at = matched
      }

      for name in node.words {
        @emit(node.line, :assign(@variable(node, name), subject.value))
      }

      @go(yes)
    }
    else => {
      @emit(node.line, :escape(subject.value, "it's matched against a pattern"))
      matched = @point()
      @fork(node.line, @compared("Matches", subject.node, node), :is_true, matched, no)
      @at = matched
      @forget_captures(node)
      @go(yes)
    }
  }
}

fn Builder.forget_captures(edit self, pattern: Node) {
  if pattern.kind is :match_as | :match_star | :match_mapping {
    for name in pattern.words { @emit(pattern.line, :fresh(@variable(pattern, name))) }
  }

  for child in pattern.children { @forget_captures(child) }
}
