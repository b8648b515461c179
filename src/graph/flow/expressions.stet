part of flow

// Adds the edges that work out an expression, and returns the slot that then holds its value.
fn Builder.value(edit self, node: Node) -> Slot {
  @note_caches(node)
  if @script.constant_of(node) is some(constant) { return @constant(node.line, constant) }
  if @script.is_condition(node) { return @truth(node) }
  if @script.collections.get(node.id) is some(name) { return @collection(node, copy name) }

  match node.kind {
    :identifier => {
      @check_mention(node)
      if @read_variable(node) is some(slot) { return slot }
      if not thrown.is_built_in(node.word()) { @may_raise_if_expected(node.line) }
    }
    :attribute => return @attribute(node)
    :call => return @call(node)
    :named_expr => {
      value = @value(node.child("value"))
      @store(node.child("target"), value)
      return value
    }
    :if_exp => return @conditional(node)
    :bool_op => return @short_circuit(node)
    :lambda => {
      @check_mention(node)
      @definition(node)
    }
    :list_comp | :set_comp | :dict_comp | :generator_exp => @comprehension(node)
    :tuple => return @tuple(node)
    :subscript => return @subscript(node)
    :list | :set | :dict => {
      for item in node.children { @escape(item, in_collection) }

      // A dictionary's `**other` has no key.
      if node.children.any(item => item.kind == :missing) { @may_raise_if_expected(node.line) }
    }
    :yield => {
      for item in node.children {
        if @is_context_manager() {
          lent = @value(item)
          @expose(node.line, lent, "it's yielded")
        } else {
          @escape(item, "it's yielded")
        }
      }

      @may_raise_at_yield(node.line)
    }
    :await if node.child("value").kind == :call => {
      @here.awaited = node.child("value").id
      is_followed = @helper_of(node.child("value")) is not none
        or (@script.external_name(node.child("value").child("func")) is some(name)
          and library.is_listed_opener(name))
      value = @value(node.child("value"))
      @wait(node.line)
      if not is_followed { @may_raise(node.line) }
      return value
    }
    :await | :yield_from => {
      for child in node.children { @use(child) }
      if node.kind == :await { @wait(node.line) }
      if node.kind == :await { @may_raise(node.line) } else { @may_raise_at_yield(node.line) }
    }
    // Formatting can fail with a ValueError, as a call can.
    :formatted_value if node.optional("format_spec") is not none and @has_handlers() => {
      for child in node.children { @use(child) }
      @may_raise(node.line)
    }
    :bin_op | :unary_op | :starred => {
      for child in node.children { @use(child) }
      @arithmetic(node)
    }
    else => for child in node.children { @use(child) }
  }

  value = @recalled(node)
  if makes_collection(node) or node.kind == :joined_str {
    @emit(node.line, :assume(value, Fact { test: :same(:null), holds: false }))
  }

  value
}

// For a value that's used after others have been worked out, one of which may replace its variable.
fn Builder.lasting_value(edit self, node: Node) -> Slot {
  value = @value(node)
  if @script.names.variables.get(value.number)?.is_assigned_in_passing != true { return value }

  kept = @temporary()
  @emit(node.line, :assign(kept, value))
  kept
}

fn Builder.read_variable(edit self, identifier: Node) -> Slot? {
  slot = try @script.names.slot(identifier, identifier.word())
  if @script.names.variables[slot.number].is_changed_elsewhere {
    @emit(identifier.line, :disturb(slot, :anything))
  }

  slot
}

fn Builder.arithmetic(edit self, node: Node) {
  if node.word() is "Div" | "FloorDiv" {
    @may_raise(node.line)
  } else {
    @may_raise_if_expected(node.line)
  }
}

// Giving a function a second name loses nothing, since calls by that name are recognized.
fn Builder.check_mention(edit self, node: Node) {
  for meaning in @script.meanings_of(node) {
    if not @here.aliased.has(meaning) { @check_unfollowed(node, meaning) }
  }
}

fn Builder.attribute(edit self, node: Node) -> Slot {
  @check_mention(node)
  object = @object_of(node)
  is_wrapped =
    library.is_inner_file(node.word()) and not @script.is_only_object(node.child("value"))
  if node.word() is "close" | "__exit__" {
    @emit(node.line, :escape(object, "its close method is passed on"))
  } else if not is_wrapped
      and not @script.is_kept_attribute(node)
      and not @script.is_log_level(node) {
    @may_raise_if_expected(node.line)
  }

  @use_member(node.line, object, node.word())
  value = if is_wrapped { @wrapped(node.line, object) } else { @recalled(node) }
  if @script.is_process_pipe(node) { @mark_stream(node.line, value) }
  if @script.is_kept_attribute(node) {
    @keeping(node.line, :fetch(value, object, :attribute(node.word())))
    if not is_wrapped {
      @may_raise_if_expected_past(node.line, :is_other_than_file(value))
    }
  }

  value
}

// The value before an attribute's dot. Looking inside a class or a function doesn't call it.
fn Builder.object_of(edit self, attribute: Node) -> Slot {
  @check_logging(attribute)
  object = attribute.child("value")
  @note_caches(object)
  if object.kind == :identifier and @read_variable(object) is some(slot) { return slot }
  if @script.external_name(object) is none { @value(object) } else { @recalled(object) }
}

fn Builder.escape(edit self, node: Node, why: Str) {
  @check_driver(node)
  value = @value(node)
  @emit(node.line, :escape(value, why))
}

fn Builder.conditional(edit self, node: Node) -> Slot {
  (yes, no, after, result) = (@point(), @point(), @point(), @temporary())
  @branch(node.child("test"), yes, no)
  for (start, field, event) in [
    (yes, "body", Event.takes_branch),
    (no, "orelse", Event.skips_branch),
  ] {
    @at = start
    @emit(node.line, :nothing, event)
    value = @value(node.child(field))
    @link(after, node.line, :assign(result, value))
  }

  @at = after
  result
}

// `a or b` is a if that's true, and otherwise b. `and` is the other way round.
fn Builder.short_circuit(edit self, node: Node) -> Slot {
  (after, result) = (@point(), @temporary())
  for index, operand in node.children {
    value = @value(operand)
    @emit(node.line, :assign(result, value))
    if index == node.children.size - 1 { break }

    next = @point()
    (yes, no) = if node.word() == "And" { (next, after) } else { (after, next) }
    @fork(node.line, result, :is_true, yes, no)
    @at = next
  }

  @join(after)
  result
}

// A generator expression is treated like the others, as if it ran where it's written.
fn Builder.comprehension(edit self, node: Node, into: (Slot, Text)? = none) {
  if node.kind == :list_comp
      and node.all("generators") is [only]
      and only.optional("ifs") is none
      and @script.sweep_of(only) is some(sweep)
      and @script.closes_item(sweep, node.child("elt")) {
    return @closing_loop(node.line, only, node.child("elt"))
  }

  after = @point()
  var enclosing = after
  for generator in node.all("generators") {
    (begun, head, body) = (@begin_loop(generator), @point(), @point())
    if begun.sweep is not none {
      @next_item(begun)
      @link(enclosing, node.line, begun.skipping())
    }

    @go(
      if begun.sweep is not none or @script.has_items(generator.child("iter")) {
        body
      } else {
        head
      }
    )
    @at = head

    // Every loop has to drop its temporaries, or a search would never see the same state twice.
    @emit(node.line, @later_temporaries())
    @next_item(begun)
    @link(enclosing, node.line, :nothing)
    @join(body)
    @bind_item(node.line, begun)
    for condition in generator.all("ifs") {
      passed = @point()
      @branch(condition, passed, head)
      @at = passed
    }

    enclosing = head
  }

  if into is some((collection, name)) {
    @fill(node, collection, name)
  } else {
    for item in node.children {
      if item.field != "generators" { @escape(item, in_collection) }
    }
  }

  @go(enclosing)
  @at = after
}
