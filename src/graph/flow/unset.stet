part of flow

// A `finally` can run before the variables that it closes have been set. Then its `g.close()`
// raises, and the closes after that are skipped. So each such variable has a slot, which names the
// exception that it would raise now.
fn Builder.watch_closed_variables(edit self, node: Node) {
  if @closed_in_finally(node) is some(variable) and not @close_errors.has(variable) {
    error = @temporary()
    @close_errors[variable] = error
    @emit(node.line, :constant(error, :text(if_unbound)))
  }

  for child in node.children {
    if not child.kind.is_definition() { @watch_closed_variables(child) }
  }
}

const if_unbound = "UnboundLocalError"
const if_none = "AttributeError"

// The g in a `finally` block's `g.close()` or `if g: g.close()`, if only this unit assigns to it.
fn Builder.closed_in_finally(self, statement: Node) -> Slot? {
  if statement.field != "finalbody" { return none }
  closing = if statement.kind == :if_stmt { try statement.optional("body") } else { statement }
  callee = try (try closing.optional("value")).optional("func")
  object = try callee.optional("value")
  if callee.word() != "close" or object.kind != :identifier { return none }

  slot = try @script.names.slot(object, object.word())
  variable = @script.names.variables[slot.number]
  is_read = statement.kind != :if_stmt or tests_first(statement.child("test"), variable.name)
  is_watched = is_read
    and slot.owner == @here.unit
    and not variable.is_changed_elsewhere
    and variable.sources.all(source => source is :assigned(_))
  if is_watched { slot } else { none }
}

fn tests_first(test: Node, name: Str) -> Bool {
  if test.kind is :compare | :bool_op { return tests_first(test.children[0], name) }
  test.kind == :identifier and test.word() == name
}

fn Builder.note_assignment(edit self, line: Int, variable: Slot, value: Slot) {
  error = @close_errors.get(variable) else return
  @emit(line, :constant(error, if @constants.get(value) == :null { :text(if_none) } else { :null }))
}

fn Builder.raise_if_unset(edit self, statement: Node) {
  variable = @closed_in_finally(statement) else return
  error = @close_errors.get(variable) else panic("it has been watched since its unit began")

  // Each way to raise may give a search another slot to remember, so those that can't be are left
  // out.
  may_be_unbound = not @script.names.is_surely_bound(statement, variable)
  may_be_none = statement.kind != :if_stmt
    and @script.names.variables[variable.number].sources.any(
      source => source is :assigned(value) and @script.constant_of(value) == :null
    )
  for (class, is_possible) in [(if_unbound, may_be_unbound), (if_none, may_be_none)] {
    if not is_possible { continue }
    (unset, set) = (@point(), @point())
    @fork(statement.line, error, :same(:text(class)), unset, set)
    @at = unset
    @emit(statement.line, :is_other_than_file(variable))
    @throw_builtin(statement.line, class, :may_raise)
    @at = set
  }
}
