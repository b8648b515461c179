part of flow

// A call of a followed class is one of its __init__, which makes `self` and returns it.
fn Builder.construct(edit self, call: Node, class: UnitId) -> Slot {
  if @names.method(class, "__init__") is some(unit) {
    return @helper_call(call, Helper { unit, is_bound: true })
  }

  arguments = @arguments(call)
  object = @unknown_call(call, arguments)
  @make_object(call.line, object, class)
  object
}

// The `self` of a followed class's __init__, and that class.
fn Builder.made_by(self, unit: UnitId) -> (Slot, UnitId)? {
  if not @graph.is_constructor(@names, unit) { return none }
  first = try @names.units[unit].parameter_for(0, none)
  (try @names.slot(first, first.word()), try @names.units[unit].parent)
}

// It starts with its class's constants, such as `is_closed = False`.
fn Builder.make_object(edit self, line: Int, object: Slot, class: UnitId) {
  @keeping(line, :make(object, :object(class)))
  for (name, value) in copy @graph.shape(class).defaults {
    constant = @constant(line, @constant_of(value) else continue)
    @emit(line, :record(attribute_formula(object, name), constant))
  }
}

fn Builder.keeping(edit self, line: Int, take keeping: Keeping) { @emit(line, :keeping(keeping)) }

// The followed classes that the expression may be an object of.
fn Builder.classes_in(self, node: Node) -> List<UnitId> {
  if @graph.classes.is_empty() { return [] }
  @values.of(@names, node)
    .filter_map(sort => if sort is :object(class) and @graph.classes.has(class) {
      class
    } else {
      none
    })
}

// Such a value's `.file` or `.closed` is an attribute like any other, and not a file's.
fn Builder.is_only_object(self, node: Node) -> Bool {
  not @classes_in(node).is_empty() and not @values.of(@names, node).has(:file)
}

fn Builder.is_kept_attribute(self, attribute: Node) -> Bool { @kept_names.has(attribute.word()) }

// Call this for each lookup or call of an attribute that isn't followed.
fn Builder.use_member(edit self, line: Int, object: Slot, name: Str) {
  is_used = not @graph.classes.is_empty() and (@names.has_member(name) or name.ends_with("__"))
  if is_used { @keeping(line, :use_member(object, name)) }
}

fn Builder.expose(edit self, line: Int, value: Slot, why: Str) {
  if not @graph.classes.is_empty() { @keeping(line, :expose(value, why)) }
}

fn Builder.store_attribute(edit self, target: Node, object: Slot, value: Slot) {
  (line, why) = (target.line, "it's stored in the attribute .{target.word()}")
  @use_member(line, object, target.word())
  if not @is_kept_attribute(target) {
    @emit(line, :escape(value, why))
    return @may_raise_if_expected(line)
  }

  @keeping(line, :replace(object, :attribute(target.word()), spelling(target)))
  is_own = classes.owner_of(@names, target) is some(class)
    and @graph.classes.get(class)?.kept.has(target.word()) == true
  if is_own {
    @keep(line, Store { keeper: object, part: :attribute(target.word()), value, why })
  } else {
    @emit(line, :escape(value, why))
  }

  @may_raise_if_expected_past(line, :keeping(:is_other_than_keeper(object)))
}

// A trail only shows the store that takes its own file.
fn Builder.keep(edit self, line: Int, store: Store) {
  after = @point()
  @link(after, line, :keeping(:keep(store)), :keeps)
  @link(after, line, :keeping(:fail_to_keep(store)))
  @at = after
}
