part of flow

// Whether the expression may be a collection that's followed, and not an object.
fn ScriptFacts.may_be_collection(self, node: Node) -> Bool {
  not @collections.is_empty()
    and @sorts_of(node).any(sort => sort is :collection(id, _) and @collections.has(id))
    and @classes_in(node).is_empty()
}

// A literal, a comprehension, or a call of list() or dict(), whose result is followed.
fn Builder.collection(edit self, node: Node, name: Str) -> Slot {
  made = @temporary()
  @keeping(node.line, :make(made, if values.makes_dict(node) { :dict } else { :list }))
  @emit(node.line, :assume(made, Fact { test: :same(:null), holds: false }))
  if node.kind is :list_comp | :dict_comp {
    @comprehension(node, into: (made, "{name}"))
  } else {
    @fill(node, made, name)
  }

  made
}

// Puts in what a literal lists, or what one round of a comprehension gives.
fn Builder.fill(edit self, node: Node, collection: Slot, name: Str) {
  keys = node.all("keys") + node.all("key")
  for key in keys {
    @escape(key, in_collection)
    if key.kind == :missing { @may_raise_if_expected(node.line) }
  }

  for index, item in node.children.filter(
    child => child.field is "elts" | "elt" | "values" | "value"
  ) {
    @check_driver(item)
    value = @value(item)
    var key: Formula? = none
    if keys.get(index) is some(written) {
      key = @formula_of(written)
      @keeping(item.line, :set_item(collection, key, true))
    }

    @keep(item.line, Store {
      keeper: collection,
      part: :item(key),
      value,
      name,
      why: in_collection,
    })
  }
}

fn Builder.store_item(edit self, target: Node, collection: Slot, value: Slot) {
  (line, why) = (target.line, "it's stored in a collection")
  is_followed = target.words.last() == "Store"
    and target.child("slice").kind != :slice
    and @script.may_be_collection(target.child("value"))
  if not is_followed {
    @use_member(
      line,
      collection,
      if target.word() == "Del" { "__delitem__" } else { "__setitem__" },
    )
    @emit(line, :escape(value, why))
    return @may_raise_if_expected(line)
  }

  (key, name) = (@formula_of(target.child("slice")), spelling(target.child("value")))
  @keeping(line, :set_item(collection, key, false))
  @keep(line, Store { keeper: collection, part: :item(key), value, name, why })
  @may_raise_if_expected_past(line, :keeping(:is_other_than_keeper(collection)))
}

fn Builder.append(edit self, call: Node, list: Slot) -> Slot {
  callee = call.child("func")
  @disturb(callee.child("value"), list, :contents)
  [item] = @arguments(call) else panic("its arguments were counted")
  name = spelling(callee.child("value"))
  @keep(call.line, Store {
    keeper: list,
    part: :item(none),
    value: item.value,
    name,
    why: passed_to(call),
  })

  @disturb_argument(item)
  @note_changes(call)
  @may_raise_if_expected_past(call.line, :keeping(:is_other_than_keeper(list)))
  @unknown(call.line)
}

// `collection[key]`
fn Builder.item(edit self, node: Node, collection: Slot) -> Slot {
  @keeping(node.line, :borrow(collection))
  @use(node.child("slice"))
  start = @at
  @miss_item(node, collection)
  @may_raise(node.line)
  @at = start

  item = @recalled(node)
  @keeping(node.line, :fetch(item, collection, :item(none)))
  item
}

// Goes on with the routes on which the lookup can find nothing.
fn Builder.miss_item(edit self, lookup: Node, collection: Slot) {
  key = lookup.child("slice")
  if @script.may_be_dict(lookup.child("value")) { return @miss_key(key, collection) }
  if @script.constant_of(key) is some(:number(0 | -1)) {
    @keeping(lookup.line, :is_empty(collection))
  }
}

fn Builder.miss_key(edit self, key: Node, dict: Slot) {
  if @formula_of(key) is some(formula) { @keeping(key.line, :lacks_key(dict, formula)) }
}

fn ScriptFacts.may_be_dict(self, node: Node) -> Bool {
  @sorts_of(node).any(sort => sort is :collection(_, true))
}

// A call of a method that's followed, if this is one.
fn Builder.collection_call(edit self, call: Node, collection: Slot) -> Slot? {
  callee = call.child("func")
  if call.is_spread() or not @script.may_be_collection(callee.child("value")) { return none }
  match (callee.word(), call.all("args").size, call.all("keywords").size) {
    ("append", 1, 0) => @append(call, collection)
    ("get", _, _) => {
      item = @call_by_name(call, collection)
      @keeping(call.line, :fetch(item, collection, :item(none)))
      item
    }
    else => none
  }
}

// `value in collection`
fn Builder.membership(edit self, value: Operand, collection: Operand, yes: Point, no: Point) {
  (line, present, absent) = (value.node.line, @point(), @point())
  @keeping(line, :borrow(value.value))
  @may_raise_if_expected(line)
  @fork(line, @compared("In", value.node, collection.node), :is_true, present, absent)
  for (start, is_found, end) in [(present, true, yes), (absent, false, no)] {
    @at = start
    @keeping(line, :find(collection.value, value.value, is_found))
    if not is_found { @miss_key(value.node, collection.value) }
    @go(end)
  }
}
