part of flow

// Whether the expression may be a collection that's followed, and not an object.
fn Builder.may_be_collection(self, node: Node) -> Bool {
  not @collections.is_empty()
    and @values.of(@names, node).any(sort => sort is :collection(id) and @collections.has(id))
    and @classes_in(node).is_empty()
}

// A literal, a comprehension, or a call of list() or dict(), whose result is followed.
fn Builder.collection(edit self, node: Node, name: Str) -> Slot {
  made = @temporary()
  is_list = node.kind is :list | :list_comp or node.optional("func")?.word() == "list"
  @keeping(node.line, :make(made, if is_list { :list } else { :dict }))
  @emit(node.line, :assume(made, Fact { test: :same(:null), holds: false }))
  if node.kind is :list_comp | :dict_comp {
    @comprehension(node, into: (made, "{name}"))
  } else {
    @fill(node, made, name)
  }

  made
}

// Puts in what a literal lists, or what one round of a comprehension gives.
fn Builder.fill(edit self, node: Node, collection: Slot, name: Str) {
  for key in node.all("keys") + node.all("key") {
    @escape(key, in_collection)
    if key.kind == :missing { @may_raise_if_expected(node.line) }
  }

  for item in node.children {
    if item.field is not "elts" | "elt" | "values" | "value" { continue }
    @check_driver(item)
    value = @value(item)
    if item.field is "values" | "value" {
      @expose(item.line, collection, "its item may be replaced")
    }

    @keep(item.line, Store { keeper: collection, part: :item, value, name, why: in_collection })
  }
}

fn Builder.append(edit self, call: Node, list: Slot) -> Slot {
  callee = call.child("func")
  @disturb(callee.child("value"), list, :contents)
  [item] = @arguments(call) else panic("its arguments were counted")
  name = spelling(callee.child("value"))
  @keep(call.line, Store {
    keeper: list,
    part: :item,
    value: item.value,
    name,
    why: passed_to(call),
  })

  @disturb_argument(item)
  @may_raise_if_expected_past(call.line, :keeping(:is_other_than_keeper(list)))
  @unknown(call.line)
}
