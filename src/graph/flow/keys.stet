part of flow

// A key that has been added to a collection is probably in it, so a route that then finds it
// missing is only a doubt. That lasts until it may have been removed, or is another key.
fn Builder.added_key(edit self, key: Node, collection: Node) -> Formula? {
  if not @script.has_files { return none }
  whole = try @formula_of(collection)

  // A constant is known by its value, so that it's the same key under any name.
  item = if @script.constant_of(key) is some(constant) {
    terms.of_variable(@constant(key.line, constant))
  } else {
    try @formula_of(key)
  }

  terms.of_added_key(item, whole)
}

fn Builder.note_added_key(edit self, key: Node, collection: Node) {
  formula = @added_key(key, collection) else return
  is_added = @constant(key.line, :boolean(true))
  @emit(key.line, :record(formula, is_added))
}

// Only a string that's written out is known to leave the other keys alone.
fn Builder.note_removed_key(edit self, key: Node?, collection: Node) {
  if key is some(written) and written.string() is not none {
    formula = @added_key(written, collection) else return
    is_added = @unknown(written.line)
    @emit(written.line, :record(formula, is_added))
  } else {
    @forget_added_keys(collection)
  }
}

// The expression is a collection or a key, and now has other contents or another value.
fn Builder.forget_added_keys(edit self, changed: Node) {
  if @script.has_files
      and @formula_of(changed) is some(formula)
      and formula.inputs.first() is some(root) {
    @emit(changed.line, :disturb(root, :added_keys(formula.term)))
  }
}

fn Builder.note_keys_of_call(edit self, call: Node) {
  (method, collection, given) =
    (call.child("func").word(), call.child("func").child("value"), call.all("args"))
  match library.key_source(method, given.size) {
    some(:first) => @note_added_key(given[0], collection)
    some(:second) => @note_added_key(given[1], collection)
    some(:items_of_first) => @note_added_keys(given[0], collection)
    none => if library.is_mutator(method) and not library.adds_items(method) {
      @note_removed_key(call.optional("args"), collection)
    }
  }
}

// The keys are those that `more` writes out.
fn Builder.note_added_keys(edit self, more: Node, collection: Node) {
  for key in more.all("elts") + more.all("keys") { @note_added_key(key, collection) }
}

fn Builder.note_keys_of_store(edit self, target: Node) {
  @forget_added_keys(target)
  key = target.optional("slice") else return
  if target.words.last() == "Del" {
    @note_removed_key(key, target.child("value"))
  } else {
    @note_added_key(key, target.child("value"))
  }
}

// Goes on with the routes on which `key in collection` is false.
fn Builder.miss_added_key(edit self, key: Node, collection: Node) {
  formula = @added_key(key, collection) else return
  is_added = @recall(key.line, formula, is_volatile: true)
  @emit(key.line, :assume(is_added, Fact { test: :is_true, holds: false }))
}
