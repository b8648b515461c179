part of flow

// A file is followed into a tuple and out again, since that's how a function returns several
// values.
fn Builder.tuple(edit self, node: Node) -> Slot {
  items = node.children.map(item => @lasting_value(item))
  if not node.children.any(item => item.kind == :starred) { return @pack(node.line, items) }

  for item in items { @emit(node.line, :escape(item, in_collection)) }
  @unknown(node.line)
}

fn Builder.pack(edit self, line: Int, items: [Slot]) -> Slot {
  tuple = @temporary()
  @emit(line, :pack(tuple, copy items))
  @emit(line, :assume(tuple, Fact { test: :is_true, holds: not items.is_empty() }))
  for index, item in items { @emit(line, :record(terms.of_item(tuple, index), item)) }
  size = @constant(line, :number(items.size))
  @emit(line, :record(terms.of_size(tuple), size))
  tuple
}

fn Builder.unpack(edit self, target: Node, value: Slot, may_fail: Bool) {
  if not @script.collections.is_empty() { @keeping(target.line, :unpack(value)) }
  if may_fail {
    @may_raise_unless_tuple(target.line, value, :equals(:number(target.children.size)))
  }

  is_starred = target.children.any(item => item.kind == :starred)
  if is_starred { @spill(target.line, value) }

  // One of the targets may be the tuple's own variable, so every item is taken out first.
  items = List.filled_by(target.children.size, index => {
    if is_starred { return @unknown(target.line) }
    item = @recall(target.line, terms.of_item(value, index))
    @emit(target.line, :take_item(item, value, index))
    item
  })

  for index, item in target.children { @store(item, items[index]) }
}

fn Builder.subscript(edit self, node: Node) -> Slot {
  object = @value(node.child("value"))
  is_item = node.child("slice").kind != :slice and @script.may_be_collection(node.child("value"))
  index = @script.index_of(node) else {
    if is_item { return @item(node, object) }
    @spill(node.line, object)
    @use(node.child("slice"))
    @may_raise(node.line)
    return @recalled(node)
  }

  start = @at
  if is_item { @miss_item(node, object) }
  @may_raise_unless_tuple(node.line, object, :above(index))
  @at = start
  item = @recall(node.line, @formula_of(node) else terms.of_item(object, index))
  @emit(node.line, :take_item(item, object, index))
  item
}

fn ScriptFacts.index_of(self, subscript: Node) -> Bound? {
  if @constant_of(subscript.child("slice")) is some(:number(index)) and index >= 0 {
    index
  } else {
    none
  }
}

// `fits` is the test that the tuple's size has to pass.
fn Builder.may_raise_unless_tuple(edit self, line: Int, value: Slot, take fits: Test) {
  start = @at
  @emit(line, :is_other_than_tuple(value))
  size = @recall(line, terms.of_size(value))
  @emit(line, :assume(size, Fact { test: fits, holds: false }))
  @may_raise(line)
  @at = start
}

// Works out a value for a use that doesn't keep a file, but may look inside a tuple.
fn Builder.use(edit self, node: Node) {
  value = @value(node)
  @spill(node.line, value)
}

fn Builder.spill(edit self, line: Int, value: Slot) { @emit(line, :spill(value)) }

const in_collection = "it's put in a collection"
