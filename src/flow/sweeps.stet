part of flow

// A loop over a collection. If that's of this kind, `file` is the variable that gets each item.
data Sweep { collection: Node, kind: KeeperKind, file: Node?, others: List<Node> }

fn Builder.sweep_of(self, loop_node: Node) -> Sweep? {
  if @collections.is_empty() or loop_node.kind == :async_for { return none }
  var items = loop_node.child("iter"), target = loop_node.child("target"), others = List<Node>()
  while items.kind == :call and items.children is [callee, inner] and inner.field == "args" {
    match @meanings.external_name(@names, callee) {
      some("list" | "tuple" | "reversed" | "sorted") => {}
      some("enumerate") => {
        [counter, rest] = pair_in(target) else return none
        others.push(counter)
        target = rest
      }
      else => break
    }

    items = inner
  }

  view = if items.kind == :call and items.children is [callee] and callee.kind == :attribute {
    callee.word()
  } else {
    ""
  }

  collection = if view is "keys" | "values" | "items" {
    items.child("func").child("value")
  } else {
    items
  }

  if not @may_be_collection(collection) { return none }
  if view == "keys" {
    return Sweep { collection, kind: :dict, file: none, others: others + [target] }
  }

  if view == "items" {
    [key, file] = pair_in(target) else return none
    others.push(key)
    target = file
  }

  if target.kind != :identifier { return none }
  Sweep {
    collection,
    kind: if view is "values" | "items" { :dict } else { :list },
    file: target,
    others,
  }
}

fn pair_in(target: Node) -> List<Node> {
  if target.kind is :tuple | :list and target.children.all(item => item.kind != :starred) {
    target.children
  } else {
    []
  }
}

// Works out the collection, and holds on to it for as long as the loop lasts.
fn Builder.begin_sweep(edit self, sweep: Sweep) -> Slot {
  (value, held) = (@value(sweep.collection), @temporary())
  @emit(sweep.collection.line, :assign(held, value))
  @keeping(sweep.collection.line, :borrow(held))
  held
}

// A step can only fail if it turns out to be over something else.
fn Builder.step_sweep(edit self, line: Int, collection: Slot) {
  start = @at
  @keeping(line, :is_other_than_keeper(collection))
  @may_raise(line)
  @at = start
}

// Whether this is a close of the sweep's file, and nothing more.
fn Builder.closes_item(self, sweep: Sweep, node: Node) -> Bool {
  if node.kind != :call { return false }
  closed = match node.children {
    [callee] if callee.kind == :attribute and callee.word() == "close" => callee.child("value")
    [callee, given] if @meanings.external_name(@names, callee) == "os.close" => given
    else => return false
  }

  closed.kind == :identifier and sweep.file?.word() == closed.word()
}

// One round stands for them all.
fn Builder.closing_loop(edit self, line: Int, sweep: Sweep, closing: Node) {
  (collection, done) = (@begin_sweep(sweep), @point())
  @step_sweep(sweep.collection.line, collection)
  @link(done, line, :keeping(:is_empty(collection)), :skips_loop)
  @emit(line, :nothing, :enters_loop)
  for target in sweep.others + [sweep.file else panic("that's what it closes")] {
    @store(target, @unknown(line))
  }

  // If one close fails, the rest are skipped.
  start = @at
  @keeping(closing.line, :close_one(collection))
  @link(@landing(), closing.line, :raise(:failed_close(@setting())), :may_raise)
  @at = start
  @link(done, line, :keeping(:close_all(collection, sweep.kind)), :ends_loop)
  @at = done
}
