part of flow

// A loop over a collection. If that's of this kind, `file` is the variable that gets each item.
data Sweep { collection: Node, kind: KeeperKind, file: Node?, others: List<Node> }

// A `for` that has begun. If it's a sweep, the slot holds its collection.
data Loop { node: Node, sweep: (Sweep, Slot)? }

fn ScriptFacts.sweep_of(self, loop_node: Node) -> Sweep? {
  if @collections.is_empty() or loop_node.kind == :async_for { return none }
  var items = loop_node.child("iter"), target = loop_node.child("target"), others = List<Node>()
  while items.kind == :call and items.children is [callee, inner] and inner.field == "args" {
    match @external_name(callee) {
      some(name) if library.keeps_every_item(name) => {}
      some("enumerate") => {
        [counter, rest] = pair_in(target) else return none
        others.push(counter)
        target = rest
      }
      else => break
    }

    items = inner
  }

  view = if items.kind == :call and items.children is [callee] and callee.kind == :attribute {
    callee.word()
  } else {
    ""
  }

  collection = if view is "keys" | "values" | "items" {
    items.child("func").child("value")
  } else {
    items
  }

  if not @may_be_collection(collection) { return none }
  if view == "keys" {
    return Sweep { collection, kind: :dict, file: none, others: others + [target] }
  }

  if view == "items" {
    [key, file] = pair_in(target) else return none
    others.push(key)
    target = file
  }

  if target.kind != :identifier { return none }
  Sweep {
    collection,
    kind: if view is "values" | "items" { :dict } else { :list },
    file: target,
    others,
  }
}

fn pair_in(target: Node) -> List<Node> {
  if target.kind is :tuple | :list and target.children.all(item => item.kind != :starred) {
    target.children
  } else {
    []
  }
}

// Works out what a loop goes over. It holds on to a collection for as long as it lasts.
fn Builder.begin_loop(edit self, node: Node) -> Loop {
  sweep = @script.sweep_of(node) else {
    @use(node.child("iter"))
    return Loop { node, sweep: none }
  }

  (value, held) = (@value(sweep.collection), @temporary())
  @emit(sweep.collection.line, :assign(held, value))
  @keeping(sweep.collection.line, :borrow(held))
  Loop { node, sweep: (sweep, held) }
}

// Fetching a loop's next item can fail, unless the items are written out, counted or kept.
fn Builder.next_item(edit self, begun: Loop) {
  (items, start) = (begun.node.child("iter"), @at)
  if begun.sweep is some((_, held)) { @keeping(items.line, :is_other_than_keeper(held)) }
  if not @script.is_range(items) and items.kind is not :list | :tuple | :set | :constant {
    @may_raise(items.line)
  }

  @at = start
}

// What has to be so for the loop to be skipped.
fn Loop.skipping(self) -> Action {
  if @sweep is some((_, held)) { :keeping(:is_empty(held)) } else { :nothing }
}

fn Builder.bind_item(edit self, line: Int, begun: Loop) {
  (sweep, held) = begun.sweep else return @store(begun.node.child("target"), @unknown(line))
  for target in sweep.others { @store(target, @unknown(line)) }
  (target, item) = (sweep.file else return, @unknown(line))
  @keeping(line, :next_item(item, held, sweep.kind))
  @store(target, item)
}

// Whether this is a close of the sweep's file, and nothing more.
fn ScriptFacts.closes_item(self, sweep: Sweep, node: Node) -> Bool {
  if node.kind != :call { return false }
  closed = match node.children {
    [callee] if callee.kind == :attribute and callee.word() == "close" => callee.child("value")
    [callee, given] if @external_name(callee) == "os.close" => given
    else => return false
  }

  closed.kind == :identifier and sweep.file?.word() == closed.word()
}

// One round stands for them all.
fn Builder.closing_loop(edit self, line: Int, node: Node, closing: Node) {
  (begun, done) = (@begin_loop(node), @point())
  (sweep, held) = begun.sweep else panic("only a sweep closes its items")
  @next_item(begun)
  @link(done, line, begun.skipping(), :skips_loop)
  @emit(line, :nothing, :enters_loop)
  for target in sweep.others + [sweep.file else panic("that's what it closes")] {
    @store(target, @unknown(line))
  }

  // If one close fails, the rest are skipped.
  start = @at
  @keeping(closing.line, :close_one(held))
  @link(@landing(), closing.line, :raise(:failed_close(@setting())), :may_raise)
  @at = start
  @link(done, line, :keeping(:close_all(held, sweep.kind)), :ends_loop)
  @at = done
}

// Whether a statement raids a collection is only known once the graph is finished.
fn Builder.begin_stretch(edit self, statement: Node) {
  if @script.collections.is_empty() { return }
  first = @graph.edges.size
  if @here.stretch is some(outer) and @graph.stretches[outer].head_end is none {
    @graph.stretches[outer].head_end = first
  }

  is_loop = statement.kind.is_loop()
  @graph.stretches.push(Stretch { first, is_loop, parent: @here.stretch })
  @here.stretch = @graph.stretches.size - 1
  @look_ahead(statement.line)
}

fn Builder.look_ahead(edit self, line: Int) {
  current = @here.stretch else return
  @keeping(line, :look_ahead)
  @graph.stretches[current].lookouts.push(EdgeId.at(@graph.edges, @graph.edges.size - 1))
}

fn Builder.end_stretch(edit self) {
  current = @here.stretch else return
  @graph.stretches[current].end = @graph.edges.size
  @here.stretch = @graph.stretches[current].parent
}
