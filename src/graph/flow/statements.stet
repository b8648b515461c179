part of flow

fn Builder.block(edit self, parent: Node, field: Str) {
  for node in parent.children {
    if node.field != field { continue }
    drop = @later_temporaries()
    @begin_stretch(node)
    @upset(node.line, copy (@script.changes.meanwhile.get(@here.unit) else []))
    @raise_if_unset(node)
    @statement(node)
    @end_stretch()
    @here.formulas.clear()
    @emit(node.line, drop)
  }
}

fn Builder.statement(edit self, node: Node) {
  match node.kind {
    :assign | :ann_assign => @assignment(node)
    :aug_assign => {
      @use(node.child("target"))
      @escape(node.child("value"), in_collection)
      @note_changes(node)
      @arithmetic(node)
      @update(node)
      if node.word() is "Add" | "BitOr" {
        @note_added_keys(node.child("value"), node.child("target"))
      }
    }
    :delete => for target in node.children { @store(target, @unknown(node.line)) }
    :expression => {
      // A `f.close` that lacks its parentheses passes nothing on.
      value = node.child("value")
      _ = if value.kind == :attribute and value.word() == "close" {
        @object_of(value)
      } else {
        @value(value)
      }
    }
    :if_stmt => @if_statement(node)
    :match_stmt => @match_statement(node)
    :while_stmt => @while_loop(node)
    :for_stmt | :async_for => @for_loop(node)
    :try_stmt | :try_star => @try_statement(node)
    :with_stmt | :async_with => @with_statement(node)
    :raise => @raise_statement(node)
    :assert => @assert_statement(node)
    :return_stmt => @return_statement(node)
    :break_stmt => @loop_jump(node, :breaking, :breaks)
    :continue_stmt => @loop_jump(node, :continuing, :continues)
    _ if node.kind.is_definition() => {
      @definition(node)

      // A decorator can call the function, and Python itself calls a method such as __enter__.
      is_followed = @script.classes.has(@here.unit)
        and (node.word() == "__init__" or library.is_with_method(node.word()))
      if is_decorated(node) or (node.word().ends_with("__") and not is_followed) {
        @check_unfollowed(node, :function(@script.names.unit_of(node)))
      }

      @emit(node.line, :fresh(@variable(node, node.word())))
    }
    :import_stmt | :import_from => for alias in node.children {
      @may_raise(node.line)
      if alias.word() == "*" { continue }
      @emit(node.line, :fresh(@variable(alias, names.bound_name(alias))))
    }
    :pass | :global | :nonlocal => {}
    else => @gap(node.line, "a {node.kind.class} statement isn't followed")
  }
}

fn Builder.assignment(edit self, node: Node) {
  source = node.optional("value") else return
  targets = node.all("targets") + node.all("target")

  // A class's variables are reached as attributes, and those calls aren't recognized.
  if targets is [only]
      and only.kind == :identifier
      and @script.names.units[@here.unit].node.kind != :class_def {
    @here.aliased = @script.meanings_of(only)
  }

  if not @here.aliased.has(:external("sqlite3")) { @check_driver(source) }
  value = @value(source)
  @here.aliased = []
  for target in targets {
    if target.kind == :tuple and source.kind == :tuple {
      @unpack(target, value, may_fail: false)
    } else {
      @store(target, value)
    }
  }
}

fn Builder.update(edit self, node: Node) {
  target = node.child("target")
  is_growing = node.word() == "Add"
    and @script.constant_of(node.child("value")) is some(:number(step))
    and step > 0
  if is_growing and target.kind == :identifier {
    @emit(node.line, :increase(@variable(target, target.word())))
  } else {
    @store(target, @unknown(node.line))
  }
}

fn Builder.store(edit self, target: Node, value: Slot) {
  @note_caches(target)
  match target.kind {
    :identifier => {
      variable = @variable(target, target.word())
      @note_assignment(target.line, variable, value)
      @emit(target.line, :assign(variable, value))
    }
    :starred => @store(target.child("value"), value)
    :tuple | :list => @unpack(target, value, may_fail: true)
    :attribute | :subscript => @store_inside(target, value)
    else => @gap(target.line, "an assignment to a {target.kind.class} isn't followed")
  }
}

// Runs what a def, a lambda or a class runs where it stands, which isn't its body.
fn Builder.definition(edit self, node: Node) {
  for child in node.children {
    if child.kind == :arguments {
      for default in child.all("defaults") + child.all("kw_defaults") {
        @escape(default, "it's a parameter's default value")
      }
    } else if child.field != "body" and child.field != "returns" {
      @escape(child, "it's passed to a decorator or a base class")
    }
  }
}

fn Builder.if_statement(edit self, node: Node) {
  (yes, no, after) = (@point(), @point(), @point())
  drop = @later_temporaries()
  @branch(node.child("test"), yes, no)

  @at = yes
  if @graph.has_loggers() and @script.loggers.guard_at(node) is some(guard) {
    @emit(node.line, :logging(:pass_guard(guard)))
  }

  @emit(node.line, drop, :takes_branch)
  @block(node, "body")
  @go(after)

  @at = no
  @emit(node.line, drop, :skips_branch)
  @block(node, "orelse")
  @join(after)
}

// A loop's test is built twice, once for the first time round and once for the rest.
fn Builder.while_loop(edit self, node: Node) {
  (body, again, done) = (@point(), @point(), @point())
  drop = @later_temporaries()
  for is_first in [true, false] {
    if not is_first { @look_ahead(node.line) }
    (yes, no) = (@point(), @point())
    @here.is_in_loop_test = true
    @branch(node.child("test"), yes, no)
    @here.is_in_loop_test = false
    @at = yes
    @link(body, node.line, drop, if is_first { :enters_loop } else { :repeats_loop })
    @at = no
    @link(done, node.line, drop, if is_first { :skips_loop } else { :ends_loop })
    @at = again
  }

  @at = body
  @loop_body(node, again, done)
}

fn Builder.for_loop(edit self, node: Node) {
  if @script.sweep_of(node) is some(sweep)
      and node.all("body") is [only]
      and only.kind == :expression
      and @script.closes_item(sweep, only.child("value")) {
    @closing_loop(node.line, node, only)
    return @block(node, "orelse")
  }

  (body, again, done) = (@point(), @point(), @point())
  (items, target) = (node.child("iter"), node.child("target"))
  begun = @begin_loop(node)
  (counter, count) = (@script.counter_of(items, target), @temporary())
  last = @script.range_bounds(items).map(((_, end)) => end - 1)
  drop = @later_temporaries()
  for is_first in [true, false] {
    if not is_first { @look_ahead(node.line) }
    @next_item(begun)
    (more, no_more) = (@point(), @point())
    if not is_first
        and counter is not none
        and last is some(number)
        and Bound.of(number) is some(bound) {
      @fork(node.line, count, :below(bound), more, no_more)
    } else {
      if not is_first or not @script.has_items(items) {
        @link(no_more, node.line, if is_first { begun.skipping() } else { :nothing })
      }

      @go(more)
    }

    @at = no_more
    @link(done, node.line, drop, if is_first { :skips_loop } else { :ends_loop })
    @at = more
    @emit(node.line, drop, if is_first { :enters_loop } else { :repeats_loop })
    @bind_item(node.line, begun)
    if counter is some((slot, start)) {
      @emit(node.line, :constant(count, :number(start)))
      if not is_first { @emit(node.line, :increase(count)) }
      @emit(node.line, :assign(slot, count))
    }

    @go(body)
    @at = again
  }

  @at = body
  @loop_body(node, again, done)
}

// The variable that counts the rounds of a loop over `range` or `enumerate`, and its first value.
fn ScriptFacts.counter_of(self, items: Node, target: Node) -> (Slot, Bound)? {
  if items.kind != :call { return none }
  given = items.all("args") + items.all("keywords").map(keyword => keyword.child("value"))
  (counter, start) = match (@external_name(items.child("func")), given) {
    (some("range"), [_]) => (target, Constant.number(0))
    (some("range"), [first, _]) => (target, try @constant_of(first))
    (some("enumerate"), [_]) => (try target.optional("elts"), Constant.number(0))
    (some("enumerate"), [_, first]) => (try target.optional("elts"), try @constant_of(first))
    else => return none
  }

  :number(first) = start else return none
  if counter.kind == :identifier { (try @names.slot(counter, counter.word()), first) } else { none }
}

fn ScriptFacts.has_items(self, items: Node) -> Bool {
  if items.kind is :list | :tuple | :set {
    return items.children.any(item => item.kind != :starred)
  }

  @range_bounds(items) is some((start, end)) and start < end
}

fn ScriptFacts.range_bounds(self, items: Node) -> (Int, Int)? {
  if not @is_range(items) { return none }
  match items.all("args").map(bound => @constant_of(bound)) {
    [some(:number(end))] => (0, end)
    [some(:number(start)), some(:number(end))] => (start, end)
    else => none
  }
}

fn ScriptFacts.is_range(self, items: Node) -> Bool {
  items.kind == :call and @external_name(items.child("func")) == "range"
}

fn Builder.loop_body(edit self, node: Node, again: Point, done: Point) {
  after = @point()
  @here.frames.push(:loop_body(again, after))
  @block(node, "body")
  _ = @here.frames.pop()
  @go(again)

  @at = done
  @block(node, "orelse")
  @join(after)
}

fn Builder.loop_jump(edit self, node: Node, jump: Jump, event: Event) {
  // The ast module accepts this, though Python's compiler doesn't.
  if not @here.frames.any(frame => frame is :loop_body(_, _)) {
    return @gap(node.line, "this {node.kind.class.lower_ascii()} is outside any loop")
  }

  @emit(node.line, :nothing, event)
  @jump(jump)
}

fn Builder.return_statement(edit self, node: Node) {
  value = if node.optional("value") is some(given) {
    @value(given)
  } else {
    @constant(node.line, :null)
  }

  is_last = node.last_line == @script.names.units[@here.unit].node.last_line
  result = @graph.body(@here.unit).result
  @emit(node.line, :assign(result, value), if is_last { :returns } else { :returns_early })
  @jump(:returning)
}
