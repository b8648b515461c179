part of flow

// Leads the routes on which this call gives its process no pipe to `unpiped`, and goes on with the
// rest. Returns false if there can't be any.
fn Builder.split_by_pipes(edit self, line: Int, arguments: [Argument], unpiped: Point) -> Bool {
  streams = library.process_streams.filter_map(
    ((position, keyword)) => argument_for(arguments, position, keyword)
  )

  // asyncio's calls have their streams at other positions.
  others = arguments.filter(
    argument => argument.keyword == ""
      or argument.node.kind == :starred
      or (argument.keyword is none and @script.is_pipe(argument.node))
  )

  piped = @point()
  var may_be_piped = false
  for argument in streams + others {
    if not @may_be_pipe(argument.node) { continue }
    may_be_piped = true

    // What a `**` holds isn't known, whatever is known of the dictionary.
    value = if argument.keyword == "" { @unknown(line) } else { argument.value }
    next = @point()
    @fork(line, value, :equals(:number(library.pipe)), piped, next)
    @at = next
  }

  @go(unpiped)
  @at = piped
  may_be_piped
}

// A communicate() that times out raises before it has closed the pipes, so that edge comes first.
fn Builder.communicate_call(edit self, call: Node, process: Slot) -> Slot {
  arguments = @begin_method(call, process)
  @may_time_out(call, process, arguments)
  @close_by_method(call, process)
  @unknown_call(call, arguments)
}

fn Builder.may_time_out(edit self, call: Node, process: Slot, arguments: [Argument]) {
  if @script.waits.get(call.id) is some(wait) {
    given = argument_node(wait, 1, "timeout")
    is_plain = given is some(node) and node.kind is :identifier | :constant
    seconds: Slot? = if is_plain and given is some(node) { @value(node) } else { none }
    @time_out(call.line, process, seconds, thrown.async_timeout)
  }

  is_spread = arguments.any(argument => argument.keyword == "" or argument.node.kind == :starred)
  timeout = argument_for(arguments, 1, "timeout")?.value
  if timeout is not none or is_spread { @time_out(call.line, process, timeout, thrown.timeout) }
}

fn Builder.time_out(edit self, line: Int, process: Slot, timeout: Slot?, take raised: Class) {
  start = @at
  @emit(line, :time_out(process))
  if timeout is some(seconds) {
    @emit(line, :assume(seconds, Fact { test: :same(:null), holds: false }))
  }

  @throw(line, :raise(:named(raised)), :may_raise)
  @at = start
}

fn ScriptFacts.find_waits(edit self, node: Node) {
  if node.kind == :call
      and @external_name(node.child("func")) is some(name)
      and library.is_wait_for(name)
      and argument_node(node, 0, "fut") is some(awaited) {
    @waits[@written_out(awaited).id] = node
  }

  for child in node.children { @find_waits(child) }
}

fn argument_node(call: Node, position: Int, keyword: Str) -> Node? {
  call.all("args").get(position)
    else call.all("keywords").first_where(given => given.word() == keyword)?.child("value")
}

// Killing a process that has timed out is taken not to fail, since that's how it's cleaned up.
fn Builder.kill_call(edit self, node: Node, process: Slot) -> Slot {
  arguments = @begin_method(node, process)
  @close_by_method(node, process)  // terminate() closes a pool.
  @pass_away(node, arguments)
  start = @at
  @emit(node.line, :is_other_than_overdue(process))
  @may_raise(node.line)
  @at = start
  @unknown(node.line)
}

fn Builder.may_be_pipe(edit self, node: Node) -> Bool {
  if @script.constant_of(node) is some(constant) { return constant == :number(library.pipe) }
  if @script.is_pipe(node) or @graph.has_loose_pipe { return true }

  @graph.needs_no_loose_pipe = true
  false
}

// Anything that's called PIPE counts, since a module may pass on subprocess's.
fn ScriptFacts.is_pipe(self, node: Node) -> Bool {
  match node.kind {
    :attribute => node.word() == "PIPE"
    :identifier | :if_exp => @meanings_of(node)
      .any(meaning => meaning is :external(name) and name.split('.').last() == "PIPE")
    else => false
  }
}

fn ScriptFacts.has_loose_pipe(self, node: Node) -> Bool {
  if @is_pipe(node) { return true }

  // A function's own name for PIPE is recognized wherever it's used.
  if node.kind == :assign
      and node.children is [target, source]
      and target.kind == :identifier
      and @is_pipe(source)
      and @is_pipe(target)
      and @names.slot(target, target.word()) is some(slot)
      and @names.units[slot.owner].node.kind is not :module | :class_def {
    return false
  }

  takes_pipes = node.kind == :call
    and @external_name(node.child("func")) is some(name)
    and library.takes_pipes(name)
  node.children.any(child => {
    value = if child.kind == :keyword { child.child("value") } else { child }
    not (takes_pipes and @is_pipe(value)) and @has_loose_pipe(value)
  })
}
