part of flow

// Each step leads off the routes on which the call opens nothing, and goes on with the rest. Those
// that are given a stream go first, since a file that's only taken over can't fail to open. A
// process's pipes go last, since it can fail to start with or without them.
fn Builder.open_call(
  edit self,
  call: Node,
  opener: Opener,
  arguments: [Argument],
  first: Slot,
) -> Slot {
  line = call.line
  if opener.may_keep { @pass_away(call, arguments) }
  fileobj = @script.fileobj_of(call, arguments)
  is_unpacked = opener.unpacks() and @constants.get(first) is some(:stream | :standard(_))
  if is_unpacked
      or is_given_open_file(opener, arguments, fileobj is not none)
      or @script.is_in_memory(opener, arguments) {
    @may_raise(line)
    return @constant(line, :stream)
  }

  ending = Ending { result: @temporary(), after: @point() }
  if fileobj is some(given) { @lead_off_fileobj(line, given, ending) }
  if opener == :file or opener.unpacks() { @lead_off_stream(line, opener, first, ending) }
  @may_raise(line)
  if opener == :process {
    @emit(line, :fresh(ending.result))
    if not @split_by_pipes(line, arguments, ending.after) {
      @at = ending.after
      return ending.result
    }
  }

  opened = @open_all(call, opener)
  @doubt_if_given_stream(line, opener, first, fileobj, opened)
  if opener == :current_input { @emit(line, :assign(@here.current_input, opened)) }
  @emit(line, :assign(ending.result, opened))
  @join(ending.after)
  ending.result
}

// Where all the routes through an opener's call meet again, and the slot that then has its value.
data Ending { result: Slot, after: Point }

fn Builder.lead_off_fileobj(edit self, line: Int, fileobj: Slot, ending: Ending) {
  (missing, present) = (@point(), @point())
  @fork(line, fileobj, :same(:null), missing, present)
  @at = present
  @may_raise(line)
  @link(ending.after, line, :constant(ending.result, :stream))
  @at = missing
}

// An archive unpacks a stream that it's given, and a plain open takes it over.
fn Builder.lead_off_stream(edit self, line: Int, opener: Opener, first: Slot, ending: Ending) {
  (given_stream, given_path) = (@point(), @point())
  @fork(line, first, :is_stream, given_stream, given_path)
  @at = given_stream
  if opener.unpacks() {
    @may_raise(line)
    @link(ending.after, line, :constant(ending.result, :stream))
  } else {
    @link(ending.after, line, :assign(ending.result, first))
  }

  @at = given_path
}

// What was taken for a path, or for no fileobj, may be a stream after all.
fn Builder.doubt_if_given_stream(
  edit self,
  line: Int,
  opener: Opener,
  first: Slot,
  fileobj: Slot?,
  opened: Slot,
) {
  if opener.unpacks() { @emit(line, :needs_path(first, opened)) }
  if fileobj is some(given) and not @constants.has(given) {
    @emit(line, :escape(opened, "it only opens a file if its fileobj is None"))
    @emit(line, :needs_path(given, opened))
  }
}

fn Builder.open_all(edit self, call: Node, opener: Opener) -> Slot {
  line = call.line
  match library.handles_of(opener) {
    :alone => @open(call, opener)
    :first_of_pair => @pack(line, [@open(call, opener), @unknown(line)])
    :second_of_pair => @pack(line, [@unknown(line), @open(call, opener)])
    :both_of_pair => @pack(line, [@open(call, opener), @open(call, opener)])
  }
}

// A search follows one file at a time. For the others that are opened here, it takes the second
// edge.
fn Builder.open(edit self, call: Node, opener: Opener) -> Slot {
  (line, slot, after) = (call.line, @temporary(), @point())
  @link(after, line, :open(slot, opener), :opens)
  @graph.opening_calls[EdgeId.at(@graph.edges, @graph.edges.size - 1)] = call.id
  @link(after, line, if opener.is_sure { :constant(slot, :stream) } else { :fresh(slot) })
  @at = after
  if not opener.is_sure { @mark_stream(line, slot) }
  slot
}

// Whether the call just puts a new face on a file that somebody else has to close.
fn is_given_open_file(opener: Opener, arguments: [Argument], has_fileobj: Bool) -> Bool {
  first = first_of(arguments)?.node
  has_path = first is some(path) and path.word() != "None"
  (has_fileobj and not has_path)
    or arguments.any(argument => argument.keyword == "closefd" and argument.node.word() == "False")
    or (opener == :file and first is some(given) and is_descriptor(given))
}

fn ScriptFacts.is_in_memory(self, opener: Opener, arguments: [Argument]) -> Bool {
  (keyword, memory) = opener.in_memory() else return false
  argument_for(arguments, 0, keyword) is some(given) and @constant_of(given.node) == memory
}

fn is_descriptor(node: Node) -> Bool {
  (node.kind == :constant and node.word() == "int")
    or (node.kind == :call and node.child("func").word() == "fileno")
}

// The stream that an archive is given beside its path.
fn ScriptFacts.fileobj_of(self, call: Node, arguments: [Argument]) -> Slot? {
  name = @external_name(call.child("func")) else ""
  argument_for(arguments, library.fileobj_position(name) else arguments.size, "fileobj")?.value
}
