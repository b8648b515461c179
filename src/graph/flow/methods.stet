part of flow

// The first three can't overlap, so their order doesn't matter. A logger's and a collection's
// methods have different names, and each gives way if one of the script's classes may be meant.
fn Builder.method_call(edit self, call: Node, methods: [Method]) -> Slot {
  object = @object_of(call.child("func"))
  if @logger_call(call, object) is some(value) { return value }
  if @collection_call(call, object) is some(value) { return value }
  if not methods.is_empty() { return @object_call(call, object, methods) }

  @use_member(call.line, object, call.child("func").word())
  @call_by_name(call, object)
}

// A method that isn't followed is taken to do what its name suggests.
fn Builder.call_by_name(edit self, call: Node, object: Slot) -> Slot {
  callee = call.child("func")
  match library.role_of(callee.word()) {
    :closes => @closing_call(call, object)
    :enters_context => @enter_context(call, object)
    :gives_same_file => @wrapped(call.line, object)
    :makes_cursor => {
      @check_cursor(callee, object)
      @unknown_method_call(call, object)
    }
    :communicates => @communicate_call(call, object)
    :kills => @kill_call(call, object)
    :sets_up => @set_up_method(call, object)
    :adds_one_item => @unknown_method_call(call, object, seldom_fails: true)
    :needs_stream => {
      result = @unknown_method_call(call, object)
      @mark_stream(callee.line, object)
      result
    }
    :gives_stream => {
      result = @unknown_method_call(call, object)
      @mark_stream(callee.line, result)
      result
    }
    :other => match @script.method_behavior(call) {
      some(behavior) =>
        @library_call(call, behavior, may_be_own: @script.names.has_member(callee.word()))
      none => @unknown_method_call(call, object)
    }
  }
}

fn ScriptFacts.method_behavior(self, call: Node) -> Behavior? {
  name = call.child("func").word()
  given = call.all("args").map(argument => @constant_of(argument))

  // A `get` with a plain key is taken to be a dictionary's, and not a queue's or a web client's.
  is_lookup = name == "get"
    and given.first() is some(some(:text(key)))
    and not key.contains("/")
    and given.all(constant => constant is not none)
    and call.all("keywords").is_empty()
  if is_lookup { return :computes }
  if name == "replace" and given.size == 1 { return none }  // It's a path's, and not a str's.
  if library.method_opener(name, given.size, @imported) is some(opener) { return :opens(opener) }
  library.method_behavior(name)
}

fn Builder.closing_call(edit self, call: Node, object: Slot) -> Slot {
  arguments = @arguments(call)
  @pass_away(call, arguments)
  @note_changes(call)
  if call.child("func").word() == library.with_exit {
    @emit(call.line, :close(object, library.with_exit))
  } else {
    @close(call.line, object)
  }

  @unknown(call.line)
}

fn Builder.unknown_method_call(
  edit self,
  call: Node,
  object: Slot,
  seldom_fails: Bool = false,
) -> Slot {
  arguments = @begin_method(call, object)
  @close_by_method(call, object)
  @unknown_call(call, arguments, seldom_fails)
}

// Works out the arguments of a method that may change its object.
fn Builder.begin_method(edit self, call: Node, object: Slot) -> List<Argument> {
  @disturb(call.child("func").child("value"), object, :contents)
  arguments = @arguments(call)
  @note_keys_of_call(call)
  arguments
}

// Some handles are closed by a method of their own, such as `quit`. This comes before the edge on
// which that call fails, since a handle counts as closed even then.
fn Builder.close_by_method(edit self, call: Node, object: Slot) {
  name = call.child("func").word()
  if library.is_closing_method(name) { @emit(call.line, :close(object, name)) }
}
