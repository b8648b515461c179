part of flow

// A method that's only known by its name `may_be_own`, if one of the script's classes has it too.
fn Builder.library_call(
  edit self,
  call: Node,
  behavior: Behavior,
  may_be_own: Bool = false,
) -> Slot {
  (line, callee) = (call.line, call.child("func"))
  arguments = @arguments(call)
  @lend(call, arguments)
  if may_be_own { @pass_away(call, arguments) }
  @note_changes(call)
  first = first_of(arguments)?.value else @unknown(line)
  match behavior {
    :opens(opener) => return @open_call(call, opener, arguments, first)
    :wraps => return @wrapping_call(call, first)
    :manages => return @managing_call(line, first)
    :borrows_safely | :computes | :makes_path => return @safe_call(call, arguments, first)
    :makes_buffer => return @constant(line, :stream)
    :makes_opener => {
      @gap(line, "the files that argparse.FileType opens aren't followed")
      return @unknown_call(call, arguments)
    }
    :closes => @close(line, first)
    :closes_current_input => @close(line, @here.current_input)
    :borrows | :converts => @may_raise_unless_trivial(call, arguments)
    :borrows_first => {
      @pass_away(call, unborrowed(call, arguments))
      @may_raise_unless_trivial(call, arguments)
    }
    :makes_manager => {}
    :exits => @throw_builtin(line, "SystemExit", :exits)
    :halts => @at = @point()
    :lists_variables => if arguments.is_empty() {
      @emit(line, :doubt("{spelling(callee)}() may be used to find it"))
    }
    :runs_hidden_code => {
      @gap(line, "the code that {spelling(callee)}() runs isn't read")
      @emit(line, :doubt("{spelling(callee)}() may close it"))
      @may_raise(line)
    }
  }

  @recalled(call)
}

// A library may take the items out of a tuple or a collection, unless it only glances at them.
fn Builder.lend(edit self, call: Node, arguments: [Argument]) {
  is_glance = @script.external_name(call.child("func")) is some(name) and library.is_glance(name)
  for argument in arguments {
    if is_glance and @script.may_be_collection(argument.node) {
      @keeping(call.line, :borrow(argument.value))
    } else {
      @spill(call.line, argument.value)
    }
  }
}

fn Builder.wrapping_call(edit self, call: Node, inner: Slot) -> Slot {
  @expose(call.line, inner, "it's wrapped by {spelling(call.child("func"))}()")
  wrapper = @wrapped(call.line, inner)
  @mark_stream(call.line, wrapper)
  wrapper
}

fn Builder.managing_call(edit self, line: Int, managed: Slot) -> Slot {
  manager = @temporary()
  @emit(line, :assign(manager, managed))
  @emit(line, :manage(manager))
  manager
}

// It only fails if a handler is waiting, or it decodes.
fn Builder.safe_call(edit self, call: Node, arguments: [Argument], first: Slot) -> Slot {
  callee = call.child("func")
  if library.tests_class(callee.word()) { @emit(call.line, :escape(first, untold_test)) }
  if arguments is [measured] and @script.external_name(callee) == "len" {
    return @length(call, measured)
  }

  if library.decodes(callee.word(), arguments.size) {
    @may_raise(call.line)
  } else {
    @may_raise_if_expected(call.line)
  }

  @recalled(call)
}

// The arguments that a call which borrows its first may return or keep.
fn unborrowed(call: Node, arguments: [Argument]) -> [Argument] {
  count = call.all("args").size
  if count == 0 or library.chooses(call.child("func").word(), count) {
    arguments
  } else {
    arguments[1..]
  }
}

// Neither `list()` nor `range(3)` can fail.
fn Builder.may_raise_unless_trivial(edit self, call: Node, arguments: [Argument]) {
  makes_empty = arguments.is_empty() and makes_collection(call)
  if not makes_empty and @script.range_bounds(call) is none { @may_raise(call.line) }
}
