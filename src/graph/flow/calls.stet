part of flow

data Argument { keyword: Text?, node: Node, value: Slot }

// What a call is taken to reach. Each of the first four needs a different meaning, so a callee
// can't be two of them.
type Callee =
  | helper(Helper)        // one of the script's functions, which a route can go into
  | class(UnitId)         // a class whose objects are followed
  | library(Behavior)     // a built-in or an import whose behavior is known
  | set_up(name: Text)    // one of logging's functions that don't fail
  | method(List<Method>)  // any other attribute, with the followed methods that it may be
  | unknown

fn Builder.callee_of(self, call: Node, meanings: [Meaning]) -> Callee {
  callee = call.child("func")
  if @helper_of(call) is some(helper) { return :helper(helper) }
  if @meanings.class_named(@names, callee) is some(class) and @graph.classes.has(class) {
    return :class(class)
  }

  if shared_behavior(meanings) is some(behavior) { return :library(behavior) }
  if meanings is [:external(name)] and library.is_set_up_function(name) { return :set_up(name) }
  if callee.kind == :attribute { :method(@methods_called_by(call)) } else { :unknown }
}

fn Builder.call(edit self, node: Node) -> Slot {
  callee = node.child("func")
  meanings = @meanings.of(@names, callee)
  match @callee_of(node, meanings) {
    :helper(helper) => @helper_call(node, helper)
    :class(class) => @construct(node, class)
    :library(behavior) => {
      if callee.kind == :attribute { _ = @object_of(callee) }
      @library_call(node, behavior)
    }
    :set_up(name) => {
      @check_callee(node, meanings)
      @set_up_function(node, name)
    }
    :method(methods) => {
      @check_callee(node, meanings, methods)
      @method_call(node, methods)
    }
    :unknown => {
      @check_callee(node, meanings)
      @use_as_function(node)
      arguments = @arguments(node)
      @unknown_call(node, arguments)
    }
  }
}

// Notes what a call that isn't followed may reach, apart from the `dispatched` methods.
fn Builder.check_callee(edit self, call: Node, meanings: [Meaning], dispatched: [Method] = []) {
  for meaning in meanings {
    is_dispatched = meaning is :function(unit) | :method(unit)
      and dispatched.any(method => @names.method(method.class, method.name) == unit)
    if not is_dispatched { @check_unfollowed(call.child("func"), meaning) }
  }

  if meanings is [:external("getattr")] { @check_getattr(call) }
  @check_logging(call)
}

// The callee may be an object with a __call__.
fn Builder.use_as_function(edit self, call: Node) {
  callee = call.child("func")
  if callee.kind != :identifier {
    called = @value(callee)
    @use_member(call.line, called, "__call__")
  } else if @names.variable_of(callee) is some(called) and not @classes_in(callee).is_empty() {
    @use_member(call.line, called, "__call__")
  }
}

// What the callee does, if it's known and the same for everything that the callee can be.
fn shared_behavior(meanings: [Meaning]) -> Behavior? {
  behaviors =
    meanings.map(meaning => if meaning is :external(name) { library.behavior(name) } else { none })
  if behaviors.all(behavior => behavior is some(:opens(:file | :archive)))
      and behaviors.has(:opens(:archive)) {
    return :opens(:archive)
  }

  first = try behaviors.first()
  if behaviors.all(behavior => behavior == first) { first } else { none }
}

// Call this for each use of a name that isn't a call that's followed.
fn Builder.check_unfollowed(edit self, node: Node, meaning: Meaning) {
  line = node.line
  match meaning {
    :function(unit) | :method(unit) => @graph.indirect_uses.push(IndirectUse { unit, line })
    :external(name) if library.behavior(name) is some(:opens(_) | :makes_opener) =>
      @gap(line, "{name} is used indirectly here, so the files that it opens aren't followed")
    else => {}
  }

  @graph.mentions.append(mentions.mentions_in(@names, node, meaning))
}

fn Builder.check_getattr(edit self, call: Node) {
  [object, name, ..] = call.all("args") else return
  module = @meanings.external_name(@names, object) else return
  member = if @constant_of(name) is some(:text(text)) { text } else { "open" }
  if library.is_listed_opener("{module}.{member}") {
    @gap(call.line, "{module}.{member} may be fetched by getattr(), which isn't followed")
  }
}

// A method that's only known by its name `may_be_own`, if one of the script's classes has it too.
fn Builder.library_call(
  edit self,
  node: Node,
  behavior: Behavior,
  may_be_own: Bool = false,
) -> Slot {
  arguments = @arguments(node)
  is_glance =
    @meanings.external_name(@names, node.child("func")) is some("len" | "print" | "str" | "repr")
  for argument in arguments {
    if is_glance and @may_be_collection(argument.node) {
      @keeping(node.line, :borrow(argument.value))
    } else {
      @spill(node.line, argument.value)
    }
  }

  if may_be_own { @pass_away(node, arguments) }
  @note_changes(node)
  first = first_of(arguments)?.value else @unknown(node.line)
  match behavior {
    :opens(opener) => return @open_call(node, opener, arguments, first)
    :wraps => {
      @expose(node.line, first, "it's wrapped by {spelling(node.child("func"))}()")
      wrapper = @wrapped(node.line, first)
      @mark_stream(node.line, wrapper)
      return wrapper
    }
    :manages => {
      manager = @temporary()
      @emit(node.line, :assign(manager, first))
      @emit(node.line, :manage(manager))
      return manager
    }
    :closes => @close(node.line, first)
    :closes_current_input => @close(node.line, @current_input)
    :borrows | :borrows_first | :converts => {
      if behavior == :borrows_first {
        // `min(a, b)` returns one of them, where `min(a)` only reads it.
        is_choice = node.child("func").word() is "min" | "max" and node.all("args").size > 1
        for index, argument in arguments {
          if index > 0 or argument.keyword is not none or is_choice { @pass_away(node, [argument]) }
        }
      }

      makes_empty = arguments.is_empty() and makes_collection(node)
      if not makes_empty and @range_bounds(node) is none { @may_raise(node.line) }
    }
    :borrows_safely | :computes | :makes_path => {
      if node.child("func").word() is "type" | "callable" {
        @emit(node.line, :escape(first, untold_test))
      }

      is_decoding = node.child("func").word() == "str" and arguments.size > 1
      if arguments is [measured] and @meanings.external_name(@names, node.child("func")) == "len" {
        return @length(node, measured)
      }

      if is_decoding { @may_raise(node.line) } else { @may_raise_if_expected(node.line) }
    }
    :makes_manager => {}
    :makes_opener => {
      @gap(node.line, "the files that argparse.FileType opens aren't followed")
      return @unknown_call(node, arguments)
    }
    :makes_buffer => return @constant(node.line, :stream)
    :exits => @throw_builtin(node.line, "SystemExit", :exits)
    :lists_variables => if arguments.is_empty() {
      @emit(node.line, :doubt("{spelling(node.child("func"))}() may be used to find it"))
    }
    :halts => @at = @point()
    :runs_hidden_code => {
      @gap(node.line, "the code that {spelling(node.child("func"))}() runs isn't read")
      @emit(node.line, :doubt("{spelling(node.child("func"))}() may close it"))
      @may_raise(node.line)
    }
  }

  @recalled(node)
}

fn Builder.open_call(
  edit self,
  node: Node,
  opener: Opener,
  arguments: [Argument],
  first: Slot,
) -> Slot {
  line = node.line
  if opener.may_keep { @pass_away(node, arguments) }
  is_stream = opener is :archive | :reader and @constants.get(first) is some(:stream | :standard(_))
  fileobj = @fileobj_of(node, arguments)
  if is_stream
      or is_given_open_file(opener, arguments, fileobj is not none)
      or @is_in_memory(opener, arguments) {
    @may_raise(line)
    return @constant(line, :stream)
  }

  (result, after) = (@temporary(), @point())
  if fileobj is some(given) {
    (missing, present) = (@point(), @point())
    @fork(line, given, :same(:null), missing, present)
    @at = present
    @may_raise(line)
    @link(after, line, :constant(result, :stream))
    @at = missing
  }

  if opener is :file | :archive | :reader {
    (given_stream, given_path) = (@point(), @point())
    @fork(line, first, :is_stream, given_stream, given_path)
    @at = given_stream
    if opener != :file { @may_raise(line) }
    @link(
      after,
      line,
      if opener == :file { :assign(result, first) } else { :constant(result, :stream) },
    )
    @at = given_path
  }

  @may_raise(line)
  if opener == :process {
    @emit(line, :fresh(result))
    if not @split_by_pipes(line, arguments, after) {
      @at = after
      return result
    }
  }

  opened = match opener {
    :descriptor_and_path | :first_of_pair => @pack(line, [@open(node, opener), @unknown(line)])
    :second_of_pair => @pack(line, [@unknown(line), @open(node, opener)])
    :two_descriptors | :pair => @pack(line, [@open(node, opener), @open(node, opener)])
    else => @open(node, opener)
  }

  if opener is :archive | :reader { @emit(line, :needs_path(first, opened)) }
  if fileobj is some(given) and not @constants.has(given) {
    @emit(line, :escape(opened, "it only opens a file if its fileobj is None"))
    @emit(line, :needs_path(given, opened))
  }

  if opener == :current_input { @emit(line, :assign(@current_input, opened)) }
  @emit(line, :assign(result, opened))
  @join(after)
  result
}

// A search follows one file at a time. For the others that are opened here, it takes the second
// edge.
fn Builder.open(edit self, call: Node, opener: Opener) -> Slot {
  (line, slot, after) = (call.line, @temporary(), @point())
  @link(after, line, :open(slot, opener), :opens)
  @graph.opening_calls[EdgeId.at(@graph.edges, @graph.edges.size - 1)] = call.id
  @link(after, line, if opener.is_sure { :constant(slot, :stream) } else { :fresh(slot) })
  @at = after
  if not opener.is_sure { @mark_stream(line, slot) }
  slot
}

// Whether the call just puts a new face on a file that somebody else has to close.
fn is_given_open_file(opener: Opener, arguments: [Argument], has_fileobj: Bool) -> Bool {
  first = first_of(arguments)?.node
  has_path = first is some(path) and path.word() != "None"
  (has_fileobj and not has_path)
    or arguments.any(argument => argument.keyword == "closefd" and argument.node.word() == "False")
    or (opener == :file and first is some(given) and is_descriptor(given))
}

fn Builder.is_in_memory(self, opener: Opener, arguments: [Argument]) -> Bool {
  (keyword, memory) = match opener {
    :connection => ("database", Constant.text(":memory:"))
    :memory_map => ("fileno", Constant.number(-1))
    else => return false
  }

  argument_for(arguments, 0, keyword) is some(given) and @constant_of(given.node) == memory
}

// The file, descriptor or path that a library's call is about.
fn first_of(arguments: [Argument]) -> Argument? {
  arguments.first_where(
    argument => argument.keyword is not some(keyword) or library.names_first_parameter(keyword)
  )
}

fn argument_for(arguments: [Argument], position: Int, keyword: Str) -> Argument? {
  if arguments.get(position) is some(argument) and argument.keyword is none { return argument }
  arguments.first_where(argument => argument.keyword == keyword)
}

fn is_descriptor(node: Node) -> Bool {
  (node.kind == :constant and node.word() == "int")
    or (node.kind == :call and node.child("func").word() == "fileno")
}

fn Builder.unknown_call(
  edit self,
  node: Node,
  arguments: [Argument],
  seldom_fails: Bool = false,
) -> Slot {
  @pass_away(node, arguments)
  @note_changes(node)
  if seldom_fails { @may_raise_if_expected(node.line) } else { @may_raise(node.line) }
  @unknown(node.line)
}

fn Builder.pass_away(edit self, node: Node, arguments: [Argument]) {
  why = passed_to(node)
  for argument in arguments {
    @emit(node.line, :escape(argument.value, why))
    @disturb_argument(argument)
  }
}

fn passed_to(call: Node) -> Text {
  "it's passed to {spelling(call.child("func"))}(), which may close or keep it"
}

fn Builder.arguments(edit self, call: Node) -> List<Argument> {
  if @worked_out.get(call.id) is some(arguments) { return arguments }
  positional =
    call.all("args").map(node => Argument { keyword: none, node, value: @lasting_value(node) })
  positional + call.all("keywords").map(keyword => {
    node = keyword.child("value")
    Argument { keyword: keyword.word(), node, value: @lasting_value(node) }
  })
}

fn Builder.wrapped(edit self, line: Int, inner: Slot) -> Slot {
  outer = @temporary()
  @emit(line, :wrap(outer, inner))
  outer
}

// A callee as it's written, for a message.
fn spelling(node: Node) -> Text {
  match node.kind {
    :identifier => node.word()
    :attribute => "{spelling(node.child("value"))}.{node.word()}"
    else => "(...)"
  }
}
