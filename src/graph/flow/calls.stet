part of flow

data Argument { keyword: Text?, node: Node, value: Slot }

// What a call is taken to reach. Each of the first four needs a different meaning, so a callee
// can't be two of them.
type Callee =
  | helper(Helper)        // one of the script's functions, which a route can go into
  | class(UnitId)         // a class whose objects are followed
  | library(Behavior)     // a built-in or an import whose behavior is known
  | set_up(name: Text)    // one of logging's functions that don't fail
  | method(List<Method>)  // any other attribute, with the followed methods that it may be
  | unknown

fn Builder.callee_of(self, call: Node, meanings: [Meaning]) -> Callee {
  callee = call.child("func")
  if @helper_of(call) is some(helper) { return :helper(helper) }
  if @script.meanings.class_named(@script.names, callee) is some(class)
      and @script.classes.has(class) {
    return :class(class)
  }

  if shared_behavior(meanings) is some(behavior) { return :library(behavior) }
  if meanings is [:external(name)] and library.is_set_up_function(name) { return :set_up(name) }
  if callee.kind == :attribute { :method(@methods_called_by(call)) } else { :unknown }
}

fn Builder.call(edit self, node: Node) -> Slot {
  callee = node.child("func")
  meanings = @script.meanings_of(callee)
  match @callee_of(node, meanings) {
    :helper(helper) => @helper_call(node, helper)
    :class(class) => @construct(node, class)
    :library(behavior) => {
      if callee.kind == :attribute { _ = @object_of(callee) }
      @library_call(node, behavior)
    }
    :set_up(name) => {
      @check_callee(node, meanings)
      @set_up_function(node, name)
    }
    :method(methods) => {
      @check_callee(node, meanings, methods)
      @method_call(node, methods)
    }
    :unknown => {
      @check_callee(node, meanings)
      @use_as_function(node)
      arguments = @arguments(node)
      @unknown_call(node, arguments)
    }
  }
}

// Notes what a call that isn't followed may reach, apart from the `dispatched` methods.
fn Builder.check_callee(edit self, call: Node, meanings: [Meaning], dispatched: [Method] = []) {
  for meaning in meanings {
    is_dispatched = meaning is :function(unit) | :method(unit)
      and dispatched.any(method => @script.names.method(method.class, method.name) == unit)
    if not is_dispatched { @check_unfollowed(call.child("func"), meaning) }
  }

  if meanings is [:external("getattr")] { @check_getattr(call) }
  @check_logging(call)
}

// The callee may be an object with a __call__.
fn Builder.use_as_function(edit self, call: Node) {
  callee = call.child("func")
  if callee.kind != :identifier {
    called = @value(callee)
    @use_member(call.line, called, "__call__")
  } else if @script.names.variable_of(callee) is some(called)
      and not @script.classes_in(callee).is_empty() {
    @use_member(call.line, called, "__call__")
  }
}

// What the callee does, if it's known and the same for everything that the callee can be.
fn shared_behavior(meanings: [Meaning]) -> Behavior? {
  behaviors =
    meanings.map(meaning => if meaning is :external(name) { library.behavior(name) } else { none })
  if behaviors.all(behavior => behavior is some(:opens(:file | :archive)))
      and behaviors.has(:opens(:archive)) {
    return :opens(:archive)
  }

  first = try behaviors.first()
  if behaviors.all(behavior => behavior == first) { first } else { none }
}

// Call this for each use of a name that isn't a call that's followed.
fn Builder.check_unfollowed(edit self, node: Node, meaning: Meaning) {
  line = node.line
  match meaning {
    :function(unit) | :method(unit) => @graph.indirect_uses.push(IndirectUse { unit, line })
    :external(name) if library.behavior(name) is some(:opens(_) | :makes_opener) =>
      @gap(line, "{name} is used indirectly here, so the files that it opens aren't followed")
    else => {}
  }

  @graph.mentions.append(mentions.mentions_in(@script.names, node, meaning))
}

fn Builder.check_getattr(edit self, call: Node) {
  [object, name, ..] = call.all("args") else return
  module = @script.external_name(object) else return
  member = if @script.constant_of(name) is some(:text(text)) { text } else { "open" }
  if library.is_listed_opener("{module}.{member}") {
    @gap(call.line, "{module}.{member} may be fetched by getattr(), which isn't followed")
  }
}

// The file, descriptor or path that a library's call is about.
fn first_of(arguments: [Argument]) -> Argument? {
  arguments.first_where(
    argument => argument.keyword is not some(keyword) or library.names_first_parameter(keyword)
  )
}

fn argument_for(arguments: [Argument], position: Int, keyword: Str) -> Argument? {
  if arguments.get(position) is some(argument) and argument.keyword is none { return argument }
  arguments.first_where(argument => argument.keyword == keyword)
}

fn Builder.unknown_call(
  edit self,
  node: Node,
  arguments: [Argument],
  seldom_fails: Bool = false,
) -> Slot {
  @pass_away(node, arguments)
  @note_changes(node)
  if seldom_fails { @may_raise_if_expected(node.line) } else { @may_raise(node.line) }
  @unknown(node.line)
}

fn Builder.pass_away(edit self, node: Node, arguments: [Argument]) {
  why = passed_to(node)
  for argument in arguments {
    @emit(node.line, :escape(argument.value, why))
    @disturb_argument(argument)
  }
}

fn passed_to(call: Node) -> Text {
  "it's passed to {spelling(call.child("func"))}(), which may close or keep it"
}

fn Builder.arguments(edit self, call: Node) -> List<Argument> {
  if @here.worked_out.get(call.id) is some(arguments) { return arguments }
  positional =
    call.all("args").map(node => Argument { keyword: none, node, value: @lasting_value(node) })
  positional + call.all("keywords").map(keyword => {
    node = keyword.child("value")
    Argument { keyword: keyword.word(), node, value: @lasting_value(node) }
  })
}

fn Builder.wrapped(edit self, line: Int, inner: Slot) -> Slot {
  outer = @temporary()
  @emit(line, :wrap(outer, inner))
  outer
}

// A callee as it's written, for a message.
fn spelling(node: Node) -> Text {
  match node.kind {
    :identifier => node.word()
    :attribute => "{spelling(node.child("value"))}.{node.word()}"
    else => "(...)"
  }
}
