part of flow

fn Builder.set_up_function(edit self, call: Node, name: Str) -> Slot {
  arguments = @arguments(call)
  @pass_away(call, arguments)
  made = @unknown(call.line)

  // A logger isn't None, which matters to `if log is None: log = getLogger()`.
  if name == "logging.getLogger" and @graph.has_loggers() {
    @emit(call.line, :assume(made, Fact { test: :is_true, holds: true }))
  }

  made
}

// It can fail unless its object is logging's own on every route, or is the handler that's followed.
fn Builder.set_up_method(edit self, call: Node, object: Slot) -> Slot {
  arguments = @begin_method(call, object)
  @pass_away(call, arguments)
  if not @is_logger_or_handler(call.child("func").child("value")) {
    start = @at
    @emit(call.line, :logging(:is_other_than_handler(object)))
    @may_raise(call.line)
    @at = start
  }

  @unknown(call.line)
}

// Many classes may share an attribute such as `self.log`, so each is only traced once.
fn Builder.is_logger_or_handler(edit self, node: Node) -> Bool {
  if node.kind != :attribute or @script.origins.given(:attribute(node.word())).is_empty() {
    return @script.comes_from_logging(node)
  }

  if @logging_attributes.get(node.word()) is some(answer) { return answer }
  answer = @script.comes_from_logging(node)
  @logging_attributes[node.word()] = answer
  answer
}

fn ScriptFacts.comes_from_logging(self, node: Node) -> Bool {
  ends = @origins.trace(@names, node).ends
  not ends.is_empty() and ends.all(end => {
    callee = end.optional("func") else return @external_name(end) == "logging.root"
    if callee.kind == :attribute and callee.word() == "getChild" {
      return not @values.loggers_in(@names, callee.child("value")).is_empty()
    }

    makers = @meanings_of(callee)
    not makers.is_empty()
      and makers.all(
        meaning => meaning is :external(name) and library.makes_logger_or_handler(name)
      )
  })
}

fn ScriptFacts.is_log_level(self, attribute: Node) -> Bool {
  @external_name(attribute) is some(name) and library.is_log_level(name)
}

// A call of addHandler or removeHandler, if this is one. Neither fails.
fn Builder.logger_call(edit self, call: Node, logger: Slot) -> Slot? {
  callee = call.child("func")
  if callee.word() is not "addHandler" | "removeHandler"
      or @script.names.has_member(callee.word())
      or call.children.size != 2
      or call.is_spread() {
    return none
  }

  @disturb(callee.child("value"), logger, :contents)
  [handler] = @arguments(call) else panic("its arguments were counted")
  possible = @script.values.loggers_in(@script.names, callee.child("value"))
  name = loggers.fixed_name(possible)
  if @script.loggers.follows(callee) {
    @add_handler(call, handler, name)
  } else if callee.word() == "removeHandler" and not possible.is_empty() {
    @emit(call.line, :logging(:remove(handler.value, name)))
  } else {
    @pass_away(call, [handler])
  }

  @unknown(call.line)
}

fn Builder.add_handler(edit self, call: Node, handler: Argument, logger: Text?) {
  mark = Slot { ..@temporary(), owner: UnitId.at(@script.names.units, 0) }
  addition = Addition {
    written: @script.loggers.written(call),
    mark,
    handler: handler.value,
    logger,
    why: passed_to(call),
  }

  (other, after) = (@point(), @point())
  @link(after, call.line, :logging(:add(addition)), :keeps)
  @link(other, call.line, :logging(:add_again(addition)), :adds_again)
  @link(other, call.line, :logging(:add_other(addition)))
  @at = other
  @pass_away(call, [handler])
  @join(after)
}

// Call this for each expression that's worked out, and each target that's stored to.
fn Builder.note_caches(edit self, node: Node) {
  if @script.caches.uses.get(node.id) is some(uses) {
    @emit(node.line, :logging(:use_caches(copy uses)))
  }
}

// Raises a doubt where a call, or a use of `.handlers`, may take away any logger's handlers.
fn Builder.check_logging(edit self, node: Node) {
  if not @graph.has_loggers() { return }
  used = node.optional("func") else node
  name = @script.external_name(used) else ""
  is_unsettling = if node.kind == :call {
    library.resets_handlers(name, node.all("keywords").map(given => given.word()))
  } else {
    @script.loggers.is_unsettling(node) and not name.ends_with("logging.handlers")
  }

  if is_unsettling {
    @emit(node.line, :logging(:unsettle("what {spelling(used)} does to it isn't followed")))
  }
}
