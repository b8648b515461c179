part of flow

// Database modules stand in for one another, so a script may pass one on, for its connect().
fn Builder.check_driver(edit self, passed_on: Node) {
  if passed_on.kind == :identifier and @script.meanings_of(passed_on).has(:external("sqlite3")) {
    @check_unfollowed(passed_on, :external("sqlite3.connect"))
  }
}

// Cursors aren't followed, so making one raises a doubt if the script may close what's behind it.
fn Builder.check_cursor(edit self, callee: Node, object: Slot) {
  if @script.closes_through_cursors {
    @emit(callee.line, :escape(object, "it gets a cursor, whose .connection may be closed"))
  }
}

// Whether this closes some `x.connection`, or gives it a name to be closed by.
fn ScriptFacts.may_close_through_cursor(self, node: Node) -> Bool {
  is_taken = match node.kind {
    :attribute => node.word() == "close"
    :call => @external_name(node.child("func")) == "contextlib.closing"
    :assign | :ann_assign | :named_expr => true
    else => false
  }

  is_taken
    and node.children.any(
      child => child.kind == :attribute
        and child.words is ["connection", "Load"]
        and @meanings_of(child.child("value")).has(:unknown)
    )
}
