part of flow

// An archive opens no file if it's given a stream. This notes the values that are streams, where
// nothing else is known of them: one may be false, or be None, as what extractfile() returns may.
fn Builder.mark_stream(edit self, line: Int, value: Slot, is_sure: Bool = true) {
  @emit(line, :mark_stream(value, if is_sure { :surely } else { :perhaps }))
}

// A manager that isn't known may give a stream, or a path.
fn Builder.mark_entered(edit self, manager: Node, given: Slot) {
  if @script.meanings_of(manager) != [:path] { @mark_stream(manager.line, given, is_sure: false) }
}

// The same goes for each name in `with manager as (a, b)`.
fn Builder.mark_unpacked(edit self, manager: Node, target: Node) {
  for item in target.all("elts") {
    if item.kind == :identifier { @mark_entered(manager, @variable(item, item.word())) }
    @mark_unpacked(manager, item)
  }
}

fn ScriptFacts.is_process_pipe(self, attribute: Node) -> Bool {
  library.is_process_stream(attribute.word()) and @sorts_of(attribute.child("value")).has(:file)
}
