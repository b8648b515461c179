part of route

// The file is a handler of a logger's, which logging closes at exit.
pub data Attachment {
  mark: Slot,
  chain: List<Written>?,  // It's none if the route can't come this way again.
  logger: Text?,
  is_unsettled: Bool = false,
  history: CacheHistory = :watching([]),
}

fn State.step_logging(edit self, graph: Graph, focus: Focus, logging: Logging) -> Outcome {
  match logging {
    :add(addition) => {
      if not @is_handler(addition.handler) { return :stops }
      chain = @chain_to(graph, addition)
      if chain is not none { @attachments.retain(attachment => attachment.chain != chain) }
      @attachments.push_unique(Attachment { mark: addition.mark, chain, logger: addition.logger })
    }
    :add_again(addition) => {
      if @is_handler(addition.handler) or @added_by(graph, addition) is none { return :stops }
      if not @is_piled_on and @excuse_for(graph, addition) is not none { @is_doubted = true }
      @is_piled_on = true
    }
    :add_other(addition) => if @is_handler(addition.handler)
        or @added_by(graph, addition) is not none {
      return :stops
    }
    :remove(handler, logger) => if @is_file(handler) {
      @attachments.retain(
        attachment => attachment.logger is some(own) and logger is some(other) and own != other
      )
    } else if @holders.has(handler) {
      @is_doubted = true
    }
    :is_other_than_handler(slot) => if @is_handler(slot) { return :stops }
    :pass_guard(guard) => for attachment in copy @attachments {
      if attachment.logger is not none and attachment.logger == guard.logger {
        // A file that has been out of sight may have come back to be removed.
        if not attachment.is_unsettled and not (@is_doubted and guard.may_be_undone) {
          return :stops
        }
      } else if may_be_seen_by(attachment, guard) {
        @is_doubted = true
      }
    }
    :use_caches(uses) => for edit attachment in @attachments {
      for (look, use) in uses { attachment.note(graph, look, use) }
    }
    :unsettle(_) => for edit attachment in @attachments {
      attachment.is_unsettled = true
      @is_doubted = true
    }
    :abandon => {
      body = graph.body(focus.unit)
      is_returned = @rising is none and @is_returned_in(body.result)
      if not @is_logged() or not @calls.is_empty() or not body.may_be_repeated or is_returned {
        return :stops
      }

      @is_doubted = true
      return :lost
    }
  }

  :goes_on
}

fn may_be_seen_by(attachment: Attachment, guard: Guard) -> Bool {
  (some(own), some(asked)) = (attachment.logger, guard.logger) else return true
  guard.asks_parents and (own.is_empty() or asked.starts_with("{own}."))
}

fn State.is_handler(self, slot: Slot) -> Bool { @is_file(slot) and @opener() == :log_handler }

fn State.added_by(self, graph: Graph, addition: Addition) -> read Attachment? {
  chain = try @chain_to(graph, addition)
  @attachments.first_where(attachment => attachment.chain == chain)
}

// The calls by which the route has come to this addHandler, and then that one, if any is in a loop.
fn State.chain_to(self, graph: Graph, addition: Addition) -> List<Written>? {
  chain = @calls.map(entering => graph.call_at(entering).written) + [addition.written]
  if chain.any(call => call.is_in_loop) { chain } else { none }
}

// Whether the file can be left to its logger. Once another is piled on it, the script has to close
// it.
fn State.is_logged(self) -> Bool { not @attachments.is_empty() and not @is_piled_on }
