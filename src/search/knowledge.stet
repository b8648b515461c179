// What a route has established about values other than its file. Slots that were assigned from one
// another share a symbol, so a test of one is a test of all.
import /src/graph/graph { Disturbance, Member, Streamness, Upset }
import /src/graph/terms { Expression, Formula, Term }
import /src/python/facts { Constant, Fact }
import /src/trace/names { Slot }

type SymbolId = index of Knowledge.symbols

data Symbol {
  facts: List<Fact> = [],
  former: List<Fact> = [],  // These probably hold, going by its length or an earlier test.
  streamness: Streamness = :unknown,
  family: SymbolId? = none,  // Those that share this are probably one value.
}

// A formula, with the values that its variables had.
data Applied { term: Term, inputs: List<SymbolId> }
data Answer { symbol: SymbolId, members: List<Member>, age: Age = :fresh }

// One that's `shaken` has only been changed if some other name was for the same thing.
type Age = fresh | shaken | stale

pub type Knowledge {
  by_slot: Map<Slot, SymbolId> = Map(),
  symbols: List<Symbol> = [],
  answers: Map<Applied, Answer> = Map(),
}

pub type Fit = fits | doubtful | contradicts

// Equal knowledge has equal keys, once it has been through `keep`.
pub type Key {
  slots: List<(Slot, SymbolId)>,
  symbols: List<Symbol>,
  answers: List<(Applied, Answer)>,
}

pub fn Knowledge.new() -> Knowledge { Knowledge {} }

pub fn Knowledge.key(take self) -> Key {
  Key {
    slots: @by_slot.map((slot, symbol) => (slot, symbol)),
    symbols: @symbols,
    answers: @answers.map((applied, answer) => (applied, answer)),
  }
}

pub fn Key.knowledge(self) -> Knowledge {
  Knowledge { by_slot: Map.of_pairs(@slots), symbols: @symbols, answers: Map.of_pairs(@answers) }
}

pub fn Knowledge.forget(edit self, slot: Slot) { _ = @by_slot.swap_remove(slot) }

pub fn Knowledge.set_constant(edit self, slot: Slot, take constant: Constant) {
  @by_slot[slot] = @add(Symbol { facts: [Fact { test: :same(constant), holds: true }] })
}

pub fn Knowledge.assign(edit self, to: Slot, from: Slot) { @by_slot[to] = @symbol_in(from) }

// A wrapper of an open file is that file. Of any other, it's only known whether it's a stream.
pub fn Knowledge.wrap(edit self, to: Slot, from: Slot) {
  if @symbols[@symbol_in(from)].is_stream() { return @assign(to, from) }
  streamness = @streamness(from)
  @forget(to)
  if streamness != :unknown { @mark_stream(to, streamness) }
}

pub fn Knowledge.mark_stream(edit self, slot: Slot, streamness: Streamness) {
  edit symbol = @symbols[@symbol_in(slot)]
  if symbol.streamness != :surely { symbol.streamness = streamness }
}

pub fn Knowledge.streamness(self, slot: Slot) -> Streamness {
  @symbols[@by_slot.get(slot) else return :unknown].streamness
}

fn Symbol.is_stream(self) -> Bool {
  facts.possibility(@facts + [Fact { test: :is_stream, holds: false }]) == :impossible
}

// The slot's number has grown, so only its lower bounds still hold.
pub fn Knowledge.increase(edit self, slot: Slot) {
  bounds = @symbols[@symbol_in(slot)].facts.filter_map(fact => match (fact.test, fact.holds) {
    (:same(:number(bound)) | :equals(:number(bound)) | :above(bound), true)
      | (:below(bound), false) => bound
    else => none
  })

  highest = bounds.max() else return @forget(slot)
  @by_slot[slot] = @add(Symbol { facts: [Fact { test: :above(highest), holds: true }] })
}

pub fn Knowledge.assume(edit self, slot: Slot, fact: Fact) -> Fit {
  id = @symbol_in(slot)
  edit symbol = @symbols[id]

  // The new fact goes first, since its constant is the likeliest witness.
  possibility = facts.possibility([fact] + symbol.facts)
  if possibility == :impossible { return :contradicts }

  if not facts.follows(fact, symbol.facts) { symbol.facts.push(fact) }
  if possibility != :possible { return :doubtful }
  if symbol.reconcile() == :doubtful or @tell_family(id, fact) == :doubtful { return :doubtful }
  @infer_from_length(id, fact)
}

fn Knowledge.tell_family(edit self, id: SymbolId, fact: Fact) -> Fit {
  family = @symbols[id].family else return :fits
  for other: SymbolId, edit symbol in @symbols {
    if other == id or symbol.family != family { continue }
    symbol.former.push_unique(fact)
    if symbol.reconcile() == :doubtful { return :doubtful }
  }

  :fits
}

// Gives up what was only probable, if it can't be so.
fn Symbol.reconcile(edit self) -> Fit {
  if @former.is_empty() or facts.possibility(@facts + @former) == :possible { return :fits }

  @former.clear()
  :doubtful
}

// If the symbol is some len(x), a test of x will probably agree with it. A stream is left out,
// since it counts as true here even if it's an empty shelf.
fn Knowledge.infer_from_length(edit self, id: SymbolId, fact: Fact) -> Fit {
  truth = facts.of_measured(fact) else return :fits
  for applied, answer in @answers {
    if answer.symbol != id or applied.term is not :length(_) { continue }
    edit measured = @symbols[applied.inputs[0]]
    if Symbol { facts: measured.latest() }.is_stream() { continue }
    measured.former.push_unique(truth)
    if measured.reconcile() == :doubtful { return :doubtful }
  }

  :fits
}

// A volatile formula's answer is stale at once.
pub fn Knowledge.recall(edit self, slot: Slot, formula: Formula, is_volatile: Bool) {
  applied = @applied(formula)
  symbol = match @answers.get(applied) {
    none => @add(Symbol {})
    some(answer) => match answer.age {
      :fresh => answer.symbol
      :shaken => @add_to_family(answer.symbol)
      :stale => @add(@symbols[answer.symbol].successor())
    }
  }

  age: Age = if is_volatile { :stale } else { :fresh }
  @answers[applied] = Answer { symbol, members: formula.members, age }
  @by_slot[slot] = symbol
}

// Whatever is learned of either will probably hold of the other, and so will the answers so far.
fn Knowledge.add_to_family(edit self, earlier: SymbolId) -> SymbolId {
  family = @symbols[earlier].family else earlier
  @symbols[earlier].family = family
  later = @add(Symbol { ..@symbols[earlier].successor(), family })
  inherited = @answers.filter_map((applied, answer) => if applied.inputs.has(earlier) {
    (applied, answer)
  } else {
    none
  })

  for (applied, answer) in inherited {
    inputs = applied.inputs.map(id => if id == earlier { later } else { id })
    @answers[Applied { ..applied, inputs }] = Answer { ..answer, age: answer.age.after_upset() }
  }

  later
}

fn Age.after_upset(self) -> Age {
  if self == :fresh { :shaken } else { self }
}

pub fn Knowledge.record(edit self, formula: Formula, slot: Slot) {
  (applied, symbol) = (@applied(formula), @symbol_in(slot))
  age: Age = if formula.is_added_key() { :stale } else { :fresh }
  @answers[applied] = Answer { symbol, members: formula.members, age }
}

// What was sure becomes probable, so this can raise a doubt, and never shows a leak. The values in
// the `spared` slots have no other names.
pub fn Knowledge.upset(edit self, upsets: [Frozen<Upset>], spared: [Slot]) {
  if @symbols.is_empty() { return }
  safe = spared.filter_map(slot => @by_slot.get(slot))
  filled = Set.of(
    @by_slot.filter_map(
      (slot, id) => if upsets.any(upset => upset.slots.has(slot)) and not safe.has(id) {
        id
      } else {
        none
      }
    )
  )
  for id in filled { @symbols[id].shake(fact => fact.test == :is_true) }
  for applied, edit answer in @answers {
    is_safe = answer.members.size == 1 and applied.inputs is [only] and safe.has(only)
    is_changed = applied.inputs.any(id => filled.has(id))
      or answer.members.any(member => upsets.any(upset => upset.changes(member)))
    if is_changed and not is_safe { answer.age = answer.age.after_upset() }
  }
}

pub fn Knowledge.disturb(edit self, slot: Slot, change: Disturbance) {
  id = @by_slot.get(slot) else return
  if change is :added_keys(part) {
    return @answers.retain((applied, _) => {
      not (applied.term is :added_key(_, _)
        and applied.inputs.has(id)
        and terms.contains(applied.term, part))
    })
  }

  for applied, edit answer in @answers {
    if applied.inputs.has(id)
        and (change is not :part(part) or terms.contains(applied.term, part)) {
      answer.age = :stale
    }
  }

  edit symbol = @symbols[id]
  if change is :part(_) { return }
  if change == :anything and symbol.streamness == :surely { symbol.streamness = :perhaps }
  symbol.shake(fact => change == :anything or fact.test == :is_true)
}

fn Symbol.shake(edit self, is_shaken: fn(Fact) -> Bool) {
  shaken = @facts.filter(is_shaken)
  if shaken.is_empty() { return }
  @facts.retain(fact => not shaken.has(fact))
  for fact in shaken { @former.push_unique(fact) }
}

// What's probably so of a value that may have replaced this one.
fn Symbol.successor(self) -> Symbol {
  Symbol {
    former: @latest(),
    streamness: if @streamness == :unknown { :unknown } else { :perhaps },
  }
}

fn Symbol.latest(self) -> List<Fact> { @former + @facts.filter(fact => not @former.has(fact)) }

// A key whose value is known is the same key under any name, so that value takes its input's place.
fn Knowledge.applied(edit self, formula: Formula) -> Applied {
  inputs = formula.inputs.map(slot => @symbol_in(slot))
  if formula.term is :added_key(:input, collection)
      and @symbols[inputs[0]].facts is [Fact { test: :same(key), holds: true }, ..]
      and key is :text(_) | :number(_) {
    term = Frozen.of(Expression.added_key(Frozen.of(:known(key)), collection))
    return Applied { term, inputs: inputs[1..] }
  }

  Applied { term: formula.term, inputs }
}

// Forgets the other slots, and numbers the symbols in a standard order.
pub fn Knowledge.keep(edit self, is_kept: fn(Slot) -> Bool) {
  if @symbols.is_empty() { return }

  var kept = Knowledge {}, renumbered = Map<SymbolId, SymbolId>()
  for slot in @by_slot.keys().filter(is_kept).sorted_by(slot => slot.number) {
    id = @symbol_in(slot)
    kept.by_slot[slot] = renumbered.get_or_insert_by(id, () => kept.add(@symbols[id]))
  }

  // An answer is kept if it can be asked for again, from the slots or from other answers. The depth
  // is limited, or a loop over `x = x.next` would learn without end.
  for _ in 0..3 {
    askable = @answers.filter_map((applied, answer) => {
      again = Applied {
        term: applied.term,
        inputs: applied.inputs.filter_map(id => renumbered.get(id)),
      }

      if again.inputs.size == applied.inputs.size and not kept.answers.has(again) {
        (again, answer)
      } else {
        none
      }
    })

    for (applied, answer) in askable.sorted_by(
      ((applied, _)) => (terms.sort_key(applied.term), applied.inputs.map(id => Int(id)))
    ) {
      symbol = renumbered.get_or_insert_by(answer.symbol, () => kept.add(@symbols[answer.symbol]))
      kept.answers[applied] = Answer { ..answer, symbol }
    }

    // Another round would find nothing, and would hash every term again to see that.
    if askable.is_empty() or kept.answers.size == @answers.size { break }
  }

  kept.renumber_families()
  self = kept
}

// Each is known by its first symbol, and one with no other is forgotten.
fn Knowledge.renumber_families(edit self) {
  var families = Map<SymbolId, List<SymbolId>>()
  for id: SymbolId, symbol in @symbols {
    families.get_or_insert(symbol.family else continue, []).push(id)
  }

  for _, ids in families {
    for id in ids {
      @symbols[id].family = if ids.size > 1 { ids[0] } else { none }
    }
  }
}

fn Knowledge.symbol_in(edit self, slot: Slot) -> SymbolId {
  if @by_slot.get(slot) is some(known) { return known }
  fresh = @add(Symbol {})
  @by_slot[slot] = fresh
  fresh
}

fn Knowledge.add(edit self, take symbol: Symbol) -> SymbolId {
  @symbols.push(symbol)
  SymbolId.at(@symbols, @symbols.size - 1)
}
