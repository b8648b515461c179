// What a route has established about values other than its file. Slots that were assigned from one
// another share a symbol, so a test of one is a test of all.
import ./facts { Constant, Fact }
import ./names { Slot }

type SymbolId = index of Knowledge.symbols

data Symbol { facts: List<Fact> = [] }

pub type Knowledge { by_slot: Map<Slot, SymbolId> = Map(), symbols: List<Symbol> = [] }

pub type Fit = fits | doubtful | contradicts

// Equal knowledge has equal keys, once it has been through `keep`.
pub type Key { slots: List<(Slot, SymbolId)>, symbols: List<Symbol> }

pub fn Knowledge.new() -> Knowledge { Knowledge {} }

pub fn Knowledge.key(self) -> Key {
  Key { slots: @by_slot.map((slot, symbol) => (slot, symbol)), symbols: @symbols }
}

pub fn Knowledge.forget(edit self, slot: Slot) { _ = @by_slot.swap_remove(slot) }

pub fn Knowledge.set_constant(edit self, slot: Slot, take constant: Constant) {
  @by_slot[slot] = @add(Symbol { facts: [Fact { test: :same(constant), holds: true }] })
}

pub fn Knowledge.assign(edit self, to: Slot, from: Slot) { @by_slot[to] = @symbol_in(from) }

// The slot's number has grown, so only its lower bounds still hold.
pub fn Knowledge.increase(edit self, slot: Slot) {
  bounds = @symbols[@symbol_in(slot)].facts.filter_map(fact => match (fact.test, fact.holds) {
    (:same(:number(bound)) | :equals(:number(bound)) | :above(bound), true)
      | (:below(bound), false) => bound
    else => none
  })

  highest = bounds.max() else return @forget(slot)
  @by_slot[slot] = @add(Symbol { facts: [Fact { test: :above(highest), holds: true }] })
}

pub fn Knowledge.assume(edit self, slot: Slot, fact: Fact) -> Fit {
  id = @symbol_in(slot)
  edit symbol = @symbols[id]
  possibility = facts.possibility(symbol.facts + [fact])
  if possibility == :impossible { return :contradicts }

  is_new = facts.possibility(symbol.facts + [Fact { ..fact, holds: not fact.holds }]) != :impossible
  if is_new { symbol.facts.push(fact) }
  if possibility == :possible { :fits } else { :doubtful }
}

// Forgets the other slots, and numbers the symbols in a standard order.
pub fn Knowledge.keep(edit self, is_kept: fn(Slot) -> Bool) {
  if @symbols.is_empty() { return }

  var kept = Knowledge {}, renumbered = Map<SymbolId, SymbolId>()
  for slot in @by_slot.keys().filter(is_kept).sorted_by(slot => slot.number) {
    id = @symbol_in(slot)
    kept.by_slot[slot] = renumbered.get_or_insert_by(id, () => kept.add(@symbols[id]))
  }

  self = kept
}

fn Knowledge.symbol_in(edit self, slot: Slot) -> SymbolId {
  if @by_slot.get(slot) is some(known) { return known }
  fresh = @add(Symbol {})
  @by_slot[slot] = fresh
  fresh
}

fn Knowledge.add(edit self, take symbol: Symbol) -> SymbolId {
  @symbols.push(symbol)
  SymbolId.at(@symbols, @symbols.size - 1)
}
