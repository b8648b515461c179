// What conditions can establish about one value, and whether any value could satisfy them all.

// A number in a condition. The range leaves room for its neighbors.
pub type Bound = Int where -(1 << 62) <= it <= 1 << 62

pub type Constant =
  | null
  | boolean(Bool)
  | number(Bound)
  | text(Text)
  | standard(Text)  // such as sys.stdin
  | stream          // some other open file

pub type Test =
  | is_true
  | is_stream
  | same(Constant)
  | equals(Constant)
  | above(Bound)
  | below(Bound)

pub data Fact { test: Test, holds: Bool }

// Any Python value, in as much detail as a Test can see.
type Value =
  | null
  | boolean(Bool)
  | whole(Int)
  | fraction(floor: Int)
  | text(Text)
  | standard(Text)
  | stream
  | unnamed_stream  // one that no constant is
  | object(is_true: Bool)

pub type Possibility = possible | only_as_fraction | impossible

pub fn possibility(facts: [Fact]) -> Possibility {
  // No value that could satisfy the facts is overlooked, and none is made up.
  claim (result == :impossible) == every value: Value { not satisfies(value, facts) }
  claim (result == :possible)
    == any value: Value { value is not :fraction(_) and satisfies(value, facts) }

  prove every value: Value {
    if satisfies(value, facts) { has_witness(facts, value is :fraction(_)) }
  } by {
    has_stand_in(facts, value)
  }

  if has_witness(facts, false) { return :possible }
  if has_witness(facts, true) { :only_as_fraction } else { :impossible }
}

// Whether the fact adds nothing to what's known. Ruling out its opposite isn't enough, since a
// value such as None is neither above a bound nor not above it.
pub fn follows(fact: Fact, known: [Fact]) -> Bool {
  claim if result {
    every value: Value {
      if satisfies(value, known) { answer(fact.test, value) == fact.holds }
    }
  }

  possibility([Fact { ..fact, holds: not fact.holds }] + known) == :impossible
    and (not is_ordering(fact.test) or known.any(other => is_ordering(other.test)))
}

fn is_ordering(test: Test) -> Bool { test is :above(_) | :below(_) }

// Whether an open file could give this answer. It may be a descriptor, which is a number above 2.
pub fn fits_open_file(fact: Fact) -> Bool {
  match fact.test {
    :is_true | :is_stream => fact.holds
    :same(_) | :equals(_) => not fact.holds
    :above(bound) => fact.holds or bound > 2
    :below(bound) => not fact.holds or bound > 3
  }
}

// What a fact about len(x) says of x, if it's only about whether x is empty.
pub fn of_measured(fact: Fact) -> Fact? {
  // A value that has a length is true exactly if that isn't 0.
  claim if result is some(truth) {
    truth.test == :is_true and every length: Size {
      (answer(fact.test, :whole(length)) == fact.holds) == ((length != 0) == truth.holds)
    }
  }

  match fact.test {
    :is_true | :above(0) => Fact { test: :is_true, holds: fact.holds }
    :equals(:number(0)) | :same(:number(0)) | :below(1) => Fact {
      test: :is_true,
      holds: not fact.holds,
    }
    else => none
  }
}

fn satisfies(value: Value, facts: [Fact]) -> Bool {
  facts.all(fact => answer(fact.test, value) == fact.holds)
}

// It's none where Python would raise a TypeError.
fn answer(test: Test, value: Value) -> Bool? {
  match test {
    :is_true => match value {
      :null => false
      :boolean(is_true) | :object(is_true) => is_true
      :whole(number) => number != 0
      :text(text) => not text.is_empty()
      :fraction(_) | :standard(_) | :stream | :unnamed_stream => true
    }
    :is_stream => value is :stream | :standard(_) | :unnamed_stream
    :same(constant) => value == value_of(constant)
    :equals(constant) => as_number(value) == as_number(value_of(constant))
    :above(bound) => match as_number(value) {
      :whole(number) => number > bound
      :fraction(floor) => floor >= bound
      :stream => true  // It may be a descriptor.
      else => none
    }
    :below(bound) => match as_number(value) {
      :whole(number) | :fraction(number) => number < bound
      :stream => false
      else => none
    }
  }
}

// In Python, True == 1.
fn as_number(value: Value) -> Value {
  if value is :boolean(is_true) {
    :whole(if is_true { 1 } else { 0 })
  } else {
    value
  }
}

fn value_of(constant: Constant) -> Value {
  match constant {
    :null => :null
    :boolean(is_true) => :boolean(is_true)
    :number(number) => :whole(number)
    :text(text) => :text(text)
    :standard(name) => :standard(name)
    :stream => :stream
  }
}

// Tries a few plain values, and those at and beside each constant in the facts.
fn has_witness(facts: [Fact], allows_fractions: Bool) -> Bool {
  satisfies(:object(true), facts)
    or satisfies(:object(false), facts)
    or satisfies(:stream, facts)
    or satisfies(:unnamed_stream, facts)
    or satisfies(:null, facts)
    or satisfies(:boolean(true), facts)
    or satisfies(:boolean(false), facts)
    or is_satisfied_near(0, facts, allows_fractions)
    or is_satisfied_near(1, facts, allows_fractions)
    or facts.any(fact => is_satisfied_at(fact.test, facts, allows_fractions))
}

fn is_satisfied_at(test: Test, facts: [Fact], allows_fractions: Bool) -> Bool {
  match test {
    :is_true | :is_stream => false
    :above(bound) | :below(bound) | :same(:number(bound)) | :equals(:number(bound)) => {
      is_satisfied_near(bound, facts, allows_fractions)
    }
    :same(constant) | :equals(constant) => satisfies(value_of(constant), facts)
  }
}

fn is_satisfied_near(bound: Bound, facts: [Fact], allows_fractions: Bool) -> Bool {
  satisfies(:whole(bound - 1), facts)
    or satisfies(:whole(bound), facts)
    or satisfies(:whole(bound + 1), facts)
    or (allows_fractions
      and (satisfies(:fraction(bound - 1), facts) or satisfies(:fraction(bound), facts)))
}

proof fn has_stand_in(facts: [Fact], value: Value) {
  claim if satisfies(value, facts) { has_witness(facts, value is :fraction(_)) }

  match value {
    :whole(number) => has_whole_stand_in(facts, number)
    :fraction(floor) => has_fraction_stand_in(facts, floor)
    else => {}
  }
}

spec fn is_beside(test: Test, number: Int) -> Bool {
  test is :above(bound) | :below(bound) | :same(:number(bound)) | :equals(:number(bound))
    and bound - 1 <= number <= bound + 1
}

// A number that's beside no constant gives the same answers as the next one toward zero.
proof fn has_whole_stand_in(facts: [Fact], number: Int) {
  require Int.min_value() <= number <= Int.max_value()
  claim if satisfies(:whole(number), facts) { has_witness(facts, false) }
  decreases number.abs()

  if satisfies(:whole(number), facts)
      and not -1 <= number <= 2
      and not facts.any(fact => is_beside(fact.test, number)) {
    has_whole_stand_in(facts, number - number.sign())
  }
}

proof fn has_fraction_stand_in(facts: [Fact], floor: Int) {
  require Int.min_value() <= floor <= Int.max_value()
  claim if satisfies(:fraction(floor), facts) { has_witness(facts, true) }
  decreases floor.abs()

  if satisfies(:fraction(floor), facts)
      and not -1 <= floor <= 1
      and not facts.any(fact => is_beside(fact.test, floor) and is_beside(fact.test, floor + 1)) {
    has_fraction_stand_in(facts, floor - floor.sign())
  }
}
