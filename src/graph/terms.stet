// A formula says how a value is worked out from some variables. Two that are equal have the same
// value, for as long as nothing changes those.
import /src/python/facts { Constant }
import /src/syntax/kinds { Kind }
import /src/trace/names { Slot }
import ./graph { Member }

// The `inputs` stand for the term's `:input`s, from left to right. The `members` are those that it
// looks up by name.
pub data Formula { term: Term, inputs: List<Slot>, members: List<Member> = [] }

// It's shared, since a search copies what it knows at every step.
pub type Term = Frozen<Expression>

pub type Expression =
  | input
  | string(Text)
  | integer(digits: Text)
  | attribute(name: Text, of: Term)
  | item(index: Int, of: Term)
  | each(of: Term)  // a comprehension, which is known by what it goes through
  // Any other of Python's expressions, with each child under its field's name.
  | syntax(Kind, words: List<Text>, children: List<(Text, Term)>)
  | comparison(Relation, Term, Term)
  // The rest aren't written in the script.
  | size(of: Term)                  // how many items a tuple was packed with
  | length(of: Term)                // It ties what len() returned to the value that it measured.
  | added_key(key: Term, to: Term)  // whether the key has been put in the collection
  | known(Constant)                 // a key whose value a route has shown

pub type Relation = less | equal | same | within | matches

pub fn input() -> Term { Frozen.of(:input) }

pub fn of_variable(slot: Slot) -> Formula { Formula { term: input(), inputs: [slot] } }

pub fn of_attribute(object: Slot, name: Str) -> Formula {
  Formula {
    term: Frozen.of(:attribute(name, input())),
    inputs: [object],
    members: [:attribute(name)],
  }
}

pub fn of_item(tuple: Slot, index: Int) -> Formula {
  Formula { term: Frozen.of(:item(index, input())), inputs: [tuple] }
}

pub fn of_size(tuple: Slot) -> Formula {
  Formula { term: Frozen.of(:size(input())), inputs: [tuple] }
}

pub fn of_length(measured: Slot) -> Formula {
  Formula { term: Frozen.of(:length(input())), inputs: [measured] }
}

pub fn of_added_key(key: Formula, collection: Formula) -> Formula {
  Formula {
    term: Frozen.of(:added_key(key.term, collection.term)),
    inputs: key.inputs + collection.inputs,
  }
}

pub fn of_comparison(relation: Relation, left: Formula, right: Formula) -> Formula {
  Formula {
    term: Frozen.of(:comparison(relation, left.term, right.term)),
    inputs: left.inputs + right.inputs,
    members: left.members + right.members,
  }
}

// Two of these are equal just if they're written alike, which isn't so of 1 and True.
pub fn Formula.is_plain_constant(self) -> Bool { @term is :string(_) | :integer(_) }

pub fn Formula.is_variable(self) -> Bool { @term is :input }

pub fn Formula.is_length(self) -> Bool { @term is :length(_) }

pub fn Formula.is_added_key(self) -> Bool { @term is :added_key(_, _) }

// Whether the part is the whole term, or is anywhere inside it.
pub fn contains(whole: Term, part: Term) -> Bool {
  whole == part or match whole {
    :input | :string(_) | :integer(_) | :known(_) => false
    :attribute(_, inner) | :item(_, inner) | :each(inner) | :size(inner) | :length(inner) =>
      contains(inner, part)
    :comparison(_, left, right) | :added_key(left, right) =>
      contains(left, part) or contains(right, part)
    :syntax(_, _, children) => children.any(((_, child)) => contains(child, part))
  }
}

// This puts terms in a fixed order. Any order will do, and nothing else may be read from the text.
pub fn sort_key(term: Term) -> Text { "{term}" }
