// The names that a script calls or passes on, and that another script may define.
import /src/python/library
import /src/syntax/tree { Node }
import /src/trace/meanings { Meaning }
import /src/trace/names { Names, Source }

// A name that a script uses without its definition being known, such as `get` and `base.get`.
pub data Mention { names: List<Text>, access: Access, line: Int }

// How a name is got at. An object is `made` if it's plainly a class, or one that was just made.
// It's `vague` if it may well be a dict or a file, or the name isn't called.
pub type Access = imported | on_self | on_made | on_other | vague

// Those that a use of this expression makes, when it has this meaning.
pub fn mentions_in(names: Names, node: Node, meaning: Meaning) -> List<Mention> {
  var mentions = List<Mention>()
  if meaning is :external(name) and library.behavior(name) is none {
    parts = name.split('.').list()
    endings = [1, 2].map(count => parts.last_items(count).join("."))
    mentions.push(Mention { names: endings, access: :imported, line: node.line })
  }

  // A call of any `.open` is followed, as one that may return a file.
  if node.kind == :attribute and meaning is :unknown | :external(_) and node.word() != "open" {
    access = access_to(names, node)
    mentions.push(Mention { names: [node.word()], access, line: node.line })
  }

  mentions
}

fn access_to(names: Names, attribute: Node) -> Access {
  object = attribute.child("value")
  sources = if names.variable_of(object) is some(slot) {
    names.variables[slot.number].sources
  } else {
    [Source.assigned(object)]
  }

  if sources is [:receiver(_)] { return :on_self }
  if attribute.field != "func" { return :vague }
  is_made = library.is_class_name(object.word())
    or sources.any(
      source => source is :assigned(value)
        and value.optional("func") is some(callee)
        and library.is_class_name(callee.word())
    )
  if is_made { return :on_made }
  if library.is_common_method(attribute.word()) { :vague } else { :on_other }
}

pub fn Mention.labels(self) -> List<Label> { @names.map(name => Label { name, access: @access }) }

// What a supplier is called, by one way of getting at it.
pub data Label { name: Text, access: Access = :imported }
