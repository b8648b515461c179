// A script's syntax tree. What Python returns is checked here, before anything else sees it.
import ./kinds { Kind }
import ./parser { Parser, RawNode }

// Everything that walks a tree recurses, so this bounds the stack.
pub const max_height = 1000

pub type Node = Frozen<Syntax>

pub type Syntax {
  pub readonly id: Size,  // its position in the script, counting parents before their children
  pub readonly kind: Kind,
  pub readonly field: Text,
  pub readonly line: Int,
  pub readonly last_line: Int,
  pub readonly words: List<Text>,
  pub readonly children: List<Node>,
  pub readonly height: Int,
}
  // No chain of children is longer than the limit.
  claim 1 <= @height <= max_height
  claim every child in @children { child.height < @height }

pub data Script { root: Node, lines: List<Text> }

pub type Unparsed =
  | rejected(parser.Rejection)
  | parser_failed(Text)
  | unknown_kind(class: Text, line: Int)
  | too_deep(line: Int)
  | malformed(line: Int)

pub fn parse(source: [u8]) -> Script {
  match Parser.parse(source) {
    :ok(:parsed(parsed)) => Script { root: build(parsed.nodes), lines: parsed.lines }
    :ok(:rejected(rejection)) => fail Unparsed.rejected(rejection)
    :failed(error) => fail Unparsed.parser_failed(error.message)
    :timed_out | :canceled | :malformed => fail Unparsed.parser_failed("it gave no answer")
  }
}

// Works from the last node to the first, with no recursion, so that each node's children are
// finished before it is.
fn build(nodes: [RawNode]) -> Node {
  var finished = List<(Int, Node)>()  // Each waits for its parent, with its own depth.
  for id, raw in reverse nodes {
    if not 0 <= raw.depth <= id { fail Unparsed.malformed(raw.line) }

    var children = List<Node>()
    while finished.last() is some((depth, _)) and depth > raw.depth {
      if depth != raw.depth + 1 { fail Unparsed.malformed(raw.line) }
      (_, child) = finished.pop() else panic("it was just seen")
      children.push(child)
    }

    finished.push((raw.depth, Frozen.of(checked(id, raw, children))))
  }

  [(0, root)] = finished else fail Unparsed.malformed(0)
  if root.kind != :module { fail Unparsed.malformed(root.line) }
  root
}

fn checked(id: Size, raw: RawNode, take children: List<Node>) -> Syntax {
  kind = Kind.of_class(raw.kind) else fail Unparsed.unknown_kind(raw.kind, raw.line)
  for field in kind.required.words() {
    if not children.any(child => child.field == field) { fail Unparsed.malformed(raw.line) }
  }

  tallest = children.max_by(child => child.height)?.height else 0
  if tallest >= max_height { fail Unparsed.too_deep(raw.line) }

  Syntax {
    id,
    kind,
    field: raw.field,
    line: raw.line,
    last_line: raw.last_line,
    words: raw.words,
    children,
    height: tallest + 1,
  }
}

pub fn Syntax.all(self, field: Str) -> List<Node> {
  @children.filter(child => child.field == field)
}

pub fn Syntax.optional(self, field: Str) -> Node? {
  @children.first_where(child => child.field == field)
}

pub fn Syntax.child(self, field: Str) -> Node {
  @optional(field) else panic("a required field is checked when the tree is built")
}

// The node's name or operator. It's empty if there's none, as for `**options` or a bare `except`.
pub fn Syntax.word(self) -> Str { @words.first() else "" }

// The string that the node writes out, if it's such a constant.
pub fn Syntax.string(self) -> Text? {
  if @kind == :constant and @words is ["str", text] { text } else { none }
}

// The expressions of which this one just gives one's value, as `a or b` does. Most have none.
pub fn Syntax.choices(self) -> List<Node> {
  if @kind is not :bool_op | :if_exp | :named_expr | :await { return [] }
  @children.filter(child => child.field is not "test" | "target")
}

// Whether a call has a `*` or a `**` among its arguments.
pub fn Syntax.is_spread(self) -> Bool {
  @children.any(
    given => given.kind == :starred or (given.kind == :keyword and given.words.is_empty())
  )
}

pub fn Syntax.has_word(self, word: Str) -> Bool {
  @word() == word or @children.any(child => child.has_word(word))
}

pub fn Unparsed.line(self) -> Int {
  match self {
    :rejected(rejection) => rejection.line
    :parser_failed(_) => 0
    :unknown_kind(_, line) | :too_deep(line) | :malformed(line) => line
  }
}

pub fn Unparsed.message(self) -> Text {
  match self {
    :rejected(rejection) => "Python 3 can't parse it: {rejection.message}"
    :parser_failed(message) => "Python's parser failed: {message}"
    :unknown_kind(class, _) => "it has syntax that this program doesn't know: {class}"
    :too_deep(_) => "it's nested more than {max_height} levels deep"
    :malformed(_) => "Python's parser returned a malformed tree"
  }
}
