// Asks Python's ast module to parse a script. parser.py answers the port, and never runs the
// script.
import glue

// One node of the syntax tree, not yet checked. The nodes come parents first, in the order of their
// fields, so a node's parent is the nearest earlier one with a smaller depth.
pub data RawNode {
  kind: Text,   // the class in the ast module, such as "If"
  field: Text,  // the parent's field that holds it, such as "test"
  depth: Int,
  line: Int,
  last_line: Int,
  words: List<Text>,  // its names and operators, or a constant's type and value
}

pub data Parsed { nodes: List<RawNode>, lines: List<Text> }

// The line is 0 if Python doesn't give one.
pub data Rejection { line: Int, message: Text }

pub type Answer = parsed(Parsed) | rejected(Rejection)

pub port Parser {
  parse(source: [u8]) readonly within forever -> ok(Answer) | failed(glue.LibraryError)
}
