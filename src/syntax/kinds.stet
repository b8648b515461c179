// The kinds of node that this program knows, which are those of Python 3.11. A script with any
// other is refused, since a new kind may bring a new way for control to flow.
//
// `required` lists the fields that have to hold a child.
pub table Kind       | class: Str         | required: Str {
  module             | "Module"           | ""
  function_def       | "FunctionDef"      | "args"
  async_function_def | "AsyncFunctionDef" | "args"
  class_def          | "ClassDef"         | ""
  return_stmt        | "Return"           | ""
  delete             | "Delete"           | ""
  assign             | "Assign"           | "targets value"
  aug_assign         | "AugAssign"        | "target value"
  ann_assign         | "AnnAssign"        | "target annotation"
  for_stmt           | "For"              | "target iter"
  async_for          | "AsyncFor"         | "target iter"
  while_stmt         | "While"            | "test"
  if_stmt            | "If"               | "test"
  with_stmt          | "With"             | "items"
  async_with         | "AsyncWith"        | "items"
  match_stmt         | "Match"            | "subject"
  raise              | "Raise"            | ""
  try_stmt           | "Try"              | ""
  try_star           | "TryStar"          | ""
  assert             | "Assert"           | "test"
  import_stmt        | "Import"           | ""
  import_from        | "ImportFrom"       | ""
  global             | "Global"           | ""
  nonlocal           | "Nonlocal"         | ""
  expression         | "Expr"             | "value"
  pass               | "Pass"             | ""
  break_stmt         | "Break"            | ""
  continue_stmt      | "Continue"         | ""
  bool_op            | "BoolOp"           | "values"
  named_expr         | "NamedExpr"        | "target value"
  bin_op             | "BinOp"            | "left right"
  unary_op           | "UnaryOp"          | "operand"
  lambda             | "Lambda"           | "args body"
  if_exp             | "IfExp"            | "test body orelse"
  dict               | "Dict"             | ""
  set                | "Set"              | ""
  list_comp          | "ListComp"         | "elt generators"
  set_comp           | "SetComp"          | "elt generators"
  dict_comp          | "DictComp"         | "key value generators"
  generator_exp      | "GeneratorExp"     | "elt generators"
  await              | "Await"            | "value"
  yield              | "Yield"            | ""
  yield_from         | "YieldFrom"        | "value"
  compare            | "Compare"          | "left comparators"
  call               | "Call"             | "func"
  formatted_value    | "FormattedValue"   | "value"
  joined_str         | "JoinedStr"        | ""
  constant           | "Constant"         | ""
  attribute          | "Attribute"        | "value"
  subscript          | "Subscript"        | "value slice"
  starred            | "Starred"          | "value"
  identifier         | "Name"             | ""
  list               | "List"             | ""
  tuple              | "Tuple"            | ""
  slice              | "Slice"            | ""
  comprehension      | "comprehension"    | "target iter"
  except_handler     | "ExceptHandler"    | ""
  arguments          | "arguments"        | ""
  parameter          | "arg"              | ""
  keyword            | "keyword"          | "value"
  alias              | "alias"            | ""
  with_item          | "withitem"         | "context_expr"
  match_case         | "match_case"       | "pattern"
  match_value        | "MatchValue"       | "value"
  match_singleton    | "MatchSingleton"   | ""
  match_sequence     | "MatchSequence"    | ""
  match_mapping      | "MatchMapping"     | ""
  match_class        | "MatchClass"       | "cls"
  match_star         | "MatchStar"        | ""
  match_as           | "MatchAs"          | ""
  match_or           | "MatchOr"          | ""
  missing            | "Missing"          | ""
}

const by_class: Map<Text, Kind> = Map.of(Kind.all, kind => ("{kind.class}", kind))

pub fn Kind.of_class(class: Str) -> Kind? { by_class.get(class) }

// A def, whether or not it's async.
pub fn Kind.is_function(self) -> Bool { self is :function_def | :async_function_def }

// A def, a class or a lambda. Its body is a unit of its own, and doesn't run where it's written.
pub fn Kind.is_definition(self) -> Bool { @is_function() or self is :class_def | :lambda }

pub fn Kind.is_loop(self) -> Bool { self is :for_stmt | :async_for | :while_stmt }

expect Kind.all.all(kind => Kind.of_class(kind.class) == kind)
expect Kind.of_class("TypeAlias") is none
