part of library

// Lists, dicts and sets, and the calls that pass their items on.

const mutators = """
  append extend insert add update setdefault pop popitem popleft remove discard clear
  difference_update intersection_update symmetric_difference_update __setitem__ __delitem__
  """

pub fn is_mutator(method: Str) -> Bool { is_among(method, mutators) }

pub fn adds_items(method: Str) -> Bool {
  is_among(method, "append appendleft extend insert add update setdefault __setitem__")
}

// A list's and a dict's methods that may get at its items, and leave it as it is.
pub fn is_collection_reader(name: Str) -> Bool { is_among(name, "values items get copy") }

pub fn is_collection_member(name: Str) -> Bool {
  is_mutator(name)
    or is_collection_reader(name)
    or name is "sort" | "reverse"
    or name.ends_with("__")
}

pub fn is_built_in_collection(class: Str) -> Bool { class is "list" | "dict" | "set" }

pub fn is_collection_class(class: Str) -> Bool {
  is_built_in_collection(class) or class is "deque" | "defaultdict"
}

// A dict's method whose first argument is a key.
pub fn takes_key(method: Str) -> Bool { looks_up_item(method) or method == "pop" }

// The same, if it returns that key's item and leaves it in the dict.
pub fn looks_up_item(method: Str) -> Bool { method is "get" | "setdefault" }

// The arguments from which a method adds keys or items.
pub type KeySource = first | second | items_of_first

pub table key_source(method: Str, argument_count: Int) -> KeySource? {
  _                    | 0                              => none
  "add" or "append" or "appendleft" or "setdefault" | _ => :first
  "insert"             | 2                              => :second
  "update" or "extend" | 1                              => :items_of_first
  _                    | _                              => none
}

// A loop over its result meets each of its argument's items once.
pub fn keeps_every_item(function: Str) -> Bool {
  function is "list" | "tuple" | "reversed" | "sorted"
}

// What a call's result has of a value that the call was given.
pub type Passing =
  | gives_back  // It's that value.
  | wraps       // It's another face of that file.
  | regroups    // It has that collection's items.
  | pairs       // The same, and each is in a tuple.
  | picks       // It's one of those items.
  | holds       // It's an object with that value somewhere inside.
  | may_hold    // Nothing is known of it.

// How the result of a built-in or an import has its arguments, if it does.
pub fn passing_by_function(name: Str) -> Passing? {
  if keeps_every_item(name) { return :regroups }
  match name {
    "set" | "iter" | "filter" | "sum" | "itertools.chain" => :regroups
    "enumerate" | "zip" => :pairs
    "dict" => :holds
    "next" | "min" | "max" => :picks
    else => match behavior(name) {
      some(:opens(:file) | :wraps) => :wraps
      some(:manages) => :gives_back
      some(_) => none
      // A class is likely to keep whatever it's given.
      none => if is_class_name(name.cut_last('.').1 else name) { :holds } else { :may_hold }
    }
  }
}

// How a method's result has its arguments.
pub fn passing_of_arguments(method: Str) -> Passing? {
  if method == "enter_context" { return :gives_back }
  if method_behavior(method) is none { :may_hold } else { none }
}

// How it has the object that it's called on. `fileno` is left out, unlike in `role_of`.
pub table passing_of_object(method: Str) -> Passing? {
  "get" or "pop" or "popleft" or "setdefault"  => :picks
  "items"                                      => :pairs
  "copy" or "popitem" or "values" or "pop_all" => :regroups
  "detach" or "__enter__"                      => :gives_back
  else                                         => none
}

// Whether the method's object then holds its arguments, as a queue or an ExitStack does too.
pub fn stores_arguments(method: Str) -> Bool {
  adds_items(method) or method is "put" | "enter_context"
}
