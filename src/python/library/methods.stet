part of library

// What a method or an attribute is taken for when only its name is known.

// A method that needs steps of its own in a graph. A name has just one role, and none but `other`
// has a `method_behavior` or a `method_opener`.
pub type Role =
  | closes
  | enters_context
  | gives_same_file  // Closing its result closes its object.
  | makes_cursor
  | communicates
  | kills
  | sets_up        // It's one of logging's, and is taken not to fail.
  | adds_one_item  // It seldom fails.
  | needs_stream   // If it returns, its object is a stream.
  | gives_stream
  | other

pub table role_of(method: Str) -> Role {
  "close" or "__exit__"                       => :closes
  "enter_context"                             => :enters_context
  "detach" or "fileno" or "__enter__"         => :gives_same_file
  "cursor" or "execute" or "executemany" or "executescript" => :makes_cursor
  "communicate"                               => :communicates
  "kill" or "terminate"                       => :kills
  "setLevel" or "setFormatter" or "addFilter" => :sets_up
  "append" or "add"                           => :adds_one_item
  "seek" or "tell"                            => :needs_stream
  "extractfile"                               => :gives_stream
  else                                        => :other
}

const computing_methods = """
  startswith endswith lower upper strip lstrip rstrip split rsplit splitlines replace
  isdigit find count keys values items
  """

// What a method is taken to do when its object's class isn't known.
pub fn method_behavior(name: Str) -> Behavior? {
  if name == "open" { return :opens(:unsure) }
  if is_among(name, "write writelines writerows join format read_file") { return :borrows }
  if is_among(name, "encode decode") { return :converts }
  if is_among(name, computing_methods) { :computes } else { none }
}

// These names are too common to go by, unless the script imports the module that they belong to.
pub fn method_opener(name: Str, argument_count: Int, imported: Set<Text>) -> Opener? {
  match (name, argument_count) {
    ("accept", 0) if imported.has("socket") => :first_of_pair
    ("dup", 0) | ("makefile", _) if imported.has("socket") => :unsure
    ("wrap_socket", _) if imported.has("ssl") => :unsure
    ("accept", 0) if imported.has("multiprocessing") => :unsure
    ("Pool", _) if imported.has("multiprocessing") => :pool
    else => none
  }
}

// Whether a function or method of this name can be expected to give a new answer each time.
pub fn takes_input(name: Str) -> Bool {
  name.starts_with("read") and name != "ready" or is_among(name, "next input recv pop popleft")
}

// Whether a built-in collection, a string or a file has a method of this name.
pub fn is_common_method(name: Str) -> Bool {
  is_collection_member(name)
    or method_behavior(name) is not none
    or is_among(name, "read readline readlines close flush index")
}

pub fn is_path_member(name: Str) -> Bool {
  is_among(name, "parent joinpath with_name with_suffix with_stem resolve absolute expanduser")
}

// A wrapper's attribute that has the file underneath.
pub fn is_inner_file(attribute: Str) -> Bool { attribute is "buffer" | "raw" | "file" }

// Besides Python's special methods, a library may call these on what it takes for a file.
pub fn is_file_method(name: Str) -> Bool {
  is_among(name, "read readline readlines write writelines flush seek tell")
}

// The built-ins that take an attribute's name as their second argument.
pub fn names_attribute(function: Str) -> Bool {
  reads_attribute(function) or sets_attribute(function)
}

fn reads_attribute(function: Str) -> Bool { function is "getattr" | "hasattr" }

pub fn sets_attribute(function: Str) -> Bool { function is "setattr" | "delattr" }

pub fn looks_at_attributes(function: Str) -> Bool {
  reads_attribute(function) or function == "vars"
}

// With any of these, a script may set an attribute that it doesn't name.
pub fn is_reflection(name: Str) -> Bool {
  sets_attribute(name) or name is "__setattr__" | "__dict__" | "vars"
}

// Its result runs code when it's looked up on an object.
pub fn makes_property(function: Str) -> Bool {
  function is "property" | "cached_property" | "partialmethod"
}
