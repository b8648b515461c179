// What's known of an exception, and whether a handler catches it.
import ./library

pub type Thrown =
  | any       // from a call, say. It's taken to be an Exception, and not a KeyboardInterrupt.
  | expected  // from a step that seldom fails, such as `a.b`, inside a `try` that's ready for it
  | named(Class)

// `lineage` has the class's own name and those of its ancestors. It's incomplete if one of them is
// imported or computed.
pub data Class { lineage: List<Text>, is_complete: Bool }

// With `maybe`, both outcomes can really happen. With `unsure`, only one can.
pub type Catch = always | not_ever | maybe | unsure

pub fn catch_of(thrown: Thrown, handled: [Class]) -> Catch {
  if handled.any(class => class.is_named("BaseException")) { return :always }
  catches_errors = handled.any(class => class.is_named("Exception"))
  if thrown == :expected and not catches_errors and not handled.any(is_for_a_slip) {
    return :not_ever
  }

  :named(raised) = thrown else return if catches_errors { :always } else { :maybe }

  if handled.any(class => class.lineage.first() is some(name) and raised.lineage.has(name)) {
    return :always
  }

  if not raised.is_complete {
    return if catches_errors { :always } else { :unsure }
  }

  if handled.all(class => class.is_complete) { :not_ever } else { :unsure }
}

// Whether a lookup, a comparison or some arithmetic can raise this.
fn is_for_a_slip(class: Class) -> Bool {
  class.lineage.any(
    name => name is "AttributeError" | "NameError" | "TypeError" | "LookupError" | "ArithmeticError"
  )
}

fn Class.is_named(self, name: Str) -> Bool { @lineage.first() == name }

const subclasses: List<(Text, Text)> = [
  ("BaseException", "Exception SystemExit KeyboardInterrupt GeneratorExit"),
  (
    "Exception",
    """
      ArithmeticError AssertionError AttributeError BufferError EOFError ImportError LookupError
      MemoryError NameError OSError RuntimeError StopIteration StopAsyncIteration SyntaxError
      SystemError TypeError ValueError Warning
      """,
  ),
  ("ArithmeticError", "FloatingPointError OverflowError ZeroDivisionError"),
  ("ImportError", "ModuleNotFoundError"),
  ("LookupError", "IndexError KeyError"),
  (
    "OSError",
    """
      BlockingIOError ChildProcessError ConnectionError FileExistsError FileNotFoundError
      InterruptedError IsADirectoryError NotADirectoryError PermissionError ProcessLookupError
      TimeoutError
      """,
  ),
  (
    "ConnectionError",
    "BrokenPipeError ConnectionAbortedError ConnectionRefusedError ConnectionResetError",
  ),
  ("RuntimeError", "NotImplementedError RecursionError"),
  ("ValueError", "UnicodeError"),
  ("UnicodeError", "UnicodeDecodeError UnicodeEncodeError"),
]

// The class of a built-in or imported exception.
pub fn external_class(name: Str) -> Class {
  if name is "IOError" | "EnvironmentError" { return external_class("OSError") }
  if name == "BaseException" { return Class { lineage: [name], is_complete: true } }

  (parent, _) = subclasses.first_where(((_, children)) => library.is_among(name, children))
    else return Class { lineage: [name], is_complete: false }

  var class = external_class(parent)
  class.lineage.insert(0, name)
  class
}
