// What's known of an exception, and whether a handler catches it.
import /src/search/knowledge { Fit }
import ./library

pub type Thrown =
  | any  // from a call, say. It's taken to be an Exception, and not a KeyboardInterrupt.
  | expected  // from a step that seldom fails, such as `a.b`, inside a `try` that's ready for it
  | failed_close(Setting)  // from a close(), which only fails if a handler is waiting
  | current  // what a caller is handling. If the route doesn't show that, it's like `any`.
  | named(Class)

// Where a step stands in its own unit. Inside a `finally`, handlers don't count.
pub type Setting = plain | under_handler | in_finally

// `lineage` has the class's own name and those of its ancestors. It's incomplete if one of them is
// imported or computed.
pub data Class { lineage: List<Text>, is_complete: Bool }

// An exception on its way up, with what it has shown of itself to the handlers so far.
pub data Raised { thrown: Thrown, answers: List<Answer> = [] }

// A step that seldom fails has failed after all, so it needs no more handlers to be waiting.
pub fn Raised.again(self) -> Raised {
  if @thrown is :expected | :failed_close(_) { Raised { ..self, thrown: :any } } else { self }
}

pub data Answer { handled: List<Class>, is_caught: Bool }

// With `maybe`, both outcomes can really happen. With `unsure`, only one can.
pub type Catch = always | not_ever | maybe | unsure

pub fn catch_of(thrown: Thrown, handled: [Class]) -> Catch {
  if handled.any(class => class.is_named("BaseException")) { return :always }
  catches_errors = handled.any(class => class.is_named("Exception"))
  if thrown == :expected and not catches_errors and not handled.any(is_for_a_slip) {
    return :not_ever
  }

  if thrown is :failed_close(_) and not catches_errors and not handled.any(is_for_a_close) {
    return :not_ever
  }

  :named(raised) = thrown else return if catches_errors { :always } else { :maybe }

  if raised.is_among(handled) { return :always }
  if (raised == timeout or raised == async_timeout) and not handled.any(Class.is_computed) {
    return :not_ever
  }

  if not raised.is_complete {
    return if catches_errors { :always } else { :unsure }
  }

  if handled.all(class => class.is_complete) { :not_ever } else { :unsure }
}

// Whether one exception could give all of these answers. It's doubtful if its class would need two
// unrelated parents, as io.UnsupportedOperation has, or if that depends on an imported class.
pub fn fit_of(answers: [Answer]) -> Fit {
  missed = answers.filter(answer => not answer.is_caught).flat_map(answer => answer.handled)
  choices = answers
    .filter(answer => answer.is_caught)
    .map(answer => answer.handled.filter(class => not class.is_among(missed)))
  if choices.any(classes => classes.is_empty()) { return :contradicts }

  is_plain =
    choices.is_empty() or choices.any(classes => classes.any(class => could_give(class, answers)))
  if is_plain { :fits } else { :doubtful }
}

// The handlers before the first catch are taken not to cover an imported class, or the author
// wouldn't have written one for it. But two classes that are computed may well be the same.
fn could_give(class: Class, answers: [Answer]) -> Bool {
  if class.is_computed() {
    return answers.last()?.is_caught == true
      and answers.count(answer => answer.is_caught or answer.handled.any(Class.is_computed)) == 1
  }

  first_catch = answers.find_where(answer => answer.is_caught) else panic("a catch named the class")
  answers[first_catch..].all(answer => if answer.is_caught {
    class.is_among(answer.handled)
  } else {
    catch_of(:named(copy class), answer.handled) == :not_ever
  })
}

// Whether it's known to be one of these, or to inherit from one.
fn Class.is_among(self, classes: [Class]) -> Bool {
  classes.any(class => class.lineage.first() is some(name) and @lineage.has(name))
}

// Whether a lookup, a comparison or some arithmetic can raise this.
fn is_for_a_slip(class: Class) -> Bool {
  class.lineage.any(
    name => name is "AttributeError" | "NameError" | "TypeError" | "LookupError" | "ArithmeticError"
  )
}

// Whether a close() can raise this, or a call of one on a variable that isn't set.
fn is_for_a_close(class: Class) -> Bool {
  not class.is_complete or class.lineage.any(name => {
    not is_built_in(name)
      or library.is_among(
        name,
        "OSError ValueError RuntimeError BufferError AttributeError NameError",
      )
  })
}

fn Class.is_computed(self) -> Bool { @lineage.is_empty() }

fn Class.is_named(self, name: Str) -> Bool { @lineage.first() == name }

const subclasses: List<(Text, Text)> = [
  ("BaseException", "Exception SystemExit KeyboardInterrupt GeneratorExit asyncio.CancelledError"),
  (
    "Exception",
    """
      ArithmeticError AssertionError AttributeError BufferError EOFError ImportError LookupError
      MemoryError NameError OSError RuntimeError StopIteration StopAsyncIteration SyntaxError
      SystemError TypeError ValueError Warning
      """,
  ),
  ("ArithmeticError", "FloatingPointError OverflowError ZeroDivisionError"),
  ("ImportError", "ModuleNotFoundError"),
  ("NameError", "UnboundLocalError"),
  ("LookupError", "IndexError KeyError"),
  (
    "OSError",
    """
      BlockingIOError ChildProcessError ConnectionError FileExistsError FileNotFoundError
      InterruptedError IsADirectoryError NotADirectoryError PermissionError ProcessLookupError
      TimeoutError
      """,
  ),
  (
    "ConnectionError",
    "BrokenPipeError ConnectionAbortedError ConnectionRefusedError ConnectionResetError",
  ),
  ("RuntimeError", "NotImplementedError RecursionError"),
  ("ValueError", "UnicodeError"),
  ("UnicodeError", "UnicodeDecodeError UnicodeEncodeError"),
]

// What communicate() raises when its time is up.
pub const timeout = Class {
  lineage: [
    "subprocess.TimeoutExpired", "subprocess.SubprocessError", "Exception", "BaseException",
  ],
  is_complete: true,
}

// What asyncio.wait_for() raises. The first four names are one class.
pub const async_timeout = Class {
  lineage: [
    "TimeoutError", "asyncio.TimeoutError", "asyncio.exceptions.TimeoutError",
    "concurrent.futures.TimeoutError", "OSError", "Exception", "BaseException",
  ],
  is_complete: true,
}

pub fn is_built_in(name: Str) -> Bool { external_class(name).is_complete }

// The class of a built-in or imported exception.
pub fn external_class(name: Str) -> Class {
  if name is "IOError" | "EnvironmentError" { return external_class("OSError") }
  if name == "BaseException" { return Class { lineage: [name], is_complete: true } }

  (parent, _) = subclasses.first_where(((_, children)) => library.is_among(name, children))
    else return Class { lineage: [name], is_complete: false }

  var class = external_class(parent)
  class.lineage.insert(0, name)
  class
}
