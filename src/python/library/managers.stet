part of library

// What a `with` calls, and contextlib's managers.

// The end of a `with` block calls this.
pub const with_exit = "__exit__"

pub const with_methods = "__enter__ __exit__ __aenter__ __aexit__"

pub fn is_with_method(name: Str) -> Bool { is_among(name, with_methods) }

pub fn is_exit_stack(class: Str) -> Bool {
  class is "contextlib.ExitStack" | "contextlib.AsyncExitStack"
}

// Whether it makes a context manager of a generator.
pub fn is_manager_decorator(name: Str) -> Bool {
  name is "contextlib.contextmanager" | "contextlib.asynccontextmanager"
}
