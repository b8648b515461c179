part of library

// Processes, their pipes, and what runs beside a script's own steps.

// The value of subprocess.PIPE.
pub const pipe = -1

pub table number_named(name: Str) -> Bound? {
  "subprocess.PIPE" or "asyncio.subprocess.PIPE" => pipe
  "subprocess.STDOUT" or "asyncio.subprocess.STDOUT" => -2
  "subprocess.DEVNULL" or "asyncio.subprocess.DEVNULL" => -3
  else => none
}

// Each of a process's streams, by its position among Popen's arguments and by its name.
pub const process_streams: List<(Int, Text)> = [(3, "stdin"), (4, "stdout"), (5, "stderr")]

pub fn is_process_stream(name: Str) -> Bool { process_streams.any(((_, each)) => each == name) }

pub fn is_standard_stream(name: Str) -> Bool {
  name.trim_suffix(".buffer") is "sys.stdin" | "sys.stdout" | "sys.stderr"
}

// Whether it's from a module that starts processes.
pub fn takes_pipes(function: Str) -> Bool { function.cut('.').0 is "subprocess" | "asyncio" }

pub fn is_wait_for(function: Str) -> Bool {
  function is "asyncio.wait_for" | "asyncio.tasks.wait_for" | "wait_for"
}

pub fn has_threads(imported: Set<Text>) -> Bool {
  ["threading", "_thread", "concurrent"].any(module => imported.has(module))
}
