part of library

// Loggers and their handlers.

// logging's own set-up functions, which are taken not to fail. `role_of` has its methods.
pub fn is_set_up_function(name: Str) -> Bool {
  is_among(name, "logging.getLogger logging.Formatter logging.Filter logging.StreamHandler")
}

pub fn makes_logger_or_handler(name: Str) -> Bool {
  name is "logging.getLogger" | "logging.Logger"
    or (name.starts_with("logging.") and name.ends_with("Handler"))
}

pub fn is_log_level(name: Str) -> Bool {
  name.strip_prefix("logging.") is some(level)
    and is_among(level, "NOTSET DEBUG INFO WARN WARNING ERROR CRITICAL FATAL")
}

// Whether a call with these keywords may take away any logger's handlers. A `**` has an empty one.
pub fn resets_handlers(function: Str, keywords: [Str]) -> Bool {
  function is "logging.shutdown" | "logging.config.dictConfig" | "logging.config.fileConfig"
    or (function == "logging.basicConfig" and keywords.any(keyword => keyword is "force" | ""))
}
