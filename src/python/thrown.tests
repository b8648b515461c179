fn catch_by_name(raised: Str, handled: Str) -> Catch {
  catch_of(:named(external_class(raised)), [external_class(handled)])
}

expect catch_by_name("FileNotFoundError", "IOError") == :always
expect catch_by_name("OSError", "FileNotFoundError") == :not_ever
expect catch_by_name("SystemExit", "Exception") == :not_ever
expect catch_by_name("OSError", "socket.error") == :unsure
expect catch_by_name("socket.error", "Exception") == :always
expect catch_of(:any, [external_class("ValueError")]) == :maybe
