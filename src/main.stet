// open-file-finder SCRIPT
import cli
import io
import ./tree

// Checks that a Python script can be parsed.
data Options { script: cli.File }

Options is cli.Cli { script as "SCRIPT" }

fn main() -> u8 {
  options = cli.read<Options>("open-file-finder") catch e { return cli.report(e) }
  source = io.read(options.script.path()) catch e { return io.report(2, "{e}") }
  _ = tree.parse(source) catch e { return io.report(3, "line {e.line()}: {e.message()}") }
  0
}
