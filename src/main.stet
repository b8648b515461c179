// open-file-finder PATH...
//
// Reads the Python scripts at the paths, and prints each route by which a file is left open.
import cli
import io
import ./analysis { Survey }
import ./report { Finding }
import ./scripts { Parts, parts_of }

// Shows how files get opened and never closed in Python scripts, without running them.
// Exits with 0 if all is well, 1 for a leak, and 3 for no leak but something unexamined.
data Options {
  paths: Paths,  // scripts, or folders to search for them
}

type Paths = List<cli.File> where it.size > 0

Options is cli.Cli { paths as "PATH" }

fn main() -> u8 {
  options = cli.read<Options>("open-file-finder") catch e { return cli.report(e) }
  var survey = Survey(), examined = Set<Parts>(), passed_over = Set<Parts>()
  for file in options.paths {
    scripts.each_at(file.path(), found => match found {
      :script(path, source) => if examined.add(parts_of(path)) { survey.examine(path, source) }
      :passed_over(path, why) => {
        parts = parts_of(path)
        if not examined.has(parts) and passed_over.add(parts) { survey.pass_over(path, 0, why) }
      }
    })
  }

  publish(survey.findings_so_far(), examined.size)
}

fn publish(findings: [Finding], script_count: Int) -> u8 {
  // Any exit code but 2 is that of the findings, and means that their whole report was printed.
  claim result == 2
    or (result == report.exit_code(findings)
      and io.printed() == report.render(findings, script_count).bytes)

  io.write_stdout(report.render(findings, script_count)) catch e {
    return io.report(2, "open-file-finder: the report is incomplete: {e}")
  }

  report.exit_code(findings)
}
