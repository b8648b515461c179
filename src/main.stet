// open-file-finder [--exclude NAME]... PATH...
//
// Reads the Python scripts at the paths, and prints each route by which a file is left open.
import cli
import io
import ./files/exclusions
import ./files/scripts { Parts, parts_of }
import ./report/report { Finding }
import ./survey { Survey }

// Shows how files get opened and never closed in Python scripts, without running them.
// Exits with 0 if all is well, 1 for a leak, and 3 for no leak but something unexamined.
data Options {
  paths: Paths,  // scripts, or folders to search for them
  // don't report a file or folder with exactly this name, at any depth below a PATH
  exclude: List<Name>,
}

type Paths = List<cli.File> where it.size > 0

type Name = Text
  where not it.is_empty() and not it.has('/'), "needs the name of a file or a folder, with no /"

Options is cli.Cli { paths as "PATH", exclude as "--exclude NAME" }

fn main() -> u8 {
  options = cli.read<Options>("open-file-finder") catch e { return cli.report(e) }
  var survey = Survey(), examined = Set<Parts>(), passed_over = Set<Parts>()
  var included = Set<Parts>()  // What one path excludes, another may not.
  for file in options.paths {
    scripts.each_at(file.path(), (below, found) => {
      parts = parts_of(found.path())
      is_included = not exclusions.is_excluded(below, options.exclude)
      if is_included { included.add(parts) }
      match found {
        // An excluded script is examined too, since it may open or close a file for another.
        :script(path, source) => if examined.add(parts) { survey.examine(path, source) }
        :passed_over(path, why) => if is_included
            and not examined.has(parts)
            and passed_over.add(parts) {
          survey.pass_over(path, 0, why)
        }
      }
    })
  }

  excluded = examined.difference(included)
  publish(exclusions.remaining(survey.findings_so_far(), excluded), examined.size - excluded.size)
}

fn publish(findings: [Finding], script_count: Int) -> u8 {
  // Any exit code but 2 is that of the findings, and means that their whole report was printed.
  claim result == 2
    or (result == report.exit_code(findings)
      and io.printed() == report.render(findings, script_count).bytes)

  io.write_stdout(report.render(findings, script_count)) catch e {
    return io.report(2, "open-file-finder: the report is incomplete: {e}")
  }

  report.exit_code(findings)
}
