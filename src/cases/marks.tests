// A case is a script whose comments say what has to be found. A line with a finding ends with
// `# likely`, `# needs_exception` or `# unexamined`, or with several, and no other line may have
// one.
import /src/report/report { Finding, Rank }
import /src/survey { Survey }
import ./shortcuts { check_shortcuts }

pub fn findings_in(source: Str, limit: Int = 200_000) -> List<Finding> {
  var survey = Survey()
  survey.examine("job.py", source, limit)
  survey.findings_so_far()
}

fn marks_in(source: Str) -> List<Text> {
  var expected = List<Text>()
  for index, line in source.lines() {
    for word in (line.cut('#').1 else "").words() {
      rank = Rank.from_name(word) else panic("a comment names ranks")
      expected.push("{index + 1}: {rank.name}")
    }
  }

  expected
}

pub fn check(source: Str) {
  found = findings_in(source).map(finding => "{finding.line}: {finding.rank.name}")
  expect found.sorted() == marks_in(source).sorted()
  check_shortcuts(source)
}

// The same for several scripts, each with its path.
pub fn check_together(scripts: [(Str, Str)]) {
  var survey = Survey()
  for (path, source) in scripts { survey.examine(path, source) }
  found =
    survey.findings_so_far().map(finding => "{finding.path}:{finding.line}: {finding.rank.name}")
  expected = scripts.flat_map(((path, source)) => marks_in(source).map(mark => "{path}:{mark}"))
  expect found.sorted() == expected.sorted()
}
