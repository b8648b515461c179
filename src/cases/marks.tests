// A case is a script whose comments say what has to be found. A line with a finding ends with
// `# likely`, `# needs_exception` or `# unexamined`, or with several, and no other line may have
// one.
import /src/analysis { Survey }
import /src/report { Finding, Rank }
import ./shortcuts { check_shortcuts }

pub fn findings_in(source: Str, limit: Int = 200_000) -> List<Finding> {
  var survey = Survey()
  survey.examine("job.py", source, limit)
  survey.findings_so_far()
}

pub fn check(source: Str) {
  var expected = List<Text>()
  for index, line in source.lines() {
    for word in (line.cut('#').1 else "").words() {
      rank = Rank.from_name(word) else panic("a comment names ranks")
      expected.push("{index + 1}: {rank.name}")
    }
  }

  found = findings_in(source).map(finding => "{finding.line}: {finding.rank.name}")
  expect found.sorted() == expected.sorted()
  check_shortcuts(source)
}
