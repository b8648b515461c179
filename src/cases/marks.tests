// A case is a script whose comments say what has to be found. A line with a finding ends with
// `# likely`, `# needs_exception` or `# unexamined`, or with several, and no other line may have
// one.
import /src/analysis
import /src/report { Rank }

pub fn check(source: Str) {
  var expected = List<Text>()
  for index, line in source.lines() {
    for word in (line.cut('#').1 else "").words() {
      rank = Rank.from_name(word) else panic("a comment names ranks")
      expected.push("{index + 1}: {rank.name}")
    }
  }

  found = analysis.examine("case.py", source).map(finding => "{finding.line}: {finding.rank.name}")
  expect found.sorted() == expected.sorted()
}
