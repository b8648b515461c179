// What the user is told, and in what order.
import printf

pub table Rank    | heading: Str {
  likely          | "LIKELY LEAKS"
  needs_exception | "LEAKS THAT NEED AN EXCEPTION"
  unexamined      | "UNEXAMINED"
}

pub data Step { line: Int, text: Text, source: Text }

// The line is 0 if the finding is about the whole file.
pub data Finding {
  rank: Rank,
  path: Text,
  line: Int,
  message: Text,
  trail: List<Step> = [],
  fix: Text? = none,
}

pub fn unexamined(path: Str, line: Int, message: Str) -> Finding {
  Finding { rank: :unexamined, path, line, message }
}

pub fn exit_code(findings: [Finding]) -> u8 {
  claim (result == 0) == findings.is_empty()
  claim (result == 1) == any finding in findings { finding.rank != :unexamined }
  claim (result == 3)
    == (not findings.is_empty() and every finding in findings { finding.rank == :unexamined })

  if findings.is_empty() { return 0 }
  if findings.all(finding => finding.rank == :unexamined) { 3 } else { 1 }
}

pub fn render(findings: [Finding], script_count: Int) -> Text {
  // Likely leaks come first, and what's unexamined last. The last line counts what's above it.
  claim result.bytes
    == listing("LIKELY LEAKS", of_rank(findings, :likely))
      + listing("LEAKS THAT NEED AN EXCEPTION", of_rank(findings, :needs_exception))
      + listing("UNEXAMINED", of_rank(findings, :unexamined))
      + last_line(
        script_count,
        findings.count(finding => finding.rank == :likely),
        findings.count(finding => finding.rank == :needs_exception),
        findings.count(finding => finding.rank == :unexamined),
      )

  likely = of_rank(findings, :likely)
  rare = of_rank(findings, :needs_exception)
  unexamined = of_rank(findings, :unexamined)
  section(:likely, likely)
    + section(:needs_exception, rare)
    + section(:unexamined, unexamined)
    + summary(script_count, likely.size, rare.size, unexamined.size)
}

spec fn last_line(scripts: Int, likely: Int, rare: Int, unexamined: Int) -> [u8] {
  "Read ".bytes
    + counted(scripts, "script", "scripts")
    + ": ".bytes
    + counted(likely, "likely leak", "likely leaks")
    + ", ".bytes
    + counted(rare, "that needs", "that need")
    + " an exception, ".bytes
    + signed_decimal(unexamined)
    + " unexamined.\n".bytes
}

spec fn counted(count: Int, one: Str, many: Str) -> [u8] {
  decimal_with_commas(count) + [' '] + if count == 1 { one.bytes } else { many.bytes }
}

spec fn listing(heading: Str, findings: [Finding]) -> [u8] {
  if findings.is_empty() { return [] }
  heading.bytes + ['\n'] + findings.flat_map(finding => finding.rendered().bytes) + ['\n']
}

fn of_rank(findings: [Finding], rank: Rank) -> List<Finding> {
  // No finding is lost, or listed twice.
  claim is_permutation(result, findings.filter(finding => finding.rank == rank))

  findings
    .filter(finding => finding.rank == rank)
    .sorted_by(finding => (finding.path[..], finding.line))
}

fn section(rank: Rank, findings: [Finding]) -> Text {
  claim result.bytes == listing(rank.heading, findings)

  if findings.is_empty() { return "" }
  var output = "{rank.heading}\n"
  for finding in findings { output.add(finding.rendered()) }
  output + "\n"
}

fn Finding.rendered(self) -> Text {
  place = if @line == 0 { @path } else { "{@path}:{@line}" }
  var lines: List<Text> = ["{place}: {@message}"]
  if not @trail.is_empty() { lines.insert(0, "") }

  width = @trail.map(step => step.text.char_count()).max() else 0
  for step in @trail {
    lines.push("{"{step.line}".pad_start(7)}  {step.text.pad_end(width)}  | {step.source}")
  }

  if @fix is some(fix) { lines.push("    Fix: {fix}") }

  // A script or its name may hold characters that a terminal would obey.
  lines.map(line => printf.replace_control_chars(line) + "\n").join("")
}

fn summary(script_count: Int, likely: Int, rare: Int, unexamined: Int) -> Text {
  claim result.bytes == last_line(script_count, likely, rare, unexamined)

  scripts = script_count.with_noun("script", "scripts")
  leaks = likely.with_noun("likely leak", "likely leaks")
  rare_leaks = rare.with_noun("that needs", "that need")
  "Read {scripts}: {leaks}, {rare_leaks} an exception, {unexamined} unexamined.\n"
}
