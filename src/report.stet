// What the user is told, and in what order.
import printf

pub table Rank    | heading: Str {
  likely          | "LIKELY LEAKS"
  needs_exception | "LEAKS THAT NEED AN EXCEPTION"
  unexamined      | "UNEXAMINED"
}

pub data Step { line: Int, text: Text, source: Text }

// The line is 0 if the finding is about the whole file.
pub data Finding {
  rank: Rank,
  path: Text,
  line: Int,
  message: Text,
  trail: List<Step> = [],
  fix: Text? = none,
}

pub fn unexamined(path: Str, line: Int, message: Str) -> Finding {
  Finding { rank: :unexamined, path, line, message }
}

pub fn exit_code(findings: [Finding]) -> u8 {
  claim (result == 0) == findings.is_empty()
  claim (result == 1) == any finding in findings { finding.rank != :unexamined }

  if findings.is_empty() { return 0 }
  if findings.all(finding => finding.rank == :unexamined) { 3 } else { 1 }
}

fn in_order(findings: [Finding]) -> List<Finding> {
  claim is_permutation(result, findings)
  claim every later in 0..result.size {
    every earlier in 0..later {
      (if result[later].rank == :likely { result[earlier].rank == :likely })
        and (if result[earlier].rank == :unexamined { result[later].rank == :unexamined })
    }
  }

  by_place = findings.sorted_by(finding => (finding.path[..], finding.line))
  by_place.sorted_by(finding => Int(finding.rank))
}

pub fn render(findings: [Finding], script_count: Int) -> Text {
  var output = "", section: Rank? = none
  for finding in in_order(findings) {
    if section != finding.rank {
      if section is not none { output.add("\n") }
      output.add("{finding.rank.heading}\n")
      section = finding.rank
    }

    output.add(finding.rendered())
  }

  if section is not none { output.add("\n") }
  output + summary(findings, script_count)
}

fn Finding.rendered(self) -> Text {
  place = if @line == 0 { @path } else { "{@path}:{@line}" }
  var lines: List<Text> = ["{place}: {@message}"]
  if not @trail.is_empty() { lines.insert(0, "") }

  width = @trail.map(step => step.text.char_count()).max() else 0
  for step in @trail {
    lines.push("{"{step.line}".pad_start(7)}  {step.text.pad_end(width)}  | {step.source}")
  }

  if @fix is some(fix) { lines.push("    Fix: {fix}") }

  // A script or its name may hold characters that a terminal would obey.
  lines.map(line => printf.replace_control_chars(line) + "\n").join("")
}

fn summary(findings: [Finding], script_count: Int) -> Text {
  likely = findings.count(finding => finding.rank == :likely)
  rare = findings.count(finding => finding.rank == :needs_exception)
  unexamined = findings.count(finding => finding.rank == :unexamined)
  scripts = script_count.with_noun("script", "scripts")
  leaks = likely.with_noun("likely leak", "likely leaks")
  rare_leaks = rare.with_noun("that needs", "that need")
  "Read {scripts}: {leaks}, {rare_leaks} an exception, {unexamined} unexamined.\n"
}
