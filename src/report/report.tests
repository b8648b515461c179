test "findings are grouped by rank, and then sorted by place" {
  leak = Finding {
    rank: :likely,
    path: "z.py",
    line: 2,
    message: "lost",
    trail: [
      Step { line: 2, text: "opened", source: "f = open(p)" },
      Step { line: 10, text: "returns early", source: "return" },
    ],
    fix: "Close it.",
  }

  findings = [
    unexamined("b.py", 10, "ten"),
    unexamined("b.py", 9, "nine"),
    Finding { rank: :needs_exception, path: "a.py", line: 1, message: "rare" },
    unexamined("a.py", 0, "whole"),
    leak,
  ]
  expect render(findings, 3) == """
    LIKELY LEAKS

    z.py:2: lost
          2  opened         | f = open(p)
         10  returns early  | return
        Fix: Close it.

    LEAKS THAT NEED AN EXCEPTION
    a.py:1: rare

    UNEXAMINED
    a.py: whole
    b.py:9: nine
    b.py:10: ten

    Read 3 scripts: 1 likely leak, 1 that needs an exception, 3 unexamined.

    """
}

test "a name can't forge a line or color the terminal" {
  output = render([unexamined("a\n\u{1b}[0m.py", 0, "odd")], 1)
  expect output.lines().size == 4 and not output.contains("\u{1b}")
}

// The claims take each finding's own text on trust, so this reads a whole report back.
test "each finding has one line under its heading, and each step one more" (
  findings: List<Finding>,
) {
  marked = List.filled_by(findings.size, index => Finding {
    ..findings[index],
    path: "job{index}.py",
    line: index + 1,
  })

  var rank: Rank? = none, printed = List<(Text, Rank?)>(), step_count = 0
  for line in render(marked, 1).lines() {
    if Rank.all.first_where(each => each.heading == line) is some(headed) { rank = headed }
    if line.starts_with("job") { printed.push((line, rank)) }
    if line.trim_start().cut(' ').0.to_int() is not none { step_count += 1 }
  }

  expect printed.size == marked.size
  expect step_count == marked.sum(finding => finding.trail.size)
  for finding in marked {
    message = printf.replace_control_chars(finding.message)
    expect printed.has(("{finding.path}:{finding.line}: {message}", finding.rank))
  }
}
