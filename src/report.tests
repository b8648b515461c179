test "findings are grouped by rank, and then sorted by place" {
  leak = Finding {
    rank: :likely,
    path: "z.py",
    line: 2,
    message: "lost",
    trail: [
      Step { line: 2, text: "opened", source: "f = open(p)" },
      Step { line: 10, text: "returns early", source: "return" },
    ],
    fix: "Close it.",
  }

  findings = [
    unexamined("b.py", 10, "ten"),
    unexamined("b.py", 9, "nine"),
    Finding { rank: :needs_exception, path: "a.py", line: 1, message: "rare" },
    unexamined("a.py", 0, "whole"),
    leak,
  ]
  expect render(findings, 3) == """
    LIKELY LEAKS

    z.py:2: lost
          2  opened         | f = open(p)
         10  returns early  | return
        Fix: Close it.

    LEAKS THAT NEED AN EXCEPTION
    a.py:1: rare

    UNEXAMINED
    a.py: whole
    b.py:9: nine
    b.py:10: ten

    Read 3 scripts: 1 likely leak, 1 that needs an exception, 3 unexamined.

    """
}

test "a name can't forge a line or color the terminal" {
  output = render([unexamined("a\n\u{1b}[0m.py", 0, "odd")], 1)
  expect output.lines().size == 4 and not output.contains("\u{1b}")
}
