// The command line and the exit codes. command/ has the whole command's other tests, by subject.
with main

// Saves the files, and runs the command. The report is added to `Stdout.out`.
pub fn run(arguments: Str, files: [(Str, Str)]) -> u8 {
  for (path, text) in files { Fs.files[path] = copy text.bytes }
  run_with(arguments.words().map(word => "{word}"))
}

pub fn run_with(take arguments: List<Text>) -> u8 {
  Env.arguments = arguments
  main()
}

test "a clean folder gets one line" {
  expect run("jobs jobs/a.py", [("jobs/a.py", "pass"), ("jobs/notes.txt", "not Python")]) == 0
  expect Stdout.out == "Read 1 script: 0 likely leaks, 0 that need an exception, 0 unexamined.\n"
}

test "a report that can't be printed gives no all-clear" {
  Stdout.write_unbuffered.answer_next(:torn(1))
  expect run("a.py", [("a.py", "pass")]) == 2
}

test "a path is required" { expect run("", []) == 2 }

const nightly: [u8] = embed "../examples/nightly.py"
const readme: [u8] = embed "../README.md"

test "the example prints what the README shows" {
  expect run("examples", [("examples/nightly.py", nightly.utf8_lossy())]) == 1
  expect readme.contains(Stdout.out)
}
