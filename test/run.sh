#!/bin/sh
# Runs the built program, $PROGRAM, in an empty folder.
set -eu

# Saves the report in the file out, and checks the exit code.
expect_exit() {
  expected=$1
  shift
  code=0
  "$PROGRAM" "$@" > out || code=$?
  [ "$code" = "$expected" ] || { echo "$*: expected $expected, got $code: $(cat out)"; exit 1; }
}

expect_line() {
  grep -qF -- "$1" out || { echo "expected '$1' in: $(cat out)"; exit 1; }
}

# A script is never run.
echo 'open("ran", "w").close()' > writes.py
expect_exit 0 writes.py
test ! -e ran

# Links and pipes neither hang the search nor vanish from the report.
mkdir -p jobs/real
echo pass > jobs/real/a.py
ln -s real/a.py jobs/inside.py
ln -s ../writes.py jobs/outside.py
ln -s gone jobs/broken.py
ln -s . jobs/loop
mkfifo jobs/pipe.py
expect_exit 3 jobs
expect_line "jobs/outside.py: it can't be read"
expect_line "jobs/broken.py: it doesn't lead to a file"
expect_line "jobs/loop: it's a link to a folder"
expect_line "jobs/pipe.py: it isn't a regular file"
expect_line 'Read 2 scripts: 0 likely leaks, 0 that need an exception, 4 unexamined.'

# They're excluded by their own names, and not by where they lead.
expect_exit 0 jobs --exclude outside.py --exclude broken.py --exclude loop --exclude pipe.py --exclude real
expect_line 'Read 1 script: 0 likely leaks, 0 that need an exception, 0 unexamined.'

# A NAME isn't a path, so it lets no link lead outside.
expect_exit 3 jobs --exclude . --exclude .. --exclude writes.py
expect_line "jobs/outside.py: it can't be read"
expect_line 'Read 2 scripts: 0 likely leaks, 0 that need an exception, 4 unexamined.'

# A NAME may be anything that a folder can be called.
latin=$(printf 'caf\351')
mkdir -p "odd/$latin" odd/-old 'odd/*' 'odd/my old'
for folder in odd/*; do echo 'open("a")' > "$folder/a.py"; done
expect_exit 1 odd --exclude "$latin" --exclude=-old --exclude '*' --exclude 'my old' "odd/$latin"
expect_line 'Read 1 script: 1 likely leak, 0 that need an exception, 0 unexamined.'

expect_exit 0 --help
expect_line '--exclude NAME'

# Only ./ parts and repeated slashes make two paths one script, and a wrong spelling hides nothing.
mkdir -p twins/in "twins$PWD"
for path in a.py twins/a.py twins/in/a.py "twins$PWD/a.py"; do echo 'open("a")' > "$path"; done
top=$PWD
cd twins
expect_exit 1 a.py/ a.py ./a.py .//in in/./a.py ../a.py
expect_line 'Read 3 scripts: 3 likely leaks, 0 that need an exception, 1 unexamined.'
expect_exit 1 "$top/a.py" "/$top/a.py" "./$top"
expect_line 'Read 2 scripts: 2 likely leaks'
