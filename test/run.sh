#!/bin/sh
# Runs the built program, $PROGRAM, in an empty folder.
set -eu

echo 'open("ran", "w").close()' > writes.py
"$PROGRAM" writes.py
test ! -e ran
