#!/bin/sh
# Tries the built program, $PROGRAM, as a tutor would. It runs in an empty folder.
set -eu

test "$("$PROGRAM" --text 503 - 278)" = "503 − 278 = 225"

code=0
"$PROGRAM" 7 / 0 2> err || code=$?
test "$code" = 2
grep -q 'divided by zero' err
