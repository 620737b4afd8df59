#!/bin/sh
# Tries the built program, $PROGRAM, as a tutor would. It runs in an empty folder.
set -eu

test "$("$PROGRAM" --text 503 - 278)" = "503 − 278 = 225"

code=0
"$PROGRAM" 7 / 0 2> err || code=$?
test "$code" = 2
grep -q 'divided by zero' err

no_break=$(printf '\302\240')
test "$("$PROGRAM" --text 503 "-${no_break}278")" = "503 − 278 = 225"
"$PROGRAM" "503 -${no_break}278" -o pasted.svg
"$PROGRAM" 503 - 278 | cmp - pasted.svg

# Findings that can't be written are a failure, and the picture is made all the same.
echo '503 - 278 = 325' > page.txt
"$PROGRAM" 503 - 278 = 325 > expected.svg
for source in '--sheet page.txt' '503 - 278 = 325'; do
  for lost in '-o lost.svg 2> /dev/full' '> lost.svg 2> /dev/full' '-o lost.svg 2>&-'; do
    rm -f lost.svg
    code=0
    eval "\"\$PROGRAM\" $source $lost" || code=$?
    test "$code" = 3
    cmp lost.svg expected.svg
  done

  code=0
  "$PROGRAM" $source --text > /dev/full || code=$?
  test "$code" = 3
done
