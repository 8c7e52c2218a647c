#!/bin/sh
# Gives the built program, $PROGRAM, input and output that misbehave.
set -e

exits_with() {
  code=0
  "$PROGRAM" explain --seed 3 2> errors || code=$?
  [ "$code" = "$1" ]
}

echo hint > typed
exits_with 2 < typed >&-
grep -qF 'standard output' errors

echo 'explain => create /a' > set
for words in rules --help 'explain --help' 'play set 1' 'print set' 'key set' 'mark set typed'; do
  code=0
  "$PROGRAM" $words < typed 2> errors >&- || code=$?
  [ "$code" = 2 ]
  grep -qF 'standard output' errors
done

exits_with 2 < . > out
grep -qF 'standard input' errors

# A file ends at its size and a pipe when it's closed. Neither needs its last line feed.
answer='rmdir /p\r\nappend /z U\r\nmkdir /b\r'
printf "$answer\n" | exits_with 0 > expected
printf "$answer" | exits_with 0 > out
cmp out expected
printf "$answer" > saved
exits_with 0 < saved > out
cmp out expected
