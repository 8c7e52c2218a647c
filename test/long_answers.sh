#!/bin/sh
# An answer may be of any length, so this gives the built program, $PROGRAM, some very long ones.
set -e

repeat() { awk -v n="$1" -v line="$2" 'BEGIN { while (n-- > 0) print line }'; }

repeat 100000 'create /a; unlink /a' > detour
echo 'rmdir /p; append /z U; mkdir /b' | cat detour - | "$PROGRAM" explain --seed 3 > out
grep -qF 'in 200003 calls, though 3 would do' out

# The same calls on one line, with no right answer after them.
code=0
tr '\n' ';' < detour | "$PROGRAM" explain --seed 3 > out || code=$?
[ "$code" = 1 ]
grep -qF 'The first mismatch is at' out

{ repeat 100000 'ff 01; ff 00'; echo "10 fe; 27 06; 60 'N'"; } |
  "$PROGRAM" predict --seed 3 --calls 1 > out
grep -qF 'Right!' out
