# Notes

## Open questions about the spec
None.

## Rules that must always hold
1. If my calls are legal and produce the bytes shown, I'm told that I'm right, whatever the hidden
   calls were. Otherwise I'm never told so.
2. When a puzzle says that it takes N calls, N calls can do it, and fewer can't.
3. If I keep following the hints, from wherever I've got to, I solve the puzzle.
4. When I'm wrong, the byte that I'm pointed to really is wrong, and every byte before it is right.
   The call that I'm pointed to is the last that changed that byte, or in a bitmap that bit.
5. Every volume that I'm shown is a sound file system, and none of its bytes is hidden from me.
6. A line that's refused changes nothing.
7. The same seed and number of calls always give me the same puzzle, in both games and in every
   release.
8. If I type the sample that the program printed, on a volume that has no /a and has room for it,
   all of its calls are made.
9. My answer gets the same replies and the same exit code whether or not its last line feed is
   there.
10. In a file of up to 4,000,000 bytes, `mark` counts my answer right exactly when that line of
    calls or writes would solve the puzzle in `play`, and the key always gets full marks. A larger
    file gets `can't be read`, and so at once does one that isn't an ordinary file.
11. Nothing in one student's file can stop the marking, or change another's marks.
12. In my own `explain` puzzle, the stated number is the true minimum, and following the hints
    solves it.
13. An accepted `mkdir -p` leaves the same bytes as making each missing directory myself, outermost
    first.
14. The same set and students' files get the same marks on every machine.
15. Each line of my file that isn't blank, a comment or a blank answer is either marked, or named in
    the report.
16. The same text gets the same marks in UTF-8 or UTF-16, with any of the three line endings, if the
    file is within the limit.
17. The program never takes its own output for my answer.

## Other rules
- Every puzzle allows the same eight calls: create, mkdir, append, truncate, link, unlink, rmdir and
  rename.
- Once it's accepted, a `mkdir -p` is its plain `mkdir` calls, or no call if nothing was missing.
  Those are what's counted, numbered, listed, printed in a key and taken back by `undo`, and they
  count toward a puzzle's 8. A hint never uses `-p`.
- `mkdir -p` with no path, or with several, is told to "write that call as `mkdir -p PATH`".
- A prediction is of the blocks' contents, byte for byte.
- A legal answer that produces the shown bytes is right even if it's longer than the stated number.
  The student is told that there's a shorter one.
- A hint may take two or three seconds on a volume that was built by hand, which is acceptable.
- A hint may say to take a call back, but only when it would take more than 8 calls to finish from
  the student's position.
- At the prompt, neither an answer nor a line has a limit on its length. `undo` replays the whole
  answer, so 40,000 calls and as many undos take half a minute, which is acceptable.
- Every `explain` puzzle has the same sample. It needs a free slot in the root, two free inodes and
  two free blocks. Without those, or if /a is taken, it's refused like any other line.
- A path's leading slash is optional, and `.` and `..` can't be used in one. C's punctuation, as in
  `link("/a", "/b")`, is ignored.
- At the prompt, one carriage return is dropped before a line feed, or at the very end of the input.
  Any other is part of its line, and doesn't end it. Input there is always read as UTF-8.
- A blank line gets no reply, only another prompt. Unless input is from a terminal, a prompt is an
  empty line.
- A line is judged by where it ends, and the puzzle ends as soon as a line leaves the right bytes.
- A wrong sequence of calls is explained when it reaches the stated length, on `check`, and on
  stopping. A wrong prediction is explained only on `check` and on stopping.
- `undo` takes back one call or one write, even if its line had several.
- `answer` ends the puzzle as unsolved.
- Replies or marks may go to a file that an answer is read from, and are those that another file
  would get. But if standard input is that file and is partly read already, is open for writing too,
  or is a pipe, the program stops with 2 rather than read its own replies.
- A set's seed line has both options, spelled in full, with `--seed` first. Its seed is any that the
  command line takes. Spaces around `=>` are optional.
- A bad line is reported as `line L: ` and the reason, with no program name before it.
- A set with nothing but blank lines and comments is empty. `#` only starts a comment at the start
  of a line, after any indentation.
- An answer's number is digits, with the colon straight after them. `01:` is puzzle 1, and `1 :` and
  `+1:` are ignored.
- An answer of just `;` isn't blank, and is wrong. `4:` in a set of three isn't a blank answer
  either, since it's to no puzzle, and gets `line L ignored`.
- A broken character only spoils its own line, in UTF-8 or UTF-16. An odd byte at the end of a
  UTF-16 file is one. Control characters in a refusal or in a file's name are printed as U+FFFD.
