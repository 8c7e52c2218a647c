# Notes

## Rules that must always hold
1. If my calls are legal and produce the bytes shown, I'm told that I'm right, whatever the hidden
   calls were. Otherwise I'm never told so.
2. When a puzzle says that it takes N calls, N calls can do it, and fewer can't, whether a seed made
   it or a set's author did.
3. In any puzzle, if I keep following the hints from wherever I've got to, I solve it.
4. When I'm wrong, the byte that I'm pointed to really is wrong, and every byte before it is right.
   The call that I'm pointed to is the last that changed that byte, or in a bitmap that bit.
5. Every volume that I'm shown is a sound file system, and none of its bytes is hidden from me.
6. A line that's refused changes nothing.
7. The same seed and number of calls always give me the same puzzle, in both games and in every
   release.
8. If I type the sample that the program printed, on a volume that has no /a and has room for it,
   all of its calls are made.
9. My answer gets the same replies and the same exit code whether or not its last line feed is
   there.
10. An accepted `mkdir -p` leaves the same bytes as making each missing directory myself, outermost
    first.
11. On every machine, in UTF-8 or UTF-16 and with any of the three line endings, `mark` gives my
    answer the same mark. It's right exactly when it would solve the puzzle in `play`, and the key
    always gets full marks. A file of more than 4,000,000 bytes gets `can't be read` instead, and so
    at once does one that isn't an ordinary file.
12. Each line of my file that isn't blank, a comment or a blank answer is either marked, or named in
    the report.
13. Nothing in one student's file can stop the marking, or change another's marks.
14. The program never takes its own output for my answer.

## Other rules
### Calls
- A path's leading slash is optional, and `.` and `..` can't be used in one. C's punctuation, as in
  `link("/a", "/b")`, is ignored.
- The `mkdir` calls that a `mkdir -p` stands for are also what's numbered, printed in a key and
  taken back by `undo`, and they count toward a puzzle's 8. A hint never uses `-p`.
- `mkdir -p` with no path, or with several, is told to "write that call as `mkdir -p PATH`".

### At the prompt
- Input is read as UTF-8. One carriage return is dropped before a line feed, or at the very end of
  the input. Any other is part of its line.
- A blank line gets no reply, only another prompt. Unless input is from a terminal, a prompt is an
  empty line.
- Neither an answer nor a line has a limit on its length. `undo` replays the whole answer, so 40,000
  calls and as many undos take half a minute, which is acceptable.
- A line is judged by where it ends, and the puzzle ends as soon as a line leaves the right bytes.
  If that took more calls than the stated number, the student is told that fewer would do.
- A wrong sequence of calls is explained when it reaches the stated length, on `check`, and on
  stopping. A wrong prediction is explained only on `check` and on stopping.
- `undo` takes back one call or one write, even if its line had several.
- `answer` ends the puzzle as unsolved.
- Every `explain` puzzle has the same sample, which is refused like any other line where it isn't
  legal.

### Files
- A set's seed line has both options, spelled in full, with `--seed` first. Its seed is any that the
  command line takes. Spaces around `=>` are optional.
- A bad line is reported as `line L: ` and the reason, with no program name before it.
- A set with nothing but blank lines and comments is empty. `#` only starts a comment at the start
  of a line, after any indentation.
- An answer's number is digits, with the colon straight after them. `01:` is puzzle 1, and `1 :` and
  `+1:` are ignored.
- An answer of just `;` isn't blank, and is wrong. `4:` in a set of three isn't a blank answer
  either, since it's to no puzzle, and gets `line L ignored`.
- A broken character only spoils its own line, in UTF-8 or UTF-16. An odd byte at the end of a
  UTF-16 file is one. Control characters in a refusal or in a file's name are printed as U+FFFD.
- Replies or marks may go to a file that an answer is read from, and are those that another file
  would get. But if standard input is that file and is partly read already, is open for writing too,
  or is a pipe, the program stops with 2 rather than read its own replies.
