# Reviews

## 2027-01-08, of d21a2d0

### What was tried
- About 70,000 random set lines, with `mkdir -p` in their setups, against a model written from
  `rules`, and a hint after stray calls in nearly all of them. In 7,000 the hints were followed to
  the end, and the keys, marks, first mismatches and blamed calls were compared with the model's.
  None differed, and nothing panicked. Nor did 3,000 `predict` sessions of nonsense bytes.
- A hunt for slow hints. The slowest took 0.15 s, on a volume of 8 directories. That's more than the
  64 ms that README.md reports, but is still quick.
- Students' files of 3,999,999 to 4,000,001 bytes with various endings, and ten built to be costly
  (at most 0.3 s and 130 MB). Links, directories, pipes and other encodings. A set, a handout and a
  report handed in as answers.
- Odd seeds, odd forms of `mkdir -p`, closed and full streams, and the program fed its own output.

### Bugs
**1. A large puzzle reads its own output as the student's answer.** It's minor, as it needs replies
to be added to the answer's file. With this one line in set.txt:

    explain mkdir -p /a/b/c/d/e; create /x; create /y; append /x A; append /x B; append /y C; append /y D; link /x /m; link /x /n; link /x /o; link /x /a/m; link /x /a/n; link /x /a/o; link /x /a/p; link /x /a/q => truncate /x

run

    printf 'truncate /x' > ans
    tmp/main play set.txt 1 < ans >> ans

- **The right answer** is "Right! That's just what happened." and exit code 0, as with `> out`.
  NOTES.md says that replies may be added to the file that the answer is read from, and rule 9 that
  the last line feed makes no difference.
- **The program** refused the answer with "write that call as `truncate PATH`", and then 58 lines of
  its own drawing, as in "there's no call named `BEFORE`". It said "Not solved." and exited with 1.

With a line feed after the answer it exits with 0. But an answer that doesn't solve the puzzle, such
as `hint` and a line feed, also gets 59 such refusals. It was only seen with puzzles that print more
than about 4,100 bytes, which none of seeds 0 to 99,999 does at 8 calls.

### For the owner to decide
- **A student's file is opened whatever kind of file it is.** An unpacked archive can hold a named
  pipe, and `mark set.txt ann.txt pipe bo.txt` then waits at it without a word, and never reaches
  bo.txt. A symbolic link is followed, so one to the key gets full marks. Do rule 11 and fair marking
  have to cover these? Refusing pipes would also refuse `<(...)`, which works today.
- **A file named `--help` or `-h` stops `mark set.txt *`.** It prints the usage, marks nobody and
  exits with 0. That's usual for a command, and `./*` or `--` avoids it, but students may choose
  their files' names.
- **Right answers in some editors' formats get 0.** The key saved as UTF-16, as Windows PowerShell's
  `>` writes it, gets `no answer` and `line L ignored` throughout. With bare carriage returns for
  line endings and a `#` line first, it gets `no answer` with no warning at all. A no-break space
  after `1:` gets "there's no call named ` append`", which looks like a call that exists.
- **A prediction that's spread over several lines can replace another answer.** `10: fc` is a write
  at the prompt. On its own line in a student's file, it's the answer to puzzle 10, and replaces a
  right one above it. The report doesn't say when a puzzle was answered twice.
- **`mkdir -p` counts once for each directory** (the open question in NOTES.md). So
  `predict => mkdir -p /a/b/c/d/e; create /x; create /y; append /x A; append /y B` is turned down
  as 9 calls, though its author wrote 5. And a `predict` puzzle can't ask what a `mkdir -p` does,
  since it shows the plain calls.
