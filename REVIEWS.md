# Reviews

## 2027-01-08, of d21a2d0

### What was tried
- About 70,000 random set lines, with `mkdir -p` in their setups, against a model written from
  `rules`, and a hint after stray calls in nearly all of them. In 7,000 the hints were followed to
  the end, and the keys, marks, first mismatches and blamed calls were compared with the model's.
  None differed, and nothing panicked. Nor did 3,000 `predict` sessions of nonsense bytes.
- A hunt for slow hints. The slowest took 0.15 s, on a volume of 8 directories. That's more than the
  64 ms that README.md reports, but is still quick.
- Students' files of 3,999,999 to 4,000,001 bytes with various endings, and ten built to be costly
  (at most 0.3 s and 130 MB). Links, directories, pipes and other encodings. A set, a handout and a
  report handed in as answers.
- Odd seeds, odd forms of `mkdir -p`, closed and full streams, and the program fed its own output.

### Bugs
**1. A large puzzle reads its own output as the student's answer.** It's minor, as it needs replies
to be added to the answer's file. With this one line in set.txt:

    explain mkdir -p /a/b/c/d/e; create /x; create /y; append /x A; append /x B; append /y C; append /y D; link /x /m; link /x /n; link /x /o; link /x /a/m; link /x /a/n; link /x /a/o; link /x /a/p; link /x /a/q => truncate /x

run

    printf 'truncate /x' > ans
    tmp/main play set.txt 1 < ans >> ans

- **The right answer** is "Right! That's just what happened." and exit code 0, as with `> out`.
  NOTES.md says that replies may be added to the file that the answer is read from, and rule 9 that
  the last line feed makes no difference.
- **The program** refused the answer with "write that call as `truncate PATH`", and then 58 lines of
  its own drawing, as in "there's no call named `BEFORE`". It said "Not solved." and exited with 1.

With a line feed after the answer it exits with 0. But an answer that doesn't solve the puzzle, such
as `hint` and a line feed, also gets 59 such refusals. It was only seen with puzzles that print more
than about 4,100 bytes, which none of seeds 0 to 99,999 does at 8 calls.

### For the owner to decide
- **A student's file is opened whatever kind of file it is.** An unpacked archive can hold a named
  pipe, and `mark set.txt ann.txt pipe bo.txt` then waits at it without a word, and never reaches
  bo.txt. A symbolic link is followed, so one to the key gets full marks. Do rule 11 and fair marking
  have to cover these? Refusing pipes would also refuse `<(...)`, which works today.
- **A file named `--help` or `-h` stops `mark set.txt *`.** It prints the usage, marks nobody and
  exits with 0. That's usual for a command, and `./*` or `--` avoids it, but students may choose
  their files' names.
- **Right answers in some editors' formats get 0.** The key saved as UTF-16, as Windows PowerShell's
  `>` writes it, gets `no answer` and `line L ignored` throughout. With bare carriage returns for
  line endings and a `#` line first, it gets `no answer` with no warning at all. A no-break space
  after `1:` gets "there's no call named ` append`", which looks like a call that exists.
- **A prediction that's spread over several lines can replace another answer.** `10: fc` is a write
  at the prompt. On its own line in a student's file, it's the answer to puzzle 10, and replaces a
  right one above it. The report doesn't say when a puzzle was answered twice.
- **`mkdir -p` counts once for each directory** (the open question in NOTES.md). So
  `predict => mkdir -p /a/b/c/d/e; create /x; create /y; append /x A; append /y B` is turned down
  as 9 calls, though its author wrote 5. And a `predict` puzzle can't ask what a `mkdir -p` does,
  since it shows the plain calls.

## 2027-01-08, second review, of 27f23d9

### What was tried
- About 50,000 sessions on crowded volumes with few names, where the search has to reuse and swap
  them. 28,000 had no free inode, and 2,500 no free block. Legal and illegal calls, `undo`, `reset`
  and `mine` were mixed with 300,000 hints, which were then followed to the end. A separate model
  agreed on what's legal, the drawings' bytes and stars, the shorter answers shown to a set's author,
  and when a puzzle is solved. Each hint's count fell by one, and nothing panicked.
- 400,000 seeded puzzles of every length, half with seeds from the whole 64-bit range. Every key got
  full marks.
- Volumes built by hand so that the search's estimate is far too low, and then a hunt from those.
- A real terminal, with Ctrl-D, Ctrl-C, a resize and a suspension. Non-blocking streams, and a
  student, a file and a reader that each stalled for seven minutes.
- Odd names for students' files, and 5,000 files with 20 descriptors. Files that were cut short,
  joined together, or replaced or removed during a run. A report added to the file that it marks.

### Bugs
No new one was found. Bug 1 above hasn't been mended, as the code is unchanged.

### For the owner to decide
- **A hint can take over two seconds.** README.md gives 64 ms as the slowest found, and the review
  above 0.15 s. This one takes 1.7 s, and the slowest like it took 2.6 s and 85 MB:

      s='create /f; create /t; append /t X; append /f A; unlink /t; append /f B'
      s="$s; mkdir -p /a/a/a/a/a/a"
      d=
      for i in 1 2 3 4 5 6; do d=$d/a; for n in m n o p; do s="$s; link /f $d/$n"; done; done
      echo "explain $s => link /f /z" > set.txt
      printf 'link /f /z; truncate /f\nhint\n' | tmp/main play set.txt 1

  The hint is right. This was only seen on an author's own volume, with no free inode, and one file
  that has many names and its blocks out of order. Is it quick enough for SPEC.md's "live hints"?
- **A handout's seeds can be recovered.** For marked work, README.md says to hand out only what
  `print` writes. But a student can `print` a set of a million seeds, look for the handout's drawing,
  and run `key`. That found `--seed 777215 --calls 5` in 16 s. The seeds that the program picks are
  all below 1,000,000, and README.md's are 3 and 7. Should it advise a long random seed?
- **One puzzle in both games gives away both answers.** A set with `explain --seed 3 --calls 1` and
  `predict --seed 3 --calls 1` is accepted without a warning. Its handout shows the hidden call under
  the second, and the "after" bytes in the first.
- **A line that isn't meant as an answer can replace one.** After a right `2: rename /a/c /b/c`, the
  line `2:30pm lab section` gets puzzle 2 refused. An unfilled form of `1:`, `2:` and `3:` below three
  right answers gets `no answer` for each, and 0 of 3. Both follow the rule that the last line
  counts. As with `10: fc` above, it would help if the report said that a puzzle was answered twice.
