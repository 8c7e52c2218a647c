# Which Call Did That

A teaching command that shows a tiny file system's bitmaps, inodes and directory blocks before and
after some hidden calls. You name the calls, or you're given the calls and predict the bytes.

    stet build                            # writes tmp/main
    tmp/main rules                        # the volume's layout, and the eight calls
    tmp/main explain                      # name three hidden calls
    tmp/main predict --calls 1            # say what one call changes
    tmp/main explain --seed 7 --calls 5   # the same options always give the same puzzle

Every puzzle allows the same eight calls: create, mkdir, append, truncate, link, unlink, rmdir and
rename. It takes from 1 to 8 of them, and the number that it states is the fewest that can do it.
Any legal calls that give the same bytes are right. Here's part of `explain --seed 3 --calls 1`:

                  BEFORE                           AFTER
    block 1       block bitmap                     block bitmap
    * 10 0 to 7   fc           11111100            fe           11111110
    block 2       inodes                           inodes
    * 24 inode 1  01 01 05 00  file links=1 [5]    01 01 05 06  file links=1 [5 6]
    block 4       directory, inode 0               directory, inode 0
      46          68 02        h -> inode 2        68 02        h -> inode 2
      48          75 01        u -> inode 1        75 01        u -> inode 1
    block 6       no owner                         file, inode 1
    * 60          00 00        -                   4e 00        data N

    > append /h N
    Not yet. The first mismatch is at 27, in block 2: inode 1's second block.
    You have 00 (no block), and it should be 06 (block 6).
    An inode lists its blocks in order. Each was the lowest free when it was taken.
    None of your calls changed it.

    > hint
    From here it takes 2 more calls. That makes 3, where 1 would do.
    The next can be truncate. Ask again to see it in full.

At the prompt you can also type `check`, `mine`, `show`, `undo`, `reset`, `answer`, `rules`, `help`
or `quit`. An answer can be piped in too. The exit code is 0 if the puzzle was solved, 1 if it
wasn't, and 2 for a bad option, unreadable input or lost output. A closed pipe, as with `| head`,
ends it quietly with 141.

    echo 'append /u N' | tmp/main explain --seed 3 --calls 1
    echo "10 fe; 27 06; 60 'N'" | tmp/main predict --seed 3 --calls 1

Wherever calls are written, `mkdir -p PATH` makes each directory along PATH that's missing, outermost
first. If PATH is a directory already, it changes nothing. It's refused if any name along PATH is a
file, or if there isn't room for them all. It's only a short way to write those `mkdir` calls, so on
an empty volume `mkdir -p /a/b` counts as two, and is shown as `mkdir /a; mkdir /a/b`, even in a
`predict` puzzle.

## Problem sets
A set is a text file with a puzzle on each line, numbered from 1. Here's week3.txt:

    # Week 3: names and inodes
    explain --seed 3 --calls 1
    explain mkdir /a; mkdir /b; mkdir /a/c => rename /a/c /b/c
    predict => create /a; create /b; unlink /a; create /c

A line is a seed's usual puzzle, or your own. In your own, any calls before `=>` make "before" from
a volume with only the root, and the 1 to 8 calls after it are the puzzle. They all have to be
legal, and the puzzle has to change a byte. A `predict` puzzle may be roundabout, but an `explain`
puzzle is turned down if fewer calls would do, and you're shown a shortest answer. Each command
checks the whole set first, and exits with 2 at the first bad line, or if it's empty or unreadable.

**A set's file gives away the answers.** It has your hidden calls and the seeds, and anyone who has
it can run `key`. For marked work, hand out only what `print` writes. Even that can give them away:
- Use your own puzzles, or random seeds of 18 digits. A student can find a short seed in seconds, by
  printing a set of seeds and looking for your drawing, and can then run `key`. The seeds here, and
  those that the program picks, are all short. `shuf -n 1 -i 100000000000000000-999999999999999999`
  gives a long one.
- Don't use one puzzle in both games. `explain` shows its bytes and `predict` its calls, so each
  answers the other, and the program doesn't warn you.

These commands take a set:

    tmp/main play week3.txt 2               # try puzzle 2 at the usual prompt
    tmp/main print week3.txt > handout.txt  # every puzzle, with no seeds
    tmp/main key week3.txt                  # a right answer to each
    tmp/main mark week3.txt ann.txt bo.txt  # mark the students' files

A student puts each answer on one line, in any order. The last answer to a puzzle counts, and the
report names each one that it replaced. A blank answer, such as `2:`, replaces nothing. The key has
the same form. In both kinds of file, blank lines and those that begin with `#` are skipped.
If ann.txt has

    Ann, week 3
    2: rmdir /a/c
    1: create /z; unlink /z; append /u N
    2: rename /a/c /b/c
    3: 00 e0; 24 01 01; 28 01 01; 44 'a' 01 'b' 02

and bo.txt only has `1: hint`, then their marks are

    ann.txt: 2 of 3
      1 right, in 3 calls, though 1 would do
      2 right
      3 wrong
        The first mismatch is at 44, in block 4: the name in slot 2.
        You have 61 (a), and it should be 63 (c).
        After . and .., a new name takes the lowest free slot, even in a rename.
        Call 4, `create /c`, last changes it.
      line 1 ignored
      line 2 replaced by line 4
    bo.txt: 0 of 3
      1 refused: there's no call named `hint`.
      2 no answer
      3 no answer

A set or a student's file is read as UTF-16 if it begins with that byte-order mark, in either order,
and otherwise as UTF-8. Its lines may end in LF, CR LF or a bare CR. A no-break space is read as a
space, there and at the prompt.

`mark` exits with 0 whatever the marks. If a file can't be read, it says so, marks the rest and
exits with 2. On every machine, that includes a student's file of more than 4,000,000 bytes, counted
as it's saved. It also includes anything but an ordinary file, such as a named pipe or `<(...)`,
though a set may be a pipe. None of these commands writes a file.

Students may choose what they hand in, so take care with a folder of their files:
- Write `mark week3.txt ./*`, and not `*`. With `*`, a file named `--help` is taken as that option,
  and nobody is marked.
- A symbolic link is followed, and is judged by what it leads to. One to your key gets full marks,
  so look for links first.

## How hints are found
src/search.stet is an iterative deepening A* search. It works on src/position.stet, which describes
a volume in a few words of bits, and src/estimate.stet guides it, by counting the calls that the
remaining differences are sure to need. A student who follows the hints costs only one search, since
its answer is remembered. In 23 million random positions a search took 3 µs on average, and the
slowest 56 ms. The slowest known hint takes two or three seconds and 85 MB, on a crowded volume that
was built by hand (bench/slow_hint.sh has one like it). That's acceptable, and there's no proved bound.

bench/class.py times a class of students who make mistakes and ask for hints. A whole session takes
about 0.4 ms, of which over half goes on starting any process at all.

    bench/class.py record tmp/main tmp/class   # before a change
    bench/class.py time tmp/main tmp/class     # after it: fails if any reply differs

## What's proved, and what isn't
The proofs start once a line has been read as calls or writes, and end before a reply is put into
words. They don't show that the program always replies: it might still crash, or search for ever.

Proved:
- A call is legal exactly when the rules in src/contents.stet say so, and leaves exactly the bytes
  that they describe.
- Every volume is a sound file system. The bitmaps and link counts are right, no block has two
  owners, every name leads to an inode that's in use, every such inode can be reached from the root,
  no directory has a name twice, `.` and `..` are right, and whatever isn't in use is zero.
- A `mkdir -p` is accepted exactly when no name along its path is a file, and a `mkdir` of each
  missing directory, outermost first, is legal. It leaves the same bytes as those calls, wherever it
  is in a line, and its path is then a directory.
- Your calls count as solving a puzzle exactly when they're all legal and leave the "after" bytes.
- The sample calls under an `explain` puzzle are legal whenever /a isn't taken, and there's a free
  slot in the root, two free inodes and two free blocks.
- Every puzzle has 1 to 8 hidden calls, which turn "before" into a different "after". A seed's
  puzzle has as many as you asked for.
- No answer is shorter than the hidden calls, except in a `predict` puzzle that you wrote yourself.
  A `mkdir -p` counts once for each directory that it makes. src/proofs/board.stet has a map of this
  proof.
- From where you are, no answer is shorter than the one that a hint leads along. Once you make the
  hint's call, the next hint has one call fewer to go. A hint only says to take back your last call
  when it would take more than 8 calls to finish, which is never so at the start.
- A prediction's bytes are the "before" bytes with your writes applied in order. Taking one back
  drops just the last, and it's solved exactly when every byte is the "after" one.
- In a prediction, a hint's bytes are all right, and at least one of them is one that you had wrong.
- In both games, a line that's refused changes nothing, and one that's accepted has all of its calls
  or writes added. You're only praised when the puzzle is solved, and the line that solves it ends it.
- The byte that's picked as the first mismatch is wrong, and every byte before it is right.
- `mark` judges an answer right exactly when it isn't blank, and its calls are legal and leave the
  "after" bytes, or its writes leave them. The calls or writes in a key leave them too.

Checked on every call, so that a slip would stop the program and not give a wrong answer:
- The answer that a hint leads along is legal, and solves the puzzle from where you are. So if you
  keep following the hints, you solve it. The shorter answer that a set's author is shown is checked
  in the same way.
- A call that the search or the puzzle maker chooses only acts on inodes and names that exist. For
  your own calls, that's proved.

Only tested:
- That those checks pass, and that a search or the making of a puzzle ends, and how soon.
- Reading what you type, including `-p`, and handing your whole line to the game.
- The replies and exit codes. That includes the number of calls that a puzzle or a hint prints, the
  reason for a refusal, which volumes a reply draws or compares, and that each command, even `undo`,
  does what `help` says.
- That lost output gives exit code 2. It's proved that a command tries to write all of its replies
  before it ends with another code, but not that it notices a failure.
- That the same options give the same puzzle. src/puzzle.tests records 506 seeds at every length.
- That the rules which a student reads are the ones in src/contents.stet. The calls are compared
  with a plain model that was written separately.
- That the search, the making of random calls and the drawing give the same answers as their plain
  versions, in src/plain_*.tests, and that a remembered hint is the one that a new search would give.
- That the drawing shows every byte that isn't zero.
- That an explanation rightly says what a byte should be, and which call last changed what's wrong.
- That each game prints its sample, and takes it when you type it back.
- That an answer gets the same replies and exit code with or without its last line feed.
- That the program's own replies and marks are never read as an answer. It's proved that it never
  takes the size of standard input after printing, but not that it keeps to that size. It can't tell
  if another program, such as `cat`, passes them back.
- That each line of a set gives the puzzle that its author wrote, with or without `mkdir -p`.
- Finding each puzzle's answer in a student's file, the handout, and the words and totals that
  `mark` prints. That includes naming each line that's ignored or replaced.
- That a text gets the same marks in UTF-8 or UTF-16, with any line ending and either kind of space.
- That `mark` says what a fresh prompt would, and that the key, once printed, gets full marks.
- That nothing in a student's file stops the marking, or changes another's marks. The memory that
  marking takes was measured by hand, at up to 33 times the file's size, or about 130 MB.
- That a student's file of 4,000,000 bytes is marked, and a larger one isn't. Nor is a pipe, a
  device, a socket or a folder.

The true minimum is tested too, at every length up to 8, in src/minimum.tests. That shares nothing
with the proof, so it still guards a change to the search while the proof is being mended. For a
longer run, use `stet test src/minimum.tests --for 5m`.
