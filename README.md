# Which Call Did That

This command teaches students how a file system works, by having them read its raw structures. It
shows a tiny volume's bitmaps, inodes and directory blocks before and after some hidden calls, and
you name the calls. In a second game, you're given the calls and predict the bytes. An instructor
can also write a set of puzzles, hand it out and mark the answers.

## Solving a puzzle
Run `stet build`, which writes the program to tmp/main. `tmp/main rules` then explains the volume's
layout and the calls. Here's a whole session, in which you type what follows each `>`. A star marks
each row that changed.

    $ tmp/main explain --seed 3 --calls 1
    Puzzle --seed 3 --calls 1

                  BEFORE                           AFTER
    block 0       inode bitmap                     inode bitmap
      00 0 to 7   e0           11100000            e0           11100000
    block 1       block bitmap                     block bitmap
    * 10 0 to 7   fc           11111100            fe           11111110
      11 8 to f   00           00000000            00           00000000
    block 2       inodes                           inodes
      20 inode 0  02 02 04 00  dir links=2 [4]     02 02 04 00  dir links=2 [4]
    * 24 inode 1  01 01 05 00  file links=1 [5]    01 01 05 06  file links=1 [5 6]
      28 inode 2  01 01 00 00  file links=1 []     01 01 00 00  file links=1 []
      2c inode 3  00 00 00 00  -                   00 00 00 00  -
    block 3       inodes                           inodes
      30 inode 4  00 00 00 00  -                   00 00 00 00  -
      34 inode 5  00 00 00 00  -                   00 00 00 00  -
      38 inode 6  00 00 00 00  -                   00 00 00 00  -
      3c inode 7  00 00 00 00  -                   00 00 00 00  -
    block 4       directory, inode 0               directory, inode 0
      40          2e 00        . -> inode 0        2e 00        . -> inode 0
      42          3a 00        .. -> inode 0       3a 00        .. -> inode 0
      44          00 00        -                   00 00        -
      46          68 02        h -> inode 2        68 02        h -> inode 2
      48          75 01        u -> inode 1        75 01        u -> inode 1
    block 5       file, inode 1                    file, inode 1
      50          4f 00        data O              4f 00        data O
    block 6       no owner                         file, inode 1
    * 60          00 00        -                   4e 00        data N

    Which calls did that? It takes 1 call, and any that give these bytes are right.
    Write them like `mkdir /a; create /a/b; append /a/b X`, or type `help`.
    The calls are create, mkdir, append, truncate, link, unlink, rmdir, rename.

    > append /h N
    Not yet. The first mismatch is at 27, in block 2: inode 1's second block.
    You have 00 (no block), and it should be 06 (block 6).
    An inode lists its blocks in order. Each was the lowest free when it was taken.
    None of your calls changed it.

    > hint
    From here it takes 2 more calls. That makes 3, where 1 would do.
    The next can be truncate. Ask again to see it in full.

    > undo
    Took back `append /h N`. 0 calls made. Blocks 1, 2 and 6 aren't right yet.

    > hint
    From here it takes 1 more call.
    The next can be append. Ask again to see it in full.

    > hint
    Try: append /u N

    > append /u N
    Right! That's just what happened.

Every puzzle allows those same eight calls. It takes from 1 to 8 of them, and the number that it
states is the fewest that can do it. Any legal calls that give the same bytes are right. The same
seed and number of calls always give the same puzzle. If you leave out those options, you get a
random puzzle of three calls.

At the prompt you can also type `check`, `mine`, `show`, `reset`, `answer`, `rules` or `quit`, and
`help` says what each does.

To play the second game, run `predict` in place of `explain`. You write each change as an address
and its new bytes, and every byte has to match. In either game, an answer can be piped in:

    echo 'append /u N' | tmp/main explain --seed 3 --calls 1
    echo "10 fe; 27 06; 60 'N'" | tmp/main predict --seed 3 --calls 1

The exit code is 0 if the puzzle was solved, 1 if it wasn't, and 2 for a bad option, unreadable
input or lost output. A closed pipe, as with `| head`, ends the program quietly with 141.

Wherever calls are written, `mkdir -p PATH` makes each directory along PATH that's missing,
outermost first. If PATH is a directory already, it changes nothing. It's refused if any name along
PATH is a file, or if there isn't room for them all. It's only a short way to write those `mkdir`
calls, so on an empty volume `mkdir -p /a/b` counts as two, and is shown as `mkdir /a; mkdir /a/b`,
even in a `predict` puzzle.

## Problem sets
A set is a text file with a puzzle on each line, numbered from 1. Here's week3.txt:

    # Week 3: names and inodes
    explain --seed 3 --calls 1
    explain mkdir /a; mkdir /b; mkdir /a/c => rename /a/c /b/c
    predict => create /a; create /b; unlink /a; create /c

A line is a seed's usual puzzle, or your own. In your own, any calls before `=>` make "before" from
a volume with only the root, and the 1 to 8 calls after it are the puzzle. They all have to be
legal, and the puzzle has to change a byte. A `predict` puzzle may be roundabout, but an `explain`
puzzle is turned down if fewer calls would do, and you're shown a shortest answer. Each command
checks the whole set first, and exits with 2 at the first bad line, or if it's empty or unreadable.

**A set's file gives away the answers.** It has your hidden calls and the seeds, and anyone who has
it can run `key`. For marked work, hand out only what `print` writes. Even that can give them away:
- Use your own puzzles, or random seeds of 18 digits. A student can find a short seed in seconds, by
  printing a set of seeds and looking for your drawing, and can then run `key`. The seeds here, and
  those that the program picks, are all short. `shuf -n 1 -i 100000000000000000-999999999999999999`
  gives a long one.
- Don't use one puzzle in both games. `explain` shows its bytes and `predict` its calls, so each
  answers the other, and the program doesn't warn you.

These commands take a set:

    tmp/main play week3.txt 2               # try puzzle 2 at the usual prompt
    tmp/main print week3.txt > handout.txt  # every puzzle, with no seeds
    tmp/main key week3.txt                  # a right answer to each
    tmp/main mark week3.txt ann.txt bo.txt  # mark the students' files

A student puts each answer on one line, in any order. The last answer to a puzzle counts, and the
report names each one that it replaced. A blank answer, such as `2:`, replaces nothing. The key has
the same form. In both kinds of file, blank lines and those that begin with `#` are skipped.
If ann.txt has

    Ann, week 3
    2: rmdir /a/c
    1: create /z; unlink /z; append /u N
    2: rename /a/c /b/c
    3: 00 e0; 24 01 01; 28 01 01; 44 'a' 01 'b' 02

and bo.txt only has `1: hint`, then their marks are

    ann.txt: 2 of 3
      1 right, in 3 calls, though 1 would do
      2 right
      3 wrong
        The first mismatch is at 44, in block 4: the name in slot 2.
        You have 61 (a), and it should be 63 (c).
        After . and .., a new name takes the lowest free slot, even in a rename.
        Call 4, `create /c`, last changes it.
      line 1 ignored
      line 2 replaced by line 4
    bo.txt: 0 of 3
      1 refused: there's no call named `hint`.
      2 no answer
      3 no answer

A set or a student's file is read as UTF-16 if it begins with that byte-order mark, in either order,
and otherwise as UTF-8. Its lines may end in LF, CR LF or a bare CR. A no-break space is read as a
space, there and at the prompt.

`mark` exits with 0 whatever the marks. If a file can't be read, it says so, marks the rest and
exits with 2. On every machine, that includes a student's file of more than 4,000,000 bytes, counted
as it's saved. It also includes anything but an ordinary file, such as a named pipe or `<(...)`,
though a set may be a pipe. None of these commands writes a file.

Students may choose what they hand in, so take care with a folder of their files:
- Write `mark week3.txt ./*`, and not `*`. With `*`, a file named `--help` is taken as that option,
  and nobody is marked.
- A symbolic link is followed, and is judged by what it leads to. One to your key gets full marks,
  so look for links first.

## How hints are found
src/search.stet is an iterative deepening A* search. It works on src/position.stet, which describes
a volume in a few words of bits, and src/estimate.stet guides it, by counting the calls that the
remaining differences are sure to need. A student who follows the hints costs only one search, since
its answer is remembered.

In 23 million random positions a search took 3 µs on average, and the slowest took 56 ms. The
slowest known hint takes two or three seconds and 85 MB, on a crowded volume that was built by hand.
That's acceptable, and there's no proved bound. `bench/slow_hint.sh tmp/main` asks for one like it.

bench/class.py times a class of students who make mistakes and ask for hints. A whole session takes
about 0.4 ms, of which over half goes on starting any process at all.

    bench/class.py record tmp/main tmp/class   # before a change
    bench/class.py time tmp/main tmp/class     # after it: fails if any reply differs

## What's proved, and what's only tested
`stet prove` checks the proofs, and `stet test --scripts` runs the tests. The proofs start once a
line has been read as calls or writes, and end before a reply is put into words. So reading what you
type, handing all of it to the game, and all of the replies' words, numbers and drawings, are only
tested. The proofs also don't show that the program always replies, since it might still crash, or
search for ever. Under each heading below, the first paragraph is all proved.

### The volume is a sound file system
It's proved that a call is legal exactly when the rules in src/contents.stet say so, and leaves
exactly the bytes that they describe. It's also proved that every volume is sound. Its bitmaps and
link counts are right, no block has two owners, every name leads to an inode that's in use, every
such inode can be reached from the root, no directory has a name twice, `.` and `..` are right, and
whatever isn't in use is zero. A `mkdir -p` is proved to be accepted exactly when no name along its
path is a file and a `mkdir` of each missing directory, outermost first, is legal. Wherever it is in
a line, it leaves the same bytes as those calls, and its path is then a directory.

It's only tested, against a model that was written separately, that these are the rules that a
student reads. It's also only tested that a drawing shows every byte that isn't zero.

### A right answer is accepted, and a wrong one is explained
It's proved that your calls solve a puzzle exactly when they're all legal and leave the "after"
bytes, and that a prediction does exactly when your writes, in order, leave them. In both games, a
refused line changes nothing, and an accepted one is added whole. Taking back a write drops just the
last. You're only praised once the puzzle is solved, and the line that solves it ends it. The byte
that's picked as the first mismatch is wrong, and every byte before it is right. The sample calls
under an `explain` puzzle are legal whenever /a isn't taken, and there's a free slot in the root,
two free inodes and two free blocks.

Only tests show that an explanation rightly says what a byte should be and which call last changed
it, and that each command does what `help` says. They also show that each game takes its sample
when you type it back, and that an answer fares the same with or without its last line feed.

### A puzzle's number of calls is the true minimum
It's proved that every puzzle has 1 to 8 hidden calls, which turn "before" into a different "after",
and that a seed's puzzle has as many as you asked for. No answer is shorter, except in a `predict`
puzzle that you wrote yourself. A `mkdir -p` counts once for each directory that it makes.
src/proofs/board.stet has a map of that proof.

It's only tested that the same options give the same puzzle, for 506 seeds at every length, and that
each line of a set gives the puzzle that its author wrote. src/minimum.tests tests the minimum too,
at every length. It shares nothing with the proof, so it still guards a change to the search while
the proof is being mended. For a longer run, use `stet test src/minimum.tests --for 5m`.

### Hints lead to an answer
It's proved that from where you are, no answer is shorter than the one that a hint leads along, and
that once you make the hint's call, the next hint has one call fewer to go. A hint only says to take
back your last call when it would take more than 8 calls to finish, which is never so at the start.
In a prediction, a hint's bytes are all right, and you had at least one of them wrong.

Two rules are checked on every call, so a slip would stop the program and not give a wrong answer.
One is that a hint's answer is legal and solves the puzzle from where you are, as does the shorter
answer that a set's author is shown. The other is that a call which the search or the puzzle maker
chooses only acts on inodes and names that exist. For your own calls, that's proved.

It's only tested that those checks pass, that a search or the making of a puzzle ends and how soon,
and that a remembered hint is the one that a new search would give. The search, the random calls and
the drawing are also compared with their plain versions, in src/plain_*.tests.

### An answer gets the right mark
It's proved that `mark` judges an answer right exactly when it isn't blank, and its calls are legal
and leave the "after" bytes, or its writes leave them. The calls or writes in a key leave them too.

The rest is only tested. That includes finding each answer in a student's file, in any encoding and
with any line ending, and naming each line that's ignored or replaced. Tests show that `mark` says
what a fresh prompt would, that the printed key gets full marks, and that the handout is right. They
show which files are too large or of the wrong kind, and that nothing in one file stops the marking
or changes another's marks. The memory that marking takes was measured by hand, at up to 33 times a
file's size, or about 130 MB.

### Output is neither lost nor read back
It's proved that a command tries to write all of its replies before it ends with any code but 2, and
that it never takes the size of standard input after printing.

It's only tested that it notices lost output, that its exit codes are right, and that it never reads
its own replies or marks as an answer. It can't tell if another program, such as `cat`, passes them
back.
