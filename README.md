# Which Call Did That

A teaching command that shows a tiny file system's bitmaps, inodes and directory blocks before and
after some hidden calls. You name the calls, or you're given the calls and predict the bytes.

    stet build                            # writes tmp/main
    tmp/main rules                        # the volume's layout, and the eight calls
    tmp/main explain                      # name three hidden calls
    tmp/main predict --calls 1            # say what one call changes
    tmp/main explain --seed 7 --calls 5   # the same options always give the same puzzle

A puzzle takes from 1 to 8 calls, and the number that it states is the fewest that can do it. Any
legal calls that give the same bytes are right. Here's part of `explain --seed 3 --calls 1`:

                  BEFORE                           AFTER
    block 1       block bitmap                     block bitmap
    * 10 0 to 7   fc           11111100            fe           11111110
    block 2       inodes                           inodes
    * 24 inode 1  01 01 05 00  file links=1 [5]    01 01 05 06  file links=1 [5 6]
    block 4       directory, inode 0               directory, inode 0
      46          68 02        h -> inode 2        68 02        h -> inode 2
      48          75 01        u -> inode 1        75 01        u -> inode 1
    block 6       no owner                         file, inode 1
    * 60          00 00        -                   4e 00        data N

    > append /h N
    Not yet. The first mismatch is at 27, in block 2: inode 1's second block.
    You have 00 (no block), and it should be 06 (block 6).
    An inode lists its blocks in order. Each was the lowest free when it was taken.
    None of your calls changed it.

    > hint
    From here it takes 2 more calls. That makes 3, where 1 would do.
    The next can be truncate. Ask again to see it in full.

At the prompt you can also type `check`, `mine`, `show`, `undo`, `reset`, `answer`, `rules`, `help`
or `quit`. An answer can be piped in too. The exit code is 0 if the puzzle was solved, 1 if it
wasn't, and 2 for a bad option, unreadable input or lost output. A closed pipe, as with `| head`,
ends it quietly with 141.

    echo 'append /u N' | tmp/main explain --seed 3 --calls 1
    echo "10 fe; 27 06; 60 'N'" | tmp/main predict --seed 3 --calls 1

## How hints are found
src/search.stet is an iterative deepening A* search. It works on src/position.stet, which describes
a volume in a few words of bits, and src/estimate.stet guides it, by counting the calls that the
remaining differences are sure to need. A student who follows the hints costs only one search, since
its answer is remembered. In 23 million random positions a search took 3 µs on average, and the
slowest 56 ms. A hunt for slow positions reached 64 ms. There's no proved bound.

bench/class.py times a class of students who make mistakes and ask for hints. A whole session takes
about 0.4 ms, of which over half goes on starting any process at all.

    bench/class.py record tmp/main tmp/class   # before a change
    bench/class.py time tmp/main tmp/class     # after it: fails if any reply differs

## What's proved, and what isn't
Proved, for code that returns and doesn't panic:
- A call is legal exactly when src/contents.stet says so, and leaves what that says. That file is
  the rules, written for claims, and what it describes decides every byte of the volume.
- Every volume is a sound file system. The bitmaps and link counts are right, no block has two
  owners, every name leads to an inode that's in use, every such inode can be reached from the root,
  no directory has a name twice, `.` and `..` are right, and whatever isn't in use is zero.
- Your calls count as solving a puzzle exactly when they're all legal and leave the "after" bytes.
- The sample calls under an `explain` puzzle are legal on every volume that has no /a, a free slot
  in the root, two free inodes and two free blocks.
- A puzzle has as many hidden calls as you asked for, they turn "before" into "after", and no fewer
  legal calls can, with any paths and letters. src/proofs/board.stet has a map of that proof.
- A hint's calls are a shortest answer from where you are, even if it was remembered. A hint only
  says to take back your last call when no 8 calls would do, which is never so at the start. Once
  you make a hint's first call, the next hint has one call fewer. So following the hints ends.
- A prediction's bytes are the "before" bytes with your writes applied in order. `undo` drops just
  the last write, and it's solved exactly when every byte is the "after" one.
- In a prediction, a hint's bytes are all right, and at least one of them is one that you had wrong.
- In both games, a line that's refused changes nothing, and the calls or writes that a game accepts
  are all added. You're only praised when the puzzle is solved, and the line that solves it ends it.
- The byte that's picked as the first mismatch is wrong, and every byte before it is right.
- If it finishes a puzzle or prints the rules, and doesn't exit with 2, it has checked that all of
  its output was written.

Checked on every call, so that a slip would be a panic and not a wrong answer:
- The search's moves are given paths, names and letters, and those calls are replayed from your
  position. They have to be legal, and reach the "after" bytes.
- An operation that the search or the puzzle maker chooses has to name inodes and entries that are
  in use. For your own calls, that's proved.

Only tested:
- That those checks pass, and that a search or the making of a puzzle ends, and how soon.
- That the same options give the same puzzle. src/puzzle.tests records 506 seeds at every length.
- That the rules which a student reads are the ones in src/contents.stet. The calls are compared
  with a plain model that was written separately.
- That the search, the making of random calls and the drawing give the same answers as their plain
  versions, in src/plain_*.tests, and that a remembered hint is the one that a new search would give.
- That the drawing shows every byte that isn't zero.
- That an explanation rightly says what a byte should be, and which call last changed what's wrong.
- That each game prints its sample, and takes it when you type it back.
- That an answer gets the same replies and exit code with or without its last line feed.
- Reading what you type, and the replies and exit codes. That includes handing your whole line to
  the game, which volumes a reply draws or compares, the words for a hint, and that each command,
  even `undo`, does what `help` says.

The true minimum is tested too, at every length up to 8, in src/minimum.tests. That shares nothing
with the proof, so it still guards a change to the search while the proof is being mended. For a
longer run, use `stet test src/minimum.tests --for 5m`.
