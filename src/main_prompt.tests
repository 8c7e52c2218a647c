// Plays puzzles at the prompt.
import server/scenarios { CommandResult, run_command, write_file }
import ./main { replies_to, with_tool }
import ./samples { sample_in }

// Students pass seeds to each other, so a seed has to keep its puzzle.
test "a right answer exits with 0" with scenarios {
  with_tool(() => {
    result = run_command("explain --seed 3", input: "rmdir /p\r\nappend /z U; mkdir /b")
    expect result.exit_code == 0 and result.stderr == ""
    expect result.stdout.starts_with("Puzzle --seed 3 --calls 3\n")
    expect result.stdout.ends_with("Right! That's just what happened.\n")
  })
}

test "an answer that's cut short is explained, and exits with 1" with scenarios {
  with_tool(() => {
    result = run_command("explain --seed 3", input: "rmdir /p\n")
    expect result.exit_code == 1 and result.stdout.contains("Not solved. The first mismatch is at")
    expect run_command("explain --seed 3", input: "answer\n").exit_code == 1
  })
}

test "a prediction exits with 0 only if it's right" with scenarios {
  with_tool(() => {
    expect run_command("predict --seed 3 --calls 1", input: "00 00\n").exit_code == 1
    expect run_command("predict --seed 3 --calls 1", input: "10 fe; 27 06; 60 'N'\n").exit_code == 0
  })
}

test "the rules can be read before a puzzle or during one" with scenarios {
  with_tool(() => {
    result = run_command("rules")
    expect result.exit_code == 0 and result.stdout.contains("append PATH LETTER")
    expect result.stdout.contains("`mkdir -p PATH` is short for")
    expect run_command("predict", input: "help\nrules\n").stdout.contains(result.stdout)
  })
}

test "the sample is under the puzzle, and is shown again with it" with scenarios {
  with_tool(() => {
    sample = "Write them like `mkdir /a; create /a/b; append /a/b X`, or type `help`."
    result = run_command("explain --seed 3 --calls 1", input: "show\n")
    expect result.exit_code == 1 and result.stdout.lines().count(line => line == sample) == 2
  })
}

test "the sample's calls are made, unless its name is taken" with scenarios {
  with_tool(() => {
    typed = "{sample_in(run_command("explain --seed 3 --calls 1").stdout)}\n"
    mistake = """
      Not yet. The first mismatch is at 00, in block 0: the bit for inode 3.
      You have f8 (in use), and it should be e0 (free).
      create and mkdir take the lowest free inode. Losing its last name frees it.
      Your call 1, `mkdir /a`, last changed it.
      """
    expect replies_to("explain --seed 3 --calls 1", typed) == (1, "{mistake}\n\nNot solved.\n")

    refusal = "Nothing changed: `mkdir /a` isn't legal here: the new name is already taken."
    expect replies_to("explain --seed 10 --calls 3", typed) == (1, "{refusal}\n\nNot solved.\n")
  })
}

test "help, undo, mine, reset and answer work in an explain puzzle" with scenarios {
  stdout = """
    Puzzle 1 of 1

                  BEFORE                           AFTER
    block 0       inode bitmap                     inode bitmap
      00 0 to 7   c0           11000000            c0           11000000
    block 1       block bitmap                     block bitmap
    * 10 0 to 7   f8           11111000            fc           11111100
      11 8 to f   00           00000000            00           00000000
    block 2       inodes                           inodes
      20 inode 0  02 02 04 00  dir links=2 [4]     02 02 04 00  dir links=2 [4]
    * 24 inode 1  01 01 00 00  file links=1 []     01 02 05 00  file links=2 [5]
      28 inode 2  00 00 00 00  -                   00 00 00 00  -
      2c inode 3  00 00 00 00  -                   00 00 00 00  -
    block 3       inodes                           inodes
      30 inode 4  00 00 00 00  -                   00 00 00 00  -
      34 inode 5  00 00 00 00  -                   00 00 00 00  -
      38 inode 6  00 00 00 00  -                   00 00 00 00  -
      3c inode 7  00 00 00 00  -                   00 00 00 00  -
    block 4       directory, inode 0               directory, inode 0
      40          2e 00        . -> inode 0        2e 00        . -> inode 0
      42          3a 00        .. -> inode 0       3a 00        .. -> inode 0
      44          66 01        f -> inode 1        66 01        f -> inode 1
    * 46          00 00        -                   67 01        g -> inode 1
    block 5       no owner                         file, inode 1
    * 50          00 00        -                   58 00        data X

    Which calls did that? It takes 2 calls, and any that give these bytes are right.
    Write them like `mkdir /a; create /a/b; append /a/b X`, or type `help`.
    The calls are create, mkdir, append, truncate, link, unlink, rmdir, rename.

      hint    get a nudge, and then the next step if you ask again
      check   explain the first byte that you have wrong
      mine    show the volume as you have it
      show    show the puzzle again
      undo    take back your last step
      reset   start again
      answer  give up, and see an answer
      rules   say how the volume is laid out, and what each call does
      help    list these commands
      quit    stop

    There's nothing to take back.

    1 call made. Blocks 0, 2, 4 and 5 aren't right yet.

                  YOURS                            AFTER
    block 0       inode bitmap                     inode bitmap
    * 00 0 to 7   e0           11100000            c0           11000000
    block 1       block bitmap                     block bitmap
      10 0 to 7   fc           11111100            fc           11111100
      11 8 to f   00           00000000            00           00000000
    block 2       inodes                           inodes
    * 20 inode 0  02 03 04 00  dir links=3 [4]     02 02 04 00  dir links=2 [4]
    * 24 inode 1  01 01 00 00  file links=1 []     01 02 05 00  file links=2 [5]
    * 28 inode 2  02 02 05 00  dir links=2 [5]     00 00 00 00  -
      2c inode 3  00 00 00 00  -                   00 00 00 00  -
    block 3       inodes                           inodes
      30 inode 4  00 00 00 00  -                   00 00 00 00  -
      34 inode 5  00 00 00 00  -                   00 00 00 00  -
      38 inode 6  00 00 00 00  -                   00 00 00 00  -
      3c inode 7  00 00 00 00  -                   00 00 00 00  -
    block 4       directory, inode 0               directory, inode 0
      40          2e 00        . -> inode 0        2e 00        . -> inode 0
      42          3a 00        .. -> inode 0       3a 00        .. -> inode 0
      44          66 01        f -> inode 1        66 01        f -> inode 1
    * 46          64 02        d -> inode 2        67 01        g -> inode 1
    block 5       directory, inode 2               file, inode 1
    * 50          2e 02        . -> inode 2        58 00        data X
    * 52          3a 00        .. -> inode 0       00 00        -

    Your calls: mkdir /d

    0 calls made. Blocks 1, 2, 4 and 5 aren't right yet.

    The hidden calls were: link /f /g; append /f X

    """

  typed = "help\nundo\nmkdir /d\nmine\nreset\nanswer\n"
  with_tool(() => {
    write_file("set.txt", "explain create /f => link /f /g; append /f X\n")
    expect run_command("play set.txt 1", input: typed) == CommandResult { exit_code: 1, stdout }
  })
}

test "hint, undo, mine and quit work in a predict puzzle" with scenarios {
  stdout = """
    Puzzle 1 of 1

                  BEFORE
    block 0       inode bitmap
      00 0 to 7   c0           11000000
    block 1       block bitmap
      10 0 to 7   f8           11111000
      11 8 to f   00           00000000
    block 2       inodes
      20 inode 0  02 02 04 00  dir links=2 [4]
      24 inode 1  01 01 00 00  file links=1 []
      28 inode 2  00 00 00 00  -
      2c inode 3  00 00 00 00  -
    block 3       inodes
      30 inode 4  00 00 00 00  -
      34 inode 5  00 00 00 00  -
      38 inode 6  00 00 00 00  -
      3c inode 7  00 00 00 00  -
    block 4       directory, inode 0
      40          2e 00        . -> inode 0
      42          3a 00        .. -> inode 0
      44          66 01        f -> inode 1

    What do the blocks hold after this?

      link /f /g; append /f X

    Write each change as an address and its new bytes in hex, like `2c 01 01; 48 'c' 03`.
    Type `check` when you think you're done, or `help`.

    Nothing changed: `zz` isn't a byte, such as 63 or 'c'.

    2 changes written.

    Blocks 2, 4 and 5 aren't right yet.
    Look at the row at 24. Ask again to see its bytes.

    Try: 24 01 02 05 00

    Took back `50 59`. 1 change written.

                  BEFORE                           YOURS
    block 0       inode bitmap                     inode bitmap
      00 0 to 7   c0           11000000            c0           11000000
    block 1       block bitmap                     block bitmap
    * 10 0 to 7   f8           11111000            fc           11111100
      11 8 to f   00           00000000            00           00000000
    block 2       inodes                           inodes
      20 inode 0  02 02 04 00  dir links=2 [4]     02 02 04 00  dir links=2 [4]
      24 inode 1  01 01 00 00  file links=1 []     01 01 00 00  file links=1 []
      28 inode 2  00 00 00 00  -                   00 00 00 00  -
      2c inode 3  00 00 00 00  -                   00 00 00 00  -
    block 3       inodes                           inodes
      30 inode 4  00 00 00 00  -                   00 00 00 00  -
      34 inode 5  00 00 00 00  -                   00 00 00 00  -
      38 inode 6  00 00 00 00  -                   00 00 00 00  -
      3c inode 7  00 00 00 00  -                   00 00 00 00  -
    block 4       directory, inode 0               directory, inode 0
      40          2e 00        . -> inode 0        2e 00        . -> inode 0
      42          3a 00        .. -> inode 0       3a 00        .. -> inode 0
      44          66 01        f -> inode 1        66 01        f -> inode 1

    Not solved. The first mismatch is at 25, in block 2: inode 1's link count.
    You have 01 (1 link), and it should be 02 (2 links).
    A link count is how many entries name the inode, counting . and .. too.
    Call 1, `link /f /g`, last changes it.

    """

  typed = "10 fc; 25 zz\n10: FC; 50 'Y'\nhint\nhint\nundo\nmine\nquit\n"
  with_tool(() => {
    write_file("set.txt", "predict create /f => link /f /g; append /f X\n")
    expect run_command("play set.txt 1", input: typed) == CommandResult { exit_code: 1, stdout }
  })
}

test "a student who strays too far is told to undo, and may start again" with scenarios {
  stdout = """
    Puzzle 1 of 1

                  BEFORE                           AFTER
    block 0       inode bitmap                     inode bitmap
      00 0 to 7   c0           11000000            c0           11000000
    block 1       block bitmap                     block bitmap
      10 0 to 7   f8           11111000            f8           11111000
      11 8 to f   00           00000000            00           00000000
    block 2       inodes                           inodes
      20 inode 0  02 02 04 00  dir links=2 [4]     02 02 04 00  dir links=2 [4]
      24 inode 1  01 01 00 00  file links=1 []     01 01 00 00  file links=1 []
      28 inode 2  00 00 00 00  -                   00 00 00 00  -
      2c inode 3  00 00 00 00  -                   00 00 00 00  -
    block 3       inodes                           inodes
      30 inode 4  00 00 00 00  -                   00 00 00 00  -
      34 inode 5  00 00 00 00  -                   00 00 00 00  -
      38 inode 6  00 00 00 00  -                   00 00 00 00  -
      3c inode 7  00 00 00 00  -                   00 00 00 00  -
    block 4       directory, inode 0               directory, inode 0
      40          2e 00        . -> inode 0        2e 00        . -> inode 0
      42          3a 00        .. -> inode 0       3a 00        .. -> inode 0
    * 44          66 01        f -> inode 1        00 00        -
    * 46          00 00        -                   67 01        g -> inode 1

    Which calls did that? It takes 1 call, and any that give these bytes are right.
    Write them like `mkdir /a; create /a/b; append /a/b X`, or type `help`.
    The calls are create, mkdir, append, truncate, link, unlink, rmdir, rename.

    Not yet. The first mismatch is at 00, in block 0: the bit for inode 2.
    You have e0 (in use), and it should be c0 (free).
    create and mkdir take the lowest free inode. Losing its last name frees it.
    Your call 1, `mkdir /d`, last changed it.

    From here it would take more than 8 calls, so take back `append /f X`.
    Try: undo

    0 calls made. Block 4 isn't right yet.

    Right! You got the same bytes, in 2 calls, though 1 would do.
    The hidden calls were: rename /f /g

    """

  typed = """
    mkdir /d; link /f /d/a; link /f /d/b; link /f /d/c; link /f /d/e; link /f /d/g; link /f /d/h; append /f X
    hint
    reset
    link("/f", "/g"); unlink("/f");

    """

  with_tool(() => {
    write_file("set.txt", "explain create /f => rename /f /g\n")
    expect run_command("play set.txt 1", input: typed) == CommandResult { stdout }
  })
}
