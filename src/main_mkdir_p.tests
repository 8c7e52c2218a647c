// `mkdir -p` works wherever calls are written: in a set, at the prompt and in a student's file.
import server/scenarios { CommandResult, run_command, write_file }
import ./main { with_tool }

test "mkdir -p sets up a deep tree" with scenarios {
  stdout = """
    Puzzle 1 of 1

                  BEFORE
    block 0       inode bitmap
      00 0 to 7   f0           11110000
    block 1       block bitmap
      10 0 to 7   ff           11111111
      11 8 to f   00           00000000
    block 2       inodes
      20 inode 0  02 03 04 00  dir links=3 [4]
      24 inode 1  02 03 05 00  dir links=3 [5]
      28 inode 2  02 03 06 00  dir links=3 [6]
      2c inode 3  02 02 07 00  dir links=2 [7]
    block 3       inodes
      30 inode 4  00 00 00 00  -
      34 inode 5  00 00 00 00  -
      38 inode 6  00 00 00 00  -
      3c inode 7  00 00 00 00  -
    block 4       directory, inode 0
      40          2e 00        . -> inode 0
      42          3a 00        .. -> inode 0
      44          61 01        a -> inode 1
    block 5       directory, inode 1
      50          2e 01        . -> inode 1
      52          3a 00        .. -> inode 0
      54          62 02        b -> inode 2
    block 6       directory, inode 2
      60          2e 02        . -> inode 2
      62          3a 01        .. -> inode 1
      64          63 03        c -> inode 3
    block 7       directory, inode 3
      70          2e 03        . -> inode 3
      72          3a 02        .. -> inode 2

    What do the blocks hold after this?

      create /a/b/c/f

    Write each change as an address and its new bytes in hex, like `2c 01 01; 48 'c' 03`.

    Put each answer on one line, after its puzzle's number and a colon.

    """

  with_tool(() => {
    write_file("set.txt", "predict mkdir -p /a/b/c => create /a/b/c/f\n")
    expect run_command("print set.txt") == CommandResult { stdout }
  })
}

test "a key is made from what mkdir -p does" with scenarios {
  stdout = """
    1: 00 f0; 10 ff; 24 02 03 05 00; 28 02 03 06 00; 2c 02 02 07 00; 50 2e 01; 52 3a 02; 54 63 03; 64 62 01; 70 2e 03; 72 3a 01
    2: 00 e0; 10 fe; 28 02 02 06 00; 2c 00 00 00 00; 64 00 00; 70 00 00; 72 00 00
    3: rename /a/b /c/d/b

    """

  with_tool(() => {
    write_file(
      "set.txt",
      """
        predict create /x; append /x Q; mkdir /a; unlink /x => mkdir -p a/b/c
        predict mkdir -p /; mkdir -p /a/b; mkdir -p /a; mkdir -p /a/b/c => rmdir /a/b/c
        explain mkdir -p /a/b; mkdir -p /c/d => rename /a/b /c/d/b

        """,
    )
    expect run_command("key set.txt") == CommandResult { stdout }
  })
}

test "a set's puzzle needs more than a mkdir -p that makes nothing" with scenarios {
  stderr = "line 3: the puzzle's calls change no byte.\n"
  with_tool(() => {
    write_file(
      "set.txt",
      """
        predict mkdir -p /a => create /a/f
        # nothing is missing
        predict mkdir -p /a/b => mkdir -p /a

        """,
    )
    expect run_command("key set.txt") == CommandResult { exit_code: 2, stderr }
  })
}

test "a mistaken mkdir -p changes nothing at the prompt" with scenarios {
  stdout = """
    Puzzle 1 of 1

                  BEFORE                           AFTER
    block 0       inode bitmap                     inode bitmap
    * 00 0 to 7   e0           11100000            f0           11110000
    block 1       block bitmap                     block bitmap
    * 10 0 to 7   fc           11111100            fe           11111110
      11 8 to f   00           00000000            00           00000000
    block 2       inodes                           inodes
      20 inode 0  02 03 04 00  dir links=3 [4]     02 03 04 00  dir links=3 [4]
      24 inode 1  01 01 00 00  file links=1 []     01 01 00 00  file links=1 []
    * 28 inode 2  02 02 05 00  dir links=2 [5]     02 03 05 00  dir links=3 [5]
    * 2c inode 3  00 00 00 00  -                   02 02 06 00  dir links=2 [6]
    block 3       inodes                           inodes
      30 inode 4  00 00 00 00  -                   00 00 00 00  -
      34 inode 5  00 00 00 00  -                   00 00 00 00  -
      38 inode 6  00 00 00 00  -                   00 00 00 00  -
      3c inode 7  00 00 00 00  -                   00 00 00 00  -
    block 4       directory, inode 0               directory, inode 0
      40          2e 00        . -> inode 0        2e 00        . -> inode 0
      42          3a 00        .. -> inode 0       3a 00        .. -> inode 0
      44          66 01        f -> inode 1        66 01        f -> inode 1
      46          61 02        a -> inode 2        61 02        a -> inode 2
    block 5       directory, inode 2               directory, inode 2
      50          2e 02        . -> inode 2        2e 02        . -> inode 2
      52          3a 00        .. -> inode 0       3a 00        .. -> inode 0
    * 54          00 00        -                   62 03        b -> inode 3
    block 6       no owner                         directory, inode 3
    * 60          00 00        -                   2e 03        . -> inode 3
    * 62          00 00        -                   3a 02        .. -> inode 2

    Which calls did that? It takes 1 call, and any that give these bytes are right.
    Write them like `mkdir /a; create /a/b; append /a/b X`, or type `help`.
    The calls are create, mkdir, append, truncate, link, unlink, rmdir, rename.

    Nothing changed: `mkdir -p /f/a` isn't legal here: /f isn't a directory.

    Nothing changed: `mkdir -p /f` isn't legal here: /f isn't a directory.

    Nothing changed: `mkdir /x/y` isn't legal here: there's no /x.

    Nothing changed: write that call as `mkdir PATH`.

    Nothing changed: write that call as `create PATH`.

    Right! That's just what happened.

    """

  with_tool(() => {
    write_file("set.txt", "explain create /f; mkdir /a => mkdir /a/b\n")
    typed = "mkdir -p /f/a\nmkdir -p /f\nmkdir /x/y\nmkdir /a/b -p\ncreate -p /a/b\nmkdir /a/b\n"
    expect run_command("play set.txt 1", input: typed) == CommandResult { stdout }
  })
}

test "a student's file may use mkdir -p" with scenarios {
  stdout = """
    ann.txt: 2 of 3
      1 right
      2 right
      3 refused: `mkdir -p /a/f/g` isn't legal here: /a/f isn't a directory.

    """

  with_tool(() => {
    write_file(
      "set.txt",
      """
        explain mkdir /a => mkdir /a/b
        explain => mkdir /d; create /d/f
        explain mkdir /a; create /a/f => mkdir /a/g

        """,
    )
    write_file("ann.txt", "1: mkdir -p /a/b\n2: mkdir -p d; create d/f\n3: mkdir -p /a/f/g\n")
    expect run_command("mark set.txt ann.txt") == CommandResult { stdout }
  })
}

test "a mkdir -p with no room is marked as refused" with scenarios {
  stdout = """
    bo.txt: 0 of 1
      1 refused: `mkdir -p /g/h` isn't legal here: the directory has no free slot for the new name.

    """

  with_tool(() => {
    write_file(
      "set.txt",
      "explain create /a; create /b; create /c; create /d; create /e; create /f => unlink /a\n",
    )
    write_file("bo.txt", "1: mkdir -p /g/h\n")
    expect run_command("mark set.txt bo.txt") == CommandResult { stdout }
  })
}

test "undo takes back one directory of a mkdir -p" with scenarios {
  stdout = """
    Puzzle 1 of 1

                  BEFORE                           AFTER
    block 0       inode bitmap                     inode bitmap
    * 00 0 to 7   80           10000000            f0           11110000
    block 1       block bitmap                     block bitmap
    * 10 0 to 7   f8           11111000            ff           11111111
      11 8 to f   00           00000000            00           00000000
    block 2       inodes                           inodes
    * 20 inode 0  02 02 04 00  dir links=2 [4]     02 03 04 00  dir links=3 [4]
    * 24 inode 1  00 00 00 00  -                   02 03 05 00  dir links=3 [5]
    * 28 inode 2  00 00 00 00  -                   02 03 06 00  dir links=3 [6]
    * 2c inode 3  00 00 00 00  -                   02 02 07 00  dir links=2 [7]
    block 3       inodes                           inodes
      30 inode 4  00 00 00 00  -                   00 00 00 00  -
      34 inode 5  00 00 00 00  -                   00 00 00 00  -
      38 inode 6  00 00 00 00  -                   00 00 00 00  -
      3c inode 7  00 00 00 00  -                   00 00 00 00  -
    block 4       directory, inode 0               directory, inode 0
      40          2e 00        . -> inode 0        2e 00        . -> inode 0
      42          3a 00        .. -> inode 0       3a 00        .. -> inode 0
    * 44          00 00        -                   61 01        a -> inode 1
    block 5       no owner                         directory, inode 1
    * 50          00 00        -                   2e 01        . -> inode 1
    * 52          00 00        -                   3a 00        .. -> inode 0
    * 54          00 00        -                   62 02        b -> inode 2
    block 6       no owner                         directory, inode 2
    * 60          00 00        -                   2e 02        . -> inode 2
    * 62          00 00        -                   3a 01        .. -> inode 1
    * 64          00 00        -                   63 03        c -> inode 3
    block 7       no owner                         directory, inode 3
    * 70          00 00        -                   2e 03        . -> inode 3
    * 72          00 00        -                   3a 02        .. -> inode 2

    Which calls did that? It takes 3 calls, and any that give these bytes are right.
    Write them like `mkdir /a; create /a/b; append /a/b X`, or type `help`.
    The calls are create, mkdir, append, truncate, link, unlink, rmdir, rename.

    Nothing changed: `mkdir -p /a/b/c/d/e/f/g/h` isn't legal here: there's no free inode.

    2 calls made. Blocks 0, 1, 2, 5, 6 and 7 aren't right yet.

    Took back `mkdir /a/x`. 1 call made. Blocks 0, 1, 2, 5, 6 and 7 aren't right yet.

    Right! That's just what happened.

    """

  typed = "mkdir -p /a/b/c/d/e/f/g/h\nmkdir -p /a/x\nundo\nmkdir -p /a/b/c\n"
  with_tool(() => {
    write_file("set.txt", "explain => mkdir /a; mkdir /a/b; mkdir /a/b/c\n")
    expect run_command("play set.txt 1", input: typed) == CommandResult { stdout }
  })
}

test "each directory of a mkdir -p counts toward a puzzle's 8 calls" with scenarios {
  stderr = "line 1: a puzzle has from 1 to 8 calls, and this has 9.\n"
  with_tool(() => {
    write_file(
      "set.txt",
      "predict => mkdir -p /a/b/c/d/e; create /x; create /y; append /x A; append /y B\n",
    )
    expect run_command("key set.txt") == CommandResult { exit_code: 2, stderr }
  })
}
