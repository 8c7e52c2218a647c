// Plays and prints a problem set, and prints its key.
import server/scenarios { CommandResult, run_command, write_file }
import ./four_puzzles { with_four_puzzles }
import ./main { with_tool }
import ./pieces { AnswerPiece }

test "a set's explain puzzle is played as any other" with scenarios {
  shown = """
    Puzzle 2 of 4

    {four_puzzles.second_drawing}

    Which calls did that? It takes 1 call, and any that give these bytes are right.
    Write them like `mkdir /a; create /a/b; append /a/b X`, or type `help`.
    The calls are create, mkdir, append, truncate, link, unlink, rmdir, rename.

    Not yet. The first mismatch is at 21, in block 2: inode 0's link count.
    You have 05 (5 links), and it should be 04 (4 links).
    A link count is how many entries name the inode, counting . and .. too.
    Your call 1, `rename /a/c /c`, last changed it.

    Took back `rename /a/c /c`. 0 calls made. Blocks 2, 5, 6 and 7 aren't right yet.

    From here it takes 1 more call.
    The next can be rename. Ask again to see it in full.

    Try: rename /a/c /b/c

    Right! That's just what happened.

    """

  with_four_puzzles(() => {
    typed = "rename /a/c /c\nundo\nhint\nhint\nrename /a/c /b/c\n"
    expect run_command("play four.txt 2", input: typed) == CommandResult { stdout: shown }
  })
}

test "a set's predict puzzle is played as any other" with scenarios {
  shown = """
    Puzzle 4 of 4

    {four_puzzles.fourth_drawing}

    What do the blocks hold after this?

      create /a; create /b; unlink /a; create /c

    Write each change as an address and its new bytes in hex, like `2c 01 01; 48 'c' 03`.
    Type `check` when you think you're done, or `help`.

    4 changes written.

    Not yet. The first mismatch is at 44, in block 4: the name in slot 2.
    You have 61 (a), and it should be 63 (c).
    After . and .., a new name takes the lowest free slot, even in a rename.
    Call 4, `create /c`, last changes it.

    Right! Every byte matches.

    """

  with_four_puzzles(() => {
    typed = "00 e0; 24 01 01; 28 01 01; 44 'a' 01 'b' 02\ncheck\n44 'c'\n"
    expect run_command("play four.txt 4", input: typed) == CommandResult { stdout: shown }
  })
}

test "a seed's puzzle in a set only has another heading" (pieces: List<AnswerPiece>)
    with scenarios {
  typed = pieces.map(piece => piece.text).join("")
  with_tool(() => {
    write_file("set.txt", "explain --seed 3 --calls 1\npredict --seed 3 --calls 1\n")
    for at, game in ["explain", "predict"] {
      usual = run_command("{game} --seed 3 --calls 1", input: typed)
      stdout = usual.stdout.replace("--seed 3 --calls 1", "{at + 1} of 2")
      expect run_command("play set.txt {at + 1}", input: typed) == CommandResult { ..usual, stdout }
    }
  })
}

test "a puzzle that the set doesn't have exits with 2" with scenarios {
  number = each(0, 5, -1, Int.min_value(), Int.max_value())
  with_four_puzzles(() => {
    stderr = "whichcall: there's no puzzle {number} in a set of 4\n"
    expect run_command("play four.txt {number}") == CommandResult { exit_code: 2, stderr }
  })
}

test "a printed set has no commands and no seeds" with scenarios {
  handout = """
    Puzzle 1 of 4

    {four_puzzles.first_drawing}

    Which calls did that? It takes 1 call, and any that give these bytes are right.
    Write them like `mkdir /a; create /a/b; append /a/b X`.
    The calls are create, mkdir, append, truncate, link, unlink, rmdir, rename.

    Puzzle 2 of 4

    {four_puzzles.second_drawing}

    Which calls did that? It takes 1 call, and any that give these bytes are right.
    Write them like `mkdir /a; create /a/b; append /a/b X`.
    The calls are create, mkdir, append, truncate, link, unlink, rmdir, rename.

    Puzzle 3 of 4

    {four_puzzles.third_drawing}

    What do the blocks hold after this?

      link /f /g; unlink /f

    Write each change as an address and its new bytes in hex, like `2c 01 01; 48 'c' 03`.

    Puzzle 4 of 4

    {four_puzzles.fourth_drawing}

    What do the blocks hold after this?

      create /a; create /b; unlink /a; create /c

    Write each change as an address and its new bytes in hex, like `2c 01 01; 48 'c' 03`.

    Put each answer on one line, after its puzzle's number and a colon.

    """

  with_four_puzzles(() => {
    expect run_command("print four.txt") == CommandResult { stdout: handout }
  })
}

test "the key has the hidden calls, or the rows that change" with scenarios {
  with_four_puzzles(() => {
    expect run_command("key four.txt") == CommandResult { stdout: four_puzzles.key }
  })
}

const set_commands: List<Text> = [
  "play set.txt 1", "print set.txt", "key set.txt", "mark set.txt a.txt",
]

test "only the first bad line of a set is reported, wherever it is" with scenarios {
  command = each(set_commands)
  (set, stderr) = each(
    (
      "explain --seed 3 --calls 1\n# One rename does this.\nexplain create /f => link /f /g; unlink /f\n",
      "line 3: fewer calls would do, such as `rename /f /g`.\n",
    ),
    (
      "\npredict => create /a; unlink /a\nexplain => rmdir /a\n",
      "line 2: the puzzle's calls change no byte.\n",
    ),
    ("predict => \u{1b}[31m", "line 1: there's no call named `\u{fffd}[31m`.\n"),
  )

  with_tool(() => {
    write_file("set.txt", set)
    expect run_command(command) == CommandResult { exit_code: 2, stderr }
  })
}

test "a missing or empty set exits with 2" with scenarios {
  (command, set) = (each(set_commands), each("", "\u{feff}# Week 4\r\n\r\n"))
  with_tool(() => {
    missing = "whichcall: \"set.txt\": no such file or folder\n"
    expect run_command(command) == CommandResult { exit_code: 2, stderr: missing }
    write_file("set.txt", set)
    empty = "whichcall: the set has no puzzles\n"
    expect run_command(command) == CommandResult { exit_code: 2, stderr: empty }
  })
}

test "a puzzle past the end of a short set exits with 2" with scenarios {
  stderr = "whichcall: there's no puzzle 3 in a set of 2\n"
  with_tool(() => {
    write_file("set.txt", "explain create /f => rename /f /g\npredict => create /a\n")
    expect run_command("play set.txt 3") == CommandResult { exit_code: 2, stderr }
  })
}
