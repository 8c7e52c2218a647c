// Marks students' files.
import server/scenarios { CommandResult, run_command, write_file }
import ./four_puzzles { with_four_puzzles }
import ./main { with_tool }
import ./week3 { expect_marks, full_marks }

test "files are marked in the order given" with scenarios {
  marks = """
    b.txt: 0 of 4
      1 refused: there's no call named `hint`.
      2 refused: `rmdir /a/c` isn't legal here: there's no /a/c.
      3 no answer
      4 no answer
      line 1 ignored
      line 5 ignored
    a.txt: 3 of 4
      1 right, in 3 calls, though 1 would do
      2 right
      3 wrong
        The first mismatch is at 44, in block 4: the name in slot 2.
        You have 67 (g), and it should be 00 (a free slot).
        After . and .., a new name takes the lowest free slot, even in a rename.
        Call 2, `unlink /f`, last changes it.
      4 right
      line 3 replaced by line 7
    c.txt: 0 of 4
      1 wrong
        The first mismatch is at 00, in block 0: the bit for inode 3.
        You have f0 (in use), and it should be e0 (free).
        create and mkdir take the lowest free inode. Losing its last name frees it.
        Your call 2, `create /z`, last changed it.
      2 no answer
      3 no answer
      4 no answer

    """

  with_four_puzzles(() => {
    write_file(
      "a.txt",
      """
        \u{feff}# My answers\r
        4: 00 e0; 24 01 01 00 00 01 01; 44 'c' 01 'b' 02\r
        1: append /h N\r
          2: rename /a/c /b/c\r
        \r
        3: 44 'g' 01\r
        1: create /z; unlink /z; append /u N\r
        """,
    )
    write_file("b.txt", "Week 3\n1: hint\n2: rename /a/c /b/c; rmdir /a/c\n3:\n5: create /a\n")
    write_file("c.txt", "1: append /u N; create /z\n")
    expect run_command("mark four.txt b.txt a.txt c.txt") == CommandResult { stdout: marks }
  })
}

test "the rest are marked after a file that can't be read" with scenarios {
  marks = """
    key.txt: 4 of 4
      1 right
      2 right
      3 right
      4 right
    missing.txt: can't be read
    empty.txt: 0 of 4
      1 no answer
      2 no answer
      3 no answer
      4 no answer

    """

  with_four_puzzles(() => {
    write_file("key.txt", four_puzzles.key)
    write_file("empty.txt", "")
    expect run_command("mark four.txt key.txt missing.txt empty.txt")
      == CommandResult { exit_code: 2, stdout: marks }
  })
}

test "nothing in one file changes another's marks" (lines: List<(u8, List<u8>)>) with scenarios {
  with_four_puzzles(() => {
    write_file("good.txt", "1: append /u N\n3: 44 00")
    write_file("odd.txt", lines.flat_map(((number, bytes)) => concat(["\n{number % 6}:", bytes])))
    (good, odd) = (run_command("mark four.txt good.txt"), run_command("mark four.txt odd.txt"))
    expect run_command("mark four.txt good.txt odd.txt good.txt")
      == CommandResult { stdout: "{good.stdout}{odd.stdout}{good.stdout}" }
    expect odd.stdout.lines()[1..].all(line => line.starts_with("  "))
  })
}

test "an unfilled form replaces nothing" with scenarios {
  with_tool(() => {
    expect_marks("{week3.key}1:\n2: \n3:\n", full_marks)
    expect_marks(
      "1:\n2:\n3:\n2: rename /a/c /b/c\n",
      "1 of 3\n  1 no answer\n  2 right\n  3 no answer",
    )
  })
}

test "the report names an answer that a stray line replaced" with scenarios {
  marks = """
    2 of 3
      1 right
      2 refused: there's no call named `30pm`.
      3 right
      line 2 replaced by line 4
    """

  with_tool(() => expect_marks("{week3.key}2:30pm lab section\n", marks))
}

test "replaced and ignored lines are named in order" with scenarios {
  answers = """
    2: rename /a/c /c
    Cy
    1: append /u N

    2: rmdir /a/c
    2:
    4: create /a
    01: append /u N
    2: rename /a/c /b/c
    2:

    """

  marks = """
    2 of 3
      1 right
      2 right
      3 no answer
      line 1 replaced by line 9
      line 2 ignored
      line 3 replaced by line 8
      line 5 replaced by line 9
      line 7 ignored
    """

  with_tool(() => expect_marks(answers, marks))
}

test "marking needs a file" with scenarios {
  with_four_puzzles(() => { expect run_command("mark four.txt").exit_code == 2 })
}

test "only a puzzle's number and a colon begin an answer" with scenarios {
  stdout = """
    di.txt: 1 of 2
      1 wrong
        The first mismatch is at 44, in block 4: the name in slot 2.
        You have 66 (f), and it should be 00 (a free slot).
        After . and .., a new name takes the lowest free slot, even in a rename.
        None of your calls changed it.
      2 right
      line 1 ignored
      line 2 ignored
      line 3 ignored
      line 4 ignored

    """

  with_tool(() => {
    write_file("set.txt", "explain create /f => rename /f /g\npredict => create /a\n")
    write_file(
      "di.txt",
      "1 : rename /f /g\n+1: rename /f /g\n0: create /a\n3:\n1: ;\n02:00: c0; 24: 01 01; 44: 'a' 01\n",
    )
    expect run_command("mark set.txt di.txt") == CommandResult { stdout }
  })
}
