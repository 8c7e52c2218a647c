// A text means the same whatever its encoding, its line endings and its kind of space.
import server/scenarios { CommandResult, run_command, write_file }
import ./main { replies_to, with_tool }
import ./pieces { AnswerPiece }
import ./saving { Encoding }
import ./week3 { expect_marks, full_marks }

test "a line is read whole, wherever a read ends" with scenarios {
  padding = " ".repeat(each(1010..1016) + each(0, 2048))
  with_tool(() => {
    input = "\u{feff}{padding}rmdir /p\r\nappend /z U\nmkdir /b\ncreate /a\n"
    result = run_command("explain --seed 3", input: input)
    expect result.exit_code == 0 and result.stdout.ends_with("Right! That's just what happened.\n")
  })
}

test "only the first line may start with a byte-order mark" with scenarios {
  with_tool(() => {
    result = run_command("explain --seed 3", input: "\n\u{feff}hint")
    expect result.stdout.contains("Nothing changed: there's no call named")
  })
}

test "a right answer may end in a carriage return" with scenarios {
  with_tool(() => {
    praise = "Right! That's just what happened.\n"
    expect replies_to("explain --seed 3 --calls 1", "append /u N\r") == (0, praise)

    progress = """
      1 call made. Blocks 0, 1, 2, 4, 5 and 6 aren't right yet.

      2 calls made. Blocks 0, 1, 2, 4 and 6 aren't right yet.
      """
    expect replies_to("explain --seed 3 --calls 3", "rmdir /p\r\nappend /z U\r\nmkdir /b\r")
      == (0, "{progress}\n\n{praise}")
    expect replies_to("predict --seed 3 --calls 1", "10 fe\r\n27 06\r\n60 'N'\r")
      == (0, "1 change written.\n\n2 changes written.\n\nRight! Every byte matches.\n")
  })
}

test "a carriage return in the middle of a line doesn't end it" with scenarios {
  with_tool(() => {
    expect replies_to("explain --seed 3 --calls 1", "create /a\rcreate /b\r")
      == (1, "Nothing changed: write that call as `create PATH`.\n\nNot solved.\n")
  })
}

test "an answer fares the same with or without its last line feed" (pieces: List<AnswerPiece>)
    with scenarios {
  answer = pieces.map(piece => piece.text).join("")

  // Another line feed here would be a blank line of its own, which only gets a prompt.
  has_last_line = not answer.is_empty() and not answer.ends_with("\n")
  with_tool(() => {
    for game in ["explain", "predict"] {
      arguments = "{game} --seed 3 --calls 1"
      (bare, ended) = (replies_to(arguments, answer), replies_to(arguments, "{answer}\n"))
      if has_last_line { expect bare == ended }
      expect bare.0 == ended.0 and without_blanks(bare.1) == without_blanks(ended.1)
    }
  })
}

fn without_blanks(text: Str) -> List<Str> { text.lines().filter(line => not line.is_empty()) }

test "a no-break space is a space at the prompt" with scenarios {
  with_tool(() => {
    expect replies_to("explain --seed 3 --calls 1", "append\u{a0}/u\u{a0}N\u{a0}\n")
      == (0, "Right! That's just what happened.\n")
  })
}

test "an answer fares the same with no-break spaces" (pieces: List<AnswerPiece>) with scenarios {
  answer = pieces.map(piece => piece.text).join("")
  with_tool(() => {
    for game in ["explain", "predict"] {
      arguments = "{game} --seed 3 --calls 1"
      expect replies_to(arguments, answer.replace(" ", "\u{a0}")) == replies_to(arguments, answer)
    }
  })
}

test "the key gets full marks in UTF-16" with scenarios {
  encoding = each(Encoding.utf16_little_endian, Encoding.utf16_big_endian)
  with_tool(() => expect_marks(encoding.save(week3.key.replace("\n", "\r\n")), full_marks))
}

test "a bare carriage return ends a line of a student's file" with scenarios {
  with_tool(() => {
    expect_marks("# Ann\r{week3.key.replace("\n", "\r")}", full_marks)
    expect_marks(
      "# Bo\r\r\nWeek 3\n1: append /u N\r2: rename /a/c /b/c\r\nBo\r",
      "2 of 3\n  1 right\n  2 right\n  3 no answer\n  line 3 ignored\n  line 6 ignored",
    )
  })
}

test "a no-break space is a space in a student's file" with scenarios {
  with_tool(() => {
    expect_marks(week3.key.replace(": ", ":\u{a0}"), full_marks)
    expect_marks(" # Bo\n {week3.key}1: \n \n".replace(" ", "\u{a0}"), full_marks)
  })
}

test "a set may have bare carriage returns and no-break spaces" with scenarios {
  set = week3.set.replace("\n", "\r").replace("explain ", "explain\u{a0}")
  with_tool(() => {
    write_file("week3.txt", set)
    expect run_command("key week3.txt") == CommandResult { stdout: week3.key }
  })
}
