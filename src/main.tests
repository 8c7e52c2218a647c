// These tests run the real main on a simulated machine.
import server/scenarios { CommandResult, run_command, write_file }
import ./calls
import ./samples { sample_in }
import ./saving { Encoding }
import ./view { Column }
import ./week3

fn with_tool(scene: fn()) { scenarios.run(main, autostart: false, scene) }

// Students pass seeds to each other, so a seed has to keep its puzzle.
test "a right answer exits with 0" with scenarios {
  with_tool(() => {
    result = run_command("explain --seed 3", input: "rmdir /p\r\nappend /z U; mkdir /b")
    expect result.exit_code == 0 and result.stderr == ""
    expect result.stdout.starts_with("Puzzle --seed 3 --calls 3\n")
    expect result.stdout.ends_with("Right! That's just what happened.\n")
  })
}

test "an answer that's cut short is explained, and exits with 1" with scenarios {
  with_tool(() => {
    result = run_command("explain --seed 3", input: "rmdir /p\n")
    expect result.exit_code == 1 and result.stdout.contains("Not solved. The first mismatch is at")
    expect run_command("explain --seed 3", input: "answer\n").exit_code == 1
  })
}

test "a prediction exits with 0 only if it's right" with scenarios {
  with_tool(() => {
    expect run_command("predict --seed 3 --calls 1", input: "00 00\n").exit_code == 1
    expect run_command("predict --seed 3 --calls 1", input: "10 fe; 27 06; 60 'N'\n").exit_code == 0
  })
}

test "a random puzzle says how to get it again" with scenarios {
  with_tool(() => {
    first = run_command("explain --calls 2").stdout
    options = first.lines()[0].trim_prefix("Puzzle ")
    expect run_command("explain {options}").stdout == first
  })
}

test "the rules can be read before a puzzle or during one" with scenarios {
  with_tool(() => {
    result = run_command("rules")
    expect result.exit_code == 0 and result.stdout.contains("append PATH LETTER")
    expect result.stdout.contains("`mkdir -p PATH` is short for")
    expect run_command("predict", input: "help\nrules\n").stdout.contains(result.stdout)
  })
}

test "bad options exit with 2" with scenarios {
  arguments = each("", "guess", "explain --calls 0", "explain --calls 9", "explain --seed x")
  with_tool(() => { expect run_command(arguments).exit_code == 2 })
}

test "a line is read whole, wherever a read ends" with scenarios {
  padding = " ".repeat(each(1010..1016) + each(0, 2048))
  with_tool(() => {
    input = "\u{feff}{padding}rmdir /p\r\nappend /z U\nmkdir /b\ncreate /a\n"
    result = run_command("explain --seed 3", input: input)
    expect result.exit_code == 0 and result.stdout.ends_with("Right! That's just what happened.\n")
  })
}

test "only the first line may start with a byte-order mark" with scenarios {
  with_tool(() => {
    result = run_command("explain --seed 3", input: "\n\u{feff}hint")
    expect result.stdout.contains("Nothing changed: there's no call named")
  })
}

test "a usual command is read as cli would read it" {
  expect usual_command(["explain", "--seed", "7", "-n", "5"])
    is some(:explain(Options { seed: some(7), calls: 5 }))

  first = each("", "-s 0", "--seed 007", "--seed 9223372036854775808", "--calls 8", "-n 9", "-s -1")
  second = each("", "--seed 2", "-n 1", "--calls 0", "--calls", "--other 1", "-- 1")
  line = "{each("explain", "predict", "rules")} {first} {second}"
  words = line.words().list()
  if usual_command(words) is some(command) {
    // Commands that can hold a file can't be compared, or parsed from words.
    options = cli.parse<Options>("whichcall", words[1..])
    expect (words[0], command) is ("explain", :explain(usual)) | ("predict", :predict(usual))
      and usual == options
  }
}

test "both games set the puzzle that the options name" with scenarios {
  (seed, count) = each((7, 6), (0, 1), (999_999, 8), (-1, 2), (Int.max_value(), 4))
  options = each("--seed {seed} --calls {count}", "-n {count} --seed={seed}")
  puzzle = Puzzle.generate(seed, count)
  drawing = view.draw([
    Column { title: "BEFORE", bytes: puzzle.before.bytes },
    Column { title: "AFTER", bytes: puzzle.after.bytes },
  ])

  with_tool(() => {
    for game in ["explain", "predict"] {
      shown = run_command("{game} {options}", input: "answer\n").stdout
      expect shown.starts_with("Puzzle --seed {seed} --calls {count}\n")
      expect shown.contains(drawing) and shown.contains("{calls.line_of(puzzle.hidden)}\n")
    }
  })
}

// Returns the exit code, and all that's printed after the puzzle and its first prompt.
fn replies_to(arguments: Str, input: Str) -> (Int, Text) {
  question = run_command(arguments).stdout.trim_suffix("Not solved.\n")
  result = run_command(arguments, input: input)
  expect result.stdout.starts_with(question) and result.stderr == ""
  (result.exit_code, result.stdout.trim_prefix(question))
}

test "the sample is under the puzzle, and is shown again with it" with scenarios {
  with_tool(() => {
    sample = "Write them like `mkdir /a; create /a/b; append /a/b X`, or type `help`."
    result = run_command("explain --seed 3 --calls 1", input: "show\n")
    expect result.exit_code == 1 and result.stdout.lines().count(line => line == sample) == 2
  })
}

test "the sample's calls are made, unless its name is taken" with scenarios {
  with_tool(() => {
    typed = "{sample_in(run_command("explain --seed 3 --calls 1").stdout)}\n"
    mistake = """
      Not yet. The first mismatch is at 00, in block 0: the bit for inode 3.
      You have f8 (in use), and it should be e0 (free).
      create and mkdir take the lowest free inode. Losing its last name frees it.
      Your call 1, `mkdir /a`, last changed it.
      """
    expect replies_to("explain --seed 3 --calls 1", typed) == (1, "{mistake}\n\nNot solved.\n")

    refusal = "Nothing changed: `mkdir /a` isn't legal here: the new name is already taken."
    expect replies_to("explain --seed 10 --calls 3", typed) == (1, "{refusal}\n\nNot solved.\n")
  })
}

test "a right answer may end in a carriage return" with scenarios {
  with_tool(() => {
    praise = "Right! That's just what happened.\n"
    expect replies_to("explain --seed 3 --calls 1", "append /u N\r") == (0, praise)

    progress = """
      1 call made. Blocks 0, 1, 2, 4, 5 and 6 aren't right yet.

      2 calls made. Blocks 0, 1, 2, 4 and 6 aren't right yet.
      """
    expect replies_to("explain --seed 3 --calls 3", "rmdir /p\r\nappend /z U\r\nmkdir /b\r")
      == (0, "{progress}\n\n{praise}")
    expect replies_to("predict --seed 3 --calls 1", "10 fe\r\n27 06\r\n60 'N'\r")
      == (0, "1 change written.\n\n2 changes written.\n\nRight! Every byte matches.\n")
  })
}

test "a carriage return in the middle of a line doesn't end it" with scenarios {
  with_tool(() => {
    expect replies_to("explain --seed 3 --calls 1", "create /a\rcreate /b\r")
      == (1, "Nothing changed: write that call as `create PATH`.\n\nNot solved.\n")
  })
}

table Typed       | text: Str {
  right_call      | "append /u N"
  wrong_call      | "create /a"
  right_bytes     | "10 fe; 27 06; 60 'N'"
  wrong_byte      | "10 00"
  command         | "hint"
  semicolon       | ";"
  space           | " "
  line_feed       | "\n"
  carriage_return | "\r"
  mark            | "\u{feff}"
}

test "an answer fares the same with or without its last line feed" (pieces: List<Typed>)
    with scenarios {
  answer = pieces.map(piece => piece.text).join("")

  // Another line feed here would be a blank line of its own, which only gets a prompt.
  has_last_line = not answer.is_empty() and not answer.ends_with("\n")
  with_tool(() => {
    for game in ["explain", "predict"] {
      arguments = "{game} --seed 3 --calls 1"
      (bare, ended) = (replies_to(arguments, answer), replies_to(arguments, "{answer}\n"))
      if has_last_line { expect bare == ended }
      expect bare.0 == ended.0 and without_blanks(bare.1) == without_blanks(ended.1)
    }
  })
}

test "an answer fares the same with no-break spaces" (pieces: List<Typed>) with scenarios {
  answer = pieces.map(piece => piece.text).join("")
  with_tool(() => {
    for game in ["explain", "predict"] {
      arguments = "{game} --seed 3 --calls 1"
      expect replies_to(arguments, answer.replace(" ", "\u{a0}")) == replies_to(arguments, answer)
    }
  })
}

fn without_blanks(text: Str) -> List<Str> { text.lines().filter(line => not line.is_empty()) }

fn with_week3(scene: fn()) {
  with_tool(() => {
    write_file("week3.txt", week3.set)
    scene()
  })
}

test "a set's explain puzzle is played as any other" with scenarios {
  shown = """
    Puzzle 2 of 4

    {week3.second_drawing}

    Which calls did that? It takes 1 call, and any that give these bytes are right.
    Write them like `mkdir /a; create /a/b; append /a/b X`, or type `help`.
    The calls are create, mkdir, append, truncate, link, unlink, rmdir, rename.

    Not yet. The first mismatch is at 21, in block 2: inode 0's link count.
    You have 05 (5 links), and it should be 04 (4 links).
    A link count is how many entries name the inode, counting . and .. too.
    Your call 1, `rename /a/c /c`, last changed it.

    Took back `rename /a/c /c`. 0 calls made. Blocks 2, 5, 6 and 7 aren't right yet.

    From here it takes 1 more call.
    The next can be rename. Ask again to see it in full.

    Try: rename /a/c /b/c

    Right! That's just what happened.

    """

  with_week3(() => {
    typed = "rename /a/c /c\nundo\nhint\nhint\nrename /a/c /b/c\n"
    expect run_command("play week3.txt 2", input: typed) == CommandResult { stdout: shown }
  })
}

test "a set's predict puzzle is played as any other" with scenarios {
  shown = """
    Puzzle 4 of 4

    {week3.fourth_drawing}

    What do the blocks hold after this?

      create /a; create /b; unlink /a; create /c

    Write each change as an address and its new bytes in hex, like `2c 01 01; 48 'c' 03`.
    Type `check` when you think you're done, or `help`.

    4 changes written.

    Not yet. The first mismatch is at 44, in block 4: the name in slot 2.
    You have 61 (a), and it should be 63 (c).
    After . and .., a new name takes the lowest free slot, even in a rename.
    Call 4, `create /c`, last changes it.

    Right! Every byte matches.

    """

  with_week3(() => {
    typed = "00 e0; 24 01 01; 28 01 01; 44 'a' 01 'b' 02\ncheck\n44 'c'\n"
    expect run_command("play week3.txt 4", input: typed) == CommandResult { stdout: shown }
  })
}

test "a seed's puzzle in a set only has another heading" (pieces: List<Typed>) with scenarios {
  typed = pieces.map(piece => piece.text).join("")
  with_tool(() => {
    write_file("set.txt", "explain --seed 3 --calls 1\npredict --seed 3 --calls 1\n")
    for at, game in ["explain", "predict"] {
      usual = run_command("{game} --seed 3 --calls 1", input: typed)
      stdout = usual.stdout.replace("--seed 3 --calls 1", "{at + 1} of 2")
      expect run_command("play set.txt {at + 1}", input: typed) == CommandResult { ..usual, stdout }
    }
  })
}

test "a puzzle that the set doesn't have exits with 2" with scenarios {
  number = each(0, 5, -1, Int.min_value(), Int.max_value())
  with_week3(() => {
    stderr = "whichcall: there's no puzzle {number} in a set of 4\n"
    expect run_command("play week3.txt {number}") == CommandResult { exit_code: 2, stderr }
  })
}

test "a printed set has no commands and no seeds" with scenarios {
  handout = """
    Puzzle 1 of 4

    {week3.first_drawing}

    Which calls did that? It takes 1 call, and any that give these bytes are right.
    Write them like `mkdir /a; create /a/b; append /a/b X`.
    The calls are create, mkdir, append, truncate, link, unlink, rmdir, rename.

    Puzzle 2 of 4

    {week3.second_drawing}

    Which calls did that? It takes 1 call, and any that give these bytes are right.
    Write them like `mkdir /a; create /a/b; append /a/b X`.
    The calls are create, mkdir, append, truncate, link, unlink, rmdir, rename.

    Puzzle 3 of 4

    {week3.third_drawing}

    What do the blocks hold after this?

      link /f /g; unlink /f

    Write each change as an address and its new bytes in hex, like `2c 01 01; 48 'c' 03`.

    Puzzle 4 of 4

    {week3.fourth_drawing}

    What do the blocks hold after this?

      create /a; create /b; unlink /a; create /c

    Write each change as an address and its new bytes in hex, like `2c 01 01; 48 'c' 03`.

    Put each answer on one line, after its puzzle's number and a colon.

    """

  with_week3(() => {
    expect run_command("print week3.txt") == CommandResult { stdout: handout }
  })
}

test "the key has the hidden calls, or the rows that change" with scenarios {
  with_week3(() => {
    expect run_command("key week3.txt") == CommandResult { stdout: week3.key }
  })
}

test "files are marked in the order given" with scenarios {
  marks = """
    b.txt: 0 of 4
      1 refused: there's no call named `hint`.
      2 refused: `rmdir /a/c` isn't legal here: there's no /a/c.
      3 no answer
      4 no answer
      line 1 ignored
      line 5 ignored
    a.txt: 3 of 4
      1 right, in 3 calls, though 1 would do
      2 right
      3 wrong
        The first mismatch is at 44, in block 4: the name in slot 2.
        You have 67 (g), and it should be 00 (a free slot).
        After . and .., a new name takes the lowest free slot, even in a rename.
        Call 2, `unlink /f`, last changes it.
      4 right
      line 3 replaced by line 7
    c.txt: 0 of 4
      1 wrong
        The first mismatch is at 00, in block 0: the bit for inode 3.
        You have f0 (in use), and it should be e0 (free).
        create and mkdir take the lowest free inode. Losing its last name frees it.
        Your call 2, `create /z`, last changed it.
      2 no answer
      3 no answer
      4 no answer

    """

  with_week3(() => {
    write_file(
      "a.txt",
      """
        \u{feff}# My answers\r
        4: 00 e0; 24 01 01 00 00 01 01; 44 'c' 01 'b' 02\r
        1: append /h N\r
          2: rename /a/c /b/c\r
        \r
        3: 44 'g' 01\r
        1: create /z; unlink /z; append /u N\r
        """,
    )
    write_file("b.txt", "Week 3\n1: hint\n2: rename /a/c /b/c; rmdir /a/c\n3:\n5: create /a\n")
    write_file("c.txt", "1: append /u N; create /z\n")
    expect run_command("mark week3.txt b.txt a.txt c.txt") == CommandResult { stdout: marks }
  })
}

test "the rest are marked after a file that can't be read" with scenarios {
  marks = """
    key.txt: 4 of 4
      1 right
      2 right
      3 right
      4 right
    missing.txt: can't be read
    empty.txt: 0 of 4
      1 no answer
      2 no answer
      3 no answer
      4 no answer

    """

  with_week3(() => {
    write_file("key.txt", week3.key)
    write_file("empty.txt", "")
    expect run_command("mark week3.txt key.txt missing.txt empty.txt")
      == CommandResult { exit_code: 2, stdout: marks }
  })
}

test "nothing in one file changes another's marks" (lines: List<(u8, List<u8>)>) with scenarios {
  with_week3(() => {
    write_file("good.txt", "1: append /u N\n3: 44 00")
    write_file("odd.txt", lines.flat_map(((number, bytes)) => concat(["\n{number % 6}:", bytes])))
    (good, odd) = (run_command("mark week3.txt good.txt"), run_command("mark week3.txt odd.txt"))
    expect run_command("mark week3.txt good.txt odd.txt good.txt")
      == CommandResult { stdout: "{good.stdout}{odd.stdout}{good.stdout}" }
    expect odd.stdout.lines()[1..].all(line => line.starts_with("  "))
  })
}

// Marks one file against README.md's set, and checks what's printed after the file's name.
fn expect_marks(contents: [u8], marks: Str) {
  write_file("week3.txt", week3.short_set)
  write_file("ann.txt", contents)
  expect run_command("mark week3.txt ann.txt") == CommandResult { stdout: "ann.txt: {marks}\n" }
}

const full_marks = "3 of 3\n  1 right\n  2 right\n  3 right"

test "an unfilled form replaces nothing" with scenarios {
  with_tool(() => {
    expect_marks("{week3.short_key}1:\n2: \n3:\n", full_marks)
    expect_marks(
      "1:\n2:\n3:\n2: rename /a/c /b/c\n",
      "1 of 3\n  1 no answer\n  2 right\n  3 no answer",
    )
  })
}

test "the report names an answer that a stray line replaced" with scenarios {
  marks = """
    2 of 3
      1 right
      2 refused: there's no call named `30pm`.
      3 right
      line 2 replaced by line 4
    """

  with_tool(() => expect_marks("{week3.short_key}2:30pm lab section\n", marks))
}

test "replaced and ignored lines are named in order" with scenarios {
  answers = """
    2: rename /a/c /c
    Cy
    1: append /u N

    2: rmdir /a/c
    2:
    4: create /a
    01: append /u N
    2: rename /a/c /b/c
    2:

    """

  marks = """
    2 of 3
      1 right
      2 right
      3 no answer
      line 1 replaced by line 9
      line 2 ignored
      line 3 replaced by line 8
      line 5 replaced by line 9
      line 7 ignored
    """

  with_tool(() => expect_marks(answers, marks))
}

test "the key gets full marks in UTF-16" with scenarios {
  encoding = each(Encoding.utf16_little_endian, Encoding.utf16_big_endian)
  with_tool(() => expect_marks(encoding.save(week3.short_key.replace("\n", "\r\n")), full_marks))
}

test "a bare carriage return ends a line of a student's file" with scenarios {
  with_tool(() => {
    expect_marks("# Ann\r{week3.short_key.replace("\n", "\r")}", full_marks)
    expect_marks(
      "# Bo\r\r\nWeek 3\n1: append /u N\r2: rename /a/c /b/c\r\nBo\r",
      "2 of 3\n  1 right\n  2 right\n  3 no answer\n  line 3 ignored\n  line 6 ignored",
    )
  })
}

test "a no-break space is a space in a student's file" with scenarios {
  with_tool(() => {
    expect_marks(week3.short_key.replace(": ", ":\u{a0}"), full_marks)
    expect_marks(" # Bo\n {week3.short_key}1: \n \n".replace(" ", "\u{a0}"), full_marks)
  })
}

test "a set may have bare carriage returns and no-break spaces" with scenarios {
  set = week3.short_set.replace("\n", "\r").replace("explain ", "explain\u{a0}")
  with_tool(() => {
    write_file("week3.txt", set)
    expect run_command("key week3.txt") == CommandResult { stdout: week3.short_key }
  })
}

test "a no-break space is a space at the prompt" with scenarios {
  with_tool(() => {
    expect replies_to("explain --seed 3 --calls 1", "append\u{a0}/u\u{a0}N\u{a0}\n")
      == (0, "Right! That's just what happened.\n")
  })
}

test "marking needs a file" with scenarios {
  with_week3(() => { expect run_command("mark week3.txt").exit_code == 2 })
}

const set_commands: List<Text> = [
  "play set.txt 1", "print set.txt", "key set.txt", "mark set.txt a.txt",
]

test "only the first bad line of a set is reported, wherever it is" with scenarios {
  command = each(set_commands)
  (set, stderr) = each(
    (
      "explain --seed 3 --calls 1\n# One rename does this.\nexplain create /f => link /f /g; unlink /f\n",
      "line 3: fewer calls would do, such as `rename /f /g`.\n",
    ),
    (
      "\npredict => create /a; unlink /a\nexplain => rmdir /a\n",
      "line 2: the puzzle's calls change no byte.\n",
    ),
    ("predict => \u{1b}[31m", "line 1: there's no call named `\u{fffd}[31m`.\n"),
  )

  with_tool(() => {
    write_file("set.txt", set)
    expect run_command(command) == CommandResult { exit_code: 2, stderr }
  })
}

test "a missing or empty set exits with 2" with scenarios {
  (command, set) = (each(set_commands), each("", "\u{feff}# Week 4\r\n\r\n"))
  with_tool(() => {
    missing = "whichcall: \"set.txt\": no such file or folder\n"
    expect run_command(command) == CommandResult { exit_code: 2, stderr: missing }
    write_file("set.txt", set)
    empty = "whichcall: the set has no puzzles\n"
    expect run_command(command) == CommandResult { exit_code: 2, stderr: empty }
  })
}

test "mkdir -p sets up a deep tree" with scenarios {
  stdout = """
    Puzzle 1 of 1

                  BEFORE
    block 0       inode bitmap
      00 0 to 7   f0           11110000
    block 1       block bitmap
      10 0 to 7   ff           11111111
      11 8 to f   00           00000000
    block 2       inodes
      20 inode 0  02 03 04 00  dir links=3 [4]
      24 inode 1  02 03 05 00  dir links=3 [5]
      28 inode 2  02 03 06 00  dir links=3 [6]
      2c inode 3  02 02 07 00  dir links=2 [7]
    block 3       inodes
      30 inode 4  00 00 00 00  -
      34 inode 5  00 00 00 00  -
      38 inode 6  00 00 00 00  -
      3c inode 7  00 00 00 00  -
    block 4       directory, inode 0
      40          2e 00        . -> inode 0
      42          3a 00        .. -> inode 0
      44          61 01        a -> inode 1
    block 5       directory, inode 1
      50          2e 01        . -> inode 1
      52          3a 00        .. -> inode 0
      54          62 02        b -> inode 2
    block 6       directory, inode 2
      60          2e 02        . -> inode 2
      62          3a 01        .. -> inode 1
      64          63 03        c -> inode 3
    block 7       directory, inode 3
      70          2e 03        . -> inode 3
      72          3a 02        .. -> inode 2

    What do the blocks hold after this?

      create /a/b/c/f

    Write each change as an address and its new bytes in hex, like `2c 01 01; 48 'c' 03`.

    Put each answer on one line, after its puzzle's number and a colon.

    """

  with_tool(() => {
    write_file("set.txt", "predict mkdir -p /a/b/c => create /a/b/c/f\n")
    expect run_command("print set.txt") == CommandResult { stdout }
  })
}

test "a key is made from what mkdir -p does" with scenarios {
  stdout = """
    1: 00 f0; 10 ff; 24 02 03 05 00; 28 02 03 06 00; 2c 02 02 07 00; 50 2e 01; 52 3a 02; 54 63 03; 64 62 01; 70 2e 03; 72 3a 01
    2: 00 e0; 10 fe; 28 02 02 06 00; 2c 00 00 00 00; 64 00 00; 70 00 00; 72 00 00
    3: rename /a/b /c/d/b

    """

  with_tool(() => {
    write_file(
      "set.txt",
      """
        predict create /x; append /x Q; mkdir /a; unlink /x => mkdir -p a/b/c
        predict mkdir -p /; mkdir -p /a/b; mkdir -p /a; mkdir -p /a/b/c => rmdir /a/b/c
        explain mkdir -p /a/b; mkdir -p /c/d => rename /a/b /c/d/b

        """,
    )
    expect run_command("key set.txt") == CommandResult { stdout }
  })
}

test "a student's file may use mkdir -p" with scenarios {
  stdout = """
    ann.txt: 2 of 3
      1 right
      2 right
      3 refused: `mkdir -p /a/f/g` isn't legal here: /a/f isn't a directory.

    """

  with_tool(() => {
    write_file(
      "set.txt",
      """
        explain mkdir /a => mkdir /a/b
        explain => mkdir /d; create /d/f
        explain mkdir /a; create /a/f => mkdir /a/g

        """,
    )
    write_file("ann.txt", "1: mkdir -p /a/b\n2: mkdir -p d; create d/f\n3: mkdir -p /a/f/g\n")
    expect run_command("mark set.txt ann.txt") == CommandResult { stdout }
  })
}

test "a mistaken mkdir -p changes nothing at the prompt" with scenarios {
  stdout = """
    Puzzle 1 of 1

                  BEFORE                           AFTER
    block 0       inode bitmap                     inode bitmap
    * 00 0 to 7   e0           11100000            f0           11110000
    block 1       block bitmap                     block bitmap
    * 10 0 to 7   fc           11111100            fe           11111110
      11 8 to f   00           00000000            00           00000000
    block 2       inodes                           inodes
      20 inode 0  02 03 04 00  dir links=3 [4]     02 03 04 00  dir links=3 [4]
      24 inode 1  01 01 00 00  file links=1 []     01 01 00 00  file links=1 []
    * 28 inode 2  02 02 05 00  dir links=2 [5]     02 03 05 00  dir links=3 [5]
    * 2c inode 3  00 00 00 00  -                   02 02 06 00  dir links=2 [6]
    block 3       inodes                           inodes
      30 inode 4  00 00 00 00  -                   00 00 00 00  -
      34 inode 5  00 00 00 00  -                   00 00 00 00  -
      38 inode 6  00 00 00 00  -                   00 00 00 00  -
      3c inode 7  00 00 00 00  -                   00 00 00 00  -
    block 4       directory, inode 0               directory, inode 0
      40          2e 00        . -> inode 0        2e 00        . -> inode 0
      42          3a 00        .. -> inode 0       3a 00        .. -> inode 0
      44          66 01        f -> inode 1        66 01        f -> inode 1
      46          61 02        a -> inode 2        61 02        a -> inode 2
    block 5       directory, inode 2               directory, inode 2
      50          2e 02        . -> inode 2        2e 02        . -> inode 2
      52          3a 00        .. -> inode 0       3a 00        .. -> inode 0
    * 54          00 00        -                   62 03        b -> inode 3
    block 6       no owner                         directory, inode 3
    * 60          00 00        -                   2e 03        . -> inode 3
    * 62          00 00        -                   3a 02        .. -> inode 2

    Which calls did that? It takes 1 call, and any that give these bytes are right.
    Write them like `mkdir /a; create /a/b; append /a/b X`, or type `help`.
    The calls are create, mkdir, append, truncate, link, unlink, rmdir, rename.

    Nothing changed: `mkdir -p /f/a` isn't legal here: /f isn't a directory.

    Nothing changed: `mkdir -p /f` isn't legal here: /f isn't a directory.

    Nothing changed: `mkdir /x/y` isn't legal here: there's no /x.

    Nothing changed: write that call as `mkdir PATH`.

    Nothing changed: write that call as `create PATH`.

    Right! That's just what happened.

    """

  with_tool(() => {
    write_file("set.txt", "explain create /f; mkdir /a => mkdir /a/b\n")
    typed = "mkdir -p /f/a\nmkdir -p /f\nmkdir /x/y\nmkdir /a/b -p\ncreate -p /a/b\nmkdir /a/b\n"
    expect run_command("play set.txt 1", input: typed) == CommandResult { stdout }
  })
}

test "a mkdir -p with no room is marked as refused" with scenarios {
  stdout = """
    bo.txt: 0 of 1
      1 refused: `mkdir -p /g/h` isn't legal here: the directory has no free slot for the new name.

    """

  with_tool(() => {
    write_file(
      "set.txt",
      "explain create /a; create /b; create /c; create /d; create /e; create /f => unlink /a\n",
    )
    write_file("bo.txt", "1: mkdir -p /g/h\n")
    expect run_command("mark set.txt bo.txt") == CommandResult { stdout }
  })
}

test "a set's puzzle needs more than a mkdir -p that makes nothing" with scenarios {
  stderr = "line 3: the puzzle's calls change no byte.\n"
  with_tool(() => {
    write_file(
      "set.txt",
      """
        predict mkdir -p /a => create /a/f
        # nothing is missing
        predict mkdir -p /a/b => mkdir -p /a

        """,
    )
    expect run_command("key set.txt") == CommandResult { exit_code: 2, stderr }
  })
}
