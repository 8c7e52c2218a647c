// These tests run the real main on a simulated machine.
import server/scenarios { run_command }
import ./calls
import ./samples { sample_in }
import ./view { Column }

fn with_tool(scene: fn()) { scenarios.run(main, autostart: false, scene) }

// Students pass seeds to each other, so a seed has to keep its puzzle.
test "a right answer exits with 0" with scenarios {
  with_tool(() => {
    result = run_command("explain --seed 3", input: "rmdir /p\r\nappend /z U; mkdir /b")
    expect result.exit_code == 0 and result.stderr == ""
    expect result.stdout.starts_with("Puzzle --seed 3 --calls 3\n")
    expect result.stdout.ends_with("Right! That's just what happened.\n")
  })
}

test "an answer that's cut short is explained, and exits with 1" with scenarios {
  with_tool(() => {
    result = run_command("explain --seed 3", input: "rmdir /p\n")
    expect result.exit_code == 1 and result.stdout.contains("Not solved. The first mismatch is at")
    expect run_command("explain --seed 3", input: "answer\n").exit_code == 1
  })
}

test "a prediction exits with 0 only if it's right" with scenarios {
  with_tool(() => {
    expect run_command("predict --seed 3 --calls 1", input: "00 00\n").exit_code == 1
    expect run_command("predict --seed 3 --calls 1", input: "10 fe; 27 06; 60 'N'\n").exit_code == 0
  })
}

test "a random puzzle says how to get it again" with scenarios {
  with_tool(() => {
    first = run_command("explain --calls 2").stdout
    options = first.lines()[0].trim_prefix("Puzzle ")
    expect run_command("explain {options}").stdout == first
  })
}

test "the rules can be read before a puzzle or during one" with scenarios {
  with_tool(() => {
    result = run_command("rules")
    expect result.exit_code == 0 and result.stdout.contains("append PATH LETTER")
    expect run_command("predict", input: "help\nrules\n").stdout.contains(result.stdout)
  })
}

test "bad options exit with 2" with scenarios {
  arguments = each("", "guess", "explain --calls 0", "explain --calls 9", "explain --seed x")
  with_tool(() => { expect run_command(arguments).exit_code == 2 })
}

test "a line is read whole, wherever a read ends" with scenarios {
  padding = " ".repeat(each(1010..1016) + each(0, 2048))
  with_tool(() => {
    input = "\u{feff}{padding}rmdir /p\r\nappend /z U\nmkdir /b\ncreate /a\n"
    result = run_command("explain --seed 3", input: input)
    expect result.exit_code == 0 and result.stdout.ends_with("Right! That's just what happened.\n")
  })
}

test "only the first line may start with a byte-order mark" with scenarios {
  with_tool(() => {
    result = run_command("explain --seed 3", input: "\n\u{feff}hint")
    expect result.stdout.contains("Nothing changed: there's no call named")
  })
}

test "a usual command is read as cli would read it" {
  expect usual_command(["explain", "--seed", "7", "-n", "5"])
    == :explain(Options { seed: 7, calls: 5 })

  first = each("", "-s 0", "--seed 007", "--seed 9223372036854775808", "--calls 8", "-n 9", "-s -1")
  second = each("", "--seed 2", "-n 1", "--calls 0", "--calls", "--other 1", "-- 1")
  line = "{each("explain", "predict", "rules")} {first} {second}"
  words = line.words().list()
  if usual_command(words) is some(command) {
    expect command == cli.parse<Command>("whichcall", words)
  }
}

test "both games set the puzzle that the options name" with scenarios {
  (seed, count) = each((7, 6), (0, 1), (999_999, 8), (-1, 2), (Int.max_value(), 4))
  options = each("--seed {seed} --calls {count}", "-n {count} --seed={seed}")
  puzzle = Puzzle.generate(seed, count)
  drawing = view.draw([
    Column { title: "BEFORE", bytes: puzzle.before.bytes },
    Column { title: "AFTER", bytes: puzzle.after.bytes },
  ])

  with_tool(() => {
    for game in ["explain", "predict"] {
      shown = run_command("{game} {options}", input: "answer\n").stdout
      expect shown.starts_with("Puzzle --seed {seed} --calls {count}\n")
      expect shown.contains(drawing) and shown.contains("{calls.line_of(puzzle.hidden)}\n")
    }
  })
}

// Returns the exit code, and all that's printed after the puzzle and its first prompt.
fn replies_to(arguments: Str, input: Str) -> (Int, Text) {
  question = run_command(arguments).stdout.trim_suffix("Not solved.\n")
  result = run_command(arguments, input: input)
  expect result.stdout.starts_with(question) and result.stderr == ""
  (result.exit_code, result.stdout.trim_prefix(question))
}

test "the sample is under the puzzle, and is shown again with it" with scenarios {
  with_tool(() => {
    sample = "Write them like `mkdir /a; create /a/b; append /a/b X`, or type `help`."
    result = run_command("explain --seed 3 --calls 1", input: "show\n")
    expect result.exit_code == 1 and result.stdout.lines().count(line => line == sample) == 2
  })
}

test "the sample's calls are made, unless its name is taken" with scenarios {
  with_tool(() => {
    typed = "{sample_in(run_command("explain --seed 3 --calls 1").stdout)}\n"
    mistake = """
      Not yet. The first mismatch is at 00, in block 0: the bit for inode 3.
      You have f8 (in use), and it should be e0 (free).
      create and mkdir take the lowest free inode. Losing its last name frees it.
      Your call 1, `mkdir /a`, last changed it.
      """
    expect replies_to("explain --seed 3 --calls 1", typed) == (1, "{mistake}\n\nNot solved.\n")

    refusal = "Nothing changed: `mkdir /a` isn't legal here: the new name is already taken."
    expect replies_to("explain --seed 10 --calls 3", typed) == (1, "{refusal}\n\nNot solved.\n")
  })
}

test "a right answer may end in a carriage return" with scenarios {
  with_tool(() => {
    praise = "Right! That's just what happened.\n"
    expect replies_to("explain --seed 3 --calls 1", "append /u N\r") == (0, praise)

    progress = """
      1 call made. Blocks 0, 1, 2, 4, 5 and 6 aren't right yet.

      2 calls made. Blocks 0, 1, 2, 4 and 6 aren't right yet.
      """
    expect replies_to("explain --seed 3 --calls 3", "rmdir /p\r\nappend /z U\r\nmkdir /b\r")
      == (0, "{progress}\n\n{praise}")
    expect replies_to("predict --seed 3 --calls 1", "10 fe\r\n27 06\r\n60 'N'\r")
      == (0, "1 change written.\n\n2 changes written.\n\nRight! Every byte matches.\n")
  })
}

test "a carriage return in the middle of a line doesn't end it" with scenarios {
  with_tool(() => {
    expect replies_to("explain --seed 3 --calls 1", "create /a\rcreate /b\r")
      == (1, "Nothing changed: write that call as `create PATH`.\n\nNot solved.\n")
  })
}

table Typed       | text: Str {
  right_call      | "append /u N"
  wrong_call      | "create /a"
  right_bytes     | "10 fe; 27 06; 60 'N'"
  wrong_byte      | "10 00"
  command         | "hint"
  semicolon       | ";"
  space           | " "
  line_feed       | "\n"
  carriage_return | "\r"
  mark            | "\u{feff}"
}

test "an answer fares the same with or without its last line feed" (pieces: List<Typed>)
    with scenarios {
  answer = pieces.map(piece => piece.text).join("")

  // Another line feed here would be a blank line of its own, which only gets a prompt.
  has_last_line = not answer.is_empty() and not answer.ends_with("\n")
  with_tool(() => {
    for game in ["explain", "predict"] {
      arguments = "{game} --seed 3 --calls 1"
      (bare, ended) = (replies_to(arguments, answer), replies_to(arguments, "{answer}\n"))
      if has_last_line { expect bare == ended }
      expect bare.0 == ended.0 and without_blanks(bare.1) == without_blanks(ended.1)
    }
  })
}

fn without_blanks(text: Str) -> List<Str> { text.lines().filter(line => not line.is_empty()) }
