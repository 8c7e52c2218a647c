// Tests how the command line is read, and has the helpers that run the real main on a simulated
// machine. The tests of what each command does are in main_*.tests.
import server/scenarios { run_command }
import ./calls
import ./puzzle { Puzzle }
import ./view { Column }

pub fn with_tool(scene: fn()) { scenarios.run(main, autostart: false, scene) }

// Returns the exit code, and all that's printed after the puzzle and its first prompt.
pub fn replies_to(arguments: Str, input: Str) -> (Int, Text) {
  question = run_command(arguments).stdout.trim_suffix("Not solved.\n")
  result = run_command(arguments, input: input)
  expect result.stdout.starts_with(question) and result.stderr == ""
  (result.exit_code, result.stdout.trim_prefix(question))
}

test "bad options exit with 2" with scenarios {
  arguments = each("", "guess", "explain --calls 0", "explain --calls 9", "explain --seed x")
  with_tool(() => { expect run_command(arguments).exit_code == 2 })
}

test "a usual command is read as cli would read it" {
  expect usual_command(["explain", "--seed", "7", "-n", "5"])
    is some(:explain(Options { seed: some(7), calls: 5 }))

  first = each("", "-s 0", "--seed 007", "--seed 9223372036854775808", "--calls 8", "-n 9", "-s -1")
  second = each("", "--seed 2", "-n 1", "--calls 0", "--calls", "--other 1", "-- 1")
  line = "{each("explain", "predict", "rules")} {first} {second}"
  words = line.words().list()
  if usual_command(words) is some(command) {
    // Commands that can hold a file can't be compared, or parsed from words.
    options = cli.parse<Options>("whichcall", words[1..])
    expect (words[0], command) is ("explain", :explain(usual)) | ("predict", :predict(usual))
      and usual == options
  }
}

test "both games set the puzzle that the options name" with scenarios {
  (seed, count) = each((7, 6), (0, 1), (999_999, 8), (-1, 2), (Int.max_value(), 4))
  options = each("--seed {seed} --calls {count}", "-n {count} --seed={seed}")
  puzzle = Puzzle.generate(seed, count)
  drawing = view.draw([
    Column { title: "BEFORE", bytes: puzzle.before.bytes },
    Column { title: "AFTER", bytes: puzzle.after.bytes },
  ])

  with_tool(() => {
    for game in ["explain", "predict"] {
      shown = run_command("{game} {options}", input: "answer\n").stdout
      expect shown.starts_with("Puzzle --seed {seed} --calls {count}\n")
      expect shown.contains(drawing) and shown.contains("{calls.line_of(puzzle.hidden)}\n")
    }
  })
}

test "a random puzzle says how to get it again" with scenarios {
  with_tool(() => {
    first = run_command("explain --calls 2").stdout
    options = first.lines()[0].trim_prefix("Puzzle ")
    expect run_command("explain {options}").stdout == first
  })
}
