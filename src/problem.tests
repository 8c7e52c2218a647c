import random
import ./calls { Call }
import ./explain_game { ExplainGame }
import ./samples { calls_in, made_by, reason_for, tangle }
import ./scramble { scramble }
import ./session

test "a seed's line is that seed's usual puzzle" (seed: Int, count: CallCount, kind: GameKind) {
  problem = Problem.parse("{kind.name} --seed {seed}\t --calls {count} ")
  expect problem.kind == kind and problem.puzzle == Puzzle.generate(seed, count)
}

test "calls are written as at the prompt" {
  problem = Problem.parse(
    each(
      "explain mkdir /a; create /b => rename /b /a/b",
      "explain\tmkdir a;;create b;=>rename(\"/b\", \"/a/b\");",
    )
  )

  expect problem.puzzle.before == made_by("mkdir /a; create /b")
  expect calls.line_of(problem.puzzle.hidden) == "rename /b /a/b"
}

test "the setup may be empty or long" {
  problem = Problem.parse("predict{each("", " ", " create /a; unlink /a;".repeat(500))}=> mkdir /a")
  expect problem.kind == :predict and problem.puzzle.before == Volume.new()
}

test "a line with neither form is bad" {
  line = each(
    "explain",
    "explain --seed 3",
    "explain --calls 1 --seed 3",
    "explain --seed 3 --calls 1 # easy",
    "explain create /a",
    "Explain => create /a",
    "explaincreate /a => create /b",
    "=> create /a",
  )

  expect reason_for(Problem.parse, line) == neither_form().reason
}

test "a bad line says why, in either game" {
  nine = "{"create /a; unlink /a; ".repeat(4)}create /a"
  (rest, reason) = each(
    ("--seed x --calls 1", "--seed has to be an integer"),
    ("--seed 3 --calls 0", "--calls has to be from 1 to 8"),
    ("--seed 3 --calls 9", "--calls has to be from 1 to 8"),
    ("make /a => create /b", "there's no call named `make`"),
    ("=> create /a => create /b", "write that call as `create PATH`"),
    ("rmdir /a => create /b", "`rmdir /a` isn't legal here: there's no /a"),
    ("=> create /b; rmdir /a", "`rmdir /a` isn't legal here: there's no /a"),
    ("create /a => ;", "a puzzle has from 1 to 8 calls, and this has 0"),
    ("=> {nine}"[..], "a puzzle has from 1 to 8 calls, and this has 9"),
    ("=> create /a; unlink /a", "the puzzle's calls change no byte"),
    ("create /a => truncate /a", "the puzzle's calls change no byte"),
    ("mkdir -p /a/b => mkdir -p /a", "the puzzle's calls change no byte"),
    ("create /f => mkdir -p /f", "`mkdir -p /f` isn't legal here: /f isn't a directory"),
    (
      "=> mkdir -p /a/b/c/d/e/f/g; rename /a /b; rename /b /c",
      "a puzzle has from 1 to 8 calls, and this has 9",
    ),
  )

  expect reason_for(Problem.parse, "{each(GameKind.all).name} {rest}") == reason
}

test "only a prediction may be roundabout" {
  rest = "create /f => link /f /g; unlink /f"
  expect reason_for(Problem.parse, "explain {rest}")
    == "fewer calls would do, such as `rename /f /g`"
  expect Problem.parse("predict {rest}").puzzle.hidden.size == 2
}

test "a puzzle's mkdir -p is the calls that it stands for" {
  kind = each(GameKind.all).name
  expect Problem.parse("{kind} mkdir -p /a/b => mkdir -p /a; mkdir -p /a/b/c/d")
    == Problem.parse("{kind} mkdir /a; mkdir /a/b => mkdir /a/b/c; mkdir /a/b/c/d")
}

// Returns calls that get in each other's way, and may fill the volume, as a seed's seldom do.
fn tangled_calls(edit current: Volume, count: Size, edit rng: random.Rng) -> List<Call> {
  var made = List<Call>()
  while made.size < count {
    before = current
    tangle(edit current, 1, edit rng)
    made.extend(search.shortest(before, current, 1) else panic("one call was made"))
  }

  made
}

// Returns how many calls the hints took to solve it.
fn follow_hints(problem: Problem) -> Int {
  var conversation = session.start(ExplainGame.new(problem.puzzle)), made = 0
  while not conversation.is_over {
    _ = conversation.respond("hint")
    reply = conversation.respond(conversation.respond("hint").trim_prefix("Try: "))
    made += 1
    expect made <= max_calls and not reply.starts_with("Nothing changed")
  }

  made
}

test "my own puzzle, or the shorter one that's offered, takes as many hints as it has calls" (
  seed: u64,
  setup_size: u8,
  count: CallCount,
) {
  var rng = random.new(seed), current = Volume.new()
  setup = scramble(edit current, setup_size % 64, edit rng)
    + tangled_calls(edit current, rng.below(20), edit rng)
  (before, start) = (current, "explain {calls.line_of(setup)} =>")
  var hidden = calls.line_of(tangled_calls(edit current, count, edit rng))
  if current == before { return }
  if reason_for(Problem.parse, "{start} {hidden}").strip_prefix("fewer calls would do, such as ")
      is some(fewer) {
    hidden = fewer.trim_chars("`")
    expect calls_in(hidden).size < count
  }

  problem = Problem.parse("{start} {hidden}")
  expect problem.puzzle.before == before and problem.puzzle.after == current
  expect follow_hints(problem) == problem.puzzle.hidden.size
}
