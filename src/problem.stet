// A puzzle, and the game that it's for. It comes from a seed, or from one line of a problem set:
//
//   GAME --seed S --calls N
//   GAME SETUP => CALLS
import ./call_syntax { parse_steps }
import ./calls
import ./mkdir_p { spell_out }
import ./prediction
import ./puzzle { CallCount, Puzzle, max_calls }
import ./rejected { Rejected }
import ./search
import ./volume { Volume }

pub type GameKind = explain | predict

pub type Problem { pub readonly kind: GameKind, pub readonly puzzle: Puzzle }
  claim if @kind is :explain { @puzzle.is_minimal() }

pub fn Problem.generate(kind: GameKind, seed: Int, count: CallCount) -> Problem {
  Problem { kind, puzzle: Puzzle.generate(seed, count) }
}

// Reads a line that has no indentation, or fails with `Rejected` if it's bad.
pub fn Problem.parse(line: Str) -> Problem {
  (start, hidden) = line.cut_text("=>")
  word = start.words().first() else ""
  kind = GameKind.from_name(word) else fail neither_form()
  rest = start.trim_prefix(word)
  match hidden {
    some(text) => Problem.of(kind, own_puzzle(rest, text))
    none => seeded_problem(kind, rest)
  }
}

// Fails with `Rejected` if the puzzle is to be explained, and fewer calls would do.
fn Problem.of(kind: GameKind, take puzzle: Puzzle) -> Problem {
  claim succeeds == (kind is :predict or (old puzzle).is_minimal())
  claim if succeeds { result.kind == kind and result.puzzle == old puzzle }

  if kind is :explain
      and search.shortest(puzzle.before, puzzle.after, puzzle.hidden.size - 1) is some(fewer) {
    fail Rejected { reason: "fewer calls would do, such as `{calls.line_of(fewer)}`" }
  }

  Problem { kind, puzzle }
}

fn own_puzzle(setup: Str, hidden: Str) -> Puzzle {
  before = calls.run_all(Volume.new(), spell_out(Volume.new(), parse_steps(setup)))
  steps = parse_steps(hidden)
  has_steps = not steps.is_empty()
  made = spell_out(before, steps)

  // A `mkdir -p` may stand for no calls, but "this has 0" would puzzle its author.
  if has_steps and made.is_empty() { fail puzzle.no_change() }
  Puzzle.of(before, made)
}

fn seeded_problem(kind: GameKind, options: Str) -> Problem {
  words = options.words().list()
  ["--seed", seed_text, "--calls", count_text] = words else fail neither_form()
  seed = seed_text.to_int() else fail Rejected { reason: "--seed has to be an integer" }
  if count_text.to_int() is some(number) and CallCount.of(number) is some(count) {
    return Problem.generate(kind, seed, count)
  }

  fail Rejected { reason: "--calls has to be from 1 to {max_calls}" }
}

fn neither_form() -> Rejected {
  Rejected {
    reason: "write `GAME --seed S --calls N` or `GAME SETUP => CALLS`, where GAME is explain or predict",
  }
}

// Returns a right answer, as it would be typed.
pub fn Problem.key(self) -> Text {
  match @kind {
    :explain => calls.line_of(@puzzle.hidden)
    :predict => prediction.changed_rows(@puzzle).map(write => write.text()).join("; ")
  }
}
