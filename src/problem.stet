// One line of a problem set: a puzzle, and the game that it's for.
//
//   GAME --seed S --calls N
//   GAME SETUP => CALLS
import ./calls { Call }
import ./prediction
import ./puzzle { CallCount, Puzzle, max_calls }
import ./rejected { Rejected }
import ./search
import ./volume { Volume }

pub type GameKind = explain | predict

pub type Problem { pub readonly kind: GameKind, pub readonly puzzle: Puzzle }
  claim if @kind is :explain { @puzzle.is_minimal() }

// Reads a line that has no indentation, or fails with `Rejected` if it's bad.
pub fn Problem.parse(line: Str) -> Problem {
  (start, hidden) = line.cut_text("=>")
  word = start.words().first() else ""
  kind = GameKind.from_name(word) else fail neither_form()
  rest = start.trim_prefix(word)
  match hidden {
    some(text) => {
      before = calls.run_all(Volume.new(), calls.parse_all(rest, Volume.new()))
      Problem.of(kind, Puzzle.of(before, hidden_calls(text, before)))
    }
    none => Problem { kind, puzzle: seeded_puzzle(rest) }
  }
}

// A `mkdir -p` may stand for no calls, but "this has 0" would puzzle its author.
fn hidden_calls(text: Str, before: Volume) -> List<Call> {
  hidden = calls.parse_all(text, before)
  if hidden.is_empty() and not calls.parse_steps(text).is_empty() { fail puzzle.no_change() }
  hidden
}

// Fails with `Rejected` if the puzzle is to be explained, and fewer calls would do.
fn Problem.of(kind: GameKind, take puzzle: Puzzle) -> Problem {
  claim succeeds == (kind is :predict or (old puzzle).is_minimal())
  claim if succeeds { result.kind == kind and result.puzzle == old puzzle }

  if kind is :explain
      and search.shortest(puzzle.before, puzzle.after, puzzle.hidden.size - 1) is some(fewer) {
    fail Rejected { reason: "fewer calls would do, such as `{calls.line_of(fewer)}`" }
  }

  Problem { kind, puzzle }
}

fn seeded_puzzle(options: Str) -> Puzzle {
  words = options.words().list()
  ["--seed", seed_text, "--calls", count_text] = words else fail neither_form()
  seed = seed_text.to_int() else fail Rejected { reason: "--seed has to be an integer" }
  if count_text.to_int() is some(number) and CallCount.of(number) is some(count) {
    return Puzzle.generate(seed, count)
  }

  fail Rejected { reason: "--calls has to be from 1 to {max_calls}" }
}

fn neither_form() -> Rejected {
  Rejected {
    reason: "write `GAME --seed S --calls N` or `GAME SETUP => CALLS`, where GAME is explain or predict",
  }
}

// Returns a right answer, as it would be typed.
pub fn Problem.key(self) -> Text {
  match @kind {
    :explain => calls.line_of(@puzzle.hidden)
    :predict => prediction.changed_rows(@puzzle).map(write => write.text()).join("; ")
  }
}
