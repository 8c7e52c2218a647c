// Makes puzzles. The same seed and number of calls always give the same one.
import random
import ./calls { Call }
import ./scramble { scramble }
import ./search
import ./volume { Volume }

// The longest answer that's searched for, in a puzzle or in a hint. Each further call can make the
// slowest search several times slower, and at this length it still takes under a second.
pub const max_calls = 8

pub type CallCount = Int where 1 <= it <= max_calls

// No answer is shorter than the hidden calls.
pub type Puzzle {
  pub readonly before: Volume,
  pub readonly hidden: List<Call>,
  pub readonly after: Volume,
}
  claim calls.explains(@before, @hidden, @after)

pub fn Puzzle.generate(seed: Int, call_count: CallCount) -> Puzzle {
  claim result.hidden.size == call_count

  var rng = random.stream(seed, call_count)
  loop {
    // This is enough to give the volume some structure, while it still fits on a screen.
    var before = Volume.new()
    _ = scramble(edit before, rng.between(5, 10), edit rng)

    var after = copy before
    hidden = scramble(edit after, call_count, edit rng)
    if not calls.explains(before, hidden, after) {
      panic("scramble returns the calls that it made")
    }

    // Random calls may undo each other, or do what fewer could.
    if search.shortest(before, after, call_count - 1) is none {
      return Puzzle { before, hidden, after }
    }
  }
}

test "a puzzle takes exactly as many calls as it says" (seed: Int, call_count: CallCount) {
  puzzle = Puzzle.generate(seed, call_count)
  expect search.shortest(puzzle.before, puzzle.after, max_calls)?.size == call_count
  expect puzzle == Puzzle.generate(seed, call_count)
}
