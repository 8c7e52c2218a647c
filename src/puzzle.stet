// Makes puzzles. The same seed and number of calls always give the same one.
import random
import ./calls { Call }
import ./scramble { scramble, step }
import ./search
import ./volume { Volume }

// The longest answer that's searched for, in a puzzle or in a hint. Each further call can make the
// slowest search several times slower, and at this length the slowest known takes about 60 ms.
pub const max_calls = 8

pub type CallCount = Int where 1 <= it <= max_calls

// No answer is shorter than the hidden calls.
pub type Puzzle {
  pub readonly before: Volume,
  pub readonly hidden: List<Call>,
  pub readonly after: Volume,
}
  claim calls.replay(@before, @hidden) == @after

// Returns none unless the calls are legal, and fewer wouldn't do. They may undo each other.
pub fn Puzzle.of(before: Volume, hidden: [Call]) -> Puzzle? {
  claim if result is some(puzzle) { puzzle.before == before and puzzle.hidden == hidden }

  after = calls.run_all(before, hidden) catch _ { return none }
  if hidden.is_empty() or search.can_reach(before, after, hidden.size - 1) { return none }

  Puzzle { before, hidden, after }
}

pub fn Puzzle.generate(seed: Int, call_count: CallCount) -> Puzzle {
  claim result.hidden.size == call_count

  var rng = random.stream(seed, call_count)
  loop {
    // This is enough to give the volume some structure, while it still fits on a screen.
    var before = Volume.new()
    for _ in 0..rng.between(5, 10) { _ = step(edit before, edit rng) }

    var scratch = copy before
    hidden = scramble(edit scratch, call_count, edit rng)
    if Puzzle.of(before, hidden) is some(puzzle) { return puzzle }
  }
}

test "a puzzle takes exactly as many calls as it says" (seed: Int, call_count: CallCount) {
  puzzle = Puzzle.generate(seed, call_count)
  expect search.shortest(puzzle.before, puzzle.after, max_calls)?.size == call_count
  expect puzzle == Puzzle.generate(seed, call_count)
}

test "calls that fewer could replace aren't a puzzle" {
  hidden = calls.parse_all(each("", "create /a; unlink /a", "create /a; link /a /b; unlink /b"))
  expect Puzzle.of(Volume.new(), hidden) is none
}
