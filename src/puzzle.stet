// Makes puzzles. The same seed and number of calls always give the same one.
import random
import ./calls { Call }
import ./rejected { Rejected }
import ./scramble { scramble, step }
import ./search
import ./volume { Volume }

// The longest answer that's searched for, in a puzzle or in a hint. Each further call can make the
// slowest search several times slower, and at this length the slowest known takes nearly 3 s.
pub const max_calls = 8

pub type CallCount = Int where 1 <= it <= max_calls

pub type Puzzle {
  pub readonly before: Volume,
  pub readonly hidden: List<Call>,
  pub readonly after: Volume,
}
  claim calls.replay(@before, @hidden) == @after
  claim 1 <= @hidden.size <= max_calls
  claim @before.bytes != @after.bytes

// No answer is shorter than the hidden calls. A puzzle that's only predicted needn't be minimal.
pub spec fn Puzzle.is_minimal(self) -> Bool {
  not calls.can_be_done(@before, @after, @hidden.size - 1)
}

// Fails with `Rejected` unless there are 1 to 8 calls, they're legal, and they change a byte.
pub fn Puzzle.of(before: Volume, hidden: [Call]) -> Puzzle {
  claim succeeds
    == (1 <= hidden.size <= max_calls
      and calls.replay(before, hidden) is some(end)
      and end.bytes != before.bytes)
  claim if succeeds { result.before == before and result.hidden == hidden }

  if hidden.is_empty() or hidden.size > max_calls {
    fail Rejected { reason: "a puzzle has from 1 to {max_calls} calls, and this has {hidden.size}" }
  }

  after = calls.run_all(before, hidden)
  if after.bytes == before.bytes { fail no_change() }
  Puzzle { before, hidden, after }
}

pub fn no_change() -> Rejected { Rejected { reason: "the puzzle's calls change no byte" } }

// Returns none unless the calls make a puzzle, and fewer wouldn't do.
pub fn Puzzle.minimal(before: Volume, hidden: [Call]) -> Puzzle? {
  claim if result is some(puzzle) {
    puzzle.before == before and puzzle.hidden == hidden and puzzle.is_minimal()
  }

  puzzle = Puzzle.of(before, hidden) catch _ { return none }
  if search.can_reach(before, puzzle.after, hidden.size - 1) { none } else { puzzle }
}

pub fn Puzzle.generate(seed: Int, call_count: CallCount) -> Puzzle {
  claim result.hidden.size == call_count and result.is_minimal()

  var rng = random.stream(seed, call_count)
  loop {
    // This is enough to give the volume some structure, while it still fits on a screen.
    var before = Volume.new()
    for _ in 0..rng.between(5, 10) { _ = step(edit before, edit rng) }

    var scratch = copy before
    hidden = scramble(edit scratch, call_count, edit rng)
    if Puzzle.minimal(before, hidden) is some(puzzle) { return puzzle }
  }
}

test "a puzzle takes exactly as many calls as it says" (seed: Int, call_count: CallCount) {
  puzzle = Puzzle.generate(seed, call_count)
  expect search.shortest(puzzle.before, puzzle.after, max_calls)?.size == call_count
  expect puzzle == Puzzle.generate(seed, call_count)
}
