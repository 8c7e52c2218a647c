// Volumes and puzzles for the other tests.
import ./calls
import ./puzzle { Puzzle }
import ./volume { Volume }

// Returns a new volume after calls such as "mkdir /a; create /a/b".
pub fn made_by(line: Str) -> Volume { calls.run_all(Volume.new(), calls.parse_all(line)) }

pub fn puzzle_of(setup: Str, hidden: Str) -> Puzzle {
  Puzzle.of(made_by(setup), calls.parse_all(hidden)) else panic("the hidden calls are the shortest")
}
