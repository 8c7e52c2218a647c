import codec
import sha256
import ./samples { calls_in }

test "calls that fewer could replace aren't a puzzle" {
  (blank, hidden) =
    (Volume.new(), each("", "create /a; unlink /a", "create /a; link /a /b; unlink /b"))
  expect Puzzle.minimal(blank, calls_in(hidden)) is none
}

test "calls that are beyond a hint's reach aren't a puzzle" {
  eight =
    "mkdir /a; create /b; create /c; create /d; create /e; create /f; append /b X; append /c Y"
  blank = Volume.new()
  expect Puzzle.minimal(blank, calls_in(eight)) is not none
  expect Puzzle.minimal(blank, calls_in("{eight}; append /d Z")) is none
}

// Instructors hand out seeds, so a seed has to keep its puzzle from one release to the next. If one
// of these fails, mend the code and leave the recorded values alone.
test "a seed keeps its puzzle" {
  puzzle = Puzzle.generate(7, 6)
  expect calls.line_of(puzzle.hidden)
    == "rename /n /x/g; mkdir /x/e; create /x/k; rename /x/g /x/e/f; append /x/k Y; append /b I"
}

// These include both ends of the random seeds, and seeds that can only be typed.
fn recorded_seeds() -> List<Int> {
  List.filled_by(250, seed => seed)
    + List.filled_by(250, step => 999_999 - 4001 * step)
    + [-1, -20_270_108, 1 << 32, (1 << 32) + 7, Int.max_value(), Int.min_value()]
}

fn fingerprint(call_count: CallCount) -> Text {
  var hash = sha256.Sha256.new()
  for seed in recorded_seeds() {
    puzzle = Puzzle.generate(seed, call_count)
    hash.add(concat([puzzle.before.bytes, calls.line_of(puzzle.hidden), puzzle.after.bytes]))
  }

  codec.hex(hash.digest()[..8])
}

test fingerprint {
  1 => "c5a7312353f880f6"
  2 => "03839933e2954422"
  3 => "c768a20fb738ebf7"
  4 => "7c05f8c92159b853"
  5 => "b6afb86ac1d6c7f1"
  6 => "19ae45912903f0f3"
  7 => "503b0eca158a2476"
  8 => "450d892bf29c045e"
}
