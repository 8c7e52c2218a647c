import random
import ./puzzle { CallCount }
import ./samples { puzzle_of }
import ./scramble { scramble }

fn attempt_with(line: Str) -> Attempt {
  var attempt = Attempt.new(puzzle_of("create /a", "create /t; create /b; unlink /t"))
  attempt.make(calls.parse_all(line))
  attempt
}

test "any calls that leave the same bytes solve a puzzle" {
  expect attempt_with(
    each(
      "create /t; create /b; unlink /t",
      "mkdir /q; create /b; rmdir /q",
      "create /x; append /x Z; create /b; link /b /c; unlink /c; unlink /x",
    )
  ).is_solved()
}

test "the same files in other places don't solve it" {
  expect not attempt_with(each("", "create /b", "create /t; rename /t /b")).is_solved()
}

test "a line with a call that isn't legal changes nothing" {
  var attempt = attempt_with("create /t")
  expect attempt.make(calls.parse_all("create /b; rmdir /t")) fails calls.Rejected { .. }
  expect attempt == attempt_with("create /t")
}

test "undo takes back one call at a time" {
  var attempt = attempt_with("create /t; unlink /a")
  expect attempt.undo() == :unlink(['a']) and attempt == attempt_with("create /t")
  expect attempt.undo() == :create(['t']) and attempt == attempt_with("")
  expect attempt.undo() is none
}

test "a hint goes on from the student's own calls" {
  expect attempt_with("mkdir /q").hint() == :finish_with(calls.parse_all("create /b; rmdir /q"))
  expect attempt_with("append /a X; mkdir /q; create /b; rmdir /q").hint()
    == :finish_with(calls.parse_all("truncate /a"))
}

test "a hint steps back from a position that's too far from the end" {
  attempt = attempt_with(
    "mkdir /c; create /d; link /a /e; link /a /f; link /a /c/g; link /a /c/h; link /a /c/i; append /a X"
  )

  expect attempt.hint() == :take_back(:append(['a'], 'X'))
}

test "following the hints from anywhere solves the puzzle" (
  seed: u32,
  call_count: CallCount,
  stray_calls: u8,
) {
  var attempt = Attempt.new(Puzzle.generate(seed, call_count)), rng = random.new(seed)
  var scratch = copy attempt.current
  attempt.make(scramble(edit scratch, stray_calls % 16, edit rng))

  // Once a hint has given a number of calls, each later one has to give one fewer.
  var calls_left: Int? = none
  while not attempt.is_solved() {
    match attempt.hint() {
      :take_back(call) => expect calls_left is none and attempt.undo() == call
      :finish_with(more) => {
        expect more.size == (calls_left else more.size)
        attempt.make(more[..1])
        calls_left = more.size - 1
      }
    }
  }

  expect (calls_left else 0) == 0
}
