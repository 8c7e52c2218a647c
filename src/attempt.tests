import random
import ./puzzle { CallCount }
import ./rejected { Rejected }
import ./samples { calls_in, puzzle_of }
import ./scramble { scramble }

fn attempt_with(line: Str) -> Attempt {
  var attempt = Attempt.new(puzzle_of("create /a", "create /t; create /b; unlink /t"))
  attempt.make(calls_in(line))
  attempt
}

test "any calls that leave the same bytes solve a puzzle" {
  expect attempt_with(
    each(
      "create /t; create /b; unlink /t",
      "mkdir /q; create /b; rmdir /q",
      "create /x; append /x Z; create /b; link /b /c; unlink /c; unlink /x",
    )
  ).is_solved()
}

test "the same files in other places don't solve it" {
  expect not attempt_with(each("", "create /b", "create /t; rename /t /b")).is_solved()
}

test "a line with a call that isn't legal changes nothing" {
  var attempt = attempt_with("create /t")
  expect attempt.make(calls_in("create /b; rmdir /t")) fails Rejected { .. }
  expect attempt == attempt_with("create /t")
}

test "undo takes back one call at a time" {
  var attempt = attempt_with("create /t; unlink /a")
  expect attempt.undo() == :unlink(['a']) and attempt == attempt_with("create /t")
  expect attempt.undo() == :create(['t']) and attempt == attempt_with("")
  expect attempt.undo() is none
}

test "a hint goes on from the student's own calls" {
  var attempt = attempt_with("mkdir /q")
  attempt.find_route()
  expect attempt.hint() == :finish_with(calls_in("create /b; rmdir /q"))
  attempt = attempt_with("append /a X; mkdir /q; create /b; rmdir /q")
  attempt.find_route()
  expect attempt.hint() == :finish_with(calls_in("truncate /a"))
}

test "a hint steps back from a position that's too far from the end" {
  var attempt = attempt_with(
    "mkdir /c; create /d; link /a /e; link /a /f; link /a /c/g; link /a /c/h; link /a /c/i; append /a X"
  )

  attempt.find_route()
  expect attempt.hint() == :take_back(:append(['a'], 'X'))
}

test "following the hints from anywhere solves the puzzle" (
  seed: u32,
  call_count: CallCount,
  stray_calls: u8,
) {
  var attempt = Attempt.new(Puzzle.generate(seed, call_count)), rng = random.new(seed)
  var scratch = copy attempt.current
  attempt.make(scramble(edit scratch, stray_calls % 16, edit rng))

  // Once a hint has given a number of calls, each later one has to give one fewer.
  var calls_left: Int? = none
  while not attempt.is_solved() {
    attempt.find_route()
    match attempt.hint() {
      :take_back(call) => expect calls_left is none and attempt.undo() == call
      :finish_with(more) => {
        expect more.size == (calls_left else more.size)
        calls_left = more.size - 1
        attempt.make(copy more[..1])
      }
    }
  }

  expect (calls_left else 0) == 0
}

test "earlier hints don't change what a hint says" (seed: u32, call_count: CallCount) {
  var attempt = Attempt.new(Puzzle.generate(seed, call_count)), rng = random.new(seed)
  for _ in 0..20 {
    var fresh = Attempt.new(attempt.puzzle), scratch = copy attempt.current
    fresh.make(attempt.made)
    fresh.find_route()
    hint = fresh.hint()
    if rng.chance(0.7) {
      attempt.find_route()
      expect attempt.hint() == hint
    }

    match (rng.below(3), hint) {
      (0, _) => attempt.make(scramble(edit scratch, 1, edit rng))
      (1, :finish_with(more)) => attempt.make(more.first_items(rng.between(1, 2)))
      else => _ = attempt.undo()
    }
  }
}

test "a long answer keeps only its latest routes, and undo still gets the right hint" {
  var attempt = attempt_with("mkdir /q")
  for _ in 0..20 {
    attempt.find_route()
    attempt.make(calls_in("append /a X; truncate /a"))
  }

  expect attempt.routes.size == routes_kept
  for _ in 0..40 { _ = attempt.undo() }
  attempt.find_route()
  expect attempt.hint() == :finish_with(calls_in("create /b; rmdir /q"))
}
