import ./samples { puzzle_of }

fn attempt_with(line: Str) -> Attempt {
  var attempt = Attempt.new(puzzle_of("create /a", "create /t; create /b; unlink /t"))
  attempt.make(calls.parse_all(line))
  attempt
}

test "any calls that leave the same bytes solve a puzzle" {
  expect attempt_with(
    each(
      "create /t; create /b; unlink /t",
      "mkdir /q; create /b; rmdir /q",
      "create /x; append /x Z; create /b; link /b /c; unlink /c; unlink /x",
    )
  ).is_solved()
}

test "the same files in other places don't solve it" {
  expect not attempt_with(each("", "create /b", "create /t; rename /t /b")).is_solved()
}

test "a line with a call that isn't legal changes nothing" {
  var attempt = attempt_with("create /t")
  expect attempt.make(calls.parse_all("create /b; rmdir /t")) fails calls.Rejected { .. }
  expect attempt == attempt_with("create /t")
}

test "undo takes back one call at a time" {
  var attempt = attempt_with("create /t; unlink /a")
  expect attempt.undo() == :unlink(['a']) and attempt == attempt_with("create /t")
  expect attempt.undo() == :create(['t']) and attempt == attempt_with("")
  expect attempt.undo() is none
}
