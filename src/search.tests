import random
import ./plain_search
import ./samples { calls_in, made_by, tangle }
import ./scramble { scramble }

fn answer_to(setup: Str, hidden: Str, limit: Size = 8) -> Text? {
  found = try shortest(made_by(setup), made_by("{setup}; {hidden}"), limit)
  calls.line_of(found)
}

test "calls that cancel out or merge aren't counted" {
  expect answer_to("create /a", "mkdir /b; rmdir /b") == ""
  expect answer_to("create /a", "link /a /b; unlink /a") == "rename /a /b"
  expect answer_to("create /a", "append /a X; unlink /a") == "unlink /a"
}

test "a gap shows that something was made and then removed" {
  expect answer_to("", "create /t; create /a; unlink /t") == "create /z; create /a; unlink /z"
  expect answer_to("", "create /t; create /a; unlink /t", limit: 2) is none
}

test "a spare name avoids the names that are there, and those that will be" {
  expect answer_to("", "create /t; create /z; unlink /t") == "create /y; create /z; unlink /y"
  expect answer_to("create /y; append /y X", "rename /y /t; rename /t /a")
    == "rename /y /x; rename /x /a"
}

test "two names can be swapped" {
  hidden = "rename /a /t; rename /b /a; rename /t /b"
  expect answer_to("create /a; create /b; append /a X; append /b Y", hidden)
    == "rename /a /x; rename /b /a; rename /x /b"
}

// Any random calls are an answer, so the shortest can't be longer.
test "it never misses an answer" (seed: u64, setup_size: u8) {
  var rng = random.new(seed), before = Volume.new()
  _ = scramble(edit before, setup_size % 24, edit rng)
  var after = copy before
  for made in 1..=5 {
    _ = scramble(edit after, 1, edit rng)
    expect shortest(before, after, made) is not none
  }
}

test "it gives the plain search's answer, after stray calls too" (seed: u64, setup_size: u8) {
  var rng = random.new(seed), current = Volume.new()
  _ = scramble(edit current, setup_size % 32, edit rng)
  var goal = copy current
  _ = scramble(edit goal, 4, edit rng)
  for _ in 0..3 {
    expect shortest(current, goal, 5) == plain_search.shortest(current, goal, 5)
    _ = scramble(edit current, 1, edit rng)
  }
}

test "it gives the plain search's answer when names are in each other's way" (seed: u64) {
  var rng = random.new(seed), before = Volume.new()
  tangle(edit before, rng.below(30), edit rng)
  var after = copy before
  tangle(edit after, 5, edit rng)
  expect shortest(before, after, 5) == plain_search.shortest(before, after, 5)
  expect shortest(after, before, 5) == plain_search.shortest(after, before, 5)
}

// The breadth-first search tries every call that can be spelled with these names and letters.
fn every_call(names: Str, letters: Str, max_depth: Int) -> List<Call> {
  var paths: List<Text> = [""], lines = List<Text>()
  for _ in 0..max_depth {
    paths = paths.flat_map(path => names.char_list().map(name => "{path}/{name}")) + [""]
  }

  for path in paths.filter(path => path != "") {
    for verb in ["create", "mkdir", "truncate", "unlink", "rmdir"] { lines.push("{verb} {path}") }
    for letter in letters.chars { lines.push("append {path} {letter}") }
    for other in paths.filter(other => other != "") {
      lines.extend(["link {path} {other}", "rename {path} {other}"])
    }
  }

  lines.flat_map(line => calls_in(line))
}

test "it agrees with a breadth-first search of every call" {
  set_time_limit(120s)
  (setup, depth) = each(
    ("", 4),
    ("create /a; append /a X; mkdir /z", 3),
    ("mkdir /a; create /b; create /a/z; append /b X; append /a/z Y; unlink /b", 3),
  )

  before = made_by(setup)
  all_calls = every_call("abz", "XY", 2)
  var seen = Set.of([before.bytes]), level: List<Volume> = [before]
  for distance in 1..=depth {
    var next_level = List<Volume>()
    for position in level {
      for call in all_calls {
        after = call.run(position) catch _ { continue }
        if seen.has(after.bytes) { continue }
        seen.add(after.bytes)
        next_level.push(after)

        // It may be shorter, since it isn't limited to these names and paths.
        expect shortest(before, after, distance) is not none
      }
    }

    level = next_level
  }
}
