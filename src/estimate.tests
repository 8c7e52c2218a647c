import random
import ./samples { made_by, tangle }
import ./scramble { scramble }
import ./volume { Volume }

fn needed_between(from: Volume, to: Volume) -> Int {
  (start, goal) = position.compare(from, to)
  calls_needed(start, goal)
}

fn needed_for(setup: Str, hidden: Str) -> Int {
  needed_between(made_by(setup), made_by("{setup}; {hidden}"))
}

test "it counts each call that leaves its own trace" {
  expect needed_for("create /a", "") == 0
  expect needed_for("create /a", "mkdir /b; rename /a /b/c; append /b/c X") == 3
  expect needed_for("create /a; append /a X", "truncate /a; append /a Y") == 2
  expect needed_for("create /a; append /a X", "unlink /a; mkdir /a") == 2
  expect needed_for("create /a; link /a /b; append /a X", "unlink /a; unlink /b") == 2
}

test "it counts the calls that filled a gap" {
  expect needed_for("", "create /t; create /a; unlink /t") == 3
  expect needed_for("create /a", "create /t; rename /t /b") == 2
  expect needed_for("create /a; create /b", "append /a X; append /b Y; truncate /a") == 3
}

test "it counts a detour for names that are in their own way, or each other's" {
  expect needed_for("create /a", "rename /a /t; rename /t /b") == 2
  expect needed_for("create /a; create /b", "rename /a /t; rename /b /a; rename /t /b") == 3

  // Making the file again also empties it.
  expect needed_for("create /a; append /a X", "unlink /a; create /b") == 2
}

test "one directory can fill a gap in the inodes, the blocks and the slots" {
  expect needed_for("", "mkdir /t; mkdir /a; rmdir /t") == 3
}

test "it never counts more calls than were made" (seed: u64, setup_size: u8) {
  var rng = random.new(seed), current = Volume.new()
  _ = scramble(edit current, setup_size % 32, edit rng)
  var history: List<Volume> = [current]
  for _ in 0..30 {
    _ = scramble(edit current, 1, edit rng)
    for made, earlier in history.reversed() { expect needed_between(earlier, current) <= made + 1 }
    history.push(current)
  }
}

test "it never counts too many when names are in each other's way" (seed: u64) {
  var rng = random.new(seed), current = Volume.new(), history = List<Volume>()
  for _ in 0..60 {
    history.push(current)
    tangle(edit current, 1, edit rng)
    for made, earlier in history.last_items(8).reversed() {
      expect needed_between(earlier, current) <= made + 1
    }
  }
}

test "a set of directories has the places of each" {
  set = u8(each(0..256))
  var places: Places = 0
  bits.each_item(set, directory => { places |= position.places_in(directory) })
  expect places_in_all(set) == places
}
