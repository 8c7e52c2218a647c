// Checks that the search's answers are the shortest, at every length that a puzzle or a hint has.
//
// If no legal call ever gets more than one step closer by the search's own count, and only the goal
// is no steps away, then by induction no answer is shorter than the search says. That can be
// checked one position at a time, and shares none of the search's ideas about which calls matter.
import random
import ./layout { inode_count }
import ./plain_search
import ./puzzle { max_calls }
import ./samples { tangle }
import ./scramble { scramble }
import ./search { can_reach, shortest }
import ./volume { NewEntry, Operation, Volume }

// Returns what each legal call leaves, with every name and every letter.
fn neighbors(from: Volume) -> List<Volume> {
  var new_entries = List<NewEntry>(), operations = List<Operation>(), found = List<Volume>()
  for directory in 0..inode_count {
    if not from.is_directory(directory) { continue }
    for name in u8('a')..='z' { new_entries.push(NewEntry { directory, name }) }
  }

  plain_search.list_operations(from, new_entries, 'A', edit operations)
  for file in 0..inode_count {
    if not from.is_file(file) { continue }
    for letter in u8('B')..='Z' { operations.push(:append(file, letter)) }
  }

  for operation in operations {
    var next = from
    next.apply(operation) catch _ { continue }
    found.push(next)
  }

  found
}

// Gaps and clashing names are rare in a puzzle's own volumes, and so is running out of room.
type Style = like_a_puzzle | tangled | crowded

fn Style.start(self, edit rng: random.Rng) -> Volume {
  var start = Volume.new()
  match self {
    :like_a_puzzle => _ = scramble(edit start, rng.between(5, 10), edit rng)
    :tangled => tangle(edit start, rng.below(30), edit rng)
    :crowded => _ = scramble(edit start, rng.between(30, 80), edit rng)
  }

  start
}

fn Style.step(self, from: Volume, edit rng: random.Rng) -> Volume {
  var next = from
  if self is :like_a_puzzle or (self is :crowded and rng.chance(0.5)) {
    _ = scramble(edit next, 1, edit rng)
  } else {
    tangle(edit next, 1, edit rng)
  }

  next
}

// Returns volumes that are 0, 1, 2 and so on up to `max_calls` calls from the first. Random calls
// soon undo each other, so it only keeps those that lead further away. Of a few such calls it keeps
// the one that changes the fewest bytes, since an answer that hides its traces is harder to find.
fn Style.walk_away(self, edit rng: random.Rng) -> List<Volume> {
  start = @start(edit rng)
  var path: List<Volume> = [start]
  choices = rng.between(1, 4)
  for made in 1..=max_calls {
    var further = List<Volume>()
    for _ in 0..200 {
      next = @step(path[made - 1], edit rng)
      expect can_reach(start, next, made)
      if not can_reach(start, next, made - 1) { further.push(next) }
      if further.size == choices { break }
    }

    // A volume with a nearly full root can be a dead end, where no call leads further.
    path.push(further.min_by(next => bytes_changed(start, next)) else return @walk_away(edit rng))
  }

  path
}

fn bytes_changed(from: Volume, to: Volume) -> Int {
  var count = 0
  for at, byte in from.bytes { count += Int(byte != to.bytes[at]) }
  count
}

fn check_neighbors(from: Volume, goal: Volume) {
  distance = shortest(from, goal, max_calls)?.size else max_calls + 1
  expect (distance == 0) == (from == goal)
  if distance < 2 { return }
  for next in neighbors(from) { expect not can_reach(next, goal, distance - 2) }
}

test "no call gets more than one step closer, on the way or going back" (seed: u64, style: Style) {
  set_time_limit(120s)
  var rng = random.new(seed)
  path = style.walk_away(edit rng)
  for on_the_way in path {
    check_neighbors(on_the_way, path[max_calls])
    check_neighbors(on_the_way, path[0])
  }
}

test "it finds every part of a long answer" {
  set_time_limit(120s)
  style = each(Style.all)
  var rng = random.new(each(0..4))
  for _ in 0..250 {
    path = style.walk_away(edit rng)
    for last, goal in path {
      for first, from in path[..=last] {
        expect shortest(from, goal, max_calls)?.size == last - first
      }
    }
  }
}

test "it gives the plain search's answer at full length" (seed: u64, style: Style) {
  set_time_limit(120s)
  var rng = random.new(seed)
  path = style.walk_away(edit rng)
  (start, end) = (path[0], path[max_calls])
  expect shortest(start, end, max_calls) == plain_search.shortest(start, end, max_calls)
  expect shortest(end, start, max_calls) == plain_search.shortest(end, start, max_calls)
}
