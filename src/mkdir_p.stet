// Spells out `mkdir -p`, which isn't a ninth call, but is short for a `mkdir` of each directory
// that's missing. As one call, it could beat a puzzle's stated minimum.
import ./call_syntax { Step }
import ./calls {
  Call, Names, inode_of, look_up, not_directory, not_legal, path_text, replay, replay_joined,
  run_all,
}
import ./contents { Contents }
import ./layout { Name }
import ./volume { Volume }

// What steps mean: the calls that they stand for. It's none if a `mkdir -p` isn't legal, or a call
// that comes before one.
pub spec fn spelled_out(before: Volume, steps: [Step]) -> [Call]? {
  last = steps.last() else return []
  earlier = try spelled_out(before, steps[..steps.size - 1])
  match last {
    :call(call) => earlier + [call]
    :mkdir_p(path) => {
      on = try replay(before, earlier)
      if not can_make_path(on, path) { return none }
      earlier + missing_directories(on.contents(), path)
    }
  }
}

// Whether no name along a path is a file, and there's room for the directories that are missing.
spec fn can_make_path(on: Volume, path: Names) -> Bool {
  not meets_file(on.contents(), path)
    and replay(on, missing_directories(on.contents(), path)) is not none
}

spec fn meets_file(held: Contents, path: [Name]) -> Bool {
  any size in 1..=path.size {
    inode_of(held, path[..size]) is some(inode) and held.is_file(inode)
  }
}

// A `mkdir` for each start of a path that's missing, outermost first.
spec fn missing_directories(held: Contents, path: Names) -> [Call] {
  if path.is_empty() { return [] }
  outer = missing_directories(held, path[..path.size - 1])
  if inode_of(held, path) is none { outer + [:mkdir(path)] } else { outer }
}

// Replaces each `mkdir -p` with its calls. To know them, it runs the steps on a copy of the volume,
// as far as the last `mkdir -p`. It's left to the caller to find whether the later calls are legal.
pub fn spell_out(before: Volume, take steps: List<Step>) -> List<Call> {
  claim succeeds == (spelled_out(before, old steps) is not none)
  claim if succeeds { spelled_out(before, old steps) == result }

  var made = List<Call>(), current = before, run_count = 0
  for at, step in take steps {
    invariant spelled_out(before, (old steps)[..at]) == made
    invariant 0 <= run_count <= made.size and replay(before, made[..run_count]) == current

    proof refused_start(before, old steps, at + 1)
    match take step {
      :call(call) => made.push(call)
      :mkdir_p(path) => {
        proof replay_joined(before, made[..run_count], made[run_count..])
        current = run_all(current, made[run_count..])
        more = make_directories(edit current, path) catch rejected {
          fail not_legal("mkdir -p {path_text(path)}", rejected)
        }

        proof replay_joined(before, made, more)
        made.append(more)
        run_count = made.size
      }
    }
  }

  made
}

proof fn refused_start(before: Volume, steps: [Step], size: Int) {
  require 0 <= size <= steps.size
  claim if spelled_out(before, steps[..size]) is none { spelled_out(before, steps) is none }

  if size < steps.size { refused_start(before, steps[..steps.size - 1], size) }
}

// Makes each directory along the path that's missing, and returns the calls that did it.
fn make_directories(edit on: Volume, path: [Name]) -> List<Call> {
  spec held = (old on).contents()
  claim succeeds == can_make_path(old on, path)
  claim if succeeds {
    result == missing_directories(held, path) and replay(old on, result) == on
  }

  // Whatever was made, the path is a directory afterward.
  claim if succeeds { leads_to_directory(on.contents(), path) }

  var made = List<Call>()
  for at in count_directories(on, path)..path.size {
    invariant made == missing_directories(held, path[..at]) and replay(old on, made) == on
    invariant leads_to_directory(on.contents(), path[..at])

    spec was = on.contents()
    proof no_room_for_start(old on, path, at + 1)
    call = Call.mkdir(path[..=at])
    call.apply_to(edit on)
    proof mkdir_makes_its_path(was, path[..=at], on.contents())
    made.push(call)
  }

  made
}

spec fn leads_to_directory(held: Contents, path: [Name]) -> Bool {
  inode_of(held, path) is some(inode) and held.is_directory(inode)
}

proof fn mkdir_makes_its_path(held: Contents, path: Names, next: Contents) {
  require held.is_sound(), Call.mkdir(path).effect(held) == next
  claim leads_to_directory(next, path)

  mkdir_keeps_paths(held, path, next, path[..path.size - 1])
}

proof fn mkdir_keeps_paths(held: Contents, path: Names, next: Contents, other: [Name]) {
  require held.is_sound(), Call.mkdir(path).effect(held) == next
  claim if inode_of(held, other) is some(inode) { inode_of(next, other) == inode }

  if not other.is_empty() { mkdir_keeps_paths(held, path, next, other[..other.size - 1]) }
}

proof fn no_room_for_start(on: Volume, path: Names, size: Int) {
  require 0 <= size <= path.size
  claim if replay(on, missing_directories(on.contents(), path[..size])) is none {
    replay(on, missing_directories(on.contents(), path)) is none
  }

  if size < path.size { no_room_for_start(on, path[..path.size - 1], size) }
}

// Returns how many of a path's names are there already, and fails if one of them is a file.
fn count_directories(on: Volume, path: [Name]) -> Size {
  spec held = on.contents()
  claim fails == meets_file(held, path)
  claim if succeeds {
    result <= path.size
      and leads_to_directory(held, path[..result])
      and missing_directories(held, path[..result]).is_empty()
      and every size in result + 1..=path.size { inode_of(held, path[..size]) is none }
  }

  for at in 0..path.size {
    // Nothing is below a name that's missing.
    prove every size in at + 1..=path.size {
      if inode_of(held, path[..=at]) is none { inode_of(held, path[..size]) is none }
    }

    inode = look_up(on, path[..=at]) catch _ { return at }
    if not on.is_directory(inode) { fail not_directory(path[..=at]) }
  }

  path.size
}
