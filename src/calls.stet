// The eight calls, which name files by their paths: what each one means, and how it's run on a
// volume. call_syntax.stet reads them from a line.
import ./contents { Contents }
import ./layout { Address, Inode, Letter, Name, Place, root }
import ./rejected { Rejected }
import ./volume { NewEntry, Operation, Volume }

// The names that lead from the root to a file or a directory. The root itself has none.
pub type Names = List<Name>

pub type Call =
  | create(Names)
  | mkdir(Names)
  | append(Names, Letter)
  | truncate(Names)
  | link(Names, Names)
  | unlink(Names)
  | rmdir(Names)
  | rename(Names, Names)

pub table Verb | operands: Str | effect: Str {
  create       | "PATH"        | "make an empty file"
  mkdir        | "PATH"        | "make an empty directory"
  append       | "PATH LETTER" | "add a block that holds a capital letter to a file"
  truncate     | "PATH"        | "free all of a file's blocks"
  link         | "OLD NEW"     | "give a file another name"
  unlink       | "PATH"        | "remove a file's name, and the file if that was its last"
  rmdir        | "PATH"        | "remove an empty directory"
  rename       | "OLD NEW"     | "move a file or a directory to a name that isn't taken"
}

pub fn Call.verb(self) -> Verb {
  match self {
    :create(_) => :create
    :mkdir(_) => :mkdir
    :append(_, _) => :append
    :truncate(_) => :truncate
    :link(_, _) => :link
    :unlink(_) => :unlink
    :rmdir(_) => :rmdir
    :rename(_, _) => :rename
  }
}

pub fn Call.text(self) -> Text {
  operands = match self {
    :create(path) | :mkdir(path) | :truncate(path) | :unlink(path) | :rmdir(path) => path_text(path)
    :append(path, letter) => "{path_text(path)} {Char(letter)}"
    :link(from, to) | :rename(from, to) => "{path_text(from)} {path_text(to)}"
  }

  "{@verb().name} {operands}"
}

pub fn line_of(calls: [Call]) -> Text { calls.map(call => call.text()).join("; ") }

pub fn path_text(path: [Name]) -> Text {
  if path.is_empty() { return "/" }
  var text = ""
  for name in path {
    text.push('/')
    text.push(name)
  }

  text
}

// What a call means: what the volume holds afterward, or none if the call isn't legal.
pub spec fn Call.effect(self, held: Contents) -> Contents? {
  match self {
    :create(path) => held.create(try parent_of(held, path), try path.last())
    :mkdir(path) => held.mkdir(try parent_of(held, path), try path.last())
    :append(path, letter) => held.append(try inode_of(held, path), letter)
    :truncate(path) => held.truncate(try inode_of(held, path))
    :link(from, to) => held.link(try inode_of(held, from), try parent_of(held, to), try to.last())
    :unlink(path) => held.unlink(try place_of(held, path))
    :rmdir(path) => held.rmdir(try place_of(held, path))
    :rename(from, to) =>
      held.rename(try place_of(held, from), try parent_of(held, to), try to.last())
  }
}

pub spec fn inode_of(held: Contents, path: [Name]) -> Inode? {
  name = path.last() else return root
  directory = try inode_of(held, path[..path.size - 1])
  if not held.is_directory(directory) { return none }
  Inode.of(held.entries[try held.find(directory, name)].inode)
}

pub spec fn parent_of(held: Contents, path: [Name]) -> Inode? {
  if path.is_empty() { return none }
  parent = try inode_of(held, path[..path.size - 1])
  if held.is_directory(parent) { parent } else { none }
}

pub spec fn place_of(held: Contents, path: [Name]) -> Place? {
  held.find(try parent_of(held, path), try path.last())
}

// Returns the volume as the call leaves it, or fails with `Rejected` if the call isn't legal.
pub fn Call.run(self, before: Volume) -> Volume {
  claim @effect(before.contents()) == if succeeds { result.contents() } else { none }

  var after = before
  @apply_to(edit after) catch rejected { fail not_legal(@text(), rejected) }
  after
}

// Fails with just the reason, which doesn't name the call.
pub fn Call.apply_to(self, edit on: Volume) {
  claim @effect((old on).contents()) == if succeeds { on.contents() } else { none }

  on.apply(@resolve(on)) catch volume.Refusal(refusal) { fail Rejected { reason: refusal.reason } }
}

pub fn not_legal(step: Str, rejected: Rejected) -> Rejected {
  Rejected { reason: "`{step}` isn't legal here: {rejected.reason}" }
}

pub fn run_all(before: Volume, calls: [Call]) -> Volume {
  claim if succeeds { replay(before, calls) == result } else { replay(before, calls) is none }

  var current = before
  for at, call in calls {
    invariant replay(before, calls[..at]) == current

    proof replay_joined(before, calls[..=at], calls[at + 1..])
    current = call.run(current)
  }

  current
}

// Returns whether the calls are all legal, and turn one volume into exactly the other.
pub fn explains(before: Volume, calls: [Call], after: Volume) -> Bool {
  claim result == (replay(before, calls) == after)

  reached = run_all(before, calls) catch _ { return false }
  reached.bytes == after.bytes
}

// What a sequence of calls means: the volume that it leaves, or none if any call isn't legal.
pub spec fn replay(before: Volume, calls: [Call]) -> Volume? {
  last = calls.last() else return before
  outcome(last, try replay(before, calls[..calls.size - 1]))
}

// Whether any legal calls, with any paths and letters, do it in at most this many.
pub spec fn can_be_done(before: Volume, after: Volume, count: Int) -> Bool {
  any calls: List<Call> { calls.size <= count and replay(before, calls) == after }
}

fn outcome(call: Call, before: Volume) -> Volume? {
  claim call.effect(before.contents())
    == if result is some(after) { after.contents() } else { none }

  call.run(before) catch _ { none }
}

pub proof fn replay_joined(before: Volume, first: [Call], second: [Call]) {
  claim replay(before, first + second)
    == if replay(before, first) is some(middle) { replay(middle, second) } else { none }

  if not second.is_empty() { replay_joined(before, first, second[..second.size - 1]) }
}

pub proof fn answer_shows_it_can_be_done(
  before: Volume,
  answer: [Call],
  after: Volume,
  count: Int,
) {
  require replay(before, answer) == after, answer.size <= 1 << 32
  claim if answer.size <= count { can_be_done(before, after, count) }
}

pub proof fn replay_of_one(before: Volume, call: Call, after: Volume) {
  require replay(before, [call]) == after
  claim call.effect(before.contents()) == after.contents()
}

fn Call.resolve(self, on: Volume) -> Operation {
  claim @effect(on.contents()) == if succeeds { on.contents_after(result) } else { none }
  claim if succeeds { on.has_operands(result) }

  match self {
    :create(path) => :create(new_entry(on, path))
    :mkdir(path) => :mkdir(new_entry(on, path))
    :append(path, letter) => :append(look_up(on, path), letter)
    :truncate(path) => :truncate(look_up(on, path))
    :link(from, to) => :link(look_up(on, from), new_entry(on, to))
    :unlink(path) => :unlink(old_entry(on, path))
    :rmdir(path) => :rmdir(old_entry(on, path))
    :rename(from, to) => :rename(old_entry(on, from), new_entry(on, to))
  }
}

pub fn look_up(on: Volume, path: [Name]) -> Inode {
  claim inode_of(on.contents(), path) == if succeeds { result } else { none }
  claim if succeeds { on.kind(result) != layout.free_kind }

  var inode: Inode = root
  for at, name in path {
    invariant inode_of(on.contents(), path[..at]) == inode and on.kind(inode) != layout.free_kind

    proof missing_start(on.contents(), path, at + 1)
    if not on.is_directory(inode) { fail not_directory(path[..at]) }
    inode = on.inode_in(on.find_entry(inode, name) else fail missing(path[..=at]))
  }

  inode
}

proof fn missing_start(held: Contents, path: [Name], size: Int) {
  require 0 <= size <= path.size
  claim if inode_of(held, path[..size]) is none { inode_of(held, path) is none }

  if size < path.size { missing_start(held, path[..path.size - 1], size) }
}

fn new_entry(on: Volume, path: [Name]) -> NewEntry {
  claim parent_of(on.contents(), path) == if succeeds { result.directory } else { none }
  claim if succeeds { path.last() == result.name }

  name = path.last() else fail Rejected { reason: "the root can't be made, moved or removed" }
  parent = path[..path.size - 1]
  directory = look_up(on, parent)
  if not on.is_directory(directory) { fail not_directory(parent) }
  NewEntry { directory, name }
}

fn old_entry(on: Volume, path: [Name]) -> Address {
  claim succeeds == (place_of(on.contents(), path) is not none)
  claim if succeeds {
    on.place_at(result) == place_of(on.contents(), path) and on.has_entry(result)
  }

  NewEntry { directory, name } = new_entry(on, path)
  on.find_entry(directory, name) else fail missing(path)
}

fn missing(path: [Name]) -> Rejected { Rejected { reason: "there's no {path_text(path)}" } }

pub fn not_directory(path: [Name]) -> Rejected {
  Rejected { reason: "{path_text(path)} isn't a directory" }
}
