// The plain search, which works on whole volumes. The fast one has to give exactly its answers.
//
// This is iterative deepening A*: a depth-first search with a growing allowance of calls, which
// gives up on a position as soon as its differences from the goal need more calls than are left.
//
// It tries only one name for each new entry and one letter for each new block. Neither affects
// where anything is put, so any answer can be relabeled to use those, and no length is missed.
import ./call_paths { call_for }
import ./calls { Call }
import ./plain_estimate { calls_needed }
import ./layout { Address, Image, Letter, Name, block_of, entry_at, inode_count }
import ./volume { NewEntry, Operation, Volume }

// Returns none if it takes more than `limit` calls.
pub fn shortest(from: Volume, goal: Volume, limit: Size) -> List<Call>? {
  var search = Search { goal }
  for allowance in calls_needed(from, goal)..=limit {
    if not search.can_finish(from, allowance) { continue }
    found = to_calls(from, search.trail)
    if found.size > limit or not calls.explains(from, found, goal) {
      panic("the search only finds right answers")
    }

    return found
  }

  none
}

type Search {
  goal: Volume,

  // The operations that lead to the position that's being searched.
  trail: List<Operation> = [],

  // For each position that has been searched, the largest allowance that wasn't enough. Calls
  // often commute, so most positions are reached many times.
  too_few: Map<Image, Int> = Map(),
}

// If it returns true, the trail ends at the goal.
fn Search.can_finish(edit self, position: Volume, allowance: Int) -> Bool {
  if position == @goal { return true }
  if allowance == 0 { return false }
  edit too_few = @too_few.get_or_insert(position.bytes, 0)
  if allowance <= too_few { return false }
  too_few = allowance

  for operation in operations_toward(position, @goal) {
    var next = position
    next.apply(operation) catch _ { continue }
    if calls_needed(next, @goal) >= allowance { continue }
    @trail.push(operation)
    if @can_finish(next, allowance - 1) { return true }
    _ = @trail.pop()
  }

  false
}

pub fn operations_toward(position: Volume, goal: Volume) -> List<Operation> {
  var new_entries = List<NewEntry>(), operations = List<Operation>()
  for directory in 0..inode_count {
    if not position.is_directory(directory) { continue }
    entry = position.first_free_entry(directory) else continue
    new_entries.push(NewEntry { directory, name: best_name(position, goal, entry) })
  }

  list_operations(position, new_entries, best_letter(position, goal), edit operations)
  operations
}

// Lists the operations that may be legal, given the new entries to use and the letter to append.
pub fn list_operations(
  on: Volume,
  new_entries: [NewEntry],
  letter: Letter,
  edit operations: List<Operation>,
) {
  for new in new_entries { operations.extend([:create(new), :mkdir(new)]) }
  for file in 0..inode_count {
    if not on.is_file(file) { continue }
    operations.push(:append(file, letter))
    if on.block(file) != 0 { operations.push(:truncate(file)) }
    for new in new_entries { operations.push(:link(file, new)) }
  }

  on.each_entry(entry => {
    operations.push(on.removal_of(entry))
    for new in new_entries { operations.push(:rename(entry, new)) }
  })
}

// An entry that stays needs the name that the goal has in its slot, and that name is as good as any
// for one that doesn't. Failing that, it gets a spare name, which no later entry will want.
fn best_name(position: Volume, goal: Volume, entry: Address) -> Name {
  if Name.of(goal.bytes[entry]) is some(wanted) and not has_name_near(position, entry, wanted) {
    return wanted
  }

  // Each slot starts at its own letter, so that the order of the calls seldom changes the names.
  var spare = u8('z' - entry % layout.block_size / layout.entry_size + layout.first_name_slot)
  while has_name_near(position, entry, spare) or has_name_near(goal, entry, spare) { spare -= 1 }
  spare
}

fn has_name_near(on: Volume, entry: Address, name: u8) -> Bool {
  for slot in layout.first_name_slot..layout.slot_count {
    if on.bytes[entry_at(block_of(entry), slot)] == name { return true }
  }

  false
}

// A block that stays needs the letter that the goal has there. Any will do for one that doesn't.
fn best_letter(position: Volume, goal: Volume) -> Letter {
  block = position.first_free_block() else return 'X'
  Letter.of(goal.bytes[layout.block_at(block)]) else 'X'
}

fn to_calls(from: Volume, operations: [Operation]) -> List<Call> {
  var position = from, found = List<Call>()
  for operation in operations {
    found.push(call_for(operation, position))
    position.apply(operation) catch _ { panic("the search has already made this operation") }
  }

  found
}
