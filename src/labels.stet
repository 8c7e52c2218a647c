// Gives the search's moves their names and letters.
import ./layout { Address, Letter, Name, Place, block_of, entry_at }
import ./position { Move, directory_of }
import ./volume { NewEntry, Operation, Volume }

pub fn operation_for(move: Move, on: Volume, goal: Volume) -> Operation {
  match move {
    :create(to) => :create(new_entry(on, goal, to))
    :mkdir(to) => :mkdir(new_entry(on, goal, to))
    :append(file) => :append(file, best_letter(on, goal))
    :truncate(file) => :truncate(file)
    :link(file, to) => :link(file, new_entry(on, goal, to))
    :remove(from) => on.removal_of(on.entry_in(from))
    :rename(from, to) => :rename(on.entry_in(from), new_entry(on, goal, to))
  }
}

fn new_entry(on: Volume, goal: Volume, place: Place) -> NewEntry {
  NewEntry { directory: directory_of(place), name: best_name(on, goal, on.entry_in(place)) }
}

// An entry that stays needs the name that the goal has in its slot, and that name is as good as any
// for one that doesn't. Failing that, it gets a spare name, which no later entry will want.
fn best_name(on: Volume, goal: Volume, entry: Address) -> Name {
  if Name.of(goal.bytes[entry]) is some(wanted) and not has_name_near(on, entry, wanted) {
    return wanted
  }

  // Each slot starts at its own letter, so that the order of the calls seldom changes the names.
  var spare = u8('z' - entry % layout.block_size / layout.entry_size + layout.first_name_slot)
  while has_name_near(on, entry, spare) or has_name_near(goal, entry, spare) { spare -= 1 }
  spare
}

fn has_name_near(on: Volume, entry: Address, name: u8) -> Bool {
  for slot in layout.first_name_slot..layout.slot_count {
    if on.bytes[entry_at(block_of(entry), slot)] == name { return true }
  }

  false
}

// A block that stays needs the letter that the goal has there. Any will do for one that doesn't.
fn best_letter(on: Volume, goal: Volume) -> Letter {
  block = on.first_free_block() else return 'X'
  Letter.of(goal.bytes[layout.block_at(block)]) else 'X'
}
