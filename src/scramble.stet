// Makes random legal calls. Every seed's puzzle depends on which numbers are drawn here, so even
// those that go unused have to stay.
import random
import ./bits { each_item }
import ./call_paths { call_for }
import ./calls { Call, Verb }
import ./layout { Address, directory_kind, file_kind, inode_count, slot_count }
import ./volume { NewEntry, Operation, Volume }

// Makes this many random calls on the volume, and returns them.
pub fn scramble(edit current: Volume, count: Size, edit rng: random.Rng) -> List<Call> {
  var made = List<Call>()
  made.reserve(count)
  while made.size < count {
    before = current
    made.push(call_for(step(edit current, edit rng), before))
  }

  made
}

// Makes one random operation on the volume, and returns it.
pub fn step(edit current: Volume, edit rng: random.Rng) -> Operation {
  loop {
    operation = propose(current, edit rng) else continue
    current.apply(operation) catch _ { continue }
    return operation
  }
}

// Calls that add are likelier than those that remove, so that a volume tends to fill up.
table weight(verb: Verb) -> F64 {
  :create or :append           => 3.0
  :mkdir or :unlink or :rename => 2.0
  :truncate or :link or :rmdir => 1.0
}

const weights: List<F64> = Verb.all.map(verb => weight(verb))

// Returns an operation that may be legal, or none if its verb has nothing to act on.
inline fn propose(on: Volume, edit rng: random.Rng) -> Operation? {
  // The verb is chosen first, or nearly every call would be a rename or a link.
  verb = Verb.all[rng.weighted(weights) else panic("the weights are positive")]

  var new_entries = [NewEntry { directory: 0, name: 'a' }; inode_count], directories = 0
  each_item(on.inodes_of_kind(directory_kind), directory => {
    new_entries[directories] = NewEntry { directory, name: u8(rng.between('a', 'z')) }
    directories += 1
  })

  letter = u8(rng.between('A', 'Z'))
  files = on.inodes_of_kind(file_kind)
  match verb {
    :create => :create(new_entries[rng.below(directories)])
    :mkdir => :mkdir(new_entries[rng.below(directories)])
    :append => :append(try pick_item(files, edit rng), letter)
    :truncate =>
      :truncate(try pick_item(files & bits.set_of(file => on.block(file) != 0), edit rng))
    :link => {
      pair = try pick(files.count_ones() * directories, edit rng)
      :link(bits.item_at(files, pair / directories), new_entries[pair % directories])
    }
    :unlink | :rmdir => {
      (entries, count) =
        entries_where(on, entry => on.is_file(on.inode_in(entry)) == (verb is :unlink))
      on.removal_of(entries[try pick(count, edit rng)])
    }
    :rename => {
      (entries, count) = entries_where(on, _ => true)
      pair = try pick(count * directories, edit rng)
      :rename(entries[pair / directories], new_entries[pair % directories])
    }
  }
}

fn pick(count: Int, edit rng: random.Rng) -> Int? {
  if count == 0 { none } else { rng.below(count) }
}

fn pick_item(set: u8, edit rng: random.Rng) -> Int? {
  bits.item_at(set, try pick(set.count_ones(), edit rng))
}

// Returns an array that starts with the addresses of the entries that pass, and how many there are.
inline fn entries_where(
  on: Volume,
  passes: fn(Address) -> Bool,
) -> ([u8; inode_count * slot_count], Int) {
  var entries = [u8(0); inode_count * slot_count], count = 0
  on.each_entry(entry => {
    if passes(entry) {
      entries[count] = u8(entry)
      count += 1
    }
  })

  (entries, count)
}
