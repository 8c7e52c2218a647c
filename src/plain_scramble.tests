// The plain way to make random calls, which lists them all and picks one. A seed has to keep its
// puzzle, so the fast way has to draw the same numbers and pick the same call.
import random
import ./call_paths { call_for }
import ./calls { Call, Verb }
import ./layout { inode_count }
import ./plain_search { list_operations }
import ./volume { NewEntry, Operation, Volume }

// Makes this many random calls on the volume, and returns them.
pub fn scramble(edit current: Volume, count: Size, edit rng: random.Rng) -> List<Call> {
  var made = List<Call>()
  while made.size < count {
    // The verb is chosen first, or nearly every call would be a rename or a link.
    verb = pick_verb(edit rng)
    choices = candidates(current, edit rng).filter(call => call.verb() == verb)
    call = rng.choice(choices) else continue
    current = call.run(current) catch _ { continue }
    made.push(call)
  }

  made
}

// Calls that add are likelier than those that remove, so that a volume tends to fill up.
table weight(verb: Verb) -> F64 {
  :create or :append           => 3.0
  :mkdir or :unlink or :rename => 2.0
  :truncate or :link or :rmdir => 1.0
}

fn pick_verb(edit rng: random.Rng) -> Verb {
  Verb.all[rng.weighted(Verb.all.map(verb => weight(verb))) else panic("the weights are positive")]
}

fn candidates(current: Volume, edit rng: random.Rng) -> List<Call> {
  var new_entries = List<NewEntry>(), operations = List<Operation>()
  for directory in 0..inode_count {
    if current.is_directory(directory) {
      new_entries.push(NewEntry { directory, name: u8(rng.between('a', 'z')) })
    }
  }

  list_operations(current, new_entries, u8(rng.between('A', 'Z')), edit operations)
  operations.map(operation => call_for(operation, current))
}
