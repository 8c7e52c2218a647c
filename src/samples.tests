// Volumes, puzzles and helpers for the other tests.
import random
import ./call_syntax { parse_steps }
import ./calls { Call }
import ./layout { inode_count }
import ./mkdir_p { spell_out }
import ./plain_search { list_operations }
import ./puzzle { Puzzle }
import ./rejected { Rejected }
import ./session { Game }
import ./volume { NewEntry, Operation, Volume }

// Returns the calls that a line stands for on a volume.
pub fn calls_in(line: Str, on: Volume = Volume.new()) -> List<Call> {
  spell_out(on, parse_steps(line))
}

// Returns a new volume after calls such as "mkdir /a; create /a/b".
pub fn made_by(line: Str) -> Volume { calls.run_all(Volume.new(), calls_in(line)) }

// Runs a line on a volume that has the directory /d, and the files /d/e and /f.
pub fn run_on_tree(line: Str) -> Volume { made_by("mkdir /d; create /d/e; create /f; {line}") }

// Returns why `read` rejects a line.
pub fn reason_for<T>(read: fn(Str) -> T fails Rejected, line: Str) -> Text {
  _ = read(line) catch e { return e.reason }
  "it was accepted"
}

pub fn puzzle_of(setup: Str, hidden: Str) -> Puzzle {
  Puzzle.minimal(made_by(setup), calls_in(hidden, made_by(setup)))
    else panic("the hidden calls are the shortest")
}

// Types these lines at a fresh prompt, and returns the reply to the last.
pub fn reply_to<G: Game>(take game: G, lines: [Str]) -> Text {
  var conversation = session.start(game), reply = ""
  for line in lines {
    expect not conversation.is_over
    reply = conversation.respond(line)
  }

  expect reply.contains("Right!") == conversation.game.is_solved()
  reply
}

// Returns the line that a question gives to show how an answer is written.
pub fn sample_in(question: Str) -> Text {
  rest = question.cut_text(" like `").1 else panic("every question has a sample")
  rest.cut('`').0
}

// Makes random calls with so few names and letters that they often get in each other's way.
pub fn tangle(edit current: Volume, count: Size, edit rng: random.Rng) {
  var made = 0
  while made < count {
    name = u8(rng.between(if rng.chance(0.8) { 'x' } else { 't' }, 'z'))
    new = NewEntry { directory: rng.below(inode_count), name }
    if not current.is_directory(new.directory) { continue }

    // Half of the calls add no name, or nearly all would be renames and links.
    var operations = List<Operation>()
    list_operations(current, [new][..rng.below(2)], u8(rng.between('X', 'Y')), edit operations)
    current.apply(rng.choice(operations) else continue) catch _ { continue }
    made += 1
  }
}
