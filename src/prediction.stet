// A student's guess at the bytes after some calls. It starts as a copy of the bytes before them.
import ./formatting { add_hex }
import ./layout { Address, Image, volume_size }
import ./mismatch { first_mismatch }
import ./puzzle { Puzzle }
import ./rejected { Rejected }
import ./view

// Some bytes, and where they go.
pub data Write { at: Address, bytes: List<u8> } where 1 <= bytes.size <= volume_size - at

pub fn Write.text(self) -> Text {
  var text = ""
  add_hex(edit text, u8(@at), 2)
  for byte in @bytes {
    text.push(' ')
    add_hex(edit text, byte, 2)
  }

  text
}

// Reads an address and then bytes, such as `46 'c' 03`. Numbers are in hex.
pub fn Write.parse(text: Str) -> Write {
  words = text.words().list()
  first = words.first() else ""
  at: Address = parse_hex(first.trim_suffix(":"))
    else fail Rejected { reason: "`{first}` isn't an address, which is a hex number from 00 to ff" }

  bytes = words[1..].map(word => parse_byte(word))
  if bytes.is_empty() {
    fail Rejected { reason: "give the bytes to write at {at.hex(2)}" }
  }

  if bytes.size > volume_size - at { fail Rejected { reason: "that goes past the volume's end" } }
  Write { at, bytes }
}

fn parse_byte(word: Str) -> u8 {
  if word.bytes is ['\'', character, '\''] { return character }
  parse_hex(word) else fail Rejected { reason: "`{word}` isn't a byte, such as 63 or 'c'" }
}

fn parse_hex(word: Str) -> u8? {
  if word.size > 2 { none } else { u8.of(try word.parse_digits(16)) }
}

// Reads writes that are separated by semicolons.
pub fn parse_writes(line: Str) -> List<Write> {
  line.split(';').filter(part => not part.is_blank()).map(part => Write.parse(part))
}

pub type Prediction {
  pub readonly puzzle: Puzzle,
  pub readonly writes: List<Write> = [],
  pub readonly bytes: Image,
}
  claim every at in 0..volume_size { @bytes[at] == predicted(@puzzle.before.bytes, @writes, at) }

// What some writes mean: a byte is what the last of them put there, or else is as it was.
pub spec fn predicted(before: Image, writes: [Write], at: Address) -> u8 {
  last = writes.last() else return before[at]
  if last.at <= at < last.at + last.bytes.size { return last.bytes[at - last.at] }
  predicted(before, writes[..writes.size - 1], at)
}

pub fn Prediction.new(take puzzle: Puzzle) -> Prediction {
  claim result.puzzle == old puzzle and result.writes.is_empty()

  Prediction { bytes: puzzle.before.bytes, puzzle }
}

pub fn Prediction.write(edit self, more: [Write]) {
  claim @writes == old @writes + more and @puzzle == old @puzzle

  for done, write in more {
    invariant every at in 0..volume_size {
      @bytes[at] == predicted(@puzzle.before.bytes, @writes + more[..done], at)
    }

    @bytes[write.at..write.at + write.bytes.size].copy_from(write.bytes)
  }

  @writes.extend(more)
}

// Takes back the last write, and returns it.
pub fn Prediction.undo(edit self) -> Write? {
  claim match result {
    some(write) => old @writes == @writes + [write]
    none => (old @writes).is_empty() and @writes.is_empty()
  }

  claim @puzzle == old @puzzle

  last = try @writes.pop()
  earlier = replace(edit @writes, [])
  @bytes = @puzzle.before.bytes
  @write(earlier)
  last
}

pub fn Prediction.is_solved(self) -> Bool {
  claim result == every at in 0..volume_size {
    predicted(@puzzle.before.bytes, @writes, at) == @puzzle.after.bytes[at]
  }

  @bytes == @puzzle.after.bytes
}

// Returns the right bytes for the first row that has a wrong one, or none if they're all right.
pub fn hint(guess: Image, goal: Image) -> Write? {
  claim (result is none) == (guess == goal)

  // It only writes right bytes, and one of them was wrong.
  claim if result is some(write) { write.bytes == goal[write.at..write.at + write.bytes.size] }
  claim if result is some(write) { write.bytes != guess[write.at..write.at + write.bytes.size] }

  wrong = try first_mismatch(guess, goal)
  size = view.row_size(wrong)
  at = wrong - wrong % size
  Write { at, bytes: goal[at..at + size] }
}

// Returns every row that changes, in address order, by following the hints from the start.
pub fn changed_rows(puzzle: Puzzle) -> List<Write> {
  claim every at in 0..volume_size {
    predicted(puzzle.before.bytes, result, at) == puzzle.after.bytes[at]
  }

  var guess = Prediction.new(puzzle)
  while hint(guess.bytes, puzzle.after.bytes) is some(write) { guess.write([write]) }
  guess.writes
}
