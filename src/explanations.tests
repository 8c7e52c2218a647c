// Reads each game's explanation of a wrong answer as a student would, and checks that it's true.
import random
import ./calls { Call }
import ./explain_game { ExplainGame }
import ./mismatch
import ./predict_game { PredictGame }
import ./prediction { Write }
import ./puzzle { CallCount, Puzzle }
import ./scramble { scramble }
import ./volume { Volume }

fn number_after(reply: Str, words: Str, digits: Size) -> Int? {
  Int((try reply.cut_text(words).1).first_bytes(digits).parse_digits(16) else panic("it's in hex"))
}

// Returns what a volume holds in the bit or the byte that the reply is about.
fn subject_in(reply: Str, on: Volume) -> Int {
  if number_after(reply, "the bit for inode ", 1) is some(inode) {
    return on.bytes[0] >> (7 - inode) & 1
  }

  if number_after(reply, "the bit for block ", 1) is some(block) {
    return on.bytes[0x10 + block / 8] >> (7 - block % 8) & 1
  }

  on.bytes[number_after(reply, "mismatch is at ", 2) else panic("it gives an address")]
}

// The call that's named has to change what the reply is about, and no later one may.
fn check_blame(reply: Str, before: Volume, made: [Call]) {
  var current = before, has_named_one = false
  for position, call in made {
    next = call.run(current)
    is_changed = subject_in(reply, next) != subject_in(reply, current)
    if reply.contains("all {position + 1}, `{call.text()}`, last") {
      expect is_changed
      has_named_one = true
    } else if has_named_one or reply.contains("None of") {
      expect not is_changed
    }

    current = next
  }

  expect has_named_one != reply.contains("None of")
}

test "wrong calls are traced to the last that changed what's wrong" (
  seed: u32,
  call_count: CallCount,
  strays: u8,
) {
  puzzle = Puzzle.generate(seed, call_count)
  var rng = random.new(seed), scratch = copy puzzle.before
  made = scramble(edit scratch, strays % 16, edit rng)
  var game = ExplainGame.new(puzzle)
  _ = game.enter(calls.line_of(made))
  if not game.is_solved() { check_blame(game.first_mistake(), puzzle.before, made) }
}

test "any wrong byte of a prediction is traced to the last call that changes what's wrong" (
  seed: u32,
  call_count: CallCount,
) {
  puzzle = Puzzle.generate(seed, call_count)
  var rng = random.new(seed)
  for at in 0..256 {
    var guess = copy puzzle.after.bytes, game = PredictGame.new(puzzle)
    guess[at] ^= u8(1 + rng.below(255)) >> rng.below(8)
    _ = game.enter(Write { at: 0, bytes: guess }.text())
    if not game.is_solved() {
      check_blame(game.first_mistake(), puzzle.before, puzzle.hidden)
    }
  }
}

// Returns what each byte of a volume may be said to hold, by following the volume's own structure.
fn meanings(on: Volume) -> List<Text> {
  var said: List<Text> = List.filled(256, "nothing")
  for inode in 0..8 {
    at = 0x20 + 4 * inode
    said[at] = ["free", "file", "dir"][on.kind(inode)]
    said[at + 1] = Int(on.bytes[at + 1]).with_noun("link")
    for index in 0..2 {
      block = on.block(inode, index)
      said[at + 2 + index] = if block == 0 { "no block" } else { "block {block.hex(1)}" }
      if block != 0 and on.is_file(inode) { said[16 * block] = "{Char(on.bytes[16 * block])}" }
    }

    if not on.is_directory(inode) { continue }
    for slot in 0..8 {
      entry = on.entry_in(8 * inode + slot)
      if on.bytes[entry] == 0 {
        said[entry..entry + 2].fill("a free slot")
      } else {
        said[entry] = if slot == 1 { ".." } else { "{Char(on.bytes[entry])}" }
        said[entry + 1] = "inode {on.inode_in(entry)}"
      }
    }
  }

  said
}

test "what any byte should be is put in words that are true of the right volume" (
  seed: u32,
  call_count: u8,
) {
  var rng = random.new(seed), right = Volume.new()
  _ = scramble(edit right, call_count % 40, edit rng)
  for at, meaning in meanings(right) {
    var guess = copy right.bytes
    guess[at] ^= u8(1) << rng.below(8)
    reply = mismatch.describe(guess, right.bytes, at)
    said = (reply.cut_text("it should be ").1 else "").lines()[0]
    wanted = if at is 0x00 | 0x10 | 0x11 {
      ["free", "in use"][subject_in(reply, right)][..]
    } else {
      meaning[..]
    }

    expect said == "{right.bytes[at].hex(2)} ({wanted})."
  }
}
