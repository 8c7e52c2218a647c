import ./layout { block_bitmap, inode_bitmap, root }
import ./samples { puzzle_of, reply_to, sample_in }

fn new_game() -> ExplainGame {
  ExplainGame.new(puzzle_of("create /a", "create /t; create /b; unlink /t"))
}

const hidden_calls = "The hidden calls were: create /t; create /b; unlink /t"

test "the hidden calls, other calls and more calls are all right" {
  expect reply_to(new_game(), ["create /t; create /b", "unlink /t"])
    == "Right! That's just what happened."
  expect reply_to(new_game(), ["mkdir /q", "create /b", "rmdir /q"])
    == "Right! You got the same bytes, in as few calls as it can be done.\n{hidden_calls}"
  expect reply_to(new_game(), ["mkdir /q; create /b; rename /q /r", "rmdir /r"])
    == "Right! You got the same bytes, in 4 calls, though 3 would do.\n{hidden_calls}"
}

test "a line is judged by where it ends, and an undo can solve the puzzle" {
  overshoot = "mkdir /q; create /b; rmdir /q; create /c"
  expect reply_to(new_game(), [overshoot]).starts_with("Not yet.")
  expect reply_to(new_game(), [overshoot, "undo"]).starts_with("Took back `create /c`. Right!")
}

test "a wrong answer is explained once it has the stated number of calls" {
  expect reply_to(new_game(), ["create /t; create /c"])
    == "2 calls made. Blocks 0, 2 and 4 aren't right yet."
  expect reply_to(new_game(), ["create /t; create /c", "unlink /t"]) == """
    Not yet. The first mismatch is at 48, in block 4: the name in slot 4.
    You have 63 (c), and it should be 62 (b).
    After . and .., a new name takes the lowest free slot, even in a rename.
    Your call 2, `create /c`, last changed it.
    """
}

test "checking or quitting explains a shorter one" {
  expect reply_to(new_game(), ["append /a X", each("check", "quit")])
    .ends_with("None of your calls changed it.")
  expect reply_to(new_game(), ["append /a X", "check", "quit"]) == "Not solved."
}

test "a wrong bit is traced to the call that changed that bit, and not another in its byte" {
  reply = reply_to(new_game(), ["create /b; create /c", "check"])
  expect reply.contains("the bit for inode 2")
  expect reply.ends_with("Your call 1, `create /b`, last changed it.")

  untouched = reply_to(new_game(), ["create /b; unlink /b", "check"])
  expect untouched.contains("the bit for inode 3")
  expect untouched.ends_with("None of your calls changed it.")
}

test "a hint is a nudge, and then a call" {
  expect reply_to(new_game(), ["mkdir /q", "hint"])
    == "From here it takes 2 more calls.\nThe next can be create. Ask again to see it in full."
  expect reply_to(new_game(), ["mkdir /q", "hint", "hint"]) == "Try: create /b"
  expect reply_to(new_game(), ["hint", "append /a X", "hint"])
    .starts_with("From here it takes 4 more calls. That makes 5, where 3 would do.")
}

test "a hint may be to undo" {
  stray = "mkdir /c; link /a /d; link /a /e; link /a /f; link /a /c/g; link /a /c/h; link /a /c/i"
  expect reply_to(new_game(), [stray, "link /a /c/j; append /a X", "hint"])
    == "From here it would take more than 8 calls, so take back `append /a X`.\nTry: undo"
}

test "a refused line, an undo and a reset leave no calls behind" {
  expect reply_to(new_game(), ["create /b; rmdir /b"])
    .starts_with("Nothing changed: `rmdir /b` isn't legal")
  lines =
    each(["create /b; rmdir /b", ""], ["create /b", "undo"], ["create /b; create /c", "reset"])
  expect reply_to(new_game(), [lines[0], lines[1], "mine"]).ends_with("Your calls: none yet")
  expect reply_to(new_game(), ["undo"]) == "There's nothing to take back."
}

test "control characters aren't echoed" {
  expect reply_to(new_game(), ["\u{1b}c"]) == "Nothing changed: there's no call named `\u{fffd}c`."
}

test "giving up shows the hidden calls" { expect reply_to(new_game(), ["answer"]) == hidden_calls }

// Types the sample that a puzzle shows, and returns whether its calls were made.
fn makes_sample(shown: Puzzle) -> Bool {
  var conversation = session.start(ExplainGame.new(shown))
  typed = sample_in(conversation.respond("show"))
  is_refused = conversation.respond(typed).starts_with("Nothing changed: ")
  expect calls.line_of(conversation.game.attempt.made) == if is_refused { "" } else { typed }
  not is_refused
}

test "the sample is made wherever there's no /a and there's room" (
  seed: Int,
  count: puzzle.CallCount,
) {
  shown = Puzzle.generate(seed, count)
  (before, bytes) = (shown.before, shown.before.bytes)
  free_inodes = (~bytes[inode_bitmap]).count_ones()
  free_blocks = (~bytes[block_bitmap]).count_ones() + (~bytes[block_bitmap + 1]).count_ones()
  has_room = before.first_free_entry(root) is not none and free_inodes >= 2 and free_blocks >= 2
  expect makes_sample(shown) == (before.find_entry(root, 'a') is none and has_room)
}

test "the sample needs just a slot in the root, two inodes and two blocks" {
  five_files = "create /b; create /c; create /d; create /e; create /f"
  eight_blocks = "append /b X; append /c X; append /d X; append /e X; ".repeat(2)
  crowded = "{five_files}; {eight_blocks}append /f X"
  expect makes_sample(puzzle_of(crowded, "unlink /b"))

  no_slot = "{crowded}; link /b /g"
  one_inode = "create /b; mkdir /c; create /c/d; create /c/e; create /c/f; create /c/g"
  one_block = "{crowded}; append /f X"
  expect not makes_sample(puzzle_of(each(no_slot, one_inode, one_block), "unlink /b"))
}

test "mkdir -p counts as the calls that it stands for" {
  expect reply_to(new_game(), ["mkdir -p /"]).starts_with("0 calls made.")
  expect reply_to(new_game(), ["mkdir -p /q/r", "mkdir -p /q", "mine"])
    .ends_with("Your calls: mkdir /q; mkdir /q/r")
  expect reply_to(new_game(), ["mkdir -p /q/r", "undo"])
    .starts_with("Took back `mkdir /q/r`. 1 call made.")
  expect reply_to(new_game(), ["mkdir -p /q/r/s"])
    .ends_with("Your call 1, `mkdir /q`, last changed it.")
  expect reply_to(new_game(), ["mkdir -p /q/r; rmdir /q/r; create /b; rmdir /q"])
    .starts_with("Right! You got the same bytes, in 5 calls, though 3 would do.")
}

test "a mkdir -p that runs out of room leaves none of its directories behind" {
  expect reply_to(new_game(), ["mkdir -p /b/c/d/e/f/g/h", "mine"]) == reply_to(new_game(), ["mine"])
}

test "mkdir -p doesn't beat a puzzle's stated number" {
  var conversation = session.start(ExplainGame.new(puzzle_of("", "mkdir /a; mkdir /a/b")))
  expect conversation.respond("show").contains("It takes 2 calls")
  expect conversation.respond("mkdir -p /a/b") == "Right! That's just what happened."
}
