import ./samples { calls_in, made_by, puzzle_of, reply_to, sample_in }

fn new_game() -> PredictGame {
  PredictGame.new(puzzle_of("create /a", "link /a /b; append /a X"))
}

test "the question gives the calls, and not their effect" {
  question = reply_to(new_game(), ["show"])
  expect question.contains("link /a /b; append /a X") and not question.contains("block 5")
}

test "the right bytes are right in any order" {
  expect reply_to(new_game(), ["50 'X'; 46 'b' 1", "25 2 5"]) == "3 changes written."
  expect reply_to(new_game(), ["50 'X'; 46 'b' 1", "25 2 5", "10 fc"])
    == "Right! Every byte matches."
}

test "a missed change is traced to its call, and a needless one to none" {
  expect reply_to(new_game(), ["10 fc", "check"]) == """
    Not yet. The first mismatch is at 25, in block 2: inode 1's link count.
    You have 01 (1 link), and it should be 02 (2 links).
    A link count is how many entries name the inode, counting . and .. too.
    Call 1, `link /a /b`, last changes it.
    """
  expect reply_to(new_game(), ["00 e0", "quit"]).ends_with("None of the calls changes it.")
}

test "a missed bit is traced to the call that changes that bit, and not another in its byte" {
  reply = PredictGame.new(puzzle_of("", "create /a; mkdir /b")).first_mistake()
  expect reply.contains("the bit for inode 1")
  expect reply.ends_with("Call 1, `create /a`, last changes it.")
}

test "the calls may be roundabout, and a byte is traced to the last that changes it" {
  roundabout = Puzzle.of(made_by(""), calls_in("create /a; unlink /a; create /b"))
  var conversation = session.start(PredictGame.new(roundabout))
  expect conversation.respond("check").ends_with("Call 3, `create /b`, last changes it.")
  expect conversation.respond("00 c0; 24 01 01; 44 'b' 01") == "Right! Every byte matches."
}

test "a hint is a nudge, and then a row" {
  expect reply_to(new_game(), ["10 fc", "hint"])
    == "Blocks 2, 4 and 5 aren't right yet.\nLook at the row at 24. Ask again to see its bytes."
  expect reply_to(new_game(), ["10 fc", "hint", "hint"]) == "Try: 24 01 02 05 00"
}

test "a refused line, an undo and a reset leave no change behind" {
  lines = each(["10 fc; 25 zz", ""], ["10 fc", "undo"], ["10 fc; 25 02", "reset"])
  expect reply_to(new_game(), [lines[0], lines[1], "mine"]) == reply_to(new_game(), ["mine"])
  expect reply_to(new_game(), ["10 fc", "mine"]).contains("* 10")
}

test "giving up shows the blocks after the calls" {
  expect reply_to(new_game(), ["answer"]).contains("data X")
}

type Action = write(at: u8, byte: u8, count: u8) | refused(at: u8) | undo | reset | ask(Question)
type Question = hint | check | mine | show | help

test "the prediction is what was typed, whatever was refused or taken back" (
  actions: List<Action>,
) {
  puzzle = puzzle_of("create /a", "link /a /b; append /a X")
  var conversation = session.start(PredictGame.new(puzzle))
  var history: List<Image> = [puzzle.before.bytes]
  for action in actions {
    was = copy conversation
    match action {
      :write(at, byte, count) => {
        (size, hex) = (count % 4 + 1, Int(byte).hex(2))
        reply = conversation.respond("{Int(at).hex(2)}{" {hex}".repeat(size)}")
        expect reply.starts_with("Nothing changed") == (Int(at) + size > 256)
        if Int(at) + size <= 256 {
          var bytes = history[history.size - 1]
          for offset in 0..size { bytes[Int(at) + offset] = byte }
          history.push(bytes)
        }
      }
      :refused(at) => {
        expect conversation.respond("{Int(at).hex(2)} 77; 25 zz").starts_with("Nothing changed")
        expect conversation == was
      }
      :undo => {
        _ = conversation.respond("undo")
        history.truncate(max(history.size - 1, 1))
      }
      :reset => {
        _ = conversation.respond("reset")
        history.truncate(1)
      }
      :ask(question) => _ = conversation.respond(question.name)
    }

    expect conversation.game.prediction.bytes == history.last()
    expect conversation.is_over == (history.last() == puzzle.after.bytes)
    if conversation.is_over { return }
  }
}

test "the sample is written in every puzzle" (seed: Int, count: puzzle.CallCount) {
  var conversation = session.start(PredictGame.new(Puzzle.generate(seed, count)))
  typed = sample_in(conversation.respond("show"))
  expect conversation.respond(typed) == "2 changes written."
}
