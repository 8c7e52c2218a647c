import ./samples { puzzle_of }

// Returns the reply to the last of these lines.
fn reply_to(lines: [Str]) -> Text {
  var conversation =
    session.start(PredictGame.new(puzzle_of("create /a", "link /a /b; append /a X")))
  var reply = ""
  for line in lines {
    expect not conversation.is_over
    reply = conversation.respond(line)
  }

  expect reply.contains("Right!") == conversation.game.is_solved()
  reply
}

test "the question gives the calls, and not their effect" {
  question = reply_to(["show"])
  expect question.contains("link /a /b; append /a X") and not question.contains("block 5")
}

test "the right bytes are right in any order" {
  expect reply_to(["50 'X'; 46 'b' 1", "25 2 5"]) == "3 changes written."
  expect reply_to(["50 'X'; 46 'b' 1", "25 2 5", "10 fc"]) == "Right! Every byte matches."
}

test "a missed change is traced to its call, and a needless one to none" {
  expect reply_to(["10 fc", "check"]) == """
    Not yet. The first mismatch is at 25, in block 2: inode 1's link count.
    You have 01 (1 link), and it should be 02 (2 links).
    A link count is how many entries name the inode, counting . and .. too.
    Call 1, `link /a /b`, last changes it.
    """
  expect reply_to(["00 e0", "quit"]).ends_with("None of the calls changes it.")
}

test "a hint is a nudge, and then a row" {
  expect reply_to(["10 fc", "hint"])
    == "Blocks 2, 4 and 5 aren't right yet.\nLook at the row at 24. Ask again to see its bytes."
  expect reply_to(["10 fc", "hint", "hint"]) == "Try: 24 01 02 05 00"
}

test "a refused line, an undo and a reset leave no change behind" {
  lines = each(["10 fc; 25 zz", ""], ["10 fc", "undo"], ["10 fc; 25 02", "reset"])
  expect reply_to([lines[0], lines[1], "mine"]) == reply_to(["mine"])
  expect reply_to(["10 fc", "mine"]).contains("* 10")
}

test "giving up shows the blocks after the calls" { expect reply_to(["answer"]).contains("data X") }
