// The puzzle in which a student sees the volume and the calls, and predicts the changed blocks.
import ./calls
import ./layout { Image }
import ./mismatch
import ./prediction { Prediction }
import ./puzzle { Puzzle }
import ./rejected { Rejected }
import ./session { Game, Medium }
import ./view { Column }

pub type PredictGame { prediction: Prediction }
  claim every method { @prediction.puzzle == old @prediction.puzzle }

pub fn PredictGame.new(take puzzle: Puzzle) -> PredictGame {
  PredictGame { prediction: Prediction.new(puzzle) }
}

pub PredictGame is Game {
  fn ask(self, medium: Medium, print: fn(Str)) {
    view.draw_lines([@before_column()], print)
    print("\nWhat do the blocks hold after this?\n")
    print("  {calls.line_of(@prediction.puzzle.hidden)}\n")
    print("Write each change as an address and its new bytes in hex, like `2c 01 01; 48 'c' 03`.")
    if medium is :prompt { print("Type `check` when you think you're done, or `help`.") }
  }

  // Nothing tells how many writes a student needs, so only they can say when they're done.
  fn enter(edit self, line: Str) -> Bool fails Rejected {
    claim succeeds == (prediction.parse_writes(line) succeeds)
    claim if succeeds {
      @prediction.writes == old @prediction.writes + prediction.parse_writes(line)
    }

    @prediction.write(prediction.parse_writes(line))
    false
  }

  fn undo(edit self) -> Text? { @prediction.undo().map(write => write.text()) }
  fn restart(edit self) { @prediction = Prediction.new(@prediction.puzzle) }

  fn is_solved(self) -> Bool {
    claim result == @prediction.is_solved()

    @prediction.is_solved()
  }

  // Which blocks change is part of the question, so this doesn't say.
  fn progress(self) -> Text { "{@prediction.writes.size.with_noun("change")} written." }

  fn work_so_far(self) -> Text {
    view.draw([@before_column(), Column { title: "YOURS", bytes: @prediction.bytes }])
  }

  fn solution(self) -> Text {
    view.draw([@before_column(), Column { title: "AFTER", bytes: @goal() }])
  }

  fn praise(self) -> Text { "Right! Every byte matches." }

  // Writes aren't counted against a student.
  fn detour(self) -> Text? { none }

  fn first_mistake(self) -> Text {
    (guess, puzzle) = (@prediction.bytes, @prediction.puzzle)
    at = mismatch.first_mismatch(guess, @goal()) else panic("the puzzle isn't solved")
    cause = match mismatch.last_change(puzzle.before, puzzle.hidden, guess, @goal(), at) {
      some(position) => "Call {position + 1}, `{puzzle.hidden[position].text()}`, last changes it."
      none => "None of the calls changes it."
    }

    "{mismatch.describe(guess, @goal(), at)}\n{cause}"
  }

  fn hint(edit self, in_full: Bool) -> Text {
    next = prediction.hint(@prediction.bytes, @goal()) else panic("the puzzle isn't solved")
    if in_full { return "Try: {next.text()}" }
    blocks = mismatch.wrong_blocks(@prediction.bytes, @goal())
    "{blocks}\nLook at the row at {next.at.hex(2)}. Ask again to see its bytes."
  }
}

fn PredictGame.goal(self) -> Image { @prediction.puzzle.after.bytes }

fn PredictGame.before_column(self) -> Column {
  Column { title: "BEFORE", bytes: @prediction.puzzle.before.bytes }
}
