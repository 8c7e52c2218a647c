// Judges one answer to a set's puzzle, by entering it in a fresh game.
import ./call_syntax
import ./calls
import ./games { Activity }
import ./layout { volume_size }
import ./mkdir_p
import ./prediction
import ./problem { Problem }
import ./session { Game }

pub type Mark = right(detour: Text?) | wrong(mistake: Text) | refused(reason: Text) | no_answer

// Whether a line is legal calls, or writes, that leave the puzzle's "after" bytes.
spec fn solves(problem: Problem, answer: Str) -> Bool {
  (before, after) = (problem.puzzle.before, problem.puzzle.after)
  match problem.kind {
    :explain => call_syntax.parse_steps(answer) returns steps
      and mkdir_p.spelled_out(before, steps) is some(made)
      and calls.replay(before, made) is some(end)
      and end.bytes == after.bytes
    :predict => prediction.parse_writes(answer) returns writes and every at in 0..volume_size {
      prediction.predicted(before.bytes, writes, at) == after.bytes[at]
    }
  }
}

pub fn judge(problem: Problem, answer: Str) -> Mark {
  claim (result is :right(_)) == (not answer.is_blank() and solves(problem, answer))

  if answer.is_blank() { return :no_answer }
  games.start(problem, Judging { answer })
}

type Judging { answer: Str }

Judging is Activity {
  // There's no session, so a command such as `hint` is only a word that the game doesn't know.
  fn run<G: Game>(self, take game: G) -> Mark {
    _ = game.enter(@answer) catch rejected { return :refused(rejected.message()) }
    if game.is_solved() { :right(game.detour()) } else { :wrong(game.first_mistake()) }
  }
}

// A mistake is on lines of its own, which are indented to go under a puzzle's number.
pub fn Mark.text(self) -> Text {
  match self {
    :right(none) => "right"
    :right(some(detour)) => "right, {detour}"
    :wrong(mistake) => "wrong\n    {mistake.replace("\n", "\n    ")}"
    :refused(reason) => "refused: {reason}"
    :no_answer => "no answer"
  }
}
