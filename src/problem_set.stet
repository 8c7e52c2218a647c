// An instructor's file of puzzles, which are numbered from 1.
import error
import io
import ./explain_game { ExplainGame }
import ./predict_game { PredictGame }
import ./problem { Problem }
import ./rejected { Rejected }
import ./text_file

pub data BadLine { number: Int, rejected: Rejected }

// Checks the whole set, and fails with the first `BadLine` if there is one.
pub fn read(path: Path) -> List<Problem> {
  var problems = List<Problem>()
  text_file.each_line(io.reader(path), (number, line) => {
    problems.push(Problem.parse(line) catch rejected { fail BadLine { number, rejected } })
  })

  if problems.is_empty() { fail error.other("the set has no puzzles") }
  problems
}

pub fn heading(number: Int, problems: [Problem]) -> Text { "Puzzle {number} of {problems.size}\n" }

// Prints every puzzle for answering on paper, a line or a few at a time.
pub fn handout(problems: [Problem], print: fn(Str)) {
  for at, each in problems {
    print(heading(at + 1, problems))
    match each.kind {
      :explain => ExplainGame.new(each.puzzle).ask(:paper, print)
      :predict => PredictGame.new(each.puzzle).ask(:paper, print)
    }

    print("")
  }

  print("Put each answer on one line, after its puzzle's number and a colon.")
}
